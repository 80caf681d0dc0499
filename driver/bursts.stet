// Divides the heat that a row still owes into bursts.
//
// The dots are heated in batches, coldest first, so that dots with like full times share a batch.
// Each burst of a batch lasts until its warmest dots are done, and the next carries on without
// them. So a dot gets its heat in one stretch, and not a little in each of several passes over the
// row.
import ../profile { Head, Micros }
import ../row { Dot, DotCount, Row, dots_per_row }
import ./shares { Owed, Pulse, unheated_full_time }
import ./warmth { Level, Warmth }

// Some dots that are equally warm, and are all owed `nanos` out of a full time of `full`.
data Group { dots: Row, level: Level, nanos: Int, full: Micros }

pub type Work {
  // The next dots to heat are at the end. No dot is in two groups, so there are at most 384.
  groups: List<Group> = [],
  // How many dots a new batch takes.
  pub readonly batch_size: DotCount = 0,
  // How many dots of the current batch aren't done.
  batch_left: DotCount = 0,
}
  claim every dot in 0..dots_per_row { holders(@groups, dot) <= 1 }

// A burst heats the groups from `first_group` on.
pub type Burst { pub readonly dots: Row, pub readonly micros: Micros, first_group: Size }

// The number of groups that have a dot.
spec fn holders(groups: [Group], dot: Dot) -> Int { groups.sum(group => Int(group.dots.has(dot))) }

// No more than one group has a dot, so each of these is a field of that group, or else 0.
spec fn level_of(groups: [Group], dot: Dot) -> Int {
  groups.sum(group => if group.dots.has(dot) { group.level } else { 0 })
}

spec fn nanos_of(groups: [Group], dot: Dot) -> Int {
  groups.sum(group => if group.dots.has(dot) { group.nanos } else { 0 })
}

spec fn full_of(groups: [Group], dot: Dot) -> Int {
  groups.sum(group => if group.dots.has(dot) { group.full } else { 0 })
}

spec fn owed_of(groups: [Group], dot: Dot) -> Owed {
  Owed { nanos: nanos_of(groups, dot), full: full_of(groups, dot) }
}

proof fn sole_holder(groups: [Group], at: Int, dot: Dot) {
  about level_of(groups, dot), groups[at]

  require 0 <= at < groups.size, groups[at].dots.has(dot), holders(groups, dot) <= 1

  claim level_of(groups, dot) == groups[at].level and owed_of(groups, dot) == groups[at].owed()
}

spec fn Group.owed(self) -> Owed { Owed { nanos: @nanos, full: @full } }

// Whether a dot still has to be heated, how warm it is, and what share it's owed.
pub spec fn Work.has(self, dot: Dot) -> Bool { holders(@groups, dot) > 0 }
pub spec fn Work.level(self, dot: Dot) -> Int { level_of(@groups, dot) }
pub spec fn Work.owed(self, dot: Dot) -> Owed { owed_of(@groups, dot) }

// Whether this burst was chosen from the work as it is now.
pub spec fn Work.has_burst(self, burst: Burst) -> Bool {
  burst.first_group <= @groups.size and every dot in 0..dots_per_row {
    burst.dots.has(dot) == (holders(@groups[burst.first_group..], dot) > 0)
  }
}

// The largest batch, if `dots` are shared evenly among the fewest batches that the limit allows.
pub spec fn even_share(dots: Int, limit: Int) -> Int {
  opaque

  if dots <= 0 or limit <= 0 { return 0 }
  batches = (dots - 1) / limit + 1
  (dots - 1) / batches + 1
}

// The smallest size of batch that heats `dots` in as few batches as the limit allows. The last
// batch takes what's left, which may be just one dot. It keeps the others' full time but sags the
// battery less, so its dots get more energy.
fn batch_size_for(dots: DotCount, limit: DotCount) -> DotCount {
  require limit > 0
  claim result <= limit and (result > 0) == (dots > 0)
  claim result == even_share(dots, limit)

  if dots == 0 { return 0 }
  dots.ceil_div(dots.ceil_div(limit))
}

pub fn Work.new() -> Work { Work {} }

pub fn Work.is_done(self) -> Bool {
  claim if result {
    every dot in 0..dots_per_row { not @has(dot) and @owed(dot) == shares.nothing() }
  }

  @groups.is_empty()
}

// Owes each of `dots` one whole heating. They count as cold until they're graded.
pub fn Work.begin_row(edit self, dots: Row, limit: DotCount) {
  require @is_done(), limit > 0
  claim @batch_size == even_share(dots.count(), limit)
  claim every dot in 0..dots_per_row {
    @has(dot) == dots.has(dot)
      and @owed(dot) == if dots.has(dot) { shares.whole() } else { shares.nothing() }
  }

  @batch_size = batch_size_for(dots.count(), limit)
  if not dots.is_white() { @groups.push(Group.unheated(dots)) }
}

// Splits each group by its dots' levels. The parts stay in its place, so a batch that was
// interrupted is still the next to be heated.
pub fn Work.grade(edit self, graded: Warmth) {
  claim every dot in 0..dots_per_row {
    @has(dot) == (old self).has(dot) and @owed(dot) == (old self).owed(dot)
  }

  claim every dot in 0..dots_per_row {
    if @has(dot) { @level(dot) == graded.level(dot) }
  }

  for at in reverse 0..@groups.size {
    invariant at <= @groups.size and @groups[..at] == (old @groups)[..at]
    invariant every dot in 0..dots_per_row { holders(@groups, dot) == holders(old @groups, dot) }
    invariant every dot in 0..dots_per_row { owed_of(@groups, dot) == owed_of(old @groups, dot) }
    invariant every dot in 0..dots_per_row {
      level_of(@groups, dot)
        == if holders((old @groups)[at..], dot) > 0 {
          graded.level(dot)
        } else {
          level_of(old @groups, dot)
        }
    }

    group = @groups.remove(at)
    spec others = @groups
    var end = at
    for level in reverse 0..warmth.levels {
      invariant at <= end <= @groups.size and @groups[..at] == others[..at]
      invariant every dot in 0..dots_per_row {
        added = Int(group.dots.has(dot) and graded.level(dot) >= level)
        holders(@groups, dot) == holders(others, dot) + added
          and level_of(@groups, dot) == level_of(others, dot) + added * graded.level(dot)
          and nanos_of(@groups, dot) == nanos_of(others, dot) + added * group.nanos
          and full_of(@groups, dot) == full_of(others, dot) + added * group.full
      }

      dots = graded.at_level(group.dots, level)
      if dots.is_white() { continue }
      @groups.insert(end, Group { ..group, dots, level })
      end += 1
    }
  }
}

// Chooses the next burst, for which a cold dot's full time is `cold`. Nothing counts as heated
// until it's passed to `credit`.
pub fn Work.next_burst(edit self, limit: DotCount, head: Head, cold: Micros) -> Burst {
  require not @is_done(), limit > 0
  claim result.dots.count() <= limit
  claim @has_burst(result)
  claim every dot in 0..dots_per_row { @has(dot) == (old self).has(dot) }
  claim every dot in 0..dots_per_row { @level(dot) == (old self).level(dot) }
  claim every dot in 0..dots_per_row { @owed(dot) == (old self).owed(dot) }
  claim every dot in 0..dots_per_row {
    full = warmth.warm_time(head, cold, @level(dot))
    if result.dots.has(dot) { @has(dot) and result.micros <= @owed(dot).micros_at(full) }
  }

  var room = min(limit, if @batch_left > 0 { @batch_left } else { @batch_size })
  var dots = Row.white(), micros = cold, first_group = @groups.size
  while room > 0 and first_group > 0 {
    invariant dots.count() + room <= limit
    invariant every dot in 0..dots_per_row {
      dots.has(dot) == (holders(@groups[first_group..], dot) > 0)
    }

    invariant every dot in 0..dots_per_row {
      full = warmth.warm_time(head, cold, @level(dot))
      if dots.has(dot) { micros <= @owed(dot).micros_at(full) }
    }

    at = first_group - 1
    var group = @groups[at]
    micros = min(micros, group.retimed(head, cold).micros())
    if group.dots.count() > room {
      // The dots that fit become a group of their own, and the rest wait below it.
      group.dots = group.dots.leftmost(room)
      @groups[at].dots = @groups[at].dots.without(group.dots)
      @groups.insert(first_group, group)
      return Burst { dots: dots.union(group.dots), micros, first_group }
    }

    dots = dots.union(group.dots)
    room -= group.dots.count()
    first_group = at
  }

  Burst { dots, micros, first_group }
}

// Records that the latest burst's dots were heated for `micros`, which is less than the burst's
// time if it was interrupted.
pub fn Work.credit(edit self, burst: Burst, micros: Micros, head: Head, cold: Micros) {
  require micros <= burst.micros
  proved require @has_burst(burst)
  claim every dot in 0..dots_per_row {
    pulse = Pulse { micros, full: warmth.warm_time(head, cold, (old self).level(dot)) }
    @owed(dot)
      == if burst.dots.has(dot) { (old self).owed(dot).less(pulse) } else { (old self).owed(dot) }
  }

  claim every dot in 0..dots_per_row {
    if @has(dot) { (old self).has(dot) and @level(dot) == (old self).level(dot) }
  }

  var left = 0
  for at in reverse burst.first_group..@groups.size {
    invariant at <= @groups.size and @groups[..at] == (old @groups)[..at]
    invariant every dot in 0..dots_per_row {
      pulse = Pulse { micros, full: warmth.warm_time(head, cold, level_of(old @groups, dot)) }
      was_owed = owed_of(old @groups, dot)
      owed_of(@groups, dot)
        == if holders((old @groups)[at..], dot) > 0 { was_owed.less(pulse) } else { was_owed }
    }

    invariant every dot in 0..dots_per_row {
      holders(@groups, dot) <= holders(old @groups, dot)
        and (holders(@groups, dot) == 0 or level_of(@groups, dot) == level_of(old @groups, dot))
    }

    if @groups[at].heated(micros, head, cold) is some(rest) {
      @groups[at] = rest
      left += rest.dots.count()
    } else {
      _ = @groups.remove(at)
    }
  }

  @batch_left = left
}

fn Group.unheated(dots: Row) -> Group {
  Group { dots, level: 0, nanos: 1000 * unheated_full_time, full: unheated_full_time }
}

// The same share, out of the group's full time for a burst.
fn Group.retimed(self, head: Head, cold: Micros) -> Group {
  full = warmth.shortened(head, cold, @level)
  Group { ..self, nanos: shares.rescaled(@nanos, @full, full), full }
}

fn Group.micros(self) -> Micros { @nanos.ceil_div(1000) }

// What's left of a group after a burst, or none if it's done.
fn Group.heated(self, micros: Micros, head: Head, cold: Micros) -> Group? {
  // A burst that gave no heat doesn't add any rounding.
  if micros == 0 { return self }
  due = @retimed(head, cold)
  if micros == due.micros() { return none }
  Group { ..due, nanos: due.nanos - 1000 * micros }
}
