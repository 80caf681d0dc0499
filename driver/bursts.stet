// Divides the heat that a row still owes into bursts.
//
// The dots are heated in batches of about equal size, with the longest pulses first, so that dots
// with like pulses share a batch. Each burst of a batch lasts until its warmest dots are done, and
// the next carries on without them. So a dot gets its heat in one stretch, and not a little in each
// of several passes over the row.
import ../profile { Micros }
import ../row { Dot, DotCount, Row, dots_per_row }

// Some dots that are all owed the same time.
data Group { dots: Row, micros: Micros }

pub type Work {
  // The next dots to heat are at the end. No dot is in two groups, so there are at most 384.
  groups: List<Group> = [],
  // How many dots a new batch takes.
  batch_size: DotCount = 0,
  // How many dots of the current batch aren't done.
  batch_left: DotCount = 0,
}
  claim every dot in 0..dots_per_row { holders(@groups, dot) <= 1 }

// A burst heats the groups from `first_group` on.
pub type Burst { pub readonly dots: Row, pub readonly micros: Micros, first_group: Size }

// The number of groups that have a dot.
spec fn holders(groups: [Group], dot: Dot) -> Int { groups.sum(group => Int(group.dots.has(dot))) }

spec fn time_of(groups: [Group], dot: Dot) -> Int {
  groups.sum(group => if group.dots.has(dot) { group.micros } else { 0 })
}

// Whether a dot still has to be heated, and for how long.
pub spec fn Work.has(self, dot: Dot) -> Bool { holders(@groups, dot) > 0 }
pub spec fn Work.owed(self, dot: Dot) -> Int { time_of(@groups, dot) }

// Whether this burst was chosen from the work as it is now.
pub spec fn Work.has_burst(self, burst: Burst) -> Bool {
  burst.first_group <= @groups.size and every dot in 0..dots_per_row {
    burst.dots.has(dot) == (holders(@groups[burst.first_group..], dot) > 0)
  }
}

// The largest batch, if `dots` are shared evenly among the fewest batches that the limit allows.
pub spec fn even_share(dots: Int, limit: Int) -> Int {
  opaque

  if dots <= 0 or limit <= 0 { return 0 }
  batches = (dots - 1) / limit + 1
  (dots - 1) / batches + 1
}

// The size of batch that heats `dots` in as few batches as the limit allows, and as evenly. Even
// batches pull the voltage down alike, and so print equally dark.
pub fn even_batch_size(dots: DotCount, limit: DotCount) -> DotCount {
  require dots > 0, limit > 0
  claim 0 < result <= limit
  claim result == even_share(dots, limit)

  dots.ceil_div(dots.ceil_div(limit))
}

pub fn Work.new() -> Work { Work {} }

pub fn Work.is_done(self) -> Bool {
  claim if result {
    every dot in 0..dots_per_row { not @has(dot) and @owed(dot) == 0 }
  }

  @groups.is_empty()
}

pub fn Work.begin_row(edit self, batch_size: DotCount) {
  require @is_done(), batch_size > 0

  @batch_size = batch_size
}

// Adds dots that haven't been added to this row yet. The last to be added are heated first.
pub fn Work.add(edit self, dots: Row, micros: Micros) {
  proved require every dot in 0..dots_per_row { not (dots.has(dot) and @has(dot)) }
  claim every dot in 0..dots_per_row {
    @has(dot) == ((old self).has(dot) or dots.has(dot))
      and @owed(dot) == (old self).owed(dot) + if dots.has(dot) { micros } else { 0 }
  }

  if not dots.is_white() { @groups.push(Group { dots, micros }) }
}

// Chooses the next burst. Nothing counts as heated until it's passed to `credit`.
pub fn Work.next_burst(edit self, limit: DotCount) -> Burst {
  require not @is_done(), limit > 0
  claim result.dots.count() <= limit
  claim @has_burst(result)
  claim every dot in 0..dots_per_row { @has(dot) == (old self).has(dot) }
  claim every dot in 0..dots_per_row { @owed(dot) == (old self).owed(dot) }
  claim every dot in 0..dots_per_row {
    if result.dots.has(dot) { @has(dot) and result.micros <= @owed(dot) }
  }

  var room = min(limit, if @batch_left > 0 { @batch_left } else { @batch_size })
  var dots = Row.white(), micros = @groups[@groups.size - 1].micros, first_group = @groups.size
  while room > 0 and first_group > 0 {
    invariant dots.count() + room <= limit
    invariant every dot in 0..dots_per_row {
      dots.has(dot) == (holders(@groups[first_group..], dot) > 0)
    }

    at = first_group - 1
    var group = @groups[at]
    if group.dots.count() > room {
      // The dots that fit become a group of their own, and the rest wait below it.
      group.dots = group.dots.leftmost(room)
      @groups[at].dots = @groups[at].dots.without(group.dots)
      @groups.insert(first_group, group)
      return Burst { dots: dots.union(group.dots), micros: min(micros, group.micros), first_group }
    }

    dots = dots.union(group.dots)
    micros = min(micros, group.micros)
    room -= group.dots.count()
    first_group = at
  }

  Burst { dots, micros, first_group }
}

// Records that the latest burst's dots were heated for `micros`, which is less than the burst's
// time if it was interrupted.
pub fn Work.credit(edit self, burst: Burst, micros: Micros) {
  require micros <= burst.micros
  proved require @has_burst(burst)
  claim every dot in 0..dots_per_row {
    @owed(dot) == (old self).owed(dot) - if burst.dots.has(dot) { micros } else { 0 }
  }

  claim every dot in 0..dots_per_row {
    if @has(dot) { (old self).has(dot) }
  }

  var left = 0
  for at in reverse burst.first_group..@groups.size {
    invariant at <= @groups.size and @groups[..at] == (old @groups)[..at]
    invariant every dot in 0..dots_per_row {
      time_of(@groups, dot)
        == time_of(old @groups, dot) - micros * holders((old @groups)[at..], dot)
    }

    @groups[at].micros -= micros
    if @groups[at].micros == 0 { _ = @groups.remove(at) } else { left += @groups[at].dots.count() }
  }

  @batch_left = left
}
