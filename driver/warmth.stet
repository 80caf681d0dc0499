// How warm each dot of a row already is, from the two rows before it and from its neighbors.
//
// A dot's level is the sum of these, for the dots around it that are black:
// - 1 for each of the two beside it.
// - 1 for each quarter of the last row's heat that's left, up to 3, for the one above it.
// - 1 if there's one diagonally above it, and all of that row's heat is left.
// - 1 for the one two rows above it, if at least half of that row's heat is left.
//
// As the paper slows down, these fall away one at a time. If several went together, a small change
// of speed would leave a band across a black area.
import ../profile { Head, Micros }
import ../row { Dot, Row, dots_per_row, words_per_row }

pub const levels = 8

pub type Level = Int where 0 <= it < levels

// In quarters.
pub type HeatLeft = Int where 0 <= it <= 4

// A row that has been printed, and when its heating began.
data Printed { dots: Row = Row.white(), began: Micros = 0 }

pub type History { last: Printed = Printed {}, earlier: Printed = Printed {} }

// Each dot's level is a number of three bits, which are kept in three masks.
pub type Warmth { ones: Row, twos: Row, fours: Row }

pub spec fn Warmth.level(self, dot: Dot) -> Int {
  Int(@ones.has(dot)) + 2 * Int(@twos.has(dot)) + 4 * Int(@fours.has(dot))
}

spec fn black(row: Row, dot: Int) -> Int { Int(0 <= dot < dots_per_row and row.has(dot)) }

spec fn quarters_left(head: Head, age: Int) -> Int { (4 - age / head.fade_micros).clamp(0, 4) }

// The rule at the top of this file, for a row whose heating begins or resumes now.
pub spec fn History.level(self, head: Head, dots: Row, now: Int, dot: Dot) -> Int {
  opaque

  last_heat = quarters_left(head, now - @last.began)
  beside = black(dots, dot - 1) + black(dots, dot + 1)
  above = if @last.dots.has(dot) { min(last_heat, 3) } else { 0 }
  corner = max(black(@last.dots, dot - 1), black(@last.dots, dot + 1))
  two_up = Int(@earlier.dots.has(dot) and quarters_left(head, now - @earlier.began) >= 2)
  beside + above + (if last_heat == 4 { corner } else { 0 }) + two_up
}

// Each level takes the same share off a cold dot's time, and what's left is rounded up.
pub spec fn warm_time(head: Head, cold_time: Int, level: Int) -> Int {
  opaque

  (cold_time * (100 - level * head.percent_per_level)).ceil_div(100)
}

// The history once another row has been printed.
pub spec fn History.followed_by(self, dots: Row, began: Micros) -> History {
  History { last: Printed { dots, began }, earlier: @last }
}

pub fn History.new() -> History { History {} }

pub fn History.record(edit self, dots: Row, began: Micros) {
  claim self == (old self).followed_by(dots, began)

  @earlier = @last
  @last = Printed { dots, began }
}

// The warmth of a row whose heating begins or resumes now.
pub fn History.warmth(self, head: Head, dots: Row, now: Micros) -> Warmth {
  claim every dot in 0..dots_per_row { result.level(dot) == @level(head, dots, now, dot) }

  last_heat = heat_left(head, now - @last.began)
  earlier_heat = heat_left(head, now - @earlier.began)
  Warmth.of(dots, @last.dots, last_heat, @earlier.dots, earlier_heat)
}

// Heat fades with time and not with rows, so slow paper or a pause brings back a cold dot's time.
fn heat_left(head: Head, age: Int) -> HeatLeft {
  claim result == quarters_left(head, age)

  fade = head.fade_micros
  Int(age < fade) + Int(age < 2 * fade) + Int(age < 3 * fade) + Int(age < 4 * fade)
}

fn Warmth.of(
  dots: Row,
  last: Row,
  last_heat: HeatLeft,
  earlier: Row,
  earlier_heat: HeatLeft,
) -> Warmth {
  // The masks give each dot the level that's described at the top of this file.
  claim every dot in 0..dots_per_row {
    result.level(dot)
      == black(dots, dot - 1)
        + black(dots, dot + 1)
        + (if last.has(dot) { min(last_heat, 3) } else { 0 })
        + (if last_heat == 4 { max(black(last, dot - 1), black(last, dot + 1)) } else { 0 })
        + (if earlier_heat >= 2 { black(earlier, dot) } else { 0 })
  }

  var warmth = Warmth { ones: Row.white(), twos: Row.white(), fours: Row.white() }
  for at in 0..words_per_row {
    above_ones = last.words[at] & mask_if(last_heat == 1 or last_heat >= 3)
    above_twos = last.words[at] & mask_if(last_heat >= 2)
    corners = (left_neighbors(last, at) | right_neighbors(last, at)) & mask_if(last_heat == 4)
    two_back = earlier.words[at] & mask_if(earlier_heat >= 2)

    (sides, first_carry) = add_bits(left_neighbors(dots, at), right_neighbors(dots, at), corners)
    (ones, second_carry) = add_bits(sides, above_ones, two_back)
    (twos, fours) = add_bits(first_carry, second_carry, above_twos)
    warmth.ones.words[at] = ones
    warmth.twos.words[at] = twos
    warmth.fours.words[at] = fours
  }

  warmth
}

// Those of `dots` that are at this level.
pub fn Warmth.at_level(self, dots: Row, level: Level) -> Row {
  claim every dot in 0..dots_per_row { result.has(dot) == (dots.has(dot) and @level(dot) == level) }

  var row = dots
  for at in 0..words_per_row {
    row.words[at] &= @ones.words[at] ^ mask_if(level & 1 == 0)
    row.words[at] &= @twos.words[at] ^ mask_if(level & 2 == 0)
    row.words[at] &= @fours.words[at] ^ mask_if(level & 4 == 0)
  }

  row
}

// The full time of a dot at this level, given a cold dot's. It's rounded up, so that no black dot
// goes without.
pub fn shortened(head: Head, cold: Micros, level: Level) -> Micros {
  claim result <= cold and (result > 0) == (cold > 0)
  claim (result - 1) * 100 < cold * (100 - level * head.percent_per_level) <= result * 100
  claim result == warm_time(head, cold, level)

  cold - cold * level * head.percent_per_level / 100
}

fn mask_if(condition: Bool) -> u64 {
  if condition { u64.max_value() } else { 0 }
}

// Adds three bits in each of 64 places, and returns the sums' low bits and their carries.
fn add_bits(a: u64, b: u64, c: u64) -> (u64, u64) { (a ^ b ^ c, (a & b) | (c & (a ^ b))) }

// The places in one word that have a black dot on their left. Beyond the paper's edge is white.
fn left_neighbors(row: Row, at: Int) -> u64 {
  require 0 <= at < words_per_row

  (row.words[at] >> 1) | (if at > 0 { row.words[at - 1] <<% 63 } else { 0 })
}

fn right_neighbors(row: Row, at: Int) -> u64 {
  require 0 <= at < words_per_row

  (row.words[at] <<% 1) | (if at + 1 < words_per_row { row.words[at + 1] >> 63 } else { 0 })
}
