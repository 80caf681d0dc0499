import ../row { dots_per_row }
import ../tests/support/plain

fn row_of(dots: [Int]) -> Row {
  var row = Row.white()
  for dot in dots { row.set(dot) }
  row
}

// The levels that a dot is at, when rows are printed `apart` microseconds apart.
fn levels_of(dot: Int, earlier: [Int], last: [Int], row: [Int], apart: Micros) -> List<Int> {
  var history = History.new()
  history.record(row_of(earlier), 0)
  history.record(row_of(last), apart)
  warmth = history.warmth(Head {}, row_of(row), 2 * apart)
  List
    .filled_by(levels, level => level)
    .filter(level => warmth.at_level(row_of(row), level).has(dot))
}

test levels_of {
  5, [], [], [5], 2000               => [0]
  5, [], [], [4, 5, 6], 2000         => [2]
  5, [5], [], [5], 2000              => [1]
  5, [], [4, 6], [5], 2000           => [1]
  5, [5], [4, 5, 6], [4, 5, 6], 2000 => [7]
  5, [5], [4, 5, 6], [4, 6], 2000    => []
  // Heat fades.
  5, [5], [4, 5, 6], [5], 2499       => [5]
  5, [5], [4, 5, 6], [5], 2500       => [4]
  5, [5], [4, 5, 6], [5], 3750       => [3]
  5, [5], [4, 5, 6], [5], 5000       => [2]
  5, [5], [4, 5, 6], [5], 7500       => [1]
  5, [5], [4, 5, 6], [5], 10_000     => [0]
  // Neighbors count across words, but the two edges of the paper aren't neighbors.
  63, [], [64], [63, 64], 2000       => [2]
  64, [], [63], [63, 64], 2000       => [2]
  0, [], [383], [0, 383], 2000       => [0]
  383, [], [0], [0, 383], 2000       => [0]
}

test "a row loses each quarter of its heat at the very end of the head's own time" (head: Head) {
  for quarters in 1..=4 {
    expect heat_left(head, quarters * head.fade_micros - 1) == 5 - quarters
    expect heat_left(head, quarters * head.fade_micros) == 4 - quarters
  }
}

test "one change of gear moves a black area by one level at most" {
  black = [4, 5, 6]
  area = [6250, 4491, 3687, 3202, 2869, 2622, 2430, 1563].map(period => {
    levels_of(5, black, black, black, period)[0]
  })

  expect area == [4, 5, 6, 6, 6, 6, 7, 7]
}

test "the masks agree with the plain rule" (
  head: Head,
  earlier: Row,
  last: Row,
  row: Row,
  a: u32,
  b: u32,
) {
  (last_age, gap) = (Int(a) % (5 * head.fade_micros), Int(b) % (5 * head.fade_micros))
  var history = History.new()
  history.record(earlier, 0)
  history.record(last, gap)
  warmth = history.warmth(head, row, gap + last_age)

  around = plain.Surroundings { row, last, last_age, earlier, earlier_age: gap + last_age }
  for level in 0..levels {
    dots = warmth.at_level(row, level)
    for dot in 0..dots_per_row {
      expect dots.has(dot) == (row.has(dot) and plain.level(head, around, dot) == level)
    }
  }
}

test shortened {
  Head {}, 500, 0                      => 500
  Head {}, 500, 1                      => 470
  Head {}, 501, 7                      => 291
  Head { percent_per_level: 14 }, 1, 7 => 1
}
