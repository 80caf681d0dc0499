import ../row { dots_per_row }

fn span(from: Int, to: Int) -> Row { Row.black().leftmost(to).without(Row.black().leftmost(from)) }

// Each level takes 50 µs off a cold dot's 500.
const tenths = Head { percent_per_level: 10 }

fn Work.add(edit self, dots: Row, level: Level, micros: Micros) {
  if dots.is_white() { return }
  @groups.push(Group { dots, level, nanos: 1000 * micros, full: 500 - 50 * level })
}

// Heats the next burst in full.
fn Work.heat(edit self, limit: DotCount) -> (Row, Int) {
  burst = @next_burst(limit, tenths, 500)
  @credit(burst, burst.micros, tenths, 500)
  (burst.dots, burst.micros)
}

test batch_size_for {
  0, 64    => 0
  1, 64    => 1
  64, 64   => 64
  65, 64   => 33
  384, 57  => 55
  384, 1   => 1
  384, 384 => 384
}

test "warm dots leave a batch early, and no new ones join it" {
  var work = Work { batch_size: 10 }
  work.add(span(0, 14), 4, 300)
  work.add(span(100, 106), 0, 500)
  expect work.heat(64) == (span(100, 106).union(span(0, 4)), 300)
  expect work.heat(64) == (span(100, 106), 200)
  expect work.heat(64) == (span(4, 14), 300)
  expect work.is_done()
}

test "an interrupted burst is split if the battery has weakened" {
  var work = Work.new()
  work.begin_row(span(0, 10), 10)
  burst = work.next_burst(10, tenths, 500)
  work.credit(burst, 120, tenths, 500)
  expect work.heat(6) == (span(0, 6), 380)
  expect work.heat(6) == (span(6, 10), 380)
  expect work.is_done()
}

test "a batch that was interrupted is still heated first once its dots are graded again" {
  var work = Work.new()
  work.begin_row(span(0, 8), 4)
  burst = work.next_burst(64, tenths, 500)
  work.credit(burst, 250, tenths, 500)
  work.grade(warmth.History.new().warmth(tenths, span(0, 8), 0))
  expect work.heat(64) == (span(0, 4), 200)
  expect work.heat(64) == (span(0, 1), 25)
  expect work.heat(64) == (span(4, 8), 400)
  expect work.heat(64) == (span(7, 8), 50)
  expect work.is_done()
}

type Limit = DotCount where it > 0
data Turn { limit: Limit, stop_after: u8? }

test "each dot gets its time, whatever the limits and interruptions" (
  parts: List<(Row, u8)>,
  batch_size: Limit,
  turns: List<Turn>,
) {
  var work = Work { batch_size }, owed = [0; dots_per_row], added = Row.white()
  for (part, time) in parts {
    dots = part.without(added)
    added = added.union(dots)
    work.add(dots, 0, Int(time) + 1)
    for dot in 0..dots_per_row {
      if dots.has(dot) { owed[dot] = Int(time) + 1 }
    }
  }

  var count = 0
  while not work.is_done() {
    turn = turns.get(count) else Turn { limit: dots_per_row, stop_after: none }
    count += 1
    burst = work.next_burst(turn.limit, tenths, 500)
    expect 0 < burst.dots.count() <= min(turn.limit, batch_size) and burst.micros > 0

    micros = if turn.stop_after is some(time) { min(Int(time), burst.micros) } else { burst.micros }
    work.credit(burst, micros, tenths, 500)
    for dot in 0..dots_per_row {
      if burst.dots.has(dot) { owed[dot] -= micros }
    }
  }

  expect owed == [0; dots_per_row]
}
