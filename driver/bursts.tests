import ../row { dots_per_row }

fn span(from: Int, to: Int) -> Row { Row.black().leftmost(to).without(Row.black().leftmost(from)) }

// Heats the next burst in full.
fn Work.heat(edit self, limit: DotCount) -> (Row, Int) {
  burst = @next_burst(limit)
  @credit(burst, burst.micros)
  (burst.dots, burst.micros)
}

test even_batch_size {
  1, 64    => 1
  64, 64   => 64
  65, 64   => 33
  384, 57  => 55
  384, 1   => 1
  384, 384 => 384
}

test "warm dots leave a batch early, and no new ones join it" {
  var work = Work.new()
  work.begin_row(10)
  work.add(span(0, 14), 300)
  work.add(span(100, 106), 500)
  expect work.heat(64) == (span(100, 106).union(span(0, 4)), 300)
  expect work.heat(64) == (span(100, 106), 200)
  expect work.heat(64) == (span(4, 14), 300)
  expect work.is_done()
}

test "an interrupted burst is split if the battery has weakened" {
  var work = Work.new()
  work.begin_row(10)
  work.add(span(0, 10), 500)
  burst = work.next_burst(10)
  work.credit(burst, 120)
  expect work.heat(6) == (span(0, 6), 380)
  expect work.heat(6) == (span(6, 10), 380)
  expect work.is_done()
}

type Limit = DotCount where it > 0
data Turn { limit: Limit, stop_after: u8? }

test "each dot gets its time, whatever the limits and interruptions" (
  parts: List<(Row, u8)>,
  batch_size: Limit,
  turns: List<Turn>,
) {
  var work = Work.new(), owed = [0; dots_per_row], added = Row.white()
  work.begin_row(batch_size)
  for (part, time) in parts {
    dots = part.without(added)
    added = added.union(dots)
    work.add(dots, Int(time) + 1)
    for dot in 0..dots_per_row {
      if dots.has(dot) { owed[dot] = Int(time) + 1 }
    }
  }

  var count = 0
  while not work.is_done() {
    turn = turns.get(count) else Turn { limit: dots_per_row, stop_after: none }
    count += 1
    burst = work.next_burst(turn.limit)
    expect 0 < burst.dots.count() <= min(turn.limit, batch_size) and burst.micros > 0

    micros = if turn.stop_after is some(time) { min(Int(time), burst.micros) } else { burst.micros }
    work.credit(burst, micros)
    for dot in 0..dots_per_row {
      if burst.dots.has(dot) { owed[dot] -= micros }
    }
  }

  expect owed == [0; dots_per_row]
}
