// The gears that some rows are given. Each is a planned time and the time that it really takes,
// and each step comes `latency` after it's asked for.
fn gears_for(rows: [(Int, Int)], latency: Micros = 0) -> List<Int> {
  var pace = Pace.new(Motor { start_speed: 100, top_speed: 400, ramp_rows: 3 }, clock_tick: 1)
  var gears = List<Int>()
  for at, (_, taken) in rows {
    pace.plan(rows.size - at, ahead => rows[at + ahead].0)
    gears.push(pace.gear)
    ready_at = pace.stepped_at + taken
    asked_at = max(ready_at, pace.step_due())
    pace.record_step(ready_at, asked_at, asked_at + latency)
  }

  gears
}

fn light(rows: Size) -> List<(Int, Int)> { List.filled(rows, (100, 100)) }

test "periods are those of a steady acceleration, rounded up" {
  pace = Pace.new(Motor { start_speed: 100, top_speed: 400, ramp_rows: 3 }, clock_tick: 1)
  expect pace.periods == [10_000, 4083, 3016, 2500]
}

test "the paper speeds up, and slows down in time to stop" {
  latency = each(0, 5)
  expect gears_for(light(10), latency) == [0, 0, 1, 2, 3, 3, 3, 2, 1, 0]
  expect gears_for(light(4), latency) == [0, 0, 1, 0]
}

test "the paper slows down ahead of a heavy row, and only as far as that row needs" {
  expect gears_for(light(7) + [(4083, 4083)] + light(5)) == [0, 0, 1, 2, 3, 3, 2, 1, 2, 3, 2, 1, 0]
  expect gears_for(light(7) + [(4084, 4084)] + light(5)) == [0, 0, 1, 2, 3, 2, 1, 0, 1, 2, 2, 1, 0]
}

test "after a late row, the paper speeds up from the speed that it really had" {
  expect gears_for(light(5) + [(100, 5000)] + light(6)) == [0, 0, 1, 2, 3, 3, 1, 2, 3, 2, 1, 0]
  expect gears_for(light(5) + [(100, 50_000)] + light(6)) == [0, 0, 1, 2, 3, 3, 0, 1, 2, 2, 1, 0]
}

test "when the work grows without warning, the plan still drops only one gear" {
  var pace = Pace.new(Motor { start_speed: 100, top_speed: 400, ramp_rows: 3 }, clock_tick: 1)
  for _ in 0..5 {
    pace.plan(100, _ => 0)
    due = pace.step_due()
    pace.record_step(due, due, due)
  }

  expect pace.gear == 3
  pace.plan(100, _ => 20_000)
  expect pace.gear == 2
}
