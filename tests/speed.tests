// The paper's speed: on the simulator, and then on boards that are slow, late or have coarse
// clocks. The simulator itself panics if the motor stalls.
import random
import ../mechanism { Alarm, Mechanism }
import ../profile { Motor, Positive }
import ../simulator { Event, Simulator }
import ../thermal { Printer, Profile, Row }
import ./support/boards { CoarseBoard, DistractedBoard, RestlessBoard, SlowBoard, print_with_tick }
import ./support/plain_speed { allowances, check_every_run, is_safe, period_after, periods_of }
import ./support/printing { advance, intervals_of, print, print_rows, printer_with }
import ./support/samples { between }
import ./support/slips { dots_on, first_dots, lines, printed, rows_at, white }

test "the paper is fast over light rows, and slows down smoothly for a black bar" {
  light = List.filled(60, first_dots(40))
  var simulator = Simulator.new()
  var printer = printer_with(light + List.filled(10, Row.black()) + light)
  expect print(edit printer, edit simulator) == :finished and simulator.hard_stops == 0

  intervals = intervals_of(simulator.paper)
  expect intervals[0] == 6250 and intervals.last() == 6250
  expect intervals[30] == 1563 and intervals[100] == 1563
  expect intervals[50..60].is_sorted() and intervals[59..69].all(micros => micros > 4000)
}

test "the paper slows down as the head nears its limit, and so stops gently" {
  var simulator = Simulator.new(), printer = printer_with(List.filled(200, Row.white()))
  simulator.schedule(100_000, :temperature(67))
  simulator.schedule(160_000, :temperature(70))
  expect print(edit printer, edit simulator) == :paused(:overheated) and simulator.hard_stops == 0
  expect intervals_of(simulator.paper).min() == 1563
    and intervals_of(simulator.paper).last() == 6250
}

test "with nothing wrong, the paper never brakes hard" (seed: u64) {
  var rng = random.new(seed), simulator = Simulator.new(), printer = Printer.new()
  simulator.apply(:battery(u16(6300 + rng.below(2100))))
  simulator.apply(:temperature(rng.below(100) - 35))
  for row in samples.picture(edit rng, 120) { printer.push(row) }
  expect print(edit printer, edit simulator) == :finished
  expect simulator.hard_stops == 0
}

test "the paper starts slowly again after the lid was opened at full speed" {
  var simulator = Simulator.new(), printer = printer_with(List.filled(80, Row.white()))
  simulator.schedule(80_000, :raise(:lid_open))
  expect print(edit printer, edit simulator) == :paused(:lid_open) and simulator.hard_stops == 1

  printed = simulator.paper.size
  simulator.apply(:clear(:lid_open))
  expect print(edit printer, edit simulator) == :finished and simulator.paper.size == 80
  expect intervals_of(simulator.paper)[printed - 2..printed + 2] == [1563, 6250, 6250, 4491]
}

test "after a pause between rows at full speed, the paper starts from its lowest speed" {
  var simulator = Simulator.new(), printer = Printer.new()
  for _ in 0..80 { printer.push(Row.white()) }
  print_rows(edit printer, edit simulator, 30)

  simulator.apply(:raise(:paper_missing))
  expect print(edit printer, edit simulator) == :paused(:paper_missing)

  simulator.apply(:clear(:paper_missing))
  expect print(edit printer, edit simulator) == :finished
  expect intervals_of(simulator.paper)[28..32] == [1563, 6250, 6250, 4491]
}

test "after a jam at full speed, the paper starts from its lowest speed" {
  var simulator = Simulator.new(), printer = Printer.new()
  printer.feed(80)
  print_rows(edit printer, edit simulator, 30)
  simulator.apply(:jam)
  expect print(edit printer, edit simulator) == :paused(:motor_fault) and printer.rows_left() == 50

  simulator.apply(:clear(:motor_fault))
  expect print(edit printer, edit simulator) == :finished
  expect dots_on(simulator) == white(80) and simulator.hard_stops == 1
  expect intervals_of(simulator.paper)[28..32] == [1563, 6250, 6250, 4491]
}

test "a new printer's first step doesn't come on the heels of the last one's" {
  var simulator = Simulator.new()
  for _ in 0..2 {
    var printer = printer_with([Row.white(), Row.white()])
    expect print(edit printer, edit simulator) == :finished
  }

  expect intervals_of(simulator.paper) == [6250, 6250, 6250]
}

test "receipts are heated and paced just as their rows would be if loose" (seed: u64) {
  var rng = random.new(seed)
  profile = samples.each_profile(edit rng)
  (millivolts, rows) = (samples.charged(edit rng, profile), samples.picture(edit rng, 80))
  var loose = Printer.new(profile), mixed = Printer.new(profile), at = 0
  for row in rows { loose.push(row) }
  longest = each(3, 40)
  while at < rows.size {
    part = rows[at..].first_items(between(edit rng, 1, longest))
    if rng.below(3) > 0 {
      _ = mixed.submit(part)
    } else {
      for row in part { mixed.push(row) }
    }

    at += part.size
  }

  var expected = Simulator.new(profile), simulator = Simulator.new(profile)
  expected.apply(:battery(millivolts))
  simulator.apply(:battery(millivolts))
  expect print(edit loose, edit expected) == :finished
  expect print(edit mixed, edit simulator) == :finished
  expect simulator.paper == expected.paper
}

test "a feed between two receipts is paced just as loose white rows there would be" (seed: u64) {
  var rng = random.new(seed)
  profile = samples.each_profile(edit rng)
  (first, second) = (samples.picture(edit rng, 40), samples.picture(edit rng, 30))
  (millivolts, feed_rows) = (samples.charged(edit rng, profile), between(edit rng, 1, 40))
  var loose = Printer.new(profile), expected = Simulator.new(profile)
  for row in first + List.filled(feed_rows, Row.white()) + second { loose.push(row) }
  expected.apply(:battery(millivolts))
  expect print(edit loose, edit expected) == :finished

  var printer = Printer.new(profile), simulator = Simulator.new(profile)
  _ = (printer.submit(first), printer.submit(second))
  simulator.apply(:battery(millivolts))
  with Mechanism = edit simulator {
    // The key is pressed before the driver has looked as far ahead as the second receipt.
    for _ in 0..between(edit rng, 1, first.size - profile.motor.ramp_rows) {
      expect printer.advance() == :printing
    }

    printer.feed(feed_rows)
    expect printer.print() == :finished
  }

  expect simulator.paper == expected.paper
}

test "whenever the feed key is pressed, the paper doesn't stall or brake hard" (seed: u64) {
  var rng = random.new(seed), simulator = Simulator.new(), printer = Printer.new()
  simulator.apply(:battery(u16(6300 + rng.below(2100))))
  for part in samples.picture(edit rng, 120).chunks(each(1, 15)) { _ = printer.submit(part) }
  var total = 120
  while advance(edit printer, edit simulator) == :printing {
    if rng.below(20) == 0 {
      rows = between(edit rng, 1, 10)
      printer.feed(rows)
      total += rows
    }
  }

  expect simulator.paper.size == total and simulator.hard_stops == 0
}

test "a held feed key crawls if only one row is queued at a time" {
  var simulator = Simulator.new(), printer = Printer.new()
  for _ in 0..800 {
    printer.feed(1)
    expect advance(edit printer, edit simulator) == :finished
  }

  expect simulator.clock == 5_000_000
  expect dots_on(simulator) == white(800) and simulator.hard_stops == 0
}

test "a held feed key goes at full speed if 20 rows are kept queued" {
  var simulator = Simulator.new(), printer = Printer.new()
  printer.feed(20)
  for _ in 0..780 {
    expect advance(edit printer, edit simulator) == :printing
    printer.feed(1)
  }

  expect print(edit printer, edit simulator) == :finished and simulator.clock == 1_290_233
  expect dots_on(simulator) == white(800) and simulator.hard_stops == 0
}

test "a copy that's spoiled or cancelled at full speed doesn't stall the motor" {
  var simulator = Simulator.new(), printer = Printer.new()
  _ = printer.submit(List.filled(60, Row.white()), List.filled(3, Row.black()))
  _ = printer.submit(List.filled(40, Row.white()))
  _ = printer.submit(List.filled(3, Row.black()))
  (number, fed, total) = each((0, 30, 160), (1, 30, 97), (2, 59, 63))
  with Mechanism = edit simulator {
    for _ in 0..fed { expect printer.advance() == :printing }
    expect if number == 0 { printer.spoil() } else { printer.cancel(number) }
    expect printer.print() == :finished
  }

  // A gap is long enough to slow down in. Black rows that suddenly come next aren't.
  expect simulator.paper.size == total and (simulator.hard_stops > 0) == (number == 2)
}

test "each row goes as fast as the motor and the work ahead allow, and no faster" (seed: u64) {
  var rng = random.new(seed)
  profile = samples.each_profile(edit rng)
  (millivolts, rows) = (samples.charged(edit rng, profile), samples.picture(edit rng, 80))
  periods = periods_of(profile.motor)
  var simulator = Simulator.new(profile), printer = Printer.new(profile)
  simulator.idle(each(0, 1_000_000))
  simulator.apply(:battery(millivolts))
  for row in rows { printer.push(row) }

  // Partway through, the head may warm up to where it has to brake, or to just below that.
  braking_celsius = profile.head.pause_celsius - 3
  (cool, warms_at) = (between(edit rng, -40, braking_celsius - 1), rng.below(2 * rows.size))
  warm = braking_celsius - rng.below(2)

  var gear = 0, is_in_gear = false
  for at in 0..rows.size {
    celsius = if at < warms_at { cool } else { warm }
    ahead = allowances(profile, rows[at..], millivolts, celsius)
    if celsius >= braking_celsius {
      gear = max(gear - 1, 0)
    } else if is_in_gear {
      gear = min(gear + 1, profile.motor.ramp_rows)
      while not is_safe(gear, periods, ahead) { gear -= 1 }
    }

    began = simulator.clock
    simulator.apply(:temperature(celsius))
    with Mechanism = edit simulator {
      board = SlowBoard { gap_micros: profile.head.burst_gap_micros }
      expect (with Mechanism = board { printer.advance() }) is not :paused(_)
    }

    // Only in the lowest gear may a row be late, and the motor then starts again.
    taken = simulator.clock - began
    expect taken == periods[gear] or (gear == 0 and periods[0] < taken <= ahead[0])
    is_in_gear = at > 0 and taken == periods[gear]
  }

  expect simulator.paper.size == rows.size and simulator.hard_stops == 0
}

test "a timer that wakes early, or a step that's a little late, doesn't upset the ramp" {
  board = RestlessBoard { longest_wait: each(700, 10_000), step_micros: each(0, 5) }
  var simulator = Simulator.new(), printer = Printer.new()
  for _ in 0..40 { printer.push(Row.white()) }
  with Mechanism = edit simulator {
    expect (with Mechanism = board { printer.print() }) == :finished
  }

  periods = periods_of(Motor {})
  var reachable = periods[0]
  for at, interval in intervals_of(simulator.paper[..40]) {
    gear = min(min(at, 38 - at), 16)
    expect interval == max(periods[gear], reachable) + board.step_micros

    // The driver can't tell when in a call of `step` the motor moved, so it allows for all of it.
    reachable = period_after(interval + board.step_micros - 1)
  }
}

test "one late step doesn't stall the motor at the next" {
  (late_row, micros) = each((9, 3), (29, 200))
  var simulator = Simulator.new(), printer = Printer.new()
  for _ in 0..60 { printer.push(Row.white()) }
  for at in 0..60 {
    step_micros = if at == late_row { micros } else { 0 }
    with Mechanism = edit simulator {
      _ = with Mechanism = RestlessBoard { longest_wait: 10_000, step_micros } { printer.advance() }
    }
  }

  expect simulator.paper.size == 60
}

test "after one late step, a long ramp takes all of its rows to regain its speed" {
  profile = Profile { motor: Motor { ramp_rows: 400 } }
  var simulator = Simulator.new(profile), printer = Printer.new(profile)
  for _ in 0..5 { printer.feed(800) }
  print_rows(edit printer, edit simulator, 1100)
  with Mechanism = edit simulator {
    late = RestlessBoard { longest_wait: 10_000, step_micros: 5000 }
    expect (with Mechanism = late { printer.advance() }) == :printing
    expect printer.print() == :finished
  }

  expect simulator.paper.size == 4000 and simulator.bursts == 0
  intervals = intervals_of(simulator.paper[1100..1600])
  expect intervals.find(1563) is some(at) and 400 <= at + 1 <= 450
  check_every_run(profile.motor, intervals)
}

test "however late the board is, the motor doesn't stall, and then regains its speed" (seed: u64) {
  var rng = random.new(seed)
  profile = samples.each_profile(edit rng)
  var simulator = Simulator.new(profile), printer = Printer.new(profile)
  simulator.apply(:battery(samples.charged(edit rng, profile)))
  (rows, ramp_rows) = (samples.picture(edit rng, 60), profile.motor.ramp_rows)
  for row in rows + List.filled(2 * ramp_rows + 2, Row.white()) { printer.push(row) }

  var board = DistractedBoard { rng, longest_delay: each(10, 500, 50_000) }
  with Mechanism = edit simulator {
    for _ in rows {
      expect (with Mechanism = edit board { printer.advance() }) == :printing
    }

    expect printer.print() == :finished
  }

  shortest = intervals_of(simulator.paper)[rows.size + ramp_rows]
  expect shortest == periods_of(profile.motor)[ramp_rows]
}

test "no run of steps outpaces a ramp of any length, whichever steps are late" (seed: u64) {
  var rng = random.new(seed)
  ramp_rows = between(edit rng, 1, [30, 1000, 65_535][rng.below(3)])
  motor = Motor { ..samples.random_profile(edit rng).motor, ramp_rows }
  tick = each(1, 2)
  profile = Profile { motor, clock_tick_micros: tick }
  var simulator = Simulator.new(profile), printer = Printer.new(profile)
  printer.feed(300)
  for _ in 0..300 {
    step_micros = if rng.below(60) == 0 { rng.below([5, 200, 10_000][rng.below(3)]) } else { 0 }
    with Mechanism = edit simulator {
      with Mechanism = RestlessBoard { longest_wait: 10_000, step_micros } {
        _ = with Mechanism = CoarseBoard { tick } { printer.advance() }
      }
    }
  }

  expect simulator.paper.size == 300
  check_every_run(motor, intervals_of(simulator.paper))
}

test "a coarse clock doesn't stall the motor" {
  tick = each(1000, 2, 10, 30)
  var simulator = Simulator.new(), printer = Printer.new(Profile { clock_tick_micros: tick })
  dots = List.filled(60, 0)
  _ = printer.submit(rows_at(dots))
  expect print_with_tick(edit printer, edit simulator, tick) == :finished
  expect dots_on(simulator) == lines(dots)
  expect printer.collect_outcomes() == [printed(1)]
}

test "the longest feed takes under 2.5 s with a watch crystal's tick" {
  var simulator = Simulator.new(), printer = Printer.new(Profile { clock_tick_micros: 30 })
  printer.feed(800)
  expect print_with_tick(edit printer, edit simulator, 30) == :finished
  expect simulator.paper.size == 800 and simulator.clock < 2_500_000
}

test "the motor never stalls on any clock that its profile allows, however printing goes" (
  seed: u64,
) {
  var rng = random.new(seed)
  exact = samples.each_profile(edit rng)
  clock_tick_micros = between(edit rng, 1, [4, 50, 2000, 65_535][rng.below(4)])
  profile = Profile { ..exact, clock_tick_micros }
  tick = [clock_tick_micros, between(edit rng, 1, clock_tick_micros)][rng.below(2)]
  var simulator = Simulator.new(profile), printer = Printer.new(profile)
  var board = DistractedBoard { rng, longest_delay: each(0, 40, 5000) }
  simulator.apply(:battery(samples.charged(edit rng, profile)))
  while simulator.paper.size < 150 {
    // The next picture comes at any point in a tick, and sometimes after a restart.
    if printer.rows_left() == 0 {
      simulator.idle(rng.below(tick))
      if rng.below(2) == 0 { printer = Printer.new(profile) }
      for row in samples.picture(edit rng, rng.below(20)) { printer.push(row) }
      printer.feed(between(edit rng, 1, 50))
    }

    if rng.below(40) == 0 {
      simulator.schedule(rng.below(5000), [Event.jam, :raise(:lid_open)][rng.below(2)])
    }

    status = with Mechanism = edit simulator {
      with Mechanism = edit board {
        with Mechanism = CoarseBoard { tick } { printer.advance() }
      }
    }

    if status is :paused(_) {
      for alarm in Alarm.all { simulator.apply(:clear(alarm)) }
    }

    expect simulator.clock < 60_000_000
  }
}

// The average over the longest feed, in mm/s. README.md gives these.
fn feed_speed(tick: Positive) -> Int {
  var simulator = Simulator.new(), printer = Printer.new(Profile { clock_tick_micros: tick })
  printer.feed(800)
  expect print_with_tick(edit printer, edit simulator, tick) == :finished
  100 * 1_000_000 / simulator.clock
}

test feed_speed {
  1    => 77
  30   => 62
  1000 => 17
}
