// Each black dot gets one whole heating and a white dot none, however its row is divided into
// bursts, and whatever changes before it's done.
import random
import runtime
import sim
import tasks
import ../mechanism { Mechanism }
import ../profile { Battery, Head, Micros, Millivolts, Motor }
import ../simulator { Simulator, latch_micros }
import ../thermal { Printer, Profile, Row }
import ./support/model { Model }
import ./support/plain
import ./support/printing { pause_for_a_minute, print, printer_with }
import ./support/samples { between }
import ./support/slips { even_dots, first_dots }
import ./support/troubles { add_trouble, wait_out }

test "a lone cold dot's time allows for the terminal's own load" {
  (milliohms, micros) = each((500, 479), (1200, 522))
  handheld = Profile { battery: Battery { milliohms } }
  var simulator = Simulator.new(handheld), printer = Printer.new(handheld)
  printer.push(first_dots(1))
  expect print(edit printer, edit simulator) == :finished
  expect simulator.paper[0].heat[0] == micros
}

test "a row is heated in batches, coldest first" {
  // The 40 dots on the right have no black neighbors.
  solid = first_dots(40)
  var spaced = Row.white()
  for at in 0..40 { spaced.set(300 + 2 * at) }
  var simulator = Simulator.new(), printer = printer_with([solid.union(spaced)])
  expect print(edit printer, edit simulator) == :finished

  // The two ends of the solid run are the coldest of it, and go on after the rest is done.
  var ends = Row.white()
  for dot in [0, 39] { ends.set(dot) }
  expect Mechanism.latch.calls.map(call => call.args.dots) == [spaced, solid, ends]
}

test "a row's last batch can be much smaller than the rest, and keeps their time" {
  var simulator = Simulator.new(), printer = printer_with([even_dots(183)])
  simulator.apply(:battery(6460))
  expect print(edit printer, edit simulator) == :finished
  expect Mechanism.latch.calls.map(call => Int(call.args.dots.count())) == List.filled(13, 14) + [1]
  expect simulator.bursts == 14
  for at in 0..183 { expect simulator.paper[0].heat[2 * at] == 680 }
}

// A generated test found this one. Its speed times its row's time overflowed in the simulator.
test "a printer whose full times last for years still finishes" {
  slow = Profile {
    head: Head { ohms: 3672, microjoules: 36_159 },
    battery: Battery { floor_millivolts: 1, milliohms: 1, max_milliamps: 1, reserved_milliamps: 0 },
    motor: Motor { start_speed: 55_573, top_speed: 55_573 },
  }

  var simulator = Simulator.new(slow), printer = Printer.new(slow)
  simulator.apply(:battery(2))
  simulator.apply(:temperature(0))
  for row in [Row.white(), first_dots(1)] { printer.push(row) }
  expect print(edit printer, edit simulator) == :finished
  expect simulator.paper[1].heat[0] == 165_969_810_000_000 and simulator.hard_stops == 0
}

test "a dot whose full time doesn't change gets exactly the rest of it" {
  var simulator = Simulator.new(), printer = Printer.new()
  printer.push(even_dots(1))
  pause_for_a_minute(edit printer, edit simulator)
  expect print(edit printer, edit simulator) == :finished
  expect simulator.paper[0].heat[0] == 100 + 379
}

test "a row's later dots aren't burned when the battery recovers, with or without a pause" {
  is_paused = each(true, false)
  var simulator = Simulator.new(), printer = Printer.new()
  printer.push(even_dots(4))
  simulator.apply(:battery(6250))
  simulator.schedule(latch_micros + 100, :battery(if is_paused { 6100 } else { 8400 }))
  if is_paused {
    expect print(edit printer, edit simulator) == :paused(:battery_low)
    simulator.apply(:battery(8400))
  }

  expect print(edit printer, edit simulator) == :finished
  expect simulator.paper[0].heat[..7] == [682, 0, 682, 0, 371, 0, 371]
}

test "a dot that's resumed on a colder head gets the rest of a cold head's time" {
  var simulator = Simulator.new(), printer = Printer.new()
  printer.push(even_dots(1))
  simulator.apply(:temperature(65))
  pause_for_a_minute(edit printer, edit simulator)
  simulator.apply(:temperature(10))
  expect print(edit printer, edit simulator) == :finished
  expect simulator.paper[0].heat[0] == 100 + 359
}

test "a batch that's resumed on a weaker battery gets the rest of a smaller batch's time" {
  var simulator = Simulator.new(), printer = Printer.new()
  printer.push(even_dots(10))
  simulator.apply(:battery(8400))
  pause_for_a_minute(edit printer, edit simulator, dots: 10)
  simulator.apply(:battery(6300))
  expect print(edit printer, edit simulator) == :finished
  expect simulator.bursts == 3
  for at in 0..10 { expect simulator.paper[0].heat[2 * at] == 100 + 507 }
}

test "a burst that gives no heat adds no rounding" {
  var simulator = Simulator.new(), printer = Printer.new()
  printer.push(even_dots(1))
  pause_for_a_minute(edit printer, edit simulator)
  simulator.apply(:battery(8400))
  simulator.schedule(1, :battery(7400))
  Mechanism.wait.answer_next(:woken(0))
  expect print(edit printer, edit simulator) == :finished
  expect simulator.bursts == 3 and simulator.paper[0].heat[0] == 100 + 379
}

test "the longest full time that any profile gives can be resumed at another temperature" {
  slowest = Profile {
    head: Head { ohms: 65_535, microjoules: 65_535 },
    battery: Battery { floor_millivolts: 1, milliohms: 1, max_milliamps: 1, reserved_milliamps: 0 },
  }

  var simulator = Simulator.new(slowest), printer = Printer.new(slowest)
  printer.push(even_dots(1))
  simulator.apply(:battery(2))
  pause_for_a_minute(edit printer, edit simulator)
  simulator.apply(:temperature(-40))
  expect print(edit printer, edit simulator) == :finished

  // The 100 µs at 25 °C are worth 165 at -40 °C.
  expect simulator.paper[0].heat[0] == 100 + 65_535 * 65_535 * 1_650_000 - 165
}

// Wraps the simulator with a battery that reads 6.40 V and 6.41 V by turns, and a timer that wakes
// early. It adds up the shares of a first row that's all black, and so goes 11 dots at a time.
type FlickeringBoard {
  longest_wait: Micros,
  millivolts: Millivolts = 6410,
  latched: Row = Row.white(),
  shares: [F64; 384] = [0.0; 384],
}

FlickeringBoard is Mechanism {
  forward now, temperature, alarm, heaters_on, heaters_off, step, release_motor

  fn battery(edit self) -> Millivolts {
    _ = Mechanism.battery()
    @millivolts = if @millivolts == 6400 { 6410 } else { 6400 }
    @millivolts
  }

  fn latch(edit self, dots: Row) {
    @latched = dots
    Mechanism.latch(dots)
  }

  fn wait(edit self, asked: Micros) -> Mechanism.wait {
    micros = min(asked, @longest_wait)
    _ = Mechanism.wait(micros)
    cold = plain.cold_full_time(Profile {}, @millivolts, 25, 11)
    for dot in 0..384 {
      percent = if dot == 0 or dot == 383 { 94 } else { 88 }
      if @latched.has(dot) {
        @shares[dot] += F64(micros) / F64((cold * percent).ceil_div(100))
      }
    }

    if micros < asked { :woken(micros) } else { :elapsed }
  }
}

test "rounding doesn't build up when the voltage flickers and the board keeps waking" {
  var simulator = Simulator.new(), printer = Printer.new()
  var board = FlickeringBoard { longest_wait: each(137, 3) }
  simulator.apply(:battery(6400))
  printer.push(Row.black())
  with Mechanism = edit simulator {
    expect (with Mechanism = edit board { printer.print() }) == :finished
  }

  for share in board.shares { expect 1.0 - 1e-9 <= share <= 1.003 }
}

test "a wait that wakes for no reason costs no heat" {
  var simulator = Simulator.new(), printer = printer_with([first_dots(1)])
  Mechanism.wait.answer_next(:woken(0))
  expect print(edit printer, edit simulator) == :finished
  expect simulator.paper[0].heat[0] == 479 and simulator.bursts == 2
}

type OverrunningBoard {}

OverrunningBoard is Mechanism {
  forward now, battery, temperature, alarm, latch, heaters_on, heaters_off, step, release_motor

  fn wait(self, micros: Micros) -> Mechanism.wait { :woken(micros + 1) }
}

test "a wait that claims to have overrun is a panic" {
  sim.allow_panics(1)
  expect tasks.isolated(() => {
    var simulator = Simulator.new(), printer = printer_with([first_dots(1)])
    with Mechanism = edit simulator {
      with Mechanism = OverrunningBoard {} { printer.print() }
    }
  }) fails _

  stop = try runtime.last_stop()
  expect stop.kind == "Requires" and stop.file == "thermal.stet"
}

test "every dot gets its time exactly, whenever its row is pushed and whatever goes wrong" (
  seed: u64,
) {
  var rng = random.new(seed)
  profile = samples.each_profile(edit rng)
  var simulator = Simulator.new(profile), printer = Printer.new(profile), model = Model.new(profile)
  simulator.apply(:battery(samples.charged(edit rng, profile)))
  rows = samples.picture(edit rng, 50)
  for _ in 0..rng.below(40) { add_trouble(edit rng, profile, edit simulator) }

  // The application pushes all the rows at once, or keeps ahead of the paper, or falls behind it.
  most_at_once = each(50, 8, 2)
  var pushed = 0
  loop {
    arriving = if most_at_once == rows.size { rows.size } else { rng.below(most_at_once) }
    for row in rows[pushed..].first_items(arriving) {
      printer.push(row)
      pushed += 1
    }

    status = model.advance(edit printer, edit simulator, rows[..pushed])
    if simulator.paper.size == rows.size { break }
    if status is :finished { simulator.idle(rng.below(2 * profile.head.fade_micros)) }
    if status is :paused(reason) { wait_out(reason, edit rng, edit simulator) }
  }

  expect simulator.paper.size == rows.size and simulator.under_head.sum() == 0
  for at, line in simulator.paper { expect line.heat[..] == model.heat[at] }
}

test "every dot gets one whole heating, however often its row is interrupted and changes" (
  seed: u64,
) {
  var rng = random.new(seed)
  profile = samples.each_profile(edit rng)
  var simulator = Simulator.new(profile), printer = Printer.new(profile), model = Model.new(profile)
  flat = samples.flat_millivolts(profile)
  rows = List.filled_by(6, _ => samples.noise(edit rng, rng.below(100)))
  for row in rows { printer.push(row) }
  while simulator.paper.size < rows.size {
    simulator.apply(:clear(:lid_open))
    simulator.apply(:temperature(between(edit rng, -40, profile.head.resume_celsius)))
    for _ in 0..4 {
      simulator.schedule(rng.below(2000), :battery(u16(flat + rng.below(2200))))
    }

    simulator.schedule(rng.below([200, 2000][rng.below(2)]), :raise(:lid_open))
    _ = model.advance(edit printer, edit simulator, rows)
    simulator.idle(rng.below(profile.head.fade_micros / 2))
    expect simulator.clock < 60_000_000
  }

  for at, line in simulator.paper { expect line.heat[..] == model.heat[at] }
}

test "any printer that can heat a dot gives just the black ones their times" (
  profile: Profile,
  millivolts: u16,
  rows: [Row; 3],
) {
  var simulator = Simulator.new(profile), printer = Printer.new(profile), model = Model.new(profile)
  simulator.apply(:battery(millivolts))
  for row in rows { printer.push(row) }
  loop {
    simulator.apply(:temperature(profile.head.resume_celsius))
    match model.advance(edit printer, edit simulator, rows) {
      :printing => {}
      :finished => break
      :paused(reason) => {
        expect reason == :battery_low and simulator.bursts == 0
        expect plain.dot_limit(profile, millivolts) == 0
        return
      }
    }
  }

  for at, line in simulator.paper {
    expect every dot in 0..384 { (line.heat[dot] > 0) == rows[at].has(dot) }
    expect line.heat[..] == model.heat[at]
  }
}
