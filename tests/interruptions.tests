// Rows whose voltage, temperature or warmth changes before they're done.
import ../mechanism { Mechanism }
import ../profile { Battery, Head, Micros, Millivolts }
import ../simulator { Simulator, latch_micros }
import ../thermal { Printer, Profile, Row }
import ./support/plain
import ./support/printing { advance, interrupt, print }
import ./support/slips { even_dots }

// The lid opens when dot 0 of the next row has had 100 µs.
fn pause_for_a_minute(edit printer: Printer, edit simulator: Simulator, dots: Int = 1) {
  interrupt(edit printer, edit simulator, :lid_open, dots)
  expect simulator.under_head[0] == 100
  simulator.idle(60_000_000)
}

test "a dot whose full time doesn't change gets exactly the rest of it" {
  var simulator = Simulator.new(), printer = Printer.new()
  printer.push(even_dots(1))
  pause_for_a_minute(edit printer, edit simulator)
  expect print(edit printer, edit simulator) == :finished
  expect simulator.paper[0].heat[0] == 100 + 379
}

test "a row's later dots aren't burned when the battery recovers, with or without a pause" {
  is_paused = each(true, false)
  var simulator = Simulator.new(), printer = Printer.new()
  printer.push(even_dots(4))
  simulator.apply(:battery(6250))
  simulator.schedule(latch_micros + 100, :battery(if is_paused { 6100 } else { 8400 }))
  if is_paused {
    expect print(edit printer, edit simulator) == :paused(:battery_low)
    simulator.apply(:battery(8400))
  }

  expect print(edit printer, edit simulator) == :finished
  expect simulator.paper[0].heat[..7] == [682, 0, 682, 0, 371, 0, 371]
}

test "a dot that's resumed on a colder head gets the rest of a cold head's time" {
  var simulator = Simulator.new(), printer = Printer.new()
  printer.push(even_dots(1))
  simulator.apply(:temperature(65))
  pause_for_a_minute(edit printer, edit simulator)
  simulator.apply(:temperature(10))
  expect print(edit printer, edit simulator) == :finished
  expect simulator.paper[0].heat[0] == 100 + 359
}

test "a batch that's resumed on a weaker battery gets the rest of a smaller batch's time" {
  var simulator = Simulator.new(), printer = Printer.new()
  printer.push(even_dots(10))
  simulator.apply(:battery(8400))
  pause_for_a_minute(edit printer, edit simulator, dots: 10)
  simulator.apply(:battery(6300))
  expect print(edit printer, edit simulator) == :finished
  expect simulator.bursts == 3
  for at in 0..10 { expect simulator.paper[0].heat[2 * at] == 100 + 507 }
}

test "a resumed dot isn't shortened for a row above that has gone cold" {
  var simulator = Simulator.new(), printer = Printer.new()
  for _ in 0..2 { printer.push(even_dots(1)) }
  expect advance(edit printer, edit simulator) == :printing
  expect simulator.clock == 6250
  pause_for_a_minute(edit printer, edit simulator)
  expect print(edit printer, edit simulator) == :finished
  expect simulator.paper[1].heat[0] == 100 + 366
}

test "a resumed row's heat still fades from when it first began" {
  var simulator = Simulator.new(), printer = Printer.new()
  for _ in 0..2 { printer.push(even_dots(1)) }
  pause_for_a_minute(edit printer, edit simulator)
  expect print(edit printer, edit simulator) == :finished and simulator.paper[1].heat[0] == 479
}

test "a burst that gives no heat adds no rounding" {
  var simulator = Simulator.new(), printer = Printer.new()
  printer.push(even_dots(1))
  pause_for_a_minute(edit printer, edit simulator)
  simulator.apply(:battery(8400))
  simulator.schedule(1, :battery(7400))
  Mechanism.wait.answer_next(:woken(0))
  expect print(edit printer, edit simulator) == :finished
  expect simulator.bursts == 3 and simulator.paper[0].heat[0] == 100 + 379
}

test "the longest pulse that any profile gives can be resumed at another temperature" {
  slowest = Profile {
    head: Head { ohms: 65_535, microjoules: 65_535 },
    battery: Battery { floor_millivolts: 1, milliohms: 1, max_milliamps: 1, reserved_milliamps: 0 },
  }

  var simulator = Simulator.new(slowest), printer = Printer.new(slowest)
  printer.push(even_dots(1))
  simulator.apply(:battery(2))
  pause_for_a_minute(edit printer, edit simulator)
  simulator.apply(:temperature(-40))
  expect print(edit printer, edit simulator) == :finished

  // The 100 µs at 25 °C are worth 165 at -40 °C.
  expect simulator.paper[0].heat[0] == 100 + 65_535 * 65_535 * 1_650_000 - 165
}

// Wraps the simulator with a battery that reads 6.40 V and 6.41 V by turns, and a timer that wakes
// early. It adds up the shares of a first row that's all black, and so goes 11 dots at a time.
type FlickeringBoard {
  longest_wait: Micros,
  millivolts: Millivolts = 6410,
  latched: Row = Row.white(),
  shares: [F64; 384] = [0.0; 384],
}

FlickeringBoard is Mechanism {
  forward now, temperature, alarm, heaters_on, heaters_off, step, release_motor

  fn battery(edit self) -> Millivolts {
    _ = Mechanism.battery()
    @millivolts = if @millivolts == 6400 { 6410 } else { 6400 }
    @millivolts
  }

  fn latch(edit self, dots: Row) {
    @latched = dots
    Mechanism.latch(dots)
  }

  fn wait(edit self, asked: Micros) -> Mechanism.wait {
    micros = min(asked, @longest_wait)
    _ = Mechanism.wait(micros)
    cold = plain.cold_pulse(Profile {}, @millivolts, 25, 11)
    for dot in 0..384 {
      percent = if dot == 0 or dot == 383 { 94 } else { 88 }
      if @latched.has(dot) {
        @shares[dot] += F64(micros) / F64((cold * percent).ceil_div(100))
      }
    }

    if micros < asked { :woken(micros) } else { :elapsed }
  }
}

test "rounding doesn't build up when the voltage flickers and the board keeps waking" {
  var simulator = Simulator.new(), printer = Printer.new()
  var board = FlickeringBoard { longest_wait: each(137, 3) }
  simulator.apply(:battery(6400))
  printer.push(Row.black())
  with Mechanism = edit simulator {
    expect (with Mechanism = edit board { printer.print() }) == :finished
  }

  for share in board.shares { expect 1.0 - 1e-9 <= share <= 1.003 }
}
