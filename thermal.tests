import runtime
import sim
import tasks
import ./simulator { Simulator }
import ./tests/support/printing { intervals_of, print, printer_with }
import ./tests/support/slips { first_dots }

with Mechanism = Simulator.new()

test "an empty queue finishes at once" {
  var printer = Printer.new()
  expect printer.print() == :finished
  expect Mechanism.clock == 0 and Mechanism.paper.is_empty()
}

test "a lone cold dot's time allows for the terminal's own load" {
  (milliohms, micros) = each((500, 479), (1200, 522))
  handheld = Profile { battery: profile.Battery { milliohms } }
  var simulator = Simulator.new(handheld), printer = Printer.new(handheld)
  printer.push(first_dots(1))
  expect print(edit printer, edit simulator) == :finished
  expect simulator.paper[0].heat[0] == micros
}

test "a row is heated in even batches, coldest first" {
  // The 40 dots on the right have no black neighbors.
  solid = first_dots(40)
  var spaced = Row.white()
  for at in 0..40 { spaced.set(300 + 2 * at) }
  var printer = printer_with([solid.union(spaced)])
  expect printer.print() == :finished

  // The two ends of the solid run are the coldest of it, and go on after the rest is done.
  var ends = Row.white()
  for dot in [0, 39] { ends.set(dot) }
  expect Mechanism.latch.calls.map(call => call.args.dots) == [spaced, solid, ends]
}

// A generated test found this one. Its speed times its row's time overflowed in the simulator.
test "a printer whose pulses last for years still finishes" {
  slow = Profile {
    head: profile.Head { ohms: 3672, microjoules: 36_159 },
    battery: profile.Battery {
      floor_millivolts: 1,
      milliohms: 1,
      max_milliamps: 1,
      reserved_milliamps: 0,
    },
    motor: profile.Motor { start_speed: 55_573, top_speed: 55_573 },
  }

  var simulator = Simulator.new(slow), printer = Printer.new(slow)
  simulator.apply(:battery(2))
  simulator.apply(:temperature(0))
  for row in [Row.white(), first_dots(1)] { printer.push(row) }
  expect print(edit printer, edit simulator) == :finished
  expect simulator.paper[1].heat[0] == 165_969_810_000_000 and simulator.hard_stops == 0
}

test "a wait that wakes for no reason costs no heat" {
  var printer = printer_with([first_dots(1)])
  Mechanism.wait.answer_next(:woken(0))
  expect printer.print() == :finished
  expect Mechanism.paper[0].heat[0] == 479 and Mechanism.bursts == 2
}

type OverrunningBoard {}

OverrunningBoard is Mechanism {
  forward now, battery, temperature, alarm, latch, heaters_on, heaters_off, step, release_motor

  fn wait(self, micros: Micros) -> Mechanism.wait { :woken(micros + 1) }
}

test "a wait that claims to have overrun is a panic" {
  sim.allow_panics(1)
  expect tasks.isolated(() => {
    var simulator = Simulator.new(), printer = printer_with([first_dots(1)])
    with Mechanism = edit simulator {
      with Mechanism = OverrunningBoard {} { printer.print() }
    }
  }) fails _

  stop = try runtime.last_stop()
  expect stop.kind == "Requires" and stop.file == "thermal.stet"
}
