import runtime
import sim
import tasks
import ./simulator { Simulator }
import ./tests/support/printing { intervals_of, print, printer_with }
import ./tests/support/slips { first_dots }

with Mechanism = Simulator.new()

test "an empty queue finishes at once" {
  var printer = Printer.new()
  expect printer.print() == :finished
  expect Mechanism.clock == 0 and Mechanism.paper.is_empty()
}

test "a lone cold dot's time allows for the terminal's own load" {
  (milliohms, micros) = each((500, 479), (1200, 522))
  handheld = Profile { battery: profile.Battery { milliohms } }
  var simulator = Simulator.new(handheld), printer = Printer.new(handheld)
  printer.push(first_dots(1))
  expect print(edit printer, edit simulator) == :finished
  expect simulator.paper[0].heat[0] == micros
}

test "a tired battery prints a black row in smaller bursts" {
  (millivolts, most) = each((u16(8400), 64), (u16(6800), 30), (u16(6218), 1))
  Mechanism.apply(:battery(millivolts))
  var printer = printer_with([Row.black()])
  expect printer.print() == :finished
  expect Mechanism.most_dots_at_once == most
  expect Mechanism.paper[0].heat.all(micros => micros > 0)
}

test "a row is heated in even batches, coldest first" {
  // The 40 dots on the right have no black neighbors.
  solid = first_dots(40)
  var spaced = Row.white()
  for at in 0..40 { spaced.set(300 + 2 * at) }
  var printer = printer_with([solid.union(spaced)])
  expect printer.print() == :finished

  // The two ends of the solid run are the coldest of it, and go on after the rest is done.
  var ends = Row.white()
  for dot in [0, 39] { ends.set(dot) }
  expect Mechanism.latch.calls.map(call => call.args.dots) == [spaced, solid, ends]
}

test "an alarm at any moment of a row pauses it, and changes no dot's heat" {
  var calm = Simulator.new(), printer = printer_with([first_dots(70)])
  expect print(edit printer, edit calm) == :finished

  alarm = each(Alarm.all)
  for delay in 0..1300 {
    var troubled = Simulator.new()
    troubled.schedule(delay, :raise(alarm))
    printer = printer_with([first_dots(70)])
    with Mechanism = edit troubled {
      for _ in 0..2 {
        expect printer.print() is :paused(reason) and reason.name == alarm.name
      }
    }

    expect not troubled.is_heating and not troubled.is_motor_powered and troubled.paper.is_empty()
    troubled.apply(:clear(alarm))
    expect print(edit printer, edit troubled) == :finished
    expect troubled.paper.size == 1 and troubled.paper[0].heat == calm.paper[0].heat
  }
}

test "a failed step is tried again, without heating the row again" {
  var printer = printer_with([first_dots(1)])
  Mechanism.apply(:jam)
  expect printer.print() == :paused(:motor_fault) and printer.rows_left() == 1
  Mechanism.apply(:clear(:motor_fault))
  expect printer.print() == :finished
  expect Mechanism.paper.size == 1 and Mechanism.bursts == 1
}

test "a battery that dies in the middle of a row pauses it" {
  var printer = printer_with([Row.black()])
  Mechanism.schedule(1000, :battery(6100))
  expect printer.print() == :paused(:battery_low)
  Mechanism.apply(:battery(6400))
  expect printer.print() == :finished

  // Two batches of 55, with both ends of the row, were done at 7.4 V.
  expect Mechanism.paper[0].heat[1..109].all(micros => micros == 560)
  expect Mechanism.paper[0].heat[109..383].all(micros => micros == 601)
}

test "the receipt after an abandoned one isn't printed over its last row" {
  var printer = printer_with([first_dots(2), Row.black()])
  Mechanism.schedule(200, each(:jam, :raise(:motor_fault)))
  expect printer.print() == :paused(:motor_fault)

  printer.abandon()
  Mechanism.idle(1_000_000)
  Mechanism.apply(:clear(:motor_fault))
  printer.push(first_dots(1))
  expect printer.print() == :finished
  expect Mechanism.paper.map(line => (line.heat[0], line.heat[1])) == [(453, 453), (479, 0)]
}

// A generated test found this one. Its speed times its row's time overflowed in the simulator.
test "a printer whose pulses last for years still finishes" {
  slow = Profile {
    head: profile.Head { ohms: 3672, microjoules: 36_159 },
    battery: profile.Battery {
      floor_millivolts: 1,
      milliohms: 1,
      max_milliamps: 1,
      reserved_milliamps: 0,
    },
    motor: profile.Motor { start_speed: 55_573, top_speed: 55_573 },
  }

  var simulator = Simulator.new(slow), printer = Printer.new(slow)
  simulator.apply(:battery(2))
  simulator.apply(:temperature(0))
  for row in [Row.white(), first_dots(1)] { printer.push(row) }
  expect print(edit printer, edit simulator) == :finished
  expect simulator.paper[1].heat[0] == 165_969_810_000_000 and simulator.hard_stops == 0
}

test "a wait that wakes for no reason costs no heat" {
  var printer = printer_with([first_dots(1)])
  Mechanism.wait.answer_next(:woken(0))
  expect printer.print() == :finished
  expect Mechanism.paper[0].heat[0] == 479 and Mechanism.bursts == 2
}

type OverrunningBoard {}

OverrunningBoard is Mechanism {
  forward now, battery, temperature, alarm, latch, heaters_on, heaters_off, step, release_motor

  fn wait(self, micros: Micros) -> Mechanism.wait { :woken(micros + 1) }
}

test "a wait that claims to have overrun is a panic" {
  sim.allow_panics(1)
  expect tasks.isolated(() => {
    var simulator = Simulator.new(), printer = printer_with([first_dots(1)])
    with Mechanism = edit simulator {
      with Mechanism = OverrunningBoard {} { printer.print() }
    }
  }) fails _

  stop = try runtime.last_stop()
  expect stop.kind == "Requires" and stop.file == "thermal.stet"
}
