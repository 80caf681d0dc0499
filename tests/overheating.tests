// The temperatures that printing pauses at, and what begins and ends an overheated head's rest.
import random
import ../mechanism { Alarm }
import ../profile { Head }
import ../simulator { Simulator }
import ../thermal { Printer, Profile, Row, Status }
import ./support/model { Model }
import ./support/printing { print, print_rows, printer_with }
import ./support/samples { between }
import ./support/slips {
  cancelled, dots_on, first_dots, gap, lines, printed, rows_at, submit_a, submit_b, submit_c,
}

fn status_at(celsius: Int) -> Status {
  var simulator = Simulator.new(), printer = printer_with([first_dots(1)])
  simulator.apply(:temperature(celsius))
  print(edit printer, edit simulator)
}

test status_at {
  -41  => :paused(:too_cold)
  -40  => :finished
  69   => :finished
  70   => :paused(:overheated)
  1000 => :paused(:overheated)
}

test "an overheated head finishes its row, and rests until it has cooled" {
  var simulator = Simulator.new(), printer = printer_with([Row.black(), Row.black()])
  simulator.schedule(100, :temperature(71))
  expect print(edit printer, edit simulator) == :paused(:overheated)
  expect simulator.paper.size == 1 and simulator.under_head.sum() == 0

  simulator.apply(:temperature(56))
  expect print(edit printer, edit simulator) == :paused(:overheated)
  simulator.apply(:temperature(55))
  expect print(edit printer, edit simulator) == :finished and simulator.paper.size == 2
}

test "a long black picture overheats the head, and is finished after it cools" {
  // At the default darkness, slowing down is just enough to hold the head near 70 °C.
  var simulator = Simulator.new()
  var printer = Printer.new(Profile { head: Head { microjoules: 180 } }), pauses = 0
  for _ in 0..1500 { printer.push(Row.black()) }
  simulator.apply(:temperature(66))
  while print(edit printer, edit simulator) == :paused(:overheated) {
    pauses += 1
    simulator.idle(10_000_000)
  }

  expect pauses > 0 and simulator.hard_stops == 0 and simulator.paper.size == 1500
}

test "a head that overheats just before an alarm, or in a receipt's last row, still rests" {
  is_lid_opened = each(true, false)
  var simulator = Simulator.new(), printer = printer_with([Row.black()])
  simulator.schedule(100, :temperature(75))
  if is_lid_opened { simulator.schedule(200, :raise(:lid_open)) }
  expect print(edit printer, edit simulator)
    == if is_lid_opened { :paused(:lid_open) } else { :finished }

  simulator.apply(:clear(:lid_open))
  simulator.apply(:temperature(68))
  printer.push(Row.black())
  expect print(edit printer, edit simulator) == :paused(:overheated)
  simulator.apply(:temperature(55))
  expect print(edit printer, edit simulator) == :finished
}

test "abandoning a slip between rows doesn't skip an overheated head's rest" {
  var printer = Printer.new(), simulator = Simulator.new()
  _ = submit_a(edit printer)
  simulator.schedule(100, :temperature(75))
  print_rows(edit printer, edit simulator, 1)
  printer.abandon()
  expect print(edit printer, edit simulator) == :finished

  simulator.idle(3_000_000)
  _ = submit_b(edit printer)
  expect print(edit printer, edit simulator) == :paused(:overheated) and printer.rows_left() == 2
  simulator.apply(:temperature(55))
  expect print(edit printer, edit simulator) == :finished
    and dots_on(simulator) == lines([0, 10, 11])
  expect printer.collect_outcomes() == [cancelled(1), printed(2)]
}

test "cancelling the only waiting receipt begins a rest, if the head is too hot" {
  (celsius, is_too_hot) = each((72, true), (70, true), (69, false))
  var printer = Printer.new(), simulator = Simulator.new()
  _ = (printer.submit(rows_at([0])), printer.submit(rows_at([10])))
  simulator.schedule(100, :temperature(celsius))
  print_rows(edit printer, edit simulator, 1)
  expect printer.cancel(2) and print(edit printer, edit simulator) == :finished

  simulator.apply(:temperature(65))
  _ = submit_c(edit printer)
  if is_too_hot {
    expect print(edit printer, edit simulator) == :paused(:overheated) and printer.rows_left() == 1
  } else {
    expect print(edit printer, edit simulator) == :finished and dots_on(simulator) == lines([0, 20])
  }
}

test "a head that's only too hot while the printer is idle doesn't rest" {
  var simulator = Simulator.new(), printer = printer_with(rows_at([0]))
  expect print(edit printer, edit simulator) == :finished
  simulator.apply(:temperature(75))
  expect print(edit printer, edit simulator) == :finished

  simulator.apply(:temperature(65))
  printer.push(rows_at([10])[0])
  expect print(edit printer, edit simulator) == :finished and simulator.paper[1].heat[10] == 287
}

test "opening and closing the lid doesn't end an overheated head's rest" {
  var simulator = Simulator.new(), printer = printer_with([Row.black()])
  simulator.apply(:temperature(70))
  expect print(edit printer, edit simulator) == :paused(:overheated)

  simulator.apply(:temperature(60))
  simulator.apply(:raise(:lid_open))
  expect print(edit printer, edit simulator) == :paused(:lid_open)
  simulator.apply(:clear(:lid_open))
  expect print(edit printer, edit simulator) == :paused(:overheated) and simulator.bursts == 0
}

test "a cool reading at a pause for the lid doesn't end the rest" {
  var simulator = Simulator.new(), printer = printer_with(rows_at([0]))
  simulator.apply(:temperature(70))
  expect print(edit printer, edit simulator) == :paused(:overheated)

  simulator.apply(:raise(:lid_open))
  simulator.apply(:temperature(50))
  expect print(edit printer, edit simulator) == :paused(:lid_open)

  simulator.apply(:clear(:lid_open))
  simulator.apply(:temperature(60))
  expect print(edit printer, edit simulator) == :paused(:overheated)
  simulator.apply(:temperature(55))
  expect print(edit printer, edit simulator) == :finished and simulator.paper[0].heat[0] == 335
}

test "abandoning a receipt doesn't end an overheated head's rest" {
  var simulator = Simulator.new(), printer = printer_with([Row.black()])
  simulator.apply(:temperature(70))
  expect print(edit printer, edit simulator) == :paused(:overheated)

  printer.abandon()
  expect printer.rows_left() == 0
  simulator.apply(:temperature(69))
  printer.push(Row.black())
  expect print(edit printer, edit simulator) == :paused(:overheated)
}

test "a copy carries on after a rest, and spoiling or cancelling it doesn't end the rest" {
  var printer = Printer.new(), simulator = Simulator.new()
  _ = submit_a(edit printer)
  print_rows(edit printer, edit simulator, 1)
  simulator.apply(:temperature(70))
  expect print(edit printer, edit simulator) == :paused(:overheated)
  rest = match each(0..3) {
    0 => lines([1, 2])
    1 => {
      expect printer.spoil()
      gap() + lines([100, 0, 1, 2])
    }
    else => {
      expect printer.cancel(1)
      gap()
    }
  }

  simulator.apply(:temperature(56))
  expect print(edit printer, edit simulator) == :paused(:overheated) and simulator.paper.size == 1
  simulator.apply(:temperature(55))
  expect print(edit printer, edit simulator) == :finished
    and dots_on(simulator) == lines([0]) + rest
}

// What may happen while an overheated head rests.
type Meanwhile = lid | paper | motor | loose_thermistor | flat_battery | new_row | a_minute

test "an overheated head rests until it has cooled, whatever else happens meanwhile" (
  seed: u64,
  happenings: List<Meanwhile>,
) {
  var rng = random.new(seed)
  profile = samples.each_profile(edit rng)
  (hot, cool) = (profile.head.pause_celsius, profile.head.resume_celsius)
  charged = samples.charged(edit rng, profile)
  var simulator = Simulator.new(profile), printer = Printer.new(profile), model = Model.new(profile)
  var rows = List.filled(2, Row.black())
  for row in rows { printer.push(row) }
  simulator.apply(:battery(charged))
  simulator.apply(:temperature(hot - 1))
  expect model.advance(edit printer, edit simulator, rows) == :printing

  // The rest may begin in the middle of a row, if an alarm had already paused it.
  if each(true, false) {
    simulator.apply(:temperature(hot - 1))
    simulator.schedule(50, :raise(:lid_open))
    expect model.advance(edit printer, edit simulator, rows) == :paused(:lid_open)
    simulator.apply(:clear(:lid_open))
  }

  bursts = simulator.bursts
  simulator.apply(:temperature(hot))
  expect model.advance(edit printer, edit simulator, rows) == :paused(:overheated)
  for happening in happenings {
    match happening {
      :lid => simulator.apply(:raise(:lid_open))
      :paper => simulator.apply(:raise(:paper_missing))
      :motor => simulator.apply(:raise(:motor_fault))
      :loose_thermistor => simulator.apply(:temperature(-41))
      :flat_battery => simulator.apply(:battery(0))
      :new_row => {
        rows.push(Row.white())
        printer.push(Row.white())
      }
      :a_minute => {
        simulator.idle(60_000_000)
        simulator.apply(:temperature(cool + 1))
      }
    }

    expect model.advance(edit printer, edit simulator, rows) is :paused(_)
    for alarm in Alarm.all { simulator.apply(:clear(alarm)) }
    simulator.apply(:battery(charged))
    simulator.apply(:temperature(between(edit rng, cool + 1, hot)))
    expect print(edit printer, edit simulator) == :paused(:overheated)
  }

  expect simulator.bursts == bursts and simulator.paper.size == 1
  simulator.apply(:temperature(cool))
  expect model.advance(edit printer, edit simulator, rows) is not :paused(_)
  expect simulator.paper[1].heat[..] == model.heat[1]
}
