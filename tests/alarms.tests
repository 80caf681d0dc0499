// Pausing for an open lid, missing paper or a motor fault, and which of two troubles is reported.
import ../mechanism { Alarm, Mechanism }
import ../simulator { Simulator }
import ../thermal { Printer }
import ./support/printing { print, printer_with }
import ./support/slips { dots_on, first_dots, gap, lines, printed, submit_a }

test "an alarm at any moment of a row pauses it, and changes no dot's heat" {
  var calm = Simulator.new(), printer = printer_with([first_dots(70)])
  expect print(edit printer, edit calm) == :finished

  alarm = each(Alarm.all)
  for delay in 0..1300 {
    var troubled = Simulator.new()
    troubled.schedule(delay, :raise(alarm))
    printer = printer_with([first_dots(70)])
    with Mechanism = edit troubled {
      for _ in 0..2 {
        expect printer.print() is :paused(reason) and reason.name == alarm.name
      }
    }

    expect not troubled.is_heating and not troubled.is_motor_powered and troubled.paper.is_empty()
    troubled.apply(:clear(alarm))
    expect print(edit printer, edit troubled) == :finished
    expect troubled.paper.size == 1 and troubled.paper[0].heat == calm.paper[0].heat
  }
}

test "a failed step is tried again, without heating the row again" {
  var simulator = Simulator.new(), printer = printer_with([first_dots(1)])
  simulator.apply(:jam)
  expect print(edit printer, edit simulator) == :paused(:motor_fault) and printer.rows_left() == 1
  simulator.apply(:clear(:motor_fault))
  expect print(edit printer, edit simulator) == :finished
  expect simulator.paper.size == 1 and simulator.bursts == 1
}

test "paper that runs out as the battery dies still spoils the copy" {
  var printer = Printer.new(), simulator = Simulator.new()
  _ = submit_a(edit printer)
  simulator.schedule(6388, :battery(6100))
  simulator.schedule(6398, :raise(:paper_missing))
  expect print(edit printer, edit simulator) == :paused(:paper_missing)
    and printer.rows_left() == 29

  simulator.apply(:clear(:paper_missing))
  simulator.apply(:battery(7400))
  expect print(edit printer, edit simulator) == :finished
  expect dots_on(simulator) == lines([0, 1]) + gap() + lines([100, 0, 1, 2])
  expect printer.collect_outcomes() == [printed(1, spoiled_copies: 1)]
}

test "a lid that opens as the battery dies is the reason for the pause" {
  var printer = Printer.new(), simulator = Simulator.new()
  _ = submit_a(edit printer)
  simulator.schedule(6388, :battery(6100))
  simulator.schedule(6398, :raise(:lid_open))
  expect print(edit printer, edit simulator) == :paused(:lid_open) and printer.rows_left() == 2

  simulator.apply(:clear(:lid_open))
  simulator.apply(:battery(7400))
  expect print(edit printer, edit simulator) == :finished and dots_on(simulator) == lines([0, 1, 2])
  expect printer.collect_outcomes() == [printed(1)]
}

test "a resumed row reports an alarm, then the head's temperature, and then the battery" {
  var printer = Printer.new(), simulator = Simulator.new()
  printer.feed(1)
  simulator.apply(:jam)
  expect print(edit printer, edit simulator) == :paused(:motor_fault)

  simulator.apply(:battery(5000))
  simulator.apply(:temperature(70))
  expect print(edit printer, edit simulator) == :paused(:motor_fault)
  simulator.apply(:clear(:motor_fault))
  expect print(edit printer, edit simulator) == :paused(:overheated)
  simulator.apply(:temperature(-41))
  expect print(edit printer, edit simulator) == :paused(:too_cold)
  simulator.apply(:temperature(25))
  expect print(edit printer, edit simulator) == :paused(:battery_low) and simulator.paper.is_empty()
}
