// Troubles that come together, during a pause, or just as the paper is stopped.
import ../simulator { Simulator }
import ../thermal { Printer }
import ./support/printing { print }
import ./support/slips { dots_on, gap, lines, printed, rows_at, submit_a, white }

test "paper that runs out as the battery dies still spoils the copy" {
  var printer = Printer.new(), simulator = Simulator.new()
  _ = submit_a(edit printer)
  simulator.schedule(6388, :battery(6100))
  simulator.schedule(6398, :raise(:paper_missing))
  expect print(edit printer, edit simulator) == :paused(:paper_missing)
    and printer.rows_left() == 29

  simulator.apply(:clear(:paper_missing))
  simulator.apply(:battery(7400))
  expect print(edit printer, edit simulator) == :finished
  expect dots_on(simulator) == lines([0, 1]) + gap() + lines([100, 0, 1, 2])
  expect printer.collect_outcomes() == [printed(1, spoiled_copies: 1)]
}

test "a lid that opens as the battery dies is the reason for the pause" {
  var printer = Printer.new(), simulator = Simulator.new()
  _ = submit_a(edit printer)
  simulator.schedule(6388, :battery(6100))
  simulator.schedule(6398, :raise(:lid_open))
  expect print(edit printer, edit simulator) == :paused(:lid_open) and printer.rows_left() == 2

  simulator.apply(:clear(:lid_open))
  simulator.apply(:battery(7400))
  expect print(edit printer, edit simulator) == :finished and dots_on(simulator) == lines([0, 1, 2])
  expect printer.collect_outcomes() == [printed(1)]
}

test "a feed that's resumed on a flat battery doesn't move the paper" {
  var printer = Printer.new(), simulator = Simulator.new()
  printer.feed(10)
  simulator.schedule(1000, :raise(:lid_open))
  expect print(edit printer, edit simulator) == :paused(:lid_open)

  simulator.apply(:battery(5000))
  simulator.idle(60_000_000)
  simulator.apply(:clear(:lid_open))
  expect print(edit printer, edit simulator) == :paused(:battery_low)
  expect printer.rows_left() == 10 and simulator.paper.is_empty()

  simulator.apply(:battery(7400))
  expect print(edit printer, edit simulator) == :finished and dots_on(simulator) == white(10)
}

test "a row that has had all its heat waits for the battery too" {
  var printer = Printer.new(), simulator = Simulator.new()
  _ = printer.submit(rows_at([0]))
  simulator.schedule(1000, :raise(:lid_open))
  expect print(edit printer, edit simulator) == :paused(:lid_open)

  simulator.apply(:battery(6100))
  simulator.apply(:clear(:lid_open))
  expect print(edit printer, edit simulator) == :paused(:battery_low)
  expect printer.rows_left() == 1 and printer.collect_outcomes().is_empty()

  simulator.apply(:battery(7400))
  expect print(edit printer, edit simulator) == :finished and simulator.paper[0].heat[0] == 479
  expect printer.collect_outcomes() == [printed(1)]
}

test "a resumed row reports an alarm, then the head's temperature, and then the battery" {
  var printer = Printer.new(), simulator = Simulator.new()
  printer.feed(1)
  simulator.apply(:jam)
  expect print(edit printer, edit simulator) == :paused(:motor_fault)

  simulator.apply(:battery(5000))
  simulator.apply(:temperature(70))
  expect print(edit printer, edit simulator) == :paused(:motor_fault)
  simulator.apply(:clear(:motor_fault))
  expect print(edit printer, edit simulator) == :paused(:overheated)
  simulator.apply(:temperature(-41))
  expect print(edit printer, edit simulator) == :paused(:too_cold)
  simulator.apply(:temperature(25))
  expect print(edit printer, edit simulator) == :paused(:battery_low) and simulator.paper.is_empty()
}
