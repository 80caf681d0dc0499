// Printing on a tired battery, and pausing for a flat one.
import ../simulator { Simulator }
import ../thermal { Printer, Row }
import ./support/printing { print, printer_with }
import ./support/slips { dots_on, printed, rows_at, white }

test "a tired battery prints a black row in smaller bursts" {
  (millivolts, most) = each((u16(8400), 64), (u16(6800), 30), (u16(6218), 1))
  var simulator = Simulator.new(), printer = printer_with([Row.black()])
  simulator.apply(:battery(millivolts))
  expect print(edit printer, edit simulator) == :finished
  expect simulator.most_dots_at_once == most
  expect simulator.paper[0].heat.all(micros => micros > 0)
}

test "a battery that dies in the middle of a row pauses it" {
  var simulator = Simulator.new(), printer = printer_with([Row.black()])
  simulator.schedule(1000, :battery(6100))
  expect print(edit printer, edit simulator) == :paused(:battery_low)
  simulator.apply(:battery(6400))
  expect print(edit printer, edit simulator) == :finished

  // Two batches of 55, with both ends of the row, were done at 7.4 V.
  expect simulator.paper[0].heat[1..109].all(micros => micros == 560)
  expect simulator.paper[0].heat[109..383].all(micros => micros == 601)
}

test "a feed that's resumed on a flat battery doesn't move the paper" {
  var printer = Printer.new(), simulator = Simulator.new()
  printer.feed(10)
  simulator.schedule(1000, :raise(:lid_open))
  expect print(edit printer, edit simulator) == :paused(:lid_open)

  simulator.apply(:battery(5000))
  simulator.idle(60_000_000)
  simulator.apply(:clear(:lid_open))
  expect print(edit printer, edit simulator) == :paused(:battery_low)
  expect printer.rows_left() == 10 and simulator.paper.is_empty()

  simulator.apply(:battery(7400))
  expect print(edit printer, edit simulator) == :finished and dots_on(simulator) == white(10)
}

test "a row that has had all its heat waits for the battery too" {
  var printer = Printer.new(), simulator = Simulator.new()
  _ = printer.submit(rows_at([0]))
  simulator.schedule(1000, :raise(:lid_open))
  expect print(edit printer, edit simulator) == :paused(:lid_open)

  simulator.apply(:battery(6100))
  simulator.apply(:clear(:lid_open))
  expect print(edit printer, edit simulator) == :paused(:battery_low)
  expect printer.rows_left() == 1 and printer.collect_outcomes().is_empty()

  simulator.apply(:battery(7400))
  expect print(edit printer, edit simulator) == :finished and simulator.paper[0].heat[0] == 479
  expect printer.collect_outcomes() == [printed(1)]
}
