// An idle Printer. Each of its rules for printing has a file in tests/.
import ./simulator { Simulator }
import ./tests/support/printing { print }

test "an empty queue finishes at once" {
  var simulator = Simulator.new(), printer = Printer.new()
  expect print(edit printer, edit simulator) == :finished
  expect simulator.clock == 0 and simulator.paper.is_empty()
}

test "an empty queue finishes at once, even with an open lid and a flat battery" {
  var simulator = Simulator.new(), printer = Printer.new()
  simulator.apply(:raise(:lid_open))
  simulator.apply(:battery(5000))
  expect print(edit printer, edit simulator) == :finished and simulator.clock == 0
}
