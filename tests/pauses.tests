// Troubles that come together, during a pause, or just as the paper is stopped.
import ../simulator { Simulator }
import ../thermal { Printer }
import ./slips { dots_on, gap, lines, print, printed, submit_a }

test "paper that runs out as the battery dies still spoils the copy" {
  var printer = Printer.new(), board = Simulator.new()
  _ = submit_a(edit printer)
  board.schedule(6388, :battery(6100))
  board.schedule(6398, :raise(:paper_missing))
  expect print(edit printer, edit board) == :paused(:paper_missing) and printer.rows_left() == 29

  board.apply(:clear(:paper_missing))
  board.apply(:battery(7400))
  expect print(edit printer, edit board) == :finished
  expect dots_on(board) == lines([0, 1]) + gap() + lines([100, 0, 1, 2])
  expect printer.collect_outcomes() == [printed(1, spoiled_copies: 1)]
}

test "a lid that opens as the battery dies is the reason for the pause" {
  var printer = Printer.new(), board = Simulator.new()
  _ = submit_a(edit printer)
  board.schedule(6388, :battery(6100))
  board.schedule(6398, :raise(:lid_open))
  expect print(edit printer, edit board) == :paused(:lid_open) and printer.rows_left() == 2

  board.apply(:clear(:lid_open))
  board.apply(:battery(7400))
  expect print(edit printer, edit board) == :finished and dots_on(board) == lines([0, 1, 2])
  expect printer.collect_outcomes() == [printed(1)]
}
