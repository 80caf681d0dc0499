// Troubles that come together, during a pause, or just as the paper is stopped.
import ../simulator { Simulator }
import ../thermal { Printer }
import ./slips {
  cancelled, dots_on, gap, lines, print, print_rows, printed, rows_at, submit_a, submit_b, submit_c,
  white,
}

test "paper that runs out as the battery dies still spoils the copy" {
  var printer = Printer.new(), board = Simulator.new()
  _ = submit_a(edit printer)
  board.schedule(6388, :battery(6100))
  board.schedule(6398, :raise(:paper_missing))
  expect print(edit printer, edit board) == :paused(:paper_missing) and printer.rows_left() == 29

  board.apply(:clear(:paper_missing))
  board.apply(:battery(7400))
  expect print(edit printer, edit board) == :finished
  expect dots_on(board) == lines([0, 1]) + gap() + lines([100, 0, 1, 2])
  expect printer.collect_outcomes() == [printed(1, spoiled_copies: 1)]
}

test "a lid that opens as the battery dies is the reason for the pause" {
  var printer = Printer.new(), board = Simulator.new()
  _ = submit_a(edit printer)
  board.schedule(6388, :battery(6100))
  board.schedule(6398, :raise(:lid_open))
  expect print(edit printer, edit board) == :paused(:lid_open) and printer.rows_left() == 2

  board.apply(:clear(:lid_open))
  board.apply(:battery(7400))
  expect print(edit printer, edit board) == :finished and dots_on(board) == lines([0, 1, 2])
  expect printer.collect_outcomes() == [printed(1)]
}

test "a feed that's resumed on a flat battery doesn't move the paper" {
  var printer = Printer.new(), board = Simulator.new()
  printer.feed(10)
  board.schedule(1000, :raise(:lid_open))
  expect print(edit printer, edit board) == :paused(:lid_open)

  board.apply(:battery(5000))
  board.idle(60_000_000)
  board.apply(:clear(:lid_open))
  expect print(edit printer, edit board) == :paused(:battery_low)
  expect printer.rows_left() == 10 and board.paper.is_empty()

  board.apply(:battery(7400))
  expect print(edit printer, edit board) == :finished and dots_on(board) == white(10)
}

test "a row that has had all its heat waits for the battery too" {
  var printer = Printer.new(), board = Simulator.new()
  _ = printer.submit(rows_at([0]))
  board.schedule(1000, :raise(:lid_open))
  expect print(edit printer, edit board) == :paused(:lid_open)

  board.apply(:battery(6100))
  board.apply(:clear(:lid_open))
  expect print(edit printer, edit board) == :paused(:battery_low)
  expect printer.rows_left() == 1 and printer.collect_outcomes().is_empty()

  board.apply(:battery(7400))
  expect print(edit printer, edit board) == :finished and board.paper[0].heat[0] == 479
  expect printer.collect_outcomes() == [printed(1)]
}

test "a resumed row reports an alarm, then the head's temperature, and then the battery" {
  var printer = Printer.new(), board = Simulator.new()
  printer.feed(1)
  board.apply(:jam)
  expect print(edit printer, edit board) == :paused(:motor_fault)

  board.apply(:battery(5000))
  board.apply(:temperature(70))
  expect print(edit printer, edit board) == :paused(:motor_fault)
  board.apply(:clear(:motor_fault))
  expect print(edit printer, edit board) == :paused(:overheated)
  board.apply(:temperature(-41))
  expect print(edit printer, edit board) == :paused(:too_cold)
  board.apply(:temperature(25))
  expect print(edit printer, edit board) == :paused(:battery_low) and board.paper.is_empty()
}

test "abandoning a slip between rows doesn't skip an overheated head's rest" {
  var printer = Printer.new(), board = Simulator.new()
  _ = submit_a(edit printer)
  board.schedule(100, :temperature(75))
  print_rows(edit printer, edit board, 1)
  printer.abandon()
  expect print(edit printer, edit board) == :finished

  board.idle(3_000_000)
  _ = submit_b(edit printer)
  expect print(edit printer, edit board) == :paused(:overheated) and printer.rows_left() == 2
  board.apply(:temperature(55))
  expect print(edit printer, edit board) == :finished and dots_on(board) == lines([0, 10, 11])
  expect printer.collect_outcomes() == [cancelled(1), printed(2)]
}

test "cancelling the only waiting receipt begins a rest, if the head is too hot" {
  (celsius, is_too_hot) = each((72, true), (70, true), (69, false))
  var printer = Printer.new(), board = Simulator.new()
  _ = (printer.submit(rows_at([0])), printer.submit(rows_at([10])))
  board.schedule(100, :temperature(celsius))
  print_rows(edit printer, edit board, 1)
  expect printer.cancel(2) and print(edit printer, edit board) == :finished

  board.apply(:temperature(65))
  _ = submit_c(edit printer)
  if is_too_hot {
    expect print(edit printer, edit board) == :paused(:overheated) and printer.rows_left() == 1
  } else {
    expect print(edit printer, edit board) == :finished and dots_on(board) == lines([0, 20])
  }
}
