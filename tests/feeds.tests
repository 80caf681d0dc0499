// The paper feed, and where it goes among receipts and loose rows.
import ../simulator { Simulator }
import ../thermal { FeedOutOfRange, Printer, Row }
import ./support/printing { interrupt, print, print_rows, run_out }
import ./support/slips {
  cancelled, dots_on, gap, lines, printed, rows_at, submit_a, submit_b, white,
}

test "a feed moves the paper at the next print, just as loose white rows do" {
  var printer = Printer.new(), simulator = Simulator.new()
  printer.feed(24)
  expect printer.rows_left() == 24 and simulator.paper.is_empty()
  expect print(edit printer, edit simulator) == :finished and dots_on(simulator) == white(24)
  expect simulator.bursts == 0 and printer.collect_outcomes().is_empty()

  var loose = Printer.new(), expected = Simulator.new()
  for _ in 0..24 { loose.push(Row.white()) }
  expect print(edit loose, edit expected) == :finished and simulator.paper == expected.paper
}

test "a feed goes ahead of what's waiting, and uses no number" {
  var printer = Printer.new(), simulator = Simulator.new()
  _ = submit_a(edit printer)
  printer.push(rows_at([50])[0])
  printer.feed(8)
  expect submit_b(edit printer) == 2 and printer.rows_left() == 14
  expect print(edit printer, edit simulator) == :finished
  expect dots_on(simulator) == white(8) + lines([0, 1, 2, 50, 10, 11])
  expect printer.collect_outcomes() == [printed(1), printed(2)]
}

test "a feed can go between two receipts" {
  var printer = Printer.new(), simulator = Simulator.new()
  _ = (submit_a(edit printer), submit_b(edit printer))
  print_rows(edit printer, edit simulator, 3)
  printer.feed(5)
  expect printer.rows_left() == 7 and print(edit printer, edit simulator) == :finished
  expect dots_on(simulator) == lines([0, 1, 2]) + white(5) + lines([10, 11])
}

test "each feed has 1 to 800 rows" {
  var printer = Printer.new()
  rows = each(0, 801, -1, Int.min_value(), Int.max_value())
  expect printer.feed(rows) fails FeedOutOfRange(refusal) and refusal.rows == rows
  expect printer.rows_left() == 0
  for _ in 0..2 { printer.feed(800) }
  expect printer.rows_left() == 1600
  printer.feed(1)
  expect printer.rows_left() == 1601
}

expect "{FeedOutOfRange { rows: 801 }}" == "a feed has 1 to 800 rows, and this one has 801"

test "a feed that's asked for during another adds to it" {
  var printer = Printer.new(), simulator = Simulator.new()
  _ = submit_a(edit printer)
  printer.feed(10)
  print_rows(edit printer, edit simulator, 4)
  printer.feed(3)
  expect printer.rows_left() == 12 and print(edit printer, edit simulator) == :finished
  expect dots_on(simulator) == white(13) + lines([0, 1, 2])
}

test "running out of paper in a feed spoils nothing" {
  var printer = Printer.new(), simulator = Simulator.new()
  _ = submit_a(edit printer)
  printer.feed(10)
  print_rows(edit printer, edit simulator, 4)

  // The paper goes before the feed's next row begins, or while that waits for its step.
  simulator.schedule(each(0, 100), :raise(:paper_missing))
  expect print(edit printer, edit simulator) == :paused(:paper_missing)
  expect not printer.spoil() and printer.rows_left() == 9
  simulator.apply(:clear(:paper_missing))
  expect print(edit printer, edit simulator) == :finished
  expect dots_on(simulator) == white(10) + lines([0, 1, 2])
  expect printer.collect_outcomes() == [printed(1)]
}

test "cancelling a waiting receipt leaves a feed as it is" {
  var printer = Printer.new(), simulator = Simulator.new()
  _ = (submit_a(edit printer), submit_b(edit printer))
  printer.feed(6)
  expect printer.cancel(1) and printer.rows_left() == 8
  expect print(edit printer, edit simulator) == :finished
  expect dots_on(simulator) == white(6) + lines([10, 11])
  expect printer.collect_outcomes() == [cancelled(1), printed(2)]
}

test "abandoning drops a feed" {
  var printer = Printer.new(), simulator = Simulator.new()
  _ = (submit_a(edit printer), submit_b(edit printer))
  printer.feed(6)
  printer.abandon()
  expect printer.rows_left() == 0
  expect print(edit printer, edit simulator) == :finished and simulator.paper.is_empty()
  expect printer.collect_outcomes() == [cancelled(1), cancelled(2)]
}

test "a feed waits for the rest of a copy that's under way" {
  var printer = Printer.new(), simulator = Simulator.new()
  _ = (submit_a(edit printer), submit_b(edit printer))
  (fed, is_row_begun) = each((0, true), (1, false), (1, true), (2, false), (2, true))
  print_rows(edit printer, edit simulator, fed)
  if is_row_begun { interrupt(edit printer, edit simulator, :lid_open) }
  printer.feed(5)
  expect printer.rows_left() == 10 - fed and print(edit printer, edit simulator) == :finished
  expect dots_on(simulator) == lines([0, 1, 2]) + white(5) + lines([10, 11])
  expect printer.collect_outcomes() == [printed(1), printed(2)]
}

test "a feed waits for a loose row that has begun, and for no other" {
  var printer = Printer.new(), simulator = Simulator.new()
  for row in rows_at([50, 51]) { printer.push(row) }
  interrupt(edit printer, edit simulator, :paper_missing)
  printer.feed(5)
  expect print(edit printer, edit simulator) == :finished and simulator.paper[0].heat[50] == 479
  expect dots_on(simulator) == lines([50]) + white(5) + lines([51])
}

test "cancelling the copy that a feed waits for leaves both the gap and the feed" {
  var printer = Printer.new(), simulator = Simulator.new()
  _ = (submit_a(edit printer), submit_b(edit printer))
  interrupt(edit printer, edit simulator, :lid_open)
  printer.feed(5)
  expect printer.cancel(1) and print(edit printer, edit simulator) == :finished
  expect dots_on(simulator) == lines([0]) + gap() + white(5) + lines([10, 11])
}

test "feeds go ahead of a fresh copy, whether they came before or after the paper ran out" {
  var printer = Printer.new(), simulator = Simulator.new()
  _ = (submit_a(edit printer), submit_b(edit printer))
  print_rows(edit printer, edit simulator, 1)
  (before, after) = each((2, 0), (0, 2), (1, 1))
  for _ in 0..before { printer.feed(5) }
  is_row_begun = each(true, false)
  if is_row_begun {
    interrupt(edit printer, edit simulator, :paper_missing)
  } else {
    run_out(edit printer, edit simulator)
  }

  for _ in 0..after { printer.feed(5) }
  expect print(edit printer, edit simulator) == :finished
  spoiled = if is_row_begun { lines([0, 1]) } else { lines([0]) }
  expect dots_on(simulator) == spoiled + gap() + white(10) + lines([100, 0, 1, 2, 10, 11])
  expect printer.collect_outcomes() == [printed(1, spoiled_copies: 1), printed(2)]
}

test "a feed in a gap goes ahead of the fresh copy, and one in its heading waits for all of it" {
  var printer = Printer.new(), simulator = Simulator.new()
  _ = submit_a(edit printer)
  print_rows(edit printer, edit simulator, 1)
  expect printer.spoil()
  print_rows(edit printer, edit simulator, 10)
  printer.feed(5)
  print_rows(edit printer, edit simulator, 14 + 5 + 1)
  printer.feed(3)
  expect print(edit printer, edit simulator) == :finished
  expect dots_on(simulator) == lines([0]) + gap() + white(5) + lines([100, 0, 1, 2]) + white(3)
}
