// Whole receipts, and what becomes of each.
import ../mechanism { Mechanism }
import ../simulator { Simulator }
import ../thermal { EmptyReceipt, Outcome, Printer }
import ./support/printing { interrupt, print, print_rows, run_out }
import ./support/slips {
  cancelled, dots_on, gap, lines, printed, rows_at, submit_a, submit_b, submit_c,
}

with Mechanism = Simulator.new()

test "receipts and loose rows share one queue, and print just as loose rows do" {
  var printer = Printer.new(), simulator = Simulator.new()
  expect submit_a(edit printer) == 1
  expect printer.submit([]) fails EmptyReceipt {}
  printer.push(rows_at([50])[0])
  expect submit_b(edit printer) == 2 and printer.rows_left() == 6
  expect print(edit printer, edit simulator) == :finished
  expect dots_on(simulator) == lines([0, 1, 2, 50, 10, 11])
  expect printer.collect_outcomes() == [printed(1), printed(2)]
  expect printer.collect_outcomes().is_empty()

  var loose = Printer.new()
  for row in rows_at([0, 1, 2, 50, 10, 11]) { loose.push(row) }
  expect loose.print() == :finished and Mechanism.paper == simulator.paper
}

test "a receipt isn't printed until the paper has moved past its last row" {
  var printer = Printer.new()
  _ = submit_c(edit printer)
  Mechanism.apply(:jam)
  expect printer.print() == :paused(:motor_fault) and printer.collect_outcomes().is_empty()
  Mechanism.apply(:clear(:motor_fault))
  expect printer.print() == :finished and printer.collect_outcomes() == [printed(1)]
}

test "abandoning cancels every receipt in order, and leaves just a begun row" {
  var printer = Printer.new(), simulator = Simulator.new()
  _ = (submit_a(edit printer), submit_b(edit printer))
  print_rows(edit printer, edit simulator, 1)
  interrupt(edit printer, edit simulator, :lid_open)
  printer.abandon()
  expect printer.rows_left() == 1 and submit_c(edit printer) == 3
  expect print(edit printer, edit simulator) == :finished
  expect dots_on(simulator) == lines([0, 1, 20])
  expect printer.collect_outcomes() == [cancelled(1), cancelled(2), printed(3)]
}

test "running out of paper spoils a copy once, however often printing is tried" {
  var printer = Printer.new(), simulator = Simulator.new()
  _ = (submit_a(edit printer), submit_b(edit printer))
  print_rows(edit printer, edit simulator, 1)
  simulator.apply(:raise(:paper_missing))
  for _ in 0..3 {
    expect print(edit printer, edit simulator) == :paused(:paper_missing)
      and printer.rows_left() == 30
  }

  simulator.apply(:clear(:paper_missing))
  expect print(edit printer, edit simulator) == :finished
  expect dots_on(simulator) == lines([0]) + gap() + lines([100, 0, 1, 2, 10, 11])
  expect printer.collect_outcomes() == [printed(1, spoiled_copies: 1), printed(2)]
}

test "a begun row is finished when the paper runs out, or the application spoils its copy" {
  var printer = Printer.new(), simulator = Simulator.new()
  _ = submit_a(edit printer)
  print_rows(edit printer, edit simulator, 1)
  if each(true, false) {
    interrupt(edit printer, edit simulator, :paper_missing)
  } else {
    interrupt(edit printer, edit simulator, :lid_open)
    expect printer.spoil()
  }

  expect not printer.spoil() and printer.rows_left() == 29
  expect print(edit printer, edit simulator) == :finished
  expect dots_on(simulator) == lines([0, 1]) + gap() + lines([100, 0, 1, 2])
  expect simulator.paper[1].heat[1] == 479
  expect printer.collect_outcomes() == [printed(1, spoiled_copies: 1)]
}

test "a copy that's spoiled in its last row isn't reported printed" {
  var printer = Printer.new(), simulator = Simulator.new()
  _ = submit_a(edit printer)
  print_rows(edit printer, edit simulator, 2)
  interrupt(edit printer, edit simulator, :paper_missing)
  print_rows(edit printer, edit simulator, 1 + 24 + 3)
  expect printer.collect_outcomes().is_empty()
  expect print(edit printer, edit simulator) == :finished
  expect dots_on(simulator) == lines([0, 1, 2]) + gap() + lines([100, 0, 1, 2])
  expect printer.collect_outcomes() == [printed(1, spoiled_copies: 1)]
}

test "a copy carries on after any other alarm" {
  var printer = Printer.new(), simulator = Simulator.new()
  _ = submit_a(edit printer)
  print_rows(edit printer, edit simulator, 1)
  interrupt(edit printer, edit simulator, each(:lid_open, :motor_fault))
  expect print(edit printer, edit simulator) == :finished and dots_on(simulator) == lines([0, 1, 2])
  expect printer.collect_outcomes() == [printed(1)]
}

test "running out of paper before or between receipts spoils nothing" {
  var printer = Printer.new(), simulator = Simulator.new()
  _ = (submit_a(edit printer), submit_b(edit printer))
  run_out(edit printer, edit simulator)
  print_rows(edit printer, edit simulator, 3)
  run_out(edit printer, edit simulator)
  expect print(edit printer, edit simulator) == :finished
  expect dots_on(simulator) == lines([0, 1, 2, 10, 11])
  expect printer.collect_outcomes() == [printed(1), printed(2)]
}

test "running out of paper in a gap, or the begun row before it, spoils nothing" {
  var printer = Printer.new(), simulator = Simulator.new()
  _ = submit_a(edit printer)
  interrupt(edit printer, edit simulator, :paper_missing)
  for _ in 0..1 + 24 {
    simulator.schedule(100, :raise(:paper_missing))
    expect print(edit printer, edit simulator) == :paused(:paper_missing)
    simulator.apply(:clear(:paper_missing))
    print_rows(edit printer, edit simulator, 1)
    run_out(edit printer, edit simulator)
  }

  expect print(edit printer, edit simulator) == :finished
  expect dots_on(simulator) == lines([0]) + gap() + lines([100, 0, 1, 2])
  expect printer.collect_outcomes() == [printed(1, spoiled_copies: 1)]
}

test "a receipt fails at its third spoiled copy, and the queue goes on" {
  var printer = Printer.new(), simulator = Simulator.new()
  _ = (submit_a(edit printer), submit_b(edit printer))
  for rows in [1, 24 + 1, 24 + 1] {
    expect printer.collect_outcomes().is_empty()
    print_rows(edit printer, edit simulator, rows)
    run_out(edit printer, edit simulator)
  }

  expect printer.rows_left() == 26
  expect printer.collect_outcomes() == [Outcome { number: 1, ending: :failed, spoiled_copies: 3 }]
  expect print(edit printer, edit simulator) == :finished
  expect dots_on(simulator)
    == lines([0]) + gap() + lines([100]) + gap() + lines([100]) + gap() + lines([10, 11])
  expect printer.collect_outcomes() == [printed(2)]
}

test "abandoning drops a gap that's due, and reports the copies that were spoiled" {
  var printer = Printer.new(), simulator = Simulator.new()
  _ = submit_a(edit printer)
  interrupt(edit printer, edit simulator, :paper_missing)
  printer.abandon()
  expect print(edit printer, edit simulator) == :finished and dots_on(simulator) == lines([0])
  expect printer.collect_outcomes() == [cancelled(1, spoiled_copies: 1)]
}

test "a waiting receipt just leaves the queue, and one that's under way leaves a gap" {
  var printer = Printer.new(), simulator = Simulator.new()
  _ = (submit_a(edit printer), submit_b(edit printer), submit_c(edit printer))
  print_rows(edit printer, edit simulator, 1)
  expect printer.cancel(2) and printer.cancel(1) and printer.rows_left() == 25
  for number in [1, 9, 0, -1] { expect not printer.cancel(number) }
  expect print(edit printer, edit simulator) == :finished
  expect dots_on(simulator) == lines([0]) + gap() + lines([20])
  expect not printer.cancel(3)
  expect printer.collect_outcomes() == [cancelled(2), cancelled(1), printed(3)]
}

test "a copy that's cancelled in its last row has that finished, and isn't reported printed" {
  var printer = Printer.new(), simulator = Simulator.new()
  _ = submit_c(edit printer)
  interrupt(edit printer, edit simulator, :lid_open)
  expect printer.cancel(1) and printer.collect_outcomes() == [cancelled(1)]
  expect print(edit printer, edit simulator) == :finished
    and dots_on(simulator) == lines([20]) + gap()
  expect simulator.paper[0].heat[20] == 479 and printer.collect_outcomes().is_empty()
}

test "cancelling a fresh copy before it begins leaves the gap that's due, and adds none" {
  var printer = Printer.new(), simulator = Simulator.new()
  _ = (submit_a(edit printer), submit_c(edit printer))
  interrupt(edit printer, edit simulator, :paper_missing)
  print_rows(edit printer, edit simulator, each(0, 1, 10, 1 + 24))
  expect printer.cancel(1) and print(edit printer, edit simulator) == :finished
  expect dots_on(simulator) == lines([0]) + gap() + lines([20])
  expect printer.collect_outcomes() == [cancelled(1, spoiled_copies: 1), printed(2)]
}
