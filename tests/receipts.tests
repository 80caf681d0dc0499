// Whole receipts, and what becomes of each.
import random
import ../simulator { Simulator }
import ../thermal { EmptyReceipt, Outcome, Printer, Row }
import ./support/model { Model }
import ./support/printing { interrupt, print, print_rows, printer_with, run_out }
import ./support/samples
import ./support/slips {
  cancelled, dots_on, first_dots, gap, lines, printed, rows_at, submit_a, submit_b, submit_c,
}
import ./support/till { Till }
import ./support/troubles { add_trouble, wait_out }

test "receipts and loose rows share one queue, and print just as loose rows do" {
  var printer = Printer.new(), simulator = Simulator.new()
  expect submit_a(edit printer) == 1
  expect printer.submit([]) fails EmptyReceipt {}
  printer.push(rows_at([50])[0])
  expect submit_b(edit printer) == 2 and printer.rows_left() == 6
  expect print(edit printer, edit simulator) == :finished
  expect dots_on(simulator) == lines([0, 1, 2, 50, 10, 11])
  expect printer.collect_outcomes() == [printed(1), printed(2)]
  expect printer.collect_outcomes().is_empty()

  var loose = Printer.new(), expected = Simulator.new()
  for row in rows_at([0, 1, 2, 50, 10, 11]) { loose.push(row) }
  expect print(edit loose, edit expected) == :finished and simulator.paper == expected.paper
}

test "a receipt isn't printed until the paper has moved past its last row" {
  var simulator = Simulator.new(), printer = Printer.new()
  _ = submit_c(edit printer)
  simulator.apply(:jam)
  expect print(edit printer, edit simulator) == :paused(:motor_fault)
    and printer.collect_outcomes().is_empty()
  simulator.apply(:clear(:motor_fault))
  expect print(edit printer, edit simulator) == :finished
    and printer.collect_outcomes() == [printed(1)]
}

test "abandoning cancels every receipt in order, and leaves just a begun row" {
  var printer = Printer.new(), simulator = Simulator.new()
  _ = (submit_a(edit printer), submit_b(edit printer))
  print_rows(edit printer, edit simulator, 1)
  interrupt(edit printer, edit simulator, :lid_open)
  printer.abandon()
  expect printer.rows_left() == 1 and submit_c(edit printer) == 3
  expect print(edit printer, edit simulator) == :finished
  expect dots_on(simulator) == lines([0, 1, 20])
  expect printer.collect_outcomes() == [cancelled(1), cancelled(2), printed(3)]
}

test "the receipt after an abandoned one isn't printed over its last row" {
  var simulator = Simulator.new(), printer = printer_with([first_dots(2), Row.black()])
  simulator.schedule(200, each(:jam, :raise(:motor_fault)))
  expect print(edit printer, edit simulator) == :paused(:motor_fault)

  printer.abandon()
  simulator.idle(1_000_000)
  simulator.apply(:clear(:motor_fault))
  printer.push(first_dots(1))
  expect print(edit printer, edit simulator) == :finished
  expect simulator.paper.map(line => (line.heat[0], line.heat[1])) == [(453, 453), (479, 0)]
}

test "running out of paper spoils a copy once, however often printing is tried" {
  var printer = Printer.new(), simulator = Simulator.new()
  _ = (submit_a(edit printer), submit_b(edit printer))
  print_rows(edit printer, edit simulator, 1)
  simulator.apply(:raise(:paper_missing))
  for _ in 0..3 {
    expect print(edit printer, edit simulator) == :paused(:paper_missing)
      and printer.rows_left() == 30
  }

  simulator.apply(:clear(:paper_missing))
  expect print(edit printer, edit simulator) == :finished
  expect dots_on(simulator) == lines([0]) + gap() + lines([100, 0, 1, 2, 10, 11])
  expect printer.collect_outcomes() == [printed(1, spoiled_copies: 1), printed(2)]
}

test "a begun row is finished when the paper runs out, or the application spoils its copy" {
  var printer = Printer.new(), simulator = Simulator.new()
  _ = submit_a(edit printer)
  print_rows(edit printer, edit simulator, 1)
  if each(true, false) {
    interrupt(edit printer, edit simulator, :paper_missing)
  } else {
    interrupt(edit printer, edit simulator, :lid_open)
    expect printer.spoil()
  }

  expect not printer.spoil() and printer.rows_left() == 29
  expect print(edit printer, edit simulator) == :finished
  expect dots_on(simulator) == lines([0, 1]) + gap() + lines([100, 0, 1, 2])
  expect simulator.paper[1].heat[1] == 479
  expect printer.collect_outcomes() == [printed(1, spoiled_copies: 1)]
}

test "a fresh copy of a receipt with no heading is the same as the first" {
  var printer = Printer.new(), simulator = Simulator.new()
  _ = printer.submit(rows_at([10, 11]))
  print_rows(edit printer, edit simulator, 1)
  expect printer.spoil() and print(edit printer, edit simulator) == :finished
  expect dots_on(simulator) == lines([10]) + gap() + lines([10, 11])
  expect printer.collect_outcomes() == [printed(1, spoiled_copies: 1)]
}

test "a copy that's spoiled in its last row isn't reported printed" {
  var printer = Printer.new(), simulator = Simulator.new()
  _ = submit_a(edit printer)
  print_rows(edit printer, edit simulator, 2)
  interrupt(edit printer, edit simulator, :paper_missing)
  print_rows(edit printer, edit simulator, 1 + 24 + 3)
  expect printer.collect_outcomes().is_empty()
  expect print(edit printer, edit simulator) == :finished
  expect dots_on(simulator) == lines([0, 1, 2]) + gap() + lines([100, 0, 1, 2])
  expect printer.collect_outcomes() == [printed(1, spoiled_copies: 1)]
}

test "a copy carries on after any other alarm" {
  var printer = Printer.new(), simulator = Simulator.new()
  _ = submit_a(edit printer)
  print_rows(edit printer, edit simulator, 1)
  interrupt(edit printer, edit simulator, each(:lid_open, :motor_fault))
  expect print(edit printer, edit simulator) == :finished and dots_on(simulator) == lines([0, 1, 2])
  expect printer.collect_outcomes() == [printed(1)]
}

test "running out of paper before or between receipts spoils nothing" {
  var printer = Printer.new(), simulator = Simulator.new()
  _ = (submit_a(edit printer), submit_b(edit printer))
  run_out(edit printer, edit simulator)
  print_rows(edit printer, edit simulator, 3)
  run_out(edit printer, edit simulator)
  expect print(edit printer, edit simulator) == :finished
  expect dots_on(simulator) == lines([0, 1, 2, 10, 11])
  expect printer.collect_outcomes() == [printed(1), printed(2)]
}

test "running out of paper in a gap, or the begun row before it, spoils nothing" {
  var printer = Printer.new(), simulator = Simulator.new()
  _ = submit_a(edit printer)
  interrupt(edit printer, edit simulator, :paper_missing)
  for _ in 0..1 + 24 {
    simulator.schedule(100, :raise(:paper_missing))
    expect print(edit printer, edit simulator) == :paused(:paper_missing)
    simulator.apply(:clear(:paper_missing))
    print_rows(edit printer, edit simulator, 1)
    run_out(edit printer, edit simulator)
  }

  expect print(edit printer, edit simulator) == :finished
  expect dots_on(simulator) == lines([0]) + gap() + lines([100, 0, 1, 2])
  expect printer.collect_outcomes() == [printed(1, spoiled_copies: 1)]
}

test "a receipt fails at its third spoiled copy, and the queue goes on" {
  var printer = Printer.new(), simulator = Simulator.new()
  _ = (submit_a(edit printer), submit_b(edit printer))
  for rows in [1, 24 + 1, 24 + 1] {
    expect printer.collect_outcomes().is_empty()
    print_rows(edit printer, edit simulator, rows)
    run_out(edit printer, edit simulator)
  }

  expect printer.rows_left() == 26
  expect printer.collect_outcomes() == [Outcome { number: 1, ending: :failed, spoiled_copies: 3 }]
  expect print(edit printer, edit simulator) == :finished
  expect dots_on(simulator)
    == lines([0]) + gap() + lines([100]) + gap() + lines([100]) + gap() + lines([10, 11])
  expect printer.collect_outcomes() == [printed(2)]
}

test "a receipt can fail though each of its copies came out with all of its ink" {
  var printer = Printer.new(), simulator = Simulator.new()
  _ = printer.submit(rows_at([0]) + [Row.white()], heading: rows_at([100]))
  for (rows, left) in [(1, 27), (26, 27), (26, 24)] {
    print_rows(edit printer, edit simulator, rows)
    run_out(edit printer, edit simulator)
    expect printer.rows_left() == left
  }

  expect print(edit printer, edit simulator) == :finished
  fresh_copy = lines([100, 0]) + gap()
  expect dots_on(simulator) == lines([0]) + gap() + fresh_copy + fresh_copy
  expect printer.collect_outcomes() == [Outcome { number: 1, ending: :failed, spoiled_copies: 3 }]
}

test "abandoning drops a gap that's due, and reports the copies that were spoiled" {
  var printer = Printer.new(), simulator = Simulator.new()
  _ = submit_a(edit printer)
  interrupt(edit printer, edit simulator, :paper_missing)
  printer.abandon()
  expect print(edit printer, edit simulator) == :finished and dots_on(simulator) == lines([0])
  expect printer.collect_outcomes() == [cancelled(1, spoiled_copies: 1)]
}

test "a waiting receipt just leaves the queue, and one that's under way leaves a gap" {
  var printer = Printer.new(), simulator = Simulator.new()
  _ = (submit_a(edit printer), submit_b(edit printer), submit_c(edit printer))
  print_rows(edit printer, edit simulator, 1)
  expect printer.cancel(2) and printer.cancel(1) and printer.rows_left() == 25
  for number in [1, 9, 0, -1] { expect not printer.cancel(number) }
  expect print(edit printer, edit simulator) == :finished
  expect dots_on(simulator) == lines([0]) + gap() + lines([20])
  expect not printer.cancel(3)
  expect printer.collect_outcomes() == [cancelled(2), cancelled(1), printed(3)]
}

test "a copy that's cancelled in its last row has that finished, and isn't reported printed" {
  var printer = Printer.new(), simulator = Simulator.new()
  _ = submit_c(edit printer)
  interrupt(edit printer, edit simulator, :lid_open)
  expect printer.cancel(1) and printer.collect_outcomes() == [cancelled(1)]
  expect print(edit printer, edit simulator) == :finished
    and dots_on(simulator) == lines([20]) + gap()
  expect simulator.paper[0].heat[20] == 479 and printer.collect_outcomes().is_empty()
}

test "cancelling a fresh copy before it begins leaves the gap that's due, and adds none" {
  var printer = Printer.new(), simulator = Simulator.new()
  _ = (submit_a(edit printer), submit_c(edit printer))
  interrupt(edit printer, edit simulator, :paper_missing)
  print_rows(edit printer, edit simulator, each(0, 1, 10, 1 + 24))
  expect printer.cancel(1) and print(edit printer, edit simulator) == :finished
  expect dots_on(simulator) == lines([0]) + gap() + lines([20])
  expect printer.collect_outcomes() == [cancelled(1, spoiled_copies: 1), printed(2)]
}

test "whenever a receipt is abandoned, each line of the paper is one row with its exact times" (
  seed: u64,
) {
  var rng = random.new(seed)
  profile = samples.each_profile(edit rng)
  var simulator = Simulator.new(profile), printer = Printer.new(profile), model = Model.new(profile)
  simulator.apply(:battery(samples.charged(edit rng, profile)))
  for _ in 0..rng.below(40) { add_trouble(edit rng, profile, edit simulator) }

  var rows = List<Row>()
  while simulator.paper.size < 40 {
    for row in samples.picture(edit rng, 20) {
      printer.push(row)
      rows.push(row)
    }

    for _ in 0..rng.below(25) {
      if model.advance(edit printer, edit simulator, rows) is :paused(reason) {
        wait_out(reason, edit rng, edit simulator)
      }
    }

    // Just the rows that have begun are still printed.
    printer.abandon()
    rows.truncate(model.began.size)
  }

  for at, line in simulator.paper { expect line.heat[..] == model.heat[at] }
}

test "each receipt ends once, and each row has its exact times, whatever is spoiled or cancelled" (
  seed: u64,
) {
  var rng = random.new(seed)
  profile = samples.each_profile(edit rng)
  var till = Till {
    printer: Printer.new(profile),
    simulator: Simulator.new(profile),
    model: Model.new(profile),
  }

  till.simulator.apply(:battery(samples.charged(edit rng, profile)))
  for _ in 0..rng.below(20) { add_trouble(edit rng, profile, edit till.simulator) }
  is_key_used = each(false, true)
  for _ in 0..60 {
    while is_key_used and rng.below(4) == 0 { till.press_feed_key(edit rng) }
    till.act(edit rng)
  }

  while till.printer.rows_left() > 0 { till.advance(edit rng) }

  till.collect()
  expect till.collected.map(outcome => outcome.number).sorted()
    == List.filled_by(till.submitted.size, at => at + 1)
  expect till.simulator.paper.size == till.queue.rows().size
    and till.simulator.under_head.sum() == 0
  for at, line in till.simulator.paper { expect line.heat[..] == till.model.heat[at] }
}
