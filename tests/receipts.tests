// Whole receipts, and what becomes of each. A row here has one black dot, and is written as that
// dot's position.
import ../mechanism { Mechanism }
import ../simulator { Simulator }
import ../thermal { EmptyReceipt, Outcome, Printer, Row }

with Mechanism = Simulator.new()

const latch_micros = 48

fn rows_at(dots: [Int]) -> List<Row> {
  dots.map(dot => {
    var row = Row.white()
    row.set(dot)
    row
  })
}

fn submit_a(edit printer: Printer) -> Int { printer.submit(rows_at([0, 1, 2])) }
fn submit_b(edit printer: Printer) -> Int { printer.submit(rows_at([10, 11])) }
fn submit_c(edit printer: Printer) -> Int { printer.submit(rows_at([20])) }

fn printed(number: Int) -> Outcome { Outcome { number, ending: :printed } }
fn cancelled(number: Int) -> Outcome { Outcome { number, ending: :cancelled } }

// The dots that were heated in each line of the paper.
fn dots_on(board: Simulator) -> List<List<Int>> {
  board.paper.map(line => List.filled_by(384, dot => dot).filter(dot => line.heat[dot] > 0))
}

fn lines(dots: [Int]) -> List<List<Int>> { dots.map(dot => List.filled(1, dot)) }

test "receipts and loose rows share one queue, and print just as loose rows do" {
  var printer = Printer.new(), board = Simulator.new()
  expect submit_a(edit printer) == 1
  expect printer.submit([]) fails EmptyReceipt {}
  printer.push(rows_at([50])[0])
  expect submit_b(edit printer) == 2 and printer.rows_left() == 6
  expect (with Mechanism = edit board { printer.print() }) == :finished
  expect dots_on(board) == lines([0, 1, 2, 50, 10, 11])
  expect printer.collect_outcomes() == [printed(1), printed(2)]
  expect printer.collect_outcomes().is_empty()

  var loose = Printer.new()
  for row in rows_at([0, 1, 2, 50, 10, 11]) { loose.push(row) }
  expect loose.print() == :finished and Mechanism.paper == board.paper
}

test "a receipt isn't printed until the paper has moved past its last row" {
  var printer = Printer.new()
  _ = submit_c(edit printer)
  Mechanism.apply(:jam)
  expect printer.print() == :paused(:motor_fault) and printer.collect_outcomes().is_empty()
  Mechanism.apply(:clear(:motor_fault))
  expect printer.print() == :finished and printer.collect_outcomes() == [printed(1)]
}

test "abandoning cancels every receipt in order, and leaves just a begun row" {
  var printer = Printer.new(), board = Simulator.new()
  _ = (submit_a(edit printer), submit_b(edit printer))
  expect (with Mechanism = edit board { printer.advance() }) == :printing
  board.schedule(latch_micros + 100, :raise(:lid_open))
  expect (with Mechanism = edit board { printer.print() }) == :paused(:lid_open)
  expect board.under_head[1] == 100

  printer.abandon()
  expect printer.rows_left() == 1 and submit_c(edit printer) == 3
  board.apply(:clear(:lid_open))
  expect (with Mechanism = edit board { printer.print() }) == :finished
  expect dots_on(board) == lines([0, 1, 20])
  expect printer.collect_outcomes() == [cancelled(1), cancelled(2), printed(3)]
}
