// Simple rows and receipts, and the paper and outcomes to expect of them. A row with one black dot
// is written as that dot's position.
import ../../simulator { Simulator }
import ../../thermal { Outcome, Printer, Row }

pub fn rows_at(dots: [Int]) -> List<Row> {
  dots.map(dot => {
    var row = Row.white()
    row.set(dot)
    row
  })
}

pub fn first_dots(count: Int) -> Row { Row.black().leftmost(count) }

// No dot has a black neighbor.
pub fn even_dots(count: Int) -> Row {
  var row = Row.white()
  for at in 0..count { row.set(2 * at) }
  row
}

pub fn submit_a(edit printer: Printer) -> Int { printer.submit(rows_at([0, 1, 2]), rows_at([100])) }
pub fn submit_b(edit printer: Printer) -> Int { printer.submit(rows_at([10, 11])) }
pub fn submit_c(edit printer: Printer) -> Int { printer.submit(rows_at([20])) }

pub fn printed(number: Int, spoiled_copies: Size = 0) -> Outcome {
  Outcome { number, ending: :printed, spoiled_copies }
}

pub fn cancelled(number: Int, spoiled_copies: Size = 0) -> Outcome {
  Outcome { number, ending: :cancelled, spoiled_copies }
}

// The dots that were heated in each line of the paper.
pub fn dots_on(simulator: Simulator) -> List<List<Int>> {
  simulator.paper.map(line => List.filled_by(384, dot => dot).filter(dot => line.heat[dot] > 0))
}

pub fn lines(dots: [Int]) -> List<List<Int>> { dots.map(dot => List.filled(1, dot)) }

pub fn white(rows: Size) -> List<List<Int>> { List.filled(rows, List<Int>()) }

pub fn gap() -> List<List<Int>> { white(24) }
