// Runs a Printer on the simulator.
import ../../mechanism { Alarm, Mechanism }
import ../../simulator { Line, Simulator, latch_micros }
import ../../thermal { Printer, Row, Status }

pub fn printer_with(rows: [Row]) -> Printer {
  var printer = Printer.new()
  for dots in rows { printer.push(dots) }
  printer
}

pub fn print(edit printer: Printer, edit simulator: Simulator) -> Status {
  with Mechanism = edit simulator { printer.print() }
}

pub fn advance(edit printer: Printer, edit simulator: Simulator) -> Status {
  with Mechanism = edit simulator { printer.advance() }
}

// Prints some rows, and stops before the next begins.
pub fn print_rows(edit printer: Printer, edit simulator: Simulator, rows: Int) {
  for _ in 0..rows { expect advance(edit printer, edit simulator) == :printing }
}

// Pauses for an alarm 100 µs into the next row's first burst, which has `dots` dots, and then
// clears it.
pub fn interrupt(edit printer: Printer, edit simulator: Simulator, alarm: Alarm, dots: Int = 1) {
  simulator.schedule(latch_micros + 100, :raise(alarm))
  expect print(edit printer, edit simulator) is :paused(reason) and reason.name == alarm.name
  expect simulator.under_head.sum() == 100 * dots
  simulator.apply(:clear(alarm))
}

// Interrupts a burst that has dot 0, and lets the rows on the paper go cold.
pub fn pause_for_a_minute(edit printer: Printer, edit simulator: Simulator, dots: Int = 1) {
  interrupt(edit printer, edit simulator, :lid_open, dots)
  expect simulator.under_head[0] == 100
  simulator.idle(60_000_000)
}

// Pauses for missing paper before the next row begins, and then puts in a new roll.
pub fn run_out(edit printer: Printer, edit simulator: Simulator) {
  simulator.apply(:raise(:paper_missing))
  expect print(edit printer, edit simulator) == :paused(:paper_missing)
  simulator.apply(:clear(:paper_missing))
}

// The time that the paper took to move past each line but the first.
pub fn intervals_of(paper: [Line]) -> List<Int> {
  List.filled_by(paper.size - 1, at => paper[at + 1].fed_at - paper[at].fed_at)
}
