// Prints a whole roll of paper on a board that does nothing, to time the driver alone, and then on
// the simulator, to see how fast the paper goes.
import random
import thermal { Printer, Row }
import thermal/mechanism { Alarm, Mechanism }
import thermal/profile { Celsius, Micros, Millivolts }
import thermal/simulator { Simulator }

// 20 m.
const roll_rows = 160_000

type IdleBoard { millivolts: Millivolts, clock: Micros = 0, dots_heated: Int = 0 }

IdleBoard is Mechanism {
  fn now(self) -> Micros { @clock }
  fn battery(self) -> Millivolts { @millivolts }
  fn temperature(self) -> Celsius { 25 }
  fn alarm(self) -> Alarm? { none }
  fn latch(edit self, dots: Row) { @dots_heated += dots.count() }
  fn heaters_on(self) {}
  fn heaters_off(self) {}

  fn wait(edit self, micros: Micros) -> Mechanism.wait {
    @clock += micros
    :elapsed
  }

  fn step(self) -> Mechanism.step { :moved }
  fn release_motor(self) {}
}

fn noise(percent: Int) -> List<Row> {
  var rng = random.new(1)
  List.filled_by(roll_rows, _ => {
    var row = Row.white()
    for dot in 0..384 {
      if rng.below(100) < percent { row.set(dot) }
    }

    row
  })
}

// Returns the driver's nanoseconds for each row, and how many dots it latched.
fn time_driver(rows: [Row], millivolts: Millivolts) -> (Int, Int) {
  var board = IdleBoard { millivolts }, printer = Printer.new()
  start = Clock.monotonic()
  for row in rows { printer.push(row) }
  status = with Mechanism = edit board { printer.print() }
  if status is not :finished { panic("nothing goes wrong on this board") }
  ((Clock.monotonic() - start).micros() * 1000 / rows.size, board.dots_heated)
}

// Returns the paper's average speed in mm/s, including any time that's spent cooling.
fn paper_speed(rows: [Row], millivolts: Millivolts) -> Int {
  var simulator = Simulator.new(), printer = Printer.new(), printed = 0
  simulator.apply(:battery(millivolts))
  for row in rows { printer.push(row) }
  while printer.rows_left() > 0 {
    status = with Mechanism = edit simulator { printer.advance() }
    if status is :paused(_) { simulator.idle(1_000_000) }
    for line in simulator.tear_off() {
      for dot, micros in line.heat {
        if (micros > 0) != rows[printed].has(dot) { panic("the paper differs from the picture") }
      }

      printed += 1
    }
  }

  if printed != rows.size or simulator.hard_stops > 0 { panic("the paper didn't feed cleanly") }
  rows.size * 1_000_000 / 8 / simulator.clock
}

fn main() {
  for percent in [10, 50, 100] {
    rows = noise(percent)
    for millivolts in [u16(8400), 6600] {
      (nanos, latched) = time_driver(rows, millivolts)
      speed = paper_speed(rows, millivolts)
      Console.print(
        "{percent}% black at {millivolts} mV: {speed} mm/s, {nanos} ns a row, {latched} dots latched"
      )
    }
  }
}
