// Prints a payment slip on the simulator, while the lid is opened, the battery tires and the paper
// runs out. It saves both rolls as receipt.pgm, where a darker dot was heated for longer.
import io
import thermal { Printer }
import thermal/mechanism { Mechanism }
import thermal/simulator { Line, Simulator }
import ./receipt

fn main() {
  var simulator = Simulator.new()
  simulator.schedule(300_000, :raise(:lid_open))
  simulator.schedule(700_000, :clear(:lid_open))
  simulator.schedule(900_000, :battery(6700))
  simulator.schedule(1_000_000, :raise(:paper_missing))
  simulator.schedule(1_200_000, :clear(:paper_missing))

  var printer = Printer.new()
  _ = printer.submit(receipt.draw(), heading: receipt.draw_heading())

  // On a terminal, Mechanism would be your own board, and you'd tell the cashier what's wrong.
  while (with Mechanism = edit simulator { printer.print() }) is :paused(reason) {
    Console.print("{simulator.clock / 1000} ms: {reason}, with {printer.rows_left()} rows left")
    simulator.idle(250_000)
  }

  Console.print("{simulator.clock / 1000} ms: printed {simulator.paper.size} rows")
  Console.print("{simulator.bursts} bursts, of at most {simulator.most_dots_at_once} dots")
  for outcome in printer.collect_outcomes() {
    spoiled = outcome.spoiled_copies.with_noun("spoiled copy", "spoiled copies")
    Console.print("receipt {outcome.number}: {outcome.ending}, with {spoiled}")
  }

  io.save("receipt.pgm", picture(simulator.paper))
}

fn picture(paper: [Line]) -> List<u8> {
  longest = paper.map(line => line.heat.max() else 0).max() else 0
  var bytes = concat(["P5 384 {paper.size} 255\n"])
  for line in paper {
    for micros in line.heat {
      bytes.push(if micros == 0 { 255 } else { u8(255 - 255 * micros / longest) })
    }
  }

  bytes
}
