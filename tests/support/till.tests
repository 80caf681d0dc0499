// An application that does whatever it likes with its receipts, beside the plain rules for them.
import random
import ../../mechanism { Alarm }
import ../../simulator { Simulator }
import ../../thermal { Outcome, Printer, Row }
import ./model { Model }
import ./plain_queue { PlainQueue }
import ./samples
import ./troubles { wait_out }

pub data Till {
  printer: Printer,
  simulator: Simulator,
  model: Model,
  queue: PlainQueue = PlainQueue.new(),
  // Each receipt's heading and rows.
  submitted: List<(List<Row>, List<Row>)> = [],
  collected: List<Outcome> = [],
}

pub fn Till.act(edit self, edit rng: random.Rng) {
  match rng.below(16) {
    0 | 1 | 2 => {
      (heading, rows) = (sparse_rows(edit rng, 2), sparse_rows(edit rng, 5))
      if rows.is_empty() {
        expect @printer.submit(rows, heading) fails _
      } else {
        expect @printer.submit(rows, heading) == @queue.submit(rows, heading)
        @submitted.push((heading, rows))
      }
    }
    3 => for row in sparse_rows(edit rng, 2) {
      @printer.push(row)
      @queue.push(row)
    }
    4 => {
      // The oldest receipts that haven't ended are the likeliest to be under way.
      number = [@queue.outcomes.size + rng.below(3), rng.below(@submitted.size + 2)][rng.below(2)]
      expect @printer.cancel(number) == @queue.cancel(number)
    }
    5 | 6 => expect @printer.spoil() == @queue.spoil()
    7 => if rng.below(4) == 0 {
      @printer.abandon()
      @queue.abandon()
    }
    8 | 9 | 10 | 11 => {
      alarm = [Alarm.paper_missing, Alarm.lid_open][rng.below(2)]
      @simulator.schedule([0, 20, 150, 1500][rng.below(4)], :raise(alarm))
      @simulator.schedule(2000, :clear(alarm))
      @advance(edit rng)
    }
    else => for _ in 0..[1, 2, 24, 25][rng.below(4)] { @advance(edit rng) }
  }

  expect @printer.rows_left() + @simulator.paper.size == @queue.rows().size
  if rng.below(2) == 0 { @collect() }
}

pub fn Till.press_feed_key(edit self, edit rng: random.Rng) {
  rows = [0, 1, 1, 2, 5, 801][rng.below(6)]
  if @queue.feed(rows) { @printer.feed(rows) } else { expect @printer.feed(rows) fails _ }
}

pub fn Till.advance(edit self, edit rng: random.Rng) {
  ended = @queue.outcomes.size
  status = @model.check_row(edit @printer, edit @simulator, @queue.rows())
  @queue.follow(@model.began.size, @simulator.paper.size)
  if status is :paused(:paper_missing) { _ = @queue.spoil() }
  if status is :paused(reason) { wait_out(reason, edit rng, edit @simulator) }

  // Whatever the plain rules say, a receipt that has just been printed is the end of the paper.
  if @queue.outcomes.get(ended) is some(outcome) and outcome.ending is :printed {
    (heading, rows) = @submitted[outcome.number - 1]
    whole = if outcome.spoiled_copies > 0 { heading + rows } else { rows }
    for at, line in @simulator.paper[@simulator.paper.size - whole.size..] {
      expect every dot in 0..384 { (line.heat[dot] > 0) == whole[at].has(dot) }
    }
  }
}

pub fn Till.collect(edit self) {
  @collected += @printer.collect_outcomes()
  expect @collected == @queue.outcomes
}

fn sparse_rows(edit rng: random.Rng, most: Int) -> List<Row> {
  List.filled_by(rng.below(most + 1), _ => samples.noise(edit rng, [0, 2, 2, 30][rng.below(4)]))
}
