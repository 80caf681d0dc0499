// The README's rules for receipts and feeds, on one list of all the rows. This calls none of the
// driver's code.
import ../../thermal { Ending, Outcome, Row }

// A row, and the number of the receipt whose copy it's part of.
data Line { dots: Row, receipt: Int? = none, is_last: Bool = false, is_feed: Bool = false }

data Slip { rows: List<Row>, heading: List<Row>, spoiled: Int = 0, has_ended: Bool = false }

pub type PlainQueue {
  // Those that have been fed stay here too.
  lines: List<Line> = [],
  begun: Int = 0,
  fed: Int = 0,
  under_way: Int? = none,
  slips: List<Slip> = [],
  pub readonly outcomes: List<Outcome> = [],
}

fn copy_of(number: Int, rows: [Row]) -> List<Line> {
  List.filled_by(rows.size, at => Line {
    dots: rows[at],
    receipt: number,
    is_last: at == rows.size - 1,
  })
}

pub fn PlainQueue.new() -> PlainQueue { PlainQueue {} }

pub fn PlainQueue.rows(self) -> List<Row> { @lines.map(line => line.dots) }

pub fn PlainQueue.push(edit self, dots: Row) { @lines.push(Line { dots }) }

pub fn PlainQueue.submit(edit self, rows: [Row], heading: [Row]) -> Int {
  @slips.push(Slip { rows, heading })
  @lines += copy_of(@slips.size, rows)
  @slips.size
}

pub fn PlainQueue.feed(edit self, rows: Int) -> Bool {
  if rows < 1 or rows > 800 { return false }
  var at = @begun
  while @under_way is some(number) and @lines.get(at)?.receipt == number { at += 1 }
  for _ in 0..rows { @lines.insert(at, Line { dots: Row.white(), is_feed: true }) }
  true
}

// Catches up with the paper, when this many rows have begun and this many have been fed.
pub fn PlainQueue.follow(edit self, begun: Int, fed: Int) {
  if begun > @begun { @under_way = @lines[@begun].receipt }
  if fed > @fed and @lines[@fed].is_last and @under_way is some(number) {
    @end(number, :printed)
    @under_way = none
  }

  (@begun, @fed) = (begun, fed)
}

pub fn PlainQueue.spoil(edit self) -> Bool {
  number = @under_way else return false
  @slips[number - 1].spoiled += 1
  slip = @slips[number - 1]
  if slip.spoiled == 3 { @end(number, :failed) }
  @replace(number, if slip.spoiled == 3 { [] } else { slip.heading + slip.rows })
  true
}

pub fn PlainQueue.cancel(edit self, number: Int) -> Bool {
  if number < 1 or number > @slips.size or @slips[number - 1].has_ended { return false }
  @end(number, :cancelled)
  @replace(number, [])
  true
}

pub fn PlainQueue.abandon(edit self) {
  for number in 1..=@slips.size { _ = @cancel(number) }
  @lines.truncate(@begun)
}

// Drops a receipt's rows that haven't begun. If a copy was under way, a gap follows, then any
// feeds, and then these rows.
fn PlainQueue.replace(edit self, number: Int, fresh: [Row]) {
  var behind = @lines.split_off(@begun).filter(line => line.receipt != number)
  if @under_way == number {
    @under_way = none
    @lines += List.filled(24, Line { dots: Row.white() }) + behind.filter(line => line.is_feed)
    behind = copy_of(number, fresh) + behind.filter(line => not line.is_feed)
  }

  @lines += behind
}

fn PlainQueue.end(edit self, number: Int, ending: Ending) {
  @slips[number - 1].has_ended = true
  @outcomes.push(Outcome { number, ending, spoiled_copies: @slips[number - 1].spoiled })
}
