// What's still to be printed, in order, and what became of the receipts that have ended.
//
// A receipt is one entry, so nothing can come between its rows, and they go when it ends.
import ../row { DotCount, Row }
import ./receipts { Job, Ledger }

// The white rows that follow a copy that was broken off.
const gap_rows = 24

// The most that one request can feed, which is 100 mm.
const max_feed_rows = 800

// A receipt fails at this many.
const max_spoiled_copies = 3

pub type Ending = printed | cancelled | failed

pub data Outcome { number: Size, ending: Ending, spoiled_copies: Size }

pub data EmptyReceipt {}

EmptyReceipt is Shown {
  fn text(self) -> Text { "a receipt needs at least one row" }
}

pub data FeedOutOfRange { rows: Int }

FeedOutOfRange is Shown {
  fn text(self) -> Text {
    "a feed has 1 to {max_feed_rows} rows, and this one has {@rows}"
  }
}

// Looking ahead reads each row's count many times.
type Queued { dots: Row, count: DotCount }
  claim @count == @dots.count()

type Receipt { number: Size, rows: List<Queued>, heading: List<Queued>, spoiled_copies: Size = 0 }
  claim @number > 0 and @rows.size > 0

// A blank is a feed or a gap, with that many white rows. The begun row of a copy that was broken
// off becomes a loose one.
type Entry = loose(Queued) | blank(Size) | receipt(Receipt)

pub type Queue {
  entries: Deque<Entry> = Deque(),
  // How many of the first entry's rows the paper has moved past.
  fed: Size = 0,
  // How many rows it hasn't.
  pub readonly size: Size = 0,
  last_number: Size = 0,
  outcomes: List<Outcome> = [],
  // These two are only for claims, and take no memory.
  collected: ProofOnly<List<Outcome>> = proof_only([]),
  paper: ProofOnly<List<Row>> = proof_only([]),
}
  claim @size == receipts.rows_of(@jobs()).size - @fed
  claim every job in @jobs() { job.whole().size > 0 and job.spoiled < max_spoiled_copies }
  claim @ledger().is_unbroken()
  claim @ledger().counts_each_once()

// Where a look ahead has got to, so that it needn't pass the same entries again for each row.
pub type Cursor { entry: Size, row: Size }

spec fn dots_of(rows: [Queued]) -> [Row] { rows.map(queued => queued.dots) }

spec fn Entry.job(self) -> Job {
  match self {
    :loose(queued) => receipts.loose([queued.dots])
    :blank(rows) => receipts.blank(rows)
    :receipt(receipt) => Job {
      number: receipt.number,
      rows: dots_of(receipt.rows),
      heading: dots_of(receipt.heading),
      spoiled: receipt.spoiled_copies,
    }
  }
}

spec fn Queue.jobs(self) -> [Job] { @entries.items().map(entry => entry.job()) }

spec fn loose_jobs(row: Queued?) -> [Job] {
  if row is some(queued) { [receipts.loose([queued.dots])] } else { [] }
}

pub spec fn Queue.ledger(self) -> Ledger {
  Ledger {
    jobs: @jobs(),
    fed: @fed,
    last_number: @last_number,
    outcomes: @outcomes,
    collected: @collected,
    paper: @paper,
  }
}

// The rows that will be printed, unless something is spoiled or cancelled.
pub spec fn Queue.rows(self) -> [Row] {
  all = receipts.rows_of(@jobs())
  all[min(@fed, all.size)..]
}

pub spec fn Queue.first_row(self) -> Row {
  opaque

  @rows().first() else Row.white()
}

pub spec fn Queue.has_kept_begun_row(self, before: Queue, is_row_begun: Bool) -> Bool {
  not is_row_begun or before.size == 0 or (@size > 0 and @first_row() == before.first_row())
}

fn Queued.new(dots: Row) -> Queued { Queued { dots, count: dots.count() } }

fn Receipt.outcome(self, ending: Ending) -> Outcome {
  Outcome { number: @number, ending, spoiled_copies: @spoiled_copies }
}

// Only a fresh copy has the heading.
fn Receipt.heading_size(self) -> Size {
  if @spoiled_copies > 0 { @heading.size } else { 0 }
}

fn Receipt.size(self) -> Size { @heading_size() + @rows.size }

fn Receipt.row(self, at: Size) -> Queued {
  if at < @heading_size() { @heading[at] } else { @rows[at - @heading_size()] }
}

fn Entry.size(self) -> Size {
  claim result == @job().whole().size

  match self {
    :loose(_) => 1
    :blank(rows) => rows
    :receipt(receipt) => receipt.size()
  }
}

fn Entry.row(self, at: Size) -> Queued {
  claim at >= @job().whole().size or result.dots == @job().whole()[at]

  match self {
    :loose(queued) => queued
    :blank(_) => Queued.new(Row.white())
    :receipt(receipt) => receipt.row(at)
  }
}

pub fn Queue.new() -> Queue {
  claim result.size == 0 and result.ledger().last_number == 0 and result.outcomes.is_empty()

  Queue {}
}

// The row that's under the head.
pub fn Queue.first(self) -> Row {
  require @size > 0
  claim result == @first_row()

  proof receipts.first_and_rest(@jobs())
  @entries[0].row(@fed).dots
}

// Starts a look ahead, at the first row.
pub fn Queue.cursor(self) -> Cursor { Cursor { entry: 0, row: @fed } }

// Returns the number of black dots in the cursor's row, and moves it on to the next.
pub fn Queue.next_count(self, edit cursor: Cursor) -> DotCount {
  entry = @entries[cursor.entry]
  count = entry.row(cursor.row).count
  cursor.row += 1
  if cursor.row == entry.size() { cursor = Cursor { entry: cursor.entry + 1, row: 0 } }
  count
}

pub fn Queue.push(edit self, dots: Row) {
  claim @ledger() == (old self).ledger().pushed(dots)
  claim @rows() == (old self).rows() + [dots]

  @entries.push_back(:loose(Queued.new(dots)))
  @size += 1
}

pub fn Queue.submit(edit self, rows: [Row], heading: [Row]) -> Size fails EmptyReceipt {
  claim fails == rows.is_empty()
  claim if fails {
    identical(self, old self)
  } else {
    result == old @last_number + 1 and @ledger() == (old self).ledger().submitted(rows, heading)
  }

  claim @rows() == (old self).rows() + rows

  if rows.is_empty() { fail EmptyReceipt {} }
  @last_number += 1
  receipt = Receipt {
    number: @last_number,
    rows: rows.map(Queued.new),
    heading: heading.map(Queued.new),
  }

  @entries.push_back(:receipt(receipt))
  @size += rows.size
  @last_number
}

// A feed goes ahead of all but an entry that has begun, which mustn't be shifted or split.
pub fn Queue.feed(edit self, rows: Int, is_row_begun: Bool) fails FeedOutOfRange {
  require not is_row_begun or @size > 0
  claim succeeds == (1 <= rows <= 800)

  spec ahead = (old self).ledger().rows_to_finish(is_row_begun)
  claim if fails {
    identical(self, old self)
  } else {
    @ledger() == (old self).ledger().with_feed(rows, is_row_begun)
      and @rows() == (old self).rows()[..ahead] + receipts.white(rows) + (old self).rows()[ahead..]
  }

  claim @has_kept_begun_row(old self, is_row_begun)

  if rows < 1 or rows > max_feed_rows { fail FeedOutOfRange { rows } }
  @entries.insert(Int(@is_first_entry_begun(is_row_begun)), :blank(rows))
  @size += rows
}

// Records that the paper has moved past the first row.
pub fn Queue.record_step(edit self) {
  require @size > 0
  claim @ledger() == (old self).ledger().stepped()
  claim @rows() == (old self).rows()[1..]

  @paper = proof_only(@paper + [@first()])
  @size -= 1
  @fed += 1
  if @fed < @entries[0].size() { return }
  @fed = 0
  if @entries.pop_front() is some(:receipt(receipt)) { @outcomes.push(receipt.outcome(:printed)) }
}

// Returns false if no copy is under way.
pub fn Queue.spoil(edit self, is_row_begun: Bool) -> Bool {
  claim result == (old self).ledger().is_under_way(is_row_begun)
  claim @ledger() == (old self).ledger().spoiled(is_row_begun)
  claim if result {
    @has_kept_begun_row(old self, is_row_begun) and @size > 0
  } else {
    identical(self, old self)
  }

  if not @is_under_way(is_row_begun) { return false }
  begun_row = @break_off(is_row_begun)
  @retry_or_fail_first()
  @leave_gap(begun_row)
  true
}

// Returns false if the number isn't that of a receipt in the queue.
pub fn Queue.cancel(edit self, number: Int, is_row_begun: Bool) -> Bool {
  claim result == (old self).ledger().has(number)
  claim @ledger() == (old self).ledger().cancelled(number, is_row_begun)
  claim if result { @has_kept_begun_row(old self, is_row_begun) } else { identical(self, old self) }

  for at in 0..@entries.size {
    invariant every job in @jobs()[..at] { number <= 0 or job.number != number }

    :receipt(receipt) = @entries[at] else continue
    if receipt.number != number { continue }
    prove @jobs().find_where(job => number > 0 and job.number == number) == at
    if at == 0 and @is_under_way(is_row_begun) {
      begun_row = @break_off(is_row_begun)
      @cancel_waiting(0)
      @leave_gap(begun_row)
    } else {
      @cancel_waiting(at)
    }

    return true
  }

  false
}

// An entry begins with its first row, and stays begun between its rows.
fn Queue.is_first_entry_begun(self, is_row_begun: Bool) -> Bool { is_row_begun or @fed > 0 }

// Whether a copy is under way. Only the first entry can be one.
fn Queue.is_under_way(self, is_row_begun: Bool) -> Bool {
  @entries.first() is some(:receipt(_)) and @is_first_entry_begun(is_row_begun)
}

// Gives up the copy that's under way, so that its receipt is waiting again, at the front of the
// queue. Returns the row that has begun, if one has, for `leave_gap` to put back.
fn Queue.break_off(edit self, is_row_begun: Bool) -> Queued? {
  proved require @is_under_way(is_row_begun)
  claim @ledger() == Ledger { ..(old self).ledger(), fed: 0 }
  claim loose_jobs(result) == (old self).ledger().begun(is_row_begun)
  claim if is_row_begun { result?.dots == (old self).first_row() }

  proof receipts.first_and_rest(@jobs())
  under_head = @entries[0].row(@fed)
  @size += @fed
  @fed = 0
  if is_row_begun { under_head } else { none }
}

// Counts a spoiled copy against the first receipt. Unless that fails it, it goes behind the feeds
// that were waiting, for a fresh copy.
fn Queue.retry_or_fail_first(edit self) {
  proved require @fed == 0 and @entries.size > 0

  spec before = (old self).ledger()
  spec behind = before.jobs[1..]
  spec fresh = Job { ..before.jobs[0], spoiled: before.jobs[0].spoiled + 1 }
  claim @ledger()
    == if fresh.spoiled < max_spoiled_copies {
      Ledger { ..before, jobs: receipts.inserted(behind, receipts.leading_blanks(behind), fresh) }
    } else {
      Ledger { ..before, jobs: behind, outcomes: before.outcomes + [fresh.outcome(:failed)] }
    }

  proof receipts.first_and_rest(@jobs())
  :receipt(spoiled) = @entries.remove(0) else panic("only a receipt has copies")
  @size -= spoiled.size()
  prove @jobs() == behind
  prove every number: Size {
    @jobs().count(job => job.number == number) + Int(spoiled.number == number)
      == (old self).jobs().count(job => job.number == number)
  }

  receipt = Receipt { ..spoiled, spoiled_copies: spoiled.spoiled_copies + 1 }
  if receipt.spoiled_copies >= max_spoiled_copies {
    @outcomes.push(receipt.outcome(:failed))
    return
  }

  prove Entry.receipt(receipt).job() == fresh
  @size += receipt.size()
  at = leading_blanks(@entries)
  @entries.insert(at, :receipt(receipt))
  prove @jobs() == receipts.inserted(behind, at, fresh)
  proof receipts.inserting_adds_one(behind, at, fresh)
}

// Cancels a receipt that has no copy under way.
fn Queue.cancel_waiting(edit self, at: Size) {
  proved require at < @entries.size and (at > 0 or @fed == 0)

  spec before = (old self).ledger()
  spec outcomes = before.outcomes + [before.jobs[at].outcome(:cancelled)]
  claim @ledger() == Ledger { ..before, jobs: before.jobs.without(at), outcomes }
  claim if at > 0 { @size > 0 and @first_row() == (old self).first_row() }

  :receipt(receipt) = @entries.remove(at) else panic("only a receipt can be cancelled")
  @size -= receipt.size()
  @outcomes.push(receipt.outcome(:cancelled))
  prove @jobs() == before.jobs.without(at)
  proof receipts.size_without(before.jobs, at)
  proof receipts.first_and_rest(before.jobs)
  proof if at > 0 { receipts.first_and_rest(@jobs()) }
}

// Puts what's left of a copy that was broken off ahead of everything: its begun row, and a gap.
fn Queue.leave_gap(edit self, begun_row: Queued?) {
  proved require @fed == 0

  spec jobs = loose_jobs(begun_row) + [receipts.gap()] + (old self).jobs()
  claim @ledger() == Ledger { ..(old self).ledger(), jobs } and @size > 0
  claim if begun_row is some(row) { @first_row() == row.dots }

  @entries.push_front(:blank(gap_rows))
  @size += gap_rows
  prove @jobs() == [receipts.gap()] + (old self).jobs()
  if begun_row is some(row) {
    @entries.push_front(:loose(row))
    @size += 1
  }

  prove @jobs() == jobs
  proof receipts.first_and_rest(@jobs())
}

fn leading_blanks(entries: Deque<Entry>) -> Size {
  claim result == receipts.leading_blanks(entries.items().map(entry => entry.job()))

  var count = 0
  while entries.get(count) is some(:blank(_)) { count += 1 }
  count
}

pub fn Queue.abandon(edit self, is_row_begun: Bool) {
  require not is_row_begun or @size > 0
  claim @ledger() == (old self).ledger().abandoned(is_row_begun)
  claim @rows() == (old self).rows()[..Int(is_row_begun)]

  for at, entry in @entries {
    invariant @outcomes == old @outcomes + receipts.cancellations(@jobs()[..at])

    if entry is :receipt(receipt) { @outcomes.push(receipt.outcome(:cancelled)) }
  }

  proof receipts.cancels_each_once(@jobs())
  proof if is_row_begun { receipts.first_and_rest(@jobs()) }
  @entries = if is_row_begun { Deque.of([Entry.loose(@entries[0].row(@fed))]) } else { Deque() }
  @fed = 0
  @size = Int(is_row_begun)
}

pub fn Queue.collect_outcomes(edit self) -> List<Outcome> {
  claim result == (old self).ledger().outcomes
    and @ledger() == (old self).ledger().with_outcomes_collected()

  @collected = proof_only(@collected + @outcomes)
  replace(edit @outcomes, [])
}
