// Defines how each call changes the queue and the outcomes, for claims. It also proves that those
// rules lose no receipt, and report none printed that wasn't.
import ../row { Row }
import ./queue { Ending, Outcome, Queue }

// A receipt, or with the number 0, rows that belong to no copy. A blank is a feed or a gap.
pub spec data Job {
  number: Size,
  rows: List<Row>,
  heading: List<Row>,
  spoiled: Size,
  is_blank: Bool = false,
}

pub spec data Ledger {
  jobs: List<Job>,
  // How many of the first job's rows the paper has moved past.
  fed: Int,
  last_number: Int,
  outcomes: List<Outcome>,
  collected: List<Outcome>,
  // Every row that the paper has moved past.
  paper: List<Row>,
}

pub spec fn loose(rows: [Row]) -> Job { Job { number: 0, rows, heading: [], spoiled: 0 } }

pub spec fn white(rows: Int) -> [Row] { range_list(0, rows).map(_ => Row.white()) }

pub spec fn blank(rows: Int) -> Job { Job { ..loose(white(rows)), is_blank: true } }

pub spec fn gap() -> Job { blank(24) }

// The rows of the copy that's to be printed.
pub spec fn Job.whole(self) -> [Row] {
  if @spoiled > 0 { @heading + @rows } else { @rows }
}

pub spec fn Job.outcome(self, ending: Ending) -> Outcome {
  Outcome { number: @number, ending, spoiled_copies: @spoiled }
}

pub spec fn rows_of(jobs: [Job]) -> [Row] { jobs.flat_map(job => job.whole()) }

pub spec fn leading_blanks(jobs: [Job]) -> Int {
  jobs.find_where(job => not job.is_blank) else jobs.size
}

pub spec fn inserted(jobs: [Job], at: Int, job: Job) -> [Job] { jobs[..at] + [job] + jobs[at..] }

pub spec fn cancellations(jobs: [Job]) -> [Outcome] {
  jobs.filter(job => job.number > 0).map(job => job.outcome(:cancelled))
}

pub spec fn Ledger.has(self, number: Int) -> Bool {
  number > 0 and @jobs.any(job => job.number == number)
}

pub spec fn Ledger.is_under_way(self, is_row_begun: Bool) -> Bool {
  @jobs.size > 0 and @jobs[0].number > 0 and (is_row_begun or @fed > 0)
}

// Where the jobs that haven't begun start.
pub spec fn Ledger.first_waiting(self, is_row_begun: Bool) -> Int {
  Int(@jobs.size > 0 and (is_row_begun or @fed > 0))
}

// The rows that are left of a job that has begun.
pub spec fn Ledger.rows_to_finish(self, is_row_begun: Bool) -> Int {
  if @first_waiting(is_row_begun) > 0 { @jobs[0].whole().size - @fed } else { 0 }
}

// The row that has begun, if one has, as a job of its own.
pub spec fn Ledger.begun(self, is_row_begun: Bool) -> [Job] {
  if is_row_begun and @jobs.first()?.whole().get(@fed) is some(row) { [loose([row])] } else { [] }
}

pub spec fn Ledger.pushed(self, row: Row) -> Ledger {
  Ledger { ..self, jobs: @jobs + [loose([row])] }
}

pub spec fn Ledger.submitted(self, rows: [Row], heading: [Row]) -> Ledger {
  number = Size.of(@last_number + 1) else return self
  Ledger { ..self, jobs: @jobs + [Job { number, rows, heading, spoiled: 0 }], last_number: number }
}

pub spec fn Ledger.with_feed(self, rows: Int, is_row_begun: Bool) -> Ledger {
  Ledger { ..self, jobs: inserted(@jobs, @first_waiting(is_row_begun), blank(rows)) }
}

// The paper has moved past the first row.
pub spec fn Ledger.stepped(self) -> Ledger {
  opaque

  job = @jobs.first() else return self
  row = job.whole().get(@fed) else return self
  paper = @paper + [row]
  if @fed + 1 < job.whole().size { return Ledger { ..self, fed: @fed + 1, paper } }
  outcomes = if job.number > 0 { @outcomes + [job.outcome(:printed)] } else { @outcomes }
  Ledger { ..self, jobs: @jobs[1..], fed: 0, outcomes, paper }
}

pub spec fn Ledger.spoiled(self, is_row_begun: Bool) -> Ledger {
  opaque

  if not @is_under_way(is_row_begun) { return self }
  job = @jobs[0]
  left = @begun(is_row_begun) + [gap()]
  if job.spoiled < 2 {
    fresh = Job { ..job, spoiled: job.spoiled + 1 }
    Ledger { ..self, jobs: left + inserted(@jobs[1..], leading_blanks(@jobs[1..]), fresh), fed: 0 }
  } else {
    failure = Outcome { number: job.number, ending: :failed, spoiled_copies: 3 }
    Ledger { ..self, jobs: left + @jobs[1..], fed: 0, outcomes: @outcomes + [failure] }
  }
}

pub spec fn Ledger.cancelled(self, number: Int, is_row_begun: Bool) -> Ledger {
  opaque

  at = @jobs.find_where(job => number > 0 and job.number == number) else return self
  outcomes = @outcomes + [@jobs[at].outcome(:cancelled)]
  if at == 0 and @is_under_way(is_row_begun) {
    Ledger { ..self, jobs: @begun(is_row_begun) + [gap()] + @jobs[1..], fed: 0, outcomes }
  } else {
    Ledger { ..self, jobs: @jobs.without(at), outcomes }
  }
}

pub spec fn Ledger.abandoned(self, is_row_begun: Bool) -> Ledger {
  Ledger { ..self, jobs: @begun(is_row_begun), fed: 0, outcomes: @outcomes + cancellations(@jobs) }
}

pub spec fn Ledger.with_outcomes_collected(self) -> Ledger {
  Ledger { ..self, outcomes: [], collected: @collected + @outcomes }
}

// Each receipt that was submitted is either in the queue, once, or has ended, once.
pub spec fn Ledger.counts_each_once(self) -> Bool {
  every number: Size {
    number == 0
      or @jobs.count(job => job.number == number) + @times_ended(number)
        == Int(number <= @last_number)
  }
}

// What has been fed of the first job is the end of the paper, with nothing between its rows.
pub spec fn Ledger.is_unbroken(self) -> Bool {
  @fed == 0
    or (@jobs.size > 0
      and 0 < @fed < @jobs[0].whole().size
      and ends_with(@paper, @jobs[0].whole()[..@fed]))
}

// No receipt or loose row that's waiting is ahead of a feed, so none can begin before it.
pub spec fn Ledger.has_blanks_first(self, is_row_begun: Bool) -> Bool {
  opaque

  every at in @first_waiting(is_row_begun)..@jobs.size {
    every later in at..@jobs.size {
      if @jobs[later].is_blank { @jobs[at].is_blank }
    }
  }
}

pub spec fn ends_with(paper: [Row], rows: [Row]) -> Bool {
  rows.size <= paper.size and paper[paper.size - rows.size..] == rows
}

spec fn Ledger.times_ended(self, number: Int) -> Int {
  (@collected + @outcomes).count(outcome => outcome.number == number)
}

spec fn Ledger.printed(self) -> [Outcome] {
  @outcomes.filter(outcome => outcome.ending is :printed)
}

spec fn Ledger.others(self, number: Int) -> [Job] { @jobs.filter(job => job.number != number) }

// No receipt ends twice, and they've all ended once no rows are left.
pub proof fn each_ends_once(queue: Queue, number: Size) {
  require 1 <= number <= queue.ledger().last_number
  claim queue.ledger().times_ended(number) <= 1
  claim if queue.size == 0 { queue.ledger().times_ended(number) == 1 }

  if queue.ledger().jobs.size > 0 { first_and_rest(queue.ledger().jobs) }
}

// A step reports a receipt printed exactly when it's past the last row of its copy, and the paper
// then ends with that whole copy.
pub proof fn is_printed_when_whole(queue: Queue) {
  require queue.size > 0

  spec before = queue.ledger()
  spec after = before.stepped()
  spec job = before.jobs[0]
  claim if job.number > 0 and before.fed + 1 == job.whole().size {
    after.outcomes == before.outcomes + [job.outcome(:printed)]
      and ends_with(after.paper, job.whole())
  } else {
    after.outcomes == before.outcomes
  }
}

// Spoiling, cancelling and abandoning never report one printed.
pub proof fn only_a_step_prints(ledger: Ledger, number: Int, is_row_begun: Bool) {
  claim ledger.spoiled(is_row_begun).printed() == ledger.printed()
  claim ledger.cancelled(number, is_row_begun).printed() == ledger.printed()
  claim ledger.abandoned(is_row_begun).printed() == ledger.printed()
}

// Everything else stays in the queue, once and in order, behind any begun row and gap.
pub proof fn spoiling_spares_the_rest(ledger: Ledger, is_row_begun: Bool) {
  require ledger.is_under_way(is_row_begun)

  spec number = ledger.jobs[0].number
  claim ledger.spoiled(is_row_begun).others(number)
    == ledger.begun(is_row_begun) + [gap()] + ledger.others(number)
}

// The same for cancelling, which doesn't lose its place in anything else that's under way.
pub proof fn cancelling_spares_the_rest(ledger: Ledger, number: Int, is_row_begun: Bool) {
  spec after = ledger.cancelled(number, is_row_begun)
  claim if ledger.is_under_way(is_row_begun) and ledger.jobs[0].number == number {
    after.others(number) == ledger.begun(is_row_begun) + [gap()] + ledger.others(number)
  } else {
    after.others(number) == ledger.others(number) and after.fed == ledger.fed
  }
}

// A fresh copy doesn't overtake a feed.
pub proof fn spoiling_keeps_blanks_first(ledger: Ledger, is_row_begun: Bool) {
  require ledger.has_blanks_first(is_row_begun)
  claim ledger.spoiled(is_row_begun).has_blanks_first(is_row_begun)
}

// Nor does anything else, as the paper moves past the row that has begun.
pub proof fn stepping_keeps_blanks_first(queue: Queue) {
  require queue.size > 0, queue.ledger().has_blanks_first(is_row_begun: true)
  claim queue.ledger().stepped().has_blanks_first(is_row_begun: false)
}

// The rest are steps for the queue's proofs.
pub proof fn first_and_rest(jobs: [Job]) {
  require jobs.size > 0
  claim rows_of(jobs) == jobs[0].whole() + rows_of(jobs[1..])
}

pub proof fn cancels_each_once(jobs: [Job]) {
  claim every number: Size {
    number == 0
      or cancellations(jobs).count(outcome => outcome.number == number)
        == jobs.count(job => job.number == number)
  }
}

pub proof fn size_without(jobs: [Job], at: Int) {
  require 0 <= at < jobs.size
  claim rows_of(jobs.without(at)).size == rows_of(jobs).size - jobs[at].whole().size
}

pub proof fn inserting_adds_one(jobs: [Job], at: Int, added: Job) {
  require 0 <= at <= jobs.size
  claim rows_of(inserted(jobs, at, added)).size == rows_of(jobs).size + added.whole().size
  claim every number: Size {
    inserted(jobs, at, added).count(job => job.number == number)
      == jobs.count(job => job.number == number) + Int(added.number == number)
  }
}
