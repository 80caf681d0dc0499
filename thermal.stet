// A driver for a handheld receipt printer's thermal head and paper motor.
//
// Submit receipts or push loose rows to a Printer, and call `print` with a provider of `Mechanism`.
// Between calls the heaters are always off, and after a pause the next call carries on from where
// it stopped, unless a receipt's copy was spoiled.

pub module

import ./driver/bursts { Work }
import ./driver/pace { Pace }
import ./driver/power
import ./driver/queue { Queue }
import ./driver/receipts { Ledger }
import ./driver/shares { Owed, Pulse }
import ./driver/timing { Start }
import ./driver/warmth { History }
import ./mechanism { Alarm, Mechanism }
import ./profile { Micros, Millivolts, WorkingCelsius }
import ./row { Dot, DotCount, dots_per_row }

pub type Row = row.Row
pub type Profile = profile.Profile
pub type Outcome = queue.Outcome
pub type Ending = queue.Ending
pub type EmptyReceipt = queue.EmptyReceipt
pub type FeedOutOfRange = queue.FeedOutOfRange

pub type Pause =
  | lid_open
  | paper_missing
  | motor_fault
  | overheated
  // The battery can't supply even one dot.
  | battery_low
  // The head reads below -40 °C, as it does when its thermistor has come loose.
  | too_cold

pub type Status = printing | finished | paused(Pause)

// The paper slows down this many degrees before the head overheats, so that it can stop cleanly.
const braking_degrees = 3

// What one burst did to the paper, and what its dots' full times were worked out from.
data Heated { dots: Row, micros: Micros, battery: Millivolts, start: ProofOnly<Start> }

// Keep one for each head. A copy would heat the same dots again, and a new one wouldn't know of a
// half-printed row or a rest.
pub unique type Printer {
  profile: Profile,
  // The first row stays here until the paper has moved past it.
  queue: Queue = Queue.new(),
  // Whether the first row has begun. If so, `began` says when, and `work` has what it's still owed.
  is_row_begun: Bool = false,
  began: Micros = 0,
  work: Work = Work.new(),
  // The rows that the paper has moved past.
  history: History = History.new(),
  // Whether the head has overheated, and hasn't yet been found cool enough to carry on.
  is_resting: Bool = false,
  pace: Pace,
}
  // The paper never moves on while heat is owed, and heat is only owed to the first row's dots.
  claim @is_row_begun or @work.is_done()
  claim if @is_row_begun { @queue.size > 0 }
  claim every dot in 0..dots_per_row {
    if @work.has(dot) { @first_row().has(dot) }
  }

  // No receipt or loose row can begin while a feed is waiting.
  claim @ledger().has_blanks_first(@is_row_begun)

  // Apart from printing, a caller can only change the queue, and not a row that has begun. So the
  // claims of one call of `advance` carry over to the next.
  claim every pub method except [advance, print] {
    identical(self, Printer { ..old self, queue: @queue })
      and (not @is_row_begun or @first_row() == (old self).first_row())
      and not Mechanism.heaters_on called
      and not Mechanism.step called
  }

  claim every pub method except [advance, print, abandon, spoil, cancel, feed] {
    (old @queue).rows().is_prefix_of(@queue.rows())
  }

// What a dot of the first row is owed between calls. `advance` proves that this is what it says,
// since it falls by just the shares that are given, until the paper moves.
spec fn Printer.owed(self, dot: Dot) -> Owed {
  if @is_row_begun { return @work.owed(dot) }
  if @first_row().has(dot) { shares.whole() } else { shares.nothing() }
}

spec fn Printer.ledger(self) -> Ledger { @queue.ledger() }

spec fn Printer.first_row(self) -> Row { @queue.first_row() }

// Whether nothing is queued, and the paper has been stopped.
spec fn Printer.is_idle(self) -> Bool { @queue.size == 0 and not @pace.is_paper_moving }

// What each burst so far in this call has given a dot.
spec fn pulses_given(dot: Dot) -> [Pulse] {
  heat_burst.calls.map(call => pulse_of(call.result, dot))
}

spec fn pulse_of(burst: Heated?, dot: Dot) -> Pulse {
  opaque

  if burst is some(heated) and heated.dots.has(dot) {
    Pulse { micros: heated.micros, full: timing.full_time(heated.start, heated.battery, dot) }
  } else {
    Pulse { micros: 0, full: 0 }
  }
}

// What the first row's full times are calculated from, apart from each burst's voltage. Each call
// begins or resumes a row, so that's the board's first answers in it. A row keeps its batch size.
spec fn Printer.row_start(self) -> Start {
  limit = power.dot_limit(@profile, first_battery())
  Start {
    profile: @profile,
    dots: @first_row(),
    batch_size: if @is_row_begun {
      @work.batch_size
    } else {
      bursts.even_share(@first_row().count(), limit)
    },
    history: @history,
    celsius: Mechanism.temperature.calls.first()?.result else 0,
    now: Mechanism.now.calls.first()?.result else 0,
  }
}

spec fn first_battery() -> Millivolts { Mechanism.battery.calls.first()?.result else 0 }

spec fn Printer.first_began(self) -> Micros {
  if @is_row_begun { @began } else { Mechanism.now.calls.first()?.result else 0 }
}

// Whether this call has found the head fit to print, in its only reading so far.
spec fn Printer.is_head_ready(self) -> Bool {
  Mechanism.temperature.calls.size == 1
    and last Mechanism.temperature returned celsius
    and -40 <= celsius < @profile.head.pause_celsius
    and (not @is_resting or celsius <= @profile.head.resume_celsius)
}

// Whether this call has measured the battery, and last found that it could supply a dot.
spec fn is_battery_ready(printer: Profile) -> Bool {
  last Mechanism.battery returned battery and power.can_supply(printer, battery, 1)
}

spec fn Printer.has_read_too_hot(self) -> Bool {
  any Mechanism.temperature() returned celsius { celsius >= @profile.head.pause_celsius }
}

spec fn has_spoiled() -> Bool { Queue.spoil returned true }

spec fn Printer.has_cooled(self) -> Bool {
  Printer.check_temperature called
    and Mechanism.temperature.calls.first()?.result is some(celsius)
    and -40 <= celsius <= @profile.head.resume_celsius
}

pub fn Printer.new(profile: Profile = Profile {}) -> Printer {
  claim result.profile == profile and result.queue.size == 0 and result.history == History.new()
  claim not result.is_row_begun and result.is_idle()
  claim result.ledger().last_number == 0 and result.ledger().outcomes.is_empty()

  Printer { profile, pace: Pace.new(profile.motor, profile.clock_tick_micros) }
}

// Adds a row to the end of the queue. The paper only goes as fast as it can stop within the rows
// that are queued, so keep more than the motor's `ramp_rows` of them there.
pub fn Printer.push(edit self, dots: Row) {
  claim @queue.rows() == (old @queue).rows() + [dots]
  claim @ledger() == (old self).ledger().pushed(dots)

  @queue.push(dots)
}

// Adds a receipt to the end of the queue, and returns its number. The heading is only printed on
// fresh copies, after one was spoiled.
pub fn Printer.submit(edit self, rows: [Row], heading: [Row] = []) -> Size fails EmptyReceipt {
  claim never uses Mechanism
  claim fails == rows.is_empty()
  claim @queue.rows() == (old @queue).rows() + rows
  claim if succeeds {
    result == (old self).ledger().last_number + 1
      and @ledger() == (old self).ledger().submitted(rows, heading)
  } else {
    identical(self, old self)
  }

  @queue.submit(rows, heading)
}

// Asks for 1 to 800 white rows, ahead of the receipts and loose rows that are waiting. A row that
// has begun, and a copy that's under way, are finished first.
pub fn Printer.feed(edit self, rows: Int) fails FeedOutOfRange {
  claim never uses Mechanism
  claim succeeds == (1 <= rows <= 800)

  spec ahead = (old self).ledger().rows_to_finish(old @is_row_begun)
  claim if succeeds {
    @ledger() == (old self).ledger().with_feed(rows, old @is_row_begun)
      and @queue.rows()
        == (old @queue).rows()[..ahead] + receipts.white(rows) + (old @queue).rows()[ahead..]
  } else {
    identical(self, old self)
  }

  @queue.feed(rows, @is_row_begun)
}

// Spoils the copy that's under way, as running out of paper does. A row that has begun is finished,
// and then come a gap and a fresh copy, unless the receipt has failed. Returns false, and changes
// nothing, if no copy is under way.
pub fn Printer.spoil(edit self) -> Bool {
  claim never uses Mechanism
  claim result == (old self).ledger().is_under_way(old @is_row_begun)
  claim @ledger() == (old self).ledger().spoiled(old @is_row_begun)
  claim result or identical(self, old self)

  proof receipts.spoiling_keeps_blanks_first(@ledger(), @is_row_begun)
  @queue.spoil(@is_row_begun)
}

// Cancels a receipt. If a copy of it is under way, a row that has begun is finished, and a gap
// follows. Returns false, and changes nothing, if the receipt has ended or the number is unknown.
// As after `abandon`, call `print` promptly if the paper is moving.
pub fn Printer.cancel(edit self, number: Int) -> Bool {
  claim never uses Mechanism
  claim result == (old self).ledger().has(number)
  claim @ledger() == (old self).ledger().cancelled(number, old @is_row_begun)
  claim result or identical(self, old self)

  @queue.cancel(number, @is_row_begun)
}

// Returns the outcomes that haven't been collected yet, in the order that their receipts ended.
pub fn Printer.collect_outcomes(edit self) -> List<Outcome> {
  claim never uses Mechanism
  claim result == (old self).ledger().outcomes
    and @ledger() == (old self).ledger().with_outcomes_collected()

  @queue.collect_outcomes()
}

// Cancels every receipt, and drops the rows that haven't begun. One that has is finished by the
// next `print`, so that nothing is printed over it. If the paper is moving, call that promptly, to
// release the motor.
pub fn Printer.abandon(edit self) {
  claim @queue.rows() == (old @queue).rows()[..Int(@is_row_begun)]
  claim @ledger() == (old self).ledger().abandoned(old @is_row_begun)

  @queue.abandon(@is_row_begun)
}

// The rows that the paper hasn't moved past yet.
pub fn Printer.rows_left(self) -> Size { @queue.size }

// Prints until the queue is empty or something makes it pause. It never returns `:printing`.
pub fn Printer.print(edit self) -> Status uses Mechanism {
  claim never uses Mechanism except [Printer.advance]
  claim result is not :printing

  // It changes nothing before, between or after those calls.
  claim before Printer.advance(printer) { is_as_advance_left_it(printer, old self) }
  claim last Printer.advance(left) returned status and identical(self, left) and result == status

  loop {
    status = @advance()
    if status is not :printing { return status }
  }
}

spec fn is_as_advance_left_it(printer: Printer, at_first: Printer) -> Bool {
  if Printer.advance called {
    last Printer.advance(left) returned :printing and identical(printer, left)
  } else {
    identical(printer, at_first)
  }
}

// Prints one row, for an application that has other work to do between rows. The motor is released
// unless this returns `:printing`.
pub fn Printer.advance(edit self) -> Status uses Mechanism {
  // All heating keeps `heat_burst`'s rules, for this printer's battery.
  claim never uses Mechanism.heaters_on except [heat_burst]
  claim @profile == old @profile
  claim before heat_burst(printer, start, _, _) {
    printer == old @profile and start == (old self).row_start()
  }

  // Only the first row's black dots are heated.
  claim before Mechanism.latch(dots) {
    every dot in 0..dots_per_row {
      if dots.has(dot) { old @queue.size > 0 and (old self).first_row().has(dot) }
    }
  }

  // The paper is only stepped once each black dot's shares make one whole, and no more.
  claim before Mechanism.step() {
    old @queue.size > 0 and every dot in 0..dots_per_row {
      (old self).owed(dot).less_all(pulses_given(dot)) == shares.nothing()
    }
  }

  // Until then, a pause loses no share, though a spoiled copy's row is dropped if it hasn't begun.
  // No heat spills over to the next row.
  claim before Mechanism.heaters_on() { Mechanism.step never called }
  claim if not Mechanism.step returned :moved and (@is_row_begun or not has_spoiled()) {
    every dot in 0..dots_per_row {
      @owed(dot) == (old self).owed(dot).less_all(pulses_given(dot))
    }
  }

  claim @is_row_begun or Mechanism.step returned :moved or Mechanism.heaters_on never called

  claim if Mechanism.step returned :moved {
    not @is_row_begun
  } else {
    @is_row_begun or not old @is_row_begun
  }

  claim if @is_row_begun {
    @work.batch_size == (old self).row_start().batch_size and @began == (old self).first_began()
  }

  // A row enters the history as the paper moves past it, so it never warms itself. Nothing else
  // changes that, even if the queue runs empty.
  claim if Mechanism.step returned :moved {
    @history == (old @history).followed_by((old self).first_row(), (old self).first_began())
  } else {
    @history == old @history
  }

  // Printing never stops without a look at the head after its last burst, and a head that's ever
  // found too hot has to rest. Only a printer that was idle reads no sensor.
  claim if not (old self).is_idle() and result is not :printing {
    Mechanism.temperature called
      and after Mechanism.heaters_off() returned _ { Mechanism.temperature called }
  }

  claim if @has_read_too_hot() { @is_resting }
  claim if (old self).is_idle() {
    Mechanism.temperature never called
      and Mechanism.battery never called
      and Mechanism.alarm never called
  }

  // Nothing else begins a rest, and just a cool reading before a row ends one.
  claim if not @has_read_too_hot() { @is_resting == (old @is_resting and not @has_cooled()) }

  // Nothing is heated or moved while the head is too hot or resting, and only then is that the
  // reason.
  claim before Mechanism.heaters_on() { (old self).is_head_ready() }
  claim before Mechanism.step() { (old self).is_head_ready() }
  claim if result is :paused(:overheated) { @is_resting }

  // The paper only moves if there was no alarm when the driver last looked, after all its waiting.
  claim before Mechanism.step() { last Mechanism.alarm returned none }
  claim before Mechanism.step() {
    after Mechanism.wait(_) returned _ { Mechanism.alarm called }
  }

  // It never moves on a battery that reads flat, or on a reading from before a pause.
  claim before Mechanism.step() { is_battery_ready(old @profile) }

  // Nothing hides an alarm. The driver looks for one after all its waiting and after it last
  // measures the battery, and any that it finds is the reason for the pause.
  claim after Mechanism.wait(_) returned _ { Mechanism.alarm called }
  claim after Mechanism.battery() returned _ { Mechanism.alarm called }
  claim (Mechanism.alarm returned some(:lid_open)) == (result is :paused(:lid_open))
  claim (Mechanism.alarm returned some(:paper_missing)) == (result is :paused(:paper_missing))
  claim (Mechanism.alarm returned some(:motor_fault) or Mechanism.step returned :faulted)
    == (result is :paused(:motor_fault))

  // A row leaves the queue exactly when the paper has moved past it, unless its copy is spoiled.
  claim Mechanism.step.calls.size <= 1
  claim if Mechanism.step returned :moved {
    @queue.rows() == (old @queue).rows()[1..]
  } else {
    has_spoiled() or @queue.rows() == (old @queue).rows()
  }

  // Only a pause for missing paper spoils a copy, and nothing else in this call ends a receipt but
  // a step.
  claim has_spoiled()
    == (result is :paused(:paper_missing) and (old self).ledger().is_under_way(@is_row_begun))
  claim if Mechanism.step returned :moved {
    @ledger() == (old self).ledger().stepped()
  } else if result is :paused(:paper_missing) {
    @ledger() == (old self).ledger().spoiled(@is_row_begun)
  } else {
    @ledger() == (old self).ledger()
  }

  // The status says what happened, and the motor is released unless there's more to do at once.
  claim (result is :finished) == @queue.rows().is_empty()
  claim (result is :paused(_)) == (old @queue.size > 0 and not Mechanism.step returned :moved)
  claim (Mechanism.release_motor called) == (result is not :printing)
  claim @pace.is_paper_moving == (result is :printing)
  claim before Mechanism.step() { Mechanism.release_motor never called }

  if @queue.size == 0 {
    // Cancelling or abandoning can empty the queue while the paper is moving.
    if @pace.is_paper_moving { @stop_motor_and_read_head() } else { @stop_motor() }
    return :finished
  }

  @print_row() catch reason {
    @stop_motor_and_read_head()
    if reason is :paper_missing { _ = @spoil() }
    return :paused(reason)
  }

  if @queue.size > 0 { return :printing }
  @stop_motor_and_read_head()
  :finished
}

// The head is at its hottest now. By the next call it may be back under its limit, without a rest.
fn Printer.stop_motor_and_read_head(edit self) {
  @stop_motor()
  if Mechanism.temperature() >= @profile.head.pause_celsius { @is_resting = true }
}

fn Printer.stop_motor(edit self) {
  Mechanism.release_motor()
  @pace.stop()
}

// Begins or resumes the first row, heats it, and moves the paper past it. Its `inline` steps save
// about 4% of the driver's instructions.
fn Printer.print_row(edit self) fails Pause {
  proved require @queue.size > 0

  // A pause keeps what the next call needs: the shares, the batch size and when the row began.
  claim if fails {
    every dot in 0..dots_per_row {
      @owed(dot) == (old self).owed(dot).less_all(pulses_given(dot))
    }
  }

  claim if @is_row_begun {
    @work.batch_size == (old self).row_start().batch_size and @began == (old self).first_began()
  }

  check_alarms()
  celsius = @check_temperature()

  // The motor needs the battery, even if the row needs no more heat.
  (battery, limit) = check_battery(@profile)
  if not @is_row_begun { @choose_speed(celsius, battery, limit) }

  (dots, now) = (@queue.first(), Mechanism.now())
  if not @is_row_begun { @begin_row(now, limit) }

  // A resumed row is graded again, since the rows above it have cooled meanwhile.
  if not @work.is_done() { @work.grade(@history.warmth(@profile.head, dots, now)) }

  spec start = Start {
    profile: @profile,
    dots,
    batch_size: @work.batch_size,
    history: @history,
    celsius,
    now,
  }

  // The claims go by the board's first readings in this call. It's quickest to match those with the
  // code's here, before the bursts add more.
  prove start == (old self).row_start() and @began == (old self).first_began()

  heat_row(@profile, proof_only(start), celsius, edit @work)
  @step_past(dots)
}

// Waits until the step is due, and moves the paper past the first row.
inline fn Printer.step_past(edit self, dots: Row) fails Pause {
  proved require @is_row_begun and @work.is_done()

  ready_at = Mechanism.now()
  asked_at = wait_until(@pace.step_due())
  if Mechanism.step() is :faulted { fail :motor_fault }
  @pace.record_step(ready_at, asked_at, Mechanism.now())
  @history.record(dots, @began)
  proof receipts.stepping_keeps_blanks_first(@queue)
  @queue.record_step()
  @is_row_begun = false
}

// This is only asked between rows and after a pause. One row adds little heat, and stopping in the
// middle of it would leave a pale line.
fn Printer.check_temperature(edit self) -> WorkingCelsius fails Pause {
  celsius = Mechanism.temperature()
  if celsius < -40 { fail :too_cold }
  if celsius >= @profile.head.pause_celsius { @is_resting = true }
  if celsius <= @profile.head.resume_celsius { @is_resting = false }
  if @is_resting { fail :overheated }
  celsius
}

fn Printer.choose_speed(edit self, celsius: WorkingCelsius, battery: Millivolts, limit: DotCount) {
  if celsius >= @profile.head.pause_celsius - braking_degrees {
    @pace.brake()
  } else {
    cold = power.cold_full_time(@profile, battery, celsius, limit)
    var cursor = @queue.cursor()
    @pace.plan(@queue.size, _ => {
      longest_row_time(@profile, @queue.next_count(edit cursor), limit, cold)
    })
  }
}

inline fn Printer.begin_row(edit self, now: Micros, limit: DotCount) {
  proved require not @is_row_begun and @queue.size > 0
  claim @is_row_begun and @began == now
  claim @work.batch_size == bursts.even_share(@first_row().count(), limit)

  // Each black dot is owed one whole heating, and each white dot nothing.
  claim every dot in 0..dots_per_row { @owed(dot) == (old self).owed(dot) }

  @began = now
  @pace.begin_row(now)
  @work.begin_row(@queue.first(), limit)
  @is_row_begun = true
}

// The time that a row takes if each of its dots has a cold dot's full time. Each batch is one
// burst, and each change of level within a batch adds another.
fn longest_row_time(printer: Profile, dots: DotCount, limit: DotCount, cold: Micros) -> Int {
  if dots == 0 { return 0 }
  gap = Int(printer.head.burst_gap_micros)
  dots.ceil_div(limit) * (cold + gap) + (warmth.levels - 1) * gap
}

// Heats bursts until no dot is owed anything. `start` is only for the claims.
inline fn heat_row(
  printer: Profile,
  start: ProofOnly<Start>,
  celsius: WorkingCelsius,
  edit work: Work,
) fails Pause {
  proved require start.describes(printer, celsius, work)
  claim every dot in 0..dots_per_row {
    work.owed(dot) == (old work).owed(dot).less_all(pulses_given(dot))
  }

  while not work.is_done() {
    invariant start.describes(printer, celsius, work)
    invariant Mechanism.battery never called or is_battery_ready(printer)
    invariant every dot in 0..dots_per_row {
      if work.has(dot) { (old work).has(dot) }
    }

    invariant every dot in 0..dots_per_row {
      work.owed(dot) == (old work).owed(dot).less_all(pulses_given(dot))
    }

    // A burst that fails adds an empty pulse.
    prove every dot in 0..dots_per_row {
      work.owed(dot) == (old work).owed(dot).less_all(pulses_given(dot) + [pulse_of(none, dot)])
    } by {
      shares.one_more_pulse((old work).owed(dot), pulses_given(dot), pulse_of(none, dot))
    }

    spec earlier = heat_burst.calls
    heated = heat_burst(printer, start, celsius, edit work)
    prove every dot in 0..dots_per_row {
      work.owed(dot) == (old work).owed(dot).less_all(pulses_given(dot))
    } by {
      pulses = earlier.map(call => pulse_of(call.result, dot))
      prove pulses_given(dot) == pulses + [pulse_of(heated, dot)]
      shares.one_more_pulse((old work).owed(dot), pulses, pulse_of(heated, dot))
    }
  }
}

// Heats the next burst, or as much of it as there's time for before an alarm. `start` is only
// for the claims.
fn heat_burst(
  printer: Profile,
  start: ProofOnly<Start>,
  celsius: WorkingCelsius,
  edit work: Work,
) -> Heated fails Pause {
  proved require start.describes(printer, celsius, work)
  claim start.describes(printer, celsius, work)

  // The battery, as it was measured for this burst, can supply the dots that are latched.
  claim before Mechanism.heaters_on() {
    last Mechanism.battery returned battery
      and last Mechanism.latch(dots) returned _
      and power.can_supply(printer, battery, dots.count())
  }

  // The heaters only go on if there was no alarm after the dots were latched.
  claim before Mechanism.heaters_on() { last Mechanism.alarm returned none }
  claim before Mechanism.latch(_) { Mechanism.alarm never called }

  // They stay on for one wait, which an alarm ends, and nothing else is done until they're off.
  claim after Mechanism.heaters_on() returned _ { Mechanism.heaters_off called }
  claim Mechanism.heaters_on.calls.size <= 1 and Mechanism.wait.calls.size <= 1
  claim before Mechanism.wait(_) {
    Mechanism.heaters_on called and Mechanism.heaters_off never called
  }

  claim before Mechanism.battery() { Mechanism.latch never called }
  claim before Mechanism.alarm() { Mechanism.heaters_on never called }
  claim never uses Mechanism except [
    Mechanism.battery,
    Mechanism.latch,
    Mechanism.alarm,
    Mechanism.heaters_on,
    Mechanism.wait,
    Mechanism.heaters_off,
  ]

  // `credit` panics if the board reports too long a wait, and that mustn't leave the heaters on.
  claim before Work.credit(_, _, _, _, _) { Mechanism.heaters_off called }

  // No dot is asked to take more heat than it's owed.
  claim before Mechanism.wait(micros) {
    last Mechanism.battery returned battery
      and last Mechanism.latch(dots) returned _
      and every dot in 0..dots_per_row {
        full = timing.full_time(start, battery, dot)
        if dots.has(dot) { micros <= (old work).owed(dot).micros_at(full) }
      }
  }

  // The result is the voltage, the dots that were latched, and the time that the heaters were on.
  claim if fails { Mechanism.heaters_on never called }
  claim if succeeds {
    last Mechanism.latch(dots) returned _
      and last Mechanism.wait(asked) returned waited
      and last Mechanism.battery returned battery
      and result.battery == battery
      and result.start == start
      and result.dots == dots
      and result.micros == match waited {
        :elapsed => asked
        :woken(micros) => micros
      }
  }

  // What a dot is owed falls by exactly that share of its full time.
  claim if succeeds {
    every dot in 0..dots_per_row {
      work.owed(dot) == (old work).owed(dot).less(pulse_of(result, dot))
    }
  } else {
    every dot in 0..dots_per_row { work.owed(dot) == (old work).owed(dot) }
  }

  // Only dots that are owed heat are latched.
  claim every dot in 0..dots_per_row {
    if work.has(dot) { (old work).has(dot) }
  }

  claim before Mechanism.latch(dots) {
    every dot in 0..dots_per_row {
      if dots.has(dot) { (old work).has(dot) }
    }
  }

  (battery, limit) = check_battery(printer)
  cold = power.cold_full_time(printer, battery, celsius, min(work.batch_size, limit))
  burst = work.next_burst(limit, printer.head, cold)
  Mechanism.latch(burst.dots)

  // Latching takes time, so the alarms are read after it.
  check_alarms()
  Mechanism.heaters_on()
  waited = Mechanism.wait(burst.micros)
  Mechanism.heaters_off()

  micros = if waited is :woken(sooner) { sooner } else { burst.micros }
  work.credit(burst, micros, printer.head, cold)
  Heated { dots: burst.dots, micros, battery, start }
}

// Returns the time. When this succeeds, the last thing that it did was to find no alarm.
fn wait_until(due: Micros) -> Micros fails Pause {
  loop {
    now = Mechanism.now()
    check_alarms()
    if now >= due { return now }
    _ = Mechanism.wait(due - now)
  }
}

// Returns the voltage, and the most dots that it can heat at once. An alarm outranks a flat
// battery, since the application may not hear of it otherwise, and missing paper has to spoil the
// copy.
fn check_battery(printer: Profile) -> (Millivolts, DotCount) fails Pause {
  battery = Mechanism.battery()
  limit = power.dot_limit(printer, battery)
  if limit > 0 { return (battery, limit) }
  check_alarms()
  fail :battery_low
}

fn check_alarms() fails Pause {
  if Mechanism.alarm() is some(alarm) { fail pause_for(alarm) }
}

table pause_for(alarm: Alarm) -> Pause {
  :lid_open      => :lid_open
  :paper_missing => :paper_missing
  :motor_fault   => :motor_fault
}
