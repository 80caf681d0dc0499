// Chooses when the motor steps. Each step waits for the slower of two speeds.
//
// The gear is the plan. The motor can start in gear 0 and stop from it, and can change by one gear
// in each row, so a gear also says how far ahead to look for a reason to slow down. Heating is
// never cut short to keep up: a row that takes longer than was planned delays its step, and loses
// gears.
//
// The energy limit keeps the motor from stalling, by following the times that its steps really had.
// Where the clock leaves one in doubt, the motor is taken to have been as slow as it may have been,
// and the step as recent.
//
// Neither can do the other's job. The limit knows nothing of the rows ahead. And a real board is a
// little late at every step, so if that cost a whole gear, the motor would never leave gear 0.
import ../profile { Micros, Motor, Positive }

// The motor's kinetic energy, as the square of its rows per second, times `ramp_rows` to keep it
// whole. At a steady acceleration, each row adds the same to it.
type Energy = Int

pub type Pace {
  motor: Motor,
  clock_tick: Positive,
  // The time between steps in each gear.
  periods: List<Micros>,
  // The gear of the last row, or none if that was slower than gear 0.
  last_gear: Size? = none,
  // The gear of the row that's being printed.
  gear: Size = 0,
  // The most that the ramp allows for the next step, from each of the steps before it.
  energy_limit: Energy,
  // Whether the motor has stepped since it was last stopped.
  pub readonly is_paper_moving: Bool = false,
  // The last step was made somewhere between these two true times.
  asked_at: Micros = 0,
  stepped_at: Micros = 0,
  // This is false until the very first row begins, and `stepped_at` means nothing until then.
  has_seen_clock: Bool = false,
}

pub fn Pace.new(motor: Motor, clock_tick: Positive) -> Pace {
  periods = List.filled_by(motor.ramp_rows + 1, gear => {
    period_at(motor, start_energy(motor) + row_gain(motor) * gear)
  })

  Pace { motor, clock_tick, periods, energy_limit: start_energy(motor) }
}

fn start_energy(motor: Motor) -> Energy { motor.start_speed * motor.start_speed * motor.ramp_rows }

fn row_gain(motor: Motor) -> Energy {
  motor.top_speed * motor.top_speed - motor.start_speed * motor.start_speed
}

// Rounded down.
fn energy_at(motor: Motor, period: Micros) -> Energy {
  1_000_000_000_000 * motor.ramp_rows / (period * period)
}

// The shortest whole period that takes no more than this energy.
fn period_at(motor: Motor, energy: Energy) -> Micros {
  square = (1_000_000_000_000 * motor.ramp_rows).ceil_div(energy)
  root = square.isqrt()
  root + Int(root * root < square)
}

// Chooses the highest gear for the first of `rows` rows from which the motor can still slow down
// for each of the others, and stop after the last. `row_time` says how long each takes to heat.
// It's asked once for each row, in order, so it can read them with a cursor.
pub fn Pace.plan(edit self, rows: Size, row_time: fn(Size) -> Int) {
  require rows > 0

  reachable = if @last_gear is some(last) { last + 1 } else { 0 }
  var gear = min(reachable, min(@periods.size, rows) - 1), ahead = 0
  while ahead < gear {
    time = row_time(ahead)
    while ahead < gear and time > @periods[gear - ahead] { gear -= 1 }
    ahead += 1
  }

  // The work can grow without warning, as when the battery weakens. The times are the longest that
  // a row can take, so it may still be ready for a gentle change of gear.
  @gear = max(gear, @lowest_gear())
}

// Slows down as fast as the motor can, in place of `plan`.
pub fn Pace.brake(edit self) { @gear = @lowest_gear() }

fn Pace.lowest_gear(self) -> Size {
  if @last_gear is some(last) and last > 0 { last - 1 } else { 0 }
}

// The true time is somewhere from the clock's reading to this.
fn Pace.latest_time(self, reading: Micros) -> Micros { reading + @clock_tick - 1 }

// Something else may have stepped the motor just before the very first row.
pub fn Pace.begin_row(edit self, now: Micros) {
  if not @has_seen_clock { @stepped_at = @latest_time(now) }
  @has_seen_clock = true
}

pub fn Pace.step_due(self) -> Micros {
  @stepped_at + max(@periods[@gear], period_at(@motor, @energy_limit))
}

// What the motor can reach in one more row, if its last two steps were at most this far apart.
fn Pace.energy_limit_after(self, interval: Micros) -> Energy {
  // Below half its starting speed, it's as good as stopped.
  if not @is_paper_moving or interval > 2 * @periods[0] { return start_energy(@motor) }

  // Periods are rounded up. Without that microsecond back, a punctual board would lag the ramp. It
  // can't lift the motor past the last limit, or it would add up over a run of steps.
  had = min(energy_at(@motor, interval - 1), @energy_limit)
  max(had + row_gain(@motor), start_energy(@motor))
}

// The highest gear, up to the planned one, that leaves time for a row that took this long.
fn Pace.gear_achieved(self, row_time: Int) -> Size? {
  if not @is_paper_moving { return none }
  for gear in reverse 0..=@gear {
    if row_time <= @periods[gear] { return gear }
  }

  none
}

// The times are the clock's readings when the row's heating ended, just before the step and just
// after it. The gear goes by the first, so a timer that wakes late doesn't lower it.
pub fn Pace.record_step(edit self, ready_at: Micros, asked_at: Micros, now: Micros) {
  stepped_at = @latest_time(now)
  gear = @gear_achieved(ready_at - @stepped_at)
  energy_limit = @energy_limit_after(stepped_at - @asked_at)

  // Those were worked out from the step before, which this one now replaces.
  (@asked_at, @stepped_at) = (asked_at, stepped_at)
  (@last_gear, @energy_limit) = (gear, energy_limit)
  @is_paper_moving = true
}

pub fn Pace.stop(edit self) {
  @last_gear = none
  @gear = 0
  @is_paper_moving = false
  @energy_limit = start_energy(@motor)
}
