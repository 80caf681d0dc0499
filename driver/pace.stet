// Chooses when the motor steps.
//
// The motor's speeds are numbered as gears. It can start in gear 0 and stop from it, and can change
// by one gear in each row. Heating is never cut short to keep up: a row that takes longer than was
// planned delays its step, and the motor then speeds up again from the speed that it really had.
// So it does after a step that the board made late. Where the clock leaves a step's time in doubt,
// the motor is taken to have been as slow as it may have been, and the step as recent.
import ../profile { Micros, Motor, Positive }

// The motor's kinetic energy, as the square of its rows per second, times `ramp_rows` to keep it
// whole. At a steady acceleration, each row adds the same to it.
type Energy = Int

pub type Pace {
  motor: Motor,
  clock_tick: Positive,
  // The time between steps in each gear.
  periods: List<Micros>,
  // The gear of the last row, or none if that was slower than gear 0.
  last_gear: Size? = none,
  // The gear of the row that's being printed.
  gear: Size = 0,
  has_begun: Bool = false,
  // Whether the motor has stepped since it was last stopped.
  pub readonly is_running: Bool = false,
  // The last step was made somewhere between these two true times.
  asked_at: Micros = 0,
  stepped_at: Micros = 0,
  // The most that the ramp allows for the next step, from each of the steps before it.
  energy_limit: Energy,
}

pub fn Pace.new(motor: Motor, clock_tick: Positive) -> Pace {
  periods = List.filled_by(motor.ramp_rows + 1, gear => {
    period_at(motor, start_energy(motor) + row_gain(motor) * gear)
  })

  Pace { motor, clock_tick, periods, energy_limit: start_energy(motor) }
}

fn start_energy(motor: Motor) -> Energy { motor.start_speed * motor.start_speed * motor.ramp_rows }

fn row_gain(motor: Motor) -> Energy {
  motor.top_speed * motor.top_speed - motor.start_speed * motor.start_speed
}

// Rounded down.
fn energy_at(motor: Motor, period: Micros) -> Energy {
  1_000_000_000_000 * motor.ramp_rows / (period * period)
}

// The shortest whole period that takes no more than this energy.
fn period_at(motor: Motor, energy: Energy) -> Micros {
  square = (1_000_000_000_000 * motor.ramp_rows).ceil_div(energy)
  root = square.isqrt()
  root + Int(root * root < square)
}

// Chooses the highest gear for the first of `rows` rows from which the motor can still slow down
// for each of the others, and stop after the last. `row_time` says how long each takes to heat.
// It's asked once for each row, in order, so it can read them with a cursor.
pub fn Pace.plan(edit self, rows: Size, row_time: fn(Size) -> Int) {
  require rows > 0

  reachable = if @last_gear is some(last) { last + 1 } else { 0 }
  var gear = min(reachable, min(@periods.size, rows) - 1), ahead = 0
  while ahead < gear {
    time = row_time(ahead)
    while ahead < gear and time > @periods[gear - ahead] { gear -= 1 }
    ahead += 1
  }

  // The work can grow without warning, as when the battery weakens. The times are the longest that
  // a row can take, so it may still be ready for a gentle change of gear.
  @gear = max(gear, @lowest_gear())
}

// Slows down as fast as the motor can, in place of `plan`.
pub fn Pace.brake(edit self) { @gear = @lowest_gear() }

fn Pace.lowest_gear(self) -> Size {
  if @last_gear is some(last) and last > 0 { last - 1 } else { 0 }
}

// The true time is somewhere from the clock's reading to this.
fn Pace.latest_time(self, reading: Micros) -> Micros { reading + @clock_tick - 1 }

// Something else may have stepped the motor just before the very first row.
pub fn Pace.begin_row(edit self, now: Micros) {
  if not @has_begun { @stepped_at = @latest_time(now) }
  @has_begun = true
}

pub fn Pace.step_due(self) -> Micros {
  @stepped_at + max(@periods[@gear], period_at(@motor, @energy_limit))
}

// What the motor can reach in one more row, if its last two steps were at most this far apart.
fn Pace.energy_limit_after(self, interval: Micros) -> Energy {
  // Below half its starting speed, it's as good as stopped.
  if not @is_running or interval > 2 * @periods[0] { return start_energy(@motor) }

  // Periods are rounded up. Without that microsecond back, a punctual board would lag the ramp. It
  // can't lift the motor past the last limit, or it would add up over a run of steps.
  had = min(energy_at(@motor, interval - 1), @energy_limit)
  max(had + row_gain(@motor), start_energy(@motor))
}

// A row loses gears if it wasn't ready when its step was due. That's not judged by `now`, since a
// real timer always wakes a little late, and the motor would never leave gear 0.
pub fn Pace.record_step(edit self, ready_at: Micros, asked_at: Micros, now: Micros) {
  var gears_kept = if @is_running { @gear + 1 } else { 0 }
  while gears_kept > 0 and ready_at - @stepped_at > @periods[gears_kept - 1] { gears_kept -= 1 }
  @last_gear = if gears_kept > 0 { gears_kept - 1 } else { none }
  @stepped_at = @latest_time(now)
  @energy_limit = @energy_limit_after(@stepped_at - @asked_at)
  @is_running = true
  @asked_at = asked_at
}

pub fn Pace.stop(edit self) {
  @last_gear = none
  @gear = 0
  @is_running = false
  @energy_limit = start_energy(@motor)
}
