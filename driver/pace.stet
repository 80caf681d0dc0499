// Chooses when the motor steps.
//
// The motor's speeds are numbered as gears. It can start in gear 0 and stop from it, and can change
// by one gear in each row. Heating is never cut short to keep up: a row that takes longer than was
// planned delays its step, and the motor then speeds up again from the speed that it really had.
// So it does after a step that the board made late. Where the clock leaves a step's time in doubt,
// the motor is taken to have been as slow as it may have been, and the step as recent.
import ../profile { Micros, Motor, Positive }

pub type Pace {
  motor: Motor,
  clock_tick: Positive,
  // The time between steps in each gear.
  periods: List<Micros>,
  // The gear of the last row, or none if that was slower than gear 0.
  last_gear: Size? = none,
  // The gear of the row that's being printed.
  gear: Size = 0,
  has_begun: Bool = false,
  // Whether the motor has stepped since it was last stopped.
  pub readonly is_running: Bool = false,
  // The last step was made somewhere between these two true times.
  asked_at: Micros = 0,
  stepped_at: Micros = 0,
  // The most time that can have passed between the last two steps, if the motor ran through both.
  interval: Micros? = none,
}

pub fn Pace.new(motor: Motor, clock_tick: Positive) -> Pace {
  // At a steady acceleration, each row adds the same to the square of the speed.
  start = motor.start_speed * motor.start_speed
  periods = List.filled_by(motor.ramp_rows + 1, gear => {
    period_at(start * motor.ramp_rows + ramp_gain(motor) * gear, motor.ramp_rows)
  })

  Pace { motor, clock_tick, periods }
}

// What the whole ramp adds to the square of the speed.
fn ramp_gain(motor: Motor) -> Int {
  motor.top_speed * motor.top_speed - motor.start_speed * motor.start_speed
}

// The shortest whole period for a speed whose square is numerator / denominator.
fn period_at(numerator: i128, denominator: i128) -> Micros {
  square = Int((1_000_000_000_000 * denominator + numerator - 1) / numerator)
  root = square.isqrt()
  root + Int(root * root < square)
}

// Chooses the highest gear for the first of `rows` rows from which the motor can still slow down
// for each of the others, and stop after the last. `row_time` says how long each takes to heat.
// It's asked once for each row, in order, so it can read them with a cursor.
pub fn Pace.plan(edit self, rows: Size, row_time: fn(Size) -> Int) {
  require rows > 0

  reachable = if @last_gear is some(last) { last + 1 } else { 0 }
  var gear = min(reachable, min(@periods.size, rows) - 1), ahead = 0
  while ahead < gear {
    time = row_time(ahead)
    while ahead < gear and time > @periods[gear - ahead] { gear -= 1 }
    ahead += 1
  }

  // The work can grow without warning, as when the battery weakens. The times are the longest that
  // a row can take, so it may still be ready for a gentle change of gear.
  @gear = max(gear, @lowest_gear())
}

// Slows down as fast as the motor can, in place of `plan`.
pub fn Pace.brake(edit self) { @gear = @lowest_gear() }

fn Pace.lowest_gear(self) -> Size {
  if @last_gear is some(last) and last > 0 { last - 1 } else { 0 }
}

// The latest that the true time can be when the clock has this reading. The earliest is the
// reading.
fn Pace.latest_time(self, reading: Micros) -> Micros { reading + @clock_tick - 1 }

// Something else may have stepped the motor just before the very first row.
pub fn Pace.begin_row(edit self, now: Micros) {
  if not @has_begun { @stepped_at = @latest_time(now) }
  @has_begun = true
}

pub fn Pace.step_due(self) -> Micros { @stepped_at + max(@periods[@gear], @shortest_period()) }

// The shortest period that the motor can reach in one row, from the speed that it really had.
fn Pace.shortest_period(self) -> Micros {
  slowest = @periods[0]
  interval = @interval else return slowest

  // Below half its starting speed, it's as good as stopped.
  if interval > 2 * slowest { return slowest }

  // Periods are rounded up. Without that microsecond back, a punctual board would lag the ramp.
  square = i128(interval - 1) * (interval - 1)
  rows = i128(@motor.ramp_rows)
  min(period_at(1_000_000_000_000 * rows + square * ramp_gain(@motor), square * rows), slowest)
}

// A row loses gears if it wasn't ready when its step was due. That's not judged by `now`, since a
// real timer always wakes a little late, and the motor would never leave gear 0.
pub fn Pace.record_step(edit self, ready_at: Micros, asked_at: Micros, now: Micros) {
  var gears_kept = if @is_running { @gear + 1 } else { 0 }
  while gears_kept > 0 and ready_at - @stepped_at > @periods[gears_kept - 1] { gears_kept -= 1 }
  @last_gear = if gears_kept > 0 { gears_kept - 1 } else { none }
  @stepped_at = @latest_time(now)
  @interval = if @is_running { @stepped_at - @asked_at } else { none }
  @is_running = true
  @asked_at = asked_at
}

pub fn Pace.stop(edit self) {
  @last_gear = none
  @gear = 0
  @is_running = false
  @interval = none
}
