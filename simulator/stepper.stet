// The simulator's paper motor. It has its own sums for the ramp, since it checks the driver's.
import ../profile { Micros, Motor }

// The time between two steps, and the square of the speed that the motor had in it, at most.
data Motion { interval: Micros, speed_squared: F64 }

pub type Stepper {
  motor: Motor,
  is_jammed: Bool = false,
  // The time of the last step, even one that jammed, unless the motor has been released since.
  stepped_at: Micros? = none,
  // The time of the last step that moved the paper.
  fed_at: Micros? = none,
  // That of the last two steps, if the motor has been powered since the first of them.
  motion: Motion? = none,
}

pub fn Stepper.new(motor: Motor) -> Stepper { Stepper { motor } }

// Makes the next step fail.
pub fn Stepper.jam(edit self) { @is_jammed = true }

// Returns whether the paper moved.
pub fn Stepper.step(edit self, now: Micros) -> Bool {
  if @stepped_at is some(last) { @motion = @next_motion(now - last) }
  @stepped_at = now
  if replace(edit @is_jammed, false) { return false }
  @fed_at = now
  true
}

pub fn Stepper.release(edit self) {
  @stepped_at = none
  @motion = none
}

// Whether a step now would gain more speed than the ramp allows, over any run of steps that it
// ends. Releasing the motor between two steps doesn't let the paper pass its starting speed.
pub fn Stepper.would_stall(self, now: Micros) -> Bool {
  last = (@stepped_at else @fed_at) else return false
  fastest = @reachable_squared().sqrt().clamp(@start_speed(), F64(@motor.top_speed))
  speed_of(now - last) > fastest * (1.0 + 1e-9)
}

// Whether a step now would have lost more speed since the last than the ramp allows.
pub fn Stepper.would_brake_hard(self, now: Micros) -> Bool {
  motion = @motion else return false
  last = @stepped_at else return false
  slowed_to = max(speed_of(now - last - 1), @start_speed())
  speed_of(motion.interval).powi(2) - @row_gain() > slowed_to * slowed_to
}

pub fn Stepper.is_too_fast_to_stop(self) -> Bool {
  @motion is some(motion) and speed_of(motion.interval) > @start_speed()
}

// A driver's times are whole microseconds, so a run of steps that begins here gets the benefit of
// one. Those that began earlier have had theirs, and still count unless the motor could start
// afresh.
fn Stepper.next_motion(self, interval: Micros) -> Motion {
  rounded = speed_of(interval - 1).powi(2)
  if speed_of(interval) <= @start_speed() { return Motion { interval, speed_squared: rounded } }
  Motion { interval, speed_squared: min(rounded, @reachable_squared()) }
}

// The square of the speed that one more row of the ramp leads to, or 0 if it isn't on the ramp.
fn Stepper.reachable_squared(self) -> F64 {
  if @motion is some(motion) { motion.speed_squared + @row_gain() } else { 0.0 }
}

// What each row of the ramp adds to the square of the speed.
fn Stepper.row_gain(self) -> F64 {
  (start, top) = (@start_speed(), F64(@motor.top_speed))
  (top * top - start * start) / F64(@motor.ramp_rows)
}

fn Stepper.start_speed(self) -> F64 { F64(@motor.start_speed) }

// In rows per second.
fn speed_of(interval: Int) -> F64 { 1e6 / F64(interval) }
