// The README's rules for the paper's speed. This calls none of the driver's code.
import ../../profile { Motor }
import ../../thermal { Profile, Row }
import ./plain

// The time between steps in each gear: the shortest that isn't faster than a steady acceleration.
pub fn periods_of(motor: Motor) -> List<Int> {
  List.filled_by(motor.ramp_rows + 1, gear => {
    squares = motor.start_speed.pow(2) * (motor.ramp_rows - gear) + motor.top_speed.pow(2) * gear
    var period = 1_000_000 / motor.top_speed
    while period * period * squares < 1_000_000_000_000 * motor.ramp_rows { period += 1 }
    period
  })
}

// The time to allow for each row: a cold dot's full time and a gap for each full batch, and seven
// more gaps for the changes of level.
pub fn allowances(profile: Profile, rows: [Row], millivolts: Int, celsius: Int) -> List<Int> {
  limit = plain.dot_limit(profile, millivolts)
  cold = plain.cold_full_time(profile, millivolts, celsius, limit)
  gap = Int(profile.head.burst_gap_micros)
  rows.map(row => {
    batches = row.count().ceil_div(limit)
    if batches == 0 { 0 } else { batches * cold + (batches + 7) * gap }
  })
}

// Whether the motor could slow down from this gear, by one in each row, with no row late and before
// the rows run out.
pub fn is_safe(gear: Int, periods: [Int], ahead: [Int]) -> Bool {
  if gear == 0 { return true }
  ahead.size > gear and ahead[0] <= periods[gear] and is_safe(gear - 1, periods, ahead[1..])
}

// The shortest period that the default motor can go on to from this one, found by trying each.
pub fn period_after(last: Int) -> Int {
  speed_squared = (1e6 / F64(last)).powi(2) + (640.0 * 640.0 - 160.0 * 160.0) / 16.0
  var period = 1
  while (1e6 / F64(period)).powi(2) > speed_squared { period += 1 }
  period
}

// Checks each run of steps against the ramp, with a microsecond off its first interval for
// rounding.
pub fn check_every_run(motor: Motor, intervals: [Int]) {
  gain = F64(motor.top_speed.pow(2) - motor.start_speed.pow(2)) / F64(motor.ramp_rows)
  squares = intervals.map(micros => (1e6 / F64(micros)).powi(2))
  for first, micros in intervals {
    from = max(1e6 / F64(micros - 1), F64(motor.start_speed)).powi(2)
    for rows, square in squares[first..] {
      expect square <= (from + F64(rows) * gain) * (1.0 + 1e-12)
    }
  }
}
