// What the driver needs of a board. simulator.stet has a provider.

pub module

import ./profile { Celsius, Micros, Millivolts }
import ./row { Row }

// While any of these is raised, the heaters have to be off and the paper can't move.
pub type Alarm = lid_open | paper_missing | motor_fault

pub port Mechanism {
  // A clock that never goes backward or wraps. It's never ahead of the true time, and is less than
  // the profile's `clock_tick_micros` behind it.
  now() readonly -> Micros

  // The driver only reads these while the heaters are off. The voltage doesn't include the sag from
  // the terminal's own load, which the driver works out from the profile's `reserved_milliamps`.
  battery() -> Millivolts
  temperature() -> Celsius
  alarm() -> Alarm?

  // Shifts a row into the head, to choose the dots that `heaters_on` heats.
  latch(dots: Row)
  heaters_on()
  heaters_off()

  // Waits for exactly this long. It has to return at once if an alarm is raised, or already was,
  // with the time that it did wait, which is at most `micros`. It may also wake for no reason.
  wait(micros: Micros) -> elapsed | woken(Micros)

  // Moves the paper on by one row, or else leaves it where it is and reports a fault. It should
  // return at once, since the driver counts its time as speed that the motor may have lost.
  step() -> moved | faulted

  // Cuts the motor's holding current, until the next step.
  release_motor()
}
