// Printers and pictures for generated tests.
import random
import ../../profile { Battery, Head, Motor, Profile }
import ../../row { Row }
import ../../simulator { latch_micros }
import ./plain

pub fn between(edit rng: random.Rng, low: Int, high: Int) -> Int { low + rng.below(high - low + 1) }

// Has the test run twice: on the default printer, and on a random one.
pub fn each_profile(edit rng: random.Rng) -> Profile {
  if each(true, false) { Profile {} } else { random_profile(edit rng) }
}

// A printer that someone might build, with each number on either side of its default. A Profile
// that's generated from its type has wilder numbers, but can seldom heat a dot.
pub fn random_profile(edit rng: random.Rng) -> Profile {
  resume_celsius = between(edit rng, 30, 80)
  start_speed = between(edit rng, 80, 400)
  Profile {
    head: Head {
      ohms: between(edit rng, 80, 400),
      microjoules: between(edit rng, 50, 300),
      percent_per_level: between(edit rng, 0, 14),
      fade_micros: between(edit rng, 500, 8000),
      burst_gap_micros: u16(between(edit rng, latch_micros, 400)),
      pause_celsius: resume_celsius + between(edit rng, 1, 20),
      resume_celsius,
    },
    battery: Battery {
      floor_millivolts: between(edit rng, 3000, 10_000),
      milliohms: between(edit rng, 50, 1200),
      max_milliamps: u16(between(edit rng, 1500, 9000)),
      reserved_milliamps: u16(between(edit rng, 0, 800)),
    },
    motor: Motor {
      start_speed,
      top_speed: start_speed + between(edit rng, 0, 1000),
      ramp_rows: between(edit rng, 1, 24),
    },
  }
}

// The lowest voltage at which a printer can heat a dot.
pub fn flat_millivolts(printer: Profile) -> Int {
  var millivolts: Int = printer.battery.floor_millivolts
  while plain.dot_limit(printer, millivolts) == 0 { millivolts += 1 }
  millivolts
}

// A voltage at which a printer can print, from nearly flat to fully charged.
pub fn charged(edit rng: random.Rng, printer: Profile) -> u16 {
  u16(flat_millivolts(printer) + between(edit rng, 80, 2200))
}

// Each band of rows is white, black, or noise of some density.
pub fn picture(edit rng: random.Rng, rows: Int) -> List<Row> {
  var percent = 0
  List.filled_by(rows, _ => {
    if rng.below(12) == 0 { percent = [0, 2, 10, 20, 50, 90, 100][rng.below(7)] }
    noise(edit rng, percent)
  })
}

pub fn noise(edit rng: random.Rng, percent_black: Int) -> Row {
  var row = Row.white()
  for dot in 0..384 {
    if rng.below(100) < percent_black { row.set(dot) }
  }

  row
}
