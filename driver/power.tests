import random
import ../tests/support/plain
import ../tests/support/samples

fn default_limit(battery: Millivolts) -> Int { dot_limit(Profile {}, battery) }

// These were worked out by hand. Above 7.75 V the pack's 3.5 A is the limit, and below it the sag.
test default_limit {
  8400   => 64
  7750   => 70
  7400   => 57
  6800   => 31
  6400   => 11
  6218   => 1
  6217   => 0
  6000   => 0
  0      => 0
  65_535 => 8
}

test "a strong supply heats the whole row at once" {
  strong = Profile { battery: Battery { milliohms: 10, max_milliamps: 30_000 } }
  expect dot_limit(strong, 8000) == 384
}

fn default_full_time(battery: Millivolts, celsius: WorkingCelsius, together: DotCount) -> Int {
  cold_full_time(Profile {}, battery, celsius, together)
}

// 140 µJ into 176 Ω takes 385 µs at 8 V, which is what the terminal's own load leaves of 8.2 V.
test default_full_time {
  8200, 25, 0  => 385
  8200, 45, 0  => 308
  8200, -15, 0 => 539
  8200, 25, 64 => 538
  6600, 25, 11 => 640
}

test "a full time delivers the dot's energy" (seed: u64, celsius: WorkingCelsius) {
  var rng = random.new(seed)
  profile = samples.each_profile(edit rng)
  battery = u16(samples.flat_millivolts(profile) + rng.below(2200))
  together = rng.below(dot_limit(profile, battery)) + 1
  (ohms, pack_ohms) = (F64(profile.head.ohms), F64(profile.battery.milliohms) / 1000.0)
  sag = F64(profile.battery.reserved_milliamps) * pack_ohms
  volts = (F64(battery) - sag) / 1000.0 * ohms / (ohms + pack_ohms * F64(together))
  microjoules = F64(profile.head.microjoules) * (1.0 - F64(celsius - 25) / 100.0)

  // The voltage is rounded down to a millivolt, and the time up to a microsecond.
  micros = F64(cold_full_time(profile, battery, celsius, together))
  expect microjoules * ohms / volts.powi(2) - 0.001 <= micros
  expect micros <= microjoules * ohms / (volts - 0.001).powi(2) + 1.0
}

test "any profile gives a full time" (
  profile: Profile,
  battery: Millivolts,
  celsius: WorkingCelsius,
) {
  limit = dot_limit(profile, battery)
  expect limit == plain.dot_limit(profile, battery)
  if limit > 0 {
    expect 0
      < cold_full_time(profile, battery, celsius, limit)
      == plain.cold_full_time(profile, battery, celsius, limit)
  }
}
