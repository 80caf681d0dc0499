// What the battery can supply, and how long a dot has to be heated with it.
import ../profile { Battery, Micros, Millivolts, Profile, WorkingCelsius }
import ../row { DotCount, dots_per_row }

// Whether the battery can heat this many dots without harm, by Ohm's law. Each heater draws
// battery / ohms at most, so the currents here are multiplied by ohms to keep them whole.
pub spec fn can_supply(profile: Profile, battery: Int, dots: Int) -> Bool {
  ohms = profile.head.ohms
  current = dots * battery + Int(profile.battery.reserved_milliamps) * ohms
  sag = current * profile.battery.milliohms
  current <= Int(profile.battery.max_milliamps) * ohms
    and sag <= (battery - profile.battery.floor_millivolts) * 1000 * ohms
}

// The whole milliamps that are left for the heaters.
spec fn spare_milliamps(pack: Battery, battery: Int) -> Int {
  at_floor = ((battery - pack.floor_millivolts) * 1000).floor_div(pack.milliohms)
  min(at_floor, Int(pack.max_milliamps)) - Int(pack.reserved_milliamps)
}

// The microseconds that give a cold dot its energy, rounded up. The reserved current sags the
// battery. The pack's resistance and that of `together` heaters divide what's left between them.
pub spec fn cold_time(profile: Profile, battery: Int, celsius: Int, together: Int) -> Int {
  opaque

  sag = Int(profile.battery.reserved_milliamps) * profile.battery.milliohms
  divider = 1000 * profile.head.ohms + together * profile.battery.milliohms
  if divider <= 0 { return 0 }
  millivolts = (1000 * battery - sag) * profile.head.ohms / divider
  if millivolts <= 0 { return 0 }
  picojoules = profile.head.microjoules * (100 - (celsius - 25)) * 10_000
  (picojoules * profile.head.ohms).ceil_div(millivolts * millivolts)
}

// The most dots that may be heated at once, given the voltage with the heaters off.
pub fn dot_limit(profile: Profile, battery: Millivolts) -> DotCount {
  claim result == 0 or can_supply(profile, battery, result)
  claim result == 0 or can_supply(profile, battery, 1)

  // It's exactly as many as the spare current is enough for.
  spec supply = spare_milliamps(profile.battery, battery) * profile.head.ohms
  claim result == 0 or result * Int(battery) <= supply
  claim result == dots_per_row or (result + 1) * Int(battery) > supply

  headroom = Int(battery) - profile.battery.floor_millivolts
  if headroom <= 0 { return 0 }

  milliamps = min(headroom * 1000 / profile.battery.milliohms, Int(profile.battery.max_milliamps))
  spare = milliamps - Int(profile.battery.reserved_milliamps)
  if spare <= 0 { return 0 }

  dots = min(spare * profile.head.ohms / Int(battery), dots_per_row)

  // The whole current is within `milliamps`, and that much doesn't sag past the headroom.
  proof {
    ohms = profile.head.ohms
    prove dots * Int(battery) + Int(profile.battery.reserved_milliamps) * ohms <= milliamps * ohms
    prove milliamps * ohms * profile.battery.milliohms <= headroom * 1000 * ohms
  }

  dots
}

// A cold dot's full time, when `together` dots share the battery and pull its voltage down.
// That has to be a number that `dot_limit` allows.
pub fn cold_full_time(
  profile: Profile,
  battery: Millivolts,
  celsius: WorkingCelsius,
  together: DotCount,
) -> Micros {
  claim result == cold_time(profile, battery, celsius, together)

  // The measured voltage doesn't include the terminal's own load.
  (pack, ohms) = (profile.battery, profile.head.ohms)
  microvolts: Size = Int(battery) * 1000 - Int(pack.reserved_milliamps) * pack.milliohms
  loaded = microvolts * ohms / (ohms * 1000 + together * pack.milliohms)

  // The head needs 1% less energy for each degree above 25 °C, and 1% more for each below.
  percent = 125 - celsius

  // Time is energy * resistance / voltage². The 10,000 converts from percent and millivolts.
  (profile.head.microjoules * percent * ohms * 10_000).ceil_div(loaded * loaded)
}
