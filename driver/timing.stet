// Defines a dot's calculated heating time, for claims. It joins the rules of the other modules.
import ../profile { Celsius, Micros, Millivolts, Profile }
import ../row { Dot, Row }
import ./bursts
import ./power
import ./warmth { History }

// The rows before this one, and what the board said as it began.
pub data Start {
  history: History = History.new(),
  battery: Millivolts = 0,
  celsius: Celsius = 0,
  now: Micros = 0,
}

pub spec fn heating_time(profile: Profile, start: Start, dots: Row, dot: Dot) -> Int {
  opaque

  if not dots.has(dot) { return 0 }
  together = bursts.even_share(dots.count(), power.dot_limit(profile, start.battery))
  cold = power.cold_time(profile, start.battery, start.celsius, together)
  warmth.warm_time(profile.head, cold, start.history.level(profile.head, dots, start.now, dot))
}
