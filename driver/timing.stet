// Defines a dot's full time for a burst, for claims. It joins the rules of the other modules.
import ../profile { Millivolts, Profile }
import ../row { Dot, Row, dots_per_row }
import ./bursts { Work }
import ./power
import ./warmth { History }

// A row, the rows before it, and what the board said when it was begun or last resumed.
pub spec data Start {
  profile: Profile,
  dots: Row,
  batch_size: Int,
  history: History,
  celsius: Int,
  now: Int,
}

pub spec fn full_time(start: Start, battery: Millivolts, dot: Dot) -> Int {
  opaque

  profile = start.profile
  together = min(start.batch_size, power.dot_limit(profile, battery))
  cold = power.cold_time(profile, battery, start.celsius, together)
  warmth.warm_time(profile.head, cold, start.level(dot))
}

spec fn Start.level(self, dot: Dot) -> Int { @history.level(@profile.head, @dots, @now, dot) }

// Whether these are the profile, the temperature, the batch size and the levels that follow from
// this start.
pub spec fn Start.describes(self, profile: Profile, celsius: Int, work: Work) -> Bool {
  profile == @profile
    and celsius == @celsius
    and work.batch_size == @batch_size
    and every dot in 0..dots_per_row {
      if work.has(dot) { work.level(dot) == @level(dot) }
    }
}
