// Adds up a dot's heating over bursts whose full times may differ.
//
// A dot's full time is how long one burst would have to last to give it a whole heating. A pulse is
// the part of that which one burst does give it.
//
// What a dot is owed is kept in nanoseconds, out of the full time that it was last heated at. If
// it's next heated at another, that's scaled in proportion and rounded up to a nanosecond. Only its
// last burst is rounded up to a microsecond, so many small bursts don't add a microsecond each.
import ../profile { Micros }

// How long one burst heated a dot, and the dot's full time for that burst.
pub spec data Pulse { micros: Int, full: Int }

// So many nanoseconds, out of `full` microseconds. A dot that has had too much is owed less than
// nothing from then on.
pub spec data Owed { nanos: Int, full: Int }

pub spec fn whole() -> Owed { Owed { nanos: 1000, full: 1 } }
pub spec fn nothing() -> Owed { Owed { nanos: 0, full: 0 } }

pub spec fn Owed.nanos_at(self, full: Int) -> Int {
  opaque

  if @full > 0 { (@nanos * full).ceil_div(@full) } else { 0 }
}

// How long a burst has to last to finish the dot.
pub spec fn Owed.micros_at(self, full: Int) -> Int { @nanos_at(full).ceil_div(1000) }

pub spec fn Owed.less(self, pulse: Pulse) -> Owed {
  opaque

  if pulse.micros == 0 { return self }
  if pulse.micros == @micros_at(pulse.full) { return nothing() }
  Owed { nanos: @nanos_at(pulse.full) - 1000 * pulse.micros, full: pulse.full }
}

pub spec fn Owed.less_all(self, pulses: [Pulse]) -> Owed {
  last = pulses.last() else return self
  @less_all(pulses[..pulses.size - 1]).less(last)
}

pub proof fn one_more_pulse(owed: Owed, pulses: [Pulse], pulse: Pulse) {
  claim owed.less_all(pulses + [pulse]) == owed.less_all(pulses).less(pulse)
}

// A dot has no full time until its first burst, so until then it's owed the whole of this one. One
// microsecond can be scaled to any other time with no division or rounding.
pub const unheated_full_time = 1

// The same share of another full time.
pub fn rescaled(nanos: Int, from: Micros, to: Micros) -> Int {
  require from > 0
  claim result == Owed { nanos, full: from }.nanos_at(to)

  // Nearly every call is one of these two, which save a slow division.
  if from == to { return nanos }
  if from == unheated_full_time { return nanos * to }
  nanos.mul_div(to, from, :ceiling) else panic("any full time fits in an Int of nanoseconds")
}
