// Proves that the rule for rounding in shares.stet does no harm, for any pulses. None of it runs.
import ./shares { Owed, Pulse, nothing, whole }

// `Printer.advance` proves this of each black dot's pulses, one call at a time.
spec fn is_one_heating(pulses: [Pulse]) -> Bool { whole().less_all(pulses) == nothing() }

// It makes no difference where the pauses come between the pulses.
pub proof fn pauses_lose_nothing(owed: Owed, before: [Pulse], after: [Pulse]) {
  claim owed.less_all(before).less_all(after) == owed.less_all(before + after)
}

// A dot whose full time never changes gets exactly that time.
pub proof fn steady_time_is_exact(pulses: [Pulse], full: Int) {
  require full > 0,
    every pulse in pulses {
      pulse.micros == 0 or (pulse.micros > 0 and pulse.full == full)
    }

  spec left = full - pulses.sum(pulse => pulse.micros)
  claim is_one_heating(pulses) == (left == 0)
  claim whole().less_all(pulses)
    == if left == full {
      whole()
    } else if left == 0 {
      nothing()
    } else {
      Owed { nanos: 1000 * left, full }
    }

  if pulses.size > 0 { steady_time_is_exact(pulses[..pulses.size - 1], full) }
}

// To add up shares with no rounding, a whole is cut into so many parts that each full time divides
// them.
spec fn can_count_in(parts: Int, pulses: [Pulse], shortest: Int) -> Bool {
  parts > 0 and shortest > 0 and every pulse in pulses {
    pulse.micros == 0 or (pulse.micros > 0 and pulse.full >= shortest and parts % pulse.full == 0)
  }
}

spec fn parts_per_micro(parts: Int, full: Int) -> Int {
  opaque

  if full > 0 { parts / full } else { 0 }
}

spec fn parts_given(parts: Int, pulses: [Pulse]) -> Int {
  pulses.sum(pulse => pulse.micros * parts_per_micro(parts, pulse.full))
}

// A dot's true shares are never short of a whole. They're over by at most one part in 999, and one
// microsecond of its shortest full time.
pub proof fn neither_pale_nor_burned(pulses: [Pulse], parts: Int, shortest: Int) {
  require can_count_in(parts, pulses, shortest), is_one_heating(pulses)
  claim parts_given(parts, pulses) >= parts
  claim 999 * (parts_given(parts, pulses) - parts_per_micro(parts, shortest)) <= 1000 * parts

  balance_holds(pulses, parts, shortest)
}

// What has been given and what's still owed make a whole, apart from the rounding so far.
spec fn is_balanced(owed: Owed, given: Int, parts: Int, shortest: Int) -> Bool {
  if owed == nothing() {
    return given >= parts and 999 * (given - parts_per_micro(parts, shortest)) <= 1000 * parts
  }

  total = 1000 * given + owed.nanos * parts_per_micro(parts, owed.full)
  owed.nanos < 0
    or (owed.nanos > 0
      and owed.full > 0
      and parts % owed.full == 0
      and 1000 * parts <= total <= 1000 * parts + given)
}

proof fn balance_holds(pulses: [Pulse], parts: Int, shortest: Int) {
  require can_count_in(parts, pulses, shortest)
  claim is_balanced(whole().less_all(pulses), parts_given(parts, pulses), parts, shortest)

  if pulses.last() is some(last) {
    earlier = pulses[..pulses.size - 1]
    balance_holds(earlier, parts, shortest)
    if last.micros > 0 {
      pulse_keeps_balance(
        whole().less_all(earlier),
        last,
        parts_given(parts, earlier),
        parts,
        shortest,
      )
    }
  }
}

proof fn pulse_keeps_balance(owed: Owed, pulse: Pulse, given: Int, parts: Int, shortest: Int) {
  require parts > 0, 0 < shortest <= pulse.full, pulse.micros > 0, parts % pulse.full == 0
  require is_balanced(owed, given, parts, shortest)

  spec rate = parts_per_micro(parts, pulse.full)
  claim is_balanced(owed.less(pulse), given + pulse.micros * rate, parts, shortest)

  nanos = owed.nanos_at(pulse.full)
  if owed.nanos > 0 {
    old_rate = parts_per_micro(parts, owed.full)
    prove 0 < rate <= parts_per_micro(parts, shortest)
    prove (nanos - 1) * owed.full < owed.nanos * pulse.full <= nanos * owed.full
    prove (nanos - 1) * rate < owed.nanos * old_rate <= nanos * rate
    prove rate <= pulse.micros * rate
    prove if pulse.micros == owed.micros_at(pulse.full) {
      nanos * rate <= 1000 * pulse.micros * rate <= (nanos + 999) * rate
    }
  }
}
