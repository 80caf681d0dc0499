// The README's rules for heating times, a dot at a time. This calls none of the driver's code.
import ../../profile { Head, Profile }
import ../../row { Row }

fn black(row: Row, dot: Int) -> Int {
  if dot < 0 or dot >= 384 { return 0 }
  Int(row.words[dot / 64].be_bytes()[dot % 64 / 8] & (u8(0x80) >> (dot % 8)) != 0)
}

// An age is the time since a row's heating began, in microseconds.
pub data Surroundings { row: Row, last: Row, last_age: Int, earlier: Row, earlier_age: Int }

pub fn level(head: Head, around: Surroundings, dot: Int) -> Int {
  var sum = black(around.row, dot - 1) + black(around.row, dot + 1)
  sum += black(around.last, dot) * (4 - around.last_age / head.fade_micros).clamp(0, 3)
  if around.last_age < head.fade_micros {
    sum += max(black(around.last, dot - 1), black(around.last, dot + 1))
  }

  if around.earlier_age < 3 * head.fade_micros { sum += black(around.earlier, dot) }
  sum
}

// The most dots that the battery may heat at once, found by trying each number.
pub fn dot_limit(profile: Profile, millivolts: Int) -> Int {
  pack = profile.battery
  before_floor = (millivolts - pack.floor_millivolts) * 1000 / pack.milliohms
  spare = min(Int(pack.max_milliamps), before_floor) - Int(pack.reserved_milliamps)
  var dots = 0
  while dots < 384 and spare > 0 and (dots + 1) * millivolts <= spare * profile.head.ohms {
    dots += 1
  }

  dots
}

pub fn cold_full_time(profile: Profile, millivolts: Int, celsius: Int, together: Int) -> Int {
  ohms = profile.head.ohms
  sag = Int(profile.battery.reserved_milliamps) * profile.battery.milliohms
  loaded = (millivolts * 1000 - sag) * ohms / (ohms * 1000 + together * profile.battery.milliohms)
  (profile.head.microjoules * (125 - celsius) * ohms * 10_000).ceil_div(loaded * loaded)
}

pub fn batch_size(profile: Profile, row: Row, millivolts: Int) -> Int {
  count = List.filled_by(384, dot => black(row, dot)).sum()
  limit = dot_limit(profile, millivolts)
  var batches = 1, together = 0
  while batches * limit < count { batches += 1 }
  while together * batches < count { together += 1 }
  together
}

pub fn full_time(head: Head, cold: Int, around: Surroundings, dot: Int) -> Int {
  (cold * (100 - head.percent_per_level * level(head, around, dot))).ceil_div(100)
}

// How long one burst heated a dot, and the dot's full time for that burst.
pub data Pulse { micros: Int, full: Int }

// The microseconds that a black dot still needs at this full time, by the rule for rounding.
pub fn time_left(pulses: [Pulse], full: Int) -> Int {
  var nanos = i128(1000) * (pulses.first()?.full else full)
  for at, pulse in pulses {
    next = pulses.get(at + 1)?.full else full
    nanos = ((nanos - 1000 * pulse.micros) * next + pulse.full - 1) / pulse.full
  }

  Int(nanos).ceil_div(1000)
}
