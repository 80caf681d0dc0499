// The README's rules for heating times, a dot at a time. This calls none of the driver's code.
import ../row { Row }

fn black(row: Row, dot: Int) -> Int {
  if dot < 0 or dot >= 384 { return 0 }
  Int(row.words[dot / 64].be_bytes()[dot % 64 / 8] & (u8(0x80) >> (dot % 8)) != 0)
}

// An age is the time since a row's heating began, in microseconds.
pub data Surroundings { row: Row, last: Row, last_age: Int, earlier: Row, earlier_age: Int }

pub fn level(around: Surroundings, dot: Int) -> Int {
  var sum = black(around.row, dot - 1) + black(around.row, dot + 1)
  sum += black(around.last, dot) * (4 - around.last_age / 2500).clamp(0, 3)
  if around.last_age < 2500 {
    sum += max(black(around.last, dot - 1), black(around.last, dot + 1))
  }

  if around.earlier_age < 7500 { sum += black(around.earlier, dot) }
  sum
}

// The most dots that the default battery may heat at once, found by trying each number.
pub fn dot_limit(millivolts: Int) -> Int {
  milliamps = min(3500, (millivolts - 6000) * 2) - 400
  var dots = 0
  while dots < 384 and milliamps > 0 and (dots + 1) * millivolts <= milliamps * 176 { dots += 1 }
  dots
}

// Each dot's heating time in the default profile.
pub fn pulses(around: Surroundings, millivolts: Int, celsius: Int) -> List<Int> {
  count = List.filled_by(384, dot => black(around.row, dot)).sum()
  var batches = 1, together = 0
  while batches * dot_limit(millivolts) < count { batches += 1 }
  while together * batches < count { together += 1 }

  loaded = millivolts * 352 / (352 + together)
  cold = (140 * (125 - celsius) * 176 * 10_000).ceil_div(loaded * loaded)
  List.filled_by(384, dot => {
    black(around.row, dot) * (cold * (100 - 6 * level(around, dot))).ceil_div(100)
  })
}
