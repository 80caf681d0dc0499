// The README's rules for heating times, a dot at a time. This calls none of the driver's code.
import ../row { Row }

fn black(row: Row, dot: Int) -> Int {
  if dot < 0 or dot >= 384 { return 0 }
  Int(row.words[dot / 64].be_bytes()[dot % 64 / 8] & (u8(0x80) >> (dot % 8)) != 0)
}

// An age is the time since a row's heating began, in microseconds.
pub data Surroundings { row: Row, last: Row, last_age: Int, earlier: Row, earlier_age: Int }

pub fn level(around: Surroundings, dot: Int) -> Int {
  var sum = black(around.row, dot - 1) + black(around.row, dot + 1)
  sum += black(around.last, dot) * max(3 - around.last_age / 3000, 0)
  if around.last_age < 6000 {
    sum += max(black(around.last, dot - 1), black(around.last, dot + 1))
  }

  if around.earlier_age < 9000 { sum += black(around.earlier, dot) }
  sum
}
