// One row of dots across the head, kept as 64-bit words so that a mask covers 64 dots at once.

pub module

pub const dots_per_row = 384
pub const bytes_per_row = dots_per_row / 8
pub const words_per_row = dots_per_row / 64

// A dot's position, counted from the left.
pub type Dot = Int where 0 <= it < dots_per_row
pub type DotCount = Int where 0 <= it <= dots_per_row

// A set bit is a black dot. The leftmost dot is the highest bit of the first word.
pub data Row { words: [u64; words_per_row] = [0; words_per_row] }

pub data TooWide { bytes: Size }

TooWide is Shown {
  fn text(self) -> Text {
    "a row has at most {bytes_per_row} bytes, and this one has {@bytes}"
  }
}

pub fn Row.white() -> Row { Row {} }

pub fn Row.black() -> Row { Row { words: [u64.max_value(); words_per_row] } }

// Reads a row as ESC/POS and PBM store it, with the leftmost dot in the first byte's highest bit.
// A short row is white on the right.
pub fn Row.from_bytes(bytes: [u8]) -> Row fails TooWide {
  claim fails == (bytes.size > bytes_per_row)
  claim if succeeds {
    every dot in 0..dots_per_row {
      result.has(dot) == (dot / 8 < bytes.size and (bytes[dot / 8] >> (7 - dot % 8)) & 1 == 1)
    }
  }

  if bytes.size > bytes_per_row { fail TooWide { bytes: bytes.size } }
  var padded = [u8(0); bytes_per_row], row = Row.white()
  padded[..bytes.size].copy_from(bytes)
  for at in 0..words_per_row { row.words[at] = padded.load_be64(at * 8) }
  prove every dot in 0..dots_per_row {
    row.has(dot) == ((padded[dot / 8] >> (7 - dot % 8)) & 1 == 1)
  }

  row
}

pub fn Row.has(self, dot: Dot) -> Bool { (@words[dot / 64] >> (63 - dot % 64)) & 1 == 1 }

// Makes a dot black.
pub fn Row.set(edit self, dot: Dot) { @words[dot / 64] |= u64(1) << (63 - dot % 64) }

// The number of black dots.
pub fn Row.count(self) -> DotCount {
  claim result == @words.sum(word => word.count_ones())

  var total = 0
  for word in @words { total += word.count_ones() }
  total
}

pub fn Row.is_white(self) -> Bool {
  claim if result {
    every dot in 0..dots_per_row { not @has(dot) }
  }

  var any_black: u64 = 0
  for word in @words { any_black |= word }
  any_black == 0
}

pub fn Row.union(self, other: Row) -> Row {
  claim every dot in 0..dots_per_row { result.has(dot) == (@has(dot) or other.has(dot)) }
  claim result.count() <= @count() + other.count()

  var row = self
  for at in 0..words_per_row { row.words[at] |= other.words[at] }
  prove every at in 0..words_per_row {
    row.words[at].count_ones() <= @words[at].count_ones() + other.words[at].count_ones()
  }

  row
}

pub fn Row.without(self, other: Row) -> Row {
  claim every dot in 0..dots_per_row { result.has(dot) == (@has(dot) and not other.has(dot)) }

  var row = self
  for at in 0..words_per_row { row.words[at] &= ~other.words[at] }
  row
}

// The first `wanted` black dots from the left, or all of them if there are no more than that.
pub fn Row.leftmost(self, wanted: DotCount) -> Row {
  claim every dot in 0..dots_per_row {
    if result.has(dot) { @has(dot) }
  }

  claim result.count() <= wanted

  var row = Row.white(), room: Int = wanted
  for at, word in @words {
    if word.count_ones() > room {
      row.words[at] = highest_ones(word, room)
      break
    }

    row.words[at] = word
    room -= word.count_ones()
  }

  row
}

// Keeps the highest `wanted` set bits of a word that has more, by a binary search on how many of
// its top bits to keep.
fn highest_ones(word: u64, wanted: DotCount) -> u64 {
  claim result & word == result and result.count_ones() <= wanted

  var width = 0, kept: u64 = 0
  for power in reverse 0..6 {
    wider = width + (1 << power)
    top = word & ~(u64.max_value() >> wider)
    if top.count_ones() <= wanted { (width, kept) = (wider, top) }
  }

  kept
}
