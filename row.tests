fn Row.black_dots(self) -> List<Int> {
  var dots = List<Int>()
  for dot in 0..dots_per_row {
    if @has(dot) { dots.push(dot) }
  }

  dots
}

test "the first byte's highest bit is the leftmost dot" {
  expect Row.from_bytes([0x80, 0x01]).black_dots() == [0, 15]
  expect Row.from_bytes([0, 0, 0, 0, 0, 0, 0, 0x01, 0x80]).black_dots() == [63, 64]
}

test "each bit of each byte is its own dot" {
  dot = each(0..dots_per_row)
  bytes = List.filled(dot / 8, u8(0)) + [u8(0x80) >> (dot % 8)]
  expect Row.from_bytes(bytes).black_dots() == [dot]
}

test "a row may be empty or fill the head, but can't be wider" {
  expect Row.from_bytes([]) == Row.white()
  expect Row.from_bytes(List.filled(48, u8(0xff))) == Row.black()
  expect Row.from_bytes(List.filled(49, u8(0))) fails TooWide { bytes: 49 }
}

test "setting a dot changes only that dot" {
  dot = each(0..dots_per_row)
  var row = Row.white()
  row.set(dot)
  expect row.black_dots() == [dot]
  expect not row.is_white()
}

test "the masks agree with lists of dots" (a: Row, b: Row) {
  expect a.count() == a.black_dots().size
  expect a.is_white() == a.black_dots().is_empty()
  expect a.without(b).black_dots() == a.black_dots().filter(dot => not b.has(dot))
  expect a.union(b).black_dots() == (a.without(b).black_dots() + b.black_dots()).sorted()
}

test "leftmost keeps the first black dots" (row: Row, wanted: DotCount) {
  expect row.leftmost(wanted).black_dots() == row.black_dots().first_items(wanted)
}

test "leftmost cuts a black row at any dot" {
  wanted = each(0..=dots_per_row)
  expect Row.black().leftmost(wanted).black_dots() == List.filled_by(wanted, dot => dot)
}
