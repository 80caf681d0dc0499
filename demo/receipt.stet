// Draws a card payment slip as rows of dots. A real terminal would have its own fonts.
import thermal { Row }

// Each letter is 5 pixels by 7, and a pixel is 3 dots square.
const scale = 3
const letter_width = 6 * scale

pub fn draw() -> List<Row> {
  var rows = List<Row>()
  add_line(edit rows, "SIMIT EVI", is_inverted: true)
  for text in ["07.01.2027     09.41", "", "2 SIMIT        40.00", "1 AYRAN        25.50"] {
    add_line(edit rows, text)
  }

  rows.grow_by(3, Row.black())
  add_line(edit rows, "TOPLAM      65.50 TL")
  add_line(edit rows, "ONAYLANDI", is_inverted: true)

  // White rows feed the slip out to the tear bar.
  rows.grow_by(40, Row.white())
  rows
}

// What a fresh copy begins with.
pub fn draw_heading() -> List<Row> {
  var rows = List<Row>()
  add_line(edit rows, "DUPLICATE")
  rows
}

// Adds a centered line of text, with two pixels of space above and below it.
fn add_line(edit rows: List<Row>, text: Str, is_inverted: Bool = false) {
  left = (384 - text.size * letter_width) / 2
  for y in -2..9 {
    var row = Row.white()
    for at, letter in text.bytes {
      for x in 0..5 * scale {
        if has_pixel(letter, x / scale, y) { row.set(left + at * letter_width + x) }
      }
    }

    rows.grow_by(scale, if is_inverted { Row.black().without(row) } else { row })
  }
}

fn has_pixel(letter: u8, x: Int, y: Int) -> Bool {
  0 <= y < 7 and (glyph(letter) >> (8 * (6 - y) + 4 - x)) & 1 == 1
}

// A byte for each line of pixels, from the top.
table glyph(letter: u8) -> Int {
  ' '  => 0
  '.'  => 0x00_00_00_00_00_0c_0c
  '0'  => 0x0e_11_13_15_19_11_0e
  '1'  => 0x04_0c_04_04_04_04_0e
  '2'  => 0x0e_11_01_02_04_08_1f
  '4'  => 0x02_06_0a_12_1f_02_02
  '5'  => 0x1f_10_1e_01_01_11_0e
  '6'  => 0x06_08_10_1e_11_11_0e
  '7'  => 0x1f_01_02_04_08_08_08
  '9'  => 0x0e_11_11_0f_01_02_0c
  'A'  => 0x0e_11_11_1f_11_11_11
  'C'  => 0x0e_11_10_10_10_11_0e
  'D'  => 0x1e_11_11_11_11_11_1e
  'E'  => 0x1f_10_10_1e_10_10_1f
  'I'  => 0x0e_04_04_04_04_04_0e
  'L'  => 0x10_10_10_10_10_10_1f
  'M'  => 0x11_1b_15_15_11_11_11
  'N'  => 0x11_11_19_15_13_11_11
  'O'  => 0x0e_11_11_11_11_11_0e
  'P'  => 0x1e_11_11_1e_10_10_10
  'R'  => 0x1e_11_11_1e_14_12_11
  'S'  => 0x0f_10_10_0e_01_01_1e
  'T'  => 0x1f_04_04_04_04_04_04
  'U'  => 0x11_11_11_11_11_11_0e
  'V'  => 0x11_11_11_11_11_0a_04
  'Y'  => 0x11_11_0a_04_04_04_04
  else => 0x1f_11_11_11_11_11_1f
}
