// Draws the pendulum in Braille characters, each of which is two dots wide and four high.
import ./pendulum { Pendulum }

pub const rows = 3

const blank_braille = 0x2800
const dot_bits: [[u8; 2]; 4] = [[0x01, 0x08], [0x02, 0x10], [0x04, 0x20], [0x40, 0x80]]

type Dots { columns: Size, cells: List<u8> }

fn Dots.set(edit self, x: Int, y: Int) {
  @cells[y / 4 * @columns + x / 2] |= dot_bits[y % 4][x % 2]
}

// `swing` is how many columns the weight is right of center. It's drawn no further than a wall.
pub fn picture(weight: Pendulum, swing: F64, columns: Size) -> List<Text> {
  require columns >= 3

  var dots = Dots { columns, cells: List.filled(columns * rows, u8(0)) }
  reach = (swing * 2.0).round().to_int_clamped(2 - columns, columns - 3)
  cable = 3 + (35 * weight.length / pendulum.max_length).isqrt()  // 3 to 8 dots
  for y in 0..cable { dots.set(columns + reach * y / cable, y) }
  for y in 0..4 {
    radius = if y == 0 or y == 3 { 1 } else { 2 }
    for x in -radius..=radius { dots.set(columns + reach + x, cable + y) }
  }

  dots.cells.chunks(columns).map(row => row.map(braille).join(""))
}

fn braille(bits: u8) -> Text {
  if bits == 0 { return " " }
  pattern = Char.of(blank_braille + u32(bits)) else panic("every Braille pattern is a character")
  "{pattern}"
}

test "the weight hangs lower on a longer cable" {
  expect picture(Pendulum { length: 40 }, 0.0, 7)[2].is_blank()
  expect not picture(Pendulum { length: 300 }, 0.0, 7)[2].is_blank()
}

test "the weight swings as far as either wall" (weight: Pendulum) {
  (left, right) = (picture(weight, -99.0, 9), picture(weight, 99.0, 9))
  expect left.any(row => not row.starts_with(" ")) and left.all(row => row.ends_with(" "))
  expect right.all(row => row.starts_with(" ")) and right.any(row => not row.ends_with(" "))
}
