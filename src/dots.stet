// A picture made of Braille dots, two across and four down in each cell of the terminal.
import extra/tui { Frame, Style }

data Cell { bits: u8 = 0, style: Style = Style {} }

pub type Dots { pub readonly width: Int, pub readonly height: Int, cells: List<Cell> }

const bit_by_row: [[u8; 2]; 4] = [[0x01, 0x08], [0x02, 0x10], [0x04, 0x20], [0x40, 0x80]]
const first_braille_char = 0x2800

pub fn Dots.new(columns: Size, rows: Size) -> Dots {
  Dots { width: 2 * columns, height: 4 * rows, cells: List.filled(columns * rows, Cell {}) }
}

// A cell has only one style, which is that of its latest dot. Dots outside the picture are left
// out.
pub fn Dots.set(edit self, x: Int, y: Int, style: Style) {
  if not (0 <= x < @width and 0 <= y < @height) { return }
  edit cell = @cells[y / 4 * (@width / 2) + x / 2]
  cell = Cell { bits: cell.bits | bit_by_row[y % 4][x % 2], style }
}

// Sets the dots from one row to another, including both.
pub fn Dots.set_column(edit self, x: Int, from: Int, to: Int, style: Style) {
  for y in min(from, to)..=max(from, to) { @set(x, y, style) }
}

pub fn Dots.put_on(self, edit frame: Frame, left: Int) {
  columns = @width / 2
  for at, cell in @cells {
    if cell.bits == 0 { continue }
    glyph = Char.of(u32(first_braille_char + Int(cell.bits))) else panic("Braille is Unicode")
    frame.put(left + at % columns, at / columns, "{glyph}", cell.style)
  }
}

test "dots become Braille, and those outside are left out" {
  var dots = Dots.new(2, 1), frame = Frame.new((3, 1))
  dots.set_column(0, 9, -9, Style {})
  dots.set(3, 3, Style {})
  dots.set(4, 0, Style {})
  dots.put_on(edit frame, 1)
  expect frame.text().trim_end() == " ⡇⢀"
}
