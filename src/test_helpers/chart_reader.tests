// Reads the bending chart back from the screen, dot by dot.

// The dots' rows in each of the chart's columns of dots, from the top down.
fn dots_in(screen: Str) -> List<List<Int>> {
  lines = screen.lines()
  first = if lines.find_where(line => line.starts_with(" ballast")) is some(at) {
    at + 1
  } else {
    0
  }

  end = lines.find_where(line => line.contains("Grain in holds")) else lines.size
  var columns = List<List<Int>>()
  for row, line in lines[first..end] {
    for at, char in line.char_list() {
      if char is not '\u{2800}'..='⣿' { continue }
      columns.grow_to(2 * (at - 9), [])
      for side, bits in [[0x01, 0x02, 0x04, 0x40], [0x08, 0x10, 0x20, 0x80]] {
        for y, bit in bits {
          if Int(char) & bit != 0 { columns[2 * (at - 10) + side].push(4 * row + y) }
        }
      }
    }
  }

  columns
}

pub data Crossings { above: Bool = false, below: Bool = false }

// Whether the curve goes past each limit's line. Nothing bends at the stern, so the highest and
// lowest dots there are those lines.
pub fn crossings(screen: Str) -> Crossings {
  columns = dots_in(screen)
  [hog_line, .., sag_line] = columns[0] else panic("the chart has two lines")
  Crossings {
    above: columns.any(dots => dots.any(y => y < hog_line)),
    below: columns.any(dots => dots.any(y => y > sag_line)),
  }
}
