import ./ship { Compartment, Load }
import ./test_helpers/chart_reader { Crossings, crossings }
import ./test_helpers/keyboard { down, right }
import ./test_helpers/screens { frame_after }

fn outline_of(load: Load, rows: Size) -> Outline {
  Outline.new(Frame.new((80, rows)), Dots.new(80, rows), Afloat.new(load))
}

test "the deeper end is drawn lower" {
  by_the_bow = outline_of([0, 0, 0, 6000, 6000, 0, 0, 0], 6)
  expect by_the_bow.keel(by_the_bow.x_at(length)) > by_the_bow.keel(by_the_bow.x_at(0))
  by_the_stern = outline_of([6000, 0, 0, 0, 0, 0, 0, 0], 6)
  expect by_the_stern.keel(by_the_stern.x_at(length)) < by_the_stern.keel(by_the_stern.x_at(0))
}

test "the whole hull is in the picture, whichever compartments are full" {
  rows = each(5..=11)
  for full in 0..256 {
    var contents: ship.Contents = ship.no_load
    for at, place in Compartment.all { contents[at] = place.capacity * ((full >> at) & 1) }

    outline = outline_of(contents, rows)
    for x in [outline.x_at(0), outline.x_at(length)] {
      expect outline.deck(x) >= 0 and outline.keel(x) < 4 * rows
    }
  }
}

test "the side view labels each end's depth, and flags a bad one" {
  var frame = Frame.new((80, 6))
  side_view(edit frame, Afloat.new([0, 0, 0, 0, 6000, 0, 0, 0]))
  expect frame.text().lines().any(line => line.starts_with(" 1.84 m!") and line.ends_with("5.01 m"))
}

test "each gauge shows how full its tank is" {
  var frame = Frame.new((80, 1))
  tank_gauges(edit frame, Afloat.new([0, 0, 0, 0, 0, 1250, 0, 2500]))
  expect frame.text().contains("Aft █████░░░░░ Mid {"░".repeat(25)} Fore █████████")
}

// Counts the cells in a row of the chart that the curve fills.
fn solid_cells(chart: Frame, row: Size) -> Int { chart.text().lines()[row].count("⣿") }

test "hogging is drawn above the line, and sagging below it" {
  var hogged = Frame.new((80, 4)), sagged = Frame.new((80, 4))
  bending_chart(edit hogged, Afloat.new([6000, 0, 0, 0, 6000, 0, 0, 0]))
  expect solid_cells(hogged, 1) > 20 and solid_cells(hogged, 2) == 0
  expect hogged.text().contains("hogs 130%")

  bending_chart(edit sagged, Afloat.new([0, 6000, 6000, 6000, 0, 0, 0, 0]))
  expect solid_cells(sagged, 2) > 20 and solid_cells(sagged, 1) == 0
  expect sagged.text().contains("sags 164%")
}

// The chart's size in each window from 80 by 24 up.
type Columns = Int where 80 <= it <= 116
type HalfHeight = Int where 2 <= it <= 4

fn expect_crossings(load: Load, columns: Columns, half_height: HalfHeight) {
  var chart = Frame.new((columns, 2 * half_height))
  afloat = Afloat.new(load)
  bending_chart(edit chart, afloat)

  // The hull may be over both limits, though the label names only the harder bend.
  moments = List.filled_by(length + 1, station => hull.bending_at(load, station))
  crossed = crossings(chart.text())
  for (sign, is_crossed) in [(1, crossed.above), (-1, crossed.below)] {
    hardest = moments.map(moment => sign * moment).max() else panic("the hull has stations")
    if afloat.peak.moment.sign() == sign {
      expect is_crossed == (sign * afloat.peak.moment > max_bending)
    } else if not (max_bending - hull.max_bow < hardest <= max_bending) {
      expect is_crossed == (hardest > max_bending)
    }
  }
}

// Of 6000 steps from a load that's well within the limit to another.
fn part_way(toward: Load, steps: Int) -> Load {
  var contents: ship.Contents = [3000, 3000, 3000, 3000, 3000, 0, 2000, 0]
  for at, tons in toward { contents[at] += (tons - contents[at]) * steps / 6000 }
  contents
}

test "the curve crosses a limit's line exactly when the bending is over it" (
  sixths: [u8; 8],
  columns: Columns,
  half_height: HalfHeight,
) {
  var toward: ship.Contents = ship.no_load
  for at, place in Compartment.all { toward[at] = place.capacity * min(sixths[at] % 9, 6) / 6 }

  // It also tries the two loads on the way there that lie closest to the limit, one on each side.
  var within = 0, over = 6000
  while over - within > 1 {
    middle = (within + over) / 2
    is_over = Afloat.new(part_way(toward, middle)).peak.moment.abs() > max_bending
    if is_over { over = middle } else { within = middle }
  }

  for steps in [within, over, 6000] {
    expect_crossings(part_way(toward, steps), columns, half_height)
  }
}

test "it does so at every size, even if the bending is over only between two whole meters" {
  for columns in 80..=116 {
    for half_height in 2..=4 {
      for tons in [5942, 5943] {
        expect_crossings([0, 0, tons, 2095, 0, 2000, 4000, 1000], columns, half_height)
      }
    }
  }
}

test "the curve goes past a limit's line at 103% and 107%, and not at 97%" {
  size = each((80, 24), (120, 40))
  for (typed, label, crossed) in [
    (down.repeat(3), "sags 107%", Crossings { below: true }),
    ("", "hogs 103%", Crossings { above: true }),
    ("{right.repeat(5)}-200{right}-900{right}-1500\r", "hogs 97%", Crossings {}),
  ] {
    screen = frame_after(typed, size).text()
    expect screen.contains(label) and crossings(screen) == crossed
  }
}
