import ./ship { Load }
import ./profile

fn afloat_with(load: Load) -> Afloat { Afloat.new(profile.Profile.new(load)) }

fn outline_of(load: Load, rows: Size) -> Outline {
  Outline.new(Frame.new((80, rows)), Dots.new(80, rows), afloat_with(load))
}

test "the deeper end is drawn lower" {
  by_the_bow = outline_of([0, 0, 0, 6000, 6000, 0, 0, 0], 6)
  expect by_the_bow.keel(by_the_bow.x_at(length)) > by_the_bow.keel(by_the_bow.x_at(0))
  by_the_stern = outline_of([6000, 0, 0, 0, 0, 0, 0, 0], 6)
  expect by_the_stern.keel(by_the_stern.x_at(length)) < by_the_stern.keel(by_the_stern.x_at(0))
}

test "the whole hull is in the picture, whichever compartments are full" {
  rows = each(5..=11)
  for full in 0..256 {
    var contents: ship.Contents = ship.no_load
    for at, place in Compartment.all { contents[at] = place.capacity * ((full >> at) & 1) }

    outline = outline_of(contents, rows)
    for x in [outline.x_at(0), outline.x_at(length)] {
      expect outline.deck(x) >= 0 and outline.keel(x) < 4 * rows
    }
  }
}

test "the side view labels each end's depth, and flags a bad one" {
  var frame = Frame.new((80, 6))
  side_view(edit frame, afloat_with([0, 0, 0, 0, 6000, 0, 0, 0]), [:too_shallow(:aft)])
  expect frame.text().lines().any(line => line.starts_with(" 1.84 m!") and line.ends_with("5.01 m"))
}

test "each gauge shows how full its tank is" {
  var frame = Frame.new((80, 1))
  tank_gauges(edit frame, afloat_with([0, 0, 0, 0, 0, 1250, 0, 2500]))
  expect frame.text().contains("Aft █████░░░░░ Mid {"░".repeat(25)} Fore █████████")
}

// Counts the cells in a row of the chart that the curve fills.
fn solid_cells(chart: Frame, row: Size) -> Int { chart.text().lines()[row].count("⣿") }

test "hogging is drawn above the line, and sagging below it" {
  var hogged = Frame.new((80, 4)), sagged = Frame.new((80, 4))
  bending_chart(edit hogged, afloat_with([6000, 0, 0, 0, 6000, 0, 0, 0]))
  expect solid_cells(hogged, 1) > 20 and solid_cells(hogged, 2) == 0
  expect hogged.text().contains("hogs 130%")

  bending_chart(edit sagged, afloat_with([0, 6000, 6000, 6000, 0, 0, 0, 0]))
  expect solid_cells(sagged, 2) > 20 and solid_cells(sagged, 1) == 0
  expect sagged.text().contains("sags 164%")
}
