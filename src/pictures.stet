// Pictures of the ship at one stage. The stern is on the left.
import extra/tui { Frame, Style }
import ./dots { Dots }
import ./hull { Station, to_cm }
import ./limits { Afloat, End, max_bending }
import ./profile { Profile }
import ./ship { holds, length, side_height, tanks }
import ./styles { alarm, muted }
import ./words

// The columns on each side of the hull, which hold the labels.
const margin = 10

// Enough for the hull at its steepest trim.
const picture_height_cm = 2400

const sea = Style { color: :blue }
const grain = Style { color: :yellow }
const ballast = Style { color: :cyan }
const plain = Style {}

fn hull_columns(frame: Frame) -> Int { frame.columns - 2 * margin }

// Where the hull is among a side view's dots, whose rows count downward.
data Outline { left: Int, width: Int, waterline: Int, dots_high: Int, aft_cm: Int, fore_cm: Int }

fn Outline.new(frame: Frame, dots: Dots, afloat: Afloat) -> Outline {
  (aft_cm, fore_cm) = (to_cm(afloat.depths.aft), to_cm(afloat.depths.fore))

  // The middle of the hull stays in the middle of the picture, and the sea rises around it.
  middle_above_sea = side_height * 50 - (aft_cm + fore_cm) / 2
  waterline = dots.height / 2 + middle_above_sea * dots.height / picture_height_cm
  Outline {
    left: 2 * margin,
    width: 2 * hull_columns(frame),
    waterline,
    dots_high: dots.height,
    aft_cm,
    fore_cm,
  }
}

fn Outline.x_at(self, meters: Int) -> Int { @left + meters * (@width - 1) / length }

fn Outline.to_dots(self, cm: Int) -> Int {
  (cm * @dots_high + picture_height_cm / 2) / picture_height_cm
}

fn Outline.keel(self, x: Int) -> Int {
  @waterline - 1 + @to_dots(@aft_cm + (@fore_cm - @aft_cm) * (x - @left) / (@width - 1))
}

fn Outline.inner_height(self) -> Int { @to_dots(side_height * 100) - 1 }

fn Outline.deck(self, x: Int) -> Int { @keel(x) - @inner_height() }

fn draw_sea(edit dots: Dots, outline: Outline) {
  for x in 0..dots.width {
    is_alongside = outline.x_at(0) <= x <= outline.x_at(length)
    if not is_alongside or x % 2 == 0 { dots.set(x, outline.waterline, sea) }

    // Under the hull, the ripples begin in the cell below the keel's, to keep their own color.
    top = if is_alongside { (outline.keel(x) / 4 + 1) * 4 } else { outline.waterline }
    for y in top..dots.height {
      if (x + y) % 2 == 0 { dots.set(x, y, sea) }
    }
  }
}

fn draw_hull(edit dots: Dots, outline: Outline, afloat: Afloat) {
  for x in outline.x_at(0)..=outline.x_at(length) {
    dots.set(x, outline.deck(x), plain)
    dots.set(x, outline.keel(x), plain)
  }

  for meters in holds.flat_map(hold => [hold.from, hold.to]) + [0, length] {
    x = outline.x_at(meters)
    dots.set_column(x, outline.deck(x), outline.keel(x), plain)
  }

  for hold in holds {
    heap = (afloat.load[Int(hold)] * (outline.inner_height() - 1)).ceil_div(hold.capacity)
    for x in outline.x_at(hold.from) + 2..outline.x_at(hold.to) - 1 {
      for above in 1..=heap { dots.set(x, outline.keel(x) - above, grain) }
    }
  }
}

// Draws the hull from the side as it lies in the water, with the depth at each end.
pub fn side_view(edit frame: Frame, afloat: Afloat) {
  var dots = Dots.new(frame.columns, frame.rows)
  outline = Outline.new(frame, dots, afloat)
  draw_sea(edit dots, outline)
  draw_hull(edit dots, outline, afloat)
  dots.put_on(edit frame, 0)

  for hold in holds {
    x = outline.x_at((hold.from + hold.to) / 2)
    frame.put(x / 2 - 2, (outline.deck(x) + 4) / 4, hold.heading, grain)
  }

  for end in End.all {
    is_flagged = afloat.breaks_depth_limit(end)
    x = if end is :aft { 1 } else { frame.columns - margin + 1 }
    y = max(outline.waterline / 4 - 2, 0)
    frame.put(x, y, end.title, plain)
    frame.put(
      x,
      y + 1,
      "{words.depth(end, afloat.depths)} m{if is_flagged { "!" } else { "" }}",
      if is_flagged { alarm } else { Style { bold: true } },
    )
  }
}

// Draws a gauge for each tank, under the stretch of hull where it lies.
pub fn tank_gauges(edit frame: Frame, afloat: Afloat) {
  frame.put(1, 0, "ballast", plain)
  for tank in tanks {
    left = margin + tank.from * hull_columns(frame) / length
    width = margin + tank.to * hull_columns(frame) / length - left - tank.heading.size - 2
    filled = (afloat.load[Int(tank)] * width).ceil_div(tank.capacity)
    frame.put(left, 0, "{tank.heading} {"█".repeat(filled)}{"░".repeat(width - filled)}", ballast)
  }
}

// The chart reaches this share of the limit, or further if the hull bends harder than that.
const chart_range_percent = 125

// The bending that a column of dots shows for a stretch of the hull. That's the bending where the
// stretch begins, unless it's over the limit anywhere along it.
fn bending_shown(profile: Profile, from: Station, to: Station) -> Int {
  for meter in from..to {
    moment = profile.peak_along(meter).moment
    if moment.abs() > max_bending { return moment }
  }

  hull.bending_at(profile.load, from)
}

// Draws the bending along the hull, directly under the side view. Hogging is upward.
pub fn bending_chart(edit frame: Frame, afloat: Afloat) {
  var dots = Dots.new(hull_columns(frame), frame.rows)
  zero = dots.height / 2
  range = max(max_bending * chart_range_percent / 100, afloat.peak.moment.abs())
  limit = max_bending * (zero - 1) / range
  profile = Profile.new(afloat.load)
  stations = List.filled_by(dots.width, x => x * length / (dots.width - 1))
  for x, station in stations {
    if x % 4 == 0 {
      dots.set(x, zero - 1 - limit, muted)
      dots.set(x, zero + limit, muted)
    }

    // A dot is too coarse to show a small excess, so any excess gets a whole one.
    moment = bending_shown(profile, station, stations.get(x + 1) else length)
    is_over = moment.abs() > max_bending
    height = max(moment.abs() * (zero - 1) / range, if is_over { limit + 1 } else { 0 })
    style = if is_over { alarm } else { Style { color: :green } }
    if moment > 0 {
      dots.set_column(x, zero - 1, zero - 1 - height, style)
    } else if moment < 0 {
      dots.set_column(x, zero, zero + height, style)
    }
  }

  dots.put_on(edit frame, margin)
  frame.put(0, (zero - 1 - limit) / 4, "hog limit", muted)
  frame.put(0, (zero + limit) / 4, "sag limit", muted)

  (station, moment) = (afloat.peak.nearest_station(), afloat.peak.moment)
  (x, y) = (frame.columns - margin + 1, frame.rows / 2 - 1)
  style = if moment.abs() > max_bending { alarm } else { Style { bold: true } }
  frame.put(x, y, "{words.bending_verb(moment)} {words.bending_percent(moment)}", style)
  frame.put(x, y + 1, "at {station} m", plain)
}
