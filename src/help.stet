// The page of help: the ship, its limits and the keys.
import extra/term_ui as ui
import extra/tui { Style }
import ./limits { End, max_bending_ton_meters, max_depth_cm }
import ./ship { Compartment, beam, empty_ship, length }
import ./words { meters }

const key_guide = """
    arrows     choose a cell            b    propose ballast for the whole plan
    0-9 + -    type tons or hours       a x  add a stage below, remove this one
    Enter Esc  set the cell, or cancel  [ ]  load this grain earlier, or later
    Delete     clear the cell           n    next practice plan
    Home End   the start, last stage    u q  undo, quit
    """

fn heading(title: Str) { ui.label(title, style: Style { bold: true, color: :cyan }) }

fn the_ship() {
  heading("The ship")
  empty_tons = empty_ship.sum(part => part.tons)
  hold = Compartment.hold_1
  ui.text(
    "A box {length} m long and {beam} m wide, weighing {empty_tons} t empty. Each hold takes "
      + "{hold.capacity} t of grain. Positions are measured from the stern."
  )
  for tank in Compartment.all {
    if tank.pump_rate is some(rate) {
      ui.label("  {tank.title.pad_end(10)} holds {tank.capacity} t, and pumps {rate} t an hour")
    }
  }
}

fn the_limits() {
  heading("The limits, at the start and after every stage")
  for end in End.all {
    ui.label("  The {end.title} is {meters(end.min_depth_cm)} to {meters(max_depth_cm)} m deep.")
  }

  ui.label("  The hull bends by no more than {max_bending_ton_meters} t·m, which is 100%.")
  ui.text(
    "Weight at the ends makes the hull hog, like a plank over a log. Weight in the middle makes it sag. A figure marked ! breaks a limit."
  )
}

pub fn show() {
  ui.column(height: :fill, gap: 1, () => {
    ui.column(the_ship)
    ui.column(the_limits)
    ui.column(() => {
      heading("Keys")
      for line in key_guide.lines() { ui.label(line) }
    })
  })
}
