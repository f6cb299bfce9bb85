// The page of help: the ship, its limits and the keys.
import extra/term_ui as ui
import extra/tui { Style }
import ./job { Job }
import ./limits { End, max_bending_ton_meters, max_depth_cm }
import ./loader
import ./ship { Compartment, beam, empty_ship, length }
import ./words { meters }

const cell_keys = """
    arrows     choose a cell
    0-9 + -    type tons or hours
    Enter Esc  set the cell, or cancel
    Delete     clear the cell
    Home End   the start, last stage
    """

const plan_keys = """
    b      propose ballast for the whole plan
    f      propose ballast from this stage on
    t      give every stage its fewest hours
    a x    add a stage below, remove this one
    [ ]    load this grain earlier, or later
    n u q  next practice plan, undo, quit
    """

fn heading(title: Str) { ui.label(title, style: Style { bold: true, color: :cyan }) }

fn the_ship() {
  heading("The ship and the loader")
  empty_tons = empty_ship.sum(part => part.tons)
  hold = Compartment.hold_1
  ui.text(
    "A box {length} m long and {beam} m wide, weighing {empty_tons} t empty. Each hold takes "
      + "{hold.capacity} t of grain. Positions are measured from the stern."
  )
  for tank in Compartment.all {
    if tank.pump_rate is some(rate) {
      ui.label("  {tank.title.pad_end(10)} holds {tank.capacity} t, and pumps {rate} t an hour")
    }
  }

  ui.label(
    "The loader works one hold a stage, at {loader.tons_per_hour} t an hour. "
      + "Changing holds adds {loader.hours_to_change_holds} h."
  )
}

fn the_limits() {
  heading("The limits, at the start, after every stage and after an hour of changing holds")
  depths = End.all.map(
    end => "The {end.title} is {meters(end.min_depth_cm)} to {meters(max_depth_cm)} m deep."
  )
  ui.label("  {depths.join(" ")}")
  ui.label("  The hull bends by no more than {max_bending_ton_meters} t·m, which is 100%.")
  ui.text(
    "Weight at the ends makes the hull hog, like a plank over a log. Weight in the middle makes it sag. A figure marked ! breaks a limit."
  )
}

fn the_job(wanted: Job) {
  heading("The job: load a cargo of exactly {wanted.cargo} t within {wanted.hours} h")
  ui.label("To be ready to sail, the plan must also pass, and end with every tank empty.")
}

// The second column begins beside the heading, since the smallest window has no row to spare.
fn the_keys() {
  ui.row(() => {
    ui.column(width: :fixed(36), () => {
      heading("Keys")
      for line in cell_keys.lines() { ui.label(line) }
    })

    ui.column(() => {
      for line in plan_keys.lines() { ui.label(line) }
    })
  })
}

pub fn show(wanted: Job) {
  ui.column(height: :fill, gap: 1, () => {
    ui.column(the_ship)
    ui.column(the_limits)
    ui.column(() => the_job(wanted))
    the_keys()
  })
}
