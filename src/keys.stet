// What each key does.
import unicode
import extra/term_ui as ui
import ./app { App }

const page_rows = 5

// `greek` is what the same key sends while the keyboard is switched to Greek.
fn is_letter_pressed(latin: Char, greek: Char, help: Str) -> Bool {
  ui.is_pressed(:char(latin), help: help) or ui.is_pressed(:char(greek))
}

fn move_around(edit app: App) {
  claim if old app.mode is :reviewing(_) {
    app.mode == old app.mode and app.sheet.plan == old app.sheet.plan
  } else {
    app.mode is not :reviewing(_)
  }

  claim ui.is_pressed(:enter) never called

  if ui.is_pressed(:up) { app.move_selection(-1, 0) }
  if ui.is_pressed(:down) { app.move_selection(1, 0) }
  if ui.is_pressed(:left) { app.move_selection(0, -1) }
  if ui.is_pressed(:right) or ui.is_pressed(:tab) { app.move_selection(0, 1) }
  if ui.is_pressed(:page_up) { app.move_selection(-page_rows, 0) }
  if ui.is_pressed(:page_down) { app.move_selection(page_rows, 0) }
  if ui.is_pressed(:home) { app.move_selection(-app.sheet.row, 0) }
  if ui.is_pressed(:end) { app.move_selection(app.sheet.plan.stages.size, 0) }
}

// Whatever isn't a command is typed, even if it will be refused, since dropping a character would
// turn 2,5 into 25. So this comes after the commands.
fn type_the_rest(edit app: App) {
  ui.on_event(event => {
    match event {
      :key(:char(char), :plain) => app.type_text("{char}")
      :paste(text) => app.type_text(unicode.trim(text))
      else => return false
    }

    true
  })
}

fn while_typing(edit app: App) {
  if ui.is_pressed(:enter, help: "set") { app.finish_entry() }
  if ui.is_pressed(:escape, help: "cancel") { app.cancel() }
  if ui.is_pressed(:backspace, help: "erase") { app.erase_char() }
  type_the_rest(edit app)
}

fn while_reviewing(edit app: App) {
  if ui.is_pressed(:enter, help: "accept") { app.accept_proposal() }
  if ui.is_pressed(:escape, help: "keep my plan") { app.cancel() }
}

fn while_reading_help(edit app: App) {
  if ui.is_pressed(:escape, help: "back")
      or ui.is_pressed(:char('?'))
      or is_letter_pressed('q', ';', "") {
    app.cancel()
  }
}

pub fn handle_quit() {
  if is_letter_pressed('q', ';', "quit") { ui.quit() }
}

fn while_browsing(edit app: App) {
  if ui.is_pressed(:delete) or ui.is_pressed(:backspace) { app.clear_cell() }
  if is_letter_pressed('b', 'β', "ballast") { app.propose_ballast() }
  if is_letter_pressed('a', 'α', "add stage") { app.add_stage() }
  if is_letter_pressed('x', 'χ', "remove") { app.remove_stage() }
  if ui.is_pressed(:char('[')) { app.move_grain(-1) }
  if ui.is_pressed(:char(']')) { app.move_grain(1) }
  if is_letter_pressed('n', 'ν', "next plan") { app.next_exercise() }
  if is_letter_pressed('u', 'θ', "undo") { app.undo() }
  if ui.is_pressed(:char('?'), help: "help") { app.show_help() }
  handle_quit()
  type_the_rest(edit app)
}

pub fn handle(edit app: App) {
  // Under a proposal, Enter is the only key that changes the plan, and it puts that proposal there.
  claim if old app.mode is :reviewing(proposal) {
    app.sheet.plan
      == if ui.is_pressed(:enter) returned true { proposal } else { old app.sheet.plan }
  }

  // No one key both asks for a proposal and accepts it.
  claim if old app.mode is not :reviewing(_) { App.accept_proposal never called }

  ui.intercept_keys(_ => {
    app.clear_notice()
    false
  })

  if app.mode is not :reading_help { move_around(edit app) }
  match app.mode {
    :browsing => while_browsing(edit app)
    :typing(_) => while_typing(edit app)
    :reviewing(_) => while_reviewing(edit app)
    :reading_help => while_reading_help(edit app)
  }
}
