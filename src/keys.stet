// What each key does.
import unicode
import extra/term_ui as ui
import extra/tui { Event }
import ./app { App }

const page_rows = 5

// `greek` is what the same key sends while the keyboard is switched to Greek.
fn is_letter_pressed(latin: Char, greek: Char, help: Str) -> Bool {
  ui.is_pressed(:char(latin), help: help) or ui.is_pressed(:char(greek))
}

// Some terminals send it as Ctrl-H.
fn is_backspace_pressed(help: Str) -> Bool {
  ui.is_pressed(:backspace, help: help) or ui.is_pressed(:char('h'), mods: :ctrl)
}

fn move_around(edit app: App) {
  claim if old app.mode is :reviewing(_) {
    app.mode == old app.mode and app.sheet.plan == old app.sheet.plan
  } else {
    app.mode is not :reviewing(_)
  }

  claim ui.is_pressed(:enter) never called

  if ui.is_pressed(:up) { app.move_selection(-1, 0) }
  if ui.is_pressed(:down) { app.move_selection(1, 0) }
  if ui.is_pressed(:left) or ui.is_pressed(:tab, mods: :shift) { app.move_selection(0, -1) }
  if ui.is_pressed(:right) or ui.is_pressed(:tab) { app.move_selection(0, 1) }
  if ui.is_pressed(:page_up) { app.move_selection(-page_rows, 0) }
  if ui.is_pressed(:page_down) { app.move_selection(page_rows, 0) }
  if ui.is_pressed(:home) { app.move_selection(-app.sheet.row, 0) }
  if ui.is_pressed(:end) { app.move_selection(app.sheet.plan.stages.size, 0) }
}

// Whatever isn't a command is typed, even if it will be refused, since dropping a character would
// turn 2,5 into 25. So this comes after the commands.
fn type_the_rest(edit app: App) {
  ui.on_event(event => {
    match event {
      :key(:char(char), :plain) => app.type_text("{char}")
      :paste(text) => app.type_text(unicode.trim(text))
      else => return false
    }

    true
  })
}

// A terminal sends a special key as Esc and a few characters, so any that the table doesn't use may
// really be Esc and the keys behind it. Esc, [ and b arrive as Shift-Down.
fn may_hide_escape(event: Event) -> Bool {
  match event {
    :key(:char(_), :plain | :ctrl) | :paste(_) | :mouse(_) => false
    :key(key, mods) => mods is not :plain or key is :insert | :function(_)
    :unknown(bytes) => bytes.starts_with("\x1b")
    :focus_gained | :focus_lost | :answer(_, _) => true  // The program asks for none of these.
  }
}

// For what Enter would put in the plan, where a missed Esc does harm.
fn cancel_on_escape(edit app: App, help: Str) {
  if ui.is_pressed(:escape, help: help) { app.cancel() }
  ui.on_event(event => {
    if not may_hide_escape(event) { return false }
    app.drop_for_unused_key()
    true
  })
}

// Esc and then [ or O arrive as Alt with that key, if they begin no special key. Both count, since
// without its [, the next b would make the declined proposal again. Returns true if it took them.
fn take_escape_pair(edit app: App) -> Bool {
  if ui.is_pressed(:char('['), mods: :alt) {
    app.cancel()
    app.move_grain(-1)
  } else if ui.is_pressed(:char('O'), mods: :alt) {
    app.cancel()
    app.type_text("O")
  } else {
    return false
  }

  true
}

fn while_typing(edit app: App) {
  if ui.is_pressed(:enter, help: "set") { app.finish_entry() }
  cancel_on_escape(edit app, "cancel")
  if is_backspace_pressed("erase") { app.erase_char() }
  type_the_rest(edit app)
}

fn while_reviewing(edit app: App) {
  if ui.is_pressed(:enter, help: "accept") { app.accept_proposal() }
  cancel_on_escape(edit app, "keep my plan")
}

fn while_reading_help(edit app: App) {
  if ui.is_pressed(:escape, help: "back")
      or ui.is_pressed(:char('?'))
      or is_letter_pressed('q', ';', "") {
    app.cancel()
  }
}

fn while_confirming_quit(edit app: App) {
  if is_letter_pressed('y', 'υ', "quit") { ui.quit() }
  if is_letter_pressed('n', 'ν', "go back") or ui.is_pressed(:escape, help: "go back") {
    app.cancel()
  }
}

pub fn quit_without_asking() {
  if is_letter_pressed('q', ';', "quit") { ui.quit() }
}

fn while_browsing(edit app: App) {
  if ui.is_pressed(:delete) or is_backspace_pressed("") { app.clear_cell() }
  if is_letter_pressed('b', 'β', "ballast") { app.propose_ballast() }
  if is_letter_pressed('f', 'φ', "") { app.propose_ballast_from_selection() }
  if is_letter_pressed('t', 'τ', "hours") { app.set_shortest_hours() }
  if is_letter_pressed('a', 'α', "add stage") { app.add_stage() }
  if is_letter_pressed('x', 'χ', "remove") { app.remove_stage() }
  if ui.is_pressed(:char('[')) { app.move_grain(-1) }
  if ui.is_pressed(:char(']')) { app.move_grain(1) }
  if is_letter_pressed('n', 'ν', "next plan") { app.next_exercise() }
  if is_letter_pressed('u', 'θ', "undo") { app.undo() }
  if ui.is_pressed(:char('?'), help: "help") { app.show_help() }
  if is_letter_pressed('q', ';', "quit") { app.ask_to_quit() }
  type_the_rest(edit app)
}

pub fn handle(edit app: App) {
  // Under a proposal, Enter is the only key that changes the plan, and it puts that proposal there.
  // Esc and [ are two keys, so the proposal has gone by the time that the grain moves.
  claim if old app.mode is :reviewing(proposal) {
    if ui.is_pressed(:char('['), :alt) returned true {
      app.mode is :browsing and App.accept_proposal never called
    } else {
      app.sheet.plan
        == if ui.is_pressed(:enter) returned true { proposal.plan } else { old app.sheet.plan }
    }
  }

  // No key puts another proposal in its place.
  claim if old app.mode is :reviewing(_) and app.mode is :reviewing(_) { app.mode == old app.mode }

  // Esc ends a proposal, so there's nothing left for a later Enter to accept.
  claim if old app.mode is :reviewing(_) and ui.is_pressed(:escape) returned true {
    app.mode is :browsing
  }

  // No one key both asks for a proposal and accepts it.
  claim if old app.mode is not :reviewing(_) { App.accept_proposal never called }

  // It quits only once it has asked, and then exactly when the answer is y.
  spec is_asking = old app.mode is :confirming_quit
  claim (ui.quit called)
    == (is_asking
      and (ui.is_pressed(:char('y')) returned true or ui.is_pressed(:char('υ')) returned true))

  // No answer changes the plan or the selection, unless it's Esc and then a [ for the table.
  claim if is_asking and not (ui.is_pressed(:char('['), :alt) returned true) {
    app.sheet == old app.sheet
  }

  ui.intercept_keys(_ => {
    app.clear_notice()
    false
  })

  if take_escape_pair(edit app) { return }
  if app.mode is not :reading_help | :confirming_quit { move_around(edit app) }
  match app.mode {
    :browsing => while_browsing(edit app)
    :typing(_) => while_typing(edit app)
    :reviewing(_) => while_reviewing(edit app)
    :reading_help => while_reading_help(edit app)
    :confirming_quit => while_confirming_quit(edit app)
  }
}
