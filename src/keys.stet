// What each key does.
import extra/term_ui as ui
import ./app { App }

const page_rows = 5

fn move_around(edit app: App) {
  if ui.is_pressed(:up) { app.move_selection(-1, 0) }
  if ui.is_pressed(:down) { app.move_selection(1, 0) }
  if ui.is_pressed(:left) { app.move_selection(0, -1) }
  if ui.is_pressed(:right) or ui.is_pressed(:tab) { app.move_selection(0, 1) }
  if ui.is_pressed(:page_up) { app.move_selection(-page_rows, 0) }
  if ui.is_pressed(:page_down) { app.move_selection(page_rows, 0) }
  if ui.is_pressed(:home) { app.move_selection(-app.sheet.row, 0) }
  if ui.is_pressed(:end) { app.move_selection(app.sheet.plan.stages.size, 0) }
}

pub fn handle(edit app: App) {
  move_around(edit app)
  if ui.is_pressed(:char('q'), help: "quit") { ui.quit() }
}
