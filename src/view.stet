// What the screen shows, and what each key does.
import extra/term_ui as ui
import ./app { App }
import ./hull

pub fn show(edit app: App) {
  depths = hull.depths(app.load)
  ui.label("Cargo Hold by Hold")
  ui.label("Aft {hull.to_cm(depths.aft)} cm, fore {hull.to_cm(depths.fore)} cm")
  if ui.is_pressed(:char('q'), help: "quit") { ui.quit() }
  ui.key_help()
}
