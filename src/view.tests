// A Session runs the view with no terminal.

test "the screen shows the depth at each end" {
  var app = App {}, session = ui.Session.new((80, 24))
  frame = session.render((edit provider) => with ui.View = edit provider { show(edit app) })
  expect frame.text().contains("Aft 304 cm, fore 165 cm")
}
