// Runs the program with no terminal, and reads back what it shows.
import extra/term_ui as ui
import extra/tui { Frame }
import ../app { App }
import ../keys
import ../plan { Hours }
import ../view

const smallest_window = (80, 24)

// The program, running in a window.
pub data Window { app: App, session: ui.Session }

pub fn Window.new(size: (Int, Int) = smallest_window, take app: App = App.new()) -> Window {
  Window { app, session: ui.Session.new(size) }
}

// Handles the keys that are waiting, and draws the screen.
pub fn Window.draw(edit self) -> Frame {
  @session.render((edit provider) => with ui.View = edit provider { view.show(edit @app) })
}

// The keys reach the program in one burst, as they do if they're pressed during a search.
pub fn Window.send(edit self, burst: Str) { @session.send_keys(burst, uses_alt: false) }

pub fn Window.press(edit self, burst: Str) -> Frame {
  @send(burst)
  @draw()
}

// Goes on from `app`, with a pause between each burst of keys and the next. It draws nothing, so
// that a test can afford thousands of calls.
pub fn after_bursts(app: App, bursts: [Str]) -> App {
  var window = Window(app: app)
  for burst in bursts { window.send(burst) }
  _ = window.session.render((edit provider) => with ui.View = edit provider {
    keys.handle(edit window.app)
  })

  window.app
}

// The functions that take `typed` all begin from a fresh start.
pub fn app_after(typed: Str) -> App {
  var window = Window()
  _ = window.press(typed)
  window.app
}

pub fn frame_after(typed: Str, size: (Int, Int) = smallest_window) -> Frame {
  var window = Window(size)
  _ = window.draw()
  window.press(typed)
}

// The words, with one space between each two, whatever line they're on.
pub fn single_spaced(text: Str) -> Text { text.words().list().join(" ") }

pub fn screen_after(typed: Str) -> Text { single_spaced(frame_after(typed).text()) }

// The table's lines for the start and each stage.
pub fn table_after(typed: Str) -> List<Text> {
  lines = frame_after(typed).text().lines().map(single_spaced)
  headings = lines.find_where(line => line.starts_with("Stage h")) else panic("there's no table")
  footer = lines.find_where(line => line.starts_with("After") or line.starts_with("At start"))
    else panic("the table has no footer")
  lines[headings + 1..footer]
}

pub fn hours_after(typed: Str) -> List<Hours> {
  app_after(typed).sheet.plan.stages.map(stage => stage.hours)
}

// Each stage's Aft, Mid and Fore.
pub fn ballast_after(typed: Str) -> List<(Int, Int, Int)> {
  app_after(typed).sheet.plan.stages
    .map(stage => (Int(stage.moves[5]), Int(stage.moves[6]), Int(stage.moves[7])))
}

// A short plan, with a half-typed entry or under a proposal. The test runs once for each.
pub fn awaiting_enter() -> App {
  app = app_after(each("xxx12", "xxxb"))
  expect app.mode is :typing(_) | :reviewing(_)
  app
}
