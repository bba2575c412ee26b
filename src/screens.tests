// Runs the view with no terminal, for the tests of what's on the screen.
import extra/term_ui as ui
import extra/tui { Frame }
import ./app { App }
import ./design { Design }
import ./view

pub const left = "\x1b[D"
pub const right = "\x1b[C"
pub const up = "\x1b[A"
pub const down = "\x1b[B"
pub const shift_tab = "\x1b[Z"

pub data Screen { app: App, session: ui.Session }

pub fn Screen.new(take design: Design, columns: Int = 80, rows: Int = 24) -> Screen {
  Screen { app: App(design), session: ui.Session.new((columns, rows)) }
}

// Types these keys, and returns what's then drawn.
pub fn Screen.frame(edit self, keys: Str = "") -> Frame {
  @session.send_keys(keys, uses_alt: false)
  @session.render((edit provider) => with ui.View = edit provider { view.show(edit @app) })
}

pub fn frame_after(take design: Design, keys: Str, columns: Int = 80) -> Frame {
  var screen = Screen(design, columns)
  screen.frame(keys)
}

pub fn screen_after(take design: Design, keys: Str, columns: Int = 80) -> Text {
  frame_after(design, keys, columns).text()
}

pub fn app_after(take design: Design, keys: Str) -> App {
  var screen = Screen(design)
  _ = screen.frame(keys)
  screen.app
}
