// What the screen shows, and where each key goes.
import extra/term_ui as ui
import extra/tui { Keystroke, Style }
import ./app { App }
import ./commands { Command }
import ./geometry { decimal_text }
import ./plan

fn command_for(event: tui.Event) -> Command? {
  stroke = try Keystroke.from_event(event)
  Command.all.first_where(command => Keystroke.read(command.key) == stroke)
}

// This runs again after every key, so it changes the state only inside a handler.
pub fn show(edit app: App) {
  ui.intercept_keys(event => {
    commands.press(edit app, command_for(event) else return false)
    true
  })

  if ui.is_pressed(:char('q')) { ui.quit() }
  ui.panel("Plane {app.selected.plane}", height: :fill, () => {
    ui.canvas((edit frame) => plan.draw(edit frame, app))
  })

  details(app)
  status_line(app)
}

fn details(app: App) {
  shaft = app.shaft() else return ui.text("Press s to add a shaft.")
  ui.label("{shaft.title()} at {decimal_text(shaft.center.x)}, {decimal_text(shaft.center.y)}")
}

fn status_line(app: App) {
  if not app.notice.is_empty() { return ui.label(app.notice, style: Style { color: :yellow }) }
  ui.label("s shaft  arrows move  q quit", style: Style { dim: true })
}
