// What the screen shows, and where each key goes.
import extra/term_ui as ui
import extra/tui { Keystroke, Style }
import ./app { App }
import ./commands { Command }
import ./forms
import ./geometry { decimal_text }
import ./plan

fn command_for(event: tui.Event) -> Command? {
  stroke = try Keystroke.from_event(event)
  Command.all.first_where(command => Keystroke.read(command.key) == stroke)
}

// This runs again after every key, so it changes the state only inside a handler.
pub fn show(edit app: App) {
  ui.intercept_keys(event => {
    if app.form is not none { return false }
    commands.press(edit app, command_for(event) else return false)
    true
  })

  if ui.is_pressed(:char('q')) { ui.quit() }
  ui.panel("Plane {app.selected.plane}", height: :fill, () => {
    ui.canvas((edit frame) => plan.draw(edit frame, app))
  })

  details(app)
  status_line(app)
  form_dialog(edit app)
}

fn form_dialog(edit app: App) {
  edit form = app.form else return
  var is_submitted = false, is_canceled = false
  ui.dialog("form", form.title, () => {
    for edit entry in form.entries {
      ui.row(() => {
        ui.label(" {entry.field.label}", width: :fixed(16))
        if ui.text_input(entry.field.name, edit entry.typed, entry.offered) { is_submitted = true }
      })
    }

    ui.text(form.problem, style: Style { color: :red })
    ui.label(" Type to replace. Tab next, Enter OK, Esc cancel", style: Style { dim: true })
    if ui.is_pressed(:escape) { is_canceled = true }
  })

  if is_submitted { forms.submit(edit app) }
  if is_canceled { app.form = none }
}

fn details(app: App) {
  shaft = app.shaft() else return ui.text("Press s to add a shaft.")
  ui.label("{shaft.title()} at {decimal_text(shaft.center.x)}, {decimal_text(shaft.center.y)}")
}

fn status_line(app: App) {
  if not app.notice.is_empty() { return ui.label(app.notice, style: Style { color: :yellow }) }
  ui.label("s shaft  arrows move  q quit", style: Style { dim: true })
}
