// What the screen shows, and where each key goes.
import extra/term_ui as ui
import extra/tui { Keystroke, Style }
import ./app { App, Page }
import ./commands { Command }
import ./forms
import ./geometry { decimal_text }
import ./offers { Listing }
import ./panels
import ./plan

fn command_for(event: tui.Event) -> Command? {
  stroke = try Keystroke.from_event(event)
  Command.all.first_where(command => Keystroke.read(command.key) == stroke)
}

// This runs again after every key, so it changes the state only inside a handler.
pub fn show(edit app: App) {
  if app.page is not none { return page_view(edit app) }

  ui.intercept_keys(event => {
    if app.form is not none { return false }
    commands.press(edit app, command_for(event) else return false)
    true
  })

  if ui.is_pressed(:char('q')) { ui.quit() }
  ui.with_size((_, rows) => sketch(app, rows))
  status_line(app)
  form_dialog(edit app)
}

fn page_view(edit app: App) {
  edit page = app.page else return
  ui.panel(copy page.title, () => ui.with_size((columns, _) => page_lines(edit page, columns)))
  if page.listing is some(listing) and not listing.problem.is_empty() {
    ui.text(listing.problem, style: Style { color: :red })
  }

  save_warning(app.save_problem)
  has_offers = page.listing is not none
  hints = if has_offers { "↑ ↓ choose  ← → scroll  Enter take" } else { "arrows scroll" }
  ui.label("{hints}  Esc back", style: Style { dim: true })
  if has_offers and ui.is_pressed(:enter) { offers.take_chosen(edit app) }
  for key in [tui.Key.escape, :char('q'), :char('r'), :char('?')] {
    if ui.is_pressed(key) { app.page = none }
  }
}

const sideways_step = 8

// A list keeps this much room for its scrollbar, even when it has none.
const scrollbar_width = 1

fn page_lines(edit page: Page, columns: Size) {
  last_column = max(page.width - (columns - scrollbar_width), 0)

  // The terminal may have been widened since the page was scrolled.
  column = min(page.column, last_column)
  if edit page.listing is some(listing) {
    // The lines above the offers stay in view.
    labels(page.lines, column)
    offer_list(edit listing, column)
  } else {
    ui.scroll_list("page", page.lines.size, at => ui.label(page.lines[at], first_column: column))
  }

  if ui.is_pressed(:left) { page.column = max(column - sideways_step, 0) }
  if ui.is_pressed(:right) { page.column = min(column + sideways_step, last_column) }
}

fn labels(lines: [Text], column: Size) {
  for line in lines { ui.label(line, first_column: column) }
}

fn offer_list(edit listing: Listing, column: Size) {
  chosen = ui.list("offers", listing.items.size, listing.chosen, at => {
    labels(listing.items[at].lines, column)
  })

  if chosen != listing.chosen { (listing.chosen, listing.problem) = (chosen, "") }
}

fn form_dialog(edit app: App) {
  edit form = app.form else return
  var is_submitted = false, is_canceled = false
  ui.dialog("form", form.title, () => {
    for edit entry in form.entries {
      ui.row(() => {
        ui.label("{entry.field.label}", width: :fixed(16))
        if ui.text_input(entry.field.name, edit entry.typed, entry.preset) { is_submitted = true }
      })
    }

    ui.text(form.problem, style: Style { color: :red })
    ui.label("Type to replace. Tab next, Enter OK, Esc back", style: Style { dim: true })
    if ui.is_pressed(:escape) { is_canceled = true }
  })

  if is_submitted { forms.submit(edit app) }
  if is_canceled { app.form = none }
}

const side_width = 34

fn sketch(app: App, rows: Size) {
  size = app.design().housing.text()
  moves = "{if app.snaps { "snap" } else { "free" }} {decimal_text(app.step)} mm"
  ui.row(height: :fill, () => {
    ui.panel("Plane {app.selected.plane} · {size} · {moves}", width: :fill, () => {
      ui.canvas((edit frame) => plan.draw(edit frame, app))
    })

    ui.column(width: :fixed(side_width), () => {
      panels.settings(app, max(rows / 5, 1))
      panels.selection(app)
    })
  })

  panels.shaft_table(app, max(rows / 5, 1))
  panels.problem(app)
}

const key_hints = "? keys  s shaft  g gear  arrows move  Tab next  [ ] plane  Space setting  q quit"

fn save_warning(problem: Text?) {
  if problem is some(reason) {
    ui.text("Not saved: {reason}", Style { color: :red, bold: true })
  }
}

fn status_line(app: App) {
  save_warning(app.save_problem)
  if not app.notice.is_empty() { return ui.label(app.notice, style: Style { color: :yellow }) }
  ui.label(key_hints, style: Style { dim: true })
}
