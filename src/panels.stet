// The figures around the drawing: the settings, the selected shaft, and the table of all shafts.
import extra/term_ui as ui
import extra/tui { Frame, Run, Style }
import ./app { App }
import ./assembly { is_free }
import ./collisions
import ./design { Gear, Setting }
import ./dots { Ink }
import ./geometry { Plane, decimal_text }
import ./plan
import ./train { Motion }
import ./wording {
  collision_text, conflict_text, gear_name, off_by_text, ratio_text, rpm_text, speed_text,
}

const muted = Style { dim: true }

// Returns the first of `room` items to show, so that the selected one is near the middle.
fn first_shown(selected: Size, count: Size, room: Size) -> Size {
  max(min(selected - room / 2, count - room), 0)
}

pub fn settings(app: App, max_rows: Size) {
  all = app.design().settings
  first = first_shown(app.selected.setting, all.size, max_rows)
  ui.panel("Setting {app.selected.setting + 1} of {all.size}", () => {
    for at in first..min(first + max_rows, all.size) {
      ratio = app.study().ratio(at)
      ui.row(gap: 1, () => {
        ui.label(all[at].name, Style { reverse: at == app.selected.setting }, width: :fixed(8))
        ui.label(
          ratio_text(ratio),
          if ratio is :locked { Ink.locked.style } else { Style {} },
          width: :fill,
        )
        if ratio is :exact(exact) { ui.label(exact.decimal_text(), muted, width: :fit) }
      })
    }

    if app.setting().wanted_ratio is some(wanted) {
      ratio = app.study().ratio(app.selected.setting)
      off_by = if ratio is :exact(exact) { ": {off_by_text(exact, wanted)}" } else { "" }
      ui.label("Wanted {decimal_text(wanted)}{off_by}", muted)
    }
  })
}

fn motion_text(motion: Motion) -> Text {
  if motion is :idle(_) { "  idle" } else { "{plan.arrow(motion)} {speed_text(motion)}" }
}

fn mount_text(gear: Gear, setting: Setting) -> Str {
  if gear.clutch is none { "fixed" } else if gear.is_held(setting) { "engaged" } else { "released" }
}

fn gear_details(app: App, at: Size) {
  assembly = app.study().assembly
  gear = assembly.gears[at].gear
  ui.label(
    "{gear.teeth} teeth, module {decimal_text(gear.tooth_size)}, {mount_text(gear, app.setting())}"
  )
  if gear.is_kept { ui.label("This gear is kept") }
  partners = assembly.meshes
    .filter(mesh => mesh.a == at or mesh.b == at)
    .map(mesh => gear_name(app.study(), if mesh.a == at { mesh.b } else { mesh.a }))
  ui.label(if partners.is_empty() { "Not in mesh" } else { "Meshes with {partners.join(", ")}" })

  motion = app.running().gears[at]
  ui.label("Gear speed {motion_text(motion).trim()}", plan.ink_for(motion).style)
}

pub fn selection(app: App) {
  shaft = app.shaft() else return ui.panel("Start", height: :fill, () => {
    ui.text("Press s to add a shaft, and g to give it a gear. Add another, and move it into mesh.")
  })

  ui.panel("Shaft {shaft.title()}", height: :fill, () => {
    (x, y) = (decimal_text(shaft.center.x), decimal_text(shaft.center.y))
    ui.label(
      "At {x}, {y}  Ø{decimal_text(shaft.diameter)}{if shaft.is_stub { " stub" } else { "" }}"
    )
    found = app.study().assembly.gears.find_where(mounted => {
      mounted.shaft == app.selected.shaft and mounted.gear.plane == app.selected.plane
    })

    if found is some(at) { gear_details(app, at) } else { ui.label("No gear on this plane", muted) }
  })
}

const plane_width = 8

// The text has to be no wider than a plane's column.
fn centered(text: Str, fill: Str, style: Style) -> List<Run> {
  spare = plane_width - text.char_count()
  [
    Run { text: fill.repeat(spare / 2), style: muted },
    Run { text, style },
    Run { text: fill.repeat(spare - spare / 2), style: muted },
  ]
}

// Returns a length of the shaft as it's seen from the side, with the teeth of any gear that's
// there.
fn side_view(app: App, shaft: Size, plane: Plane) -> List<Run> {
  line = if collisions.reaches(app.design().shafts[shaft], plane) { "─" } else { " " }
  is_selected = shaft == app.selected.shaft and plane == app.selected.plane
  gears = app.study().assembly.gears
  at = gears.find_where(mounted => mounted.shaft == shaft and mounted.gear.plane == plane)
    else return centered(line.repeat(2), line, Style { ..muted, reverse: is_selected })

  gear = gears[at].gear
  text = if gear.clutch is none {
    "{gear.teeth}"
  } else if gear.is_held(app.setting()) {
    "[{gear.teeth}]"
  } else {
    "({gear.teeth})"
  }

  centered(text, line, Style { ..plan.ink_of(app, :gear(at)).style, reverse: is_selected })
}

// Draws a column of the table, and returns its width. Text that's too long ends in an ellipsis.
fn put_column(edit frame: Frame, left: Size, heading: Str, cells: [Run]) -> Size {
  widest = cells.map(cell => tui.display_width(cell.text)).max() else 0
  width = min(max(widest, heading.size), frame.columns / 4)
  frame.put(left, 0, heading, muted)
  for row, cell in cells {
    frame.put(left, row + 1, tui.truncate(cell.text, width), cell.style)
  }

  width + 2
}

fn draw_shaft_table(edit frame: Frame, app: App) {
  count = app.design().shafts.size
  room = max(frame.rows - 1, 0)
  first = first_shown(app.selected.shaft, count, room)
  shown = List.filled_by(min(room, count - first), row => first + row)
  motions = app.running().shafts

  var left = put_column(edit frame, 0, "Shaft", shown.map(at => Run {
    text: app.design().shafts[at].title(),
    style: Style { reverse: at == app.selected.shaft },
  }))

  left += put_column(edit frame, left, "Speed", shown.map(at => Run {
    text: motion_text(motions[at]),
    style: plan.ink_for(motions[at]).style,
  }))

  left += put_column(edit frame, left, "rpm", shown.map(at => Run {
    text: rpm_text(app.study(), motions[at]),
  }))

  columns = max((frame.columns - left) / plane_width, 0)
  first_plane = max(app.selected.plane - max(columns - 1, 0), 1)
  for column in 0..columns {
    (plane, at) = (first_plane + column, left + column * plane_width)
    style = if plane == app.selected.plane { Style { bold: true } } else { muted }
    frame.put(at + 1, 0, tui.truncate("Pl. {plane}", plane_width - 1), style)
    for row, shaft in shown { frame.put_row(at, row + 1, side_view(app, shaft, plane)) }
  }
}

pub fn shaft_table(app: App, max_rows: Size) {
  rows = min(app.design().shafts.size, max_rows) + 1
  ui.panel("Speeds in {app.setting().name} · [engaged] (released)", () => {
    ui.canvas(height: :fixed(rows), (edit frame) => draw_shaft_table(edit frame, app))
  })
}

fn all_clear() {
  ui.label("Nothing collides, and nothing is locked.", Ink.driven.style)
}

// Shows the first thing that's wrong in this setting, and how many more there are. If nothing is,
// it names any other setting that has a lock.
pub fn problem(app: App) {
  spec is_all_well = collisions.fits(app.design())
    and every setting in app.design().settings { is_free(app.study().assembly.run(setting)) }
  claim all_clear.calls.size == if is_all_well { 1 } else { 0 }

  (conflicts, found) = (app.running().conflicts, app.study().collisions)
  count = conflicts.size + found.size
  more = if count > 1 { "[1 of {count}] " } else { "" }
  if conflicts.first() is some(conflict) {
    ui.text("{more}Locked: {conflict_text(app.study(), conflict)}", Ink.locked.style)
  } else if found.first() is some(collision) {
    ui.text("{more}Collision: {collision_text(app.study(), collision)}", Ink.collision.style)
  } else if app.study().runs.find_where(run => not run.conflicts.is_empty()) is some(at) {
    name = app.design().settings[at].name
    ui.text("Nothing collides, but something is locked in {name}.", Ink.locked.style)
  } else {
    all_clear()
  }
}
