// What each key does to the sketch.
import unicode
import ./app { App, Page, Zoom }
import ./arrows
import ./design { Design }
import ./forms { InvalidValue }
import ./geometry { Housing, Length, Plane, Point, Teeth }
import ./grid { Direction }
import ./jump
import ./refusal { Refusal }
import ./report

// A key is named as `tui.Keystroke` reads it.
pub table Command  | key: Str    | help: Str {
  add_shaft        | "s"         | "add a shaft"
  next_shaft       | "tab"       | "next shaft"
  previous_shaft   | "shift+tab" | "previous shaft"
  left             | "left"      | "move the shaft left"
  right            | "right"     | "move it right"
  up               | "up"        | "move it up"
  down             | "down"      | "move it down"
  finer_step       | ","         | "move by smaller steps"
  coarser_step     | "."         | "move by larger steps"
  jump             | "m"         | "jump into mesh"
  toggle_snap      | "f"         | "move freely, or snap"
  make_input       | "i"         | "make it the input"
  make_output      | "o"         | "make it the output"
  toggle_stub      | "t"         | "stub, or through shaft"
  edit_shaft       | "e"         | "type its place, size, name"
  remove_shaft     | "X"         | "delete the shaft"
  next_plane       | "]"         | "next plane"
  previous_plane   | "["         | "previous plane"
  edit_gear        | "g"         | "add or change a gear"
  more_teeth       | "+"         | "one tooth more"
  fewer_teeth      | "-"         | "one tooth fewer"
  remove_gear      | "x"         | "delete the gear"
  toggle_kept      | "k"         | "keep its teeth, or don't"
  toggle_clutch    | "c"         | "clutch the gear, or fix it"
  toggle_engaged   | "enter"     | "engage or release it"
  next_setting     | "space"     | "next clutch setting"
  previous_setting | "b"         | "previous setting"
  add_setting      | "a"         | "add a setting"
  edit_setting     | "A"         | "its name, wanted ratio"
  find_teeth       | "w"         | "find teeth for that ratio"
  remove_setting   | "D"         | "delete the setting"
  edit_housing     | "h"         | "housing and input speed"
  zoom_in          | "z"         | "zoom in on the shaft"
  zoom_out         | "Z"         | "zoom out"
  undo             | "u"         | "undo"
  redo             | "U"         | "redo"
  show_table       | "r"         | "ratio table"
  show_help        | "?"         | "these keys"
}

const steps: List<Length> = [0.01, 0.1, 0.5, 1, 2, 5, 10, 20, 50, 100, 1000]

// Does what the key asks, or leaves a notice that says why not.
pub fn press(edit app: App, command: Command) {
  app.notice.clear()
  was_moving = replace(edit app.is_moving, false)
  perform(edit app, command, was_moving) catch reason { app.notice = "{reason}" }
}

fn perform(edit app: App, command: Command, was_moving: Bool) {
  setting = app.selected.setting
  match command {
    :add_shaft => add_shaft(edit app)
    :next_shaft => select_shaft(edit app, 1)
    :previous_shaft => select_shaft(edit app, -1)
    :left => move_shaft(edit app, :left, was_moving)
    :right => move_shaft(edit app, :right, was_moving)
    :up => move_shaft(edit app, :up, was_moving)
    :down => move_shaft(edit app, :down, was_moving)
    :finer_step => app.step = steps.last_where(step => step < app.step) else app.step
    :coarser_step => app.step = steps.first_where(step => step > app.step) else app.step
    :jump => jump_into_mesh(edit app)
    :toggle_snap => app.snaps = not app.snaps
    :make_input => change_shaft(edit app, (edit design, shaft) => design.give_role(shaft, :input))
    :make_output => change_shaft(edit app, (edit design, shaft) => design.give_role(shaft, :output))
    :toggle_stub => change_shaft(edit app, (edit design, shaft) => design.toggle_stub(shaft))
    :edit_shaft => app.form = forms.for_shaft(app)
    :remove_shaft => change_shaft(edit app, (edit design, shaft) => design.remove_shaft(shaft))
    :next_plane => app.selected.plane = app.selected.plane.checked_add(1) else app.selected.plane
    :previous_plane => if app.selected.plane > 1 { app.selected.plane -= 1 }
    :edit_gear => app.form = forms.for_gear(app)
    :more_teeth => add_teeth(edit app, 1)
    :fewer_teeth => add_teeth(edit app, -1)
    :remove_gear =>
      change_gear(edit app, (edit design, shaft, plane) => design.remove_gear(shaft, plane))
    :toggle_kept =>
      change_gear(edit app, (edit design, shaft, plane) => design.toggle_kept(shaft, plane))
    :toggle_clutch => change_gear(
      edit app,
      (edit design, shaft, plane) => design.toggle_clutch(shaft, plane, setting),
    )
    :toggle_engaged => change_gear(
      edit app,
      (edit design, shaft, plane) => design.toggle_engaged(shaft, plane, setting),
    )
    :next_setting => select_setting(edit app, 1)
    :previous_setting => select_setting(edit app, -1)
    :add_setting => app.form = forms.for_new_setting(app)
    :edit_setting => app.form = forms.for_setting(app)
    :find_teeth => app.form = forms.for_search(app)
    :remove_setting => app.change((edit design) => design.remove_setting(setting))
    :edit_housing => app.form = forms.for_housing(app)
    :zoom_in => app.zoom = Zoom.of(app.zoom + 1) else app.zoom
    :zoom_out => app.zoom = Zoom.of(app.zoom - 1) else app.zoom
    :undo => app.undo()
    :redo => app.redo()
    :show_table => app.page = Page.of_text("Ratio table", report.text(app.study()))
    :show_help => app.page = Page.of_text("Keys", help_text())
  }
}

fn selected_shaft(app: App) -> Size {
  _ = app.needed_shaft()
  app.selected.shaft
}

fn change_shaft(edit app: App, apply: fn(edit Design, Size) fails Refusal) {
  shaft = selected_shaft(app)
  app.change((edit design) => apply(edit design, shaft))
}

fn change_gear(edit app: App, apply: fn(edit Design, Size, Plane) fails Refusal) {
  plane = app.selected.plane
  change_shaft(edit app, (edit design, shaft) => apply(edit design, shaft, plane))
}

fn select_shaft(edit app: App, by: Int) {
  app.selected.shaft = (selected_shaft(app) + by).floor_mod(app.design().shafts.size)
}

fn select_setting(edit app: App, by: Int) {
  app.selected.setting = (app.selected.setting + by).floor_mod(app.design().settings.size)
}

// Returns a point at so many quarters of the housing's width and height.
fn quarter_point(housing: Housing, across: Int, up: Int) -> Point {
  Point { x: housing.width.div(4, :down) * across, y: housing.height.div(4, :down) * up }
}

const spots = [(1, 2), (3, 2), (2, 3), (2, 1), (1, 3), (3, 3), (1, 1), (3, 1)]

// Returns the first spot that's clear of the other shafts, or else the middle of the housing.
fn free_spot(design: Design) -> Point {
  for (across, up) in spots {
    spot = quarter_point(design.housing, across, up)
    if design.shafts.all(shaft => shaft.center.distance_to(spot) > shaft.diameter) { return spot }
  }

  quarter_point(design.housing, 2, 2)
}

fn add_shaft(edit app: App) {
  app.change((edit design) => design.add_shaft(free_spot(design)))
  app.selected.shaft = app.design().shafts.size - 1
}

fn move_shaft(edit app: App, direction: Direction, was_moving: Bool) {
  shaft = selected_shaft(app)
  found = if app.snaps {
    arrows.step_with_snap(app.design(), shaft, direction, app.step)
  } else {
    grid.step_on_grid(app.design().shafts[shaft].center, direction, app.step)
  }

  center = found else fail Refusal.at_edge
  app.change(was_moving, (edit design) => design.move_shaft(shaft, center))
  app.is_moving = true
}

fn jump_into_mesh(edit app: App) {
  center = jump.next_mesh(app.design(), selected_shaft(app)) else fail Refusal.no_better_place
  change_shaft(edit app, (edit design, shaft) => design.move_shaft(shaft, center))
}

fn add_teeth(edit app: App, count: Int) {
  gear = app.gear() else fail Refusal.no_gear
  teeth = Teeth.of(gear.teeth + count) else fail InvalidValue { field: :teeth }
  tooth_size = gear.tooth_size
  change_gear(
    edit app,
    (edit design, shaft, plane) => design.size_gear(shaft, plane, teeth, tooth_size),
  )
}

const legend = """
  q quits. Each change is saved as you make it.
  A gear is drawn as its pitch circle, with its tips dotted. ◆ marks a mesh.
  Green is driven, magenta is locked, red collides, and faint is another plane.
  A moving shaft snaps to the yellow rings. A speed is in turns of the input.
  A stub shaft reaches only from its first gear to its last.
  """

// Lists the keys in two columns.
fn help_text() -> Text {
  half = Command.all.size.ceil_div(2)
  rows = List.filled_by(half, row => {
    var cells = List<Text>()
    for at in row..Command.all.size by half {
      cells += [Text(Command.all[at].key), Text(Command.all[at].help)]
    }

    cells
  })

  unicode.format_table(rows, [:right, :left, :right]) + "\n" + legend
}
