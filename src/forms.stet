// The forms in which exact values are typed: what each one starts with, and what it does with the
// answers.
import ./app { App }
import ./choices { Rules }
import ./design { Amount, Name, Setting, Shaft }
import ./geometry {
  Coordinate, Housing, Length, Mm, Plane, Point, Teeth, ToothSize, Wheel, decimal_text,
}
import ./offers
import ./search

pub table Field | label: Str      | hint: Str {
  name          | "Name"          | "some text"
  x             | "x (mm)"        | "from -100000 to 100000, with up to 3 decimals"
  y             | "y (mm)"        | "from -100000 to 100000, with up to 3 decimals"
  diameter      | "Diameter (mm)" | "from 0.001 to 100000, with up to 3 decimals"
  teeth         | "Teeth"         | "a whole number from 3 to 10000"
  tooth_size    | "Module (mm)"   | "from 0.05 to 100, with up to 3 decimals"
  plane         | "Plane"         | "a whole number from 1 up"
  width         | "Width (mm)"    | "from 0.001 to 100000, with up to 3 decimals"
  height        | "Height (mm)"   | "from 0.001 to 100000, with up to 3 decimals"
  rpm           | "Input rpm"     | "from 0.001 to 1000000, with up to 3 decimals"
  wanted_ratio  | "Wanted ratio"  | "from 0.001 to 1000000, with up to 3 decimals, or none"
  fewest_teeth  | "Fewest teeth"  | "a whole number from 3 to 10000"
  hunting_teeth | "Hunting teeth" | "yes or no"
}

// A value isn't one that the field's hint allows.
pub data InvalidValue { field: Field }

pub InvalidValue is Shown {
  fn text(self) -> Text { "{@field.label} has to be {@field.hint}." }
}

// A field that nothing is typed in keeps its preset value.
pub data Entry { field: Field, preset: Text, typed: Text = "" }

pub type Subject = shaft | new_gear | gear | new_setting | setting | housing | search

pub data Form { subject: Subject, title: Text, entries: List<Entry>, problem: Text = "" }

fn form_of(subject: Subject, title: Str, presets: [(Field, Text)]) -> Form {
  Form { subject, title, entries: presets.map(((field, preset)) => Entry { field, preset }) }
}

pub fn for_shaft(app: App) -> Form {
  shaft = app.needed_shaft()
  form_of(:shaft, "Shaft {shaft.name}", [
    (:x, decimal_text(shaft.center.x)),
    (:y, decimal_text(shaft.center.y)),
    (:diameter, decimal_text(shaft.diameter)),
    (:name, Text(shaft.name)),
  ])
}

// Returns the gear that would mesh with `other` from this center, if a whole number of teeth does.
fn partner_for(other: Wheel, center: Point) -> Wheel? {
  both = (4 * center.distance_to(other.center).units + other.tooth_size.units)
    / (2 * other.tooth_size.units)
  wheel = Wheel { ..other, center, teeth: try Teeth.of(both - other.teeth) }
  if wheel.meshes_with(other) { wheel } else { none }
}

// Suggests a gear that meshes with the nearest one, or else one that has its tooth size.
fn suggested_gear(app: App, shaft: Shaft) -> (Teeth, ToothSize) {
  plane = app.selected.plane
  wheels = app.study().assembly.gears
    .map(mounted => mounted.wheel)
    .sorted_by(wheel => (wheel.plane != plane, wheel.center.distance_to(shaft.center)))
  nearest = wheels.first() else return (20, 2)
  if nearest.plane == plane and partner_for(nearest, shaft.center) is some(partner) {
    return (partner.teeth, partner.tooth_size)
  }

  (20, nearest.tooth_size)
}

// The form is for the selected gear, or for a new one if the shaft has none on this plane.
pub fn for_gear(app: App) -> Form {
  shaft = app.needed_shaft()
  plane = app.selected.plane
  if app.gear() is some(gear) {
    return form_of(:gear, "Gear {shaft.name}.{plane}", [
      (:teeth, "{gear.teeth}"),
      (:tooth_size, decimal_text(gear.tooth_size)),
      (:plane, "{plane}"),
    ])
  }

  (teeth, tooth_size) = suggested_gear(app, shaft)
  form_of(:new_gear, "New gear {shaft.name}.{plane}", [
    (:teeth, "{teeth}"),
    (:tooth_size, decimal_text(tooth_size)),
  ])
}

fn ordinal(number: Size) -> Text {
  ending = match number % 10 {
    _ if 11 <= number % 100 <= 13 => "th"
    1 => "st"
    2 => "nd"
    3 => "rd"
    else => "th"
  }

  "{number}{ending}"
}

pub fn for_new_setting(app: App) -> Form {
  var number = 1
  while app.design().settings.any(setting => setting.name == ordinal(number)) { number += 1 }
  form_of(:new_setting, "New setting", [(:name, ordinal(number)), (:wanted_ratio, "none")])
}

pub fn for_setting(app: App) -> Form {
  setting = app.setting()
  form_of(:setting, "Setting {setting.name}", [
    (:name, Text(setting.name)),
    (:wanted_ratio, setting.wanted_ratio.map(ratio => decimal_text(ratio)) else "none"),
  ])
}

pub fn for_housing(app: App) -> Form {
  form_of(:housing, "Housing and drive", [
    (:width, decimal_text(app.design().housing.width)),
    (:height, decimal_text(app.design().housing.height)),
    (:rpm, decimal_text(app.design().input_rpm)),
  ])
}

pub fn for_search(app: App) -> Form {
  // If there's nothing to search for, that's refused before any question is asked.
  _ = search.Problem(app.study(), app.selected.setting)
  form_of(:search, "Find teeth for {app.setting().name}", [
    (:fewest_teeth, "{app.rules.fewest_teeth}"),
    (:hunting_teeth, if app.rules.is_hunting { "yes" } else { "no" }),
  ])
}

fn Form.answer(self, field: Field) -> Str {
  entry = @entries.first_where(entry => entry.field == field) else panic("the form has that field")
  if entry.typed.is_blank() { entry.preset } else { entry.typed.trim() }
}

// Returns the field's value, or fails if it isn't valid.
fn Form.read<T: Owned>(self, field: Field, parse: fn(Str) -> T?) -> T {
  parse(@answer(field)) else fail InvalidValue { field }
}

fn Form.coordinate(self, field: Field) -> Coordinate {
  @read(field, text => Coordinate.of(try Mm.read(text)))
}

fn Form.length(self, field: Field) -> Length { @read(field, text => Length.of(try Mm.read(text))) }

fn Form.name(self) -> Name { @read(:name, text => Name.of(text)) }

fn Form.gear_size(self) -> (Teeth, ToothSize) {
  (
    @read(:teeth, text => Teeth.of(try text.to_int())),
    @read(:tooth_size, text => ToothSize.of(try Mm.read(text))),
  )
}

fn read_amount(text: Str) -> Amount? { Amount.of(try design.Number.read(text)) }

fn Form.setting(self) -> Setting {
  if @answer(:wanted_ratio) == "none" { return Setting { name: @name() } }
  Setting { name: @name(), wanted_ratio: @read(:wanted_ratio, read_amount) }
}

table read_yes_or_no(text: Str) -> Bool? {
  "yes" => true
  "no"  => false
  else  => none
}

fn Form.rules(self) -> Rules {
  Rules {
    fewest_teeth: @read(:fewest_teeth, text => Teeth.of(try text.to_int())),
    is_hunting: @read(:hunting_teeth, read_yes_or_no),
  }
}

fn apply(edit app: App, form: Form) {
  (shaft, plane) = (app.selected.shaft, app.selected.plane)
  match form.subject {
    :shaft => {
      center = Point { x: form.coordinate(:x), y: form.coordinate(:y) }
      (diameter, name) = (form.length(:diameter), form.name())
      app.change((edit design) => {
        design.move_shaft(shaft, center)
        design.size_shaft(shaft, diameter)
        design.rename_shaft(shaft, name)
      })
    }
    :new_gear => {
      (teeth, tooth_size) = form.gear_size()
      app.change((edit design) => design.add_gear(shaft, plane, teeth, tooth_size))
    }
    :gear => {
      (teeth, tooth_size) = form.gear_size()
      new_plane = form.read(:plane, text => Plane.of(try text.to_int()))
      app.change((edit design) => {
        design.size_gear(shaft, plane, teeth, tooth_size)
        design.move_gear(shaft, plane, new_plane)
      })

      app.selected.plane = new_plane
    }
    :new_setting => {
      setting = form.setting()
      app.change((edit design) => design.add_setting(setting))
      app.selected.setting = app.design().settings.size - 1
    }
    :setting => {
      (at, setting) = (app.selected.setting, form.setting())
      app.change((edit design) => design.replace_setting(at, setting))
    }
    :housing => {
      housing = Housing { width: form.length(:width), height: form.length(:height) }
      rpm = form.read(:rpm, read_amount)
      app.change((edit design) => (design.housing, design.input_rpm) = (housing, rpm))
    }
    :search => {
      // The answers are stored first, so that they outlast a search that's refused.
      app.rules = form.rules()
      offers.show(edit app)
    }
  }
}

// Applies the open form and closes it. If an answer won't do, it stays open and says why.
pub fn submit(edit app: App) {
  form = app.form.take() else return
  apply(edit app, form) catch reason { app.form = Form { ..form, problem: "{reason}" } }
}
