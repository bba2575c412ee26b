// What the engineer has sketched, and the changes that she can make to it.
import json { Json }
import ./geometry { Coordinate, Growth, Housing, Length, Mm, Plane, Point, Teeth, ToothSize, Wheel }
import ./refusal { Refusal }

pub type Name = Text where it.size > 0, "can't be empty"

pub type Number = Decimal(3)

// An input speed in rpm, or a ratio that's wanted.
pub type Amount = Number where 0 < it <= 1_000_000

// A gear with a clutch spins freely on its shaft, except in the settings that are named here.
pub data Clutch { engaged_in: List<Name> = [] }

pub data Gear {
  plane: Plane,
  teeth: Teeth,
  tooth_size: ToothSize,
  // A gear with no clutch is fixed to its shaft.
  clutch: Clutch? = none,
  // The search for teeth leaves a kept gear as it is.
  is_kept: Bool = false,
}

pub type Role = input | output

pub data Shaft {
  name: Name,
  center: Point,
  diameter: Length = 12,
  role: Role? = none,
  // A stub reaches only from its first gear to its last. Other shafts pass through every plane.
  is_stub: Bool = false,
  gears: List<Gear> = [],
}

// A choice of clutches, such as first gear.
pub data Setting { name: Name, wanted_ratio: Amount? = none }

pub type Design {
  pub housing: Housing,
  pub input_rpm: Amount,
  pub readonly shafts: List<Shaft>,
  pub readonly settings: List<Setting>,
}
  // allow(slow-guard): the search for meshes compares every pair too.
  claim every i in 0..@shafts.size {
    every j in 0..i { @shafts[i].name != @shafts[j].name }
  },
    "two shafts have the same name"

  // allow(slow-guard): the search for meshes compares every pair too.
  claim every i in 0..@shafts.size {
    every j in 0..i {
      @shafts[i].role is none or @shafts[i].role != @shafts[j].role
    }
  },
    "there's more than one input or output"

  claim every shaft in @shafts {
    every i in 0..shaft.gears.size {
      every j in 0..i { shaft.gears[i].plane != shaft.gears[j].plane }
    }
  },
    "a shaft has two gears on one plane"

  claim @settings.size > 0, "there has to be a setting"

  // allow(slow-guard): a gearbox has few settings.
  claim every i in 0..@settings.size {
    every j in 0..i { @settings[i].name != @settings[j].name }
  },
    "two settings have the same name"

  // allow(slow-guard): a gearbox has few settings.
  claim every shaft in @shafts {
    every gear in shaft.gears { gear.names_only(@settings) }
  },
    "a clutch is engaged in a setting that doesn't exist"

pub Design is Json { is_saved = true }

fn Gear.names_only(self, settings: [Setting]) -> Bool {
  clutch = @clutch else return true
  clutch.engaged_in.all(name => settings.any(setting => setting.name == name))
}

pub fn Design.new() -> Design {
  Design {
    housing: Housing { width: 240, height: 160 },
    input_rpm: 1000,
    shafts: [],
    settings: [Setting { name: "1st" }],
  }
}

pub fn Shaft.gear_on(self, plane: Plane) -> read Gear? {
  @gears.first_where(gear => gear.plane == plane)
}

// Returns the name with any role, as in "A (input)".
pub fn Shaft.title(self) -> Text {
  if @role is some(role) { "{@name} ({role.name})" } else { @name }
}

pub fn Shaft.wheel(self, gear: Gear) -> Wheel {
  claim result.center == @center and result.plane == gear.plane
  claim result.teeth == gear.teeth and result.tooth_size == gear.tooth_size

  Wheel { center: @center, plane: gear.plane, teeth: gear.teeth, tooth_size: gear.tooth_size }
}

pub fn Design.find_role(self, role: Role) -> Size? {
  claim if result is some(at) { at < @shafts.size }
  claim every at, shaft in @shafts { (result == at) == (shaft.role == role) }

  @shafts.find_where(shaft => shaft.role == role)
}

// Counts A to Z, and then AA, AB and so on, from 0.
fn letters(number: Size) -> Text {
  last = "{Char(u8('A' + number % 26))}"
  if number < 26 { last } else { letters(number / 26 - 1) + last }
}

// Adds a shaft with the first free letter. It's the input, unless there is one.
pub fn Design.add_shaft(edit self, center: Point) {
  var number = 0, name: Name = "A"
  while @shafts.any(shaft => shaft.name == name) {
    number += 1
    name = letters(number)
  }

  role: Role? = if @find_role(:input) is none { :input } else { none }
  @shafts.push(Shaft { name, center, role })
}

pub fn Design.remove_shaft(edit self, shaft: Size) { @shafts.remove(shaft) }

pub fn Design.move_shaft(edit self, shaft: Size, center: Point) { @shafts[shaft].center = center }

// The housing's lower left corner stays at 0, 0, so a point's x and y go up as those walls move.
pub spec fn is_carried(was: Point, growth: Growth, now: Point) -> Bool {
  now.x.units == was.x.units + 1000 * growth.left
    and now.y.units == was.y.units + 1000 * growth.bottom
}

// The walls have moved outward by just this much, and every shaft has stayed with the others.
pub spec fn has_grown(was: Design, growth: Growth, now: Design) -> Bool {
  geometry.is_grown(was.housing, growth, now.housing)
    and now.shafts.size == was.shafts.size
    and every at, shaft in was.shafts { is_carried(shaft.center, growth, now.shafts[at].center) }
}

// No length or coordinate would pass 100 m.
pub spec fn can_grow(design: Design, growth: Growth) -> Bool {
  design.housing.width.units + 1000 * (growth.left + growth.right) <= 100_000_000
    and design.housing.height.units + 1000 * (growth.bottom + growth.top) <= 100_000_000
    and every shaft in design.shafts {
      shaft.center.x.units + 1000 * growth.left <= 100_000_000
        and shaft.center.y.units + 1000 * growth.bottom <= 100_000_000
    }
}

pub fn Design.grow_housing(edit self, growth: Growth) {
  claim succeeds == can_grow(old self, growth)
  claim if fails { self == old self } else { has_grown(old self, growth, self) }

  width = Length.of(@housing.width + Mm(growth.left + growth.right)) else fail Refusal.too_large
  height = Length.of(@housing.height + Mm(growth.bottom + growth.top)) else fail Refusal.too_large
  @shafts = @shafts.map(shaft => {
    x = Coordinate.of(shaft.center.x + Mm(growth.left)) else fail Refusal.too_far
    y = Coordinate.of(shaft.center.y + Mm(growth.bottom)) else fail Refusal.too_far
    Shaft { ..shaft, center: Point { x, y } }
  })

  @housing = Housing { width, height }
}

pub fn Design.size_shaft(edit self, shaft: Size, diameter: Length) {
  @shafts[shaft].diameter = diameter
}

pub fn Design.rename_shaft(edit self, shaft: Size, name: Name) {
  if name == @shafts[shaft].name { return }
  if @shafts.any(other => other.name == name) { fail Refusal.name_taken }
  @shafts[shaft].name = name
}

pub fn Design.toggle_stub(edit self, shaft: Size) {
  @shafts[shaft].is_stub = not @shafts[shaft].is_stub
}

// Takes the role from whichever shaft had it.
pub fn Design.give_role(edit self, shaft: Size, role: Role) {
  if @find_role(role) is some(holder) { @shafts[holder].role = none }
  @shafts[shaft].role = role
}

fn Design.find_gear(self, shaft: Size, plane: Plane) -> Size {
  @shafts[shaft].gears.find_where(gear => gear.plane == plane) else fail Refusal.no_gear
}

// The new gear is fixed to its shaft.
pub fn Design.add_gear(edit self, shaft: Size, plane: Plane, teeth: Teeth, tooth_size: ToothSize) {
  if @shafts[shaft].gear_on(plane) is not none { fail Refusal.plane_taken }
  @shafts[shaft].gears.push(Gear { plane, teeth, tooth_size })
}

pub fn Design.size_gear(edit self, shaft: Size, plane: Plane, teeth: Teeth, tooth_size: ToothSize) {
  at = @find_gear(shaft, plane)
  edit gear = @shafts[shaft].gears[at]
  (gear.teeth, gear.tooth_size) = (teeth, tooth_size)
}

pub fn Design.move_gear(edit self, shaft: Size, from: Plane, to: Plane) {
  at = @find_gear(shaft, from)
  if to != from and @shafts[shaft].gear_on(to) is not none { fail Refusal.plane_taken }
  @shafts[shaft].gears[at].plane = to
}

pub fn Design.remove_gear(edit self, shaft: Size, plane: Plane) {
  at = @find_gear(shaft, plane)
  @shafts[shaft].gears.remove(at)
}

pub fn Design.toggle_kept(edit self, shaft: Size, plane: Plane) {
  at = @find_gear(shaft, plane)
  edit gear = @shafts[shaft].gears[at]
  gear.is_kept = not gear.is_kept
}

// The gear is fixed, or its clutch is engaged in the setting of this name.
pub spec fn is_held_in(gear: Gear, name: Name) -> Bool {
  gear.clutch is none or gear.clutch is some(clutch) and clutch.engaged_in.has(name)
}

// Returns true if the gear has to turn with its shaft in this setting.
pub fn Gear.is_held(self, setting: Setting) -> Bool {
  claim result == is_held_in(self, setting.name)

  clutch = @clutch else return true
  clutch.engaged_in.has(setting.name)
}

// Fixes the gear to its shaft, or gives it a clutch that's engaged only in this setting.
pub fn Design.toggle_clutch(edit self, shaft: Size, plane: Plane, setting: Size) {
  at = @find_gear(shaft, plane)
  name = @settings[setting].name
  edit gear = @shafts[shaft].gears[at]
  gear.clutch = if gear.clutch is none { Clutch { engaged_in: [name] } } else { none }
}

pub fn Design.toggle_engaged(edit self, shaft: Size, plane: Plane, setting: Size) {
  at = @find_gear(shaft, plane)
  name = @settings[setting].name
  edit clutch = @shafts[shaft].gears[at].clutch else fail Refusal.no_clutch
  if clutch.engaged_in.has(name) {
    clutch.engaged_in.retain(other => other != name)
  } else {
    clutch.engaged_in.push(name)
  }
}

// The shafts and their gears are the same, apart from where the clutches are engaged.
pub spec fn have_same_parts(was: [Shaft], now: [Shaft]) -> Bool {
  now.size == was.size and every at, shaft in was {
    now[at] == Shaft { ..shaft, gears: now[at].gears }
      and now[at].gears.size == shaft.gears.size
      and every number, gear in shaft.gears { is_same_gear(gear, now[at].gears[number]) }
  }
}

pub spec fn is_same_gear(was: Gear, now: Gear) -> Bool {
  now == Gear { ..was, clutch: now.clutch } and (now.clutch is none) == (was.clutch is none)
}

// The setting that's now called `name` holds exactly the gears that `old_name` did.
pub spec fn holds_same_gears(was: [Shaft], old_name: Name, now: [Shaft], name: Name) -> Bool {
  have_same_parts(was, now) and every at, shaft in was {
    every number, gear in shaft.gears {
      is_held_in(now[at].gears[number], name) == is_held_in(gear, old_name)
    }
  }
}

pub fn Design.add_setting(edit self, setting: Setting) {
  claim fails == (old @settings).any(other => other.name == setting.name)
  claim self
    == if fails { old self } else { Design { ..old self, settings: old @settings + [setting] } }

  // The new setting has every clutch released.
  claim if succeeds {
    every shaft in @shafts {
      every gear in shaft.gears { is_held_in(gear, setting.name) == (gear.clutch is none) }
    }
  }

  if @settings.any(other => other.name == setting.name) { fail Refusal.name_taken }
  @settings.push(setting)
}

// Returns the gear with its clutch engaged in the setting `to`, if any, in place of `from`.
fn Gear.with_setting_renamed(self, from: Name, to: Name?) -> Gear {
  claim is_same_gear(self, result)
  claim if @clutch is some(was) and result.clutch is some(now) {
    every name: Name {
      now.engaged_in.has(name)
        == ((name != from and was.engaged_in.has(name))
          or (to == name and was.engaged_in.has(from)))
    }
  }

  clutch = @clutch else return self
  var engaged_in = clutch.engaged_in.filter(name => name != from)
  if to is some(name) and clutch.engaged_in.has(from) { engaged_in.push(name) }
  Gear { ..self, clutch: Clutch { engaged_in } }
}

fn Shaft.with_setting_renamed(self, from: Name, to: Name?) -> Shaft {
  Shaft { ..self, gears: @gears.map(gear => gear.with_setting_renamed(from, to)) }
}

pub fn Design.replace_setting(edit self, at: Size, setting: Setting) {
  claim fails == any number, other in old @settings { number != at and other.name == setting.name }
  claim if fails {
    self == old self
  } else {
    @settings == (old @settings).with_item_at(at, setting)
  }

  claim @housing == old @housing and @input_rpm == old @input_rpm

  // Every setting keeps its clutches, even the one with a new name.
  claim every number, was in old @settings {
    holds_same_gears(old @shafts, was.name, @shafts, @settings[number].name)
  }

  name = @settings[at].name
  if setting.name != name and @settings.any(other => other.name == setting.name) {
    fail Refusal.name_taken
  }

  @shafts = @shafts.map(shaft => shaft.with_setting_renamed(name, setting.name))
  @settings[at] = setting
}

pub fn Design.remove_setting(edit self, at: Size) {
  claim fails == ((old @settings).size == 1)
  claim if fails { self == old self } else { @settings == (old @settings).without(at) }
  claim @housing == old @housing and @input_rpm == old @input_rpm

  // The settings that are left keep their clutches.
  claim every kept in @settings { holds_same_gears(old @shafts, kept.name, @shafts, kept.name) }

  if @settings.size == 1 { fail Refusal.last_setting }
  removed = @settings.remove(at)
  @shafts = @shafts.map(shaft => shaft.with_setting_renamed(removed.name, none))
}

pub fn Design.to_json(self) -> Text { json.pretty(json.encode(self)) + "\n" }

// This refuses a design that breaks a rule above, or has a field that the next save would drop.
pub fn Design.from_json(bytes: [u8]) -> Design { json.decode_saved<Design>(bytes) }
