const origin = Point { x: 0, y: 0 }

fn with_shafts(count: Size) -> Design {
  var design = Design.new()
  for _ in 0..count { design.add_shaft(origin) }
  design
}

fn gear(plane: Plane, teeth: Teeth) -> Gear { Gear { plane, teeth, tooth_size: 2 } }

test "a new shaft gets the first free letter" {
  var design = with_shafts(28)
  expect design.shafts[24..].map(shaft => shaft.name) == ["Y", "Z", "AA", "AB"]

  design.remove_shaft(1)
  design.add_shaft(origin)
  expect design.shafts[27].name == "B"
}

test "a shaft can keep its name, but can't take another's" {
  var design = with_shafts(2)
  design.rename_shaft(1, "B")
  expect design.rename_shaft(1, "A") fails Refusal.name_taken
  design.rename_shaft(1, "Lay")
  expect design.shafts.map(shaft => shaft.name) == ["A", "Lay"]
}

test "the first shaft is the input, until another is given that role" {
  var design = with_shafts(3)
  expect design.find_role(:input) == 0 and design.find_role(:output) is none

  design.give_role(2, :output)
  design.give_role(1, :input)
  expect design.shafts.map(shaft => shaft.role) == [none, :input, :output]
}

test "every shaft's place goes up as the left and bottom walls move out" {
  var design = with_shafts(2)
  design.move_shaft(1, Point { x: -7.5, y: 900 })
  design.grow_housing(Growth { left: 1, right: 20, bottom: 3, top: 40 })
  expect design.housing == Housing { width: 261, height: 203 }
  expect design.shafts.map(shaft => (shaft.center.x, shaft.center.y)) == [(1, 3), (-6.5, 903)]
}

test "a length or a coordinate can grow to 100 m, and no further" {
  var design = with_shafts(2)
  design.housing = Housing { width: 99_990, height: 99_990 }
  design.move_shaft(1, Point { x: 99_995, y: 99_995 })
  before = copy design
  expect design.grow_housing(
    each(Growth { left: 5, right: 6 }, Growth { bottom: 5, top: 6 })
  ) fails Refusal.too_large
  expect design.grow_housing(each(Growth { left: 6 }, Growth { bottom: 6 })) fails Refusal.too_far
  expect design == before

  design.grow_housing(Growth { left: 5, right: 5, bottom: 5, top: 5 })
  expect design.housing == Housing { width: 100_000, height: 100_000 }
  expect design.shafts[1].center == Point { x: 100_000, y: 100_000 }
}

test "a shaft has one gear on each plane" {
  var design = with_shafts(1)
  design.add_gear(0, 1, 20, 2)
  design.add_gear(0, 2, 30, 2)
  expect design.add_gear(0, 1, 40, 2) fails Refusal.plane_taken
  expect design.move_gear(0, 2, 1) fails Refusal.plane_taken

  design.size_gear(0, 2, 31, 2)
  design.move_gear(0, 2, 2)
  design.move_gear(0, 1, 3)
  expect design.shafts[0].gears == [gear(3, 20), gear(2, 31)]

  design.remove_gear(0, 3)
  expect design.remove_gear(0, 3) fails Refusal.no_gear
  expect design.shafts[0].gears == [gear(2, 31)]
}

// It has one shaft with one gear, whose clutch is engaged in the first of two settings.
fn with_clutch() -> Design {
  var design = with_shafts(1)
  design.add_setting(Setting { name: "2nd" })
  design.add_gear(0, 1, 20, 2)
  design.toggle_clutch(0, 1, 0)
  design
}

fn held(design: Design) -> List<Bool> {
  design.settings.map(setting => design.shafts[0].gears[0].is_held(setting))
}

test "a clutch is engaged for each setting separately, and a fixed gear is held in all" {
  var design = with_clutch()
  expect held(design) == [true, false]
  design.toggle_engaged(0, 1, 1)
  expect held(design) == [true, true]
  design.toggle_engaged(0, 1, 0)
  expect held(design) == [false, true]

  design.toggle_clutch(0, 1, 0)
  expect held(design) == [true, true]
  expect design.toggle_engaged(0, 1, 0) fails Refusal.no_clutch
}

test "a setting that's renamed keeps its clutches" {
  var design = with_clutch()
  expect design.replace_setting(0, Setting { name: "2nd" }) fails Refusal.name_taken
  design.replace_setting(0, Setting { name: "Low", wanted_ratio: 3 })
  design.add_setting(Setting { name: "1st" })
  expect held(design) == [true, false, false]
}

test "a setting that's removed leaves nothing for the next of its name" {
  var design = with_clutch()
  design.remove_setting(0)
  expect design.remove_setting(0) fails Refusal.last_setting
  design.add_setting(Setting { name: "1st" })
  expect design.add_setting(Setting { name: "1st" }) fails Refusal.name_taken
  expect held(design) == [false, false]
}

test "any design reads back as it was written" (design: Design) {
  expect Design.from_json(design.to_json()) == design
}

test "a file that breaks a rule is refused, with the reason" {
  var design = with_clutch()
  design.add_gear(0, 2, 30, 2)
  design.add_shaft(origin)
  design.give_role(1, :output)
  expect Design.from_json(design.to_json()) == design

  (from, to, reason) = each(
    (`"name": "B"`, `"name": "A"`, "two shafts have the same name"),
    (`"output"`, `"input"`, "more than one input"),
    (`"plane": 2`, `"plane": 1`, "two gears on one plane"),
    (`"name": "2nd"`, `"name": "1st"`, "two settings have the same name"),
    (`"name": "1st"`, `"name": "Low"`, "a setting that doesn't exist"),
    (`"teeth": 30`, `"teeth": 0`, "shafts[0].gears[1].teeth"),
    (`"is_stub"`, `"is_stud"`, "isn't known"),
  )
  _ = Design.from_json(design.to_json().replace(from, to)) catch e {
    expect "{e}".contains(reason)
    return
  }

  expect false
}
