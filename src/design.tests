const origin = Point { x: 0, y: 0 }

fn with_shafts(count: Size) -> Design {
  var design = Design.new()
  for _ in 0..count { design.add_shaft(origin) }
  design
}

fn gear(plane: Plane, teeth: Teeth) -> Gear { Gear { plane, teeth, tooth_size: 2 } }

test "a new shaft gets the first free letter" {
  var design = with_shafts(28)
  expect design.shafts[24..].map(shaft => shaft.name) == ["Y", "Z", "AA", "AB"]

  design.remove_shaft(1)
  design.add_shaft(origin)
  expect design.shafts[27].name == "B"
}

test "a shaft can keep its name, but can't take another's" {
  var design = with_shafts(2)
  design.rename_shaft(1, "B")
  expect design.rename_shaft(1, "A") fails Refusal.name_taken
  design.rename_shaft(1, "Lay")
  expect design.shafts.map(shaft => shaft.name) == ["A", "Lay"]
}

test "the first shaft is the input, until another is given that role" {
  var design = with_shafts(3)
  expect design.find_role(:input) == 0 and design.find_role(:output) is none

  design.give_role(2, :output)
  design.give_role(1, :input)
  expect design.shafts.map(shaft => shaft.role) == [none, :input, :output]
}

test "a shaft has one gear on each plane" {
  var design = with_shafts(1)
  design.add_gear(0, gear(1, 20))
  design.add_gear(0, gear(2, 30))
  expect design.add_gear(0, gear(1, 40)) fails Refusal.plane_taken
  expect design.replace_gear(0, 2, gear(1, 40)) fails Refusal.plane_taken

  design.replace_gear(0, 2, gear(2, 31))
  design.replace_gear(0, 1, gear(3, 21))
  expect design.shafts[0].gears == [gear(3, 21), gear(2, 31)]

  design.remove_gear(0, 3)
  expect design.remove_gear(0, 3) fails Refusal.no_gear
  expect design.shafts[0].gears == [gear(2, 31)]
}
