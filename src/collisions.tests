import ./design { Design }
import ./geometry { Housing, Point }
import ./samples { add_shaft, gearbox }

fn found(design: Design) -> List<Collision> { find(Assembly(design)) }

test "a gearbox that fits has no collisions" { expect found(gearbox()).is_empty() }

test "gears that overlap without meshing collide" {
  var design = gearbox()
  design.size_gear(1, 1, each(51, 53, 55), 2)
  expect found(design) == [:gears(0, 3)]

  // This one is at the right distance, but its teeth are the wrong size.
  design.size_gear(1, 1, 108, 1)
  expect found(design) == [:gears(0, 3)]

  // These tips just touch.
  design.size_gear(1, 1, 50, 2)
  expect found(design).is_empty()
}

test "a shaft that runs through every plane is in the way of a gear that a stub clears" {
  var design = gearbox()
  design.toggle_stub(2)
  expect found(design) == [:gear_and_shaft(1, 2)]
}

test "a stub passes through the planes between its gears" {
  var design = Design.new()
  add_shaft(edit design, 60, 80, [none, 40])
  add_shaft(edit design, 100, 80, [12, none, 12])
  design.toggle_stub(1)
  expect found(design) == [:gear_and_shaft(0, 1)]
}

test "shafts can be in line only if they're stubs on different planes" {
  var design = Design.new()
  add_shaft(edit design, 60, 80, [20])
  add_shaft(edit design, 60, 80, [none, 20])
  design.toggle_stub(0)
  expect found(design) == [:gear_and_shaft(0, 1), :shafts(0, 1)]
  design.toggle_stub(1)
  expect found(design).is_empty()
}

test "tips and shafts have to stay inside the housing" {
  var design = gearbox()
  design.housing = Housing { width: 188, height: 136 }
  expect found(design).is_empty()
  design.housing = Housing { width: 187.999, height: 136 }
  expect found(design) == [:gear_and_wall(3)]

  design.add_shaft(Point { x: 5, y: 20 })
  expect found(design) == [:gear_and_wall(3), :shaft_and_wall(3)]
}

test "a gear has to be larger than its shaft" {
  var design = Design.new()
  add_shaft(edit design, 60, 80, [8, 9])
  expect found(design) == [:bore(0)]
}
