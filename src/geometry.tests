fn wheel(x: Coordinate, y: Coordinate, teeth: Teeth) -> Wheel {
  Wheel { center: Point { x, y }, plane: 1, teeth, tooth_size: 2 }
}

fn disc(x: Coordinate, y: Coordinate, diameter: Diameter) -> Disc {
  Disc { center: Point { x, y }, diameter }
}

test "gears mesh within 0.01 mm of their center distance" {
  pinion = wheel(0, 0, 20)
  expect pinion.meshes_with(wheel(60, 0, 40)) and pinion.meshes_with(wheel(-36, 48, 40))
  expect pinion.meshes_with(wheel(42.43, 42.43, 40))
  expect pinion.meshes_with(wheel(59.99, 0, 40)) and pinion.meshes_with(wheel(60.01, 0, 40))
  expect not pinion.meshes_with(wheel(59.989, 0, 40))
  expect not pinion.meshes_with(wheel(60.011, 0, 40))
}

test "the right distance isn't enough on another plane, or with another tooth size" {
  pinion = wheel(0, 0, 20)
  expect not pinion.meshes_with(Wheel { ..wheel(60, 0, 40), plane: 2 })
  expect not pinion.meshes_with(Wheel { ..wheel(60, 0, 80), tooth_size: 1 })
}

test "a gear's tips and roots follow the standard tooth" {
  expect wheel(0, 0, 20).tips().diameter == 44
  expect wheel(0, 0, 20).has_room_for_shaft(34.999) and not wheel(0, 0, 20).has_room_for_shaft(35)
}

test "discs may touch, but no more" {
  expect not disc(0, 0, 40).overlaps(disc(30, 40, 60))
  expect disc(0, 0, 40).overlaps(disc(30, 40, 60.001))
  expect disc(0, 0, 40).overlaps(disc(0, 0, 1))
}

test "a disc may touch each wall, but no more" {
  housing = Housing { width: 100, height: 60 }
  (x, y, dx, dy) = each((10, 30, -1, 0), (90, 30, 1, 0), (50, 10, 0, -1), (50, 50, 0, 1))
  expect housing.holds(disc(Mm(x), Mm(y), 20))
  expect not housing.holds(disc(Mm(x) + Mm.units(dx), Mm(y) + Mm.units(dy), 20))
}

test "the largest gears at the farthest corners don't overflow" {
  a = Wheel { ..wheel(-100_000, -100_000, 10_000), tooth_size: 100 }
  b = Wheel { ..a, center: Point { x: 100_000, y: 100_000 } }
  expect not a.meshes_with(b) and a.tips().overlaps(b.tips())
}

test "each wall moves by the fewest whole millimeters that put every disc inside it" {
  housing = Housing { width: 100.5, height: 60 }
  expect housing.growth_for([]) == Growth {}
  expect housing.growth_for([disc(30, 30, 60), disc(70.5, 30, 60)]) == Growth {}
  expect housing.growth_for([disc(30, 30, 60.001)]) == Growth { left: 1, bottom: 1, top: 1 }
  expect housing.growth_for([disc(5, 58, 20), disc(-3.5, 4, 10), disc(100, 30, 5), disc(99, 9, 4)])
    == Growth { left: 9, right: 2, bottom: 1, top: 8 }
}

test "walls can be moved for any gear, however large or far away" {
  housing = Housing { width: 0.001, height: 100_000 }
  expect housing.growth_for([disc(100_000, -100_000, 2)])
    == Growth { right: 100_001, bottom: 100_001 }
  expect housing.growth_for([disc(100_000, -100_000, 1_000_200)])
    == Growth { left: 400_100, right: 600_100, bottom: 600_100, top: 300_100 }
}
