import ./samples { add_shaft, example, layshaft_box, reducer, twin_pairs, want }

// The gears are numbered in order of their shafts.
fn is_taken(design: Design, gears: [Size], teeth: [Teeth], setting: Size = 0) -> Bool {
  checked(Study(design), setting, gears, teeth) is not none
}

test "teeth that do no harm are taken, even if something else collides" {
  var design = reducer(7.3)
  add_shaft(edit design, 0, 0, [])
  now = checked(Study(design), 0, [2, 3], [26, 64]) else panic("they do no harm")
  expect now.assembly.gears.map(mounted => mounted.gear.teeth) == [20, 60, 26, 64]
}

test "teeth that lose a mesh, or add a mesh, a collision or a lock, aren't taken" {
  expect not is_taken(reducer(7.3), [2, 3], [17, 64])
  expect is_taken(example(), [3, 7, 8], [18, 50, 18], 3)
  expect not is_taken(example(), [3, 7, 8], [20, 52, 16], 3)
  expect not is_taken(example(), [3, 7, 8], [21, 53, 15], 3)
  expect not is_taken(twin_pairs(), [0, 2], [24, 36])
}

test "teeth that change a kept gear, or another wanted ratio, aren't taken" {
  var design = layshaft_box()
  expect not is_taken(design, [0, 1], [25, 47])
  want(edit design, 1, none)
  expect is_taken(design, [0, 1], [25, 47])
  design.toggle_kept(0, 1)
  expect not is_taken(design, [0, 1], [25, 47])
}
