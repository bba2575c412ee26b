import ./samples { add_shaft, example, layshaft_box, reducer, twin_pairs, want }

// The gears are numbered in order of their shafts.
fn is_taken(design: Design, gears: [Size], teeth: [Teeth], setting: Size = 0) -> Bool {
  checked(Study(design), setting, gears, teeth) is not none
}

test "teeth that do no harm are taken, even if something else collides" {
  var design = reducer(7.3)
  add_shaft(edit design, 0, 0, [])
  now = checked(Study(design), 0, [2, 3], [26, 64]) else panic("they do no harm")
  expect now.assembly.gears.map(mounted => mounted.gear.teeth) == [20, 60, 26, 64]
}

test "teeth that lose a mesh, or add a mesh, a collision or a lock, aren't taken" {
  expect not is_taken(reducer(7.3), [2, 3], [17, 64])
  expect is_taken(example(), [3, 7, 8], [18, 50, 18], 3)
  expect not is_taken(example(), [3, 7, 8], [20, 52, 16], 3)
  expect not is_taken(example(), [3, 7, 8], [21, 53, 15], 3)
  expect not is_taken(twin_pairs(), [0, 2], [24, 36])
}

test "teeth that change a kept gear, or another wanted ratio, aren't taken" {
  var design = layshaft_box()
  expect not is_taken(design, [0, 1], [25, 47])
  want(edit design, 1, none)
  expect is_taken(design, [0, 1], [25, 47])
  design.toggle_kept(0, 1)
  expect not is_taken(design, [0, 1], [25, 47])
}

test "teeth that need more room are taken only with enough of it" {
  var design = reducer(12)
  design.housing.width = 302
  (was, gears, teeth) = (Study(design), [Size(2), 3], [Teeth(18), 72])
  expect checked(was, 0, gears, teeth, each(Growth {}, Growth { left: 9, right: 1 })) is none
  expect checked(was, 0, gears, teeth, Growth { right: 100_000 }) is none

  now = checked(was, 0, gears, teeth, Growth { right: 2, bottom: 3 }) else panic("they fit")
  expect now.design().housing == geometry.Housing { width: 304, height: 163 }
  expect now.design().shafts.all(shaft => shaft.center.y == 83)
}

test "no room lets in teeth that would hit another gear" {
  growth = Growth { left: 50, right: 50, bottom: 50, top: 50 }
  expect checked(Study(example()), 3, [3, 7, 8], [18, 50, 18], growth) is not none
  expect checked(Study(example()), 3, [3, 7, 8], [21, 53, 15], growth) is none
}
