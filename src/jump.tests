import random
import ./assembly { Assembly }
import ./geometry { Mm, Teeth }
import ./layouts { Near, around, draw_spots, draw_tight_fit, tally, two_shafts }
import ./presses { draw_press, rank_of }
import ./samples { add_shaft, gearbox }

test "an idler jumps into mesh with one neighbor, then with both, and then stays" {
  var design = gearbox()
  design.move_shaft(2, Point { x: 20, y: 150 })
  for meshes in [3, 4] {
    design.move_shaft(2, next_mesh(design, 2) else panic("there's a place"))
    expect Assembly(design).meshes.size == meshes
  }

  expect next_mesh(design, 2) is none
}

test "a jump always finds a ring, even from its center" (x: Near, y: Near, teeth: Teeth) {
  var design = two_shafts(x, y)
  design.size_gear(1, 1, teeth, 2)
  if next_mesh(design, 1) is some(center) { design.move_shaft(1, center) }
  expect Assembly(design).meshes.size == 1
}

test "a jump finds a ring whose nearest point is off the sketchpad" {
  var design = Design.new()
  add_shaft(edit design, 0, 99_990, [20])
  add_shaft(edit design, 1, 100_000, [41])
  expect next_mesh(design, 1) == Point { x: 61, y: 99_990 }
}

test "a shaft snaps to two rings that all but touch, when one is inside the other" {
  // The rings' radii are 61 and 62 mm, and they miss each other by 0.004 mm.
  var design = Design.new()
  (inner, outer) = each((1, 2), (2, 1))
  add_shaft(edit design, 0, 70, [20, 20])
  for _ in 0..2 { add_shaft(edit design, 0, 0, []) }
  design.add_gear(inner, 1, 41, 2)
  design.add_gear(outer, 2, 42, 2)
  design.move_shaft(inner, Point { x: 0.598, y: 0.797 })
  for meshes in [1, 2] {
    design.move_shaft(0, next_mesh(design, 0) else panic("there's a place"))
    expect Assembly(design).meshes.size == meshes
  }
}

test "a jump finds where three gears mesh, though no two of their rings cross there" {
  // At 0, 0 each partner is 0.008 mm too far away.
  var design = Design.new()
  for (x, y) in [(Mm(0), Mm(0)), (0, 40.008), (-34.648, -20.004), (34.648, -20.004)] {
    add_shaft(edit design, x, y, [20])
  }

  expect Assembly(design).meshes.size == 3
  design.move_shaft(0, Point { x: 0, y: -0.016 })
  expect Assembly(design).meshes.size == 2
  if next_mesh(design, 0) is some(center) { design.move_shaft(0, center) }
  expect Assembly(design).meshes.size == 3
}

test "a jump goes to the nearest stub in line where more gears mesh" (x: Near, y: Near) {
  // The output meshes with the layshaft at the first three stubs, and is too far away at the last.
  stubs = [
    Point { x: -60, y: 0 },
    Point { x: 36, y: 48 },
    Point { x: 0, y: -60 },
    Point { x: 70, y: 0 },
  ]
  var design = Design.new()
  add_shaft(edit design, x, y, [none, 36])
  add_shaft(edit design, 0, 0, [40, 24])
  design.toggle_stub(0)
  for stub in stubs {
    add_shaft(edit design, stub.x, stub.y, [20])
    design.toggle_stub(design.shafts.size - 1)
  }

  from = Point { x, y }
  is_in_mesh = pairs_of(design, 0)[0].meshes_at(from)
  nearest = stubs[..3].min_by(stub => from.distance_to(stub))
  expect next_mesh(design, 0) == if is_in_mesh { none } else { nearest }
}

test "a jump finds a place whenever a ring has a better one" (seed: u64) {
  var rng = random.new(seed)
  for _ in 0..10 {
    press = draw_press(edit rng)
    (from, pairs) = (press.from(), pairs_of(press.design, 0))
    rank = rank_of(press.meshes_at(from))
    found = next_mesh(press.design, 0)
    for pair in pairs {
      for degrees in 0..360 by 5 {
        place = around(pair.other.center, pair.radius(), F64(degrees).to_radians())
        if rank_of(pairs.filter(other => other.meshes_at(place))) < rank {
          expect found is not none
        }
      }
    }
  }
}

test "a jump goes only to a better place, and passes over no nearer one" (seed: u64) {
  var rng = random.new(seed)
  (drawn, spots) = draw_spots(edit rng)
  var design = copy drawn
  for from in spots {
    design.move_shaft(0, from)
    found = next_mesh(design, 0)
    if found is some(to) { expect tally(design, to) > tally(design, from) }
    for spot in spots.filter(spot => tally(design, spot) > tally(design, from)) {
      expect found is some(to) and from.distance_to(to) <= from.distance_to(spot)
    }
  }
}

test "jumps end with every gear in mesh, if there's a place for that" (seed: u64) {
  var rng = random.new(seed)
  for count in [2, 2, 3, 3, 4, 5] {
    var design = draw_tight_fit(edit rng, count)
    while next_mesh(design, 0) is some(center) { design.move_shaft(0, center) }
    expect Assembly(design).meshes.size == count
  }
}
