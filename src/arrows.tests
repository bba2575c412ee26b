import random
import ./assembly { Assembly }
import ./geometry { Mm }
import ./jump { next_mesh }
import ./layouts { Near, draw_tight_fit, two_shafts }
import ./samples { add_shaft, gearbox }

// Returns the last shaft's center after each press.
fn path(take design: Design, direction: Direction, presses: Size) -> List<Point> {
  moving = design.shafts.size - 1
  var centers = List<Point>()
  for _ in 0..presses {
    center = step_with_snap(design, moving, direction, 5) else panic("it's far from the end")
    design.move_shaft(moving, center)
    centers.push(center)
  }

  centers
}

// Returns the best place within `reach` of `target`, whichever way it lies.
fn snap(design: Design, moving: Size, target: Point, reach: Length) -> Point? {
  Press(design, moving, :right, reach).best_mesh_near(target, [], _ => true)
}

test "a shaft stops at the mesh on its way, and the next press pulls it free" {
  expect path(two_shafts(80, 0), :left, 4).map(center => center.x) == [75, 70, 61, 55]
  expect path(two_shafts(60.9, 0), :right, 2).map(center => center.x) == [61, 70]
}

test "a shaft in mesh slides around its partner" {
  for center in path(two_shafts(61, 0), :up, 8) {
    expect Assembly(two_shafts(center.x, center.y)).meshes.size == 1
  }

  expect path(two_shafts(61, 0), :up, 8)[7].y > 30
  expect path(two_shafts(61, 0), :up, 30)[29].y > 70
}

test "a ring doesn't count if the places that it offers are behind the shaft" {
  // Some of the ring is ahead and in reach, but not its nearest point to 45, 44.
  expect path(two_shafts(44.5, 44), :right, 1) == [Point { x: 50, y: 44 }]
  expect path(two_shafts(44, 44.5), :up, 1) == [Point { x: 44, y: 50 }]

  // The ring comes level with the shaft, and no further.
  expect path(two_shafts(61, 2), :right, 1) == [Point { x: 70, y: 2 }]
}

test "a shaft slides on, and doesn't leave its mesh for one that's only a hair ahead" {
  var design = Design.new()
  add_shaft(edit design, 0, 0, [20, 20])
  add_shaft(edit design, 44.5, 43.171, [41, 42])
  expect Assembly(design).meshes.size == 1
  expect path(design, :right, 1) == [Point { x: 46.928, y: 40.519 }]
}

test "an idler that's pulled from between its neighbors doesn't hop from one to the other forever" {
  var design = Design.new()
  add_shaft(edit design, 0, 0, [20])
  add_shaft(edit design, Mm.units(1000 * each(69..80)), 0, [20])
  add_shaft(edit design, 37, 10, [20])
  design.move_shaft(2, snap(design, 2, Point { x: 37, y: 10 }, 20) else panic("it snaps"))
  expect Assembly(design).meshes.size == 2
  expect path(design, :up, 16)[15].y > 40
}

test "a long step that pulls a shaft through its partner stops at the ring's far side" {
  expect step_with_snap(two_shafts(61, 0), 1, :left, 1000) == Point { x: -61, y: 0 }
  expect step_with_snap(two_shafts(11, -60), 1, :left, 1000) == Point { x: -11, y: -60 }
}

test "a shaft stops at a mesh on its way along the edge of the sketchpad" {
  var design = Design.new()
  add_shaft(edit design, 0, 99_990, [20])
  add_shaft(edit design, -63, 100_000, [41])
  expect path(design, :right, 1) == [Point { x: -60.175, y: 100_000 }]
}

test "only a gear of the same plane and tooth size attracts" {
  var design = two_shafts(65, 0)
  if each(true, false) { design.move_gear(1, 1, 2) } else { design.size_gear(1, 1, 82, 1) }
  expect path(design, :left, 1) == [Point { x: 60, y: 0 }]
  expect next_mesh(design, 1) is none
}

test "an idler snaps to where it meshes with both neighbors" {
  expect snap(gearbox(), 2, Point { x: 75, y: 115 }, 5) == Point { x: 72.889, y: 113.614 }
  expect snap(gearbox(), 2, Point { x: 70, y: 45 }, 5) == Point { x: 72.889, y: 46.386 }
}

test "an idler that only just spans the gap snaps between its neighbors" {
  var design = two_shafts(each(101, 101.008), 0)
  add_shaft(edit design, 40, 30, [20])
  design.move_shaft(2, snap(design, 2, Point { x: 42, y: 3 }, 5) else panic("it snaps"))
  expect Assembly(design).meshes.size == 2
}

test "an idler snaps between a large gear and a small one that it only just spans" {
  // The rings' radii are 112 and 24 mm, and they miss each other by 0.014 mm.
  var design = Design.new()
  add_shaft(edit design, 100, 50, [12])
  add_shaft(edit design, 0, 0, [100])
  add_shaft(edit design, 136.014, 0, [12])
  expect snap(design, 0, Point { x: 112, y: 3 }, 5) == Point { x: 112.007, y: 0 }
}

test "a shaft snaps to two gears of one partner whose center distances all but agree" {
  // These are inch gears of 24 and 20 pitch, which mesh at 38.088 and 38.1 mm.
  var design = Design.new()
  for x in [Mm(45), 0] {
    design.add_shaft(Point { x, y: 0 })
    design.add_gear(design.shafts.size - 1, 1, 36, 1.058)
    design.add_gear(design.shafts.size - 1, 2, 30, 1.27)
  }

  expect step_with_snap(design, 0, :left, 5) == Point { x: 38.094, y: 0 }
  design.move_shaft(0, Point { x: 38.1, y: 0 })
  expect next_mesh(design, 0) == Point { x: 38.094, y: 0 }
}

test "a stub snaps into line with another" {
  var design = Design.new()
  add_shaft(edit design, 0, 0, [20])
  add_shaft(edit design, 60, 0, [40, 25])
  add_shaft(edit design, 30, 30, [none, 35])
  design.toggle_stub(0)
  expect snap(design, 2, Point { x: 0, y: 3 }, 5) != Point { x: 0, y: 0 }
  design.toggle_stub(2)
  expect snap(design, 2, Point { x: 0, y: 3 }, 5) == Point { x: 0, y: 0 }
}

test "of the new meshes ahead, an arrow prefers the most gears, and then a stub in line" {
  var design = Design.new()
  add_shaft(edit design, 0, 0, [20])
  add_shaft(edit design, 60, 0, [40, 25])
  add_shaft(edit design, -1, 3, [none, 35])
  design.toggle_stub(0)
  expect step_with_snap(design, 2, :right, 5) == Point { x: 0.075, y: 2.996 }
  design.toggle_stub(2)
  expect step_with_snap(design, 2, :right, 5) == Point { x: 0, y: 0 }

  // A second partner's ring crosses the first one's a little further from the grid point.
  add_shaft(edit design, -32.992, -45, [none, 20])
  expect step_with_snap(design, 2, :right, 5) == Point { x: 0.008, y: -1 }
}

test "every press moves the shaft that way" (x: Near, y: Near, direction: Direction) {
  var design = gearbox()
  design.move_shaft(2, Point { x, y })
  [to] = path(design, direction, 1) else panic("there's one press")
  expect 0 < (to.x - x) * direction.x + (to.y - y) * direction.y <= 20
}

test "the grid has no gap at zero, and ends with the coordinates" {
  expect step_on_grid(Point { x: -2, y: 1 }, :right, 5) == Point { x: 0, y: 1 }
  expect step_on_grid(Point { x: 2, y: -5 }, :down, 5) == Point { x: 2, y: -10 }
  expect step_with_snap(two_shafts(100_000, 0), 1, :right, 5) is none
}

test "a shaft snaps to two gears at once, if there's a place for that" (seed: u64) {
  var rng = random.new(seed)
  for _ in 0..20 {
    var design = draw_tight_fit(edit rng, 2)
    design.move_shaft(0, snap(design, 0, design.shafts[0].center, 1000) else panic("it's in reach"))
    expect Assembly(design).meshes.size == 2
  }
}
