import ./assembly { Assembly }
import ./geometry { Teeth }
import ./samples { add_shaft, gearbox }

// The second shaft is at x, y, and meshes 61 mm from the first, which is at 0, 0.
fn two_shafts(x: Coordinate, y: Coordinate) -> Design {
  var design = Design.new()
  add_shaft(edit design, 0, 0, [20])
  add_shaft(edit design, x, y, [41])
  design
}

// Returns the last shaft's center after each press.
fn path(take design: Design, direction: Direction, presses: Size) -> List<Point> {
  moving = design.shafts.size - 1
  var centers = List<Point>()
  for _ in 0..presses {
    center = step_with_snap(design, moving, direction, 5) else panic("it's far from the end")
    design.move_shaft(moving, center)
    centers.push(center)
  }

  centers
}

test "a shaft stops at the mesh on its way, and the next press pulls it free" {
  expect path(two_shafts(80, 0), :left, 4).map(center => center.x) == [75, 70, 61, 55]
  expect path(two_shafts(60.9, 0), :right, 2).map(center => center.x) == [61, 70]
}

test "a shaft in mesh slides around its partner" {
  for center in path(two_shafts(61, 0), :up, 8) {
    expect Assembly(two_shafts(center.x, center.y)).meshes.size == 1
  }

  expect path(two_shafts(61, 0), :up, 8)[7].y > 30
  expect path(two_shafts(61, 0), :up, 30)[29].y > 70
}

test "only a gear of the same plane and tooth size attracts" {
  var design = two_shafts(65, 0)
  if each(true, false) { design.move_gear(1, 1, 2) } else { design.size_gear(1, 1, 82, 1) }
  expect path(design, :left, 1) == [Point { x: 60, y: 0 }]
  expect next_mesh(design, 1) is none
}

test "an idler snaps to where it meshes with both neighbors" {
  expect snap(gearbox(), 2, Point { x: 75, y: 115 }, 5) == Point { x: 72.889, y: 113.614 }
  expect snap(gearbox(), 2, Point { x: 70, y: 45 }, 5) == Point { x: 72.889, y: 46.386 }
}

test "an idler that only just spans the gap snaps between its neighbors" {
  var design = two_shafts(each(101, 101.008), 0)
  add_shaft(edit design, 40, 30, [20])
  design.move_shaft(2, snap(design, 2, Point { x: 42, y: 3 }, 5) else panic("it snaps"))
  expect Assembly(design).meshes.size == 2
}

test "a stub snaps into line with another" {
  var design = Design.new()
  add_shaft(edit design, 0, 0, [20])
  add_shaft(edit design, 60, 0, [40, 25])
  add_shaft(edit design, 30, 30, [none, 35])
  design.toggle_stub(0)
  expect snap(design, 2, Point { x: 0, y: 3 }, 5) != Point { x: 0, y: 0 }
  design.toggle_stub(2)
  expect snap(design, 2, Point { x: 0, y: 3 }, 5) == Point { x: 0, y: 0 }
}

test "each jump makes more gears mesh" {
  var design = gearbox()
  design.move_shaft(2, Point { x: 20, y: 150 })
  for meshes in [3, 4] {
    design.move_shaft(2, next_mesh(design, 2) else panic("there's a place"))
    expect Assembly(design).meshes.size == meshes
  }

  expect next_mesh(design, 2) is none
}

type Near = Mm where -500 <= it <= 500

test "a jump always finds a ring, even from its center" (x: Near, y: Near, teeth: Teeth) {
  var design = two_shafts(x, y)
  design.size_gear(1, 1, teeth, 2)
  if next_mesh(design, 1) is some(center) { design.move_shaft(1, center) }
  expect Assembly(design).meshes.size == 1
}

test "every press moves the shaft that way" (x: Near, y: Near, direction: Direction) {
  var design = gearbox()
  design.move_shaft(2, Point { x, y })
  [to] = path(design, direction, 1) else panic("there's one press")
  expect 0 < (to.x - x) * direction.x + (to.y - y) * direction.y <= 20
}

test "the grid has no gap at zero, and ends with the coordinates" {
  expect step_on_grid(Point { x: -2, y: 1 }, :right, 5) == Point { x: 0, y: 1 }
  expect step_on_grid(Point { x: 2, y: -5 }, :down, 5) == Point { x: 2, y: -10 }
  expect step_with_snap(two_shafts(100_000, 0), 1, :right, 5) is none
}
