// Layouts that the tests of both the arrows and `m` move a shaft in.
import math { tau }
import random
import ./assembly { Assembly }
import ./design { Design }
import ./geometry { Coordinate, Mm, Point, ToothSize }
import ./places { pairs_of }
import ./rings { point_near }
import ./samples { add_shaft }

// The second shaft is at x, y, and meshes 61 mm from the first, which is at 0, 0.
pub fn two_shafts(x: Coordinate, y: Coordinate) -> Design {
  var design = Design.new()
  add_shaft(edit design, 0, 0, [20])
  add_shaft(edit design, x, y, [41])
  design
}

pub type Near = Mm where -500 <= it <= 500

pub fn around(center: Point, distance: F64, angle: F64) -> Point {
  point_near(F64(center.x) + distance * angle.cos(), F64(center.y) + distance * angle.sin())
    else panic("it's far from the end")
}

// Each of these is 60 mm long.
const offsets = [(60, 0), (48, 36), (36, 48), (0, 60), (-36, 48), (-48, 36), (-60, 0), (0, -60)]

// Draws a shaft with three gears, and three spots for it. At each spot it has up to four partners,
// on any planes, so one gear often has several.
pub fn draw_spots(edit rng: random.Rng) -> (Design, List<Point>) {
  var design = Design.new()
  add_shaft(edit design, -900, 0, [30, 30, 30])
  spots =
    List.filled_by(3, _ => Point { x: Mm(rng.between(-200, 200)), y: Mm(rng.between(-200, 200)) })
  for spot in spots {
    for (x, y) in rng.sample(offsets, rng.between(1, 4)) {
      design.add_shaft(Point { x: spot.x + Mm(x), y: spot.y + Mm(y) })
      design.add_gear(design.shafts.size - 1, rng.choice([1, 1, 1, 2, 3]) else 1, 30, 2)
    }
  }

  (design, spots)
}

// Returns how many of the first shaft's gears mesh at `place`, and how many meshes they have.
pub fn tally(take design: Design, place: Point) -> (Size, Size) {
  design.move_shaft(0, place)
  assembly = Assembly(design)
  own = assembly.meshes.map(mesh => mesh.a).filter(gear => assembly.gears[gear].shaft == 0)
  (Set.of(own).size, own.size)
}

// Draws a shaft with `count` gears that would all mesh at 0, 0, each up to 0.008 mm from its center
// distance. A partner is often in line with that place and the one before, or on the same center.
pub fn draw_tight_fit(edit rng: random.Rng, count: Size) -> Design {
  origin = Point { x: 0, y: 0 }
  var design = Design.new(), angle = 0.0, distance = Mm(56.007)
  design.add_shaft(around(origin, 100.0 * rng.float(), tau * rng.float()))
  for partner in 1..=count {
    if rng.chance(0.7) {
      angle += if rng.chance(0.5) { tau * rng.float() } else { tau / 2.0 * F64(rng.below(2)) }
      distance = Mm.units(7 * rng.between(1000, 20_000))
    }

    // A pair's center distance is 14 modules, so it's this distance, or 0.007 mm to either side.
    tooth_size = ToothSize(distance.div(14, if rng.chance(0.5) { :up } else { :down }))
    design.add_shaft(around(origin, F64(distance), angle))
    design.add_gear(0, partner, 12, tooth_size)
    design.add_gear(partner, partner, 16, tooth_size)
  }

  expect pairs_of(design, 0).count(pair => pair.meshes_at(origin)) == count
  design
}
