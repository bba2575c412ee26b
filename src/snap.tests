import math { tau }
import random
import ./assembly { Assembly }
import ./geometry { Teeth, ToothSize }
import ./samples { add_shaft, gearbox }

// The second shaft is at x, y, and meshes 61 mm from the first, which is at 0, 0.
fn two_shafts(x: Coordinate, y: Coordinate) -> Design {
  var design = Design.new()
  add_shaft(edit design, 0, 0, [20])
  add_shaft(edit design, x, y, [41])
  design
}

// Returns the last shaft's center after each press.
fn path(take design: Design, direction: Direction, presses: Size) -> List<Point> {
  moving = design.shafts.size - 1
  var centers = List<Point>()
  for _ in 0..presses {
    center = step_with_snap(design, moving, direction, 5) else panic("it's far from the end")
    design.move_shaft(moving, center)
    centers.push(center)
  }

  centers
}

// Returns the best place within `reach` of `target`, whichever way it lies.
fn snap(design: Design, moving: Size, target: Point, reach: Length) -> Point? {
  best_place(design, moving, target, reach, [], _ => true)
}

test "a shaft stops at the mesh on its way, and the next press pulls it free" {
  expect path(two_shafts(80, 0), :left, 4).map(center => center.x) == [75, 70, 61, 55]
  expect path(two_shafts(60.9, 0), :right, 2).map(center => center.x) == [61, 70]
}

test "a shaft in mesh slides around its partner" {
  for center in path(two_shafts(61, 0), :up, 8) {
    expect Assembly(two_shafts(center.x, center.y)).meshes.size == 1
  }

  expect path(two_shafts(61, 0), :up, 8)[7].y > 30
  expect path(two_shafts(61, 0), :up, 30)[29].y > 70
}

test "a ring doesn't count if the places that it offers are behind the shaft" {
  // Some of the ring is ahead and in reach, but not its nearest point to 45, 44.
  expect path(two_shafts(44.5, 44), :right, 1) == [Point { x: 50, y: 44 }]
  expect path(two_shafts(44, 44.5), :up, 1) == [Point { x: 44, y: 50 }]

  // The ring comes level with the shaft, and no further.
  expect path(two_shafts(61, 2), :right, 1) == [Point { x: 70, y: 2 }]
}

test "a shaft slides on, and doesn't leave its mesh for one that's only a hair ahead" {
  var design = Design.new()
  add_shaft(edit design, 0, 0, [20, 20])
  add_shaft(edit design, 44.5, 43.171, [41, 42])
  expect Assembly(design).meshes.size == 1
  expect path(design, :right, 1) == [Point { x: 46.928, y: 40.519 }]
}

test "an idler that's pulled from between its neighbors doesn't hop from one to the other forever" {
  var design = Design.new()
  add_shaft(edit design, 0, 0, [20])
  add_shaft(edit design, Mm.units(1000 * each(69..80)), 0, [20])
  add_shaft(edit design, 37, 10, [20])
  design.move_shaft(2, snap(design, 2, Point { x: 37, y: 10 }, 20) else panic("it snaps"))
  expect Assembly(design).meshes.size == 2
  expect path(design, :up, 16)[15].y > 40
}

test "a long step that pulls a shaft through its partner stops at the ring's far side" {
  expect step_with_snap(two_shafts(61, 0), 1, :left, 1000) == Point { x: -61, y: 0 }
  expect step_with_snap(two_shafts(11, -60), 1, :left, 1000) == Point { x: -11, y: -60 }
}

test "a shaft stops at a mesh on its way along the edge of the sketchpad" {
  var design = Design.new()
  add_shaft(edit design, 0, 99_990, [20])
  add_shaft(edit design, -63, 100_000, [41])
  expect path(design, :right, 1) == [Point { x: -60.175, y: 100_000 }]
}

test "only a gear of the same plane and tooth size attracts" {
  var design = two_shafts(65, 0)
  if each(true, false) { design.move_gear(1, 1, 2) } else { design.size_gear(1, 1, 82, 1) }
  expect path(design, :left, 1) == [Point { x: 60, y: 0 }]
  expect next_mesh(design, 1) is none
}

test "an idler snaps to where it meshes with both neighbors" {
  expect snap(gearbox(), 2, Point { x: 75, y: 115 }, 5) == Point { x: 72.889, y: 113.614 }
  expect snap(gearbox(), 2, Point { x: 70, y: 45 }, 5) == Point { x: 72.889, y: 46.386 }
}

test "an idler that only just spans the gap snaps between its neighbors" {
  var design = two_shafts(each(101, 101.008), 0)
  add_shaft(edit design, 40, 30, [20])
  design.move_shaft(2, snap(design, 2, Point { x: 42, y: 3 }, 5) else panic("it snaps"))
  expect Assembly(design).meshes.size == 2
}

test "a shaft snaps to two rings that all but touch, when one is inside the other" {
  // The rings' radii are 61 and 62 mm, and they miss each other by 0.004 mm.
  var design = Design.new()
  (inner, outer) = each((1, 2), (2, 1))
  add_shaft(edit design, 0, 70, [20, 20])
  for _ in 0..2 { add_shaft(edit design, 0, 0, []) }
  design.add_gear(inner, 1, 41, 2)
  design.add_gear(outer, 2, 42, 2)
  design.move_shaft(inner, Point { x: 0.598, y: 0.797 })
  for meshes in [1, 2] {
    design.move_shaft(0, next_mesh(design, 0) else panic("there's a place"))
    expect Assembly(design).meshes.size == meshes
  }
}

test "an idler snaps between a large gear and a small one that it only just spans" {
  // The rings' radii are 112 and 24 mm, and they miss each other by 0.014 mm.
  var design = Design.new()
  add_shaft(edit design, 100, 50, [12])
  add_shaft(edit design, 0, 0, [100])
  add_shaft(edit design, 136.014, 0, [12])
  expect snap(design, 0, Point { x: 112, y: 3 }, 5) == Point { x: 112.007, y: 0 }
}

test "a shaft snaps to two gears of one partner whose center distances all but agree" {
  // These are inch gears of 24 and 20 pitch, which mesh at 38.088 and 38.1 mm.
  var design = Design.new()
  for x in [Mm(45), 0] {
    design.add_shaft(Point { x, y: 0 })
    design.add_gear(design.shafts.size - 1, 1, 36, 1.058)
    design.add_gear(design.shafts.size - 1, 2, 30, 1.27)
  }

  expect step_with_snap(design, 0, :left, 5) == Point { x: 38.094, y: 0 }
  design.move_shaft(0, Point { x: 38.1, y: 0 })
  expect next_mesh(design, 0) == Point { x: 38.094, y: 0 }
}

test "a jump finds where three gears mesh, though no two of their rings cross there" {
  // At 0, 0 each partner is 0.008 mm too far away.
  var design = Design.new()
  for (x, y) in [(Mm(0), Mm(0)), (0, 40.008), (-34.648, -20.004), (34.648, -20.004)] {
    add_shaft(edit design, x, y, [20])
  }

  expect Assembly(design).meshes.size == 3
  design.move_shaft(0, Point { x: 0, y: -0.016 })
  expect Assembly(design).meshes.size == 2
  if next_mesh(design, 0) is some(center) { design.move_shaft(0, center) }
  expect Assembly(design).meshes.size == 3
}

test "a stub snaps into line with another" {
  var design = Design.new()
  add_shaft(edit design, 0, 0, [20])
  add_shaft(edit design, 60, 0, [40, 25])
  add_shaft(edit design, 30, 30, [none, 35])
  design.toggle_stub(0)
  expect snap(design, 2, Point { x: 0, y: 3 }, 5) != Point { x: 0, y: 0 }
  design.toggle_stub(2)
  expect snap(design, 2, Point { x: 0, y: 3 }, 5) == Point { x: 0, y: 0 }
}

test "of the new meshes ahead, an arrow prefers the most gears, and then a stub in line" {
  var design = Design.new()
  add_shaft(edit design, 0, 0, [20])
  add_shaft(edit design, 60, 0, [40, 25])
  add_shaft(edit design, -1, 3, [none, 35])
  design.toggle_stub(0)
  expect step_with_snap(design, 2, :right, 5) == Point { x: 0.075, y: 2.996 }
  design.toggle_stub(2)
  expect step_with_snap(design, 2, :right, 5) == Point { x: 0, y: 0 }

  // A second partner's ring crosses the first one's a little further from the grid point.
  add_shaft(edit design, -32.992, -45, [none, 20])
  expect step_with_snap(design, 2, :right, 5) == Point { x: 0.008, y: -1 }
}

test "a jump goes to the nearest stub in line where more gears mesh" (x: Near, y: Near) {
  // The output meshes with the layshaft at the first three stubs, and is too far away at the last.
  stubs = [
    Point { x: -60, y: 0 },
    Point { x: 36, y: 48 },
    Point { x: 0, y: -60 },
    Point { x: 70, y: 0 },
  ]
  var design = Design.new()
  add_shaft(edit design, x, y, [none, 36])
  add_shaft(edit design, 0, 0, [40, 24])
  design.toggle_stub(0)
  for stub in stubs {
    add_shaft(edit design, stub.x, stub.y, [20])
    design.toggle_stub(design.shafts.size - 1)
  }

  from = Point { x, y }
  is_in_mesh = pairs_of(design, 0)[0].meshes_at(from)
  nearest = stubs[..3].min_by(stub => from.distance_to(stub))
  expect next_mesh(design, 0) == if is_in_mesh { none } else { nearest }
}

test "an idler jumps into mesh with one neighbor, then with both, and then stays" {
  var design = gearbox()
  design.move_shaft(2, Point { x: 20, y: 150 })
  for meshes in [3, 4] {
    design.move_shaft(2, next_mesh(design, 2) else panic("there's a place"))
    expect Assembly(design).meshes.size == meshes
  }

  expect next_mesh(design, 2) is none
}

test "a jump finds a ring whose nearest point is off the sketchpad" {
  var design = Design.new()
  add_shaft(edit design, 0, 99_990, [20])
  add_shaft(edit design, 1, 100_000, [41])
  expect next_mesh(design, 1) == Point { x: 61, y: 99_990 }
}

type Near = Mm where -500 <= it <= 500

test "a jump always finds a ring, even from its center" (x: Near, y: Near, teeth: Teeth) {
  var design = two_shafts(x, y)
  design.size_gear(1, 1, teeth, 2)
  if next_mesh(design, 1) is some(center) { design.move_shaft(1, center) }
  expect Assembly(design).meshes.size == 1
}

test "every press moves the shaft that way" (x: Near, y: Near, direction: Direction) {
  var design = gearbox()
  design.move_shaft(2, Point { x, y })
  [to] = path(design, direction, 1) else panic("there's one press")
  expect 0 < (to.x - x) * direction.x + (to.y - y) * direction.y <= 20
}

test "the grid has no gap at zero, and ends with the coordinates" {
  expect step_on_grid(Point { x: -2, y: 1 }, :right, 5) == Point { x: 0, y: 1 }
  expect step_on_grid(Point { x: 2, y: -5 }, :down, 5) == Point { x: 2, y: -10 }
  expect step_with_snap(two_shafts(100_000, 0), 1, :right, 5) is none
}

// One press of an arrow, with the first shaft selected.
data Press { design: Design, direction: Direction, step: Length }

fn Press.from(self) -> Point { @design.shafts[0].center }

fn Press.to(self) -> Point {
  step_with_snap(@design, 0, @direction, @step) else panic("it's far from the end")
}

// Returns how much further `place` is than the shaft, the way that the arrow points.
fn Press.lead(self, place: Point) -> Mm {
  (place.x - @from().x) * @direction.x + (place.y - @from().y) * @direction.y
}

fn around(center: Point, distance: F64, angle: F64) -> Point {
  point_near(F64(center.x) + distance * angle.cos(), F64(center.y) + distance * angle.sin())
    else panic("it's far from the end")
}

const step_sizes: List<Length> = [0.01, 0.1, 0.5, 1, 2, 5, 10, 20, 50, 100, 1000]
const tooth_sizes: List<ToothSize> = [0.05, 0.5, 2, 10]

// Draws a shaft among partners whose rings pass through it or within a few steps of it. A partner's
// gears share a ring, or are a tooth off.
fn draw_press(edit rng: random.Rng) -> Press {
  step = step_sizes[rng.below(step_sizes.size)]
  tooth_size = tooth_sizes[rng.below(tooth_sizes.size)]
  from = around(Point { x: 0, y: 0 }, F64(step) * rng.float() * 3.0, rng.float() * tau)
  var design = Design.new()
  design.add_shaft(from)
  for plane in 1..=3 { design.add_gear(0, plane, 12, tooth_size) }

  for partner in 1..=rng.between(1, 3) {
    teeth = rng.between(4, 60)
    gap = if rng.chance(0.4) { 0.0 } else { F64(step) * (rng.float() * 6.0 - 3.0) }
    angle = tau * if rng.chance(0.3) { F64(rng.below(4)) / 4.0 } else { rng.float() }
    design.add_shaft(around(from, F64(tooth_size * (12 + teeth)) / 2.0 + gap, angle))
    for plane in 1..=rng.between(1, 3) {
      design.add_gear(partner, plane, teeth + [0, 0, 1, -1][rng.below(4)], tooth_size)
    }
  }

  Press { design, direction: Direction.all[rng.below(4)], step }
}

// Returns true if the pair comes into mesh on the straight way from `from` to `to`. That way leads
// toward the partner and then away from it, and each leg crosses the ring at most once.
fn passes_mesh(pair: Pair, from: Point, to: Point) -> Bool {
  center = pair.other.center
  closest = Point {
    x: center.x.clamp(min(from.x, to.x), max(from.x, to.x)),
    y: center.y.clamp(min(from.y, to.y), max(from.y, to.y)),
  }

  radius = pair.own.mesh_distance(pair.other)
  [(from, closest), (closest, to)].any(((start, end)) => {
    crosses = (center.distance_to(start) < radius) != (center.distance_to(end) < radius)
    not pair.meshes_at(start) and (crosses or pair.meshes_at(end))
  })
}

test "no press goes through a mesh and leaves the shaft out of mesh" (seed: u64) {
  var rng = random.new(seed)
  for _ in 0..100 {
    press = draw_press(edit rng)
    (from, to, pairs) = (press.from(), press.to(), pairs_of(press.design, 0))
    expect press.lead(to) > 0
    if pairs.any(pair => pair.meshes_at(to)) { continue }

    expect from.x == to.x or from.y == to.y
    expect not pairs.any(pair => passes_mesh(pair, from, to))
  }
}

fn nearest_on_ring(pair: Pair, target: Point) -> Point {
  center = pair.other.center
  around(center, pair.radius(), F64(target.y - center.y).atan2(F64(target.x - center.x)))
}

fn Press.target(self) -> Point {
  step_on_grid(@from(), @direction, @step) else panic("it's far from the end")
}

fn Press.pairs(self) -> List<Pair> { pairs_of(@design, 0) }

fn Press.unmeshed(self) -> List<Pair> { @pairs().filter(pair => not pair.meshes_at(@from())) }

// The same press, with the shaft somewhere else.
fn Press.starting_at(take self, place: Point) -> Press {
  @design.move_shaft(0, place)
  self
}

fn Press.gains(self, place: Point) -> Bool { @unmeshed().any(pair => pair.meshes_at(place)) }

// The rule for a short press, from NOTES.md.
fn Press.allows(self, place: Point) -> Bool {
  aside = if @direction is :left | :right { place.y - @from().y } else { place.x - @from().x }
  gives_up = @pairs().any(pair => pair.meshes_at(@from()) and not pair.meshes_at(place))
  @lead(place) * 4 >= @step or aside == 0 or (@gains(place) and not gives_up)
}

// Returns the two points of the pair's ring whose angle from `heading` has this cosine, if any do.
fn either_side(pair: Pair, heading: F64, cosine: F64) -> List<Point> {
  if cosine.abs() > 1.0 { return [] }
  [cosine.acos(), -cosine.acos()].map(
    turn => around(pair.other.center, pair.radius(), heading + turn)
  )
}

// Returns the points where the pair's ring crosses the shaft's straight way.
fn Press.on_the_way(self, pair: Pair) -> List<Point> {
  (from, center) = (@from(), pair.other.center)
  if @direction is :left | :right {
    either_side(pair, tau / 4.0, F64(from.y - center.y) / pair.radius())
  } else {
    either_side(pair, 0.0, F64(from.x - center.x) / pair.radius())
  }
}

// Points of a ring are rounded to the micrometer, so two can differ by this much.
const rounding: Mm = 0.002

// The lower, the better: first the most gears in mesh, then the most meshes, and then the nearest.
type Rank = (Int, Int, Mm)

fn rank_of(meshes: [Pair], distance: Mm = 0) -> Rank {
  (-Set.of(meshes.map(pair => pair.own)).size, -meshes.size, distance)
}

fn Press.meshes_at(self, place: Point) -> List<Pair> {
  @pairs().filter(pair => pair.meshes_at(place))
}

fn Press.rank(self, place: Point) -> Rank {
  rank_of(@meshes_at(place), @target().distance_to(place))
}

fn is_same_ring(a: Pair, b: Pair) -> Bool {
  a.other.center == b.other.center and a.radius() == b.radius()
}

// Returns true if the press may end at `place`, whichever way that's rounded.
fn Press.surely_allows(self, place: Point) -> Bool {
  nudges: List<Mm> = [-0.001, 0, 0.001]
  nudges.all(x => nudges.all(y => @allows(Point { x: place.x + x, y: place.y + y })))
}

// Returns the rank that the press has to match, for each of these places that's ahead and in reach.
// They all lie on each of `rings`.
fn Press.ranks_on(self, rings: [Pair], places: [Point]) -> List<Rank> {
  target = @target()
  meshes = @pairs().filter(pair => rings.any(ring => is_same_ring(pair, ring)))
  places
    .filter(place => @lead(place) > 0.001)
    .map(place => rank_of(meshes, target.distance_to(place) + rounding))
    .filter(rank => rank.2 <= @step)
}

// The same, for the places where the pair's ring crosses another, or only just misses it.
fn Press.ranks_at_crossings(self, pair: Pair) -> List<Rank> {
  (center, radius) = (pair.other.center, pair.radius())
  @pairs().filter(ring => ring.other.center != center).flat_map(ring => {
    (dx, dy) = (F64(ring.other.center.x - center.x), F64(ring.other.center.y - center.y))
    apart = dx.hypot(dy)
    cosine = (apart.powi(2) + radius.powi(2) - ring.radius().powi(2)) / (2.0 * apart * radius)
    var places = either_side(pair, dy.atan2(dx), cosine)
    if places.is_empty() {
      // Rings come nearest on the line through their centers.
      for own in [radius, -radius] {
        for other in [apart + ring.radius(), apart - ring.radius()] {
          if (own - other).abs() <= 0.018 {
            places.push(around(center, (own + other) / 2.0, dy.atan2(dx)))
          }
        }
      }
    }

    @ranks_on([pair, ring], places.filter(place => @surely_allows(place)))
  })
}

fn expect_best_gain(press: Press) {
  (to, target, unmeshed) = (press.to(), press.target(), press.unmeshed())
  for pair in unmeshed {
    places = (press.on_the_way(pair) + [nearest_on_ring(pair, target)]).filter(
      place => press.allows(place)
    )
    if (press.ranks_on([pair], places) + press.ranks_at_crossings(pair)).min() is some(rank) {
      expect unmeshed.any(gained => gained.meshes_at(to))
      expect target.distance_to(to) <= press.step
      expect press.rank(to) <= rank
    }
  }
}

test "a press gains a mesh that's ahead and in reach, at the best place" (seed: u64) {
  var rng = random.new(seed)
  for _ in 0..20 { expect_best_gain(draw_press(edit rng)) }
}

// Draws a press whose grid point is within a step of where two rings only just miss each other. One
// may be inside the other.
fn draw_near_miss(edit rng: random.Rng) -> Press {
  step = if rng.chance(0.5) { step_sizes[0] } else { step_sizes[rng.below(step_sizes.size)] }
  var press = Press { design: Design.new(), direction: Direction.all[rng.below(4)], step }
  from = around(Point { x: 0, y: 0 }, F64(step) * rng.float() * 3.0, rng.float() * tau)
  add_shaft(edit press.design, from.x, from.y, [20, 20])

  middle = around(press.target(), F64(step) * rng.float(), rng.float() * tau)
  (angle, off) = (rng.float() * tau, rng.float() * 0.009)
  small = around(middle, 40.0 + off, angle)
  large = around(middle, if rng.chance(0.5) { 80.0 - off } else { -80.0 - off }, angle)
  add_shaft(edit press.design, small.x, small.y, [20])
  add_shaft(edit press.design, large.x, large.y, [none, 60])
  press
}

test "a press gains the meshes between two rings, wherever that's in reach" (seed: u64) {
  var rng = random.new(seed)
  for _ in 0..20 { expect_best_gain(draw_near_miss(edit rng)) }
}

test "a press goes aside only to a ring's nearest point, or to where two rings meet" (seed: u64) {
  var rng = random.new(seed)
  for _ in 0..100 {
    press = draw_press(edit rng)
    (from, to) = (press.from(), press.to())
    if from.x == to.x or from.y == to.y { continue }

    // Halfway between two rings that only just miss, one may be a micrometer out of mesh.
    rings = press.pairs().filter(pair => {
      (to.distance_to(pair.other.center) - pair.own.mesh_distance(pair.other)).abs() <= 0.011
    })

    if rings.any(pair => not is_same_ring(pair, rings[0])) { continue }

    var target = from, offered = List<Point>()
    for _ in 0..3 {
      target = press.starting_at(target).target()
      offered.push(nearest_on_ring(rings[0], target))
    }

    expect offered.has(to)
  }
}

test "a press may end halfway between two rings where only one of them meshes" {
  // The rings' radii are 0.8 and 1.625 mm, and they miss each other by just over 0.02 mm.
  var design = Design.new()
  design.add_shaft(Point { x: -0.281, y: -0.279 })
  design.add_shaft(Point { x: -1.013, y: 0.102 })
  design.add_shaft(Point { x: -0.281, y: 0.435 })
  for shaft, teeth in [12, 20, 53] { design.add_gear(shaft, 1, teeth, 0.05) }
  design.add_gear(0, 2, 12, 0.05)
  design.add_gear(2, 2, 53, 0.05)
  to = Press { design, direction: :up, step: 2 }.to()
  expect to == Point { x: -1.751, y: -0.234 }
  expect pairs_of(design, 0).map(pair => pair.meshes_at(to)) == [false, true, true]
}

test "a jump finds a place whenever a ring has a better one" (seed: u64) {
  var rng = random.new(seed)
  for _ in 0..10 {
    press = draw_press(edit rng)
    (from, pairs) = (press.from(), pairs_of(press.design, 0))
    rank = rank_of(press.meshes_at(from))
    found = next_mesh(press.design, 0)
    for pair in pairs {
      for degrees in 0..360 by 5 {
        place = around(pair.other.center, pair.radius(), F64(degrees).to_radians())
        if rank_of(pairs.filter(other => other.meshes_at(place))) < rank {
          expect found is not none
        }
      }
    }
  }
}

// Each of these is 60 mm long.
const offsets = [(60, 0), (48, 36), (36, 48), (0, 60), (-36, 48), (-48, 36), (-60, 0), (0, -60)]

// Draws a shaft with three gears, and three spots for it. At each spot it has up to four partners,
// on any planes, so one gear often has several.
fn draw_spots(edit rng: random.Rng) -> (Design, List<Point>) {
  var design = Design.new()
  add_shaft(edit design, -900, 0, [30, 30, 30])
  spots =
    List.filled_by(3, _ => Point { x: Mm(rng.between(-200, 200)), y: Mm(rng.between(-200, 200)) })
  for spot in spots {
    for (x, y) in rng.sample(offsets, rng.between(1, 4)) {
      design.add_shaft(Point { x: spot.x + Mm(x), y: spot.y + Mm(y) })
      design.add_gear(design.shafts.size - 1, rng.choice([1, 1, 1, 2, 3]) else 1, 30, 2)
    }
  }

  (design, spots)
}

// Returns how many of the first shaft's gears mesh at `place`, and how many meshes they have.
fn tally(take design: Design, place: Point) -> (Size, Size) {
  design.move_shaft(0, place)
  assembly = Assembly(design)
  own = assembly.meshes.map(mesh => mesh.a).filter(gear => assembly.gears[gear].shaft == 0)
  (Set.of(own).size, own.size)
}

test "a jump goes only to a better place, and passes over no nearer one" (seed: u64) {
  var rng = random.new(seed)
  (drawn, spots) = draw_spots(edit rng)
  var design = copy drawn
  for from in spots {
    design.move_shaft(0, from)
    found = next_mesh(design, 0)
    if found is some(to) { expect tally(design, to) > tally(design, from) }
    for spot in spots.filter(spot => tally(design, spot) > tally(design, from)) {
      expect found is some(to) and from.distance_to(to) <= from.distance_to(spot)
    }
  }
}

test "an arrow goes to the best of the places that it reaches" (seed: u64) {
  var rng = random.new(seed)
  (design, spots) = draw_spots(edit rng)
  to = Press { design, direction: :right, step: 1000 }.to()
  expect spots.all(spot => tally(design, to) >= tally(design, spot))
}

// Draws a shaft with `count` gears that would all mesh at 0, 0, each up to 0.008 mm from its center
// distance. A partner is often in line with that place and the one before, or on the same center.
fn draw_tight_fit(edit rng: random.Rng, count: Size) -> Design {
  origin = Point { x: 0, y: 0 }
  var design = Design.new(), angle = 0.0, distance = Mm(56.007)
  design.add_shaft(around(origin, 100.0 * rng.float(), tau * rng.float()))
  for partner in 1..=count {
    if rng.chance(0.7) {
      angle += if rng.chance(0.5) { tau * rng.float() } else { tau / 2.0 * F64(rng.below(2)) }
      distance = Mm.units(7 * rng.between(1000, 20_000))
    }

    // A pair's center distance is 14 modules, so it's this distance, or 0.007 mm to either side.
    tooth_size = ToothSize(distance.div(14, if rng.chance(0.5) { :up } else { :down }))
    design.add_shaft(around(origin, F64(distance), angle))
    design.add_gear(0, partner, 12, tooth_size)
    design.add_gear(partner, partner, 16, tooth_size)
  }

  expect pairs_of(design, 0).count(pair => pair.meshes_at(origin)) == count
  design
}

test "jumps end with every gear in mesh, if there's a place for that" (seed: u64) {
  var rng = random.new(seed)
  for count in [2, 2, 3, 3, 4, 5] {
    var design = draw_tight_fit(edit rng, count)
    while next_mesh(design, 0) is some(center) { design.move_shaft(0, center) }
    expect Assembly(design).meshes.size == count
  }
}

test "a shaft snaps to two gears at once, if there's a place for that" (seed: u64) {
  var rng = random.new(seed)
  for _ in 0..20 {
    var design = draw_tight_fit(edit rng, 2)
    design.move_shaft(0, snap(design, 0, design.shafts[0].center, 1000) else panic("it's in reach"))
    expect Assembly(design).meshes.size == 2
  }
}

// Holds the arrow until the shaft is `distance` further on, and returns how many presses that took.
fn hold(first: Press, distance: Mm) -> Size {
  var press = copy first, count = 0, hops = 0
  while first.lead(press.from()) < distance {
    to = press.to()

    expect press.allows(to)

    // Only the grid point, a new mesh or the far side of a ring cuts a press short.
    is_direct = to.x == press.from().x or to.y == press.from().y
    expect press.lead(to) * 4 >= press.step
      or to == press.target()
      or press.unmeshed().any(pair => pair.meshes_at(to))
      or (is_direct and press.pairs().any(pair => passes_mesh(pair, press.from(), to)))

    // A shaft may hop into mesh, onto a grid line and off it, but it never keeps hopping.
    hops = if press.lead(to) == 0.001 { hops + 1 } else { 0 }
    expect hops <= 4

    press = press.starting_at(to)
    count += 1
  }

  count
}

// Returns how far the shaft has to go to be past every ring.
fn Press.clearance(self) -> Mm {
  ends = @pairs().map(pair => @lead(pair.other.center) + pair.own.mesh_distance(pair.other))
  (ends.max() else panic("there's a ring")) + 0.011
}

// Sliding may take four presses for a step, and a few more stop at meshes.
fn Press.most_presses(self) -> Int { 4 * @clearance().units.ceil_div(@step.units) + 10 }

test "a held arrow doesn't keep hopping among any rings" (seed: u64) {
  var rng = random.new(seed)
  for _ in 0..20 {
    press = draw_press(edit rng)
    expect hold(press, press.step * 4) > 0
  }
}

// Draws an idler that meshes with two neighbors, at any angles.
fn draw_idler(edit rng: random.Rng) -> Press {
  step = step_sizes[rng.below(step_sizes.size)]
  from = around(Point { x: 0, y: 0 }, F64(step) * rng.float() * 3.0, rng.float() * tau)

  // The gears are in scale with the step, so that sliding round one is soon done.
  tooth_size = ToothSize(step.div(2, :down).clamp(0.05, 100))
  var design = Design.new()
  design.add_shaft(from)
  design.add_gear(0, 1, 12, tooth_size)
  for neighbor in 1..=2 {
    teeth = rng.between(4, 60)
    design.add_shaft(around(from, F64(tooth_size * (12 + teeth)) / 2.0, rng.float() * tau))
    design.add_gear(neighbor, 1, teeth, tooth_size)
  }

  Press { design, direction: Direction.all[rng.below(4)], step }
}

test "a held arrow gets an idler clear of both its neighbors" (seed: u64) {
  var rng = random.new(seed)
  press = draw_idler(edit rng)
  expect press.unmeshed().is_empty()
  expect hold(press, press.clearance()) <= press.most_presses()
}

test "a held arrow gets a shaft past a partner whose pairs are a tooth apart" (seed: u64) {
  var rng = random.new(seed), press = draw_idler(edit rng)
  gear = press.design.shafts[1].gears[0]
  press.design.add_gear(0, 2, 12, gear.tooth_size)
  press.design.add_gear(1, 2, gear.teeth + if rng.chance(0.5) { 1 } else { -1 }, gear.tooth_size)
  expect hold(press, press.clearance()) <= press.most_presses()
}

test "between two rings that run side by side, a held arrow soon gets free" {
  var design = Design.new()
  design.add_shaft(Point { x: -2.396, y: 2.592 })
  design.add_shaft(Point { x: 0.239, y: -53.596 })
  design.add_shaft(Point { x: 0.17, y: -53.599 })
  for shaft, teeth in [12, 33, 33] { design.add_gear(shaft, 1, teeth, 2.5) }
  press = Press { design, direction: :right, step: 5 }
  expect hold(press, press.clearance()) == 19
}
