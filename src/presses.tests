// NOTES.md's rules for a press of an arrow, worked out apart from the code, and tried on drawn
// layouts.
import math { tau }
import random
import ./arrows { step_with_snap }
import ./design { Design }
import ./geometry { Length, Mm, Point, ToothSize }
import ./grid { Direction, step_on_grid }
import ./layouts { around, draw_spots, tally }
import ./places { Pair, pairs_of }
import ./samples { add_shaft }

// One press of an arrow, with the first shaft selected.
pub data ModelPress { design: Design, direction: Direction, step: Length }

pub fn ModelPress.from(self) -> Point { @design.shafts[0].center }

fn ModelPress.to(self) -> Point {
  step_with_snap(@design, 0, @direction, @step) else panic("it's far from the end")
}

// Returns how much further `place` is than the shaft, the way that the arrow points.
fn ModelPress.lead(self, place: Point) -> Mm {
  (place.x - @from().x) * @direction.x + (place.y - @from().y) * @direction.y
}

const step_sizes: List<Length> = [0.01, 0.1, 0.5, 1, 2, 5, 10, 20, 50, 100, 1000]
const tooth_sizes: List<ToothSize> = [0.05, 0.5, 2, 10]

// Draws a shaft among partners whose rings pass through it or within a few steps of it. A partner's
// gears share a ring, or are a tooth off.
pub fn draw_press(edit rng: random.Rng) -> ModelPress {
  step = step_sizes[rng.below(step_sizes.size)]
  tooth_size = tooth_sizes[rng.below(tooth_sizes.size)]
  from = around(Point { x: 0, y: 0 }, F64(step) * rng.float() * 3.0, rng.float() * tau)
  var design = Design.new()
  design.add_shaft(from)
  for plane in 1..=3 { design.add_gear(0, plane, 12, tooth_size) }

  for partner in 1..=rng.between(1, 3) {
    teeth = rng.between(4, 60)
    gap = if rng.chance(0.4) { 0.0 } else { F64(step) * (rng.float() * 6.0 - 3.0) }
    angle = tau * if rng.chance(0.3) { F64(rng.below(4)) / 4.0 } else { rng.float() }
    design.add_shaft(around(from, F64(tooth_size * (12 + teeth)) / 2.0 + gap, angle))
    for plane in 1..=rng.between(1, 3) {
      design.add_gear(partner, plane, teeth + [0, 0, 1, -1][rng.below(4)], tooth_size)
    }
  }

  ModelPress { design, direction: Direction.all[rng.below(4)], step }
}

// Returns true if the pair comes into mesh on the straight way from `from` to `to`. That way leads
// toward the partner and then away from it, and each leg crosses the ring at most once.
fn passes_mesh(pair: Pair, from: Point, to: Point) -> Bool {
  center = pair.other.center
  closest = Point {
    x: center.x.clamp(min(from.x, to.x), max(from.x, to.x)),
    y: center.y.clamp(min(from.y, to.y), max(from.y, to.y)),
  }

  radius = pair.own.mesh_distance(pair.other)
  [(from, closest), (closest, to)].any(((start, end)) => {
    crosses = (center.distance_to(start) < radius) != (center.distance_to(end) < radius)
    not pair.meshes_at(start) and (crosses or pair.meshes_at(end))
  })
}

test "no press goes through a mesh and leaves the shaft out of mesh" (seed: u64) {
  var rng = random.new(seed)
  for _ in 0..100 {
    press = draw_press(edit rng)
    (from, to, pairs) = (press.from(), press.to(), pairs_of(press.design, 0))
    expect press.lead(to) > 0
    if pairs.any(pair => pair.meshes_at(to)) { continue }

    expect from.x == to.x or from.y == to.y
    expect not pairs.any(pair => passes_mesh(pair, from, to))
  }
}

fn nearest_on_ring(pair: Pair, target: Point) -> Point {
  center = pair.other.center
  around(center, pair.radius(), F64(target.y - center.y).atan2(F64(target.x - center.x)))
}

fn ModelPress.target(self) -> Point {
  step_on_grid(@from(), @direction, @step) else panic("it's far from the end")
}

fn ModelPress.pairs(self) -> List<Pair> { pairs_of(@design, 0) }

fn ModelPress.unmeshed(self) -> List<Pair> { @pairs().filter(pair => not pair.meshes_at(@from())) }

// The same press, with the shaft somewhere else.
fn ModelPress.starting_at(take self, place: Point) -> ModelPress {
  @design.move_shaft(0, place)
  self
}

fn ModelPress.gains(self, place: Point) -> Bool { @unmeshed().any(pair => pair.meshes_at(place)) }

// The rule for a short press, from NOTES.md.
fn ModelPress.allows(self, place: Point) -> Bool {
  aside = if @direction is :left | :right { place.y - @from().y } else { place.x - @from().x }
  gives_up = @pairs().any(pair => pair.meshes_at(@from()) and not pair.meshes_at(place))
  @lead(place) * 4 >= @step or aside == 0 or (@gains(place) and not gives_up)
}

// Returns the two points of the pair's ring whose angle from `heading` has this cosine, if any do.
fn either_side(pair: Pair, heading: F64, cosine: F64) -> List<Point> {
  if cosine.abs() > 1.0 { return [] }
  [cosine.acos(), -cosine.acos()].map(
    turn => around(pair.other.center, pair.radius(), heading + turn)
  )
}

// Returns the points where the pair's ring crosses the shaft's straight way.
fn ModelPress.on_the_way(self, pair: Pair) -> List<Point> {
  (from, center) = (@from(), pair.other.center)
  if @direction is :left | :right {
    either_side(pair, tau / 4.0, F64(from.y - center.y) / pair.radius())
  } else {
    either_side(pair, 0.0, F64(from.x - center.x) / pair.radius())
  }
}

// Points of a ring are rounded to the micrometer, so two can differ by this much.
const rounding: Mm = 0.002

// The lower, the better: first the most gears in mesh, then the most meshes, and then the nearest.
type Rank = (Int, Int, Mm)

pub fn rank_of(meshes: [Pair], distance: Mm = 0) -> Rank {
  (-Set.of(meshes.map(pair => pair.own)).size, -meshes.size, distance)
}

pub fn ModelPress.meshes_at(self, place: Point) -> List<Pair> {
  @pairs().filter(pair => pair.meshes_at(place))
}

fn ModelPress.rank(self, place: Point) -> Rank {
  rank_of(@meshes_at(place), @target().distance_to(place))
}

fn is_same_ring(a: Pair, b: Pair) -> Bool {
  a.other.center == b.other.center and a.radius() == b.radius()
}

// Returns true if the press may end at `place`, whichever way that's rounded.
fn ModelPress.surely_allows(self, place: Point) -> Bool {
  nudges: List<Mm> = [-0.001, 0, 0.001]
  nudges.all(x => nudges.all(y => @allows(Point { x: place.x + x, y: place.y + y })))
}

// Returns the rank that the press has to match, for each of these places that's ahead and in reach.
// They all lie on each of `rings`.
fn ModelPress.ranks_on(self, rings: [Pair], places: [Point]) -> List<Rank> {
  target = @target()
  meshes = @pairs().filter(pair => rings.any(ring => is_same_ring(pair, ring)))
  places
    .filter(place => @lead(place) > 0.001)
    .map(place => rank_of(meshes, target.distance_to(place) + rounding))
    .filter(rank => rank.2 <= @step)
}

// The same, for the places where the pair's ring crosses another, or only just misses it.
fn ModelPress.ranks_at_crossings(self, pair: Pair) -> List<Rank> {
  (center, radius) = (pair.other.center, pair.radius())
  @pairs().filter(ring => ring.other.center != center).flat_map(ring => {
    (dx, dy) = (F64(ring.other.center.x - center.x), F64(ring.other.center.y - center.y))
    apart = dx.hypot(dy)
    cosine = (apart.powi(2) + radius.powi(2) - ring.radius().powi(2)) / (2.0 * apart * radius)
    var places = either_side(pair, dy.atan2(dx), cosine)
    if places.is_empty() {
      // Rings come nearest on the line through their centers.
      for own in [radius, -radius] {
        for other in [apart + ring.radius(), apart - ring.radius()] {
          if (own - other).abs() <= 0.018 {
            places.push(around(center, (own + other) / 2.0, dy.atan2(dx)))
          }
        }
      }
    }

    @ranks_on([pair, ring], places.filter(place => @surely_allows(place)))
  })
}

fn expect_best_gain(press: ModelPress) {
  (to, target, unmeshed) = (press.to(), press.target(), press.unmeshed())
  for pair in unmeshed {
    places = (press.on_the_way(pair) + [nearest_on_ring(pair, target)]).filter(
      place => press.allows(place)
    )
    if (press.ranks_on([pair], places) + press.ranks_at_crossings(pair)).min() is some(rank) {
      expect unmeshed.any(gained => gained.meshes_at(to))
      expect target.distance_to(to) <= press.step
      expect press.rank(to) <= rank
    }
  }
}

test "a press gains a mesh that's ahead and in reach, at the best place" (seed: u64) {
  var rng = random.new(seed)
  for _ in 0..20 { expect_best_gain(draw_press(edit rng)) }
}

// Draws a press whose grid point is within a step of where two rings only just miss each other. One
// may be inside the other.
fn draw_near_miss(edit rng: random.Rng) -> ModelPress {
  step = if rng.chance(0.5) { step_sizes[0] } else { step_sizes[rng.below(step_sizes.size)] }
  var press = ModelPress { design: Design.new(), direction: Direction.all[rng.below(4)], step }
  from = around(Point { x: 0, y: 0 }, F64(step) * rng.float() * 3.0, rng.float() * tau)
  add_shaft(edit press.design, from.x, from.y, [20, 20])

  middle = around(press.target(), F64(step) * rng.float(), rng.float() * tau)
  (angle, off) = (rng.float() * tau, rng.float() * 0.009)
  small = around(middle, 40.0 + off, angle)
  large = around(middle, if rng.chance(0.5) { 80.0 - off } else { -80.0 - off }, angle)
  add_shaft(edit press.design, small.x, small.y, [20])
  add_shaft(edit press.design, large.x, large.y, [none, 60])
  press
}

test "a press gains the meshes between two rings, wherever that's in reach" (seed: u64) {
  var rng = random.new(seed)
  for _ in 0..20 { expect_best_gain(draw_near_miss(edit rng)) }
}

test "a press goes aside only to a ring's nearest point, or to where two rings meet" (seed: u64) {
  var rng = random.new(seed)
  for _ in 0..100 {
    press = draw_press(edit rng)
    (from, to) = (press.from(), press.to())
    if from.x == to.x or from.y == to.y { continue }

    // Halfway between two rings that only just miss, one may be a micrometer out of mesh.
    rings = press.pairs().filter(pair => {
      (to.distance_to(pair.other.center) - pair.own.mesh_distance(pair.other)).abs() <= 0.011
    })

    if rings.any(pair => not is_same_ring(pair, rings[0])) { continue }

    var target = from, offered = List<Point>()
    for _ in 0..3 {
      target = press.starting_at(target).target()
      offered.push(nearest_on_ring(rings[0], target))
    }

    expect offered.has(to)
  }
}

test "a press may end halfway between two rings where only one of them meshes" {
  // The rings' radii are 0.8 and 1.625 mm, and they miss each other by just over 0.02 mm.
  var design = Design.new()
  design.add_shaft(Point { x: -0.281, y: -0.279 })
  design.add_shaft(Point { x: -1.013, y: 0.102 })
  design.add_shaft(Point { x: -0.281, y: 0.435 })
  for shaft, teeth in [12, 20, 53] { design.add_gear(shaft, 1, teeth, 0.05) }
  design.add_gear(0, 2, 12, 0.05)
  design.add_gear(2, 2, 53, 0.05)
  to = ModelPress { design, direction: :up, step: 2 }.to()
  expect to == Point { x: -1.751, y: -0.234 }
  expect pairs_of(design, 0).map(pair => pair.meshes_at(to)) == [false, true, true]
}

test "an arrow goes to the best of the places that it reaches" (seed: u64) {
  var rng = random.new(seed)
  (design, spots) = draw_spots(edit rng)
  to = ModelPress { design, direction: :right, step: 1000 }.to()
  expect spots.all(spot => tally(design, to) >= tally(design, spot))
}

// Holds the arrow until the shaft is `distance` further on, and returns how many presses that took.
fn hold(first: ModelPress, distance: Mm) -> Size {
  var press = copy first, count = 0, hops = 0
  while first.lead(press.from()) < distance {
    to = press.to()

    expect press.allows(to)

    // Only the grid point, a new mesh or the far side of a ring cuts a press short.
    is_direct = to.x == press.from().x or to.y == press.from().y
    expect press.lead(to) * 4 >= press.step
      or to == press.target()
      or press.unmeshed().any(pair => pair.meshes_at(to))
      or (is_direct and press.pairs().any(pair => passes_mesh(pair, press.from(), to)))

    // A shaft may hop into mesh, onto a grid line and off it, but it never keeps hopping.
    hops = if press.lead(to) == 0.001 { hops + 1 } else { 0 }
    expect hops <= 4

    press = press.starting_at(to)
    count += 1
  }

  count
}

// Returns how far the shaft has to go to be past every ring.
fn ModelPress.clearance(self) -> Mm {
  ends = @pairs().map(pair => @lead(pair.other.center) + pair.own.mesh_distance(pair.other))
  (ends.max() else panic("there's a ring")) + 0.011
}

// Sliding may take four presses for a step, and a few more stop at meshes.
fn ModelPress.most_presses(self) -> Int { 4 * @clearance().units.ceil_div(@step.units) + 10 }

test "a held arrow doesn't keep hopping among any rings" (seed: u64) {
  var rng = random.new(seed)
  for _ in 0..20 {
    press = draw_press(edit rng)
    expect hold(press, press.step * 4) > 0
  }
}

// Draws an idler that meshes with two neighbors, at any angles.
fn draw_idler(edit rng: random.Rng) -> ModelPress {
  step = step_sizes[rng.below(step_sizes.size)]
  from = around(Point { x: 0, y: 0 }, F64(step) * rng.float() * 3.0, rng.float() * tau)

  // The gears are in scale with the step, so that sliding round one is soon done.
  tooth_size = ToothSize(step.div(2, :down).clamp(0.05, 100))
  var design = Design.new()
  design.add_shaft(from)
  design.add_gear(0, 1, 12, tooth_size)
  for neighbor in 1..=2 {
    teeth = rng.between(4, 60)
    design.add_shaft(around(from, F64(tooth_size * (12 + teeth)) / 2.0, rng.float() * tau))
    design.add_gear(neighbor, 1, teeth, tooth_size)
  }

  ModelPress { design, direction: Direction.all[rng.below(4)], step }
}

test "a held arrow gets an idler clear of both its neighbors" (seed: u64) {
  var rng = random.new(seed)
  press = draw_idler(edit rng)
  expect press.unmeshed().is_empty()
  expect hold(press, press.clearance()) <= press.most_presses()
}

test "a held arrow gets a shaft past a partner whose pairs are a tooth apart" (seed: u64) {
  var rng = random.new(seed), press = draw_idler(edit rng)
  gear = press.design.shafts[1].gears[0]
  press.design.add_gear(0, 2, 12, gear.tooth_size)
  press.design.add_gear(1, 2, gear.teeth + if rng.chance(0.5) { 1 } else { -1 }, gear.tooth_size)
  expect hold(press, press.clearance()) <= press.most_presses()
}

test "between two rings that run side by side, a held arrow soon gets free" {
  var design = Design.new()
  design.add_shaft(Point { x: -2.396, y: 2.592 })
  design.add_shaft(Point { x: 0.239, y: -53.596 })
  design.add_shaft(Point { x: 0.17, y: -53.599 })
  for shaft, teeth in [12, 33, 33] { design.add_gear(shaft, 1, teeth, 2.5) }
  press = ModelPress { design, direction: :right, step: 5 }
  expect hold(press, press.clearance()) == 19
}
