// Where a shaft lands when it's moved. Floats propose the places, and the exact rule of meshing
// decides among them.
import ./collisions
import ./design { Design, Gear, Shaft }
import ./geometry { Coordinate, Length, Mm, Point, Wheel, should_mesh }

part proofs/snap

// A gear on the moving shaft, and one on another shaft that it could mesh with. They mesh wherever
// the moving shaft is on a ring around the other.
pub data Pair { own: Wheel, other: Wheel }

pub fn Pair.meshes_at(self, center: Point) -> Bool { Wheel { ..@own, center }.meshes_with(@other) }

pub fn Pair.radius(self) -> F64 { F64(@own.mesh_distance(@other)) }

// Twice the pair's center distance, in micrometers.
pub spec fn span_of(pair: Pair) -> Int {
  pair.own.tooth_size.units * (pair.own.teeth + pair.other.teeth)
}

// The pair is a gear of the moving shaft and a gear of another.
pub spec fn is_real(pair: Pair, design: Design, moving: Size) -> Bool {
  moving < design.shafts.size
    and any gear in design.shafts[moving].gears { pair.own == design.shafts[moving].wheel(gear) }
    and any at, other in design.shafts {
      at != moving and any gear in other.gears { pair.other == other.wheel(gear) }
    }
}

pub spec fn could_mesh(pair: Pair, design: Design, moving: Size) -> Bool {
  is_real(pair, design, moving)
    and pair.own.plane == pair.other.plane
    and pair.own.tooth_size == pair.other.tooth_size
}

pub spec fn is_in_mesh_at(center: Point, design: Design, moving: Size) -> Bool {
  any pair: Pair {
    is_real(pair, design, moving) and should_mesh(Wheel { ..pair.own, center }, pair.other)
  }
}

// How many gears of `other` would mesh with a gear of `shaft`, if that were at `center`.
pub spec fn meshes_between(shaft: Shaft, center: Point, other: Shaft, gears: [Gear]) -> Int {
  gears.count(
    gear => shaft.gears.any(
      own => should_mesh(Wheel { ..shaft.wheel(own), center }, other.wheel(gear))
    )
  )
}

// How many meshes the moving shaft would have at `center`, with the first `count` shafts.
pub spec fn meshes_with_first(center: Point, design: Design, moving: Size, count: Int) -> Int {
  if count <= 0 or count > design.shafts.size or moving >= design.shafts.size { return 0 }
  other = design.shafts[count - 1]
  meshes_with_first(center, design, moving, count - 1)
    + if count - 1 == moving {
      0
    } else {
      meshes_between(design.shafts[moving], center, other, other.gears)
    }
}

pub spec fn meshes_at(center: Point, design: Design, moving: Size) -> Int {
  meshes_with_first(center, design, moving, design.shafts.size)
}

// This gear of the moving shaft would mesh with a gear of another, if its shaft were at `center`.
pub spec fn has_partner_at(center: Point, own: Gear, design: Design, moving: Size) -> Bool {
  moving < design.shafts.size and any at, other in design.shafts {
    at != moving and any gear in other.gears {
      should_mesh(Wheel { ..design.shafts[moving].wheel(own), center }, other.wheel(gear))
    }
  }
}

// How many of the moving shaft's own gears would mesh at `center`.
pub spec fn gears_meshing_at(center: Point, design: Design, moving: Size) -> Int {
  if moving >= design.shafts.size { return 0 }
  design.shafts[moving].gears.count(own => has_partner_at(center, own, design, moving))
}

// More of the shaft's gears mesh at `place` than at `other`, or just as many with more meshes.
pub spec fn is_better(place: Point, other: Point, design: Design, moving: Size) -> Bool {
  opaque
  gained = gears_meshing_at(place, design, moving) - gears_meshing_at(other, design, moving)
  gained > 0
    or (gained == 0 and meshes_at(place, design, moving) > meshes_at(other, design, moving))
}

pub fn pairs_of(design: Design, moving: Size) -> List<Pair> {
  claim every pair in result { is_real(pair, design, moving) }

  // No pair is left out, or counted twice.
  claim every pair: Pair {
    if could_mesh(pair, design, moving) { result.has(pair) }
  }

  claim every center: Point {
    pairs_in_mesh(result, center) == meshes_at(center, design, moving)
  }

  shaft = design.shafts[moving]
  var pairs = List<Pair>()
  for at, other in design.shafts {
    invariant every center: Point {
      pairs_in_mesh(pairs, center) == meshes_with_first(center, design, moving, at)
    }

    if at == moving { continue }
    for number, gear in other.gears {
      invariant every center: Point {
        pairs_in_mesh(pairs, center)
          == meshes_with_first(center, design, moving, at)
            + meshes_between(shaft, center, other, other.gears[..number])
      }

      own = shaft.gear_on(gear.plane) else continue
      pair = Pair { own: shaft.wheel(own), other: other.wheel(gear) }
      if pair.own.matches(pair.other) { pairs.push(pair) }
    }
  }

  pairs
}

pub spec fn pairs_in_mesh(pairs: [Pair], center: Point) -> Int {
  pairs.count(pair => should_mesh(Wheel { ..pair.own, center }, pair.other))
}

spec fn has_pair_in_mesh(own: Gear, pairs: [Pair], center: Point) -> Bool {
  any pair in pairs { pair.own.plane == own.plane and pair.meshes_at(center) }
}

spec fn gears_in_mesh(shaft: Shaft, pairs: [Pair], center: Point) -> Int {
  shaft.gears.count(gear => has_pair_in_mesh(gear, pairs, center))
}

// Returns how many of the shaft's gears would mesh at `center`, and how many meshes they'd have.
// Of two places, the one with the greater merit is the better.
fn merit(shaft: Shaft, pairs: [Pair], center: Point) -> (Size, Size) {
  claim result.0 == gears_in_mesh(shaft, pairs, center) and result.1 == pairs_in_mesh(pairs, center)

  meshes = pairs.filter(pair => pair.meshes_at(center))
  (shaft.gears.count(gear => meshes.any(pair => pair.own.plane == gear.plane)), meshes.size)
}

// Returns none for a place beyond the range of coordinates.
fn point_near(x: F64, y: F64) -> Point? {
  Point {
    x: try Coordinate.of(try Mm.from_float(x, :half_even)),
    y: try Coordinate.of(try Mm.from_float(y, :half_even)),
  }
}

data Ring { center: Point, radius: F64 }

fn Pair.ring(self, wider_by: F64 = 0.0) -> Ring {
  Ring { center: @other.center, radius: @radius() + wider_by }
}

fn Ring.nearest_to(self, target: Point) -> Point? {
  angle = F64(target.y - @center.y).atan2(F64(target.x - @center.x))
  point_near(F64(@center.x) + @radius * angle.cos(), F64(@center.y) + @radius * angle.sin())
}

// The least that a shaft can move.
const hair: Length = 0.001

// Rings that miss each other by more than this have no place where both mesh.
const widest_miss = geometry.mesh_tolerance * 2 + hair

// Returns the points where two rings cross. Rings that only just miss each other still both mesh
// halfway between them, so for those it gives that point. If they share a center, it's the one
// that's nearest to `target`.
fn crossings(first: Ring, second: Ring, target: Point) -> List<Point> {
  (a, b) = (first.center, second.center)
  (dx, dy) = (F64(b.x - a.x), F64(b.y - a.y))
  apart = dx.hypot(dy)
  (small, large) = if first.radius < second.radius { (first, second) } else { (second, first) }
  gap = (apart - large.radius).abs() - small.radius
  if gap > F64(widest_miss) { return [] }
  if gap >= 0.0 {
    radius = large.radius + if apart < large.radius { -gap / 2.0 } else { gap / 2.0 }
    toward = if a == b { target } else { small.center }
    return [Ring { ..large, radius }.nearest_to(toward) else return []]
  }

  ahead = (apart.powi(2) + first.radius.powi(2) - second.radius.powi(2)) / (2.0 * apart)
  aside = max(first.radius.powi(2) - ahead.powi(2), 0.0).sqrt()
  [aside, -aside].filter_map(
    side => point_near(
      F64(a.x) + (ahead * dx - side * dy) / apart,
      F64(a.y) + (ahead * dy + side * dx) / apart,
    )
  )
}

// Returns half the length of the pair's ring's chord, `aside` from its center. It's worked out in
// whole micrometers, so that it's proved to end in mesh.
fn half_chord(pair: Pair, aside: Mm) -> Mm? {
  claim match result {
    some(half) => half >= 0
      and (not pair.own.matches(pair.other) or is_in_band(span_of(pair), half.units, aside.units))
    none => not pair.own.matches(pair.other) or 2 * aside.units.abs() > span_of(pair)
  }

  radius = pair.own.mesh_distance(pair.other)
  if aside.abs() > radius { return none }
  root = (4 * (radius.units * radius.units - aside.units * aside.units)).isqrt()
  proof if pair.own.matches(pair.other) {
    chord_ends_in_band(span_of(pair), radius.units, aside.units, root)
  }

  Mm.units((root + 1) / 2)
}

// Returns how far the pair's ring's center is from a level line through `point`, or an upright one.
fn offset(pair: Pair, point: Point, is_level: Bool) -> Mm {
  if is_level { point.y - pair.other.center.y } else { point.x - pair.other.center.x }
}

// Returns the points where the pair's ring crosses a level line through `point`, or an upright one.
fn line_crossings(pair: Pair, point: Point, is_level: Bool) -> List<Point> {
  claim if half_chord(pair, offset(pair, point, is_level)) is some(half) {
    has_ends(result, pair, point, is_level, half)
  }

  center = pair.other.center
  half = half_chord(pair, offset(pair, point, is_level)) else return []
  [half, -half].filter_map(by => {
    if is_level {
      Point { ..point, x: try Coordinate.of(center.x + by) }
    } else {
      Point { ..point, y: try Coordinate.of(center.y + by) }
    }
  })
}

// Returns each ring's nearest point to `target`, and the points where any two of them cross.
fn proposals(rings: [Ring], target: Point) -> List<Point> {
  var places = rings.filter_map(ring => ring.nearest_to(target))
  for at, second in rings {
    for first in rings[..at] { places += crossings(first, second, target) }
  }

  places
}

// Returns the centers that the shaft could share, as a gearbox's output does with its input.
fn places_in_line(design: Design, moving: Size) -> List<Point> {
  shaft = design.shafts[moving]
  design.shafts
    .filter(other => not collisions.share_a_plane(shaft, other))
    .map(other => other.center)
}

pub spec fn is_near(place: Point, target: Point, reach: Length) -> Bool {
  (place.x.units - target.x.units).abs() <= reach.units
    and (place.y.units - target.y.units).abs() <= reach.units
}

// Returns the best wanted place within `reach` of `target`, if any gears mesh there. Of those that
// are as good, it prefers one in line with another shaft, and then the nearest. It tries `extra`
// along with the usual places.
fn best_place(
  design: Design,
  moving: Size,
  target: Point,
  reach: Length,
  extra: [Point],
  is_wanted: fn(Point) -> Bool,
) -> Point? {
  claim if result is some(place) {
    is_in_mesh_at(place, design, moving) and is_near(place, target, reach)
  }

  // A place in reach can mesh on a ring that's just out of reach, or lie halfway to it.
  near = pairs_of(design, moving).filter(pair => {
    gap = (target.distance_to(pair.other.center) - pair.own.mesh_distance(pair.other)).abs()
    gap <= reach + widest_miss
  })

  in_line = places_in_line(design, moving)
  rings = near.map(pair => pair.ring())
  places = (in_line + proposals(rings, target) + extra).filter(place => {
    target.distance_to(place) <= reach
      and near.any(pair => pair.meshes_at(place))
      and is_wanted(place)
  })

  places.min_by(place => {
    (gears, meshes) = merit(design.shafts[moving], near, place)
    (-gears, -meshes, not in_line.has(place), target.distance_to(place))
  })
}

// The two gears' center distance is at most 100 m, so some of their ring is on the sketchpad.
pub spec fn is_in_range(pair: Pair) -> Bool { span_of(pair) <= 2 * 100_000_000 }

// Returns the ring's left, right, lowest and highest points, or those that are on the sketchpad.
fn compass_points(pair: Pair) -> List<Point> {
  claim if pair.own.matches(pair.other) and is_in_range(pair) {
    result.any(place => pair.meshes_at(place))
  }

  (center, radius) = (pair.other.center, pair.own.mesh_distance(pair.other))
  places = Direction.all.filter_map(direction => direction.moved(center, radius))

  // There's room on the side that faces the middle of the sketchpad.
  spec inward: Direction = if center.x < 0 { :right } else { :left }
  prove if pair.own.matches(pair.other) and is_in_range(pair) {
    inward.moved(center, radius) is some(place) and places.has(place) and pair.meshes_at(place)
  } by {
    if inward.moved(center, radius) is some(place) { is_on_ring(pair, place) }
  }

  places
}

// How far from a ring a point can be, and still be in mesh when both it and the radius are rounded.
const leeway = F64(geometry.mesh_tolerance) - 0.0013

// `other` is a stub that the moving shaft could be in line with, and that's a better place for it.
pub spec fn gains_in_line(other: Shaft, design: Design, moving: Size) -> Bool {
  moving < design.shafts.size
    and not collisions.should_share_a_plane(design.shafts[moving], other)
    and is_better(other.center, design.shafts[moving].center, design, moving)
}

// Returns the nearest place, however far, that's better for the shaft than where it is. One that's
// in line with another stub comes before any other.
pub fn next_mesh(design: Design, moving: Size) -> Point? {
  spec start = design.shafts[moving].center
  claim if result is some(place) { is_in_mesh_at(place, design, moving) }
  claim if result is some(place) { is_better(place, start, design, moving) }

  // It never goes where fewer of the shaft's gears mesh.
  claim if result is some(place) {
    gears_meshing_at(place, design, moving) >= gears_meshing_at(start, design, moving)
  }

  // A shaft that's out of mesh always finds one, if it has a partner.
  claim if meshes_at(start, design, moving) == 0 {
    every pair: Pair {
      if could_mesh(pair, design, moving) and is_in_range(pair) { result is not none }
    }
  }

  // If a place in line with a stub would do, it goes to one, and no other such place is nearer.
  claim every stub in design.shafts {
    if gains_in_line(stub, design, moving) {
      result is some(place)
        and start.distance_to(place) <= start.distance_to(stub.center)
        and any other in design.shafts {
          other.center == place and gains_in_line(other, design, moving)
        }
    }
  }

  from = design.shafts[moving].center
  pairs = pairs_of(design, moving)
  if nearest_gain(places_in_line(design, moving), design, moving) is some(place) { return place }

  rings = pairs.map(pair => pair.ring())
  if nearest_gain(proposals(rings, from), design, moving) is some(place) { return place }

  // A pair meshes in a band around its ring. Three bands can share a patch that holds no crossing
  // of their rings, but its corners are crossings of their edges.
  edges = pairs.map(pair => pair.ring(-leeway)) + pairs.map(pair => pair.ring(leeway))
  if nearest_gain(proposals(edges, from), design, moving) is some(place) { return place }

  // A ring's nearest point may be off the sketchpad.
  others = pairs.flat_map(pair => compass_points(pair))
  prove every pair in pairs {
    if pair.own.matches(pair.other) and is_in_range(pair) {
      others.any(place => pair.meshes_at(place))
    }
  }

  prove every place in others {
    if pairs.any(pair => pair.meshes_at(place)) { pairs_in_mesh(pairs, place) > 0 }
  }

  nearest_gain(others, design, moving)
}

// Returns the nearest of these places that's better for the shaft than where it is.
fn nearest_gain(places: [Point], design: Design, moving: Size) -> Point? {
  spec start = design.shafts[moving].center
  claim match result {
    some(place) => is_better(place, start, design, moving)
    none => every place in places { not is_better(place, start, design, moving) }
  }

  claim if result is some(place) { is_in_mesh_at(place, design, moving) }
  claim if result is none and meshes_at(start, design, moving) == 0 {
    every place in places { meshes_at(place, design, moving) == 0 }
  }

  claim if result is some(nearest) {
    places.has(nearest) and every place in places {
      if is_better(place, start, design, moving) {
        start.distance_to(nearest) <= start.distance_to(place)
      }
    }
  }

  (shaft, pairs) = (design.shafts[moving], pairs_of(design, moving))
  prove every center: Point {
    gears_in_mesh(shaft, pairs, center) == gears_meshing_at(center, design, moving)
  } by {
    counts_own_gears(pairs, center, design, moving)
  }

  present = merit(shaft, pairs, shaft.center)
  places
    .sorted_by(place => shaft.center.distance_to(place))
    .first_where(place => merit(shaft, pairs, place) > present)
}

pub table Direction | x: Int | y: Int {
  left              | -1     | 0
  right             | 1      | 0
  up                | 0      | 1
  down              | 0      | -1
}

// Returns how much further that way `to` is than `from`.
fn Direction.progress(self, from: Point, to: Point) -> Mm {
  (to.x - from.x) * @x + (to.y - from.y) * @y
}

// Returns none for a place beyond the range of coordinates.
fn Direction.moved(self, from: Point, by: Mm) -> Point? {
  Point { x: try Coordinate.of(from.x + by * @x), y: try Coordinate.of(from.y + by * @y) }
}

fn Direction.is_between(self, from: Point, middle: Point, to: Point) -> Bool {
  @progress(from, middle) > 0 and @progress(middle, to) > 0
}

pub spec fn is_further(from: Point, to: Point, direction: Direction) -> Bool {
  match direction {
    :left => to.x < from.x
    :right => to.x > from.x
    :up => to.y > from.y
    :down => to.y < from.y
  }
}

// How far the point is from 0, 0 the way that the arrow points, in micrometers.
pub spec fn along(point: Point, direction: Direction) -> Int {
  match direction {
    :left => -point.x.units
    :right => point.x.units
    :up => point.y.units
    :down => -point.y.units
  }
}

// `to` is at most so many steps ahead, and at most one to either side.
pub spec fn is_within_steps(
  from: Point,
  to: Point,
  direction: Direction,
  step: Length,
  count: Int,
) -> Bool {
  side: Direction = if direction is :left | :right { :up } else { :right }
  along(to, direction) - along(from, direction) <= count * step.units
    and (along(to, side) - along(from, side)).abs() <= step.units
}

// The sketchpad ends less than so many steps ahead.
pub spec fn is_near_edge(from: Point, direction: Direction, step: Length, count: Int) -> Bool {
  along(from, direction) + count * step.units > 100_000_000
}

// `to` is on a line of the grid, and to neither side of the arrow's way.
pub spec fn is_on_grid(from: Point, to: Point, direction: Direction, step: Length) -> Bool {
  match direction {
    :left | :right => to.y == from.y and to.x.units % step.units == 0
    :up | :down => to.x == from.x and to.y.units % step.units == 0
  }
}

fn next_multiple(from: Coordinate, sign: Int, step: Length) -> Coordinate? {
  if sign == 0 { return from }
  Coordinate.of(step * sign * ((from.units * sign).floor_div(step.units) + 1))
}

// Returns the next point that way on a grid of `step`, or none at the end of the coordinates.
pub fn step_on_grid(from: Point, direction: Direction, step: Length) -> Point? {
  claim if result is some(to) {
    is_further(from, to, direction)
      and is_on_grid(from, to, direction, step)
      and is_within_steps(from, to, direction, step, 1)
  }

  claim if result is none { is_near_edge(from, direction, step, 1) }

  Point {
    x: try next_multiple(from.x, direction.x, step),
    y: try next_multiple(from.y, direction.y, step),
  }
}

// The two points are on one line, which runs the way that the arrow points.
pub spec fn is_straight(from: Point, to: Point, direction: Direction) -> Bool {
  if direction is :left | :right { to.y == from.y } else { to.x == from.x }
}

// Somewhere on the straight way from `from` to `to` the pair is out of mesh, and further on it's
// in.
pub spec fn comes_into_mesh(pair: Pair, from: Point, to: Point, direction: Direction) -> Bool {
  opaque
  any parted: Point {
    any met: Point { is_entry(pair, from, parted, met, to, direction) }
  }
}

pub spec fn is_entry(
  pair: Pair,
  from: Point,
  parted: Point,
  met: Point,
  to: Point,
  direction: Direction,
) -> Bool {
  is_straight(from, parted, direction)
    and is_straight(from, met, direction)
    and along(from, direction)
      <= along(parted, direction)
      < along(met, direction)
      <= along(to, direction)
    and not should_mesh(Wheel { ..pair.own, center: parted }, pair.other)
    and should_mesh(Wheel { ..pair.own, center: met }, pair.other)
}

// Returns the places on the straight way from `from` to `to` where this pair comes into mesh.
fn stops_for(pair: Pair, from: Point, to: Point, direction: Direction) -> List<Point> {
  claim every place in result {
    is_further(from, place, direction)
      and is_further(place, to, direction)
      and is_straight(from, place, direction)
      and pair.meshes_at(place)
  }

  claim if is_straight(from, to, direction) and comes_into_mesh(pair, from, to, direction) {
    pair.meshes_at(to) or not result.is_empty()
  }

  (center, is_level) = (pair.other.center, direction.y == 0)
  abreast = if is_level { Point { ..from, x: center.x } } else { Point { ..from, y: center.y } }
  places = line_crossings(pair, from, is_level) + [abreast]
  prove every parted: Point {
    every met: Point {
      if is_straight(from, to, direction)
          and is_entry(pair, from, parted, met, to, direction)
          and not pair.meshes_at(to) {
        any place in places { is_stop(pair, from, to, direction, abreast, place) }
      }
    }
  } by {
    has_a_stop(pair, from, parted, met, to, direction, abreast, places)
  }

  places.filter(place => is_stop(pair, from, to, direction, abreast, place))
}

// `abreast` is the point of the way that's nearest to the partner.
fn is_stop(
  pair: Pair,
  from: Point,
  to: Point,
  direction: Direction,
  abreast: Point,
  place: Point,
) -> Bool {
  // A pair that's in mesh now can part as it nears the partner, and meet again on the far side.
  has_parted = direction.is_between(from, abreast, place) and not pair.meshes_at(abreast)
  direction.is_between(from, place, to)
    and pair.meshes_at(place)
    and (has_parted or not pair.meshes_at(from))
}

// Returns the first place on the straight way from `from` to `to` where a gear comes into mesh.
fn mesh_on_the_way(pairs: [Pair], from: Point, to: Point, direction: Direction) -> Point? {
  claim if result is some(place) {
    is_further(from, place, direction)
      and is_further(place, to, direction)
      and is_straight(from, place, direction)
      and pairs.any(pair => pair.meshes_at(place))
  }

  claim if result is none and is_straight(from, to, direction) {
    every pair in pairs {
      pair.meshes_at(to) or not comes_into_mesh(pair, from, to, direction)
    }
  }

  pairs
    .flat_map(pair => stops_for(pair, from, to, direction))
    .min_by(place => direction.progress(from, place))
}

// `to` is less than a quarter of a step ahead.
pub spec fn is_short(from: Point, to: Point, direction: Direction, step: Length) -> Bool {
  4 * (along(to, direction) - along(from, direction)) < step.units
}

// At `to` the shaft has every mesh that it has at `from`, and another.
pub spec fn only_gains(from: Point, to: Point, design: Design, moving: Size) -> Bool {
  opaque
  gains = any pair: Pair {
    is_real(pair, design, moving) and pair.meshes_at(to) and not pair.meshes_at(from)
  }

  gains and every pair: Pair {
    if is_real(pair, design, moving) and pair.meshes_at(from) { pair.meshes_at(to) }
  }
}

fn gains_mesh(pairs: [Pair], from: Point, to: Point) -> Bool {
  pairs.any(pair => pair.meshes_at(to) and not pair.meshes_at(from))
}

fn is_new_ahead(pairs: [Pair], from: Point, to: Point, direction: Direction) -> Bool {
  direction.progress(from, to) > 0 and gains_mesh(pairs, from, to)
}

// A press of less than a quarter of a step has to go straight, or gain a mesh and give none up.
fn is_allowed(pairs: [Pair], from: Point, to: Point, direction: Direction, step: Length) -> Bool {
  direction.progress(from, to) * 4 >= step
    or (if direction.y == 0 { to.y == from.y } else { to.x == from.x })
    or (gains_mesh(pairs, from, to) and not gains_mesh(pairs, to, from))
}

// Returns the best wanted place within a step of the grid point `target`, of those that are allowed
// for this press. Each ring also offers the places where it crosses the shaft's straight way.
fn best_landing(
  design: Design,
  moving: Size,
  direction: Direction,
  step: Length,
  target: Point,
  is_wanted: fn(Point) -> Bool,
) -> Point? {
  spec start = design.shafts[moving].center
  claim if result is some(place) {
    is_in_mesh_at(place, design, moving) and is_near(place, target, step)
  }

  claim if result is some(place) and is_short(start, place, direction, step) {
    is_straight(start, place, direction) or only_gains(start, place, design, moving)
  }

  from = design.shafts[moving].center
  pairs = pairs_of(design, moving)
  straight = pairs.flat_map(pair => line_crossings(pair, from, is_level: direction.y == 0))
  best = try best_place(design, moving, target, step, straight, place => {
    is_wanted(place) and is_allowed(pairs, from, place, direction, step)
  })

  proof gains_in_design(pairs, from, best, design, moving)
  best
}

// Returns where one press of an arrow takes the shaft. It stops at a new mesh that's just ahead, or
// else slides along the ring while that leads the right way. Then it pulls free, but never through
// a mesh.
pub fn step_with_snap(design: Design, moving: Size, direction: Direction, step: Length) -> Point? {
  spec start = design.shafts[moving].center
  claim if result is some(place) { is_further(start, place, direction) }
  claim if result is some(place) {
    is_in_mesh_at(place, design, moving) or is_on_grid(start, place, direction, step)
  }

  // A press that ends out of mesh hasn't jumped over one.
  claim if result is some(place) and not is_in_mesh_at(place, design, moving) {
    every pair: Pair {
      if is_real(pair, design, moving) { not comes_into_mesh(pair, start, place, direction) }
    }
  }

  // A held arrow can't zigzag from one mesh to another.
  claim if result is some(place) and is_short(start, place, direction, step) {
    is_straight(start, place, direction) or only_gains(start, place, design, moving)
  }

  // Only the edge of the sketchpad refuses a press, and no press throws the shaft far.
  claim terminates
  claim match result {
    none => is_near_edge(start, direction, step, 3)
    some(place) => is_within_steps(
      start,
      place,
      direction,
      step,
      if is_in_mesh_at(place, design, moving) { 4 } else { 3 },
    )
  }

  from = design.shafts[moving].center
  pairs = pairs_of(design, moving)
  first = try step_on_grid(from, direction, step)
  gain = best_landing(
    design,
    moving,
    direction,
    step,
    first,
    place => is_new_ahead(pairs, from, place, direction),
  )
  if gain is not none { return gain }

  var target = from
  loop {
    invariant target == from
      or (is_further(from, target, direction) and is_on_grid(from, target, direction, step))

    // A place near the third grid point is always far enough ahead.
    invariant is_within_steps(from, target, direction, step, 2)
    decreases 100_000_000 - along(target, direction)

    target = try step_on_grid(target, direction, step)
    place = best_landing(design, moving, direction, step, target, _ => true)
      else return mesh_on_the_way(pairs, from, target, direction) else target
    if direction.progress(from, place) * 4 >= step or is_new_ahead(pairs, from, place, direction) {
      return place
    }
  }
}
