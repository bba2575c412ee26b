// A pair meshes wherever the moving shaft is on a ring around the other. This proposes points on
// those rings, mostly by floats, and leaves the exact rule of meshing to decide among them.
import ./geometry { Coordinate, Length, Mm, Point, Wheel, should_mesh }
import ./grid { Direction }
import ./places { Pair, span_of }

part proofs/rings

// The two gears' center distance is at most 100 m, so some of their ring is on the sketchpad.
pub spec fn is_in_range(pair: Pair) -> Bool { span_of(pair) <= 2 * 100_000_000 }

// Returns none for a place beyond the range of coordinates.
pub fn point_near(x: F64, y: F64) -> Point? {
  Point {
    x: try Coordinate.of(try Mm.from_float(x, :half_even)),
    y: try Coordinate.of(try Mm.from_float(y, :half_even)),
  }
}

pub data Ring { center: Point, radius: F64 }

pub fn ring_of(pair: Pair, wider_by: F64 = 0.0) -> Ring {
  Ring { center: pair.other.center, radius: pair.radius() + wider_by }
}

fn Ring.nearest_to(self, target: Point) -> Point? {
  angle = F64(target.y - @center.y).atan2(F64(target.x - @center.x))
  point_near(F64(@center.x) + @radius * angle.cos(), F64(@center.y) + @radius * angle.sin())
}

// The least that a shaft can move.
const hair: Length = 0.001

// Rings that miss each other by more than this have no place where both mesh.
pub const widest_miss = geometry.mesh_tolerance * 2 + hair

// Returns the points where two rings cross. Rings that only just miss each other still both mesh
// halfway between them, so for those it gives that point. If they share a center, it's the one
// that's nearest to `target`.
fn crossings(first: Ring, second: Ring, target: Point) -> List<Point> {
  (a, b) = (first.center, second.center)
  (dx, dy) = (F64(b.x - a.x), F64(b.y - a.y))
  apart = dx.hypot(dy)
  (small, large) = if first.radius < second.radius { (first, second) } else { (second, first) }
  gap = (apart - large.radius).abs() - small.radius
  if gap > F64(widest_miss) { return [] }
  if gap >= 0.0 {
    radius = large.radius + if apart < large.radius { -gap / 2.0 } else { gap / 2.0 }
    toward = if a == b { target } else { small.center }
    return [Ring { ..large, radius }.nearest_to(toward) else return []]
  }

  ahead = (apart.powi(2) + first.radius.powi(2) - second.radius.powi(2)) / (2.0 * apart)
  aside = max(first.radius.powi(2) - ahead.powi(2), 0.0).sqrt()
  [aside, -aside].filter_map(
    side => point_near(
      F64(a.x) + (ahead * dx - side * dy) / apart,
      F64(a.y) + (ahead * dy + side * dx) / apart,
    )
  )
}

// Returns half the length of the pair's ring's chord, `aside` from its center. It's worked out in
// whole micrometers, so that it's proved to end in mesh.
pub fn half_chord(pair: Pair, aside: Mm) -> Mm? {
  claim match result {
    some(half) => half >= 0
      and (not pair.own.matches(pair.other) or is_in_band(span_of(pair), half.units, aside.units))
    none => not pair.own.matches(pair.other) or 2 * aside.units.abs() > span_of(pair)
  }

  radius = pair.own.mesh_distance(pair.other)
  if aside.abs() > radius { return none }
  root = (4 * (radius.units * radius.units - aside.units * aside.units)).isqrt()
  proof if pair.own.matches(pair.other) {
    chord_ends_in_band(span_of(pair), radius.units, aside.units, root)
  }

  Mm.units((root + 1) / 2)
}

// Returns how far the pair's ring's center is from a level line through `point`, or an upright one.
pub fn offset(pair: Pair, point: Point, is_level: Bool) -> Mm {
  if is_level { point.y - pair.other.center.y } else { point.x - pair.other.center.x }
}

// Returns the points where the pair's ring crosses a level line through `point`, or an upright one.
pub fn line_crossings(pair: Pair, point: Point, is_level: Bool) -> List<Point> {
  claim if half_chord(pair, offset(pair, point, is_level)) is some(half) {
    has_ends(result, pair, point, is_level, half)
  }

  center = pair.other.center
  half = half_chord(pair, offset(pair, point, is_level)) else return []
  [half, -half].filter_map(by => {
    if is_level {
      Point { ..point, x: try Coordinate.of(center.x + by) }
    } else {
      Point { ..point, y: try Coordinate.of(center.y + by) }
    }
  })
}

// Returns each ring's nearest point to `target`, and the points where any two of them cross.
pub fn proposals(rings: [Ring], target: Point) -> List<Point> {
  var places = rings.filter_map(ring => ring.nearest_to(target))
  for at, second in rings {
    for first in rings[..at] { places += crossings(first, second, target) }
  }

  places
}

// Returns the ring's left, right, lowest and highest points, or those that are on the sketchpad.
pub fn compass_points(pair: Pair) -> List<Point> {
  claim if pair.own.matches(pair.other) and is_in_range(pair) {
    result.any(place => pair.meshes_at(place))
  }

  (center, radius) = (pair.other.center, pair.own.mesh_distance(pair.other))
  places = Direction.all.filter_map(direction => direction.moved(center, radius))

  // There's room on the side that faces the middle of the sketchpad.
  spec inward: Direction = if center.x < 0 { :right } else { :left }
  prove if pair.own.matches(pair.other) and is_in_range(pair) {
    inward.moved(center, radius) is some(place) and places.has(place) and pair.meshes_at(place)
  } by {
    if inward.moved(center, radius) is some(place) { is_on_ring(pair, place) }
  }

  places
}
