// The invariants and lemmas behind the claims about snapping.
part of snap

proof fn is_on_ring(pair: Pair, place: Point) {
  span = pair.own.tooth_size.units * (pair.own.teeth + pair.other.teeth)
  apart = (place.x.units - pair.other.center.x.units).abs()

  require pair.own.matches(pair.other),
    place.y == pair.other.center.y,
    span <= 2 * apart <= span + 1

  claim should_mesh(Wheel { ..pair.own, center: place }, pair.other)

  prove span >= 300
  prove geometry.span_squared(place, pair.other.center) == (2 * apart) * (2 * apart)
}
