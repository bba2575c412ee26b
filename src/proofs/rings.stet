// The lemmas behind the claims about rings.
part of rings

proof fn is_on_ring(pair: Pair, place: Point) {
  span = span_of(pair)
  apart = (place.x.units - pair.other.center.x.units).abs()

  require pair.own.matches(pair.other),
    place.y == pair.other.center.y,
    span <= 2 * apart <= span + 1

  claim should_mesh(Wheel { ..pair.own, center: place }, pair.other)

  prove span >= 300
  prove geometry.span_squared(place, pair.other.center) == (2 * apart) * (2 * apart)
}

// The rule of meshing, for a shaft that's `ahead` of its partner and `aside` from it.
pub spec fn is_in_band(span: Int, ahead: Int, aside: Int) -> Bool {
  opaque
  (span - 20) * (span - 20) <= 4 * (ahead * ahead + aside * aside) <= (span + 20) * (span + 20)
}

proof fn squares_keep_order(a: Int, b: Int) { claim (a.abs() <= b.abs()) == (a * a <= b * b) }

proof fn chord_ends_in_band(span: Int, radius: Int, aside: Int, root: Int) {
  require span >= 300, span <= 2 * radius <= span + 1, root >= 0
  require root * root <= 4 * (radius * radius - aside * aside) < (root + 1) * (root + 1)
  claim is_in_band(span, (root + 1) / 2, aside)

  squares_keep_order(root, 2 * radius)
}

// `places` has each point of the line that's `half` from abreast of the partner.
pub spec fn has_ends(places: [Point], pair: Pair, point: Point, is_level: Bool, half: Mm) -> Bool {
  center = pair.other.center
  every end: Point {
    is_end = if is_level {
      end.y == point.y and (end.x.units - center.x.units).abs() == half.units
    } else {
      end.x == point.x and (end.y.units - center.y.units).abs() == half.units
    }

    not is_end or places.has(end)
  }
}
