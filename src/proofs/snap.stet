// The invariants and lemmas behind the claims about snapping.
part of snap

proof fn is_on_ring(pair: Pair, place: Point) {
  span = span_of(pair)
  apart = (place.x.units - pair.other.center.x.units).abs()

  require pair.own.matches(pair.other),
    place.y == pair.other.center.y,
    span <= 2 * apart <= span + 1

  claim should_mesh(Wheel { ..pair.own, center: place }, pair.other)

  prove span >= 300
  prove geometry.span_squared(place, pair.other.center) == (2 * apart) * (2 * apart)
}

// The rule of meshing, for a shaft that's `ahead` of its partner and `aside` from it.
spec fn is_in_band(span: Int, ahead: Int, aside: Int) -> Bool {
  opaque
  (span - 20) * (span - 20) <= 4 * (ahead * ahead + aside * aside) <= (span + 20) * (span + 20)
}

proof fn squares_keep_order(a: Int, b: Int) { claim (a.abs() <= b.abs()) == (a * a <= b * b) }

proof fn chord_ends_in_band(span: Int, radius: Int, aside: Int, root: Int) {
  require span >= 300, span <= 2 * radius <= span + 1, root >= 0
  require root * root <= 4 * (radius * radius - aside * aside) < (root + 1) * (root + 1)
  claim is_in_band(span, (root + 1) / 2, aside)

  squares_keep_order(root, 2 * radius)
}

// Along one line, a pair meshes in one stretch around 0, or in two that hold -half and half. So a
// way that enters a stretch and ends beyond it has passed one of those three points.
proof fn passes_a_stop(
  span: Int,
  aside: Int,
  half: Int,
  from: Int,
  parted: Int,
  met: Int,
  to: Int,
) {
  require from <= parted < met <= to, half >= 0
  require not is_in_band(span, parted, aside),
    is_in_band(span, met, aside),
    not is_in_band(span, to, aside)
  require is_in_band(span, 0, aside) or is_in_band(span, half, aside)
  claim if is_in_band(span, 0, aside) {
    from < 0 < to and not is_in_band(span, from, aside)
  } else if met < 0 {
    from < -half < to and not is_in_band(span, from, aside)
  } else {
    from < half < to and (from < 0 < half or not is_in_band(span, from, aside))
  }
}

// `places` has each point of the line that's `half` from abreast of the partner.
spec fn has_ends(places: [Point], pair: Pair, point: Point, is_level: Bool, half: Mm) -> Bool {
  center = pair.other.center
  every end: Point {
    is_end = if is_level {
      end.y == point.y and (end.x.units - center.x.units).abs() == half.units
    } else {
      end.x == point.x and (end.y.units - center.y.units).abs() == half.units
    }

    not is_end or places.has(end)
  }
}

proof fn meshes_in_band(pair: Pair, from: Point, place: Point, direction: Direction) {
  ahead = along(place, direction) - along(pair.other.center, direction)
  aside = offset(pair, from, direction.y == 0).units

  require pair.own.matches(pair.other), is_straight(from, place, direction)

  claim pair.meshes_at(place) == is_in_band(span_of(pair), ahead, aside)
}

// A line that misses the exact ring, but meshes somewhere, meshes where it's nearest.
proof fn grazes(span: Int, ahead: Int, aside: Int) {
  require span >= 300, 2 * aside.abs() > span, is_in_band(span, ahead, aside)
  claim is_in_band(span, 0, aside)
}

proof fn has_a_stop(
  pair: Pair,
  from: Point,
  parted: Point,
  met: Point,
  to: Point,
  direction: Direction,
  abreast: Point,
  places: [Point],
) {
  (span, middle, is_level) = (span_of(pair), along(pair.other.center, direction), direction.y == 0)
  aside = offset(pair, from, is_level)

  require is_straight(from, to, direction), not pair.meshes_at(to)
  require is_entry(pair, from, parted, met, to, direction)
  require is_straight(from, abreast, direction),
    along(abreast, direction) == middle,
    places.has(abreast)
  require if half_chord(pair, aside) is some(half) { has_ends(places, pair, from, is_level, half) }

  claim any place in places { is_stop(pair, from, to, direction, abreast, place) }

  meshes_in_band(pair, from, from, direction)
  meshes_in_band(pair, from, parted, direction)
  meshes_in_band(pair, from, met, direction)
  meshes_in_band(pair, from, to, direction)
  meshes_in_band(pair, from, abreast, direction)
  chord = half_chord(pair, aside)
  if chord is none { grazes(span, along(met, direction) - middle, aside.units) }
  passes_a_stop(
    span,
    aside.units,
    (chord else 0).units,
    along(from, direction) - middle,
    along(parted, direction) - middle,
    along(met, direction) - middle,
    along(to, direction) - middle,
  )

  if not pair.meshes_at(abreast) and chord is some(half) {
    by = if along(met, direction) < middle { -half } else { half }
    if direction.moved(abreast, by) is some(end) {
      meshes_in_band(pair, from, end, direction)
      prove along(end, direction) == middle + by.units
      prove places.has(end)
      prove is_stop(pair, from, to, direction, abreast, end)
    }
  }
}

// Any pair that meshes anywhere is in `pairs`, so it's enough to look at those.
proof fn gains_in_design(pairs: [Pair], from: Point, to: Point, design: Design, moving: Size) {
  require every pair in pairs { is_real(pair, design, moving) }
  require every pair: Pair {
    if could_mesh(pair, design, moving) { pairs.has(pair) }
  }

  claim if gains_mesh(pairs, from, to) and not gains_mesh(pairs, to, from) {
    only_gains(from, to, design, moving)
  }
}

// A shaft has one gear on a plane, so a pair's plane says which of its gears that is.
proof fn finds_partner(pairs: [Pair], center: Point, own: Gear, design: Design, moving: Size) {
  require moving < design.shafts.size, design.shafts[moving].gears.has(own)
  require every pair in pairs { is_real(pair, design, moving) }
  require every pair: Pair {
    if could_mesh(pair, design, moving) { pairs.has(pair) }
  }

  claim has_pair_in_mesh(own, pairs, center) == has_partner_at(center, own, design, moving)

  wheel = design.shafts[moving].wheel(own)
  prove every pair in pairs {
    if pair.own.plane == own.plane { pair.own == wheel }
  }

  prove every at, other in design.shafts {
    every gear in other.gears {
      if at != moving and should_mesh(Wheel { ..wheel, center }, other.wheel(gear)) {
        could_mesh(Pair { own: wheel, other: other.wheel(gear) }, design, moving)
      }
    }
  }
}

proof fn counts_own_gears(pairs: [Pair], center: Point, design: Design, moving: Size) {
  require moving < design.shafts.size
  require every pair in pairs { is_real(pair, design, moving) }
  require every pair: Pair {
    if could_mesh(pair, design, moving) { pairs.has(pair) }
  }

  claim gears_in_mesh(design.shafts[moving], pairs, center)
    == gears_meshing_at(center, design, moving)

  prove every own in design.shafts[moving].gears {
    has_pair_in_mesh(own, pairs, center) == has_partner_at(center, own, design, moving)
  } by {
    finds_partner(pairs, center, own, design, moving)
  }
}
