// The lemmas behind the claims about the straight way.
part of way

// Along one line, a pair meshes in one stretch around 0, or in two that hold -half and half. So a
// way that enters a stretch and ends beyond it has passed one of those three points.
proof fn passes_a_stop(
  span: Int,
  aside: Int,
  half: Int,
  from: Int,
  parted: Int,
  met: Int,
  to: Int,
) {
  require from <= parted < met <= to, half >= 0
  require not is_in_band(span, parted, aside),
    is_in_band(span, met, aside),
    not is_in_band(span, to, aside)
  require is_in_band(span, 0, aside) or is_in_band(span, half, aside)
  claim if is_in_band(span, 0, aside) {
    from < 0 < to and not is_in_band(span, from, aside)
  } else if met < 0 {
    from < -half < to and not is_in_band(span, from, aside)
  } else {
    from < half < to and (from < 0 < half or not is_in_band(span, from, aside))
  }
}

proof fn meshes_in_band(pair: Pair, from: Point, place: Point, direction: Direction) {
  ahead = along(place, direction) - along(pair.other.center, direction)
  aside = offset(pair, from, direction.is_level).units

  require pair.own.matches(pair.other), is_straight(from, place, direction)

  claim pair.meshes_at(place) == is_in_band(span_of(pair), ahead, aside)
}

// A line that misses the exact ring, but meshes somewhere, meshes where it's nearest.
proof fn grazes(span: Int, ahead: Int, aside: Int) {
  require span >= 300, 2 * aside.abs() > span, is_in_band(span, ahead, aside)
  claim is_in_band(span, 0, aside)
}

proof fn has_a_stop(
  pair: Pair,
  from: Point,
  parted: Point,
  met: Point,
  to: Point,
  direction: Direction,
  abreast: Point,
  places: [Point],
) {
  (span, middle, is_level) =
    (span_of(pair), along(pair.other.center, direction), direction.is_level)
  aside = offset(pair, from, is_level)

  require is_straight(from, to, direction), not pair.meshes_at(to)
  require is_entry(pair, from, parted, met, to, direction)
  require is_straight(from, abreast, direction),
    along(abreast, direction) == middle,
    places.has(abreast)
  require if half_chord(pair, aside) is some(half) { has_ends(places, pair, from, is_level, half) }

  claim any place in places { is_stop(pair, from, to, direction, abreast, place) }

  meshes_in_band(pair, from, from, direction)
  meshes_in_band(pair, from, parted, direction)
  meshes_in_band(pair, from, met, direction)
  meshes_in_band(pair, from, to, direction)
  meshes_in_band(pair, from, abreast, direction)
  chord = half_chord(pair, aside)

  // A way that misses the exact ring can only graze it, so it meshes abreast of the partner.
  if chord is none { grazes(span, along(met, direction) - middle, aside.units) }
  passes_a_stop(
    span,
    aside.units,
    (chord else 0).units,
    along(from, direction) - middle,
    along(parted, direction) - middle,
    along(met, direction) - middle,
    along(to, direction) - middle,
  )

  if not pair.meshes_at(abreast) and chord is some(half) {
    by = if along(met, direction) < middle { -half } else { half }
    if direction.moved(abreast, by) is some(end) {
      meshes_in_band(pair, from, end, direction)
      prove along(end, direction) == middle + by.units
      prove places.has(end)
      prove is_stop(pair, from, to, direction, abreast, end)
    }
  }
}
