// Where a gear comes into mesh as its shaft goes straight on, so that no arrow jumps over that.
import ./geometry { Point, Wheel, should_mesh }
import ./grid { Direction, along, is_further, is_straight }
import ./places { Pair, span_of }
import ./rings { half_chord, has_ends, is_in_band, line_crossings, offset }

part proofs/way

// Somewhere on the straight way from `from` to `to` the pair is out of mesh, and further on it's
// in.
pub spec fn comes_into_mesh(pair: Pair, from: Point, to: Point, direction: Direction) -> Bool {
  opaque
  any parted: Point {
    any met: Point { is_entry(pair, from, parted, met, to, direction) }
  }
}

pub spec fn is_entry(
  pair: Pair,
  from: Point,
  parted: Point,
  met: Point,
  to: Point,
  direction: Direction,
) -> Bool {
  is_straight(from, parted, direction)
    and is_straight(from, met, direction)
    and along(from, direction)
      <= along(parted, direction)
      < along(met, direction)
      <= along(to, direction)
    and not should_mesh(Wheel { ..pair.own, center: parted }, pair.other)
    and should_mesh(Wheel { ..pair.own, center: met }, pair.other)
}

// Returns the places on the straight way from `from` to `to` where this pair comes into mesh.
fn stops_for(pair: Pair, from: Point, to: Point, direction: Direction) -> List<Point> {
  claim every place in result {
    is_further(from, place, direction)
      and is_further(place, to, direction)
      and is_straight(from, place, direction)
      and pair.meshes_at(place)
  }

  claim if is_straight(from, to, direction) and comes_into_mesh(pair, from, to, direction) {
    pair.meshes_at(to) or not result.is_empty()
  }

  (center, is_level) = (pair.other.center, direction.is_level)
  abreast = if is_level { Point { ..from, x: center.x } } else { Point { ..from, y: center.y } }
  places = line_crossings(pair, from, is_level) + [abreast]
  prove every parted: Point {
    every met: Point {
      if is_straight(from, to, direction)
          and is_entry(pair, from, parted, met, to, direction)
          and not pair.meshes_at(to) {
        any place in places { is_stop(pair, from, to, direction, abreast, place) }
      }
    }
  } by {
    has_a_stop(pair, from, parted, met, to, direction, abreast, places)
  }

  places.filter(place => is_stop(pair, from, to, direction, abreast, place))
}

// `abreast` is the point of the way that's nearest to the partner.
fn is_stop(
  pair: Pair,
  from: Point,
  to: Point,
  direction: Direction,
  abreast: Point,
  place: Point,
) -> Bool {
  // A pair that's in mesh now can part as it nears the partner, and meet again on the far side.
  has_parted = direction.is_between(from, abreast, place) and not pair.meshes_at(abreast)
  direction.is_between(from, place, to)
    and pair.meshes_at(place)
    and (has_parted or not pair.meshes_at(from))
}

// Returns the first place on the straight way from `from` to `to` where a gear comes into mesh.
pub fn mesh_on_the_way(pairs: [Pair], from: Point, to: Point, direction: Direction) -> Point? {
  claim if result is some(place) {
    is_further(from, place, direction)
      and is_further(place, to, direction)
      and is_straight(from, place, direction)
      and pairs.any(pair => pair.meshes_at(place))
  }

  claim if result is none and is_straight(from, to, direction) {
    every pair in pairs {
      pair.meshes_at(to) or not comes_into_mesh(pair, from, to, direction)
    }
  }

  pairs
    .flat_map(pair => stops_for(pair, from, to, direction))
    .min_by(place => direction.progress(from, place))
}
