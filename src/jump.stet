// Where `m` takes a shaft.
import ./collisions
import ./design { Design, Shaft }
import ./geometry { Point }
import ./places {
  Pair, could_mesh, counts_own_gears, gears_in_mesh, gears_meshing_at, is_better, is_in_mesh_at,
  merit, meshes_at, pairs_in_mesh, pairs_of, places_in_line,
}
import ./rings { compass_points, is_in_range, proposals, ring_of }

// `other` is a stub that the moving shaft could be in line with, and that's a better place for it.
pub spec fn is_better_in_line(other: Shaft, design: Design, moving: Size) -> Bool {
  moving < design.shafts.size
    and not collisions.should_share_a_plane(design.shafts[moving], other)
    and is_better(other.center, design.shafts[moving].center, design, moving)
}

// A ring's radius is rounded by up to 0.0005 mm. So are a point's x and y, which moves it by up to
// 0.0005 × √2. This is their sum, rounded up.
const most_rounding = 0.0013

// How far from a ring a point can be, and still be in mesh when both it and the radius are rounded.
const leeway = F64(geometry.mesh_tolerance) - most_rounding

// Returns the nearest place, however far, that's better for the shaft than where it is. One that's
// in line with another stub comes before any other.
pub fn next_mesh(design: Design, moving: Size) -> Point? {
  spec start = design.shafts[moving].center
  claim if result is some(place) { is_in_mesh_at(place, design, moving) }
  claim if result is some(place) { is_better(place, start, design, moving) }

  // It never goes where fewer of the shaft's gears mesh.
  claim if result is some(place) {
    gears_meshing_at(place, design, moving) >= gears_meshing_at(start, design, moving)
  }

  // A shaft that's out of mesh always finds one, if it has a partner.
  claim if meshes_at(start, design, moving) == 0 {
    every pair: Pair {
      if could_mesh(pair, design, moving) and is_in_range(pair) { result is not none }
    }
  }

  // If a place in line with a stub would do, it goes to one, and no other such place is nearer.
  claim every stub in design.shafts {
    if is_better_in_line(stub, design, moving) {
      result is some(place)
        and start.distance_to(place) <= start.distance_to(stub.center)
        and any other in design.shafts {
          other.center == place and is_better_in_line(other, design, moving)
        }
    }
  }

  from = design.shafts[moving].center
  pairs = pairs_of(design, moving)
  if nearest_better(places_in_line(design, moving), design, moving) is some(place) { return place }

  rings = pairs.map(pair => ring_of(pair))
  if nearest_better(proposals(rings, from), design, moving) is some(place) { return place }

  // A pair meshes in a band around its ring. Three bands can share a patch that holds no crossing
  // of their rings, but its corners are crossings of their edges.
  edges = pairs.map(pair => ring_of(pair, -leeway)) + pairs.map(pair => ring_of(pair, leeway))
  if nearest_better(proposals(edges, from), design, moving) is some(place) { return place }

  // A ring's nearest point may be off the sketchpad.
  others = pairs.flat_map(pair => compass_points(pair))
  prove every pair in pairs {
    if pair.own.matches(pair.other) and is_in_range(pair) {
      others.any(place => pair.meshes_at(place))
    }
  }

  prove every place in others {
    if pairs.any(pair => pair.meshes_at(place)) { pairs_in_mesh(pairs, place) > 0 }
  }

  nearest_better(others, design, moving)
}

// Returns the nearest of these places that's better for the shaft than where it is.
fn nearest_better(places: [Point], design: Design, moving: Size) -> Point? {
  spec start = design.shafts[moving].center
  claim match result {
    some(place) => is_better(place, start, design, moving)
    none => every place in places { not is_better(place, start, design, moving) }
  }

  claim if result is some(place) { is_in_mesh_at(place, design, moving) }
  claim if result is none and meshes_at(start, design, moving) == 0 {
    every place in places { meshes_at(place, design, moving) == 0 }
  }

  claim if result is some(nearest) {
    places.has(nearest) and every place in places {
      if is_better(place, start, design, moving) {
        start.distance_to(nearest) <= start.distance_to(place)
      }
    }
  }

  (shaft, pairs) = (design.shafts[moving], pairs_of(design, moving))
  prove every center: Point {
    gears_in_mesh(shaft, pairs, center) == gears_meshing_at(center, design, moving)
  } by {
    counts_own_gears(pairs, center, design, moving)
  }

  present = merit(shaft, pairs, shaft.center)
  places
    .sorted_by(place => shaft.center.distance_to(place))
    .first_where(place => merit(shaft, pairs, place) > present)
}
