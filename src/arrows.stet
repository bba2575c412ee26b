// Where an arrow takes a shaft, with snapping on.
import ./design { Design }
import ./geometry { Length, Point }
import ./grid {
  Direction, along, is_further, is_near_edge, is_on_grid, is_straight, is_within_steps,
  step_on_grid,
}
import ./places { Pair, could_mesh, is_in_mesh_at, is_real, merit, pairs_of, places_in_line }
import ./rings { line_crossings, proposals, ring_of, widest_miss }
import ./way { comes_into_mesh, mesh_on_the_way }

part proofs/arrows

pub spec fn is_near(place: Point, target: Point, reach: Length) -> Bool {
  (place.x.units - target.x.units).abs() <= reach.units
    and (place.y.units - target.y.units).abs() <= reach.units
}

// `to` is less than a quarter of a step ahead.
pub spec fn is_short(from: Point, to: Point, direction: Direction, step: Length) -> Bool {
  4 * (along(to, direction) - along(from, direction)) < step.units
}

// At `to` the shaft has every mesh that it has at `from`, and another.
pub spec fn only_gains(from: Point, to: Point, design: Design, moving: Size) -> Bool {
  opaque
  gains = any pair: Pair {
    is_real(pair, design, moving) and pair.meshes_at(to) and not pair.meshes_at(from)
  }

  gains and every pair: Pair {
    if is_real(pair, design, moving) and pair.meshes_at(from) { pair.meshes_at(to) }
  }
}

// Returns the best wanted place within `reach` of `target`, if any gears mesh there. Of those that
// are as good, it prefers one in line with another shaft, and then the nearest. It tries `extra`
// along with the usual places.
fn best_place(
  design: Design,
  moving: Size,
  target: Point,
  reach: Length,
  extra: [Point],
  is_wanted: fn(Point) -> Bool,
) -> Point? {
  claim if result is some(place) {
    is_in_mesh_at(place, design, moving) and is_near(place, target, reach)
  }

  // A place in reach can mesh on a ring that's just out of reach, or lie halfway to it.
  near = pairs_of(design, moving).filter(pair => {
    gap = (target.distance_to(pair.other.center) - pair.own.mesh_distance(pair.other)).abs()
    gap <= reach + widest_miss
  })

  in_line = places_in_line(design, moving)
  rings = near.map(pair => ring_of(pair))
  places = (in_line + proposals(rings, target) + extra).filter(place => {
    target.distance_to(place) <= reach
      and near.any(pair => pair.meshes_at(place))
      and is_wanted(place)
  })

  places.min_by(place => {
    (gears, meshes) = merit(design.shafts[moving], near, place)
    (-gears, -meshes, not in_line.has(place), target.distance_to(place))
  })
}

fn gains_mesh(pairs: [Pair], from: Point, to: Point) -> Bool {
  pairs.any(pair => pair.meshes_at(to) and not pair.meshes_at(from))
}

fn is_new_ahead(pairs: [Pair], from: Point, to: Point, direction: Direction) -> Bool {
  direction.progress(from, to) > 0 and gains_mesh(pairs, from, to)
}

// A press of less than a quarter of a step has to go straight, or gain a mesh and give none up.
fn is_allowed(pairs: [Pair], from: Point, to: Point, direction: Direction, step: Length) -> Bool {
  direction.progress(from, to) * 4 >= step
    or (if direction.is_level { to.y == from.y } else { to.x == from.x })
    or (gains_mesh(pairs, from, to) and not gains_mesh(pairs, to, from))
}

// Returns the best wanted place within a step of the grid point `target`, of those that are allowed
// for this press. Each ring also offers the places where it crosses the shaft's straight way.
fn best_landing(
  design: Design,
  moving: Size,
  direction: Direction,
  step: Length,
  target: Point,
  is_wanted: fn(Point) -> Bool,
) -> Point? {
  spec start = design.shafts[moving].center
  claim if result is some(place) {
    is_in_mesh_at(place, design, moving) and is_near(place, target, step)
  }

  claim if result is some(place) and is_short(start, place, direction, step) {
    is_straight(start, place, direction) or only_gains(start, place, design, moving)
  }

  from = design.shafts[moving].center
  pairs = pairs_of(design, moving)
  straight = pairs.flat_map(pair => line_crossings(pair, from, direction.is_level))
  best = try best_place(design, moving, target, step, straight, place => {
    is_wanted(place) and is_allowed(pairs, from, place, direction, step)
  })

  proof gains_in_design(pairs, from, best, design, moving)
  best
}

// Returns where one press of an arrow takes the shaft. It stops at a new mesh that's just ahead, or
// else slides along the ring while that leads the right way. Then it pulls free, but never through
// a mesh.
pub fn step_with_snap(design: Design, moving: Size, direction: Direction, step: Length) -> Point? {
  spec start = design.shafts[moving].center
  claim if result is some(place) { is_further(start, place, direction) }
  claim if result is some(place) {
    is_in_mesh_at(place, design, moving) or is_on_grid(start, place, direction, step)
  }

  // A press that ends out of mesh hasn't jumped over one.
  claim if result is some(place) and not is_in_mesh_at(place, design, moving) {
    every pair: Pair {
      if is_real(pair, design, moving) { not comes_into_mesh(pair, start, place, direction) }
    }
  }

  // A held arrow can't zigzag from one mesh to another.
  claim if result is some(place) and is_short(start, place, direction, step) {
    is_straight(start, place, direction) or only_gains(start, place, design, moving)
  }

  // Only the edge of the sketchpad refuses a press, and no press throws the shaft far.
  claim terminates
  claim match result {
    none => is_near_edge(start, direction, step, 3)
    some(place) => is_within_steps(
      start,
      place,
      direction,
      step,
      if is_in_mesh_at(place, design, moving) { 4 } else { 3 },
    )
  }

  from = design.shafts[moving].center
  pairs = pairs_of(design, moving)
  first = try step_on_grid(from, direction, step)
  gain = best_landing(
    design,
    moving,
    direction,
    step,
    first,
    place => is_new_ahead(pairs, from, place, direction),
  )
  if gain is not none { return gain }

  var target = from
  loop {
    invariant target == from
      or (is_further(from, target, direction) and is_on_grid(from, target, direction, step))

    // A place near the third grid point is always far enough ahead.
    invariant is_within_steps(from, target, direction, step, 2)
    decreases 100_000_000 - along(target, direction)

    target = try step_on_grid(target, direction, step)
    place = best_landing(design, moving, direction, step, target, _ => true)
      else return mesh_on_the_way(pairs, from, target, direction) else target
    if direction.progress(from, place) * 4 >= step or is_new_ahead(pairs, from, place, direction) {
      return place
    }
  }
}
