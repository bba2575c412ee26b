// Where an arrow takes a shaft, with snapping on.
import ./design { Design }
import ./geometry { Length, Point }
import ./grid {
  Direction, along, is_further, is_near_edge, is_on_grid, is_straight, is_within_steps,
  step_on_grid,
}
import ./places { Pair, could_mesh, is_in_mesh_at, is_real, merit, pairs_of, places_in_line }
import ./rings { line_crossings, proposals, ring_of, widest_miss }
import ./way { comes_into_mesh, mesh_on_the_way }

part proofs/arrows

pub spec fn is_near(place: Point, target: Point, reach: Length) -> Bool {
  (place.x.units - target.x.units).abs() <= reach.units
    and (place.y.units - target.y.units).abs() <= reach.units
}

// `to` is less than a quarter of a step ahead.
pub spec fn is_short(from: Point, to: Point, direction: Direction, step: Length) -> Bool {
  4 * (along(to, direction) - along(from, direction)) < step.units
}

// At `to` the shaft has every mesh that it has at `from`, and another.
pub spec fn only_gains(from: Point, to: Point, design: Design, moving: Size) -> Bool {
  opaque
  gains = any pair: Pair {
    is_real(pair, design, moving) and pair.meshes_at(to) and not pair.meshes_at(from)
  }

  gains and every pair: Pair {
    if is_real(pair, design, moving) and pair.meshes_at(from) { pair.meshes_at(to) }
  }
}

// One press of an arrow, which may try several grid points. What they all need is worked out once.
type Press {
  design: read Design,
  moving: Size,
  from: Point,
  direction: Direction,
  step: Length,
  pairs: List<Pair>,
  in_line: List<Point>,
}
  claim @moving < @design.shafts.size and @from == @design.shafts[@moving].center
  claim every pair in @pairs { is_real(pair, @design, @moving) }
  claim every pair: Pair {
    if could_mesh(pair, @design, @moving) { @pairs.has(pair) }
  }

fn Press.new(design: Design, moving: Size, direction: Direction, step: Length) -> Press {
  Press {
    design,
    moving,
    from: design.shafts[moving].center,
    direction,
    step,
    pairs: pairs_of(design, moving),
    in_line: places_in_line(design, moving),
  }
}

fn gains_mesh(pairs: [Pair], from: Point, to: Point) -> Bool {
  pairs.any(pair => pair.meshes_at(to) and not pair.meshes_at(from))
}

fn Press.gains_ahead(self, to: Point) -> Bool {
  claim if result { is_further(@from, to, @direction) }

  @direction.progress(@from, to) > 0 and gains_mesh(@pairs, @from, to)
}

// A press that goes less than a quarter of a step is a short one.
fn Press.goes_far_enough(self, to: Point) -> Bool {
  claim result == not is_short(@from, to, @direction, @step)

  @direction.progress(@from, to) * 4 >= @step
}

// A short press has to go straight, or gain a mesh and give none up.
fn Press.allows(self, to: Point) -> Bool {
  @goes_far_enough(to)
    or (if @direction.is_level { to.y == @from.y } else { to.x == @from.x })
    or (gains_mesh(@pairs, @from, to) and not gains_mesh(@pairs, to, @from))
}

// A place within a step of `target` can mesh on a ring that's just further off, or lie halfway to
// it.
fn Press.pairs_near(self, target: Point) -> List<Pair> {
  claim every pair in result { is_real(pair, @design, @moving) }

  @pairs.filter(pair => {
    gap = (target.distance_to(pair.other.center) - pair.own.mesh_distance(pair.other)).abs()
    gap <= @step + widest_miss
  })
}

// Returns the best wanted place within a step of `target`, if any gears mesh there, whichever way
// it lies. Of those that are as good, it prefers one in line with another shaft, and then the
// nearest. It tries `extra` along with the usual places.
fn Press.best_mesh_near(
  self,
  target: Point,
  extra: [Point],
  is_wanted: fn(Point) -> Bool,
) -> Point? {
  claim if result is some(place) {
    is_in_mesh_at(place, @design, @moving) and is_near(place, target, @step)
  }

  near = @pairs_near(target)
  rings = near.map(pair => ring_of(pair))
  places = (@in_line + proposals(rings, target) + extra).filter(place => {
    target.distance_to(place) <= @step
      and near.any(pair => pair.meshes_at(place))
      and is_wanted(place)
  })

  places.min_by(place => {
    (gears, meshes) = merit(@design.shafts[@moving], near, place)
    (-gears, -meshes, not @in_line.has(place), target.distance_to(place))
  })
}

// The same, of just the places that the rule for a short press allows. It also tries those where a
// ring crosses the shaft's straight way.
fn Press.best_allowed_mesh_near(self, target: Point, is_wanted: fn(Point) -> Bool) -> Point? {
  claim if result is some(place) { is_wanted(place) }
  claim if result is some(place) {
    is_in_mesh_at(place, @design, @moving) and is_near(place, target, @step)
  }

  claim if result is some(place) and is_short(@from, place, @direction, @step) {
    is_straight(@from, place, @direction) or only_gains(@from, place, @design, @moving)
  }

  straight = @pairs.flat_map(pair => line_crossings(pair, @from, @direction.is_level))
  best = try @best_mesh_near(target, straight, place => is_wanted(place) and @allows(place))
  proof gains_in_design(@pairs, @from, best, @design, @moving)
  best
}

// Returns where one press of an arrow takes the shaft. It stops at a new mesh that's just ahead, or
// else slides along the ring while that leads the right way. Then it pulls free, but never through
// a mesh.
pub fn step_with_snap(design: Design, moving: Size, direction: Direction, step: Length) -> Point? {
  spec start = design.shafts[moving].center
  claim if result is some(place) { is_further(start, place, direction) }
  claim if result is some(place) {
    is_in_mesh_at(place, design, moving) or is_on_grid(start, place, direction, step)
  }

  // A press that ends out of mesh hasn't jumped over one.
  claim if result is some(place) and not is_in_mesh_at(place, design, moving) {
    every pair: Pair {
      if is_real(pair, design, moving) { not comes_into_mesh(pair, start, place, direction) }
    }
  }

  // A held arrow can't zigzag from one mesh to another.
  claim if result is some(place) and is_short(start, place, direction, step) {
    is_straight(start, place, direction) or only_gains(start, place, design, moving)
  }

  // Only the edge of the sketchpad refuses a press, and no press throws the shaft far.
  claim terminates
  claim match result {
    none => is_near_edge(start, direction, step, 3)
    some(place) => is_within_steps(
      start,
      place,
      direction,
      step,
      if is_in_mesh_at(place, design, moving) { 4 } else { 3 },
    )
  }

  press = Press(design, moving, direction, step)
  from = press.from
  first = try step_on_grid(from, direction, step)
  gain = press.best_allowed_mesh_near(first, place => press.gains_ahead(place))
  if gain is not none { return gain }

  var target = from
  loop {
    invariant target == from
      or (is_further(from, target, direction) and is_on_grid(from, target, direction, step))

    // A place near the third grid point is always far enough ahead.
    invariant is_within_steps(from, target, direction, step, 2)
    decreases 100_000_000 - along(target, direction)

    target = try step_on_grid(target, direction, step)
    place = press.best_allowed_mesh_near(target, _ => true)
      else return mesh_on_the_way(press.pairs, from, target, direction) else target
    if press.goes_far_enough(place) or press.gains_ahead(place) { return place }
  }
}
