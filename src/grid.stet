// The directions of the arrows, and the grid that a shaft steps along.
import ./geometry { Coordinate, Length, Mm, Point }

pub table Direction | x: Int | y: Int | is_level: Bool {
  left              | -1     | 0      | true
  right             | 1      | 0      | true
  up                | 0      | 1      | false
  down              | 0      | -1     | false
}

// Returns how much further that way `to` is than `from`.
pub fn Direction.progress(self, from: Point, to: Point) -> Mm {
  (to.x - from.x) * @x + (to.y - from.y) * @y
}

// Returns none for a place beyond the range of coordinates.
pub fn Direction.moved(self, from: Point, by: Mm) -> Point? {
  Point { x: try Coordinate.of(from.x + by * @x), y: try Coordinate.of(from.y + by * @y) }
}

pub fn Direction.is_between(self, from: Point, middle: Point, to: Point) -> Bool {
  @progress(from, middle) > 0 and @progress(middle, to) > 0
}

pub spec fn is_further(from: Point, to: Point, direction: Direction) -> Bool {
  match direction {
    :left => to.x < from.x
    :right => to.x > from.x
    :up => to.y > from.y
    :down => to.y < from.y
  }
}

// How far the point is from 0, 0 the way that the arrow points, in micrometers.
pub spec fn along(point: Point, direction: Direction) -> Int {
  match direction {
    :left => -point.x.units
    :right => point.x.units
    :up => point.y.units
    :down => -point.y.units
  }
}

// `to` is at most so many steps ahead, and at most one to either side.
pub spec fn is_within_steps(
  from: Point,
  to: Point,
  direction: Direction,
  step: Length,
  count: Int,
) -> Bool {
  side: Direction = if direction is :left | :right { :up } else { :right }
  along(to, direction) - along(from, direction) <= count * step.units
    and (along(to, side) - along(from, side)).abs() <= step.units
}

// The sketchpad ends less than so many steps ahead.
pub spec fn is_near_edge(from: Point, direction: Direction, step: Length, count: Int) -> Bool {
  along(from, direction) + count * step.units > 100_000_000
}

// `to` is on a line of the grid, and to neither side of the arrow's way.
pub spec fn is_on_grid(from: Point, to: Point, direction: Direction, step: Length) -> Bool {
  match direction {
    :left | :right => to.y == from.y and to.x.units % step.units == 0
    :up | :down => to.x == from.x and to.y.units % step.units == 0
  }
}

// The two points are on one line, which runs the way that the arrow points.
pub spec fn is_straight(from: Point, to: Point, direction: Direction) -> Bool {
  if direction is :left | :right { to.y == from.y } else { to.x == from.x }
}

fn next_multiple(from: Coordinate, sign: Int, step: Length) -> Coordinate? {
  if sign == 0 { return from }
  Coordinate.of(step * sign * ((from.units * sign).floor_div(step.units) + 1))
}

// Returns the next point that way on a grid of `step`, or none at the end of the coordinates.
pub fn step_on_grid(from: Point, direction: Direction, step: Length) -> Point? {
  claim if result is some(to) {
    is_further(from, to, direction)
      and is_on_grid(from, to, direction, step)
      and is_within_steps(from, to, direction, step, 1)
  }

  claim if result is none { is_near_edge(from, direction, step, 1) }

  Point {
    x: try next_multiple(from.x, direction.x, step),
    y: try next_multiple(from.y, direction.y, step),
  }
}
