// Where gears mesh and where parts touch, seen along the shafts. The tests here compare squares of
// whole micrometers, so nothing is rounded. The ranges are what keeps those squares in an Int.
import json { Json }

pub type Mm = Decimal(3)
pub type Coordinate = Mm where -100_000 <= it <= 100_000
pub type Length = Mm where 0 < it <= 100_000

// The module, which is the pitch diameter for each tooth. Below 0.05 mm, one tooth more would be
// lost in the mesh tolerance.
pub type ToothSize = Mm where 0.05 <= it <= 100

// With fewer than three teeth, the roots would pass the center.
pub type Teeth = Int where 3 <= it <= 10_000
pub type Plane = Int where it >= 1

pub const most_teeth: Teeth = 10_000
pub const mesh_tolerance: Mm = 0.01

// The housing's lower left corner is at 0, 0.
pub data Point is Json { x: Coordinate, y: Coordinate }
pub data Housing is Json { width: Length, height: Length }

// A gear in its place.
pub data Wheel { center: Point, plane: Plane, teeth: Teeth, tooth_size: ToothSize }

pub type Diameter = Mm where 0 < it <= 1_000_200
pub data Disc { center: Point, diameter: Diameter }

// Returns the number without trailing zeros, as in "2.5".
pub fn decimal_text<D: Decimal>(number: D) -> Text { number.text().without_trailing_zeros() }

pub fn Housing.text(self) -> Text { "{decimal_text(@width)} × {decimal_text(@height)} mm" }

fn squared_distance(a: Point, b: Point) -> Int {
  (across, up) = (a.x.units - b.x.units, a.y.units - b.y.units)
  across * across + up * up
}

// This is rounded to a micrometer, so it's for showing and not for deciding.
pub fn Point.distance_to(self, other: Point) -> Mm {
  claim (other.x - @x).abs() <= result and (other.y - @y).abs() <= result
  claim span_squared(self, other) < (2 * result.units + 1) * (2 * result.units + 1)
  claim result == 0 or (2 * result.units - 1) * (2 * result.units - 1) <= span_squared(self, other)

  Mm.units(((4 * squared_distance(self, other)).isqrt() + 1) / 2)
}

pub fn Wheel.pitch_diameter(self) -> Mm { @tooth_size * @teeth }

// A standard tooth stands one module above the pitch circle, and its root is 1.25 below.
pub fn Wheel.tips(self) -> Disc {
  claim result.center == @center and result.diameter.units == @tooth_size.units * (@teeth + 2)

  Disc { center: @center, diameter: @tooth_size * (@teeth + 2) }
}

pub fn Wheel.has_room_for_shaft(self, diameter: Length) -> Bool {
  claim result == (100 * diameter.units < @tooth_size.units * (100 * @teeth - 250))

  diameter * 2 < @tooth_size * (2 * @teeth - 5)
}

// Returns true if the two would mesh at the right distance.
pub fn Wheel.matches(self, other: Wheel) -> Bool {
  @plane == other.plane and @tooth_size == other.tooth_size
}

// Returns the distance between centers at which the two mesh, to a micrometer.
pub fn Wheel.mesh_distance(self, other: Wheel) -> Mm {
  claim result.units == (@tooth_size.units * @teeth + other.tooth_size.units * other.teeth + 1) / 2

  (@pitch_diameter() + other.pitch_diameter()).div(2, :half_up)
}

// Twice the distance from `a` to `b`, squared, in micrometers.
pub spec fn span_squared(a: Point, b: Point) -> Int {
  (2 * a.x.units - 2 * b.x.units) * (2 * a.x.units - 2 * b.x.units)
    + (2 * a.y.units - 2 * b.y.units) * (2 * a.y.units - 2 * b.y.units)
}

// The rule of meshing. Both sides are doubled, so 20 is the tolerance of 10 micrometers.
pub spec fn should_mesh(a: Wheel, b: Wheel) -> Bool {
  span = a.tooth_size.units * (a.teeth + b.teeth)
  a.plane == b.plane
    and a.tooth_size == b.tooth_size
    and (span - 20) * (span - 20) <= span_squared(a.center, b.center) <= (span + 20) * (span + 20)
}

pub fn Wheel.meshes_with(self, other: Wheel) -> Bool {
  claim result == should_mesh(self, other)

  if not @matches(other) { return false }
  span = @pitch_diameter() + other.pitch_diameter()
  (near, far) = ((span - mesh_tolerance * 2).units, (span + mesh_tolerance * 2).units)
  near * near <= 4 * squared_distance(@center, other.center) <= far * far
}

pub proof fn meshing_is_mutual(a: Wheel, b: Wheel) { claim a.meshes_with(b) == b.meshes_with(a) }

// The tolerance never hides a wrong tooth count.
pub proof fn only_one_count_meshes(a: Wheel, b: Wheel, other: Wheel) {
  require other.center == b.center, a.meshes_with(b), a.meshes_with(other)
  claim other.teeth == b.teeth
}

pub spec fn covers(disc: Disc, point: Point) -> Bool {
  span_squared(disc.center, point) < disc.diameter.units * disc.diameter.units
}

pub spec fn should_overlap(a: Disc, b: Disc) -> Bool {
  span = a.diameter.units + b.diameter.units
  span_squared(a.center, b.center) < span * span
}

// Discs that only touch don't overlap.
pub fn Disc.overlaps(self, other: Disc) -> Bool {
  claim result == should_overlap(self, other)

  span = (@diameter + other.diameter).units
  4 * squared_distance(@center, other.center) < span * span
}

// Two discs that are said not to overlap have no point in common.
pub proof fn apart_share_no_point(a: Disc, b: Disc, point: Point) {
  require covers(a, point), covers(b, point)
  claim a.overlaps(b)

  triangle_inequality(
    2 * (a.center.x.units - point.x.units),
    2 * (a.center.y.units - point.y.units),
    a.diameter.units,
    2 * (point.x.units - b.center.x.units),
    2 * (point.y.units - b.center.y.units),
    b.diameter.units,
  )
}

// If (p, q) is shorter than a, and (r, s) is shorter than b, their sum is shorter than a + b.
proof fn triangle_inequality(p: Int, q: Int, a: Int, r: Int, s: Int, b: Int) {
  require a > 0, b > 0, p * p + q * q < a * a, r * r + s * s < b * b
  claim (p + r) * (p + r) + (q + s) * (q + s) < (a + b) * (a + b)

  // A square isn't negative, and expanding this one bounds the two vectors' dot product by a × b.
  prove (p * b - r * a) * (p * b - r * a) + (q * b - s * a) * (q * b - s * a) >= 0
  prove (p * p + q * q) * (b * b) < (a * a) * (b * b)

  // The claim's left side is the two squared lengths plus twice this.
  prove p * r + q * s < a * b
}

// The disc's left, right, lowest and highest points are inside the walls, or on them.
pub spec fn should_fit(disc: Disc, housing: Housing) -> Bool {
  (x, y, diameter) = (2 * disc.center.x.units, 2 * disc.center.y.units, disc.diameter.units)
  0 <= x - diameter
    and x + diameter <= 2 * housing.width.units
    and 0 <= y - diameter
    and y + diameter <= 2 * housing.height.units
}

spec fn is_in_square(point: Point, disc: Disc) -> Bool {
  (2 * disc.center.x.units - 2 * point.x.units).abs() < disc.diameter.units
    and (2 * disc.center.y.units - 2 * point.y.units).abs() < disc.diameter.units
}

pub fn Housing.holds(self, disc: Disc) -> Bool {
  claim result == should_fit(disc, self)
  claim if result {
    every point: Point {
      if covers(disc, point) { 0 < point.x < @width and 0 < point.y < @height }
    }
  }

  // A disc lies inside the square around it.
  prove every point: Point {
    if covers(disc, point) { is_in_square(point, disc) }
  }

  Point { x, y } = disc.center
  disc.diameter <= min(min(x, @width - x), min(y, @height - y)) * 2
}

// How far each wall of the housing moves outward, in whole millimeters.
pub data Growth { left: Size = 0, right: Size = 0, bottom: Size = 0, top: Size = 0 }

pub spec fn is_grown(was: Housing, growth: Growth, now: Housing) -> Bool {
  now.width.units == was.width.units + 1000 * (growth.left + growth.right)
    and now.height.units == was.height.units + 1000 * (growth.bottom + growth.top)
}

// The disc would be inside the walls, or on them, if they moved so far and it stayed where it is.
pub spec fn would_fit(disc: Disc, housing: Housing, growth: Growth) -> Bool {
  (x, y, diameter) = (2 * disc.center.x.units, 2 * disc.center.y.units, disc.diameter.units)
  -2000 * growth.left <= x - diameter
    and x + diameter <= 2 * housing.width.units + 2000 * growth.right
    and -2000 * growth.bottom <= y - diameter
    and y + diameter <= 2 * housing.height.units + 2000 * growth.top
}

// No wall could move less, and still have all the discs inside.
pub spec fn is_least_growth(growth: Growth, discs: [Disc], housing: Housing) -> Bool {
  every disc in discs { would_fit(disc, housing, growth) } and every other: Growth {
    if every disc in discs { would_fit(disc, housing, other) } {
      growth.left <= other.left
        and growth.right <= other.right
        and growth.bottom <= other.bottom
        and growth.top <= other.top
    }
  }
}

// Returns how far the disc sticks out of a wall that's `clearance` from its center, rounded up to a
// whole millimeter. It's negative if there's room to spare.
fn Disc.overhang(self, clearance: Mm) -> Int { (@diameter - clearance * 2).units.ceil_div(2000) }

pub fn Housing.growth_for(self, discs: [Disc]) -> Growth {
  claim is_least_growth(result, discs, self)

  var growth = Growth {}
  for disc in discs {
    Point { x, y } = disc.center
    growth = Growth {
      left: max(growth.left, disc.overhang(x)),
      right: max(growth.right, disc.overhang(@width - x)),
      bottom: max(growth.bottom, disc.overhang(y)),
      top: max(growth.top, disc.overhang(@height - y)),
    }
  }

  growth
}
