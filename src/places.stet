// How a place is judged for a moving shaft: which of its gears would mesh there, and whether that's
// better than somewhere else.
import ./collisions
import ./design { Design, Gear, Shaft }
import ./geometry { Point, Wheel, should_mesh }

part proofs/places

// A gear on the moving shaft, and one on another shaft that it could mesh with. They mesh wherever
// the moving shaft is on a ring around the other.
pub data Pair { own: Wheel, other: Wheel }

pub fn Pair.meshes_at(self, center: Point) -> Bool { Wheel { ..@own, center }.meshes_with(@other) }

pub fn Pair.radius(self) -> F64 { F64(@own.mesh_distance(@other)) }

// Twice the pair's center distance, in micrometers.
pub spec fn span_of(pair: Pair) -> Int {
  pair.own.tooth_size.units * (pair.own.teeth + pair.other.teeth)
}

// The pair is a gear of the moving shaft and a gear of another.
pub spec fn is_real(pair: Pair, design: Design, moving: Size) -> Bool {
  moving < design.shafts.size
    and any gear in design.shafts[moving].gears { pair.own == design.shafts[moving].wheel(gear) }
    and any at, other in design.shafts {
      at != moving and any gear in other.gears { pair.other == other.wheel(gear) }
    }
}

pub spec fn could_mesh(pair: Pair, design: Design, moving: Size) -> Bool {
  is_real(pair, design, moving)
    and pair.own.plane == pair.other.plane
    and pair.own.tooth_size == pair.other.tooth_size
}

pub spec fn is_in_mesh_at(center: Point, design: Design, moving: Size) -> Bool {
  any pair: Pair {
    is_real(pair, design, moving) and should_mesh(Wheel { ..pair.own, center }, pair.other)
  }
}

// How many gears of `other` would mesh with a gear of `shaft`, if that were at `center`.
pub spec fn meshes_between(shaft: Shaft, center: Point, other: Shaft, gears: [Gear]) -> Int {
  gears.count(
    gear => shaft.gears.any(
      own => should_mesh(Wheel { ..shaft.wheel(own), center }, other.wheel(gear))
    )
  )
}

// How many meshes the moving shaft would have at `center`, with the first `count` shafts.
pub spec fn meshes_with_first(center: Point, design: Design, moving: Size, count: Int) -> Int {
  if count <= 0 or count > design.shafts.size or moving >= design.shafts.size { return 0 }
  other = design.shafts[count - 1]
  meshes_with_first(center, design, moving, count - 1)
    + if count - 1 == moving {
      0
    } else {
      meshes_between(design.shafts[moving], center, other, other.gears)
    }
}

pub spec fn meshes_at(center: Point, design: Design, moving: Size) -> Int {
  meshes_with_first(center, design, moving, design.shafts.size)
}

// This gear of the moving shaft would mesh with a gear of another, if its shaft were at `center`.
pub spec fn has_partner_at(center: Point, own: Gear, design: Design, moving: Size) -> Bool {
  moving < design.shafts.size and any at, other in design.shafts {
    at != moving and any gear in other.gears {
      should_mesh(Wheel { ..design.shafts[moving].wheel(own), center }, other.wheel(gear))
    }
  }
}

// How many of the moving shaft's own gears would mesh at `center`.
pub spec fn gears_meshing_at(center: Point, design: Design, moving: Size) -> Int {
  if moving >= design.shafts.size { return 0 }
  design.shafts[moving].gears.count(own => has_partner_at(center, own, design, moving))
}

// More of the shaft's gears mesh at `place` than at `other`, or just as many with more meshes.
pub spec fn is_better(place: Point, other: Point, design: Design, moving: Size) -> Bool {
  opaque
  gained = gears_meshing_at(place, design, moving) - gears_meshing_at(other, design, moving)
  gained > 0
    or (gained == 0 and meshes_at(place, design, moving) > meshes_at(other, design, moving))
}

pub spec fn pairs_in_mesh(pairs: [Pair], center: Point) -> Int {
  pairs.count(pair => should_mesh(Wheel { ..pair.own, center }, pair.other))
}

spec fn has_pair_in_mesh(own: Gear, pairs: [Pair], center: Point) -> Bool {
  any pair in pairs { pair.own.plane == own.plane and pair.meshes_at(center) }
}

pub spec fn gears_in_mesh(shaft: Shaft, pairs: [Pair], center: Point) -> Int {
  shaft.gears.count(gear => has_pair_in_mesh(gear, pairs, center))
}

pub fn pairs_of(design: Design, moving: Size) -> List<Pair> {
  claim every pair in result { is_real(pair, design, moving) }

  // No pair is left out, or counted twice.
  claim every pair: Pair {
    if could_mesh(pair, design, moving) { result.has(pair) }
  }

  claim every center: Point {
    pairs_in_mesh(result, center) == meshes_at(center, design, moving)
  }

  shaft = design.shafts[moving]
  var pairs = List<Pair>()
  for at, other in design.shafts {
    invariant every center: Point {
      pairs_in_mesh(pairs, center) == meshes_with_first(center, design, moving, at)
    }

    if at == moving { continue }
    for number, gear in other.gears {
      invariant every center: Point {
        pairs_in_mesh(pairs, center)
          == meshes_with_first(center, design, moving, at)
            + meshes_between(shaft, center, other, other.gears[..number])
      }

      own = shaft.gear_on(gear.plane) else continue
      pair = Pair { own: shaft.wheel(own), other: other.wheel(gear) }
      if pair.own.matches(pair.other) { pairs.push(pair) }
    }
  }

  pairs
}

// Returns how many of the shaft's gears would mesh at `center`, and how many meshes they'd have.
// Of two places, the one with the greater merit is the better.
pub fn merit(shaft: Shaft, pairs: [Pair], center: Point) -> (Size, Size) {
  claim result.0 == gears_in_mesh(shaft, pairs, center) and result.1 == pairs_in_mesh(pairs, center)

  meshes = pairs.filter(pair => pair.meshes_at(center))
  (shaft.gears.count(gear => meshes.any(pair => pair.own.plane == gear.plane)), meshes.size)
}

// Returns the centers that the shaft could share, as a gearbox's output does with its input.
pub fn places_in_line(design: Design, moving: Size) -> List<Point> {
  shaft = design.shafts[moving]
  design.shafts
    .filter(other => not collisions.share_a_plane(shaft, other))
    .map(other => other.center)
}
