// Finds the parts that are in each other's way, or that don't fit in the housing.
import ./assembly { Assembly, Part }
import ./design { Design, Shaft }
import ./geometry { Disc, Plane, Wheel, should_fit, should_mesh, should_overlap }

part proofs/collisions

// The numbers are those of the assembly's gears and of the design's shafts.
pub type Collision =
  | gears(Size, Size)
  | gear_and_shaft(Size, Size)
  | shafts(Size, Size)
  | gear_and_wall(Size)
  | shaft_and_wall(Size)
  | bore(Size)  // The gear is too small to go around its own shaft.

pub fn Collision.involves(self, part: Part) -> Bool {
  match self {
    :gears(a, b) => part == :gear(a) or part == :gear(b)
    :gear_and_shaft(gear, shaft) => part == :gear(gear) or part == :shaft(shaft)
    :shafts(a, b) => part == :shaft(a) or part == :shaft(b)
    :gear_and_wall(gear) | :bore(gear) => part == :gear(gear)
    :shaft_and_wall(shaft) => part == :shaft(shaft)
  }
}

pub fn disc_of(shaft: Shaft) -> Disc {
  claim result.center == shaft.center and result.diameter == shaft.diameter

  Disc { center: shaft.center, diameter: shaft.diameter }
}

// A stub runs from its first gear to its last. One with no gears yet is taken to pass through every
// plane, as other shafts do.
pub spec fn should_reach(shaft: Shaft, plane: Plane) -> Bool {
  planes = shaft.gears.map(gear => gear.plane)
  if shaft.is_stub and planes.min() is some(first) and planes.max() is some(last) {
    first <= plane <= last
  } else {
    true
  }
}

pub spec fn should_share_a_plane(a: Shaft, b: Shaft) -> Bool {
  any plane: Plane { should_reach(a, plane) and should_reach(b, plane) }
}

pub fn reaches(shaft: Shaft, plane: Plane) -> Bool {
  claim result == should_reach(shaft, plane)

  // No gear floats beyond the end of its shaft.
  claim if shaft.gears.any(gear => gear.plane == plane) { result }

  if not shaft.is_stub or shaft.gears.is_empty() { return true }
  shaft.gears.any(gear => gear.plane <= plane) and shaft.gears.any(gear => gear.plane >= plane)
}

pub fn share_a_plane(a: Shaft, b: Shaft) -> Bool {
  claim result == should_share_a_plane(a, b)

  // If `b` reaches every plane, this is one that they share.
  prove should_reach(a, a.gears.first()?.plane else 1)

  a.gears.is_empty()
    or b.gears.is_empty()
    or a.gears.any(gear => reaches(b, gear.plane))
    or b.gears.any(gear => reaches(a, gear.plane))
}

// The tips of gears in mesh overlap too, but their teeth pass between each other.
pub spec fn should_clash(a: Wheel, b: Wheel) -> Bool {
  a.plane == b.plane and should_overlap(a.tips(), b.tips()) and not should_mesh(a, b)
}

pub spec fn should_hit(wheel: Wheel, shaft: Shaft) -> Bool {
  should_reach(shaft, wheel.plane) and should_overlap(wheel.tips(), disc_of(shaft))
}

pub spec fn should_cross(a: Shaft, b: Shaft) -> Bool {
  should_share_a_plane(a, b) and should_overlap(disc_of(a), disc_of(b))
}

pub fn gears_collide(a: Wheel, b: Wheel) -> Bool {
  claim result == should_clash(a, b)

  a.plane == b.plane and a.tips().overlaps(b.tips()) and not a.meshes_with(b)
}

fn gear_hits_shaft(wheel: Wheel, shaft: Shaft) -> Bool {
  claim result == should_hit(wheel, shaft)

  wheel.tips().overlaps(disc_of(shaft)) and reaches(shaft, wheel.plane)
}

fn shafts_collide(a: Shaft, b: Shaft) -> Bool {
  claim result == should_cross(a, b)

  disc_of(a).overlaps(disc_of(b)) and share_a_plane(a, b)
}

// Returns true if this wheel, on the shaft `own`, would go around it and be clear of every other.
pub fn clears_shafts(wheel: Wheel, own: Size, design: Design) -> Bool {
  require own < design.shafts.size
  claim result
    == (wheel.has_room_for_shaft(design.shafts[own].diameter)
      and every at, shaft in design.shafts { at == own or not should_hit(wheel, shaft) })

  for at, shaft in design.shafts {
    if at != own and gear_hits_shaft(wheel, shaft) { return false }
  }

  wheel.has_room_for_shaft(design.shafts[own].diameter)
}

// The parts that the collision names really are in each other's way.
pub spec fn is_real(collision: Collision, assembly: Assembly) -> Bool {
  (gears, shafts, housing) = (assembly.gears, assembly.design.shafts, assembly.design.housing)
  match collision {
    :gears(a, b) => a < b < gears.size and should_clash(gears[a].wheel, gears[b].wheel)
    :gear_and_shaft(gear, shaft) => gear < gears.size
      and shaft < shafts.size
      and shaft != gears[gear].shaft
      and should_hit(gears[gear].wheel, shafts[shaft])
    :shafts(a, b) => a < b < shafts.size and should_cross(shafts[a], shafts[b])
    :gear_and_wall(gear) => gear < gears.size and not should_fit(gears[gear].wheel.tips(), housing)
    :shaft_and_wall(shaft) =>
      shaft < shafts.size and not should_fit(disc_of(shafts[shaft]), housing)
    :bore(gear) => gear < gears.size
      and not gears[gear].wheel.has_room_for_shaft(shafts[gears[gear].shaft].diameter)
  }
}

// The rule as the engineer sees it, with no list of gears in between.
pub spec fn fits(design: Design) -> Bool {
  every at, shaft in design.shafts {
    should_fit(disc_of(shaft), design.housing)
      and every gear in shaft.gears {
        should_fit(shaft.wheel(gear).tips(), design.housing)
          and shaft.wheel(gear).has_room_for_shaft(shaft.diameter)
      }
      and every number, other in design.shafts { number == at or is_clear_of(shaft, other) }
  }
}

pub spec fn is_clear_of(shaft: Shaft, other: Shaft) -> Bool {
  not should_cross(shaft, other) and every gear in shaft.gears {
    not should_hit(shaft.wheel(gear), other) and every other_gear in other.gears {
      not should_clash(shaft.wheel(gear), other.wheel(other_gear))
    }
  }
}

fn of_gear(assembly: Assembly, at: Size) -> List<Collision> {
  require at < assembly.gears.size
  claim are_real(result, assembly) and has_all_of(result, :gear(at), assembly)

  mounted = assembly.gears[at]
  shafts = assembly.design.shafts
  var found = List<Collision>()
  if not assembly.design.housing.holds(mounted.wheel.tips()) { found.push(:gear_and_wall(at)) }
  if not mounted.wheel.has_room_for_shaft(shafts[mounted.shaft].diameter) { found.push(:bore(at)) }
  for other in 0..at {
    invariant every done in 0..other { lists(found, :gears(done, at), assembly) }

    if gears_collide(assembly.gears[other].wheel, mounted.wheel) { found.push(:gears(other, at)) }
  }

  for number, shaft in shafts {
    invariant lists(found, :gear_and_wall(at), assembly) and lists(found, :bore(at), assembly)
    invariant every done in 0..at { lists(found, :gears(done, at), assembly) }
    invariant every done in 0..number { lists(found, :gear_and_shaft(at, done), assembly) }

    if number != mounted.shaft and gear_hits_shaft(mounted.wheel, shaft) {
      found.push(:gear_and_shaft(at, number))
    }
  }

  found
}

fn of_shaft(assembly: Assembly, at: Size) -> List<Collision> {
  require at < assembly.design.shafts.size
  claim are_real(result, assembly) and has_all_of(result, :shaft(at), assembly)

  shafts = assembly.design.shafts
  var found = List<Collision>()
  if not assembly.design.housing.holds(disc_of(shafts[at])) { found.push(:shaft_and_wall(at)) }
  for other in 0..at {
    invariant every done in 0..other { lists(found, :shafts(done, at), assembly) }

    if shafts_collide(shafts[other], shafts[at]) { found.push(:shafts(other, at)) }
  }

  found
}

pub fn find(assembly: Assembly) -> List<Collision> {
  claim every collision: Collision { result.has(collision) == is_real(collision, assembly) }
  claim result.is_empty() == fits(assembly.design)

  var found = List<Collision>()
  for gear in 0..assembly.gears.size {
    invariant are_real(found, assembly) and has_all_below(found, gear, 0, assembly)

    found += of_gear(assembly, gear)
  }

  for shaft in 0..assembly.design.shafts.size {
    invariant are_real(found, assembly)
    invariant has_all_below(found, assembly.gears.size, shaft, assembly)

    found += of_shaft(assembly, shaft)
  }

  proof if found.first() is some(collision) {
    real_means_no_fit(collision, assembly)
  } else {
    none_real_means_fit(assembly)
  }

  found
}
