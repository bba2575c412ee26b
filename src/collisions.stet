// Finds the parts that are in each other's way, or that don't fit in the housing.
import ./assembly { Assembly, Mounted, Part }
import ./design { Shaft }
import ./geometry { Disc, Plane }

// The numbers are those of the assembly's gears and of the design's shafts.
pub type Collision =
  | gears(Size, Size)
  | gear_and_shaft(Size, Size)
  | shafts(Size, Size)
  | gear_and_wall(Size)
  | shaft_and_wall(Size)
  | bore(Size)  // The gear is too small to go around its own shaft.

pub fn Collision.involves(self, part: Part) -> Bool {
  match self {
    :gears(a, b) => part == :gear(a) or part == :gear(b)
    :gear_and_shaft(gear, shaft) => part == :gear(gear) or part == :shaft(shaft)
    :shafts(a, b) => part == :shaft(a) or part == :shaft(b)
    :gear_and_wall(gear) | :bore(gear) => part == :gear(gear)
    :shaft_and_wall(shaft) => part == :shaft(shaft)
  }
}

pub fn disc_of(shaft: Shaft) -> Disc {
  claim result.center == shaft.center and result.diameter == shaft.diameter

  Disc { center: shaft.center, diameter: shaft.diameter }
}

// A stub runs from its first gear to its last. One with no gears yet is taken to pass through every
// plane, as other shafts do.
pub spec fn should_reach(shaft: Shaft, plane: Plane) -> Bool {
  planes = shaft.gears.map(gear => gear.plane)
  if shaft.is_stub and planes.min() is some(first) and planes.max() is some(last) {
    first <= plane <= last
  } else {
    true
  }
}

pub spec fn should_share_a_plane(a: Shaft, b: Shaft) -> Bool {
  any plane: Plane { should_reach(a, plane) and should_reach(b, plane) }
}

pub fn reaches(shaft: Shaft, plane: Plane) -> Bool {
  claim result == should_reach(shaft, plane)

  // No gear floats beyond the end of its shaft.
  claim if shaft.gears.any(gear => gear.plane == plane) { result }

  if not shaft.is_stub or shaft.gears.is_empty() { return true }
  shaft.gears.any(gear => gear.plane <= plane) and shaft.gears.any(gear => gear.plane >= plane)
}

pub fn share_a_plane(a: Shaft, b: Shaft) -> Bool {
  claim result == should_share_a_plane(a, b)

  // Every shaft reaches some plane.
  prove should_reach(a, a.gears.first()?.plane else 1)
  prove should_reach(b, b.gears.first()?.plane else 1)
  prove every gear in a.gears { should_reach(a, gear.plane) }
  prove every gear in b.gears { should_reach(b, gear.plane) }

  a.gears.is_empty()
    or b.gears.is_empty()
    or a.gears.any(gear => reaches(b, gear.plane))
    or b.gears.any(gear => reaches(a, gear.plane))
}

// The tips of gears in mesh overlap too, but their teeth pass between each other.
fn gears_collide(a: Mounted, b: Mounted) -> Bool {
  a.gear.plane == b.gear.plane
    and a.wheel.tips().overlaps(b.wheel.tips())
    and not a.wheel.meshes_with(b.wheel)
}

fn gear_hits_shaft(mounted: Mounted, shaft: Shaft) -> Bool {
  mounted.wheel.tips().overlaps(disc_of(shaft)) and reaches(shaft, mounted.gear.plane)
}

fn shafts_collide(a: Shaft, b: Shaft) -> Bool {
  disc_of(a).overlaps(disc_of(b)) and share_a_plane(a, b)
}

// What it takes for a gear to be clear of the walls, the shafts and the gears before it.
pub spec fn is_gear_clear(assembly: Assembly, at: Size) -> Bool {
  at < assembly.gears.size and {
    mounted = assembly.gears[at]
    tips = mounted.wheel.tips()
    geometry.should_fit(tips, assembly.design.housing)
      and every other in assembly.gears[..at] {
        other.wheel.plane != mounted.wheel.plane
          or geometry.should_mesh(other.wheel, mounted.wheel)
          or not geometry.should_overlap(other.wheel.tips(), tips)
      }
      and every number, shaft in assembly.design.shafts {
        if number == mounted.shaft {
          mounted.wheel.has_room_for_shaft(shaft.diameter)
        } else {
          not should_reach(shaft, mounted.wheel.plane)
            or not geometry.should_overlap(tips, disc_of(shaft))
        }
      }
  }
}

// The same for a shaft, the walls and the shafts before it.
pub spec fn is_shaft_clear(assembly: Assembly, at: Size) -> Bool {
  at < assembly.design.shafts.size and {
    shaft = assembly.design.shafts[at]
    geometry.should_fit(disc_of(shaft), assembly.design.housing)
      and every other in assembly.design.shafts[..at] {
        not should_share_a_plane(other, shaft)
          or not geometry.should_overlap(disc_of(other), disc_of(shaft))
      }
  }
}

fn of_gear(assembly: Assembly, at: Size) -> List<Collision> {
  require at < assembly.gears.size
  claim result.is_empty() == is_gear_clear(assembly, at)

  mounted = assembly.gears[at]
  shafts = assembly.design.shafts
  var found = List<Collision>()
  if not assembly.design.housing.holds(mounted.wheel.tips()) { found.push(:gear_and_wall(at)) }
  if not mounted.wheel.has_room_for_shaft(shafts[mounted.shaft].diameter) { found.push(:bore(at)) }
  for other in 0..at {
    if gears_collide(assembly.gears[other], mounted) { found.push(:gears(other, at)) }
  }

  for number, shaft in shafts {
    if number != mounted.shaft and gear_hits_shaft(mounted, shaft) {
      found.push(:gear_and_shaft(at, number))
    }
  }

  found
}

fn of_shaft(assembly: Assembly, at: Size) -> List<Collision> {
  require at < assembly.design.shafts.size
  claim result.is_empty() == is_shaft_clear(assembly, at)

  shafts = assembly.design.shafts
  var found = List<Collision>()
  if not assembly.design.housing.holds(disc_of(shafts[at])) { found.push(:shaft_and_wall(at)) }
  for other in 0..at {
    if shafts_collide(shafts[other], shafts[at]) { found.push(:shafts(other, at)) }
  }

  found
}

pub fn find(assembly: Assembly) -> List<Collision> {
  claim result.is_empty()
    == (every gear in 0..assembly.gears.size { is_gear_clear(assembly, gear) }
      and every shaft in 0..assembly.design.shafts.size { is_shaft_clear(assembly, shaft) })

  var found = List<Collision>()
  for gear in 0..assembly.gears.size { found += of_gear(assembly, gear) }
  for shaft in 0..assembly.design.shafts.size { found += of_shaft(assembly, shaft) }
  found
}
