// Finds the housing that would give some gears room, or the reason that none would.
import ./collisions { Collision, is_real }
import ./design { can_grow }
import ./geometry { Disc, Growth, Housing, is_grown, is_least_growth }
import ./refusal { Refusal }
import ./study { Study }

pub type Room =
  | found(Growth, Housing)  // How far the walls move, and the housing that they then make.
  | blocked(Collision)      // No wall can end this collision.
  | refused(Refusal)        // A length or a coordinate would pass 100 m.

// One of these gears is in the collision, and moving a wall wouldn't end it.
spec fn should_block(collision: Collision, gears: [Size]) -> Bool {
  match collision {
    :gears(a, b) => gears.has(a) or gears.has(b)
    :gear_and_shaft(gear, _) | :bore(gear) => gears.has(gear)
    :gear_and_wall(_) | :shaft_and_wall(_) | :shafts(_, _) => false
  }
}

fn blocks(collision: Collision, gears: [Size]) -> Bool {
  claim result == should_block(collision, gears)

  collision is not :gear_and_wall(_) and gears.any(gear => collision.involves(:gear(gear)))
}

fn tips(study: Study, gears: [Size]) -> List<Disc> {
  gears.map(gear => study.assembly.gears[gear].wheel.tips())
}

pub fn find(study: Study, gears: [Size]) -> Room {
  spec was = study.design().housing
  claim if result is :found(growth, housing) {
    is_least_growth(growth, tips(study, gears), was) and is_grown(was, growth, housing)
  }

  // It's refused only for a collision that no wall can end, or for passing 100 m.
  claim (result is :found(_, _))
    == (can_grow(study.design(), was.growth_for(tips(study, gears)))
      and every collision: Collision {
        not is_real(collision, study.assembly) or not should_block(collision, gears)
      })

  if study.collisions.first_where(it => blocks(it, gears)) is some(collision) {
    return :blocked(collision)
  }

  var design = copy study.design()
  growth = design.housing.growth_for(tips(study, gears))
  design.grow_housing(growth) catch refusal { return :refused(refusal) }
  :found(growth, design.housing)
}
