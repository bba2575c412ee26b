// The invariants and lemmas behind the claims about collisions.
part of collisions

spec fn are_real(found: [Collision], assembly: Assembly) -> Bool {
  every collision in found { is_real(collision, assembly) }
}

spec fn lists(found: [Collision], collision: Collision, assembly: Assembly) -> Bool {
  not is_real(collision, assembly) or found.has(collision)
}

// Each collision is found from one of its parts.
spec fn finder_of(collision: Collision) -> Part {
  match collision {
    :gears(_, gear) | :gear_and_shaft(gear, _) | :gear_and_wall(gear) | :bore(gear) => :gear(gear)
    :shafts(_, shaft) | :shaft_and_wall(shaft) => :shaft(shaft)
  }
}

spec fn has_all_of(found: [Collision], part: Part, assembly: Assembly) -> Bool {
  every collision: Collision {
    finder_of(collision) != part or lists(found, collision, assembly)
  }
}

// Nothing is missing for the first so many gears and shafts.
spec fn has_all_below(found: [Collision], gears: Int, shafts: Int, assembly: Assembly) -> Bool {
  every collision: Collision {
    is_done = match finder_of(collision) {
      :gear(gear) => gear < gears
      :shaft(shaft) => shaft < shafts
    }

    not is_done or lists(found, collision, assembly)
  }
}

proof fn real_means_no_fit(collision: Collision, assembly: Assembly) {
  require is_real(collision, assembly)
  claim not fits(assembly.design)
}

proof fn none_real_means_fit(assembly: Assembly) {
  require every collision: Collision { not is_real(collision, assembly) }
  claim fits(assembly.design)

  // Each part, and each pair of parts, has a collision that would have named it.
  (gears, shafts) = (assembly.gears, assembly.design.shafts)
  prove every a, shaft in shafts { should_fit(disc_of(shaft), assembly.design.housing) } by {
    prove not is_real(:shaft_and_wall(a), assembly)
  }

  prove every a, first in shafts {
    every b, second in shafts { a == b or not should_cross(first, second) }
  } by {
    prove not is_real(:shafts(a, b), assembly) and not is_real(:shafts(b, a), assembly)
  }

  prove every a, mounted in gears {
    should_fit(mounted.wheel.tips(), assembly.design.housing)
      and mounted.wheel.has_room_for_shaft(shafts[mounted.shaft].diameter)
  } by {
    prove not is_real(:gear_and_wall(a), assembly) and not is_real(:bore(a), assembly)
  }

  prove every a, mounted in gears {
    every b, shaft in shafts { b == mounted.shaft or not should_hit(mounted.wheel, shaft) }
  } by {
    prove not is_real(:gear_and_shaft(a, b), assembly)
  }

  prove every a, first in gears {
    every b, second in gears { a == b or not should_clash(first.wheel, second.wheel) }
  } by {
    prove not is_real(:gears(a, b), assembly) and not is_real(:gears(b, a), assembly)
  }
}
