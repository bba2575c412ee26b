// The lemmas behind the claims about places.
part of places

// A shaft has one gear on a plane, so a pair's plane says which of its gears that is.
proof fn finds_partner(pairs: [Pair], center: Point, own: Gear, design: Design, moving: Size) {
  require moving < design.shafts.size, design.shafts[moving].gears.has(own)
  require every pair in pairs { is_real(pair, design, moving) }
  require every pair: Pair {
    if could_mesh(pair, design, moving) { pairs.has(pair) }
  }

  claim has_pair_in_mesh(own, pairs, center) == has_partner_at(center, own, design, moving)

  wheel = design.shafts[moving].wheel(own)
  prove every pair in pairs {
    if pair.own.plane == own.plane { pair.own == wheel }
  }

  prove every at, other in design.shafts {
    every gear in other.gears {
      if at != moving and should_mesh(Wheel { ..wheel, center }, other.wheel(gear)) {
        could_mesh(Pair { own: wheel, other: other.wheel(gear) }, design, moving)
      }
    }
  }
}

pub proof fn counts_own_gears(pairs: [Pair], center: Point, design: Design, moving: Size) {
  require moving < design.shafts.size
  require every pair in pairs { is_real(pair, design, moving) }
  require every pair: Pair {
    if could_mesh(pair, design, moving) { pairs.has(pair) }
  }

  claim gears_in_mesh(design.shafts[moving], pairs, center)
    == gears_meshing_at(center, design, moving)

  prove every own in design.shafts[moving].gears {
    has_pair_in_mesh(own, pairs, center) == has_partner_at(center, own, design, moving)
  } by {
    finds_partner(pairs, center, own, design, moving)
  }
}
