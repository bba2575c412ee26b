// The lemma behind the claims about a short press.
part of arrows

// Any pair that meshes anywhere is in `pairs`, so it's enough to look at those.
proof fn gains_in_design(pairs: [Pair], from: Point, to: Point, design: Design, moving: Size) {
  require every pair in pairs { is_real(pair, design, moving) }
  require every pair: Pair {
    if could_mesh(pair, design, moving) { pairs.has(pair) }
  }

  claim if gains_mesh(pairs, from, to) and not gains_mesh(pairs, to, from) {
    only_gains(from, to, design, moving)
  }
}
