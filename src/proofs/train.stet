// The invariants and lemmas behind the solver's claims.
part of train

// The motions that have been found so far are right, and cover whole groups.
spec fn are_sound(motions: [Motion?], links: [Link], input: Size?) -> Bool {
  joins_bodies(links, motions.size)
    and every body in 0..motions.size {
      if motions[body] is some(motion) { is_true(motion, body, links, motions.size, input) }
    }
    and every link in links {
      match (motions[link.a], motions[link.b]) {
        (some(a), some(b)) => move_together(link, a, b)
        (none, none) => true
        else => false
      }
    }
}

spec fn are_forced(speeds: [Fraction?], links: [Link], start: Int) -> Bool {
  every body in 0..speeds.size {
    if speeds[body] is some(speed) { is_forced(links, speeds.size, start, body, speed) }
  }
}

proof fn passes_on(from: Int, to: Int, start: Int, own: Int, other: Int, x: Fraction, y: Fraction) {
  require other > 0, from * own + to * other == 0, is_multiple(from, x, start)
  require x.top() * own * y.bottom() + y.top() * other * x.bottom() == 0
  claim is_multiple(to, y, start)
}

proof fn forces_b(links: [Link], count: Int, start: Int, link: Link, a: Fraction, b: Fraction) {
  require links.has(link), link.b < count, rolls(link, a, b)
  require is_forced(links, count, start, link.a, a)
  claim is_forced(links, count, start, link.b, b)

  prove every spin: Spin {
    if is_possible(spin, links, count) { is_multiple(spin.speeds[link.b], b, spin.speeds[start]) }
  } by {
    speeds = spin.speeds
    passes_on(speeds[link.a], speeds[link.b], speeds[start], link.a_teeth, link.b_teeth, a, b)
  }
}

proof fn forces_a(links: [Link], count: Int, start: Int, link: Link, a: Fraction, b: Fraction) {
  require links.has(link), link.a < count, rolls(link, a, b)
  require is_forced(links, count, start, link.b, b)
  claim is_forced(links, count, start, link.a, a)

  prove every spin: Spin {
    if is_possible(spin, links, count) { is_multiple(spin.speeds[link.a], a, spin.speeds[start]) }
  } by {
    speeds = spin.speeds
    passes_on(speeds[link.b], speeds[link.a], speeds[start], link.b_teeth, link.a_teeth, b, a)
  }
}

proof fn only_zero_has_two_speeds(speed: Int, start: Int, x: Fraction, y: Fraction) {
  require is_multiple(speed, x, start), is_multiple(speed, y, start)
  require x.top() * y.bottom() != y.top() * x.bottom()
  claim start == 0
}
