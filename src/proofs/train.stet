// The invariants and lemmas behind the solver's claims.
part of train

// The motions that have been found so far are right, and cover whole groups.
spec fn are_sound(motions: [Motion?], links: [Link], input: Size?) -> Bool {
  joins_bodies(links, motions.size)
    and every body in 0..motions.size {
      if motions[body] is some(motion) { is_true(motion, body, links, motions.size, input) }
    }
    and every link in links {
      match (motions[link.a], motions[link.b]) {
        (some(a), some(b)) => move_together(link, a, b)
        (none, none) => true
        else => false
      }
    }
}

spec fn are_forced(speeds: [Fraction?], links: [Link], start: Int) -> Bool {
  every body in 0..speeds.size {
    if speeds[body] is some(speed) { is_forced(links, speeds.size, start, body, speed) }
  }
}

spec fn are_demanded(speeds: [Fraction?], links: [Link], start: Int) -> Bool {
  every body in 0..speeds.size {
    if speeds[body] is some(speed) { is_demanded(links, start, body, speed) }
  }
}

// The conflicts that have been found so far go with the bodies that are locked.
spec fn explains_locks(draft: Draft, links: [Link]) -> Bool {
  every conflict in draft.conflicts {
    is_real(conflict, links)
      and conflict.start < draft.motions.size
      and draft.motions[conflict.start] is some(:locked)
  }
    and every body, motion in draft.motions {
      if motion is some(:locked) { is_explained(body, draft.conflicts, links) }
    }
}

proof fn starts_route(links: [Link], start: Int, speed: Fraction) {
  require speed.top() == 1, speed.bottom() == 1
  claim is_demanded(links, start, start, speed)

  prove leads_to(Route { bodies: [start], speeds: [speed] }, links, start, start, speed)
}

proof fn extends_route(
  links: [Link],
  start: Int,
  link: Link,
  from: Int,
  x: Fraction,
  to: Int,
  y: Fraction,
) {
  require links.has(link), is_hop(link, from, x, to, y), is_demanded(links, start, from, x)
  claim is_demanded(links, start, to, y)

  prove every route: Route {
    if leads_to(route, links, start, from, x) { is_demanded(links, start, to, y) }
  } by {
    longer = Route { bodies: route.bodies + [to], speeds: route.speeds + [y] }
    prove leads_to(longer, links, start, to, y)
  }
}

proof fn lock_spreads(links: [Link], motions: [Motion], start: Int, body: Int, speed: Fraction) {
  require joins_bodies(links, motions.size), is_demanded(links, start, body, speed)
  require every link in links { move_together(link, motions[link.a], motions[link.b]) }
  require 0 <= start < motions.size, motions[start] is :locked
  claim 0 <= body < motions.size and motions[body] is :locked

  prove every route: Route {
    if leads_to(route, links, start, body, speed) {
      0 <= body < motions.size and motions[body] is :locked
    }
  } by {
    locks_along(links, motions, route, speed, route.bodies.size - 1)
  }
}

proof fn locks_along(links: [Link], motions: [Motion], route: Route, speed: Fraction, at: Int) {
  require 0 <= at < route.bodies.size, joins_bodies(links, motions.size)
  require leads_to(route, links, route.bodies[0], route.bodies[route.bodies.size - 1], speed)
  require every link in links { move_together(link, motions[link.a], motions[link.b]) }
  require 0 <= route.bodies[0] < motions.size, motions[route.bodies[0]] is :locked
  claim 0 <= route.bodies[at] < motions.size and motions[route.bodies[at]] is :locked

  if at > 0 { locks_along(links, motions, route, speed, at - 1) }
}

proof fn passes_on(from: Int, to: Int, start: Int, own: Int, other: Int, x: Fraction, y: Fraction) {
  require other > 0, from * own + to * other == 0, is_multiple(from, x, start)
  require x.top() * own * y.bottom() + y.top() * other * x.bottom() == 0
  claim is_multiple(to, y, start)
}

proof fn forces_b(links: [Link], count: Int, start: Int, link: Link, a: Fraction, b: Fraction) {
  require links.has(link), link.b < count, rolls(link, a, b)
  require is_forced(links, count, start, link.a, a)
  claim is_forced(links, count, start, link.b, b)

  prove every spin: Spin {
    if is_possible(spin, links, count) { is_multiple(spin.speeds[link.b], b, spin.speeds[start]) }
  } by {
    speeds = spin.speeds
    passes_on(speeds[link.a], speeds[link.b], speeds[start], link.a_teeth, link.b_teeth, a, b)
  }
}

proof fn forces_a(links: [Link], count: Int, start: Int, link: Link, a: Fraction, b: Fraction) {
  require links.has(link), link.a < count, rolls(link, a, b)
  require is_forced(links, count, start, link.b, b)
  claim is_forced(links, count, start, link.a, a)

  prove every spin: Spin {
    if is_possible(spin, links, count) { is_multiple(spin.speeds[link.a], a, spin.speeds[start]) }
  } by {
    speeds = spin.speeds
    passes_on(speeds[link.b], speeds[link.a], speeds[start], link.b_teeth, link.a_teeth, b, a)
  }
}

proof fn only_zero_has_two_speeds(speed: Int, start: Int, x: Fraction, y: Fraction) {
  require is_multiple(speed, x, start), is_multiple(speed, y, start)
  require x.top() * y.bottom() != y.top() * x.bottom()
  claim start == 0
}
