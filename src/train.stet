// Works out how a train of gears turns. It knows nothing of places or clutches, and sees only
// numbered bodies that each turn as one piece, and the meshes between them.
import ./fraction { Fraction, Positive }

part proofs/train

// A gear on body `a` meshes with a gear on body `b`.
pub data Link { a: Size, a_teeth: Positive, b: Size, b_teeth: Positive }

pub type Motion =
  | driven(Fraction)  // Its turns for each turn of the input.
  | idle(Fraction)  // Nothing drives it. It would turn like this if its group were turned by hand.
  | locked

// A loop demands two speeds from the `b` end of a link, for each turn of the body `start`.
pub data Conflict { link: Link, start: Size, one: Fraction, other: Fraction }

// There's a motion for each body, and a conflict for each group of bodies that's locked.
pub data Solution { motions: List<Motion>, conflicts: List<Conflict> }

// A speed for each body. Whole numbers will do, since fractions can be given a common denominator.
pub spec data Spin { speeds: List<Int> }

pub spec fn joins_bodies(links: [Link], count: Int) -> Bool {
  every link in links { link.a < count and link.b < count }
}

// Real gears could turn like this: at each mesh, both pass teeth at one rate, in opposite senses.
pub spec fn is_possible(spin: Spin, links: [Link], count: Int) -> Bool {
  spin.speeds.size == count and every link in links {
    link.a < count
      and link.b < count
      and spin.speeds[link.a] * link.a_teeth + spin.speeds[link.b] * link.b_teeth == 0
  }
}

// The same law, for two fractions.
pub spec fn rolls(link: Link, a: Fraction, b: Fraction) -> Bool {
  a.top() * link.a_teeth * b.bottom() + b.top() * link.b_teeth * a.bottom() == 0
}

pub spec fn is_multiple(speed: Int, ratio: Fraction, of: Int) -> Bool {
  speed * ratio.bottom() == of * ratio.top()
}

pub spec fn move_together(link: Link, a: Motion, b: Motion) -> Bool {
  match (a, b) {
    (:driven(x), :driven(y)) | (:idle(x), :idle(y)) => rolls(link, x, y)
    (:locked, :locked) => true
    else => false
  }
}

// However the real train turns, `body` turns at `speed` for each turn of `start`.
pub spec fn is_forced(links: [Link], count: Int, start: Int, body: Int, speed: Fraction) -> Bool {
  0 <= start < count and 0 <= body < count and every spin: Spin {
    if is_possible(spin, links, count) { is_multiple(spin.speeds[body], speed, spin.speeds[start]) }
  }
}

// What's shown for a body is true of every way in which the real train could turn.
pub spec fn is_true(motion: Motion, body: Int, links: [Link], count: Int, input: Size?) -> Bool {
  match motion {
    :driven(speed) =>
      speed.top() != 0 and input is some(start) and is_forced(links, count, start, body, speed)
    :idle(speed) => speed.top() != 0
    :locked => 0 <= body < count and every spin: Spin {
      if is_possible(spin, links, count) { spin.speeds[body] == 0 }
    }
  }
}

pub spec fn is_input_motion(motion: Motion) -> Bool {
  motion is :locked or motion is :driven(speed) and speed.top() == 1 and speed.bottom() == 1
}

// A chain of meshes, with the speed that it gives each body along it.
pub spec data Route { bodies: List<Int>, speeds: List<Fraction> }

pub spec fn is_hop(link: Link, from: Int, x: Fraction, to: Int, y: Fraction) -> Bool {
  (link.a == from and link.b == to and rolls(link, x, y))
    or (link.b == from and link.a == to and rolls(link, y, x))
}

pub spec fn leads_to(route: Route, links: [Link], start: Int, body: Int, speed: Fraction) -> Bool {
  Route { bodies, speeds } = route
  bodies.size == speeds.size
    and bodies.size > 0
    and bodies[0] == start
    and speeds[0].top() == 1
    and speeds[0].bottom() == 1
    and bodies[bodies.size - 1] == body
    and speeds[speeds.size - 1] == speed
    and every at in 1..bodies.size {
      any link in links {
        is_hop(link, bodies[at - 1], speeds[at - 1], bodies[at], speeds[at])
      }
    }
}

// Some chain of meshes turns `body` at `speed` for each turn of `start`. `is_forced` can't say this
// of a train that's locked, since any speed is a multiple of standing still.
pub spec fn is_demanded(links: [Link], start: Int, body: Int, speed: Fraction) -> Bool {
  opaque
  any route: Route { leads_to(route, links, start, body, speed) }
}

// The two speeds differ, and the train really demands both.
pub spec fn is_real(conflict: Conflict, links: [Link]) -> Bool {
  Conflict { link, start, one, other } = conflict
  links.has(link)
    and is_demanded(links, start, link.b, one)
    and is_demanded(links, start, link.b, other)
    and one.top() * other.bottom() != other.top() * one.bottom()
}

// One of the conflicts is in a group that `body` is geared to.
pub spec fn is_explained(body: Int, conflicts: [Conflict], links: [Link]) -> Bool {
  any conflict in conflicts {
    any speed: Fraction { is_demanded(links, conflict.start, body, speed) }
  }
}

// Returns the speed of a gear that meshes with one of this speed.
fn across(speed: Fraction, own_teeth: Positive, other_teeth: Positive) -> Fraction {
  claim speed.top() * own_teeth * result.bottom() + result.top() * other_teeth * speed.bottom() == 0
  claim (result.top() == 0) == (speed.top() == 0)

  speed.scaled(-own_teeth, other_teeth)
}

// Returns the speed of each body that's geared to `start`, for one turn of that. Where a loop gives
// a body two speeds, it gets the first.
fn spread(links: [Link], count: Size, start: Size) -> List<Fraction?> {
  proved require start < count, joins_bodies(links, count)
  claim result.size == count
  claim result[start] is some(speed) and speed.top() == 1 and speed.bottom() == 1
  claim every found in result {
    if found is some(speed) { speed.top() != 0 }
  }

  claim every link in links { (result[link.a] is none) == (result[link.b] is none) }
  claim are_forced(result, links, start) and are_demanded(result, links, start)

  var speeds = List<Fraction?>.filled(count, none), has_grown = true
  one_turn = Fraction.whole(1)
  proof starts_route(links, start, one_turn)
  speeds[start] = one_turn
  while has_grown {
    invariant are_forced(speeds, links, start) and are_demanded(speeds, links, start)

    // A pass that adds nothing has found no link that leaves the group.
    invariant has_grown
      or every link in links { (speeds[link.a] is none) == (speeds[link.b] is none) }

    has_grown = false
    for at, link in links {
      invariant has_grown
        or every done in links[..at] { (speeds[done.a] is none) == (speeds[done.b] is none) }

      if speeds[link.a] is some(speed) and speeds[link.b] is none {
        next = across(speed, link.a_teeth, link.b_teeth)
        proof forces_b(links, count, start, link, speed, next)
        proof extends_route(links, start, link, link.a, speed, link.b, next)
        speeds[link.b] = next
        has_grown = true
      } else if speeds[link.b] is some(speed) and speeds[link.a] is none {
        next = across(speed, link.b_teeth, link.a_teeth)
        proof forces_a(links, count, start, link, next, speed)
        proof extends_route(links, start, link, link.b, speed, link.a, next)
        speeds[link.a] = next
        has_grown = true
      }
    }
  }

  speeds
}

fn find_conflict(links: [Link], speeds: [Fraction?], start: Size) -> Conflict? {
  proved require start < speeds.size, joins_bodies(links, speeds.size)
  proved require are_forced(speeds, links, start), are_demanded(speeds, links, start)
  claim if result is some(conflict) { conflict.start == start and is_real(conflict, links) }
  claim if result is none {
    every link in links {
      if speeds[link.a] is some(a) and speeds[link.b] is some(b) { rolls(link, a, b) }
    }
  }

  claim if result is not none {
    every spin: Spin {
      if is_possible(spin, links, speeds.size) { spin.speeds[start] == 0 }
    }
  }

  for link in links {
    if speeds[link.a] is some(speed) and speeds[link.b] is some(one) {
      other = across(speed, link.a_teeth, link.b_teeth)
      if one.equals(other) { continue }

      proof forces_b(links, speeds.size, start, link, speed, other)
      prove every spin: Spin {
        if is_possible(spin, links, speeds.size) { spin.speeds[start] == 0 }
      } by {
        // Two different multiples of a speed are equal only if it's zero.
        only_zero_has_two_speeds(spin.speeds[link.b], spin.speeds[start], one, other)
      }

      proof extends_route(links, start, link, link.a, speed, link.b, other)
      return Conflict { link, start, one, other }
    }
  }

  none
}

// A solution in which some bodies have no motion yet.
data Draft { motions: List<Motion?>, conflicts: List<Conflict> = [] }

fn motion_in_group(speed: Fraction, is_locked: Bool, is_driven: Bool) -> Motion {
  if is_locked { :locked } else if is_driven { :driven(speed) } else { :idle(speed) }
}

// Gives a motion to `start` and to all that's geared to it.
fn solve_group(edit draft: Draft, links: [Link], start: Size, input: Size?) {
  proved require start < draft.motions.size, are_sound(draft.motions, links, input)
  proved require draft.motions[start] is none, explains_locks(draft, links)
  claim draft.motions.size == (old draft.motions).size
  claim are_sound(draft.motions, links, input) and explains_locks(draft, links)
  claim every body, was in old draft.motions {
    if was is not none { draft.motions[body] == was }
  }

  claim if input == start {
    draft.motions[start] is some(motion) and is_input_motion(motion)
  }

  speeds = spread(links, draft.motions.size, start)
  conflict = find_conflict(links, speeds, start)
  is_locked = conflict is not none
  draft.motions = List.filled_by(speeds.size, body => {
    draft.motions[body]
      else speeds[body].map(speed => motion_in_group(speed, is_locked, input == start))
  })

  if conflict is some(found) { draft.conflicts.push(found) }
}

// Solves a train of `count` bodies, of which `input` is turned.
pub fn solve(links: [Link], count: Size, input: Size?) -> Solution {
  proved require joins_bodies(links, count), if input is some(start) { start < count }
  claim result.motions.size == count

  // The speeds that are shown obey every mesh, so nothing that's locked is shown as turning.
  claim every link in links {
    move_together(link, result.motions[link.a], result.motions[link.b])
  }

  // No other speeds would do, and nothing that could turn is shown as locked.
  claim every body, motion in result.motions { is_true(motion, body, links, count, input) }
  claim if input is some(start) { is_input_motion(result.motions[start]) }

  // No conflict is made up, and no lock goes without one.
  claim result.conflicts.is_empty() == every motion in result.motions { motion is not :locked }
  claim every conflict in result.conflicts {
    is_real(conflict, links)
      and conflict.start < count
      and result.motions[conflict.start] is :locked
      and result.motions[conflict.link.b] is :locked
  }

  claim every body, motion in result.motions {
    if motion is :locked { is_explained(body, result.conflicts, links) }
  }

  var draft = Draft { motions: List.filled(count, none) }
  if input is some(start) { solve_group(edit draft, links, start, input) }
  for start in 0..count {
    invariant draft.motions.size == count and are_sound(draft.motions, links, input)
    invariant explains_locks(draft, links)
    invariant if input is some(body) {
      draft.motions[body] is some(motion) and is_input_motion(motion)
    }

    if draft.motions[start] is none { solve_group(edit draft, links, start, input) }
  }

  motions = draft.motions.map(motion => motion else panic("each body is in a group"))
  prove every conflict in draft.conflicts { motions[conflict.link.b] is :locked } by {
    lock_spreads(links, motions, conflict.start, conflict.link.b, conflict.one)
  }

  Solution { motions, conflicts: draft.conflicts }
}
