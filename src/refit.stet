// Gives gears the teeth of an offer, and the housing any room that they need. The search only
// proposes them: before they're taken, the whole design is worked out afresh and compared with what
// it was.
import ./assembly { Mounted }
import ./collisions { Collision, is_real }
import ./design { Design, Gear, has_grown }
import ./geometry { Growth, Teeth, should_mesh }
import ./study { Study }
import ./train { Motion }

pub fn with_teeth(study: Study, gears: [Size], teeth: [Teeth]) -> Design {
  claim has_grown(study.design(), Growth {}, result)

  var design = copy study.design()
  for at, gear in gears {
    mounted = study.assembly.gears[gear]
    design.size_gear(
      mounted.shaft,
      mounted.gear.plane,
      teeth[at],
      mounted.gear.tooth_size,
    ) catch _ {
      panic("the study's gears are in its design")
    }
  }

  design
}

// The gears are the same and in the same order, apart from the teeth of those that aren't kept.
pub spec fn differ_only_in_teeth(was: [Mounted], now: [Mounted]) -> Bool {
  now.size == was.size and every at, mounted in was {
    now[at].shaft == mounted.shaft
      and now[at].gear == Gear { ..mounted.gear, teeth: now[at].gear.teeth }
      and (not mounted.gear.is_kept or now[at].gear == mounted.gear)
  }
}

pub spec fn have_same_meshes(was: [Mounted], now: [Mounted]) -> Bool {
  now.size == was.size and every b in 0..was.size {
    every a in 0..b {
      should_mesh(now[a].wheel, now[b].wheel) == should_mesh(was[a].wheel, was[b].wheel)
    }
  }
}

pub spec fn has_no_new_lock(was: [Motion], now: [Motion]) -> Bool {
  now.size == was.size and every at, motion in now { motion is not :locked or was[at] is :locked }
}

pub spec fn has_same_ratio(was: Study, now: Study, setting: Size) -> Bool {
  :exact(before) = was.ratio(setting) else return true
  now.ratio(setting) is :exact(after)
    and after.top() * before.bottom() == before.top() * after.bottom()
}

fn changes_only_teeth(was: [Mounted], now: [Mounted]) -> Bool {
  claim result == differ_only_in_teeth(was, now)

  if now.size != was.size { return false }
  for at, mounted in was {
    teeth = if mounted.gear.is_kept { mounted.gear.teeth } else { now[at].gear.teeth }
    if now[at].shaft != mounted.shaft or now[at].gear != (Gear { ..mounted.gear, teeth }) {
      return false
    }
  }

  true
}

fn adds_no_lock(was: [Motion], now: [Motion]) -> Bool {
  claim result == has_no_new_lock(was, now)

  if now.size != was.size { return false }
  for at, motion in now {
    if motion is :locked and was[at] is not :locked { return false }
  }

  true
}

fn keeps_ratio(was: Study, now: Study, setting: Size) -> Bool {
  :exact(before) = was.ratio(setting) else return true
  now.ratio(setting) is :exact(after) and after.equals(before)
}

// Returns the design with these teeth and its walls moved, or none if that would do harm. `setting`
// is the one that the teeth are for.
pub fn checked(
  was: Study,
  setting: Size,
  gears: [Size],
  teeth: [Teeth],
  growth: Growth = Growth {},
) -> Study? {
  claim if result is some(now) { has_grown(was.design(), growth, now.design()) }

  // No wall moves inward: from every shaft, each of the four is at least as far off as it was.
  claim if result is some(now) {
    every at, shaft in was.design().shafts {
      (before, after) = (shaft.center, now.design().shafts[at].center)
      after.x >= before.x
        and after.y >= before.y
        and now.design().housing.width - after.x >= was.design().housing.width - before.x
        and now.design().housing.height - after.y >= was.design().housing.height - before.y
    }
  }

  claim if result is some(now) {
    differ_only_in_teeth(was.assembly.gears, now.assembly.gears)
      and have_same_meshes(was.assembly.gears, now.assembly.gears)
  }

  claim if result is some(now) {
    every collision: Collision {
      if is_real(collision, now.assembly) { is_real(collision, was.assembly) }
    }
  }

  claim if result is some(now) {
    now.design().settings == was.design().settings and every at, other in was.design().settings {
      has_no_new_lock(was.runs[at].shafts, now.runs[at].shafts)
        and has_no_new_lock(was.runs[at].gears, now.runs[at].gears)
        and (at == setting or other.wanted_ratio is none or has_same_ratio(was, now, at))
    }
  }

  var design = with_teeth(was, gears, teeth)
  design.grow_housing(growth) catch _ { return none }
  now = Study(design)
  known = Set.of(was.collisions)
  is_same_layout = changes_only_teeth(was.assembly.gears, now.assembly.gears)
    and now.assembly.meshes == was.assembly.meshes
    and now.design().settings == was.design().settings
  if not is_same_layout or not now.collisions.all(collision => known.has(collision)) { return none }

  for at, other in was.design().settings {
    (before, after) = (was.runs[at], now.runs[at])
    if not adds_no_lock(before.shafts, after.shafts) { return none }
    if not adds_no_lock(before.gears, after.gears) { return none }
    if at != setting and other.wanted_ratio is not none and not keeps_ratio(was, now, at) {
      return none
    }
  }

  now
}
