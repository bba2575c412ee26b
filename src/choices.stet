// The teeth that one open set could have, whatever the other open sets are given.
import ./assembly { Assembly, Mesh }
import ./collisions
import ./geometry { Teeth, Wheel }
import ./sets { GearSet }

pub data Rules { fewest_teeth: Teeth = 17, is_hunting: Bool = false }

// How some gears fit, from best to worst. They're blocked by any collision that no wall can mend.
pub type Fit = clear | hits_walls | blocked

pub fn Fit.or_worse(self, other: Fit) -> Fit {
  if Int(other) > Int(self) { other } else { self }
}

pub data Choice {
  // These are in the order of the set's members.
  teeth: List<Teeth>,
  // The teeth added and removed in all.
  change: Int,
  fit: Fit,
}

// Returns the first and the last shift that leave each gear from the fewest teeth to the most.
fn shifts(set: GearSet, rules: Rules) -> (Int, Int) {
  claim every shift: Int {
    (result.0 <= shift <= result.1) == every member in set.members {
      rules.fewest_teeth <= member.teeth + (if member.gains { shift } else { -shift }) <= 10_000
    }
  }

  (fewest, most) = (rules.fewest_teeth, geometry.most_teeth)
  lows = set.members.map(it => if it.gains { fewest - it.teeth } else { it.teeth - most })
  highs = set.members.map(it => if it.gains { most - it.teeth } else { it.teeth - fewest })
  (some(first), some(last)) = (lows.max(), highs.min()) else panic("a set has gears")
  (first, last)
}

// Counts the tooth counts that keep the set's meshes, even those that another rule will refuse.
pub fn count(set: GearSet, rules: Rules) -> Size {
  (first, last) = shifts(set, rules)
  max(last - first + 1, 0)
}

// Two gears on one plane that aren't in mesh, and have to stay apart.
pub data Neighbors { own: Size, other: Size }

pub fn neighbors_of(set: GearSet, assembly: Assembly) -> List<Neighbors> {
  var found = List<Neighbors>()
  for member in set.members {
    wheel = assembly.gears[member.gear].wheel
    for other, mounted in assembly.gears {
      if other == member.gear or mounted.wheel.plane != wheel.plane { continue }
      if not wheel.meshes_with(mounted.wheel) { found.push(Neighbors { own: member.gear, other }) }
    }
  }

  found
}

// Returns how the gears fit among their neighbors, or none if two of them would mesh. That rules
// the teeth out even as the last offer, since an offer adds no mesh.
pub fn fit_among(neighbors: [Neighbors], wheels: [Wheel]) -> Fit? {
  var fit: Fit = :clear
  for pair in neighbors {
    (own, other) = (wheels[pair.own], wheels[pair.other])
    if own.meshes_with(other) { return none }
    if collisions.gears_collide(own, other) { fit = :blocked }
  }

  fit
}

pub fn put_teeth(edit wheels: [Wheel], set: GearSet, teeth: [Teeth]) {
  for at, member in set.members { wheels[member.gear].teeth = teeth[at] }
}

fn hunts(mesh: Mesh, wheels: [Wheel]) -> Bool {
  wheels[mesh.a].teeth.gcd(wheels[mesh.b].teeth) == 1
}

// Returns how the set's wheels fit among their neighbors, the shafts and the walls, or none if
// they'd add a mesh.
fn fit_of(set: GearSet, neighbors: [Neighbors], wheels: [Wheel], assembly: Assembly) -> Fit? {
  if (try fit_among(neighbors, wheels)) is :blocked { return :blocked }

  design = assembly.design
  clears_shafts = set.members.all(member => {
    collisions.clears_shafts(wheels[member.gear], assembly.gears[member.gear].shaft, design)
  })

  if not clears_shafts { return :blocked }
  is_inside = set.members.all(member => design.housing.holds(wheels[member.gear].tips()))
  if is_inside { :clear } else { :hits_walls }
}

// Returns the choices that break no rule, or only collide. `neighbors` has to leave out the gears
// of other open sets.
pub fn list(
  set: GearSet,
  rules: Rules,
  neighbors: [Neighbors],
  assembly: Assembly,
) -> List<Choice> {
  var wheels = assembly.wheels(), found = List<Choice>()
  (first, last) = shifts(set, rules)
  for shift in first..=last {
    teeth = set.members.map(member => Teeth(member.teeth_at(shift)))
    put_teeth(edit wheels, set, teeth)
    if rules.is_hunting and not set.meshes.all(mesh => hunts(mesh, wheels)) { continue }
    fit = fit_of(set, neighbors, wheels, assembly) else continue
    found.push(Choice { teeth, change: shift.abs() * teeth.size, fit })
  }

  found
}
