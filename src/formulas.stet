// How a ratio and the loops of a train depend on the teeth of the open sets. Other teeth only scale
// them by a constant, so a search can try teeth without solving the train again.
import ./assembly { Assembly, Mesh }
import ./design { Setting }
import ./fraction { Fraction, Positive }
import ./geometry { Wheel }
import ./sets { GearSet }
import ./study { Study }

// The product of the teeth of the gears `above`, over that of the gears `below`.
pub data Formula { above: List<Size>, below: List<Size> }

pub fn Formula.value(self, wheels: [Wheel]) -> Fraction {
  Fraction.of_products(
    @above.map(gear => Positive(wheels[gear].teeth)),
    @below.map(gear => Positive(wheels[gear].teeth)),
  )
}

pub fn Formula.only(self, is_wanted: fn(Size) -> Bool) -> Formula {
  Formula { above: @above.filter(is_wanted), below: @below.filter(is_wanted) }
}

// A formula that's being built, as the power of each gear's teeth.
type Powers { of_gear: Map<Size, Int> = Map() }

fn Powers.raise(edit self, gear: Size, by: Int) {
  power = (@of_gear.get(gear) else 0) + by
  if power == 0 { _ = @of_gear.swap_remove(gear) } else { @of_gear[gear] = power }
}

fn Powers.over(self, other: Powers) -> Formula {
  var quotient = copy self, formula = Formula { above: [], below: [] }
  for gear, power in other.of_gear { quotient.raise(gear, -power) }
  for gear in quotient.of_gear.keys().sorted() {
    power = quotient.of_gear[gear]
    edit side = if power > 0 { formula.above } else { formula.below }
    side.grow_by(power.abs(), gear)
  }

  formula
}

// Maps each gear of the sets to the first one that has the same teeth at every shift. Formulas name
// only those, so that a loop which no shift could lock cancels out.
fn twins_in(sets: [GearSet]) -> Map<Size, Size> {
  var twins = Map<Size, Size>()
  for set in sets {
    var firsts = Map<(Int, Bool), Size>()
    for member in set.members {
      twins[member.gear] = firsts.get_or_insert((member.teeth, member.gains), member.gear)
    }
  }

  twins
}

// Returns the speed that the gear `from`, turning at `speed`, gives to the gear `to`.
fn across(take speed: Powers, from: Size, to: Size, twins: Map<Size, Size>) -> Powers {
  if twins.get(from) is some(gear) { speed.raise(gear, 1) }
  if twins.get(to) is some(gear) { speed.raise(gear, -1) }
  speed
}

// Returns the speed of each body that has a mesh, for one turn of the first in its group.
fn speeds_in(assembly: Assembly, setting: Setting, twins: Map<Size, Size>) -> Map<Size, Powers> {
  var exits = Map<Size, List<Mesh>>()
  for mesh in assembly.meshes {
    exits.get_or_insert(assembly.body_of(mesh.a, setting), []).push(mesh)
    exits.get_or_insert(assembly.body_of(mesh.b, setting), []).push(Mesh { a: mesh.b, b: mesh.a })
  }

  var speeds = Map<Size, Powers>()
  for first, _ in exits {
    if speeds.has(first) { continue }
    speeds[first] = Powers {}
    var due: List<Size> = [first]
    while due.pop() is some(body) {
      for mesh in exits[body] {
        next = assembly.body_of(mesh.b, setting)
        if speeds.has(next) { continue }
        speeds[next] = across(speeds[body], mesh.a, mesh.b, twins)
        due.push(next)
      }
    }
  }

  speeds
}

// The setting has to have a ratio. While nothing locks, that's this formula times a constant.
pub fn of_ratio(study: Study, setting: Size, sets: [GearSet]) -> Formula {
  design = study.design()
  speeds = speeds_in(study.assembly, design.settings[setting], twins_in(sets))
  (some(input), some(output)) = (design.find_role(:input), design.find_role(:output))
    else panic("a setting with a ratio has an input and an output")
  speeds[input].over(speeds[output])
}

// Shifting the sets locks no more parts, in any setting, exactly when each of these formulas keeps
// its present value.
pub fn of_loops(study: Study, sets: [GearSet]) -> List<Formula> {
  (assembly, twins) = (study.assembly, twins_in(sets))
  var loops = Set<Formula>()
  for at, setting in study.design().settings {
    speeds = speeds_in(assembly, setting, twins)
    for mesh in assembly.meshes {
      if study.runs[at].gears[mesh.a] is :locked { continue }
      demanded = across(speeds[assembly.body_of(mesh.a, setting)], mesh.a, mesh.b, twins)
      formula = demanded.over(speeds[assembly.body_of(mesh.b, setting)])
      if not formula.above.is_empty() { loops.add(formula) }
    }
  }

  loops.keys()
}
