// All that follows from a design, worked out once. The words for it are in wording.stet.
import ./assembly { Assembly, Running }
import ./collisions { Collision }
import ./design { Design, Role, Setting }
import ./fraction { Fraction }
import ./train { Link, Motion, Spin }

part proofs/study

pub type Study {
  pub readonly assembly: Assembly,
  pub readonly collisions: List<Collision>,
  pub readonly runs: List<Running>,
}
  claim collisions.find(@assembly) returns _ and @collisions == collisions.find(@assembly)

  // Each setting has a run of its own, in the same order.
  claim @runs.size == @assembly.design.settings.size
  claim every at, setting in @assembly.design.settings {
    @assembly.run(setting) returns _ and @runs[at] == @assembly.run(setting)
  }

pub fn Study.new(take design: Design) -> Study {
  claim result.design() == design

  assembly = Assembly(design)
  Study {
    collisions: collisions.find(assembly),
    runs: assembly.design.settings.map(setting => assembly.run(setting)),
    assembly,
  }
}

pub fn Study.design(self) -> read Design { @assembly.design }

pub type Ratio =
  | exact(Fraction)  // Turns of the input for each turn of the output.
  | neutral
  | locked
  | no_input
  | no_output

// The ratio is what these speeds of the input and the output make it, or else says why there's
// none.
pub spec fn is_ratio_of(ratio: Ratio, input: Motion?, output: Motion?) -> Bool {
  match (input, output) {
    (some(:locked), _) | (_, some(:locked)) => ratio is :locked
    (none, _) => ratio is :no_input
    (_, none) => ratio is :no_output
    (_, some(:idle(_))) => ratio is :neutral
    (_, some(:driven(speed))) =>
      ratio is :exact(turns) and turns.top() * speed.top() == turns.bottom() * speed.bottom()
  }
}

// How the shaft with this role turns when the assembly is solved afresh in this setting.
pub spec fn motion_of(role: Role, assembly: Assembly, setting: Setting) -> Motion? {
  at = try assembly.design.shafts.find_where(shaft => shaft.role == role)
  assembly.run(setting).shafts.get(at)
}

// However the real gearbox turns in this setting, its input makes `turns` for each of the output's.
pub spec fn is_forced_ratio(turns: Fraction, assembly: Assembly, links: [Link]) -> Bool {
  shafts = assembly.design.shafts
  every spin: Spin {
    if train.is_possible(spin, links, shafts.size + assembly.gears.size) {
      every input, a in shafts {
        every output, b in shafts {
          if a.role == :input and b.role == :output {
            train.is_multiple(spin.speeds[input], turns, spin.speeds[output])
          }
        }
      }
    }
  }
}

pub fn Study.ratio(self, setting: Size) -> Ratio {
  require setting < @design().settings.size
  spec chosen = @design().settings[setting]
  claim is_ratio_of(
    result,
    motion_of(:input, @assembly, chosen),
    motion_of(:output, @assembly, chosen),
  )
  claim if result is :exact(turns) {
    turns.top() != 0 and is_forced_ratio(turns, @assembly, @assembly.links(chosen))
  }

  motions = @runs[setting].shafts
  input = @design().find_role(:input) else {
    is_locked = @design().find_role(:output) is some(output) and motions[output] is :locked
    return if is_locked { :locked } else { :no_input }
  }

  if motions[input] is :locked { return :locked }
  output = @design().find_role(:output) else return :no_output
  match motions[output] {
    :driven(speed) => {
      turns = speed.inverse() else panic("a driven shaft turns")
      proof inverts_speed(@assembly, @assembly.links(chosen), input, output, speed, turns)
      :exact(turns)
    }
    :idle(_) => :neutral
    :locked => :locked
  }
}
