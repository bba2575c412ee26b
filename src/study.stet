// All that follows from a design, worked out once, and the words for it.
import ./assembly { Assembly, Running }
import ./collisions { Collision }
import ./design { Amount, Design, Role, Setting }
import ./fraction { Fraction }
import ./geometry { decimal_text }
import ./train { Conflict, Link, Motion, Spin }

part proofs/study

pub type Study {
  pub readonly assembly: Assembly,
  pub readonly collisions: List<Collision>,
  pub readonly runs: List<Running>,
}
  claim collisions.find(@assembly) returns _ and @collisions == collisions.find(@assembly)

  // Each setting has a run of its own, in the same order.
  claim @runs.size == @assembly.design.settings.size
  claim every at, setting in @assembly.design.settings {
    @assembly.run(setting) returns _ and @runs[at] == @assembly.run(setting)
  }

pub fn Study.new(take design: Design) -> Study {
  claim result.design() == design

  assembly = Assembly(design)
  Study {
    collisions: collisions.find(assembly),
    runs: assembly.design.settings.map(setting => assembly.run(setting)),
    assembly,
  }
}

pub fn Study.design(self) -> read Design { @assembly.design }

pub type Ratio =
  | exact(Fraction)  // Turns of the input for each turn of the output.
  | neutral
  | locked
  | no_input
  | no_output

// The ratio is what these speeds of the input and the output make it, or else says why there's
// none.
pub spec fn is_ratio_of(ratio: Ratio, input: Motion?, output: Motion?) -> Bool {
  match (input, output) {
    (some(:locked), _) | (_, some(:locked)) => ratio is :locked
    (none, _) => ratio is :no_input
    (_, none) => ratio is :no_output
    (_, some(:idle(_))) => ratio is :neutral
    (_, some(:driven(speed))) =>
      ratio is :exact(turns) and turns.top() * speed.top() == turns.bottom() * speed.bottom()
  }
}

// How the shaft with this role turns when the assembly is solved afresh in this setting.
pub spec fn motion_of(role: Role, assembly: Assembly, setting: Setting) -> Motion? {
  at = try assembly.design.shafts.find_where(shaft => shaft.role == role)
  assembly.run(setting).shafts.get(at)
}

// However the real gearbox turns in this setting, its input makes `turns` for each of the output's.
pub spec fn is_forced_ratio(turns: Fraction, assembly: Assembly, links: [Link]) -> Bool {
  shafts = assembly.design.shafts
  every spin: Spin {
    if train.is_possible(spin, links, shafts.size + assembly.gears.size) {
      every input, a in shafts {
        every output, b in shafts {
          if a.role == :input and b.role == :output {
            train.is_multiple(spin.speeds[input], turns, spin.speeds[output])
          }
        }
      }
    }
  }
}

pub fn Study.ratio(self, setting: Size) -> Ratio {
  require setting < @design().settings.size
  spec chosen = @design().settings[setting]
  claim is_ratio_of(
    result,
    motion_of(:input, @assembly, chosen),
    motion_of(:output, @assembly, chosen),
  )
  claim if result is :exact(turns) {
    turns.top() != 0 and is_forced_ratio(turns, @assembly, @assembly.links(chosen))
  }

  motions = @runs[setting].shafts
  input = @design().find_role(:input) else {
    is_locked = @design().find_role(:output) is some(output) and motions[output] is :locked
    return if is_locked { :locked } else { :no_input }
  }

  if motions[input] is :locked { return :locked }
  output = @design().find_role(:output) else return :no_output
  match motions[output] {
    :driven(speed) => {
      turns = speed.inverse() else panic("a driven shaft turns")
      proof inverts_speed(@assembly, @assembly.links(chosen), input, output, speed, turns)
      :exact(turns)
    }
    :idle(_) => :neutral
    :locked => :locked
  }
}

pub fn Ratio.text(self) -> Text {
  match self {
    :exact(ratio) => "{ratio.numerator.decimal()}:{ratio.denominator.decimal()}"
    :neutral => "neutral"
    :locked => "LOCKED"
    :no_input => "no input"
    :no_output => "no output"
  }
}

// Returns how far the ratio's size is from the one that's wanted, as in "2.5% high".
pub fn off_by_text(ratio: Fraction, wanted: Amount) -> Text {
  percent = ratio.abs().scaled(100_000, wanted.units).plus(-100)
  if percent.numerator.is_zero() { return "exact" }
  "{percent.abs().decimal_text()}% {if percent.is_negative() { "low" } else { "high" }}"
}

pub fn Study.miss_text(self, setting: Size) -> Text? {
  wanted = try @design().settings[setting].wanted_ratio
  :exact(ratio) = @ratio(setting) else return none
  off_by_text(ratio, wanted)
}

pub fn speed_text(motion: Motion) -> Text {
  match motion {
    :driven(speed) => speed.text()
    :idle(_) => "idle"
    :locked => "LOCKED"
  }
}

pub fn Study.rpm_text(self, motion: Motion) -> Text {
  :driven(speed) = motion else return ""
  speed.scaled(@design().input_rpm.units, 1000).decimal_text()
}

// A gear is named for its shaft and its plane, as in "B.2".
pub fn Study.gear_name(self, gear: Size) -> Text {
  mounted = @assembly.gears[gear]
  "{@shaft_name(mounted.shaft)}.{mounted.gear.plane}"
}

pub fn Study.engaged_text(self, setting: Size) -> Text {
  var names = List<Text>()
  for at, mounted in @assembly.gears {
    if mounted.gear.clutch is not none and mounted.gear.is_held(@design().settings[setting]) {
      names.push(@gear_name(at))
    }
  }

  names.join(" ")
}

fn Study.shaft_name(self, shaft: Size) -> Str { @design().shafts[shaft].name }

fn Study.body_name(self, body: Size) -> Text {
  match @assembly.part_of(body) {
    :shaft(shaft) => "shaft {@shaft_name(shaft)}"
    :gear(gear) => "gear {@gear_name(gear)}"
  }
}

pub fn Study.conflict_text(self, conflict: Conflict) -> Text {
  "A loop turns {@body_name(conflict.link.b)} both {conflict.one.text()} and "
    + "{conflict.other.text()} for each turn of {@body_name(conflict.start)}."
}

fn Study.why_not_in_mesh(self, first: Size, second: Size) -> Text {
  (a, b) = (@assembly.gears[first].wheel, @assembly.gears[second].wheel)
  if not a.matches(b) { return "their tooth sizes differ" }
  "they mesh at {decimal_text(a.mesh_distance(b))} mm, not {decimal_text(a.center.distance_to(b.center))}"
}

pub fn Study.collision_text(self, collision: Collision) -> Text {
  match collision {
    :gears(a, b) => "{@gear_name(a)} hits {@gear_name(b)}: {@why_not_in_mesh(a, b)}."
    :gear_and_shaft(gear, shaft) => "{@gear_name(gear)} hits shaft {@shaft_name(shaft)}."
    :shafts(a, b) => "Shaft {@shaft_name(a)} hits shaft {@shaft_name(b)}."
    :gear_and_wall(gear) => "{@gear_name(gear)} doesn't fit in the housing."
    :shaft_and_wall(shaft) => "Shaft {@shaft_name(shaft)} doesn't fit in the housing."
    :bore(gear) => "{@gear_name(gear)} is too small for its shaft."
  }
}
