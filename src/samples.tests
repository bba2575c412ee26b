// Designs that several modules' tests use.
import ./design { Amount, Design, Setting }
import ./geometry { Coordinate, Housing, Point, Teeth }

// Adds a shaft that has a gear of module 2 on each plane from 1 up, apart from those given as none.
pub fn add_shaft(edit design: Design, x: Coordinate, y: Coordinate, teeth: [Teeth?]) {
  design.add_shaft(Point { x, y })
  for index, count in teeth {
    if count is some(found) { design.add_gear(design.shafts.size - 1, index + 1, found, 2) }
  }
}

// Two speeds and reverse. A is the input, B is the output and has the clutches, and C is the idler.
pub fn gearbox() -> Design {
  var design = Design.new()
  add_shaft(edit design, 60, 80, [18, 31, 16])
  add_shaft(edit design, 132, 80, [54, 41, 48])
  add_shaft(edit design, 72.889, 113.614, [none, none, 20])
  design.give_role(1, :output)
  design.toggle_stub(2)
  for name in ["2nd", "Reverse", "Neutral"] { design.add_setting(Setting { name }) }
  for setting in 0..3 { design.toggle_clutch(1, setting + 1, setting) }
  design
}

pub fn want(edit design: Design, setting: Size, ratio: Amount?) {
  name = design.settings[setting].name
  design.replace_setting(setting, Setting { name, wanted_ratio: ratio })
}

const three_speed: [u8] = embed "../examples/three-speed.json"

// Its settings are 1st, 2nd, 3rd, Reverse and Neutral, and all but the last have a wanted ratio.
// Its file is older than the mark for a kept gear, and a test relies on that.
pub fn example() -> Design { Design.from_json(three_speed) }

// Two stages, from A through B to C.
pub fn reducer(wanted: Amount) -> Design {
  var design = Design.new()
  design.housing = Housing { width: 310, height: 160 }
  add_shaft(edit design, 60, 80, [20])
  add_shaft(edit design, 140, 80, [60, 20])
  add_shaft(edit design, 230, 80, [none, 70])
  design.give_role(2, :output)
  want(edit design, 0, wanted)
  design
}

// The input A at x, y, and the output B 60 mm to its right, each with 30 teeth.
pub fn pair(housing: Housing, x: Coordinate, y: Coordinate, wanted: Amount) -> Design {
  var design = Design.new()
  design.housing = housing
  add_shaft(edit design, x, y, [30])
  add_shaft(edit design, x + 60, y, [30])
  design.give_role(1, :output)
  want(edit design, 0, wanted)
  design
}

// The input A drives B, which drives the output C by one pair in 1st and by another in 2nd.
pub fn layshaft_box() -> Design {
  var design = Design.new()
  add_shaft(edit design, 80, 80, [24])
  add_shaft(edit design, 152, 80, [48, 24, 30])
  add_shaft(edit design, 80, 80, [none, 48, 42])
  design.give_role(2, :output)
  for shaft in [0, 2] { design.toggle_stub(shaft) }
  want(edit design, 0, 3.7)
  design.add_setting(Setting { name: "2nd", wanted_ratio: 2.2 })
  for setting in 0..2 { design.toggle_clutch(2, setting + 2, setting) }
  design
}

// Two fixed pairs side by side, which lock unless they have the same ratio.
pub fn twin_pairs() -> Design {
  var design = Design.new()
  add_shaft(edit design, 60, 80, [20, 20])
  add_shaft(edit design, 120, 80, [40, 40])
  design.give_role(1, :output)
  want(edit design, 0, 1.5)
  design
}

// Three stages of 33 teeth driving 100. With at least 17 teeth, each has 100 choices.
pub fn three_stages() -> Design {
  var design = Design.new()
  design.housing = Housing { width: 600, height: 300 }
  add_shaft(edit design, 50, 150, [33])
  add_shaft(edit design, 183, 150, [100, 33])
  add_shaft(edit design, 316, 150, [none, 100, 33])
  add_shaft(edit design, 449, 150, [none, none, 100])
  design.give_role(3, :output)
  want(edit design, 0, 31.416)
  design
}
