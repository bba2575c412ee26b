// Designs that several modules' tests use.
import ./design { Design, Setting }
import ./geometry { Coordinate, Point, Teeth }

// Adds a shaft that has a gear of module 2 on each plane from 1 up, apart from those given as none.
pub fn add_shaft(edit design: Design, x: Coordinate, y: Coordinate, teeth: [Teeth?]) {
  design.add_shaft(Point { x, y })
  for index, count in teeth {
    if count is some(found) { design.add_gear(design.shafts.size - 1, index + 1, found, 2) }
  }
}

// Two speeds and reverse. A is the input, B is the output and has the clutches, and C is the idler.
pub fn gearbox() -> Design {
  var design = Design.new()
  add_shaft(edit design, 60, 80, [18, 31, 16])
  add_shaft(edit design, 132, 80, [54, 41, 48])
  add_shaft(edit design, 72.889, 113.614, [none, none, 20])
  design.give_role(1, :output)
  design.toggle_stub(2)
  for name in ["2nd", "Reverse", "Neutral"] { design.add_setting(Setting { name }) }
  for setting in 0..3 { design.toggle_clutch(1, setting + 1, setting) }
  design
}
