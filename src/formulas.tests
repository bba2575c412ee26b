import ./design { Design }
import ./samples { add_shaft, example, reducer, twin_pairs, want }
import ./wording { gear_name }

fn Formula.text(self, study: Study) -> Text {
  above = @above.map(gear => gear_name(study, gear)).join(" ")
  "{above} / {@below.map(gear => gear_name(study, gear)).join(" ")}"
}

fn ratio(design: Design, setting: Size) -> Text {
  study = Study(design)
  of_ratio(study, setting, sets.find_open(study, setting)).text(study)
}

fn loops(design: Design) -> List<Text> {
  study = Study(design)
  of_loops(study, sets.find_open(study, 0)).map(formula => formula.text(study))
}

test "a ratio is the driven teeth over the driving, without idlers or gears that can't change" {
  var design = reducer(7.3)
  expect ratio(design, 0) == "B.1 C.2 / A.1 B.2"
  expect ratio(example(), 3) == "B.4 / A.4"
  design.toggle_kept(0, 1)
  expect ratio(design, 0) == "C.2 / B.2"
}

test "a formula's value is that of the teeth that it's given" {
  study = Study(reducer(7.3))
  wheels = study.assembly.wheels()
  expect of_ratio(study, 0, sets.find_open(study, 0)).value(wheels).text() == "4200/400"
}

test "pairs side by side make a loop, and a plain train has none" {
  expect loops(twin_pairs()) == ["A.2 B.1 / A.1 B.2"]
  expect loops(reducer(7.3)).is_empty()
}

test "a loop in another setting counts, unless it's locked already" {
  var design = twin_pairs()
  design.add_setting(Setting { name: "2nd" })
  design.toggle_clutch(1, 2, 1)
  expect loops(design) == ["B.1 / A.1"]
  design.size_gear(0, 2, 21, 2)
  design.size_gear(1, 2, 39, 2)
  expect loops(design).is_empty()
}

test "a loop that no shift could lock is left out" {
  var design = Design.new()
  for x in [geometry.Coordinate(40), 80, 120] { add_shaft(edit design, x, 80, [20, 20]) }
  design.give_role(2, :output)
  for plane in 1..=2 {
    design.toggle_clutch(1, plane, 0)
    design.toggle_engaged(1, plane, 0)
  }

  want(edit design, 0, 1)
  expect sets.find_open(Study(design), 0).size == 2 and loops(design).is_empty()
}
