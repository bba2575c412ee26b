import ./design { Setting }
import ./geometry { Point }
import ./samples { add_shaft, gearbox }

fn ratios(design: Design) -> List<Text> {
  study = Study(design)
  List.filled_by(design.settings.size, setting => study.ratio(setting).text())
}

fn collision_texts(design: Design) -> List<Text> {
  study = Study(design)
  study.collisions.map(collision => study.collision_text(collision))
}

test "a ratio is the input's turns for each of the output's" {
  var design = gearbox()
  expect ratios(design) == ["-3:1", "-41:31", "3:1", "neutral"]
  design.toggle_engaged(1, 1, 1)
  expect ratios(design) == ["-3:1", "LOCKED", "3:1", "neutral"]
}

test "there's no ratio without an input and an output" {
  var design = Design.new()
  expect ratios(design) == ["no input"]
  add_shaft(edit design, 60, 80, [20])
  expect ratios(design) == ["no output"]
}

test "a setting is locked if its input or its output is, even without the other" {
  var design = gearbox()
  design.toggle_engaged(1, 2, 0)
  design.give_role(0, :output)
  expect ratios(design) == ["LOCKED", "no input", "no input", "no input"]
  design.give_role(0, :input)
  expect ratios(design) == ["LOCKED", "no output", "no output", "no output"]
}

test "a ratio is compared with the one that's wanted, whichever way it turns" {
  var design = gearbox()
  design.replace_setting(0, Setting { name: "1st", wanted_ratio: 3 })
  design.replace_setting(1, Setting { name: "2nd", wanted_ratio: 1.3 })
  design.replace_setting(2, Setting { name: "Reverse", wanted_ratio: 3.2 })
  design.replace_setting(3, Setting { name: "Neutral", wanted_ratio: 1 })
  study = Study(design)
  expect List.filled_by(4, setting => study.miss_text(setting) else "none")
    == ["exact", "≈1.737% high", "6.25% low", "none"]
}

test "rpm follows the input's speed" {
  var design = gearbox()
  design.input_rpm = 1450.5
  study = Study(design)
  expect study.runs[0].shafts.map(motion => study.rpm_text(motion))
    == ["1450.5", "-483.5", "-1160.4"]
}

test "a lock names the two speeds that are demanded" {
  var design = gearbox()
  design.toggle_engaged(1, 2, 0)
  study = Study(design)
  expect study.engaged_text(0) == "B.1 B.2"
  expect study.runs[0].conflicts.map(conflict => study.conflict_text(conflict))
    == ["A loop turns shaft B both -1/3 and -31/41 for each turn of shaft A."]
}

test "a lock among loose gears names the gears" {
  var design = Design.new()
  add_shaft(edit design, 0, 0, [20])
  add_shaft(edit design, 40, 0, [20])
  add_shaft(edit design, 20, 34.641, [20])
  design.add_setting(Setting { name: "2nd" })
  for shaft in 0..3 { design.toggle_clutch(shaft, 1, 1) }
  study = Study(design)
  expect study.runs[0].conflicts.map(conflict => study.conflict_text(conflict))
    == ["A loop turns gear C.1 both -1 and 1 for each turn of gear A.1."]
}

test "a collision between gears says why they don't mesh" {
  var design = gearbox()
  design.size_gear(1, 1, 55, 2)
  design.size_gear(1, 2, 82, 1)
  expect collision_texts(design)
    == ["A.1 hits B.1: they mesh at 73 mm, not 72.", "A.2 hits B.2: their tooth sizes differ."]
}

test "the other collisions name their parts" {
  var design = Design.new()
  add_shaft(edit design, 5, 80, [5])
  design.add_shaft(Point { x: 14, y: 80 })
  expect collision_texts(design) == [
    "A.1 doesn't fit in the housing.",
    "A.1 is too small for its shaft.",
    "A.1 hits shaft B.",
    "Shaft A doesn't fit in the housing.",
    "Shaft A hits shaft B.",
  ]
}
