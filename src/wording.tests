import ./design { Design, Setting }
import ./geometry { Point }
import ./samples { add_shaft, gearbox }

fn collision_texts(design: Design) -> List<Text> {
  study = Study(design)
  study.collisions.map(collision => collision_text(study, collision))
}

test "rpm follows the input's speed" {
  var design = gearbox()
  design.input_rpm = 1450.5
  study = Study(design)
  expect study.runs[0].shafts.map(motion => rpm_text(study, motion))
    == ["1450.5", "-483.5", "-1160.4"]
}

test "a lock names the two speeds that are demanded" {
  var design = gearbox()
  design.toggle_engaged(1, 2, 0)
  study = Study(design)
  expect engaged_text(study, 0) == "B.1 B.2"
  expect study.runs[0].conflicts.map(conflict => conflict_text(study, conflict))
    == ["A loop turns shaft B both -1/3 and -31/41 for each turn of shaft A."]
}

test "a lock among loose gears names the gears" {
  var design = Design.new()
  add_shaft(edit design, 0, 0, [20])
  add_shaft(edit design, 40, 0, [20])
  add_shaft(edit design, 20, 34.641, [20])
  design.add_setting(Setting { name: "2nd" })
  for shaft in 0..3 { design.toggle_clutch(shaft, 1, 1) }
  study = Study(design)
  expect study.runs[0].conflicts.map(conflict => conflict_text(study, conflict))
    == ["A loop turns gear C.1 both -1 and 1 for each turn of gear A.1."]
}

test "a collision between gears says why they don't mesh" {
  var design = gearbox()
  design.size_gear(1, 1, 55, 2)
  design.size_gear(1, 2, 82, 1)
  expect collision_texts(design)
    == ["A.1 hits B.1: they mesh at 73 mm, not 72.", "A.2 hits B.2: their tooth sizes differ."]
}

test "the other collisions name their parts" {
  var design = Design.new()
  add_shaft(edit design, 5, 80, [5])
  design.add_shaft(Point { x: 14, y: 80 })
  expect collision_texts(design) == [
    "A.1 doesn't fit in the housing.",
    "A.1 is too small for its shaft.",
    "A.1 hits shaft B.",
    "Shaft A doesn't fit in the housing.",
    "Shaft A hits shaft B.",
  ]
}
