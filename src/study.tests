import ./samples { add_shaft, gearbox }
import ./wording { ratio_text }

fn ratios(design: Design) -> List<Text> {
  study = Study(design)
  List.filled_by(design.settings.size, setting => ratio_text(study.ratio(setting)))
}

test "a ratio is the input's turns for each of the output's" {
  var design = gearbox()
  expect ratios(design) == ["-3:1", "-41:31", "3:1", "neutral"]
  design.toggle_engaged(1, 1, 1)
  expect ratios(design) == ["-3:1", "LOCKED", "3:1", "neutral"]
}

test "there's no ratio without an input and an output" {
  var design = Design.new()
  expect ratios(design) == ["no input"]
  add_shaft(edit design, 60, 80, [20])
  expect ratios(design) == ["no output"]
}

test "a setting is locked if its input or its output is, even without the other" {
  var design = gearbox()
  design.toggle_engaged(1, 2, 0)
  design.give_role(0, :output)
  expect ratios(design) == ["LOCKED", "no input", "no input", "no input"]
  design.give_role(0, :input)
  expect ratios(design) == ["LOCKED", "no output", "no output", "no output"]
}
