import ./design { Design }
import ./samples { add_shaft, example, layshaft_box, reducer, twin_pairs, want }
import ./wording { gear_name }

// Returns the names of each open set's gears.
fn open(design: Design, setting: Size = 0) -> List<Text> {
  study = Study(design)
  find_open(study, setting)
    .map(set => set.members.map(member => gear_name(study, member.gear)).sorted().join(" "))
}

test "a set is a pair, or a row with idlers" {
  expect open(example(), 2) == ["A.3 B.3"]
  expect open(example(), 3) == ["A.4 B.4 C.4"]
}

test "a shift keeps the sum of each mesh's teeth" {
  [set] = find_open(Study(example()), 3) else panic("Reverse has one open set")
  expect set.members.sorted_by(member => member.gear).map(member => member.teeth_at(2))
    == [18, 50, 18]
}

test "a set with a kept gear isn't open" {
  var design = reducer(7.3)
  expect open(design) == ["A.1 B.1", "B.2 C.2"]
  design.toggle_kept(each(0, 1), 1)
  expect open(design) == ["B.2 C.2"]
}

test "a set that another setting uses is open only if that one has no wanted ratio" {
  var design = layshaft_box()
  expect open(design) == ["B.2 C.2"]
  want(edit design, 1, none)
  expect open(design) == ["A.1 B.1", "B.2 C.2"]
}

test "a setting with no ratio uses nothing" {
  var design = layshaft_box()
  design.toggle_engaged(2, each(2, 3), 1)
  expect open(design, 1).is_empty()
  expect open(design) == ["A.1 B.1", "B.2 C.2"]
}

test "both of two ways side by side are used, but not a loop that hangs from one shaft" {
  var design = twin_pairs()
  add_shaft(edit design, 180, 80, [none, none, 30, 30])
  for plane in 3..=4 { design.add_gear(1, plane, 30, 2) }
  expect open(design) == ["A.1 B.1", "A.2 B.2"]
}

test "a way may cross a fixed gear as an idler, and later go through its shaft" {
  var design = Design.new()
  add_shaft(edit design, 0, 0, [20])
  add_shaft(edit design, 40, 0, [20, 20, 20])
  add_shaft(edit design, 80, 0, [20, 20])
  add_shaft(edit design, 40, 40, [none, none, 20])
  design.give_role(3, :output)
  expect open(design) == ["A.1 B.1 C.1", "B.2 C.2", "B.3 D.3"]
}
