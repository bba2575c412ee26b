import ./design { Design }
import ./samples { add_shaft, example, twin_pairs, want }
import ./study { Study }

fn first_open(design: Design, setting: Size) -> GearSet {
  sets.find_open(Study(design), setting)[0]
}

// Returns the teeth of the set's first gear in the choices that are clear, and in those that
// collide.
fn sorted_out(design: Design, setting: Size, rules: Rules) -> (List<Teeth>, List<Teeth>) {
  (set, assembly) = (first_open(design, setting), Assembly(design))
  found = list(set, rules, neighbors_of(set, assembly), assembly)
  (
    found.filter(choice => choice.fit is :clear).map(choice => choice.teeth[0]),
    found.filter(choice => choice.fit is not :clear).map(choice => choice.teeth[0]),
  )
}

test "a set's choices go from the fewest teeth to 10,000" {
  pair = first_open(twin_pairs(), 0)
  expect [Teeth(3), 17, 30, 31, 10_000].map(fewest_teeth => count(pair, Rules { fewest_teeth }))
    == [55, 27, 1, 0, 0]

  var design = Design.new()
  add_shaft(edit design, 0, 0, [9_999])
  add_shaft(edit design, 19_990, 0, [9_991])
  design.give_role(1, :output)
  expect count(first_open(design, 0), Rules {}) == 11
}

test "teeth that would add a mesh are left out, and those that collide are marked" {
  expect sorted_out(example(), 3, Rules { fewest_teeth: 12 })
    == ([12, 13, 14, 15, 16, 17, 18], [19, 21, 22, 23, 24])
}

test "hunting teeth have no common factor" {
  expect sorted_out(twin_pairs(), 0, Rules { is_hunting: true })
    == ([17, 19, 23, 29, 31, 37, 41, 43], [])
}

test "a gear collides with a wall, its own shaft or another" {
  var design = twin_pairs()
  rules = Rules { fewest_teeth: 20 }
  match each(0..3) {
    0 => design.housing.height = 121
    1 => design.size_shaft(0, 36)
    else => add_shaft(edit design, 167, 80, [])
  }

  expect sorted_out(design, 0, rules).1.first() == 20 and sorted_out(design, 0, rules).0[0] == 21
}
