import ./design { Design }
import ./samples { add_shaft, reducer }
import ./wording { collision_text }

// The reducer's gears are A.1, B.1, B.2 and C.2, in that order.
fn narrow_reducer() -> Design {
  var design = reducer(10.5)
  design.housing = Housing { width: 290, height: 140 }
  design
}

test "the walls move for the given gears, and for no other part" {
  var design = narrow_reducer()
  add_shaft(edit design, -50, 300, [20])
  expect find(Study(design), [0, 1])
    == :found(Growth { top: 2 }, Housing { width: 290, height: 142 })
  expect find(Study(design), [2, 3])
    == :found(Growth { right: 12, top: 12 }, Housing { width: 302, height: 152 })
}

test "no housing gives room to a gear that hits a gear or a shaft, or is too small for its own" {
  var design = narrow_reducer()
  collision = each("C.2 hits shaft D.", "C.2 hits D.2: ", "C.2 is too small for its shaft.")
  match collision {
    "C.2 hits shaft D." => add_shaft(edit design, 230, 155, [])
    "C.2 hits D.2: " => add_shaft(edit design, 230, 165, [none, 20])
    else => design.size_shaft(2, 135)
  }

  study = Study(design)
  expect find(study, [2, 3]) is :blocked(found) and collision_text(study, found).contains(collision)
  expect find(study, [0]) is :found(_, _)
}

test "there's no room if a shaft far outside the housing would be carried past 100 m" {
  var design = narrow_reducer()
  design.move_shaft(0, geometry.Point { x: 140, y: 0 })
  add_shaft(edit design, 0, 99_990, [])
  expect find(Study(design), [0, 1]) == :refused(:too_far)
}
