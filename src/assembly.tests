import ./geometry { Mm }
import ./samples { add_shaft, gearbox }
import ./train { shown }

fn run(design: Design, setting: Size) -> Running { Assembly(design).run(design.settings[setting]) }

test "only the gears at their center distance mesh" {
  meshes = Assembly(gearbox()).meshes.map(mesh => (mesh.a, mesh.b))
  expect meshes == [(0, 3), (1, 4), (2, 6), (5, 6)]
}

test "each setting gives the output its own speed" {
  expect shown(run(gearbox(), 0).shafts) == "1 -1/3 -4/5"
  expect shown(run(gearbox(), 1).shafts) == "1 -31/41 -4/5"
  expect shown(run(gearbox(), 2).shafts) == "1 1/3 -4/5"
  expect shown(run(gearbox(), 3).shafts) == "1 idle -4/5"
}

test "a gear whose clutch is released spins by itself" {
  expect shown(run(gearbox(), 0).gears) == "1 1 1 -1/3 -31/41 1/3 -4/5"
}

test "two gears at once lock the box, in that setting alone" {
  var design = gearbox()
  design.toggle_engaged(1, 2, 0)
  expect shown(run(design, 0).shafts) == "locked locked locked"
  expect run(design, 0).conflicts.size == 1
  expect shown(run(design, 1).shafts) == "1 -31/41 -4/5"
}

test "a loose gear carries the drive past its shaft" {
  var design = Design.new()
  for x in 0..3 { add_shaft(edit design, Mm(40 * x), 0, [20]) }
  design.toggle_clutch(1, 1, 0)
  design.toggle_engaged(1, 1, 0)
  expect shown(run(design, 0).shafts) == "1 idle 1"
}

test "loose gears that are locked leave their shafts free" {
  var design = Design.new()
  for (x, y) in [(Mm(0), Mm(0)), (40, 0), (20, 34.641)] { add_shaft(edit design, x, y, [20]) }
  expect shown(run(design, 0).shafts) == "locked locked locked"

  design.toggle_clutch(0, 1, 0)
  design.toggle_engaged(0, 1, 0)
  expect shown(run(design, 0).shafts) == "1 locked locked"
}
