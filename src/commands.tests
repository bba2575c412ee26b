import ./geometry { Coordinate }
import ./samples { example, gearbox }
import ./wording { gear_name, ratio_text }

// Presses keys whose names are separated by spaces.
fn after(take design: Design, keys: Str) -> App {
  var app = App(design)
  for key in keys.words() {
    press(
      edit app,
      Command.all.first_where(command => command.key == key) else panic("no command has that key"),
    )
  }

  app
}

fn center(app: App) -> Point { (app.shaft() else panic("there's a shaft")).center }

fn at(x: Coordinate, y: Coordinate) -> Point { Point { x, y } }

test "no two commands share a key" {
  expect Set.of(Command.all.map(command => Text(command.key))).size == Command.all.size
}

test "a new shaft goes to a free spot, and is selected" {
  app = after(Design.new(), "s s s")
  expect app.design().shafts.map(shaft => (shaft.center.x, shaft.center.y))
    == [(60, 80), (180, 80), (120, 120)]
  expect app.selected.shaft == 2
  expect center(after(Design.new(), "s ".repeat(10))) == Point { x: 120, y: 80 }
}

test "a key that needs a shaft says so" {
  expect after(Design.new(), each("tab", "left", "m", "i", "t", "X")).notice.contains("no shaft")
}

test "Tab goes round the shafts both ways" {
  expect after(gearbox(), "tab tab tab tab").selected.shaft == 1
  expect after(gearbox(), "shift+tab").selected.shaft == 2
}

test "arrows snap, unless that's turned off" {
  expect center(after(gearbox(), "tab right left")).x == 132
  expect center(after(gearbox(), "tab f right left")).x == 130
  expect center(after(gearbox(), "tab f , , right")).x == 133
  expect center(after(gearbox(), "tab f . right")).x == 140
}

test "after a tooth more or fewer, an arrow nudges the example back into mesh" {
  (keys, distance) = each(("+ tab right", 73), ("- tab left", 71))
  [a, b, _] = after(example(), keys).design().shafts else panic("it has three")
  expect a.center.distance_to(b.center) == Length(distance)
  expect a.wheel(a.gears[0]).meshes_with(b.wheel(b.gears[0]))
}

// A is at 60, 80 and B is at x, y, with these teeth on their planes. With 72 teeth in all, a pair
// meshes 72 mm from A.
fn a_and_b(a: [Teeth?], b: [Teeth?], x: Coordinate, y: Coordinate) -> Design {
  var design = Design.new()
  samples.add_shaft(edit design, 60, 80, a)
  samples.add_shaft(edit design, x, y, b)
  design
}

// Returns where B is after these keys.
fn b_after(take design: Design, keys: Str) -> Point { center(after(design, "tab {keys}")) }

// With 18 teeth on A.1, all three pairs mesh at once.
fn three_pairs(teeth: Teeth, x: Coordinate, y: Coordinate) -> Design {
  a_and_b([teeth, 24, 31], [54, 48, 41], x, y)
}

test b_after {
  three_pairs(19, 132, 80), "right"      => at(133, 80)
  three_pairs(17, 132, 80), "left"       => at(131, 80)
  three_pairs(17, 132, 80), "left right" => at(132, 80)
  three_pairs(19, 132.5, 80), "right"    => at(133, 80)
  three_pairs(19, 60, 152), "up"         => at(60, 153)
  three_pairs(19, 140, 80), "left"       => at(132, 80)
  three_pairs(18, 132, 80), "right"      => at(140, 80)
  three_pairs(19, 132, 80), "f right"    => at(135, 80)
}

// The second pair is in mesh, and the first would be with B a millimeter further from A.
fn a_tooth_apart() -> Design { a_and_b([18, 31], [55, 41], 132, 80) }

test "a held arrow goes straight through two pairs that are a tooth apart" {
  path = List.filled_by(8, done => b_after(a_tooth_apart(), ". ." + " left".repeat(done + 1)))
  expect path.map(place => place.x) == [100, 80, 60, 40, 20, -12, -13, -40]
  expect path.all(place => place.y == 80)
}

test "a shaft slides on, and doesn't trade its mesh for one that's barely ahead" {
  expect b_after(a_tooth_apart(), ". . up") == at(130.337, 99.538)
  expect b_after(a_tooth_apart(), ". . up up") == at(123.456, 116.087)
}

test "a short press may give up a mesh if it goes straight" {
  expect b_after(a_tooth_apart(), "right") == at(133, 80)
  expect center(after(example(), "+ tab right")) == at(133, 80)
}

test "a ring has no place just for being a hair ahead" {
  expect b_after(a_and_b([18], [54], 131, 80), ". . left") == at(100, 80)
}

test "a short press may go aside if it gains a mesh and gives none up" {
  expect b_after(a_and_b([18], [54], 124, 112), "right") == at(124.596, 111.801)
}

test "an idler pulls straight out from between its neighbors" {
  var design = Design.new()
  for x in [Coordinate(60), 200] { samples.add_shaft(edit design, x, 80, [18]) }
  samples.add_shaft(edit design, 130, 96.852, [54])
  expect center(after(design, "shift+tab left")) == Point { x: 120, y: 96.852 }
  expect center(after(design, "shift+tab left left")) == Point { x: 115, y: 96.852 }
}

test "a short place that isn't allowed doesn't make a press skip its grid point" {
  // Two gears would mesh at 116.759, 124.3, but the shaft would give up the third.
  expect b_after(three_pairs(19, 116, 126.829), "right") == at(117.547, 124.915)

  // The only place within 50 mm of the second grid point is a slide of 8.4 mm.
  expect b_after(three_pairs(18, 1, 121.267), ". . . left") == at(-50, 121.267)
}

test "at the finest steps, an arrow finds two meshes between rings that only just miss" {
  var design = Design.new()
  design.housing = Housing { width: 300, height: 300 }
  samples.add_shaft(edit design, 60, 150, [30])
  samples.add_shaft(edit design, 119.99, 150, [30, 30])
  samples.add_shaft(edit design, 180.016, 150, [none, 30])
  design.give_role(2, :output)
  app = after(design, "tab {", ".repeat(each(4, 5))} right")
  expect center(app) == Point { x: 120.008, y: 150 } and ratio(app) == "1:1"
}

test "m jumps back into mesh, or says that there's nowhere better" {
  expect center(after(gearbox(), "shift+tab X right right right m")).x == 132
  expect after(gearbox(), "m").notice.contains("no better place")
}

// Returns where `m` takes C, the output of a layshaft gearbox whose input is a stub at 60, 80.
fn jump_of_output(teeth: Teeth, is_stub: Bool) -> Point {
  var design = Design.new()
  samples.add_shaft(edit design, 60, 80, [20])
  samples.add_shaft(edit design, 120, 80, [40, 24])
  samples.add_shaft(edit design, 200, 80, [none, teeth])
  design.toggle_stub(0)
  if is_stub { design.toggle_stub(2) }
  center(after(design, "shift+tab m"))
}

test jump_of_output {
  36, true  => Point { x: 60, y: 80 }
  37, true  => Point { x: 181, y: 80 }
  36, false => Point { x: 180, y: 80 }
}

// B has 40 and 20 teeth. Its first gear could mesh with the input A, and its second with the output
// C. Each of `others` has a gear like A's.
fn compound_idler(a: Point, b: Point, c: Point, others: [Point]) -> Design {
  var design = Design.new()
  design.housing = Housing { width: 500, height: 300 }
  samples.add_shaft(edit design, a.x, a.y, [20])
  samples.add_shaft(edit design, b.x, b.y, [40, 20])
  samples.add_shaft(edit design, c.x, c.y, [none, 40])
  for other in others { samples.add_shaft(edit design, other.x, other.y, [20]) }
  design.give_role(2, :output)
  design
}

test "m doesn't take two gears out of mesh for a place where one has three partners" {
  others = [at(300, 60), at(420, 60), at(360, 120)]
  app = after(compound_idler(at(60, 150), at(120, 150), at(180, 150), others), "tab m")
  expect center(app) == at(120, 150) and ratio(app) == "4:1"
  expect app.notice.contains("no better place")
}

// B.1 meshes with both A and D at 120, 200. Both of B's gears mesh at 60, 140.
fn between_two_choices(b: Point) -> Design {
  var design = compound_idler(at(60, 200), b, at(60, 80), [at(180, 200)])
  design.housing.width = 400
  design.toggle_stub(2)
  design
}

test "m and an arrow prefer two gears in mesh to one that has two partners" {
  (from, keys) = each((at(120, 200), "tab m"), (at(150, 165), "tab . . . left"))
  app = after(between_two_choices(from), keys)
  expect center(app) == at(60, 140) and ratio(app) == "4:1"
}

test "m takes an idler from one neighbor to both" {
  expect center(after(between_two_choices(at(60, 140)), "tab ] x m")) == at(120, 200)
}

test "a run of moves is undone as one" {
  app = after(gearbox(), "tab t right right up u")
  expect center(app) == Point { x: 132, y: 80 } and app.design().shafts[1].is_stub
}

test "an arrow stops at the edge of the sketchpad, and that's no step of undo" {
  var design = Design.new()
  design.add_shaft(at(99_995, 80))
  once = each("right", "f right")
  expect center(after(design, once)) == at(100_000, 80)
  app = after(design, "{once} right")
  expect center(app) == at(100_000, 80) and app.notice == "That's the edge of the sketchpad."
  expect center(after(design, "{once} right u")) == at(99_995, 80)
}

test "undo brings back a deleted shaft, and selects it" {
  expect after(gearbox(), "shift+tab X").selected.shaft == 1
  app = after(gearbox(), "shift+tab X tab u")
  expect app.design() == gearbox() and app.selected.shaft == 2
}

test "a change ends what can be redone, but a key that changes nothing doesn't" {
  expect after(gearbox(), "X u t U").notice == "There's nothing to redo."
  expect after(gearbox(), "X u i U").design().shafts.size == 2
}

test "whatever is pressed, it can all be undone and redone" (commands: List<Command>) {
  pressed = commands.first_items(40).filter(command => command is not :undo | :redo)
  var app = App(gearbox())
  for command in pressed { press(edit app, command) }
  last = copy app.design()

  for _ in pressed { press(edit app, :undo) }
  expect app.design() == gearbox()
  for _ in pressed { press(edit app, :redo) }
  expect app.design() == last
}

test "+ and - change the selected gear, and x deletes it" {
  expect after(gearbox(), "] + + -").gear()?.teeth == 32
  expect after(gearbox(), "] x").design().shafts[0].gears.map(gear => gear.plane) == [1, 3]
  expect after(gearbox(), each("x +", "x x")).notice == "This shaft has no gear on this plane."

  app = after(gearbox(), "- ".repeat(16))
  expect app.gear()?.teeth == 3 and app.notice.contains("from 3 to 10000")
}

fn kept(app: App) -> List<Text> {
  gears = app.study().assembly.gears
  List
    .filled_by(gears.size, at => at)
    .filter(at => gears[at].gear.is_kept)
    .map(at => gear_name(app.study(), at))
}

test "k keeps the selected gear or lets it go, and can be undone" {
  expect kept(after(gearbox(), "k tab ] k")) == ["A.1", "B.2"]
  expect kept(after(gearbox(), each("k k", "k u"))).is_empty()
  expect after(gearbox(), "shift+tab k").notice == "This shaft has no gear on this plane."
}

test "a kept gear can be edited, and stays kept" {
  var app = after(gearbox(), "k + c g")
  if edit app.form is some(form) { form.entries[2].typed = "5" }
  forms.submit(edit app)
  expect kept(app) == ["A.5"] and app.gear()?.teeth == 19
}

test "an older file opens with no gear kept, and the mark is saved" {
  expect kept(App(example())).is_empty()
  saved = after(example(), "k").design().to_json()
  expect kept(App(Design.from_json(saved))) == ["A.1"]
}

fn ratio(app: App) -> Text { ratio_text(app.study().ratio(app.selected.setting)) }

test "Space and b go round the settings" {
  expect ratio(after(gearbox(), "space")) == "-41:31"
  expect ratio(after(gearbox(), "b b")) == "3:1"
}

test "Enter works the selected gear's clutch in the selected setting" {
  expect ratio(after(gearbox(), "tab enter")) == "neutral"
  expect ratio(after(gearbox(), "tab space enter")) == "LOCKED"
  expect ratio(after(gearbox(), "tab space enter b")) == "-3:1"
  expect after(gearbox(), "enter").notice.contains("no clutch")
}

test "a new clutch is engaged in the selected setting alone" {
  expect ratio(after(gearbox(), "c")) == "-3:1"
  expect ratio(after(gearbox(), "space c b")) == "neutral"
}

test "any setting but the last can be deleted" {
  expect ratio(after(gearbox(), "b D")) == "3:1"
  expect after(gearbox(), "D D D D").notice == "A design needs at least one setting."
}
