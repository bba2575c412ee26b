import ./commands { Command }
import ./design { Design }
import ./samples { gearbox }

fn drawn(take design: Design, pressed: [Command]) -> Frame {
  var app = App(design), frame = Frame.new((60, 20))
  for command in pressed { commands.press(edit app, command) }
  draw(edit frame, app)
  frame
}

fn has_ink(frame: Frame, ink: Ink) -> Bool {
  frame.runs().any(row => row.any(run => run.style == ink.style))
}

// Returns the column and the row at which the text starts.
fn find(frame: Frame, text: Str) -> (Size, Size)? {
  for row, line in frame.text().lines() {
    (before, after) = line.cut_text(text)
    if after is not none { return (before.char_count(), row) }
  }

  none
}

test "each shaft is labeled in its place, with its direction" {
  // The frame is 119 by 79 dots, so a millimeter is 79/160 of a dot.
  frame = drawn(gearbox(), [])
  expect find(frame, "A↻") == (14, 10) and find(frame, "B↺") == (32, 10)
  expect find(frame, "C↺") == (17, 5) and find(frame, "◆") == (19, 10)
}

test "only the selected plane's meshes are marked" {
  expect drawn(gearbox(), []).text().count("◆") == 1
  expect drawn(gearbox(), [:next_plane, :next_plane]).text().count("◆") == 2
  expect drawn(gearbox(), [:next_plane; 3]).text().count("◆") == 0
}

test "zooming keeps the selected shaft in the middle" {
  frame = drawn(gearbox(), [:next_shaft, :zoom_in, :zoom_in])
  expect find(frame, "B↺") == (29, 10) and find(frame, "A↻") is none
}

test "a shaft that's outside the housing is still in sight" {
  var design = gearbox()
  design.move_shaft(2, Point { x: -900, y: 700 })
  expect find(drawn(design, []), "C") is not none
}

test "collisions and locks have their own colors" {
  expect not has_ink(drawn(gearbox(), []), each(:collision, :locked))
  expect has_ink(drawn(gearbox(), [:right]), :collision)

  var design = gearbox()
  design.toggle_engaged(1, 2, 0)
  expect has_ink(drawn(design, []), :locked) and drawn(design, []).text().contains("A×")
}

test "the rings show only while a shaft is moving" {
  expect has_ink(drawn(gearbox(), [:left]), :guide)
  expect not has_ink(drawn(gearbox(), [:left, :next_shaft]), :guide)
}

test "any design can be drawn at any size" (design: Design, columns: u8, rows: u8, zoom: app.Zoom) {
  var sketch = App(design), frame = Frame.new((columns % 40, rows % 20))
  sketch.zoom = zoom
  expect draw(edit frame, sketch) succeeds
}

test "a terminal with no room for the drawing gets none" {
  var frame = Frame.new(each((0, 5), (5, 0)))
  expect draw(edit frame, App(gearbox())) succeeds
}
