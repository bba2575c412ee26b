import ./design { Design, Setting }
import ./dots { Ink }
import ./samples { add_shaft, example, gearbox }
import ./screens { Screen, app_after, down, frame_after, left, right, screen_after, shift_tab }

test "an empty sketch says how to begin" {
  expect screen_after(Design.new(), "").contains("Press s to add a shaft")
}

test "each command's key can be typed" {
  expect Command.all.all(command => Keystroke.read(command.key) is not none)
  expect command_for(:key(:char('U'), :plain)) == :redo
  expect command_for(:key(:char('u'), :ctrl)) is none
}

test "keys select and move a shaft" {
  expect screen_after(gearbox(), "\t{right}").contains("At 140, 80")
  expect screen_after(gearbox(), shift_tab).contains("At 72.889, 113.614")
}

test "a notice lasts until the next key" {
  expect screen_after(gearbox(), "u").contains("nothing to undo")
  expect not screen_after(gearbox(), "u\t").contains("nothing to undo")
}

test "a form takes the keys until Enter or Esc" {
  expect screen_after(gearbox(), "e70\t90\r").contains("At 70, 90")
  expect screen_after(gearbox(), "e\t\t\tsq\r").contains("Shaft sq (input)")
  expect screen_after(gearbox(), "e70\x1bu").contains("nothing to undo")
  expect screen_after(gearbox(), "gx\r").contains("Teeth has to be")
}

test "the table has each shaft's speed and gears, in the selected setting" {
  expect screen_after(gearbox(), " ").lines()[17..21] == [
    "│Shaft       Speed     rpm         Pl. 1   Pl. 2   Pl. 3   Pl. 4   Pl. 5       │",
    "│A (input)   ↻ 1       1000       ───18──────31──────16───────────────────     │",
    "│B (output)  ↺ -31/41  ≈-756.098  ──(54)────[41]────(48)──────────────────     │",
    "│C           ↺ -4/5    -800                       ───20───                     │",
  ]
}

test "a gearbox is sketched from nothing" {
  screen = screen_after(Design.new(), "sg18\r]g31\r[sog54\rmca\t1.3\r]g\rc")
  expect screen.contains("1st      -3:1") and screen.contains("2nd      -41:31")
  expect screen.contains("Wanted 1.3: ≈1.737% high") and screen.contains("Meshes with A.2")
  expect screen.contains("Nothing collides, and nothing is locked.")
}

test "a setting with no ratio shows the one that's wanted, and isn't off by anything" {
  expect screen_after(gearbox(), "bA\t1\r").contains("│Wanted 1  ")
}

test "a released gear shows a speed of its own" {
  screen = screen_after(gearbox(), "\t]")
  expect screen.contains("41 teeth, module 2, released") and screen.contains("Gear speed ↺ -31/41")
}

test "the shaft's panel shows that its gear is kept" {
  screen = screen_after(example(), "\t]k")
  expect screen.contains("This gear is kept") and screen.contains("Gear speed")
  expect not screen_after(gearbox(), each("", "k]", "kk")).contains("kept")
}

test "a lock comes before a collision, and the rest are counted" {
  screen = screen_after(gearbox(), "\t]\r\tt")
  expect screen.contains("[1 of 2] Locked: A loop turns shaft B both -1/3 and -31/41")
  expect screen.contains("B (output)  × LOCKED")
  expect screen_after(gearbox(), "\t\tt").contains("Collision: A.2 hits shaft C.")
}

test "the screen says that nothing is locked only if nothing is" {
  expect screen_after(gearbox(), "\t \r").contains("Locked: A loop")
  expect not screen_after(gearbox(), each("\t \r", "\t \rb")).contains("nothing is locked")
  expect screen_after(gearbox(), "\t \r\rb").contains("nothing is locked")
}

// README.md's two-speed box, with three more settings.
fn five_settings() -> Design {
  app_after(Design.new(), "sg18\r]g31\r[sog54\rmca\r]g\rca\ra\ra\r").design()
}

test "a lock in a setting that's out of view is named" {
  var design = five_settings()
  for plane in [1, 2] { design.toggle_engaged(1, plane, 4) }
  expect screen_after(design, "").lines()[22] == "Nothing collides, but something is locked in 5th."
  expect screen_after(design, "b").lines()[22].starts_with("Locked: A loop turns shaft B")
  expect screen_after(design, "b\t\r" + " ".repeat(each(0..5))).lines()[22]
    == "Nothing collides, and nothing is locked."
}

test "that line names the first such setting, in a lock's color, and gives way to a collision" {
  var design = five_settings()
  for setting in [4, 2] {
    for plane in [1, 2] { design.toggle_engaged(1, plane, setting) }
  }

  line = frame_after(design, "").runs()[22][0]
  expect line.text.trim_end() == "Nothing collides, but something is locked in 3rd."
  expect line.style == Ink.locked.style
  expect screen_after(design, "h180\r").lines()[22] == "Collision: B.1 doesn't fit in the housing."
}

test "the selected shaft, plane and setting stay in sight" {
  var design = Design.new()
  for _ in 0..26 { add_shaft(edit design, 60, 80, []) }
  screen = screen_after(design, shift_tab + "]".repeat(19) + "a\r".repeat(9))
  expect screen.contains("│Z  ") and screen.contains("Pl. 20") and screen.contains("│10th ")
}

test "any keys work on any design, at any size" (
  design: Design,
  pressed: List<Command>,
  columns: u8,
  rows: u8,
) {
  var screen = Screen(design, columns % 100, rows % 30)
  for command in pressed.first_items(20) {
    commands.press(edit screen.app, command)
    forms.submit(edit screen.app)
  }

  expect screen.frame().rows == rows % 30
}

test "r shows the ratio table, which scrolls both ways, until Esc" {
  expect screen_after(gearbox(), "r").contains("│2nd      B.2        -41:31")
  expect screen_after(gearbox(), "r{right}", 60).contains(" B.2        -41:31")
  expect not screen_after(gearbox(), "r{right}", 60).contains("│2nd")
  expect screen_after(gearbox(), "r\x1b[F").contains("it all fits in 240 × 160 mm")
  expect screen_after(gearbox(), "rX{right}\x1b") == screen_after(gearbox(), "")
}

test "r, ?, q and Esc each close any page, and leave the screen as it was" {
  var screen = Screen(example())
  before = screen.frame().runs()
  expect screen.frame(each("r", "?", "w\r{down}")).runs() != before and screen.app.page is not none
  expect screen.frame(each("r", "?", "q", "\x1b")).runs() == before
  expect not screen.session.has_quit()
}

test "the zoom, the plane and the step stop at their ends, and none is a step of undo" {
  var screen = Screen(example())
  first = screen.frame().runs()
  expect screen.frame("zz").runs() != first
  for keys in ["ZZ", "Z", "["] { expect screen.frame(keys).runs() == first }
  expect screen.frame(",".repeat(6)).text().contains("snap 0.01 mm")
  expect screen.frame(".".repeat(11)).text().contains("snap 1000 mm")
  expect screen.frame("f").text().contains("free 1000 mm")
  expect screen.frame("u").text().contains("There's nothing to undo.")
}

test "a page that fits doesn't scroll sideways" {
  (design, key) = (example(), each("r", "?"))
  expect screen_after(design, key + right.repeat(30), 120) == screen_after(design, key, 120)
}

test "a wide page stops at its end, and one press moves it back" {
  (design, keys) = (example(), "r" + right.repeat(30))
  expect screen_after(design, keys, 60).contains("at 1000 rpm.")
  expect screen_after(design, keys + left, 60) != screen_after(design, keys, 60)
}

type PageEvent = left | right | hold_right | resize(columns: u8)

test "a page scrolls each way just while something is hidden there" (
  is_help: Bool,
  name_size: u8,
  events: List<PageEvent>,
) {
  // This name takes more columns than it has characters, and fewer than it has bytes.
  var design = gearbox()
  design.add_setting(Setting { name: "x" + "歯≈".repeat(name_size % 16) })
  var screen = Screen(design, 50, 30)
  var shown = screen.frame(if is_help { "?" } else { "r" }).text()
  start = if is_help { "│q quits." } else { "│Ratios," }

  for event in events.first_items(12) {
    match event {
      :left => screen.session.send_keys(left)
      :right => screen.session.send_keys(right)
      :hold_right => screen.session.send_keys(right.repeat(20))
      :resize(columns) => screen.session.resize((24 + columns % 120, 30))
    }

    // Every row is in view, and one that's cut off ends in an ellipsis.
    before = replace(edit shown, screen.frame().text())
    match event {
      :left => { expect (shown != before) == not before.contains(start) }
      :right => { expect (shown != before) == before.contains("…") }
      :hold_right => { expect not shown.contains("…") }
      :resize(_) => {}
    }

    // If the start is hidden, some row reaches the column before the scrollbar.
    expect shown.contains(start)
      or shown.lines().any(line => line.ends_with(" │") and not line.ends_with("  │"))
  }
}

test "? lists every key, in full, on a standard terminal" {
  screen = screen_after(gearbox(), "?")
  expect Command.all.all(command => screen.contains("{command.key}  {command.help}"))
}

test "the ratio table, the keys page and the list of offers say that the design isn't saved" {
  var screen = Screen(example())
  screen.app.save_problem = "the disk is full"
  expect screen.frame(each("r", "?", "w\r")).text().contains("Not saved: the disk is full")
  expect screen.app.page is not none
}

test "whatever is open, the screen says \"Not saved\" just while that's so" (
  pressed: List<Command>,
  submits_forms: Bool,
  is_saved: Bool,
) {
  var screen = Screen(example())
  if not is_saved { screen.app.save_problem = "the disk is full" }
  for command in pressed.first_items(8) {
    (screen.app.page, screen.app.form) = (none, none)
    commands.press(edit screen.app, command)
    if submits_forms { forms.submit(edit screen.app) }
    expect screen.frame().text().contains("Not saved: the disk is full") == not is_saved
  }
}
