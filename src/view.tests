// A Session runs the view with no terminal.
import ./design { Design, Setting }
import ./samples { add_shaft, example, gearbox, reducer, twin_pairs }

const left = "\x1b[D"
const right = "\x1b[C"
const up = "\x1b[A"
const down = "\x1b[B"
const shift_tab = "\x1b[Z"

fn render(edit session: ui.Session, edit app: App) -> Text {
  session.render((edit provider) => with ui.View = edit provider { show(edit app) }).text()
}

// Returns the text on the screen after these keys are typed.
fn screen_after(take design: Design, keys: Str, columns: Int = 80) -> Text {
  var app = App(design), session = ui.Session.new((columns, 24))
  session.send_keys(keys, uses_alt: false)
  render(edit session, edit app)
}

test "an empty sketch says how to begin" {
  expect screen_after(Design.new(), "").contains("Press s to add a shaft")
}

test "each command's key can be typed" {
  expect Command.all.all(command => Keystroke.read(command.key) is not none)
  expect command_for(:key(:char('U'), :plain)) == :redo
  expect command_for(:key(:char('u'), :ctrl)) is none
}

test "keys select and move a shaft" {
  expect screen_after(gearbox(), "\t{right}").contains("At 140, 80")
  expect screen_after(gearbox(), shift_tab).contains("At 72.889, 113.614")
}

test "a notice lasts until the next key" {
  expect screen_after(gearbox(), "u").contains("nothing to undo")
  expect not screen_after(gearbox(), "u\t").contains("nothing to undo")
}

test "a form takes the keys until Enter or Esc" {
  expect screen_after(gearbox(), "e70\t90\r").contains("At 70, 90")
  expect screen_after(gearbox(), "e\t\t\tsq\r").contains("Shaft sq (input)")
  expect screen_after(gearbox(), "e70\x1bu").contains("nothing to undo")
  expect screen_after(gearbox(), "gx\r").contains("Teeth has to be")
}

test "the table has each shaft's speed and gears, in the selected setting" {
  expect screen_after(gearbox(), " ").lines()[17..21] == [
    "│Shaft       Speed     rpm         Pl. 1   Pl. 2   Pl. 3   Pl. 4   Pl. 5       │",
    "│A (input)   ↻ 1       1000       ───18──────31──────16───────────────────     │",
    "│B (output)  ↺ -31/41  ≈-756.098  ──(54)────[41]────(48)──────────────────     │",
    "│C           ↺ -4/5    -800                       ───20───                     │",
  ]
}

test "a gearbox is sketched from nothing" {
  screen = screen_after(Design.new(), "sg18\r]g31\r[sog54\rmca\t1.3\r]g\rc")
  expect screen.contains("1st      -3:1") and screen.contains("2nd      -41:31")
  expect screen.contains("Wanted 1.3: ≈1.737% high") and screen.contains("Meshes with A.2")
  expect screen.contains("Nothing collides, and nothing is locked.")
}

test "a released gear shows a speed of its own" {
  screen = screen_after(gearbox(), "\t]")
  expect screen.contains("41 teeth, module 2, released") and screen.contains("Gear speed ↺ -31/41")
}

test "the shaft's panel shows that its gear is kept" {
  screen = screen_after(Design.from_json(three_speed), "\t]k")
  expect screen.contains("This gear is kept") and screen.contains("Gear speed")
  expect not screen_after(gearbox(), each("", "k]", "kk")).contains("kept")
}

test "a lock comes before a collision, and the rest are counted" {
  screen = screen_after(gearbox(), "\t]\r\tt")
  expect screen.contains("[1 of 2] Locked: A loop turns shaft B both -1/3 and -31/41")
  expect screen.contains("B (output)  × LOCKED")
  expect screen_after(gearbox(), "\t\tt").contains("Collision: A.2 hits shaft C.")
}

test "the screen says that nothing is locked only in a setting where nothing is" {
  expect screen_after(gearbox(), "\t \r").contains("Locked: A loop")
  expect not screen_after(gearbox(), "\t \r").contains("nothing is locked")
  expect screen_after(gearbox(), "\t \rb").contains("nothing is locked")
}

test "the selected shaft, plane and setting stay in sight" {
  var design = Design.new()
  for _ in 0..26 { add_shaft(edit design, 60, 80, []) }
  screen = screen_after(design, shift_tab + "]".repeat(19) + "a\r".repeat(9))
  expect screen.contains("│Z  ") and screen.contains("Pl. 20") and screen.contains("│10th ")
}

test "any keys work on any design, at any size" (
  design: Design,
  pressed: List<Command>,
  columns: u8,
  rows: u8,
) {
  var app = App(design), session = ui.Session.new((columns % 100, rows % 30))
  for command in pressed.first_items(20) {
    commands.press(edit app, command)
    forms.submit(edit app)
  }

  frame = session.render((edit provider) => with ui.View = edit provider { show(edit app) })
  expect frame.rows == rows % 30
}

test "r shows the ratio table, which scrolls both ways, until Esc" {
  expect screen_after(gearbox(), "r").contains("│2nd      B.2        -41:31")
  expect screen_after(gearbox(), "r{right}", 60).contains(" B.2        -41:31")
  expect not screen_after(gearbox(), "r{right}", 60).contains("│2nd")
  expect screen_after(gearbox(), "r\x1b[F").contains("it all fits in 240 × 160 mm")
  expect screen_after(gearbox(), "rX{right}\x1b") == screen_after(gearbox(), "")
}

const three_speed: [u8] = embed "../examples/three-speed.json"

test "a page that fits doesn't scroll sideways" {
  (design, key) = (Design.from_json(three_speed), each("r", "?"))
  expect screen_after(design, key + right.repeat(30), 120) == screen_after(design, key, 120)
}

test "a wide page stops at its end, and one press moves it back" {
  (design, keys) = (Design.from_json(three_speed), "r" + right.repeat(30))
  expect screen_after(design, keys, 60).contains("at 1000 rpm.")
  expect screen_after(design, keys + left, 60) != screen_after(design, keys, 60)
}

type PageEvent = left | right | hold_right | resize(columns: u8)

test "a page scrolls each way just while something is hidden there" (
  is_help: Bool,
  name_size: u8,
  events: List<PageEvent>,
) {
  // This name takes more columns than it has characters, and fewer than it has bytes.
  var design = gearbox()
  design.add_setting(Setting { name: "x" + "歯≈".repeat(name_size % 16) })
  var app = App(design), session = ui.Session.new((50, 30))
  session.send_keys(if is_help { "?" } else { "r" })
  var screen = render(edit session, edit app)
  start = if is_help { "│q quits." } else { "│Ratios," }

  for event in events.first_items(12) {
    match event {
      :left => session.send_keys(left)
      :right => session.send_keys(right)
      :hold_right => session.send_keys(right.repeat(20))
      :resize(columns) => session.resize((24 + columns % 120, 30))
    }

    // Every row is in view, and one that's cut off ends in an ellipsis.
    before = replace(edit screen, render(edit session, edit app))
    match event {
      :left => { expect (screen != before) == not before.contains(start) }
      :right => { expect (screen != before) == before.contains("…") }
      :hold_right => { expect not screen.contains("…") }
      :resize(_) => {}
    }

    // If the start is hidden, some row reaches the column before the scrollbar.
    expect screen.contains(start)
      or screen.lines().any(line => line.ends_with(" │") and not line.ends_with("  │"))
  }
}

test "? lists every key, in full, on a standard terminal" {
  screen = screen_after(gearbox(), "?")
  expect Command.all.all(command => screen.contains("{command.key}  {command.help}"))
}

// Returns the lines inside a page's border, with single spaces and no blank ones.
fn page_after(take design: Design, keys: Str) -> List<Text> {
  screen_after(design, keys)
    .lines()
    .filter(line => line.starts_with("│"))
    .map(line => line.replace("│", "").words().list().join(" "))
    .filter(line => not line.is_empty())
}

// In the example, this selects 3rd and wants 1.55 of it.
const third = "  A\t1.55\r"

test "w lists the present ratio and the ten best offers" {
  page = page_after(example(), third + "w\r")
  expect page.size == 12
    and page[..5] == [
      "Present ratio: -41:31 ≈-1.323 ≈14.672% low",
      "A.3 B.3 Ratio Decimal Off by",
      "28 44 -11:7 ≈-1.571 ≈1.382% high",
      "29 43 -43:29 ≈-1.483 ≈4.338% low",
      "27 45 -5:3 ≈-1.667 ≈7.527% high",
    ]
  expect page_after(example(), third + "w\tyes\r")[2..4]
    == ["29 43 -43:29 ≈-1.483 ≈4.338% low", "31 41 -41:31 ≈-1.323 ≈14.672% low now"]
}

fn ratios_after(take design: Design, keys: Str) -> List<Text> {
  var app = App(design), session = ui.Session.new((80, 24))
  session.send_keys(keys, uses_alt: false)
  _ = render(edit session, edit app)
  expect app.page is none and app.form is none
  List.filled_by(app.design().settings.size, setting => app.study().ratio(setting).text())
}

test "Enter takes the chosen offer as one step of undo, and Esc takes none" {
  list = third + "w\r"
  expect ratios_after(example(), list + "\r") == ["-3:1", "-2:1", "-11:7", "3:1", "neutral"]
  expect ratios_after(example(), list + "{up}{down}{down}{down}{up}\r")[2] == "-5:3"
  expect ratios_after(example(), list + "{down}\x1bw\r\r")[2] == "-11:7"
  expect screen_after(example(), list + each("\ru", "{down}\x1b", "Xkq"))
    == screen_after(example(), third)
}

test "the present teeth are no step of undo, and an empty list has nothing to take" {
  expect screen_after(reducer(10.5), "w\r\ru").contains("nothing to undo")
  expect page_after(twin_pairs(), "]kw\r")[2..] == ["20 40 -2:1 -2 ≈33.333% high now"]
  expect page_after(twin_pairs(), "]kw\tyes\r\r")[1..]
    == ["There's no offer, since no teeth meet all of the rules."]
}

test "a line under the list says when space holds back nearer teeth" {
  expect page_after(example(), "bbA\t2.6\rw12\r")[9..]
    == ["No room for 53:21. A.4 hits B.4: they mesh at 74 mm, not 72."]
  roomy = page_after(reducer(10.5), "w\r")
  expect roomy.size == 12 and roomy[2] == "20 60 20 70 21:2 10.5 exact now"
  narrow = page_after(reducer(10.5), "h290\rw\r")
  expect narrow[2] == "17 63 32 58 1827:272 ≈6.717 ≈36.029% low"
  expect narrow[12..] == ["No room for 21:2. C.2 doesn't fit in the housing."]
}

test "that line names a gear of the offer, and is there even if there's no offer" {
  // A.1 is kept, and is too small for its shaft.
  expect page_after(reducer(10.5), "ke\t\t36\rh240\rw\r")[1..] == [
    "There's no offer, since no teeth meet all of the rules.",
    "No room for 21:2. C.2 doesn't fit in the housing.",
  ]
}

test "a wide list scrolls sideways, and keeps its choice" {
  var design = reducer(10.5)
  for shaft in 0..3 { design.rename_shaft(shaft, "歯\n{shaft}".repeat(6)) }
  expect not screen_after(design, "w\r").contains(" now")
  screen = screen_after(design, "w\r" + right.repeat(20))
  expect screen.contains(" now") and not screen.contains("…")
  expect ratios_after(design, "w\r{down}{down}{right}\r")
    == ratios_after(design, "w\r{down}{down}\r")
}

test "w says why it opens no form" {
  (keys, reason) = each(("b", "no wanted ratio"), ("\t]\r", "no ratio"), ("k", "No set is open"))
  screen = screen_after(example(), keys + "w")
  expect screen.lines()[23].contains(reason) and not screen.contains("Fewest teeth")
}
