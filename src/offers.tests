import random
import extra/term_ui as ui
import ./choices { Rules }
import ./design { Design, Setting }
import ./geometry { Housing, Mm, Point }
import ./model
import ./refusal { Refusal }
import ./samples { add_shaft, example, pair, reducer, twin_pairs, want }
import ./screens { app_after, down, frame_after, right, screen_after, up }
import ./wording { collision_text, ratio_text }

// Returns the lines inside a page's border, with single spaces and no blank ones.
fn page_after(take design: Design, keys: Str) -> List<Text> {
  screen_after(design, keys)
    .lines()
    .filter(line => line.starts_with("│"))
    .map(line => line.replace("│", "").words().list().join(" "))
    .filter(line => not line.is_empty())
}

// In the example, this selects 3rd and wants 1.55 of it.
const third = "  A\t1.55\r"

test "w lists the present ratio and the ten best offers" {
  page = page_after(example(), third + "w\r")
  expect page.size == 12
    and page[..5] == [
      "Present ratio: -41:31 ≈-1.323 ≈14.672% low",
      "A.3 B.3 Ratio Decimal Off by",
      "28 44 -11:7 ≈-1.571 ≈1.382% high",
      "29 43 -43:29 ≈-1.483 ≈4.338% low",
      "27 45 -5:3 ≈-1.667 ≈7.527% high",
    ]
  expect page_after(example(), third + "w\tyes\r")[2..4]
    == ["29 43 -43:29 ≈-1.483 ≈4.338% low", "31 41 -41:31 ≈-1.323 ≈14.672% low now"]
}

fn ratios_after(take design: Design, keys: Str) -> List<Text> {
  app = app_after(design, keys)
  expect app.page is none and app.form is none
  List.filled_by(app.design().settings.size, setting => ratio_text(app.study().ratio(setting)))
}

test "Enter takes the chosen offer as one step of undo, and Esc takes none" {
  list = third + "w\r"
  expect ratios_after(example(), list + "\r") == ["-3:1", "-2:1", "-11:7", "3:1", "neutral"]
  expect ratios_after(example(), list + "{up}{down}{down}{down}{up}\r")[2] == "-5:3"
  expect ratios_after(example(), list + "{down}\x1bw\r\r")[2] == "-11:7"
  expect screen_after(example(), list + each("\ru", "{down}\x1b", "Xkq"))
    == screen_after(example(), third)
}

test "an offer may change the ratio of a setting that has no wanted ratio" {
  var design = Design.new()
  design.housing = Housing { width: 400, height: 300 }
  add_shaft(edit design, 60, 150, [20])
  add_shaft(edit design, 140, 150, [60, 20, 45])
  add_shaft(edit design, 230, 150, [none, 70, 45])
  design.give_role(2, :output)
  design.add_setting(Setting { name: "2nd" })
  for setting in 0..2 { design.toggle_clutch(2, setting + 2, setting) }
  want(edit design, 0, 12)

  second = "w\r{down}"
  expect chosen_after(design, second)[0].starts_with("19 61 19 71 ")
  expect ratios_after(design, second + "\r") == ["4331:361", "61:19"]
  expect ratios_after(design, second + "\ru") == ["21:2", "3:1"]
}

test "the present teeth are no step of undo, and an empty list has nothing to take" {
  expect screen_after(reducer(10.5), "w\r\ru").contains("nothing to undo")
  expect page_after(twin_pairs(), "]kw\r")[2..] == ["20 40 -2:1 -2 ≈33.333% high now"]
  expect page_after(twin_pairs(), "]kw\tyes\r\r")[1..]
    == ["There's no offer, since no teeth meet all of the rules."]
}

test "the last offer says when space holds back nearer teeth" {
  expect page_after(example(), "bbA\t2.6\rw12\r")[9..] == [
    "No room for 53:21. A.4 hits B.4: they mesh at 74 mm, not 72.",
    "21 53 15 53:21 ≈2.524 ≈2.930% low",
  ]
  roomy = page_after(reducer(10.5), "w\r")
  expect roomy.size == 12 and roomy[2] == "20 60 20 70 21:2 10.5 exact now"
  narrow = page_after(reducer(10.5), "h290\rw\r")
  expect narrow[2] == "17 63 32 58 1827:272 ≈6.717 ≈36.029% low"
  expect narrow[12..] == [
    "No room for 21:2. C.2 doesn't fit in the housing.",
    "20 60 20 70 21:2 10.5 exact now",
    "It needs a housing of 302 × 160 mm.",
  ]
}

test "the last offer names one of its own gears, and is there even if no other fits" {
  // A.1 is kept, and is too small for its shaft.
  expect page_after(reducer(10.5), "ke\t\t36\rh240\rw\r")[1..] == [
    "There's no offer that fits, since no teeth meet all of the rules.",
    "B.2 C.2 Ratio Decimal Off by",
    "No room for 21:2. C.2 doesn't fit in the housing.",
    "20 70 21:2 10.5 exact now",
    "It needs a housing of 302 × 160 mm.",
  ]
}

test "a wide list scrolls sideways, and keeps its choice" {
  var design = reducer(10.5)
  for shaft in 0..3 { design.rename_shaft(shaft, "歯\n{shaft}".repeat(6)) }
  expect not screen_after(design, "w\r").contains(" now")
  screen = screen_after(design, "w\r" + right.repeat(20))
  expect screen.contains(" now") and not screen.contains("…")
  expect ratios_after(design, "w\r{down}{down}{right}\r")
    == ratios_after(design, "w\r{down}{down}\r")
}

test "w says why it opens no form" {
  (keys, reason) = each(("b", "no wanted ratio"), ("\t]\r", "no ratio"), ("k", "No set is open"))
  screen = screen_after(example(), keys + "w")
  expect screen.lines()[23].contains(reason) and not screen.contains("Fewest teeth")
}

// This lists the offers, and goes down past ten of them.
const to_last = "w\r" + down.repeat(10)

// Returns the lines that are highlighted, with single spaces.
fn chosen_after(take design: Design, keys: Str) -> List<Text> {
  ui.highlighted_text(frame_after(design, keys)).lines().map(line => line.words().list().join(" "))
}

// Returns the housing, and then each shaft's place and teeth, once the list has closed.
fn layout_after(take design: Design, keys: Str) -> List<Text> {
  app = app_after(design, keys)
  expect app.page is none and app.form is none
  [app.design().housing.text()] + app.design().shafts.map(shaft => {
    teeth = shaft.gears.map(gear => " {gear.teeth}").join("")
    "{decimal_text(shaft.center.x)}, {decimal_text(shaft.center.y)}:{teeth}"
  })
}

test "the last offer can be the present teeth, in a wider housing" {
  var design = reducer(10.5)
  design.housing.width = 290
  expect chosen_after(design, "w\r") == ["17 63 32 58 1827:272 ≈6.717 ≈36.029% low"]
  expect chosen_after(design, to_last + up) == ["19 61 33 57 61:11 ≈5.545 ≈47.186% low"]
  expect chosen_after(design, to_last + each("", down)) == page_after(design, "w\r")[12..]
  expect layout_after(design, to_last + "\r")
    == ["302 × 160 mm", "60, 80: 20", "140, 80: 60 20", "230, 80: 70"]
  expect screen_after(design, to_last + "\r").contains("Nothing collides")
  expect app_after(design, to_last + "\ru").design() == design
}

test "when the bottom wall moves, every shaft goes up, and the teeth then come first" {
  var design = reducer(12)
  design.housing = Housing { width: 305, height: 144 }
  for at in 0..3 {
    design.move_shaft(at, Point { x: design.shafts[at].center.x, y: 72 })
  }

  expect chosen_after(design, "w\r")[0].starts_with("18 62 20 70 217:18 ")
  expect chosen_after(design, to_last)[1..]
    == ["20 60 18 72 12:1 12 exact", "It needs a housing of 305 × 148 mm."]
  expect layout_after(design, to_last + "\r")
    == ["305 × 148 mm", "60, 74: 20", "140, 74: 60 18", "230, 74: 72"]
  again = page_after(design, to_last + "\rw\r")
  expect again.size == 12 and again[2] == "20 60 18 72 12:1 12 exact now"
}

test "Esc leaves the last offer, and taking it is one step of undo" {
  design = pair(Housing { width: 140, height: 80 }, 35.5, 40, 0.5)
  expect chosen_after(design, to_last)[1..]
    == ["40 20 -1:2 -0.5 exact", "It needs a housing of 147 × 84 mm."]
  expect screen_after(design, to_last + "\x1b") == screen_after(design, "")

  taken = to_last + "\x1b" + to_last + "\r"
  expect layout_after(design, taken + each("", "uU"))
    == ["147 × 84 mm", "42.5, 42: 40", "102.5, 42: 20"]
  expect app_after(design, taken + "u").design() == design
  expect screen_after(design, taken + "uu").contains("nothing to undo")
}

test "the list starts on the last offer if no teeth fit" {
  design = pair(Housing { width: 140, height: 50 }, 35, 25, 2)
  expect chosen_after(design, "w\r" + each("", up, down))[1..]
    == ["20 40 -2:1 -2 exact", "It needs a housing of 140 × 84 mm."]
  expect layout_after(design, "w\r\r") == ["140 × 84 mm", "35, 42: 20", "95, 42: 40"]
  expect screen_after(design, "w\r\r").contains("Nothing collides")
}

test "a wall moves by whole millimeters, and not for a part outside the open sets" {
  var design = reducer(10.5)
  design.housing.width = 290.5
  add_shaft(edit design, 20, 200, [])
  expect chosen_after(design, to_last)[2] == "It needs a housing of 302.5 × 160 mm."
  expect layout_after(design, to_last + "\r")
    == ["302.5 × 160 mm", "60, 80: 20", "140, 80: 60 20", "230, 80: 70", "20, 200:"]
  study = app_after(design, to_last + "\r").study()
  expect study.collisions.map(it => collision_text(study, it))
    == ["Shaft D doesn't fit in the housing."]
}

// The last offer shows no housing, and Enter gives this reason, changes nothing and keeps the list.
fn expect_refused(design: Design, keys: Str, reason: Str) {
  expect chosen_after(design, keys).size == 2 and not screen_after(design, keys).contains(reason)
  expect screen_after(design, keys + "\r")
    .words()
    .list()
    .join(" ")
    .contains("can't be taken. {reason}")
  expect chosen_after(design, keys + "\r\r") == chosen_after(design, keys)
  expect app_after(design, keys + "\r").design() == design
  expect screen_after(design, keys + "\r\x1bu").contains("nothing to undo")
}

test "the last offer is refused if the housing would pass 100 m, and the others can still be taken" {
  design = pair(Housing { width: 100_000, height: 100 }, 99_905, 50, 2)
  expect chosen_after(design, to_last)
    == ["No room for -2:1. B.1 doesn't fit in the housing.", "20 40 -2:1 -2 exact"]
  expect_refused(design, to_last, "The housing would be more than 100 m across.")
  expect not screen_after(design, to_last + "\r" + up).contains("can't be taken")
  expect layout_after(design, to_last + "\r" + up.repeat(10) + "\r")
    == ["100000 × 100 mm", "99905, 50: 27", "99965, 50: 33"]
}

test "the last offer is refused if it would carry any shaft past 100 m" {
  var design = pair(Housing { width: 140, height: 80 }, 35.5, 40, 0.5)
  (x, y) = each((99_994, 0), (0, 99_999))
  add_shaft(edit design, Mm(x), Mm(y), [])
  expect_refused(design, to_last, "A shaft's x or y would be more than 100 m.")
}

test "the last offer is refused if its teeth hit more than a wall" {
  var reversing = example()
  want(edit reversing, 3, 2.6)
  expect_refused(
    reversing,
    "bbw12\r" + down.repeat(7),
    "A larger housing wouldn't help. A.4 hits B.4",
  )

  // B.1 would hit a wall too. It clears C as it is, or else hits it already.
  var design = pair(Housing { width: 140, height: 80 }, 35, 40, 2)
  add_shaft(edit design, each(Mm(140), 130), 40, [])
  expect chosen_after(design, to_last)[0] == "No room for -2:1. B.1 hits shaft C."
  expect_refused(design, to_last, "A larger housing wouldn't help. B.1 hits shaft C.")
}

// B.1 has room for 33 teeth in the housing, and clears the bare shaft with up to 39.
fn under_a_shaft() -> Design {
  var design = pair(Housing { width: 140, height: 100 }, 35, 35, 2)
  design.add_shaft(Point { x: 95, y: 82 })
  design.rename_shaft(2, "D")
  design
}

test "the last offer is one that can be taken, though nearer teeth hit a shaft" {
  expect chosen_after(under_a_shaft(), "w\r")[0].starts_with("27 33 ")
  expect chosen_after(under_a_shaft(), to_last) == [
    "No room for -13:7. B.1 doesn't fit in the housing.",
    "21 39 -13:7 ≈-1.857 ≈7.143% low",
    "It needs a housing of 140 × 106 mm.",
  ]
  expect layout_after(under_a_shaft(), to_last + "\r")
    == ["140 × 106 mm", "35, 41: 21", "95, 41: 39", "95, 88:"]
  expect screen_after(under_a_shaft(), to_last + "\r").contains("Nothing collides")
}

test "teeth that hit only walls are the last offer, even if their housing would pass 100 m" {
  var design = pair(Housing { width: 100_000, height: 100 }, 99_905, 50, 2)
  add_shaft(edit design, 99_965, 97, [])
  design.rename_shaft(2, "D")
  expect chosen_after(design, to_last)
    == ["No room for -13:7. B.1 doesn't fit in the housing.", "21 39 -13:7 ≈-1.857 ≈7.143% low"]
  expect_refused(design, to_last, "The housing would be more than 100 m across.")
}

test "a last offer that can't be taken names what blocks it" {
  design = app_after(under_a_shaft(), to_last + "\r").design()
  expect chosen_after(design, "w\r") == ["21 39 -13:7 ≈-1.857 ≈7.143% low now"]
  expect chosen_after(design, to_last)
    == ["No room for -2:1. B.1 hits shaft D.", "20 40 -2:1 -2 exact"]
  expect_refused(design, to_last, "A larger housing wouldn't help. B.1 hits shaft D.")
}

test "the other offers move no wall and no shaft" {
  design = reducer(7.3)
  page = page_after(design, "w\r")
  expect page.size == 12 and chosen_after(design, to_last) == [page[11]]

  var narrow = reducer(10.5)
  narrow.housing.width = 290
  was = each(design, narrow)
  now = app_after(was, "w\r" + down.repeat(each(0..10)) + "\r").design()
  expect now != was and now.housing == was.housing
  expect now.shafts.map(shaft => shaft.center) == was.shafts.map(shaft => shaft.center)
}

test "all of a wide last offer can be read by scrolling" {
  var design = reducer(10.5)
  design.housing.width = 290
  for shaft in 0..3 { design.rename_shaft(shaft, "歯\n{shaft}".repeat(20)) }
  expect chosen_after(design, to_last)[2] == "It needs a housing of 302 × 160 mm."
  screens = List.filled_by(50, presses => screen_after(design, to_last + right.repeat(presses)))
  expect screens.any(screen => screen.contains("doesn't fit in the housing."))
  expect screens[49].contains(" now") and not screens[49].contains("…")
}

// Returns a drawn layout, in a housing of any size and place, with its last offer chosen.
fn with_last_offer(edit rng: random.Rng) -> App {
  loop {
    var design = model.layout(edit rng)
    model.shift(edit design, Mm.units(-rng.below(40_000)), Mm.units(-rng.below(40_000)))
    design.housing = Housing {
      width: Mm.units(rng.between(1, 120_000)),
      height: Mm.units(rng.between(1, 120_000)),
    }

    var app = App(design)
    app.rules = Rules { fewest_teeth: rng.between(6, 11), is_hunting: rng.chance(0.2) }
    found = search.find(app.study(), 0, app.rules) catch _ { continue }
    offer = found.last_offer else continue
    show(edit app)
    edit page = app.page else panic("the list is open")
    edit listing = page.listing else panic("the page is a list")
    listing.chosen = found.offers.size
    expect listing.items.size == listing.chosen + 1 and listing.gears == found.gears
    expect listing.items[listing.chosen].teeth == offer.teeth
    return app
  }
}

// Takes the last offer of a drawn layout, and returns how the walls moved if it wasn't refused.
fn compare_drawn(seed: u64) -> Growth? {
  var rng = random.new(seed)
  before = with_last_offer(edit rng)
  page = before.page else panic("the list is open")
  listing = page.listing else panic("the page is a list")
  offer = listing.items[listing.chosen]
  shown =
    (page.lines + listing.items.flat_map(item => item.lines)).filter(line => line.contains(" × "))
  var app = copy before
  take_chosen(edit app)

  expected = model.with_room(before.study(), listing.gears, offer.teeth) else {
    expect shown.is_empty() and app.design() == before.design()
    after = app.page?.listing else panic("the list stays open")
    (_, some(collision)) = after.problem.cut_text("wouldn't help. ") else panic("it says why")
    expect offer.lines[0].starts_with("No room for ") and offer.lines[0].ends_with(collision)
    expect app.undo() fails Refusal.nothing_to_undo
    return none
  }

  expect app.design() == expected and app.page is none
  expect shown == ["It needs a housing of {expected.housing.text()}."]
  app.undo()
  expect app.design() == before.design()
  app.redo()
  expect app.design() == expected
  :taken(growth) = offer.outcome else panic("it was taken")
  growth
}

test "the last offer agrees with the slow model, and is one step of undo" (seed: u64) {
  _ = compare_drawn(seed)
}

test "the drawn layouts move each wall, leave each alone, and are sometimes refused" {
  set_time_limit(120s)
  taken = List.filled_by(200, seed => compare_drawn(u64(seed))).filter_map(growth => growth)
  expect 20 < taken.size < 180
  for wall in 0..4 {
    moved = taken.count(it => [it.left, it.right, it.bottom, it.top][wall] > 0)
    expect 10 < moved < taken.size - 10
  }
}
