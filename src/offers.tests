import random
import ./choices { Rules }
import ./geometry { Housing, Mm }
import ./model

// Returns a drawn layout, in a housing of any size and place, with its last offer chosen.
fn with_last_offer(edit rng: random.Rng) -> App {
  loop {
    var design = model.layout(edit rng)
    model.shift(edit design, Mm.units(-rng.below(40_000)), Mm.units(-rng.below(40_000)))
    design.housing = Housing {
      width: Mm.units(rng.between(1, 120_000)),
      height: Mm.units(rng.between(1, 120_000)),
    }

    var app = App(design)
    app.rules = Rules { fewest_teeth: rng.between(6, 11), is_hunting: rng.chance(0.2) }
    show(edit app) catch _ { continue }
    edit page = app.page else panic("the list is open")
    if edit page.listing is some(listing) and listing.findings.cramped is not none {
      listing.chosen = listing.count() - 1
      return app
    }
  }
}

// Takes the last offer of a drawn layout, and returns how the walls moved if it wasn't refused.
fn compare_drawn(seed: u64) -> Growth? {
  var rng = random.new(seed)
  before = with_last_offer(edit rng)
  page = before.page else panic("the list is open")
  listing = page.listing else panic("the page is a list")
  offer = listing.findings.cramped else panic("there's a last offer")
  shown = page.lines.filter(line => line.contains(" × "))
  var app = copy before
  take_chosen(edit app)

  expected = model.with_room(before.study(), listing.findings.gears, offer.teeth) else {
    expect shown.is_empty() and app.design() == before.design()
    after = app.page?.listing else panic("the list stays open")
    (_, some(collision)) = after.problem.cut_text("wouldn't help. ") else panic("it says why")
    expect page.lines.any(line => line.starts_with("No room for ") and line.ends_with(collision))
    expect app.undo() fails Complaint { .. }
    return none
  }

  expect app.design() == expected and app.page is none
  expect shown == ["It needs a housing of {expected.housing.text()}."]
  app.undo()
  expect app.design() == before.design()
  app.redo()
  expect app.design() == expected
  some(:found(growth, _)) = listing.room else panic("it was taken")
  growth
}

test "the last offer agrees with the slow model, and is one step of undo" (seed: u64) {
  _ = compare_drawn(seed)
}

test "the drawn layouts move each wall, leave each alone, and are sometimes refused" {
  set_time_limit(120s)
  taken = List.filled_by(200, seed => compare_drawn(u64(seed))).filter_map(growth => growth)
  expect 20 < taken.size < 180
  for wall in 0..4 {
    moved = taken.count(it => [it.left, it.right, it.bottom, it.top][wall] > 0)
    expect 10 < moved < taken.size - 10
  }
}
