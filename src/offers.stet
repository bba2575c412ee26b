// The page that lists the offers, and taking one of them.
import unicode
import ./app { App, Page }
import ./design { Amount }
import ./fraction { Fraction }
import ./geometry { Growth, Teeth, decimal_text }
import ./refit
import ./room
import ./search { Findings, Offer }
import ./study { Study }
import ./wording { collision_text, gear_name, off_by_text, ratio_text }

// What Enter does with an offer.
pub type Outcome =
  | taken(Growth)  // Only the last offer moves any wall.
  | refused(reason: Text)

// An offer as it's listed.
pub data Item { teeth: List<Teeth>, lines: List<Text>, outcome: Outcome }

// The offers that can be chosen, which come below their page's own lines.
pub data Listing {
  // These are the gears that each item's teeth are for.
  gears: List<Size>,
  items: List<Item> where it.size > 0,
  chosen: Size = 0,
  // Says why Enter didn't take the chosen offer.
  problem: Text = "",
}

fn ratio_cells(ratio: Fraction, wanted: Amount) -> List<Text> {
  [ratio_text(:exact(ratio)), ratio.decimal_text(), off_by_text(ratio, wanted)]
}

// Returns a heading, and a row for each of the offers, with their columns lined up.
fn tabulate(study: Study, found: Findings, offers: [Offer]) -> (Text, List<Text>) {
  present = found.gears.map(gear => study.assembly.gears[gear].gear.teeth)
  var heading = found.gears.map(gear => gear_name(study, gear))
  heading += ["Ratio", "Decimal", "Off by"]
  rows = offers.map(offer => {
    var cells = offer.teeth.map(teeth => "{teeth}") + ratio_cells(offer.ratio, found.wanted)
    if offer.teeth == present { cells.push("now") }
    cells
  })

  text = unicode.format_table([heading] + rows, List.filled(heading.size - 1, unicode.Align.right))
  lines = text.lines()
  (lines[0], lines[1..].map(line => Text(line)))
}

// Above its row, the last offer says what's in its way. Below, it has any housing that would help.
fn last_item(study: Study, gears: [Size], offer: Offer, row: Str) -> Item {
  tried = Study(refit.with_teeth(study, gears, offer.teeth))
  needed = room.find(tried, gears)
  collision = if needed is :blocked(blocker) {
    blocker
  } else {
    tried.collisions.first_where(it => gears.any(gear => it.involves(:gear(gear))))
      else panic("those teeth collide")
  }

  obstacle = collision_text(tried, collision)
  no_room = "No room for {ratio_text(:exact(offer.ratio))}. {obstacle}"

  // format_table replaces any control characters in a name.
  var lines: List<Text> = [unicode.format_table([[no_room]], []).trim_suffix("\n"), row]
  if needed is :found(_, housing) { lines.push("It needs a housing of {housing.text()}.") }
  outcome: Outcome = match needed {
    :found(growth, _) => :taken(growth)
    :blocked(_) => :refused("A larger housing wouldn't help. {obstacle}")
    :refused(refusal) => :refused(refusal.message)
  }

  Item { teeth: offer.teeth, lines, outcome }
}

fn page_of(study: Study, found: Findings, title: Str) -> Page {
  var lines: List<Text> = [
    "Present ratio: {ratio_cells(found.present, found.wanted).join("  ")}",
    "",
  ]

  offers = if found.last_offer is some(last) { found.offers + [last] } else { found.offers }
  if offers.is_empty() {
    lines.push("There's no offer, since no teeth meet all of the rules.")
    return Page(title, lines)
  }

  if found.offers.is_empty() {
    lines += ["There's no offer that fits, since no teeth meet all of the rules.", ""]
  }

  (heading, rows) = tabulate(study, found, offers)
  items = List.filled_by(offers.size, at => {
    if at < found.offers.size {
      Item { teeth: offers[at].teeth, lines: [rows[at]], outcome: :taken(Growth {}) }
    } else {
      last_item(study, found.gears, offers[at], rows[at])
    }
  })

  Page(title, lines + [heading], Listing { gears: found.gears, items })
}

// Searches the selected setting, and shows what's found.
pub fn show(edit app: App) {
  found = search.find(app.study(), app.selected.setting, app.rules)
  title = "Teeth for {decimal_text(found.wanted)} in {app.setting().name}"
  app.page = page_of(app.study(), found, title)
}

// Takes the chosen offer, as one step of undo, and closes the list. If it can't be taken, the list
// stays open and says why.
pub fn take_chosen(edit app: App) {
  edit page = app.page else return
  edit listing = page.listing else return
  (gears, item) = (copy listing.gears, copy listing.items[listing.chosen])
  match item.outcome {
    :refused(reason) => listing.problem = "That can't be taken. {reason}"
    :taken(growth) => {
      now = refit.checked(app.study(), app.selected.setting, gears, item.teeth, growth)
        else panic("an offer does no harm")
      app.change((edit design) => design = now.design()) catch _ { panic("that isn't refused") }
      app.page = none
    }
  }
}
