// The page that lists the offers, and taking one of them.
import unicode
import ./app { App, Page }
import ./design { Amount }
import ./fraction { Fraction }
import ./geometry { Growth, decimal_text }
import ./refit
import ./room { Room }
import ./search { Findings, Offer }
import ./study { Study }
import ./wording { collision_text, gear_name, off_by_text, ratio_text }

// The offers are on a page's lines from `first_line` on. Each has one line, except that the cramped
// offer, which comes last, has all the rest.
pub data Listing {
  findings: Findings,
  first_line: Size,
  // This is for the cramped offer, if there is one.
  room: Room?,
  chosen: Size = 0,
  // Says why Enter didn't take the chosen offer.
  problem: Text = "",
}

fn listed(found: Findings) -> List<Offer> {
  if found.cramped is some(offer) { found.offers + [offer] } else { found.offers }
}

pub fn Listing.count(self) -> Size {
  @findings.offers.size + if @findings.cramped is none { 0 } else { 1 }
}

fn ratio_cells(ratio: Fraction, wanted: Amount) -> List<Text> {
  [ratio_text(:exact(ratio)), ratio.decimal_text(), off_by_text(ratio, wanted)]
}

// Returns a heading, and then a line for each offer.
fn table_lines(study: Study, found: Findings) -> List<Text> {
  present = found.gears.map(gear => study.assembly.gears[gear].gear.teeth)
  var heading = found.gears.map(gear => gear_name(study, gear))
  heading += ["Ratio", "Decimal", "Off by"]
  rows = listed(found).map(offer => {
    var cells = offer.teeth.map(teeth => "{teeth}") + ratio_cells(offer.ratio, found.wanted)
    if offer.teeth == present { cells.push("now") }
    cells
  })

  unicode.format_table([heading] + rows, List.filled(heading.size - 1, unicode.Align.right))
    .lines()
    .map(line => Text(line))
}

// `tried` is the design with the offer's teeth.
fn cramped_line(tried: Study, gears: [Size], offer: Offer) -> Text {
  collision = room.blocker(tried, gears)
    else tried.collisions.first_where(it => gears.any(gear => it.involves(:gear(gear))))
    else panic("those teeth collide")
  line = "No room for {ratio_text(:exact(offer.ratio))}. {collision_text(tried, collision)}"

  // This replaces any control characters in a name.
  unicode.format_table([[line]], []).trim_suffix("\n")
}

// Searches the selected setting, and shows what's found.
pub fn show(edit app: App) {
  study = app.study()
  found = search.find(study, app.selected.setting, app.rules)
  var lines: List<Text> = [
    "Present ratio: {ratio_cells(found.present, found.wanted).join("  ")}",
    "",
  ]
  if listed(found).is_empty() {
    lines.push("There's no offer, since no teeth meet all of the rules.")
  } else if found.offers.is_empty() {
    lines += ["There's no offer that fits, since no teeth meet all of the rules.", ""]
  }

  var listing = Listing { findings: found, first_line: lines.size + 1, room: none }
  if listing.count() > 0 { lines += table_lines(study, found) }
  if found.cramped is some(offer) {
    tried = Study(refit.with_teeth(study, found.gears, offer.teeth))
    lines.insert(lines.size - 1, cramped_line(tried, found.gears, offer))
    listing.room = room.find(tried, found.gears)
    if listing.room is some(:found(_, housing)) {
      lines.push("It needs a housing of {housing.text()}.")
    }
  }

  title = "Teeth for {decimal_text(found.wanted)} in {app.setting().name}"
  app.page = Page { ..Page(title, lines.join("\n")), listing }
}

// Takes the chosen offer, as one step of undo, and closes the list. If it can't be taken, the list
// stays open and says why.
pub fn take_chosen(edit app: App) {
  edit page = app.page else return
  edit listing = page.listing else return
  offer = listed(listing.findings).get(listing.chosen) else return
  growth = match listing.room {
    _ if listing.chosen < listing.findings.offers.size => Growth {}
    some(:found(needed, _)) => needed
    some(:refused(reason)) => {
      listing.problem = "That can't be taken. {reason}"
      return
    }
    none => panic("the cramped offer has its room")
  }

  gears = copy listing.findings.gears
  now = refit.checked(app.study(), app.selected.setting, gears, offer.teeth, growth)
    else panic("an offer does no harm")
  app.change((edit design) => design = now.design()) catch _ { panic("that isn't refused") }
  app.page = none
}
