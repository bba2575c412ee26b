// The page that lists the offers, and taking one of them.
import unicode
import ./app { App, Complaint, Page }
import ./design { Amount }
import ./fraction { Fraction }
import ./geometry { decimal_text }
import ./refit
import ./search { Findings, Offer }
import ./study { Ratio, Study, off_by_text }

// The offers are on a page's lines from `first_line` on, one on each.
pub data Listing { findings: Findings, first_line: Size, chosen: Size = 0 }

// Complains if there's nothing to search for in the selected setting.
pub fn check_setting(app: App) {
  _ = search.Problem(app.study(), app.selected.setting) catch refusal {
    fail Complaint { message: refusal.message }
  }
}

fn ratio_cells(ratio: Fraction, wanted: Amount) -> List<Text> {
  [Ratio.exact(ratio).text(), ratio.decimal_text(), off_by_text(ratio, wanted)]
}

fn table_text(study: Study, found: Findings) -> Text {
  if found.offers.is_empty() {
    return "There's no offer, since no teeth meet all of the rules.\n"
  }

  present = found.gears.map(gear => study.assembly.gears[gear].gear.teeth)
  var heading = found.gears.map(gear => study.gear_name(gear))
  heading += ["Ratio", "Decimal", "Off by"]
  rows = found.offers.map(offer => {
    var cells = offer.teeth.map(teeth => "{teeth}") + ratio_cells(offer.ratio, found.wanted)
    if offer.teeth == present { cells.push("now") }
    cells
  })

  unicode.format_table([heading] + rows, List.filled(heading.size - 1, unicode.Align.right))
}

fn cramped_text(study: Study, gears: [Size], offer: Offer) -> Text {
  tried = Study(refit.with_teeth(study, gears, offer.teeth))
  collision = tried.collisions.first_where(it => gears.any(gear => it.involves(:gear(gear))))
    else panic("those teeth collide")
  line = "No room for {Ratio.exact(offer.ratio).text()}. {tried.collision_text(collision)}"

  // This replaces any control characters in a name.
  unicode.format_table([[line]], [])
}

// Searches the selected setting, and shows what's found.
pub fn show(edit app: App) {
  study = app.study()
  found = search.find(study, app.selected.setting, app.rules) catch refusal {
    fail Complaint { message: refusal.message }
  }

  var text = "Present ratio: {ratio_cells(found.present, found.wanted).join("  ")}\n\n"
  first_line = text.lines().size + 1
  text += table_text(study, found)
  if found.cramped is some(offer) { text += "\n" + cramped_text(study, found.gears, offer) }

  title = "Teeth for {decimal_text(found.wanted)} in {app.setting().name}"
  app.page = Page { ..Page(title, text), listing: Listing { findings: found, first_line } }
}

// Takes the chosen offer, as one step of undo, and closes the list.
pub fn take_chosen(edit app: App) {
  listing = app.page?.listing else return
  offer = listing.findings.offers.get(listing.chosen) else return
  now = refit.checked(app.study(), app.selected.setting, listing.findings.gears, offer.teeth)
    else panic("an offer does no harm")
  app.change((edit design) => design = now.design()) catch _ { panic("that isn't refused") }
  app.page = none
}
