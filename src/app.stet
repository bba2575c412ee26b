// The state of the sketchpad: the design and its history, and what's selected in it. It knows
// nothing about the screen.
import extra/tui
import ./assembly { Running }
import ./choices { Rules }
import ./design { Design, Gear, Setting, Shaft }
import ./forms { Form }
import ./geometry { Length, Plane }
import ./offers { Listing }
import ./refusal { Refusal }
import ./study { Study }

pub data Selection { shaft: Size = 0, plane: Plane = 1, setting: Size = 0 }

// Each level doubles the scale. At 0 everything is in sight.
pub type Zoom = Int where 0 <= it <= 20

data Version { design: Frozen<Design>, selected: Selection }

// Text that fills the screen until it's closed, with any offers below it. The longest line of
// either takes `width` columns, and `column` is how far they're scrolled sideways.
pub data Page { title: Text, lines: List<Text>, listing: Listing?, width: Size, column: Size = 0 }

pub fn Page.new(title: Str, take lines: List<Text>, take listing: Listing? = none) -> Page {
  listed = listing.map(it => it.items.flat_map(item => item.lines)) else []
  width = (lines + listed).map(line => tui.display_width(line)).max() else 0
  Page { title, lines, listing, width }
}

pub fn Page.of_text(title: Str, text: Str) -> Page {
  Page(title, text.lines().map(line => Text(line)))
}

pub type App {
  // The event loop copies the whole App for each key, so the large parts are shared.
  current: Frozen<Study>,
  past: List<Version> = [],
  future: List<Version> = [],
  pub selected: Selection = Selection {},
  // The last key moved the shaft, so another move is part of the same step of undo.
  pub is_moving: Bool = false,
  pub step: Length = 5,
  pub snaps: Bool = true,
  pub zoom: Zoom = 0,
  // The last answers to the form that finds teeth.
  pub rules: Rules = Rules {},
  pub form: Form? = none,
  pub page: Page? = none,
  pub notice: Text = "",
  // Unlike a notice, this stays until a save succeeds.
  pub save_problem: Text? = none,
}

pub fn App.new(take design: Design) -> App { App { current: Frozen.of(Study(design)) } }

pub fn App.study(self) -> read Study { @current.value }

pub fn App.design(self) -> read Design { @study().design() }

pub fn App.setting(self) -> read Setting { @design().settings[@selected.setting] }

pub fn App.running(self) -> read Running {
  claim result == @study().assembly.run(@setting())

  @study().runs[@selected.setting]
}

// This is none only while there are no shafts.
pub fn App.shaft(self) -> read Shaft? { @design().shafts.get(@selected.shaft) }

pub fn App.needed_shaft(self) -> read Shaft { @shaft() else fail Refusal.no_shaft }

pub fn App.gear(self) -> read Gear? { (try @shaft()).gear_on(@selected.plane) }

fn App.version(self) -> Version {
  Version { design: Frozen.of(@design()), selected: @selected }
}

// If what was selected is gone, the last of its kind is selected.
fn App.show(edit self, take design: Design) {
  @selected.shaft = min(@selected.shaft, max(design.shafts.size - 1, 0))
  @selected.setting = min(@selected.setting, design.settings.size - 1)
  @current = Frozen.of(Study(design))
}

// Every change to the design goes through here. One that's refused partway changes nothing.
pub fn App.change(edit self, joins_last: Bool = false, apply: fn(edit Design) fails Refusal) {
  var design = copy @design()
  apply(edit design)
  if design == @design() { return }

  if not joins_last { @past.push(@version()) }
  @future.clear()
  @show(design)
}

fn App.restore(edit self, version: Version) {
  @selected = version.selected
  @show(version.design.value)
}

pub fn App.undo(edit self) {
  version = @past.pop() else fail Refusal.nothing_to_undo
  @future.push(@version())
  @restore(version)
}

pub fn App.redo(edit self) {
  version = @future.pop() else fail Refusal.nothing_to_redo
  @past.push(@version())
  @restore(version)
}
