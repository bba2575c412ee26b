import random
import ./assembly { Assembly }
import ./geometry { Mm, Teeth }
import ./design { Design, Setting }
import ./samples { add_shaft, gearbox }

test "the table of a gearbox that works" {
  var design = gearbox()
  design.replace_setting(1, Setting { name: "2nd", wanted_ratio: 1.3 })
  expect text(Study(design)) == """
    Ratios, as input turns : output turns, with the input at 1000 rpm.
    A minus sign means that a shaft turns against the input.

    Setting  Clutches    Ratio  Decimal  Output rpm  Wanted  Off by
    1st      B.1          -3:1       -3   ≈-333.333
    2nd      B.2        -41:31  ≈-1.323   ≈-756.098     1.3  ≈1.737% high
    Reverse  B.3           3:1        3    ≈333.333
    Neutral            neutral

    Turns of each shaft, for one turn of the input.

    Shaft        1st     2nd  Reverse  Neutral
    A (input)      1       1        1        1
    B (output)  -1/3  -31/41      1/3     idle
    C           -4/5    -4/5     -4/5     -4/5

    Mesh     Teeth  Module  Centers
    A.1 B.1  18:54       2    72 mm
    A.2 B.2  31:41       2    72 mm
    A.3 C.3  16:20       2    36 mm
    B.3 C.3  48:20       2    68 mm

    Nothing collides, and it all fits in 240 × 160 mm.

    """
}

test "locks and collisions are listed" {
  var design = gearbox()
  design.toggle_engaged(1, 2, 0)
  design.toggle_stub(2)
  expect text(Study(design)).lines().last_items(2) == [
    "Locked in 1st: A loop turns shaft B both -1/3 and -31/41 for each turn of shaft A.",
    "Collision: A.2 hits shaft C.",
  ]
}

test "a name can't send commands to the terminal" {
  var design = gearbox()
  design.rename_shaft(2, "\x1b[2J")
  design.replace_setting(0, Setting { name: "\x1b[2J" })
  design.toggle_stub(2)
  expect not text(Study(design)).contains("\x1b")
}

// Draws a row of shafts with three settings. Neighbors often mesh on several planes, which makes
// loops that agree and loops that don't.
fn draw_gearbox(edit rng: random.Rng) -> Design {
  var design = Design.new()
  for name in ["2nd", "3rd"] { design.add_setting(Setting { name }) }
  count = rng.between(2, 5)
  for shaft in 0..count {
    teeth: List<Teeth?> = if shaft % 2 == 0 { [20, 30, 30] } else { [40, 30, 30] }
    add_shaft(edit design, Mm(60 * shaft), 0, teeth)
    for plane in 1..=3 {
      if rng.chance(0.2) {
        design.remove_gear(shaft, plane)
      } else if rng.chance(0.5) {
        design.toggle_clutch(shaft, plane, rng.below(3))
        design.toggle_engaged(shaft, plane, rng.below(3))
      }
    }
  }

  design.give_role(rng.below(count), :output)
  design.give_role(rng.below(count), :input)
  design
}

// Returns the words of each line that's about this setting alone.
fn lines_about(name: Str, design: Design) -> List<List<Text>> {
  text(Study(design))
    .lines()
    .filter(line => line.starts_with(name) or line.starts_with("Locked in {name}:"))
    .map(line => line.words().map(word => Text(word)))
}

test "a setting's lines are its own, and say so if any of its parts is locked" (seed: u64) {
  var rng = random.new(seed)
  design = draw_gearbox(edit rng)
  for at, setting in design.settings {
    var alone = copy design
    for other in reverse 0..3 {
      if other != at { alone.remove_setting(other) }
    }

    lines = lines_about(setting.name, design)
    expect lines == lines_about(setting.name, alone)

    running = Assembly(design).run(setting)
    expect lines.count(words => words[0] == "Locked") == running.conflicts.size
    expect lines.any(words => words[0] == "Locked") == (running.shafts + running.gears).has(:locked)
  }
}

test "a ratio is compared with the one that's wanted, whichever way it turns" {
  var design = gearbox()
  design.replace_setting(0, Setting { name: "1st", wanted_ratio: 3 })
  design.replace_setting(1, Setting { name: "2nd", wanted_ratio: 1.3 })
  design.replace_setting(2, Setting { name: "Reverse", wanted_ratio: 3.2 })
  design.replace_setting(3, Setting { name: "Neutral", wanted_ratio: 1 })
  expect ratio_rows(Study(design)).map(row => row[6])
    == ["Off by", "exact", "≈1.737% high", "6.25% low", ""]
}
