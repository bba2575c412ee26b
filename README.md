# Gear Train Sketchpad

This program is for the first sketch of a gearbox, when you need to know whether the ratios that you want will fit inside the housing. You place shafts and gears on several planes, snap them into mesh, and mark the clutches that lock gears to shafts. It gives every shaft's exact speed in each clutch setting, and shows what's locked, what collides and what doesn't fit. It can also find the teeth for a ratio, and print a ratio table.

It fills the terminal and reads single keys. The terminal needs Unicode, and a size of about 80 × 24 or more.

## Sketching a gearbox
Build the program, and open a file that doesn't exist yet:

    stet build
    tmp/main box.json

Then press these keys to make a two-speed gearbox. At any point in the sketch, `?` lists all the keys.

| Keys | What they do |
|-|-|
| `s` `g` `18` Enter | Add the input shaft, with an 18-tooth gear. |
| `]` `g` `31` Enter `[` | Give it a second gear, on plane 2. |
| `s` `o` `g` `54` Enter | Add the output shaft, with 54 teeth on plane 1. |
| `m` | Jump into mesh. The arrows also move a shaft, and snap it into mesh. |
| `c` | Give that gear a clutch. First gear is now -3:1. |
| `a` Enter `]` `g` Enter `c` | Add second gear. The 41 teeth that fit are filled in for you. |
| `[` Enter | Engage both clutches, and see the gearbox lock. |
| `u` Space | Undo that, and go on to the next setting. |
| `r` Esc | Read the ratio table, and close it. |
| `q` | Quit. |

The design is now in box.json, and this prints its ratio table:

    tmp/main box.json --table

It prints:

    Ratios, as input turns : output turns, with the input at 1000 rpm.
    A minus sign means that a shaft turns against the input.

    Setting  Clutches   Ratio  Decimal  Output rpm  Wanted  Off by
    1st      B.1         -3:1       -3   ≈-333.333
    2nd      B.2       -41:31  ≈-1.323   ≈-756.098

    Turns of each shaft, for one turn of the input.

    Shaft        1st     2nd
    A (input)      1       1
    B (output)  -1/3  -31/41

    Mesh     Teeth  Module  Centers
    A.1 B.1  18:54       2    72 mm
    A.2 B.2  31:41       2    72 mm

    Nothing collides, and it all fits in 240 × 160 mm.

Gear B.2 is the one on shaft B and plane 2. A speed is in turns for each turn of the input, and a minus sign means the other way round. If a ratio or a shaft's speed is too long for its column on the screen, `r` has all of it.

## Finding teeth
The program can find the teeth for a setting's wanted ratio, without changing a module or the distance between any two shafts. Try it on a copy of the three-speed example:

    cp examples/three-speed.json three.json
    tmp/main three.json

| Keys | What they do |
|-|-|
| Space Space | Select 3rd. |
| `A` Tab `1.55` Enter | Give it a wanted ratio of 1.55. |
| `w` Enter | List the ten best offers. The form asks for the fewest teeth that a gear may have, and whether gears in mesh have to hunt, which means that their teeth have no common factor. |

The list begins like this:

    Present ratio: -41:31  ≈-1.323  ≈14.672% low

    A.3  B.3   Ratio  Decimal  Off by
     28   44   -11:7  ≈-1.571  ≈1.382% high
     29   43  -43:29  ≈-1.483  ≈4.338% low

↑ and ↓ choose an offer, and ← and → scroll a wide list. Enter takes the chosen offer, which `u` undoes. Esc or `q` closes the list and changes nothing.

Gears that meshes join together are a set, and change together. A set is left alone if another setting with a wanted ratio drives through it, or if it has a kept gear. `k` marks the selected gear as kept, such as a motor's pinion, or unmarks it. A search of over a million combinations is refused, so keep a gear to narrow it.

**An offer may change the ratio of a setting that has no wanted ratio,** and the list doesn't say so. To protect a setting's ratio, give it a wanted one.

### Making room
If nearer teeth would only collide, the list ends with one more offer, which is called the last offer. In a design that's short of room, it looks like this:

    No room for 12:1. C.2 doesn't fit in the housing.
     20   60   18   72     12:1       12  exact
    It needs a housing of 305 × 148 mm.

Enter takes its teeth, and moves the walls outward to make that housing. One `u` brings back the teeth, the housing and the shafts' places. If a larger housing wouldn't help, or would pass 100 m, the last offer shows no housing, and Enter says why it can't be taken.

## How your work is saved
Each change is saved as you make it. **No key leaves without saving,** not even Ctrl-C, and undo doesn't reach into an earlier session. So work on a copy if you may want the original back.

**A save splits a hard link.** The name that you opened gets the new design, and any other name keeps the old one. A symbolic link is followed, and stays a link.

If a change can't be saved, as when another program has changed the file, the screen says "Not saved". If that's still so when the program ends, the design is printed, and written to box.json.rescue, or to box.json.rescue2 and so on if that's taken. A rescue file opens like any design.

There is one known limit. Work that can't be saved may miss its rescue file if the terminal is stuck, so that it takes no output, and the program is then stopped from elsewhere. Closing that terminal, or letting it go on, does rescue the work.

## What's proved
`stet prove` proves these rules for every design. The proofs are about the calls that return, so they don't rule out a panic. They stop at the numbers, and don't cover the words or the drawing that show those.

- **Meshes.** Two gears are found in mesh exactly when they share a plane and a tooth size, and are within 0.01 mm of their center distance. A tooth more or less never meshes in the same place.
- **Speeds.** The speeds that are worked out obey every mesh's tooth counts and every engaged clutch exactly, and a driven part could have no other speed.
- **Ratios.** A setting's ratio is worked out from that setting's own speeds, and holds however the real gearbox turns. It's locked exactly when the input or the output is, and otherwise neutral exactly when there's an input and the output is idle.
- **Locks.** A part is marked locked exactly when it can't turn, whether or not the input drives it. A setting has a loop to report exactly when one of its parts is locked, and every locked gear is geared to a reported loop. The two speeds that a loop is said to demand differ, and a chain of meshes really gives each.
- **Collisions.** No collision is found exactly when every gear and shaft is inside the housing, every gear has room for its own shaft, and nothing overlaps on a plane except the teeth of gears in mesh. A stub counts from its first gear to its last. The collisions that are found name exactly the parts that break one of those rules.
- **The all-clear.** The screen's line of problems gives the all-clear exactly when the design fits and no part is locked in any setting.
- **Arrows.** With snapping on, a press moves the shaft the way that the arrow points, by at most four steps that way and one to either side, and ends in mesh or straight ahead on a grid line. If it ends out of mesh, no gear came into mesh on the way. If it goes less than a quarter of a step that way, it goes straight, or gains a mesh and gives none up. It's refused only within three steps of the sketchpad's edge.
- **Jumps.** `m` only goes to a better place: one where more of the shaft's own gears mesh than did, or just as many with more meshes in all. So it never goes where fewer of them mesh. For a shaft that's out of mesh it always finds a place, if another shaft has a matching gear with a center distance of up to 100 m. If there's a better place in line with another stub, it goes to the nearest such place, to within 0.001 mm.
- **Offers.** Each offer is checked as you take it, by working out the whole design afresh. It's proved that one which passes keeps every mesh, adds no mesh, lock or collision, and changes no kept gear. Any other setting that has both a ratio and a wanted ratio keeps its ratio.
- **Making room.** Taking an offer never moves a wall inward, and all the shafts move together, by as much as the left and bottom walls do. The room that gears need is worked out as the fewest whole millimeters for each wall. It's refused exactly when one of those gears collides with something other than a wall, or a length or a coordinate would pass 100 m.
- **The design stays consistent.** No edit or file can give a shaft two gears on one plane, repeat a shaft's or a setting's name, make two inputs or outputs, or engage a clutch in a setting that's gone. A file is checked for these as it's read.
- **Settings keep their clutches.** Renaming or removing a setting leaves each remaining one with exactly the clutches that it had, and a new setting has them all released.
- **Saving.** A change counts as saved only after a write has succeeded, and nothing but saving and rescuing writes a file. A rescue of the design is tried exactly when the last save fails, and it writes only by a call that refuses to replace a file.

## What's only tested
None of the following is proved. `stet test --scripts` tries it on examples and on generated cases, which can miss a fault.

- **The interface.** The keys, the forms, undo, the drawing and the edits that aren't named above are tested. So is turning speeds, ratios, locks and collisions into the words, rpm and percentages on the screen and in the table.
- **Fractions.** Reducing a fraction to its lowest terms is tested, and each division that this takes is checked to be exact as it runs. A 300-shaft train is compared with Python's fractions.
- **Locks.** Tests check that a locked group is reported just once, and which setting is named when the lock isn't in the selected one.
- **Arrows.** Tests check that a press gains a mesh that's in reach, picks the best place, slides, and gets free when the arrow is held. They use drawn layouts, in every direction and at every step size, where a gear has several partners, and where several gears only just mesh at once.
- **Jumps.** Where no place in line with a stub would do, tests on such layouts check that `m` goes to the nearest better place, and that it finds one for a shaft that's already in mesh.
- **The search for teeth.** Tests check that the ratios in the list are right, that the first offer is the nearest in the present housing, and that the last offer is the best that hits only walls. They also check that every offer meets the form's answers and passes the check above, and that you get the teeth you chose. The sets that may change, the offers and their order are compared with a slow model, which solves the whole design for each combination, on small drawn layouts. Searches of up to a million combinations are timed on a real terminal, with and without making room.
- **Making room.** Tests check that the room is worked out for the right gears, that the housing in the list is the one you get, and that one `u` undoes it all. They compare it with a model that moves a wall a millimeter at a time.
- **Saving.** Tests check that every change gets saved, that every way out reaches the last save, and that the file is checked again when you quit. They also check that the file or the rescue file reads back as you left it, and that someone else's changes aren't overwritten. Saving is tried with disk faults, crashes, links, two copies at once, and a file that's replaced or removed at any point in a session. Rescuing is tried with disk faults, three copies at once, every signal that the program catches, and a real terminal that's closed.

## Working on it
SPEC.md is the owner's brief, NOTES.md has the exact rules, and AGENTS.md has a map of the files.
