# Gear Train Sketchpad

Place shafts and gears on several planes, snap them into mesh, and read every shaft's exact speed in each clutch setting. It shows what's locked, what collides and what doesn't fit in the housing, and it prints a ratio table. It needs a terminal with Unicode, of about 80 × 24 or more.

    stet build                                      # writes tmp/main
    tmp/main box.json                               # sketches in box.json, saving each change
    tmp/main examples/three-speed.json --table      # prints the ratio table

Press `?` for all the keys. These make a two-speed gearbox in a new file:

| Keys | What they do |
|-|-|
| `s` `g` `18` Enter | Add the input shaft, with an 18-tooth gear. |
| `]` `g` `31` Enter `[` | Give it a second gear, on plane 2. |
| `s` `o` `g` `54` Enter | Add the output shaft, with 54 teeth on plane 1. |
| ← until it says "Meshes with A.1", or `m` | Snap it into mesh. |
| `c` | Give that gear a clutch. First gear is now -3:1. |
| `a` Enter `]` `g` Enter `c` | Add second gear. The 41 teeth that fit are filled in for you. |
| `[` Enter | Engage both clutches, and see the box lock. `u` undoes that. |
| Space, `r`, `q` | Change the setting, read the ratio table, and quit. |

Gear B.2 is the one on shaft B and plane 2. A speed is in turns for each turn of the input, and a minus sign means the other way round. If a ratio or a shaft's speed is too long for its column, `r` has all of it.

If a change can't be saved, as when another program has changed the file, the screen says "Not saved". If that's still so when the program ends, the design is printed, and written to box.json.rescue, or to .rescue2 and so on if that's taken. A rescue file opens like any design. NOTES.md has the one known way to miss it.

## Finding teeth
It can find the teeth for a setting's wanted ratio, without changing a module or the distance between any two shafts.

| Keys | What they do |
|-|-|
| `A` Tab `1.55` Enter | Give the selected setting a wanted ratio. |
| `k` | Mark the selected gear as kept, such as a motor's pinion, or unmark it. |
| `w` Enter | List the ten best offers. The form asks for the fewest teeth, and whether gears in mesh have to hunt, with no common factor. |
| ↑ ↓, then Enter or Esc | Take an offer, which `u` undoes, or leave. ← and → scroll a wide list. |

Gears that meshes join together are a set, and change together. A set is left alone if it has a kept gear, or if another setting with a wanted ratio drives through it. A search of over a million combinations is refused, so keep a gear to narrow it.

### Making room
If nearer teeth would only collide, the list ends with one more offer. It has the best such teeth that hit nothing but walls, or failing that, the best of the rest. ↓ reaches it after the others, and if there are none, it's chosen from the start.

    No room for 12:1. C.2 doesn't fit in the housing.
     20   60   18   72     12:1       12  exact
    It needs a housing of 305 × 148 mm.

Enter takes its teeth, and moves each wall outward by the fewest whole millimeters that put all of the offer's gears inside it. A tip may touch a wall, and no wall moves for any other part. The lower left corner stays at 0, 0, so when the left or the bottom wall moves, every shaft's x or y goes up by as much. One `u` brings back the teeth, the housing and the shafts' places.

It shows no housing if it can't be taken. That's when a length or a coordinate would pass 100 m, or when one of its gears would hit a gear or a shaft, or be too small for its own shaft. No wall can mend such a collision, so the line names it. Enter then says why and changes nothing, and the list stays open.

## What's proved
The proofs are about the calls that return, so they don't rule out a panic. They stop at the numbers: the words and the drawing that show those are only tested.

- **Meshes.** Two gears are found in mesh exactly when they share a plane and a tooth size, and are within 0.01 mm of their center distance. A tooth more or less never meshes in the same place.
- **Speeds.** The speeds that are worked out obey every mesh's tooth counts and every engaged clutch exactly, and a driven part could have no other speed.
- **Ratios.** A setting's ratio is worked out from that setting's own speeds, and holds however the real gearbox turns. It's locked exactly when the input or the output is, and otherwise neutral exactly when there's an input and the output is idle.
- **Locks.** A part is marked locked exactly when it can't turn, whether or not the input drives it. A setting has a loop to report exactly when one of its parts is locked, and every locked gear is geared to a reported loop. The two speeds that a loop is said to demand differ, and a chain of meshes really gives each. That a locked group is reported just once is only tested.
- **Collisions.** None is found exactly when every gear and shaft is inside the housing, every gear has room for its own shaft, and nothing overlaps on a plane except the teeth of gears in mesh. A stub counts from its first gear to its last. The collisions that are found name exactly the parts that break one of those rules.
- **The all-clear.** The screen's line of problems gives the all-clear exactly when the design fits and no part is locked in any setting. Which setting it names when another one is locked is only tested.
- **Arrows.** With snapping on, a press moves the shaft the way that the arrow points, by at most four steps that way and one to either side, and ends in mesh or straight ahead on a grid line. If it ends out of mesh, no gear came into mesh on the way. If it goes less than a quarter of a step that way, it goes straight, or gains a mesh and gives none up. It's refused only within three steps of the sketchpad's edge. That it gains a mesh that's in reach, picks the best place, slides, and gets free when the arrow is held is only tested.
- **Jumps.** `m` only goes to a better place: one where more of the shaft's own gears mesh than did, or just as many with more meshes in all. So it never goes where fewer of them mesh. For a shaft that's out of mesh it always finds a place, if another shaft has a matching gear with a center distance of up to 100 m. If there's a better place in line with another stub, it goes to the nearest such place, to within 0.001 mm. Otherwise, that the place is the nearest, and that it finds one for a shaft that's already in mesh, are only tested.
- **Offers.** Each offer is checked as you take it, by working out the whole design afresh. It's proved that one which passes keeps every mesh, adds no mesh, lock or collision, and changes no kept gear. Any other setting that has both a ratio and a wanted ratio keeps its ratio. The search itself is only tested: that the ratios it lists are right, that the first offer is the nearest in the present housing, that the last is the best that hits only walls, that every offer meets the form's answers and passes the check, and that you get the teeth you chose.
- **Making room.** Taking an offer never moves a wall inward, and all the shafts move together, by as much as the left and bottom walls do. The room that gears need is worked out as the fewest whole millimeters for each wall. It's refused exactly when one of those gears collides with something other than a wall, or a length or a coordinate would pass 100 m. That it's worked out for the right gears, that the housing in the list is the one you get, and that one `u` undoes it all, are only tested.
- **The design stays consistent.** No edit or file can give a shaft two gears on one plane, repeat a shaft's or a setting's name, make two inputs or outputs, or engage a clutch in a setting that's gone. A file is checked for these as it's read.
- **Settings keep their clutches.** Renaming or removing a setting leaves each remaining one with exactly the clutches that it had, and a new setting has them all released.
- **Saving.** A change counts as saved only after a write has succeeded, and nothing but saving and rescuing writes a file. A rescue of the design is tried exactly when the last save fails, and it writes only by a call that refuses to replace a file. The rest is only tested: that every change gets saved, that every way out reaches that last save, that the file or the rescue file reads back as you left it, that someone else's changes aren't overwritten, and that the file is checked again when you quit.

## What's only tested
The keys, the forms, undo, the other edits, the drawing, and turning speeds, ratios, locks and collisions into the words, rpm and percentages on the screen and in the table. So is reducing a fraction to its lowest terms, though each division that this takes is checked to be exact as it runs.

Arrows and jumps are tested on drawn layouts, in every direction and at every step size, where a gear has several partners, and where several gears only just mesh at once. Saving is tested with disk faults, crashes, two copies at once and a file that's replaced or removed at any point in a session. Rescuing is tested with disk faults, three copies at once, every signal that it catches, and a real terminal that's closed. A 300-shaft train is compared with Python's fractions.

The open sets, the offers, their order and the line under the list are compared with a slow model, which solves the whole design for each combination, on small drawn layouts. Taking the last offer, and the housing that it shows, are compared with a model that moves a wall a millimeter at a time. Searches of up to a million combinations are timed on a real terminal, with and without making room.
