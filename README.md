# Gear Train Sketchpad

Place shafts and gears on several planes, snap them into mesh, and read every shaft's exact speed in each clutch setting. It shows what's locked, what collides and what doesn't fit in the housing, and it prints a ratio table. It needs a terminal with Unicode, of about 80 × 24 or more.

    stet build                                      # writes tmp/main
    tmp/main box.json                               # sketches in box.json, saving each change
    tmp/main examples/three-speed.json --table      # prints the ratio table

Press `?` for all the keys. These make a two-speed gearbox in a new file:

| Keys | What they do |
|-|-|
| `s` `g` `18` Enter | Add the input shaft, with an 18-tooth gear. |
| `]` `g` `31` Enter `[` | Give it a second gear, on plane 2. |
| `s` `o` `g` `54` Enter | Add the output shaft, with 54 teeth on plane 1. |
| ← until it says "Meshes with A.1", or `m` | Snap it into mesh. |
| `c` | Give that gear a clutch. First gear is now -3:1. |
| `a` Enter `]` `g` Enter `c` | Add second gear. The 41 teeth that fit are filled in for you. |
| `[` Enter | Engage both clutches, and see the box lock. `u` undoes that. |
| Space, `r`, `q` | Change the setting, read the ratio table, and quit. |

Gear B.2 is the one on shaft B and plane 2. A speed is in turns for each turn of the input, and a minus sign means the other way round. If a fraction is too long for its column, `r` has all of it.

## What's proved
- **Meshes.** Two gears are found in mesh exactly when they share a plane and a tooth size, and are within 0.01 mm of their center distance. A tooth more or less never meshes in the same place.
- **Speeds.** The speeds that are worked out obey every mesh's tooth counts and every engaged clutch exactly, and a driven part could have no other speed.
- **Locks.** A part is marked locked exactly when it can't turn, whether or not the input drives it.
- **Snapping.** Any place that snapping picks is one where the shaft's gear meshes. With snapping on, an arrow that moves a shaft moves it the way that it points, and ends in mesh or straight ahead on a grid line. That it finds a mesh, picks the best one and never jumps over one is only tested.
- **Collisions.** If none is found, every gear and shaft is inside the housing, every gear has room for its own shaft, and nothing overlaps on a plane except the teeth of gears in mesh. Which planes a stub shaft reaches, and which parts a collision names, are only tested.
- **The design stays consistent.** No edit or file can give a shaft two gears on one plane, repeat a shaft's or a setting's name, make two inputs or outputs, or engage a clutch in a setting that's gone.

## What's only tested
The keys, the forms, undo, the drawing, and turning speeds into the ratios and words on the screen and in the table. So is reducing a fraction to its lowest terms, though each division that this takes is checked to be exact as it runs. Saving is tested with disk faults, crashes and two copies at once, and a 300-shaft train is compared with Python's fractions.
