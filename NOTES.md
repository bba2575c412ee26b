# Notes
There are no open questions. SPEC.md and README.md give the rules that aren't here.

## Rules that must always hold
1. **Every speed is exact.** It's the fraction that the tooth counts give, however long the train is, and each mesh reverses the direction.
2. **Gears mesh exactly when** they share a plane and a tooth size, and sit at the right distance.
3. **A loop that demands two speeds is shown as locked,** with all that's geared to it, and nothing that could turn is.
4. **A shaft that snaps is in mesh** where it lands, and every press moves it the way that the arrow points.
5. **An arrow doesn't jump over a mesh.** With snapping on, a press never carries a shaft through a place where one of its gears would come into mesh and then leaves it out of mesh.
6. **A held arrow doesn't crawl.** With snapping on, a press that takes the shaft less than a quarter of a step the arrow's way either goes straight, or gains a mesh and gives none up.
7. **If no collision is shown, it fits.** No part overlaps another or crosses the housing's wall.
8. **My sketch isn't lost.** It comes back as I left it, and a file that's damaged, or that someone else has changed, is never overwritten. When the program ends with work that it couldn't save, that work is in a rescue file if one can be made, and no file that was already there is replaced. The owner accepts one limit: that work may miss its rescue file if the terminal is stuck, and the program is then stopped from elsewhere. SIGTERM, SIGINT, SIGQUIT and SIGHUP allow five seconds, and the last save waits for the screen to close.
9. **Taking an offer does no harm.** It keeps every mesh, and adds no mesh, lock or collision.
10. **An offer leaves the rest alone.** It never changes a kept gear, or the ratio of another setting that has a wanted ratio.
11. **The first offer is the nearest.** No teeth that the rules of an offer allow in the present housing come nearer to the wanted ratio.
12. **The housing that the list shows is the one that I get,** and no wall ever moves inward.
13. **One `u` takes back an offer:** the teeth, the housing and every shaft's place.
14. **`m` never takes a shaft to where fewer of its gears mesh.**
15. **The all-clear shows only when** nothing collides and no part is locked in any setting.

## Other rules
### The design
- Positions are kept to 0.001 mm, and the right distance for a mesh is within 0.01 mm of module × (teeth + teeth) / 2. There's no profile shift.
- There are only external spur gears on fixed, parallel shafts, and clutches that lock a gear to its own shaft. So there are no ring gears, no planet carriers, and no direct drive between two shafts in line.
- Tooth size is the metric module. Tips stand one module above the pitch circle, and roots 1.25 below it. Parts may touch each other or a wall, and no clearance is added.
- Numbers have up to three decimals, and one that's out of range or has more is refused. Coordinates and lengths go up to 100 m, modules from 0.05 to 100 mm, teeth from 3 to 10,000, and rpm and wanted ratios up to a million. Nothing limits how many shafts, planes or settings there are.
- The housing is a rectangle, seen along the shafts, and has no length. Its lower left corner is at 0, 0. A part may be moved outside it, which is a collision. No collision changes a speed.
- A shaft passes through every plane, unless it's a stub, which reaches only from its first gear to its last. A stub with no gears passes through them all. Two stubs can be in line if they reach no plane in common.
- There's at most one input, which turns clockwise, and one output. A new shaft becomes the input if there's none.
- A new gear's form suggests the teeth that would mesh with the nearest gear on its plane, or else 20.
- A new clutch is engaged only in the selected setting.
- A gear's mark as kept is saved, can be undone, and stays when the gear is edited. Older files open with none kept.

### The screen
- A shaft that nothing drives is "idle", and a setting is "LOCKED" if its input or its output is. Otherwise it's "no input" or "no output" if it lacks one, and "neutral" if its output is idle.
- A wanted ratio is compared by size alone, whichever way the output turns.
- The line of problems shows and counts the selected setting's locks, and the collisions. If there are none, but another setting has a locked part, it names the first such setting, in the color of a lock.
- On the ratio table, the keys page and the list of offers, → stops once the end of the longest line is in view, so a page that fits doesn't move. A single ← then moves it back.
- A run of arrow presses is one step of undo. Undo goes back as far as the start of the session.

### Moving a shaft
- A place is better for a shaft than another if more of the shaft's own gears mesh there, or if just as many do and they have more meshes in all.
- An arrow moves only the selected shaft. With snapping off, it goes to the next line of a grid.
- With snapping on, the places that count on a ring are its nearest point to the grid point, the places where it meets another ring or is in line with a stub, and the places where it crosses the shaft's straight way, ahead or behind. A place is at a pair's exact center distance, or halfway between two rings that only just miss each other, and not anywhere else in the 0.01 mm around it. One that would break rule 6 is passed over, as if it weren't there, even if it's behind the shaft. So it doesn't count as a mesh near the grid point, and never makes a press skip one. Then the first of these that applies decides:
  - **It gains a mesh.** If there are places ahead, and within one step of the next grid point, where it would gain a mesh that it doesn't have now, it goes to the best of them. Of places that are just as good, the best is one in line with another stub, and then the nearest to that grid point.
  - **It goes to the grid point,** if there's no mesh within one step of that.
  - **It slides** to the best mesh within one step of the grid point, if that's at least a quarter of a step ahead, or is ahead and new.
  - **It pulls free.** It skips that grid point, and tries the two rules above on the next one, and so on. So a press near a mesh, even one that's behind the shaft, can take it up to two grid lines further. But it stops at any mesh on its straight way, such as the far side of the ring that it has just left.
- `m` goes to the nearest better place that's in line with another stub, even if another place is nearer or better still. Failing that, it goes to the nearest better place, or says that there's none. If there's none at the exact center distances, it takes one within the tolerance, though it may miss one that needs more than 0.008 mm of that. If the rings' nearest points are off the sketchpad, it tries each ring's left, right, lowest and highest points.

### Finding teeth
- A setting uses a set of gears if it has a ratio, and some way from input to output, through no part twice, takes one of the set's meshes. A fixed gear is a part of its own, so a way may cross B.1 as an idler, and later go through shaft B. A set is open if the selected setting uses it, no other setting with a wanted ratio does, and none of its gears is kept.
- `w` opens no form, and says why, if the setting has no wanted ratio, no ratio or no open set. The form's answers start as 17 and "no", and the last valid ones are kept until the program ends, even if their search was refused.
- A set's choices are the tooth counts, from the fewest to 10,000, that keep its meshes. The open sets' choices multiply to give the combinations. If there are over a million, the form stays open and suggests `k`. Up to that, the list comes within two seconds, with up to ten shafts and ten settings.
- An offer gives teeth to all the gears of the open sets. Each of those gears has at least the fewest teeth, and is in no collision. An offer may unlock another setting, even one with a wanted ratio, since a locked setting has no ratio to keep.
- The best offer is the one whose exact percentage off the wanted ratio is least, high or low. Ties go to the fewest teeth added and removed in all, and then to fewer teeth on the first gear that differs, in order of shafts and then planes.
- The list shows the present ratio, and marks the present teeth "now". Taking an offer that changes nothing is no step of undo.
- The last offer is the only one that moves a wall or a shaft.
  - **Its teeth** fail only by colliding, and are strictly nearer than every other offer. They're the best of those that hit nothing but walls, even if their housing would pass 100 m, or failing that, the best of the rest. The list names a collision of one of their gears, which is the one that blocks them if any does. It's chosen from the start if there's no other offer.
  - **Taking it** moves each wall outward by the fewest whole millimeters that put all the gears of the open sets inside that wall. No wall moves for any other part. When the left or the bottom wall moves, every shaft's x or y goes up by as much, even that of a shaft outside the housing.
  - **It can't be taken** if the housing's width or height, or any shaft's x or y, would pass 100 m, or if one of its gears would hit a gear or a shaft, or be too small for its own shaft. That's so even if the design already has that very collision. It then shows no housing. Enter says why and changes nothing, and the list stays open. The reason stays until another offer is chosen.

### Saving
- A change is saved about a quarter of a second after it's made, and "Not saved" shows on every page while that fails.
  - **The ways out** are `q`, Ctrl-C, a closed terminal, and any signal that can be caught and would end a program, such as SIGTERM or SIGUSR1. On each, a session that changed anything checks the file once more, and makes it again if it's gone. A signal that comes during that last save or the rescue is ignored.
  - **If the last save fails,** the exit is 1, or by the signal that stopped the program. The message names the rescue file, or says that it couldn't be written either.
  - **A rescue file** is named for the path that was given, even if that's a link. A folder or a link takes up a name as a file does, and so does a rescue file that another copy is writing. The program writes no other file, and never removes a rescue file.
