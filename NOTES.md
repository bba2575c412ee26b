# Notes

## Open questions
- **Does rule 8 have to hold on a terminal that stays open but has stopped taking output?** Today it doesn't, in one case. The last save waits for the screen to close, which waits for the terminal. Closing that terminal, or letting it go on, saves or rescues the work as usual. But SIGTERM, SIGINT, SIGQUIT or SIGHUP from elsewhere allows only five seconds, and if it's still stuck then, work that wasn't saved gets no rescue file.

## Rules that must always hold
1. **Every speed is exact.** It's the fraction that the tooth counts give, however long the train is, and each mesh reverses the direction.
2. **Gears mesh exactly when** they share a plane and a tooth size, and sit at the right distance.
3. **A loop that demands two speeds is shown as locked,** with all that's geared to it, and nothing that could turn is.
4. **A shaft that snaps is in mesh** where it lands, and every press moves it the way that the arrow points.
5. **An arrow doesn't jump over a mesh.** With snapping on, a press never carries a shaft through a place where one of its gears would come into mesh and then leaves it out of mesh.
6. **A held arrow doesn't crawl.** With snapping on, a press that takes the shaft less than a quarter of a step the arrow's way either goes straight, or gains a mesh and gives none up.
7. **If no collision is shown, it fits.** No part overlaps another or crosses the housing's wall.
8. **My sketch isn't lost.** It comes back as I left it, and a file that's damaged, or that someone else has changed, is never overwritten. When the program ends with work that it couldn't save, that work is in a rescue file if one can be made, and no file that was already there is replaced.
9. **Taking an offer does no harm.** It keeps every mesh, and adds no mesh, lock or collision.
10. **An offer leaves the rest alone.** It never changes a kept gear, or the ratio of another setting that has a wanted ratio.
11. **The first offer is the nearest.** No teeth that the rules of an offer allow in the present housing come nearer to the wanted ratio.
12. **The housing that the list shows is the one that I get,** and no wall ever moves inward.
13. **One `u` takes back an offer:** the teeth, the housing and every shaft's place.
14. **`m` never takes a shaft to where fewer of its gears mesh.**
15. **The all-clear shows only when** nothing collides and no part is locked in any setting.

## Other rules
- Positions are kept to 0.001 mm, and gears mesh within 0.01 mm of module × (teeth + teeth) / 2. There's no profile shift.
- There are only external spur gears on fixed, parallel shafts, and clutches that lock a gear to its own shaft. So there are no ring gears, no planet carriers, and no direct drive between two shafts in line.
- Tooth size is the metric module. Tips stand one module above the pitch circle, and roots 1.25 below it. Parts may touch, and no clearance is added.
- Numbers have up to three decimals, and one that's out of range or has more is refused. Coordinates and lengths go up to 100 m, modules from 0.05 to 100 mm, teeth from 3 to 10,000, and rpm and wanted ratios up to a million. Nothing limits how many shafts, planes or settings there are.
- The housing is a rectangle, seen along the shafts, and has no length. Its lower left corner is at 0, 0. A part may be moved outside it, which is a collision.
- A collision is reported, but doesn't change any speed.
- A shaft passes through every plane, unless it's a stub, which reaches only from its first gear to its last. A stub with no gears passes through them all.
- There's at most one input, which turns clockwise, and one output. A new shaft becomes the input if there's none.
- A shaft that nothing drives is "idle", and a setting is "LOCKED" if its input or its output is. Otherwise it's "no input" or "no output" if it lacks one, and "neutral" if its output is idle.
- If nothing collides and the selected setting has no locked part, but another setting has one, the line of problems names the first such setting, in the color of a lock. Otherwise that line shows and counts only the selected setting's locks, and the collisions.
- A wanted ratio is compared by size alone, whichever way the output turns.
- A new gear is offered the teeth that would mesh with the nearest gear on its plane, or else 20.
- A new clutch is engaged only in the selected setting, and a new setting has every clutch released.
- A place is better for a shaft than another if more of the shaft's own gears mesh there, or if just as many do and they have more meshes in all.
- An arrow moves only the selected shaft. With snapping off, it goes to the next line of a grid.
- With snapping on, a ring offers its nearest point to the grid point, the places where it meets another ring or is in line with a stub, and the places where it crosses the shaft's straight way, ahead or behind. A place is at a pair's exact center distance, or halfway between two rings that only just miss each other, and not anywhere else in the 0.01 mm around it. One that would break rule 6 is passed over, as if it weren't there, even if it's behind the shaft. So it doesn't count as a mesh near the grid point, and never makes a press skip one. Then the first of these that applies decides:
  - **It gains a mesh.** If there are places ahead, and within one step of the next grid point, where it would gain a mesh that it doesn't have now, it goes to the best of them. Of places that are just as good, the best is one in line with another stub, and then the nearest to that grid point.
  - **It goes to the grid point,** if there's no mesh within one step of that.
  - **It slides** to the best mesh within one step of the grid point, if that's at least a quarter of a step ahead, or is ahead and new.
  - **It pulls free.** It skips that grid point, and tries the two rules above on the next one, and so on. So a press near a mesh, even one that's behind the shaft, can take it up to two grid lines further. But it stops at any mesh on its straight way, such as the far side of the ring that it has just left.
- `m` goes to the nearest place in line with another stub that's better than where the shaft is, even if another place is nearer or better still. Two stubs can be in line if they reach no plane in common.
- Failing that, `m` goes to the nearest better place, or says that there's none. If there's none at the exact center distances, it takes one within the tolerance, though it may miss one that needs more than 0.008 mm of that. If the rings' nearest points are off the sketchpad, it tries each ring's left, right, lowest and highest points.
- `k` marks the selected gear as kept, or unmarks it. The mark is saved and can be undone, and stays when the gear is edited. Older files open with none kept.
- A set is all the gears that meshes join together. A setting uses a set if it has a ratio, and some way from input to output, through no part twice, takes one of the set's meshes. A fixed gear is a part of its own, so a way may cross B.1 as an idler, and later go through shaft B. A set is open if the selected setting uses it, no other setting with a wanted ratio does, and none of its gears is kept.
- `w` opens no form, and says why, if the setting has no wanted ratio, no ratio or no open set. It asks for the fewest teeth, from 3 to 10,000, and for hunting teeth, "yes" or "no". These start as 17 and no, and keep the last valid answers until the program ends, even if their search was refused.
- A set's choices are the tooth counts, from the fewest to 10,000, that keep its meshes. If the open sets' choices multiply to over a million, the search is refused, and the form stays open and suggests `k`. Up to that, the list comes within two seconds, with up to ten shafts and ten settings.
- An offer gives teeth to all the gears of the open sets, and changes no module. Only the last offer, below, moves a wall or a shaft. The same pairs mesh as now, and no others. Each of those gears has at least the fewest teeth, and is in no collision. With hunting teeth, no two of them that mesh have a common factor. No part is locked in any setting where it wasn't. An offer may unlock another setting, even one with a wanted ratio, since a locked setting has no ratio to keep.
- The best offer is the one whose exact percentage off the wanted ratio is least, high or low. Ties go to the fewest teeth added and removed in all, and then to fewer teeth on the first gear that differs, in order of shafts and then planes.
- The list has the present ratio and the best ten offers, and marks the present teeth "now". Enter takes the chosen one as one step of undo, or none if it changes nothing. Esc or `q` leaves with nothing changed.
- If teeth that come nearer than every offer fail only by colliding, a line under the list gives the ratio of one such choice, and a collision of one of those gears. If there's no offer, any teeth that fail only by colliding will do. Teeth that are just as near as the first offer don't count.
- Of the teeth that qualify, that line has the best of those that hit nothing but walls, even if their housing would pass 100 m. Only if there are none does it have the best of the rest, and then it names the same collision as Enter does.
- That line is the last offer. It shows its teeth, ratio, decimal and "off by" as the others do, with "now" if they're the present teeth, and the housing that it needs. ↓ reaches it after the others, and it's chosen from the start if there are none.
- Taking the last offer moves each wall outward by the fewest whole millimeters that put all the gears of the open sets inside that wall, where a tip may touch it. No wall moves for any other part. When the left or the bottom wall moves, every shaft's x or y goes up by as much, even that of a shaft outside the housing.
- The last offer can't be taken if the housing's width or height, or any shaft's x or y, would pass 100 m, or if one of its gears would hit a gear or a shaft, or be too small for its own shaft. That's so even if the design already has that very collision. It then shows no housing. Enter says why and changes nothing, and the list stays open. The reason stays until another offer is chosen.
- On the ratio table, the keys page and the list of offers, → stops once the end of the longest line is in view, so a page that fits doesn't move. A single ← then moves it back.
- A run of arrow presses is one step of undo. Undo goes back as far as the start of the session.
- Changes are saved about a quarter of a second after they're made, and the screen says "Not saved" if that fails or finds that something else has changed the file. So do the ratio table, the keys page and the list of offers. On the way out, a session that changed anything checks the file once more, and makes it again if it's gone. If it can't save, it writes a rescue file, prints the design and exits with 1, or by the signal that stopped it. The message names the rescue file, or says that it couldn't be written either.
- The ways out are `q`, Ctrl-C, a closed terminal, and any signal that can be caught and would end a program, such as SIGTERM or SIGUSR1. A signal that comes during the last save or the rescue is ignored.
- A rescue file's name is the one that was given, even if that's a link, with the first free one of ".rescue", ".rescue2", ".rescue3" and so on. A folder or a link takes a name too, and so does a rescue file that another copy is writing. The program writes no other file, and never removes a rescue file.
