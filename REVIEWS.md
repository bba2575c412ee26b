# Reviews

## 2027-01-09, at 047403e
**No bug found.** All of this was tried on the built program, on a real terminal:
- **Offers.** About 12,700 drawn layouts, with two to six shafts, idlers, loops, clutches, stubs, kept gears, hunting teeth and odd modules, against a new Python model of NOTES.md and the ticket. The offers, their order and ratios, the housing shown, the refusals, and the saved file after Enter, `u` and `U` all agreed. About 7,200 of them made room.
- **Keys.** About 960 sessions of 300 random keys and form entries, with resizing down to 1 × 1. None panicked, and undoing everything brought back the first design's teeth, places, housing and table. README.md's walk-through works. `m` went to the nearest place on about 1,500 drawn layouts.
- **Files.** Empty, cut short, doubled, with a repeated or unknown field, in the first format, behind a link, in a missing folder, and replaced while in use. Signals, Ctrl-C, Ctrl-Z and a closed terminal just after a change lost nothing.
- **Edges.** Wide, very long and control-character names, pasted text, odd numbers, the highest plane, a 30-digit ratio and a housing of 100 m. Half a million combinations among 1,000 gears list in 0.1 s.

### For the owner to decide
Each of these follows the written rules, but could hurt a user. The worst is first. Gears have module 2, and "the pair" and "the reducer" are the ticket's: 30 and 30 teeth 60 mm apart, and 20, 60, 20, 70.

1. **Work that can't be saved is lost with the terminal,** since there's no rescue file. Open a design, let another program re-indent the file, add three shafts and close the terminal. The shafts are nowhere. Re-indenting is enough to make every later save fail, and no key saves elsewhere. The screen does say "Not saved", but not while the ratio table is open.
2. **A last offer that can't be taken hides one that could.** Put the pair in 140 × 100, with A at 35, 35 and a bare Ø12 shaft D at 95, 82, and want 2. The first offer is 39% low. The last says "No room for -2:1. B.1 doesn't fit in the housing.", and Enter then says "A larger housing wouldn't help. B.1 hits shaft D." But 21, 39 is only 7% low and needs just 140 × 106, which she sees only if she guesses to want 1.857. Should the list also give the nearest teeth that a larger housing would mend? Should the line name the collision that blocks it?
3. **An offer can change another setting's ratio without saying so,** if that setting has no wanted ratio. Put the reducer in 400 × 300, at y = 150, with C.2 clutched in 1st. Add 45 teeth on B.3 and on C.3, clutched in 2nd. Want 12 in 1st, and take the second offer, 19, 61, 19, 71. 2nd goes from 3:1 to 61:19, and the list never mentioned it.
4. **"Nothing collides, and nothing is locked." is only about the selected setting.** Give README.md's two-speed box five settings, engage both clutches in the fifth, and select the first. On 80 × 24 the fifth is out of view, so nothing on the screen shows the lock.
5. **A save splits a hard link.** The name that was opened gets the new design, and the other keeps the old one. A symbolic link is followed, and stays a link.

## 2027-01-09, at 1df261d
**Two small bugs, both in moving a shaft.** Neither loses data or shows a wrong speed. This review looked where the last one didn't, on the built program, on a real terminal:
- **Arrows.** About 119,000 presses on 990 drawn layouts, at steps from 0.01 to 100 mm, against a new Python model of NOTES.md. All but 28 agreed to within 0.003 mm. Those 28 were all at the 0.01 mm step, and are bug 2.
- **Figures and words.** About 2,300 drawn layouts, with clutches, stubs, loops and missing roles, against another model. The ratios, speeds, directions, rpm, percentages, partners, collisions and the number of locked groups all agreed, on the screen and in `--table`.
- **Keys.** 60 sessions came out the same typed slowly and all at once. A change is saved while a form or a page is open, and while an arrow is held.
- **Files.** Long and non-UTF-8 names, permissions, dangling and redirected links, a byte-order mark, pipes, a write that's cut short, two copies at once, a file that's moved away, and 60 kills around the time of a save. No file was damaged, and none was left behind.
- **Size.** Among 1,000 shafts, an arrow, `m` or an edit takes about 0.1 s. 10,000 edits take 3.5 s in all. Searches of nearly a million combinations, built so that most beat the one before, take at most 0.4 s.

### Bugs
Gears have module 2 and are fixed, and shafts are Ø12 through shafts unless they're called stubs.

1. **`m` can go where fewer of the shaft's gears mesh, and can deny a place where more would.** Both cases have the input A with 20 teeth on plane 1, B with 40 and 20 on planes 1 and 2, and the output C with 40 on plane 2.
   - **Input:** in 500 × 300, put A at 60, 150, B at 120, 150 and C at 180, 150. Add D at 300, 60, E at 420, 60 and F at 360, 120, each with 20 teeth on plane 1. Select B, and press `m`.
     **Right answer:** B stays, since both of its gears already mesh. README.md says, under "What's proved", that "`m` only goes where more of the shaft's gears mesh than did".
     **What it did:** B jumped to 360, 60, where only B.1 meshes, with D, E and F. The ratio went from 4:1 to neutral. `u` is the way back.
   - **Input:** in 400 × 300, put A at 60, 200, B at 120, 200 and C, a stub, at 60, 80. Add D at 180, 200, with 20 teeth on plane 1. Only B.1 meshes, with A and D. Select B, and press `m`.
     **Right answer:** B goes to 60, 140, where both of its gears mesh. NOTES.md says that `m` goes to "the nearest place where more of the shaft's gears mesh". Typing that place gives 4:1, and nothing collides.
     **What it did:** it said "There's no place where more of this shaft's gears would mesh."

   The owner may prefer what it does, since the same words would stop `m` from taking an idler from one neighbor to both. Then it's README.md, NOTES.md and that message that are wrong.
2. **At the 0.01 mm step, an arrow can miss a mesh that's in reach.** In the drawn layouts it landed at most 0.016 mm from the right place.
   - **Input:** put the input A at 60, 150, with 30 teeth on plane 1, and the output C at 180.016, 150, with 30 on plane 2. Put B at 119.99, 150, with 30 on both planes. Select B, press `,` five times, and then →.
     **Right answer:** 120.008, 150, where both gears mesh and the ratio is 1:1. That's halfway between two rings that only just miss, ahead, and within a step of the grid point, so NOTES.md's "It gains a mesh" applies. A step of 0.1 mm does go there.
     **What it did:** it went to 120, 150, and showed neutral and "B.2 hits C.2". A second press got there.

### For the owner to decide
These follow the written rules. The last review's five points still stand.

1. **A stray key can't be taken back after quitting, even with Ctrl-C.** Open a copy of the three-speed example, press `X`, which is the capital of the key that deletes one gear, and then Ctrl-C. Shaft A and its four gears are gone from the file, and the next session says "There's nothing to undo." Nothing asks first, and no key leaves without saving.
2. **"Exact" ignores the direction.** In that example, want 3 in Reverse. It says "exact" for 3:1, just as 1st does for -3:1, and a wanted ratio of -3 is refused. So only the ratio's sign and the arrows would show a reverse gear that turns the wrong way.
