# Reviews

## 2027-01-09, at 047403e
**No bug found.** All of this was tried on the built program, on a real terminal:
- **Offers.** About 12,700 drawn layouts, with two to six shafts, idlers, loops, clutches, stubs, kept gears, hunting teeth and odd modules, against a new Python model of NOTES.md and the ticket. The offers, their order and ratios, the housing shown, the refusals, and the saved file after Enter, `u` and `U` all agreed. About 7,200 of them made room.
- **Keys.** About 960 sessions of 300 random keys and form entries, with resizing down to 1 × 1. None panicked, and undoing everything brought back the first design's teeth, places, housing and table. README.md's walk-through works. `m` went to the nearest place on about 1,500 drawn layouts.
- **Files.** Empty, cut short, doubled, with a repeated or unknown field, in the first format, behind a link, in a missing folder, and replaced while in use. Signals, Ctrl-C, Ctrl-Z and a closed terminal just after a change lost nothing.
- **Edges.** Wide, very long and control-character names, pasted text, odd numbers, the highest plane, a 30-digit ratio and a housing of 100 m. Half a million combinations among 1,000 gears list in 0.1 s.

### For the owner to decide
Each of these follows the written rules, but could hurt a user. The worst is first. Gears have module 2, and "the pair" and "the reducer" are the ticket's: 30 and 30 teeth 60 mm apart, and 20, 60, 20, 70.

1. **Work that can't be saved is lost with the terminal,** since there's no rescue file. Open a design, let another program re-indent the file, add three shafts and close the terminal. The shafts are nowhere. Re-indenting is enough to make every later save fail, and no key saves elsewhere. The screen does say "Not saved", but not while the ratio table is open.
2. **A last offer that can't be taken hides one that could.** Put the pair in 140 × 100, with A at 35, 35 and a bare Ø12 shaft D at 95, 82, and want 2. The first offer is 39% low. The last says "No room for -2:1. B.1 doesn't fit in the housing.", and Enter then says "A larger housing wouldn't help. B.1 hits shaft D." But 21, 39 is only 7% low and needs just 140 × 106, which she sees only if she guesses to want 1.857. Should the list also give the nearest teeth that a larger housing would mend? Should the line name the collision that blocks it?
3. **An offer can change another setting's ratio without saying so,** if that setting has no wanted ratio. Put the reducer in 400 × 300, at y = 150, with C.2 clutched in 1st. Add 45 teeth on B.3 and on C.3, clutched in 2nd. Want 12 in 1st, and take the second offer, 19, 61, 19, 71. 2nd goes from 3:1 to 61:19, and the list never mentioned it.
4. **"Nothing collides, and nothing is locked." is only about the selected setting.** Give README.md's two-speed box five settings, engage both clutches in the fifth, and select the first. On 80 × 24 the fifth is out of view, so nothing on the screen shows the lock.
5. **A save splits a hard link.** The name that was opened gets the new design, and the other keeps the old one. A symbolic link is followed, and stays a link.
