# Notes

## Open questions
- **What is "the right distance"?** A shaft that sits at an angle to its neighbor has no exact decimal position. So positions are kept to 0.001 mm, and gears mesh within 0.01 mm of module × (teeth + teeth) / 2. There's no profile shift.
- **Which kinds of gear and clutch?** Only external spur gears on fixed, parallel shafts, and clutches that lock a gear to its own shaft. So there are no ring gears, no planet carriers, and no direct drive between two shafts in line.
- **What shape is the housing?** A rectangle, seen along the shafts. Planes have no thickness, so the length of the box isn't checked.

## Rules that must always hold
1. **Every speed is exact.** It's the fraction that the tooth counts give, however long the train is, and each mesh reverses the direction.
2. **Gears mesh exactly when** they share a plane and a tooth size, and sit at the right distance.
3. **A loop that demands two speeds is shown as locked,** with all that's geared to it, and nothing that could turn is.
4. **A shaft that snaps is in mesh** where it lands.
5. **If no collision is shown, it fits.** No part overlaps another or crosses the housing's wall.
6. **My sketch isn't lost.** It comes back as I left it, and a file that's damaged, or that someone else has changed, is never overwritten.
