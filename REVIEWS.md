# Reviews

## 2027-01-09, after tails (f5a6821)
**No bug found.**

### What I tried
All of it was from a separate program that added the package with `stet add`.
- **15,000 small jobs against a new brute-force model,** which also reroutes. Every sequence, length, stop, preview, error history and count of rounds agreed, and every sheet read back as its plan. The jobs had ties, flat and empty pictures, pegs in one place or on a cell's border or middle, positions and tails of a billion, the largest lengths and capacities, and up to five spools in mixed shades.
- **Jobs of the demo's size, changing one thing at a time:** 20 spools, a spare one too short for its tails, 8 grays, darkness from 1 to 255, 1,000 pegs, a square frame, and pictures made from a known sequence. The slowest was 40 layers, at 57 s. One plan with tails and 10 rounds had its preview, error, lengths and turns worked out again by the model, and another was the same on 1, 3 and 4 cores.
- **A million cells:** slow/large.stet took 91 s, and slow/large_layers.stet 73 s.
- **README's promises to a caller:** its example, `Picture`'s failures, the `.of` tests, a negative tail, a ring of a million pegs, and `stet prove deps`.

### For the owner to decide
These follow the written rules, so they aren't bugs, but each could surprise a user.
1. **Faint thread near the board's shade is never used.** On a white board, with a flat picture of shade 230 and thread of shade 230, a `darkness` of 4 winds over 7,000 stretches. A `darkness` of 3 winds none, and says that no stretch would improve the picture. One stretch's effect rounds to nothing, though many would add up to the picture. README's advice to add more spools can't help here.
2. **A stretch may run along a row of pegs.** With the demo's portrait and 240 pegs on a square frame, 62 of the 2,271 stretches pass straight through other pegs on the same side. On a real frame, those pegs are in the way, and the length allows nothing for going around them.

You have already settled these three, which still behave as you chose.
- **The sheet's "no further stretch would improve the picture" is only about the last peg.** Given two separate lines and one spool, it winds one line, leaves half the error, and says that. README explains it, but the sheet doesn't. A picture of 29 joined lines kept 63% of its error.
- **A repeated stretch counts in full.** On the bright portrait in black and white, 370 of 6,924 stretches are repeats. If each hid behind the first, the error would be 5% higher, and one cell would be 130 shades off the preview.
- **An unused spool parts two layers.** Two black stretches of darkness 100 on one cell give a preview of 55, or of 94 if an unused white spool is listed between them, though the same thread is wound.
