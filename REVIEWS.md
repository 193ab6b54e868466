# Reviews

## 2027-01-09, after tails (f5a6821)
**No bug found.**

### What I tried
All of it was from a separate program that added the package with `stet add`.
- **15,000 small jobs against a new brute-force model,** which also reroutes. Every sequence, length, stop, preview, error history and count of rounds agreed, and every sheet read back as its plan. The jobs had ties, flat and empty pictures, pegs in one place or on a cell's border or middle, positions and tails of a billion, the largest lengths and capacities, and up to five spools in mixed shades.
- **Jobs of the demo's size, changing one thing at a time:** 20 spools, a spare one too short for its tails, 8 grays, darkness from 1 to 255, 1,000 pegs, a square frame, and pictures made from a known sequence. The slowest was 40 layers, at 57 s. One plan with tails and 10 rounds had its preview, error, lengths and turns worked out again by the model, and another was the same on 1, 3 and 4 cores.
- **A million cells:** slow/large.stet took 91 s, and slow/large_layers.stet 73 s.
- **README's promises to a caller:** its example, `Picture`'s failures, the `.of` tests, a negative tail, a ring of a million pegs, and `stet prove deps`.

### For the owner to decide
These follow the written rules, so they aren't bugs, but each could surprise a user.
1. **Faint thread near the board's shade is never used.** On a white board, with a flat picture of shade 230 and thread of shade 230, a `darkness` of 4 winds over 7,000 stretches. A `darkness` of 3 winds none, and says that no stretch would improve the picture. One stretch's effect rounds to nothing, though many would add up to the picture. README's advice to add more spools can't help here.
2. **A stretch may run along a row of pegs.** With the demo's portrait and 240 pegs on a square frame, 62 of the 2,271 stretches pass straight through other pegs on the same side. On a real frame, those pegs are in the way, and the length allows nothing for going around them.

You have already settled these three, which still behave as you chose.
- **The sheet's "no further stretch would improve the picture" is only about the last peg.** Given two separate lines and one spool, it winds one line, leaves half the error, and says that. README explains it, but the sheet doesn't. A picture of 29 joined lines kept 63% of its error.
- **A repeated stretch counts in full.** On the bright portrait in black and white, 370 of 6,924 stretches are repeats. If each hid behind the first, the error would be 5% higher, and one cell would be 130 shades off the preview.
- **An unused spool parts two layers.** Two black stretches of darkness 100 on one cell give a preview of 55, or of 94 if an unused white spool is listed between them, though the same thread is wound.

## 2027-01-09, a second look (339df9b)
**No bug found.**

### What I tried
I looked where the review above didn't, mostly from separate programs that added the package.
- **Pictures that aren't square.** There were 60 jobs, from 1 × 1,500 to 300 × 100 cells, with shuffled pegs on rings from half to six times the picture's size, mixed shades, tails and rerouting. A separate model agreed with every preview, error and length, no peg was overfull, and every sheet read back as its sequences. The sequences stayed the same with the importances scaled, all shades inverted, rows of no importance added, or the shades of such cells changed.
- **Several calls at once,** by `tasks.map`, `cores.map`, `cores.compute` and `parallel.map`. Each gave the same plans as plain calls. So did a call that outlasted its deadline, and one made after a CPU limit had stopped three others.
- **Times, where two things meet:** layers with very faint thread, thick thread under thin and thin under thick, layers rerouted until settled, 2,500 pegs in rows across the board, and up to 200 spools on a drawing of ten lines. The drawing came out exactly, and spare spools didn't change it. The slowest job is the first one below.
- **"About as fast", from both tickets.** With one round, slow/large.stet takes 7.0 s before shades (3a75dfe), 5.7 s before tails (37998f7) and 5.6 s now, and ends at the same error.
- **Odd ends:** five-digit peg numbers on the sheet, a picture of 100 million columns and no rows, and a `Plan` made by hand without the newer fields.

A caller also builds for JavaScript and WebAssembly, but I didn't run those builds.

### For the owner to decide
Neither breaks a written rule.
1. **Each unused spool adds time, which README doesn't mention.** A bright portrait of a million cells on 500 pegs takes 21 s with five black spools and then five white, and no rerouting. With five more white ones listed first, which go unused, it takes 57 s to reach the same error. The ten lines at that size take 1 s with 10 spools and 25 s with 100. README's advice for a line drawing is to add more spools, and a user can't tell how many.
2. **In a coarse unit, a real ring won't quite give the preview.** `Peg.ring` rounds each peg to a whole position, and `cell_size` is 1 unless it's given. I planned the demo's portrait that way, with one black spool, and scored its sequence on evenly spaced pegs. The error was 8% above the plan's, and the worst cell was black for white or the reverse. It was 3% above with a `cell_size` of 4, as in README's example, and under 1% with 15. The length given was always enough. README offers a fine unit "if you need one", but doesn't say when you do.

One more named gap does little harm: the demo ends at `:round_limit`, with an error just 2% above the one that it settles at after 38 rounds.
