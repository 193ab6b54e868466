# Notes

## Open questions
None.

## Rules that must always hold
1. I can wind each spool without cutting it: every stretch starts at the peg where the last one ended, and goes to another peg that I have.
2. I never run out of thread. The length that I'm told for a used spool is what its sequence takes plus exactly two of its own tails, however the plan came about, and it's no more than the spool has.
3. No peg takes more turns than it can hold, counting all the spools.
4. Every change that's accepted lowers the error score, so the picture never gets worse.
5. If I wind the spools in the order listed, on a board of the shade that I gave, I get the preview. The score is that preview's score.
6. Each stretch that's added is the most helpful one that fits, judged by the whole preview with all its layers.
7. The work always stops, and the reason that I'm given is true. Each reason on the sheet is true of the finished plan as it reads, without README.md to explain it. If I'm told that the plan is settled, moving or dropping one visit wouldn't improve it.
8. No cell is ever lighter than the lightest of my board and threads, or darker than the darkest.

## Other rules
- Every visit to a peg is a turn, including the knots at a thread's two ends.
- Two pegs may stand in the same place, and a stretch may run along a square frame's side, over the pegs there.
- A stretch that ends exactly on the middle of a column or row covers it at its left or top end, and not at the other. One that crosses on the border of two cells covers the lower or the right one.
- A spool that has stopped goes on again if a later spool, or rerouting, makes another stretch worthwhile.
- A spool that goes on again, or is rerouted, stays in its own layer, beneath the later ones.
- Rerouting may leave a spool unused, and never adds a visit in the middle of a thread.
- A spool's reason for stopping is about its own thread, in its own layer. A stretch of another spool's might still help.
- On the sheet, only a used spool's reason says "from this peg". A calling program's `stop.explanation` has the unused spool's words for both.
- A spool that isn't black puts every shade on the sheet, even if it goes unused.
- An empty picture, or too few pegs or spools, gives a plan with nothing to wind, and isn't an error.
- When `Spool`, `Winding` or `Plan` gains a field, a program that only makes them or reads from them needs no edit. One whose pattern lists every field may.
