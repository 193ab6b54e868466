# Notes

## Open questions
None.

## Rules that must always hold
1. I can wind each spool without cutting it: every stretch starts at the peg where the last one ended, and goes to another peg that I have.
2. I never run out of thread: the length that I'm told is the length that the sequence and its tails take, and all of that is no more than the spool has.
3. No peg takes more turns than it can hold, counting all the spools.
4. Every change that's accepted lowers the error score, so the picture never gets worse.
5. If I wind the spools in the order listed, on a board of the shade that I gave, I get the preview. The score is that preview's score.
6. Each stretch that's added is the most helpful one that fits, judged by the whole preview with all its layers.
7. The work always stops, and the reason that I'm given is true. Each reason on the sheet is true of the finished plan as it reads, without README.md to explain it. If I'm told that the plan is settled, moving or dropping one visit wouldn't improve it.
8. No cell is ever lighter than the lightest of my board and threads, or darker than the darkest.
9. With black thread on a white board, my plans and sheets are exactly as they were before there were shades, but for the words of the three reasons for tying off.
10. The length that I'm told for a used spool has exactly two of its own tails in it, however the plan came about.
11. Without tails, my plans and sheets are exactly as they were before there were tails, but for those same three reasons.

## Other rules
- Spools are wound one after another, in the order given, so "the best stretch" is the best one for the spool in hand.
- Every visit to a peg is a turn, including the knots at a thread's two ends. All the spools share each peg's capacity, whatever their layers.
- A stretch may be repeated, and counts in full each time, though on a real board it may hide behind the first.
- A spool's first stretch is the best one between any two pegs. After that it only grows at its far end, so its reason for stopping is about stretches from its last peg. It never takes a stretch that doesn't help in order to reach one that does.
- On the sheet, a used spool's reason says "from this peg". An unused spool could have started anywhere, so its reason doesn't. A calling program's `stop.explanation` has the unused spool's words for both.
- A spool's reason is about its own thread, in its own layer. A stretch of another spool's might still help.
- Among equally helpful stretches, the one with the lowest peg numbers wins. A change that leaves the error as it was is refused.
- A spool that has stopped goes on again if a later spool, or rerouting, makes another stretch worthwhile.
- A spool that goes on again, or is rerouted, stays in its own layer, beneath the later ones. A stretch that they would wholly hide doesn't help.
- Only the list of spools decides the layers, so a spool of another shade parts two layers even if it goes unused.
- The sheet gives the board's shade and every spool's if the board isn't 255 or any spool isn't 0, even one that's unused. Otherwise it gives no shades.
- A spool is `:out_of_thread` if more thread alone would let it go on, and `:pegs_full` if every helpful stretch needs a full peg, however much thread is left.
- Rerouting moves one visit to another peg or drops it, and may leave a spool unused. It takes the most helpful move that fits, and never adds a visit in the middle.
- A stretch that ends exactly on the middle of a column or row covers it at its left or top end, and not at the other. One that crosses on the border of two cells covers the lower or the right one.
- Pegs are points: a stretch may pass over other pegs, even along a square frame's side, and two pegs may stand in the same place.
- An empty picture, or too few pegs or spools, gives a plan with nothing to wind, and isn't an error.
- When `Spool`, `Winding` or `Plan` gains a field, a program that only makes them or reads from them needs no edit. One whose pattern lists every field may.
