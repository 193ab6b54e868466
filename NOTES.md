# Notes

## Open questions
- **Do the spools take turns?** SPEC.md doesn't say. They are wound one after another, in the order given, as a person would wind them. So "the best stretch" is the best one for the spool in hand.
- **What is a turn?** Every visit to a peg counts as one, including the knots at a thread's two ends, and the turns of all the spools add up.
- **May a stretch be repeated?** Yes. A second thread between the same two pegs counts as being as dark as the first, though on a real board it may hide behind it. About 3% of the demo's stretches are repeats, so its preview is a little darker than the board may be.
- **Should a thread also grow at its start, or cross white to reach more of the picture?** It does neither, so it can stop with `:nothing_helps` and `:settled` while much is undrawn. A black L on three pegs comes out whole if its corner is peg 1, but as one arm if its corner is peg 0, since the first stretch goes from the lower number. Drawings of ten joined lines kept 8% to 87% of their error. Growing at both ends would finish the L, but a stretch would no longer be chosen from where the last one ended. Crossing white would mean accepting a change that raises the error, unless two stretches counted as one change.

## Rules that must always hold
1. I can wind each spool without cutting it: every stretch starts at the peg where the last one ended, and goes to another peg that I have.
2. I never run out of thread: the length that I'm told is the length that the sequence takes, and it's no more than the spool has.
3. No peg takes more turns than it can hold, counting all the spools.
4. Every change that's accepted lowers the error score, so the picture never gets worse.
5. The preview is what the sequences make, and the score is that preview's score.
6. Each stretch that's added is the most helpful one that fits.
7. The work always stops, and the reason that I'm given is true. If I'm told that the plan is settled, moving or dropping one visit wouldn't improve it.

## Other rules
- A spool's first stretch is the best one between any two pegs. After that it only grows at its far end, so its reason for stopping is about stretches from its last peg.
- Among equally helpful stretches, the one with the lowest peg numbers wins. A change that leaves the error as it was is refused.
- A spool that has stopped goes on again if a later spool, or rerouting, makes another stretch worthwhile.
- A spool is `:out_of_thread` if more thread alone would let it go on, and `:pegs_full` if every helpful stretch needs a full peg, however much thread is left.
- Rerouting moves one visit to another peg or drops it, and may leave a spool unused. It takes the most helpful move that fits, and never adds a visit in the middle.
- A stretch that ends exactly on the middle of a column or row darkens it at its left or top end, and not at the other. One that crosses on the border of two cells darkens the lower or the right one.
- Pegs are points: a stretch may pass over other pegs, and two pegs may stand in the same place.
- An empty picture, or too few pegs or spools, gives a plan with nothing to wind, and isn't an error.
