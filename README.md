# Pictures From One Thread

Enough straight threads across a ring of pegs can suggest a face or a landscape. This Stet package works out how to wind them. You give it a picture, your pegs and your spools of thread, and it gives you a sheet to wind from, the length that each spool needs, and a preview of the result.

A *stretch* is the straight thread from one peg to the next, and the *error* is a score of how far the preview is from your picture. The package keeps adding the stretch that lowers the error most. Then it *reroutes*, by trying to move each of a thread's visits to a better peg, or to drop it.

## Winding a picture
In your program's folder, run `stet add PATH art/threadart`, where PATH is this package's folder. If you have no program yet, `stet new . tool empty` makes one. Put this in src/main.stet, and run it with `stet run src/main.stet`.

```stet
import art/threadart { Grid, Peg, Picture, Spool }

fn main() {
  // A board 40 cm across, in tenths of a millimeter, and a picture that's darker toward the bottom.
  grid = Grid { columns: 100, rows: 100, cell_size: 40 }
  shades = List.filled_by(100 * 100, cell => u8(230 - cell / 100 * 2))
  importance = List.filled(100 * 100, u8(1))

  pegs = Peg.ring(90, diameter: 4000, capacity: 30, turn_length: 30)
  spools = [Spool { length: 1_000_000, darkness: 25 }]

  plan = threadart.wind(Picture(grid, shades, importance), pegs, spools)
  Console.print(plan.instructions())
}
```

It prints a sheet that starts like this:

```text
Spool 1: 298 stretches, length 999,939
Tie on at peg 27, and then wind to:
     1 |   57   23   61   30   60   28   56   24   60   34
    11 |   63   27   61   33   64   26   54   29   55   25
```

`Peg.ring` numbers its pegs clockwise, from 0 at the top. Tie the thread to peg 27, take it to 57, then to 23, and so on. The number before each bar counts the stretches, to help you keep your place. The sheet goes on to say why each spool stops, and why rerouting did.

To see a face, run the demo from this package's folder:

    stet build demo/main.stet -o tmp/demo && cd tmp && ./demo

It winds a portrait of 400 × 400 cells on 240 pegs, and saves picture.pgm, preview.pgm and winding.txt. Then it winds a bright portrait in black and then white, and saves bright_picture.pgm and bright_preview.pgm. It takes about 10 seconds on four cores, depending on the machine. The plan is the same on any number of cores. slow/large.stet winds 1000 × 1000 cells on 500 pegs in one to two minutes, and slow/large_layers.stet does so in black and white, with two rounds, in about a minute.

## What you give
Positions and lengths are whole numbers in any one unit, measured right and down from the picture's top left corner. Positions, cell sizes and tails can be up to a billion. A shade is from 0 for black to 255 for white.

- **`Picture(grid, shades, importance)`** takes one shade and one importance, from 0 to 255, for each cell, a row at a time. It fails if either list is the wrong size.
- **`Peg { x, y, capacity, turn_length }`** says where a peg stands, on or off the picture, how many turns it holds, and how much thread one turn takes, which is 0 unless you say. `Peg.ring` makes a circle of them.
- **`Spool { length, darkness, shade, tail }`** says how much thread a spool has, how much of a cell one level stretch hides (out of 255), the thread's shade, and how much loose thread to leave at each end. The shade and the tail are 0 unless you say. Whatever the shade, `darkness` is about 255 × the thread's thickness ÷ `cell_size`. Spools are wound in the order given, each on top of those before it, and neighbors of one shade make a *layer*.
- **`max_rounds`** is an optional argument to `wind` that limits the rounds of rerouting. It's 10 by default, and 0 skips them. On 400 × 400 cells and 240 pegs, a round takes about twice as long as the first winding for two layers. For black alone, it has taken from about as long as the first winding to twice as long.
- **`board_shade`** is an optional argument to `wind` that gives the bare board's shade. It's 255 by default.

## What you get
`wind` returns a `Plan`.

- **`instructions()`** returns the sheet. It gives the board's shade and each spool's, unless it's all black thread on a white board, and each used spool's tail, unless that's 0.
- **`windings`** has an entry for each spool, with its `pegs` in order (positions in your list, from 0), the `length` needed with its tails, and its `shade` and `tail`. Its `stop` is `:nothing_helps`, `:out_of_thread` or `:pegs_full`.
- **`preview`** has the shade of each cell once it's all wound, and **`board_shade`** is the shade that you gave.
- **`error`** is the sum of importance × (preview − shade)² over the cells, and **`errors`** is its history from the bare board through each accepted change.
- **`rounds`** counts the rounds of rerouting, and **`ending`** says why there were no more, with `:settled` or `:round_limit`.

## Choosing a unit, and how many spools
**Choose a unit that makes `cell_size` 15 or more,** since `Peg.ring` rounds its pegs to whole positions, and in a coarse unit your evenly spaced real pegs send the thread across other cells than the plan's. On a portrait of 400 × 400 cells and 240 pegs, the real ring's error is about 9% above the plan's with the default `cell_size` of 1, 3% above with 4, and under 1% above with 15.

A spool that stops with `:nothing_helps` has no helpful stretch from its last peg, so a few lines on a bare board may be left half drawn. Add more spools to finish them, since each starts afresh at the best stretch that's left.

**Each unused spool adds time,** so add only a few at once: ten lines on 400 × 400 cells and 260 pegs take 0.4 seconds with 10 spools, and 7 seconds with 100, for the same picture. You've listed enough of a thread when its last spool goes unused with `:nothing_helps`, since another like it would have nothing to add.

## Choosing shades and their order
- **Cover the picture's range.** No cell comes out lighter than the lightest of your board and threads, or darker than the darkest. Gray thread never makes black, however much of it you wind.
- **Very faint thread goes unused,** however many spools you list: a stretch that's too faint to change any cell by a whole shade doesn't count as helping, which begins where `darkness` × the difference between the thread's shade and the cell's is under about 128, or about 90 for a diagonal stretch. Use thread that's thicker or further from the board's shade, or divide the same board into more and smaller cells, which raises the thread's `darkness`.
- **Start with the thread that's furthest from the board:** black on a white board, or white on a black one. Thread of the board's own shade changes nothing as the bottom layer, so listed first it goes unused.
- **Put the board's shade on top, to clear what the first thread spoils.** Black thread has to cross the light parts to reach the dark ones, so by itself it suits pictures with plenty of middle gray. For a bright portrait, list black and then white. The white clears the cheeks, and the black then goes on again beneath it to draw the eyes and mouth. Allow for more thread: the demo's bright portrait takes about 640 m of black alone, or 1,500 m of each.
- **Keep spools of one shade together,** with the highest `darkness` first, so that they make one layer. More layers aren't always better, and each one adds time, and four bytes a cell. With 40 layers, a job of the demo's size took 35 to 50 seconds with no rerouting.
- **Wind all of one spool before you start the next,** in the order on the sheet. Another order gives another picture.

```stet
black = Spool { length: 1_000_000, darkness: 25 }
white = Spool { length: 1_000_000, darkness: 25, shade: 255 }

bright = threadart.wind(picture, pegs, [black, white])
dark = threadart.wind(picture, pegs, [white, black], board_shade: 0)
```

With only black thread, if a spool stops early with `:nothing_helps`, darken the picture or lower the background's importance.

## Leaving tails
You need some loose thread to hold while you tie a knot. Give each spool a `tail`, in the same unit as its length, and a longer one if the thread is thick.

```stet
spool = Spool { length: 1_000_000, darkness: 25, tail: 1500 }  // 15 cm at each end.
```

A used spool's `length` then has two tails in it, one for tying on and one for tying off, and an unused spool's is still 0. The sheet reminds you at both knots:

    Tie on at peg 0, leaving a tail of 1,500, and then wind to:
    Tie off there, leaving a tail of 1,500: no further stretch from this peg would improve the picture.

Tuck the tails behind the board. They cover no cell, take no room on a peg, and make no stretch more or less helpful. But they do come off the spool, so give its whole length, with nothing set aside. A spool that's nearly used up stops sooner with tails than without, and one that's too short for its tails and any helpful stretch goes unused.

## How the preview is worked out
A stretch covers one cell in each column whose middle it crosses, or in each row if it's taller than it's wide. A slanting stretch lays more thread in each cell, so its darkness is multiplied by its exact length over its longer side, to the nearest whole number.

Spools that are next to each other in your list and have the same shade make one layer. A spool of another shade parts two layers, even if it goes unused. A layer's cover on a cell is the sum over its stretches, but 255 at most. Each cell starts at the board's shade, and each layer in turn changes it to the whole shade nearest to

    (shade so far × (255 − cover) + thread's shade × cover) ÷ 255

## What's proved
These hold for every call of `wind`, whatever the size of the job and whatever its shades and tails. Copying the plan onto the sheet of instructions is only tested.

The proofs take pegs to be points, so a stretch may pass through other pegs. They count a repeated stretch in full, though on a real board it may hide behind the first.

A stretch or a move *helps* if it lowers the error of the whole preview, with all its layers. It *fits* if its pegs have room and the spool has enough thread, counting the tails.
- Each spool's sequence is one unbroken thread, which goes from one of your pegs to a different one at every step.
- The length given is that sequence's stretches, each rounded up, plus its turns, plus exactly two of the spool's own tails. It's 0 for an unused spool, and never more than the spool has.
- No peg takes more turns than it can hold, counting all the spools.
- Every accepted change lowers the error. The history starts at the bare board's error, in its own shade, and ends at the preview's.
- The preview shows your board with every stretch in the sequences, and no others. It follows the rules under "How the preview is worked out" for which cells a stretch covers, by how much, and how layers mix.
- No cell is lighter than the lightest of the board and the threads, or darker than the darkest.
- With black thread on a white board, each cell is 255 less the sum of its stretches' cover, and 0 at the least.
- The plan has the board's shade, and each spool's shade and tail, as you gave them.
- A thread only ever grows by the most helpful stretch that fits, out of those from its last peg, or from any peg if it hasn't started. Ties go to the lowest peg numbers.
- Each spool's `stop` is true of the finished plan: no stretch helps (`:nothing_helps`), each one that helps needs a full peg (`:pegs_full`), or the spool is too short for any that helps and has room (`:out_of_thread`). For a used spool, that's only about stretches from its last peg. One from another peg might still help and fit.
- When a visit to a peg is rerouted, it makes the most helpful move that fits.
- In a `:settled` plan, no single visit could be moved or dropped in a way that helps and fits. A plan that ends with `:round_limit` may still have such moves, and no plan is promised to be the best possible.
- `wind` never runs forever, and gives `:round_limit` only if `rounds` has reached `max_rounds`.
- `wind` doesn't panic, short of running out of memory or reaching one of its two limits, under "What's checked at run time".

`Picture` accepts exactly the lists that are the right size. `Peg.ring` gives the number of pegs, the capacity and the turn length that you ask for.

The claims are at the top of `wind`, apart from the one about the most helpful move, which is on `reroute_visit`. promises.stet and layout.stet define most of their terms, `covers_cell` and `cover_per_cell` in line.stet state the rule for a stretch, and `layer_shades`, `layer_of` and `shade_under` in layers.stet state the rules for layers.

## What's only tested
- Spools are wound in the order given, rerouting begins only when no stretch can be added, and `rounds` counts the rounds. Small random jobs are compared with a slow model that tries everything.
- The sheet has the right wording and layout, and its peg numbers, lengths, shades, tails and reasons are the plan's.
- Each reason on the sheet is true as it reads. On small random jobs, the slow model tries every stretch that the words speak of.
- Tails change nothing but the lengths, if each spool is longer by two of them.
- Adding a stretch or moving a visit takes no longer on a very long thread. A test winds and reroutes 500,000 stretches.
- `Peg.ring` puts each peg at the whole position nearest to its place on the circle, and doesn't panic. Rings of up to 1,001 pegs are compared with a model that uses no floats.
- The plan is the same on any number of cores. test/cores.sh compares 1, 2, 3 and 8, and the proofs take it that a parallel loop gives a plain loop's results.
- The picture looks right. The demo's thread has to take away nine tenths of the error. On the bright portrait, black and white have to leave under a third of what black alone leaves, with dark eyes and a dark mouth against light cheeks.
- Plans and sheets don't change by accident. Those of the demo's first portrait and of 2,500 small jobs are compared with checksums, and test/readme.sh runs the first example on this page.

To check all of this yourself, run `stet prove --thorough`, and then `stet test --thorough --scripts`.

## What's checked at run time
- A number outside its type's range, such as a negative capacity, panics. Test numbers from outside first, with `Count.of`, `Coordinate.of`, `Distance.of`, `Side.of` or `CellSize.of`.
- `wind` panics if the picture has more than 2^38 cells, or if one layer's stretches on one cell add up to a cover of 2^32, which takes over eleven million stretches across it.

`stet add` reports 3 calls of `panic`, which are those two limits and one in `Peg.ring`. It also reports a few unproved guards, which the claims rule out, and `stet prove deps` checks that.
