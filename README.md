# Pictures From One Thread

Enough straight threads across a ring of pegs can suggest a face or a landscape. This Stet package works out how to wind them. It keeps adding the stretch that best reduces the remaining error, and then tries rerouting earlier visits. You get a peg sequence for each spool, the length needed, a preview, and the reason that it stopped.

## Using it
Add it to your program with `stet add PATH art/threadart`, where PATH is this folder.

```stet
import art/threadart { Grid, Peg, Picture, Spool }

fn main() {
  // A board 400 mm across, and a picture that gets darker toward the bottom.
  grid = Grid { columns: 100, rows: 100, cell_size: 4 }
  shades = List.filled_by(100 * 100, cell => u8(230 - cell / 100 * 2))
  importance = List.filled(100 * 100, u8(1))

  pegs = Peg.ring(90, diameter: 400, capacity: 30, turn_length: 3)
  spools = [Spool { length: 100_000, darkness: 25 }]

  plan = threadart.wind(Picture(grid, shades, importance), pegs, spools)
  Console.print(plan.instructions())
}
```

Positions and lengths are whole numbers in any one unit, measured right and down from the picture's top left corner. Positions and cell sizes can be up to a billion, so choose a fine unit if you need one.

| You give | |
|-|-|
| `Picture(grid, shades, importance)` | One shade (0 is black, 255 white) and one importance (0 to 255) for each cell, a row at a time. It fails if either list is the wrong size. |
| `Peg { x, y, capacity, turn_length }` | Where a peg stands, on or off the picture, how many turns it holds, and how much thread one turn takes (0 unless you say). `Peg.ring` makes a circle of them. |
| `Spool { length, darkness }` | How much thread it has, and how many shades darker a level stretch makes a cell. For black thread, that's about 255 × its thickness ÷ `cell_size`. Spools are wound in the order given, so put the darkest first. |
| `max_rounds` | An optional last argument to `wind`: the most rounds of rerouting, 10 by default. Each takes about twice as long as the first winding, and 0 skips them. |

| The plan has | |
|-|-|
| `windings` | For each spool, its `pegs` in order (positions in your list, from 0), the `length` needed, and its `stop`: `:nothing_helps`, `:out_of_thread` or `:pegs_full`. |
| `preview` | The shade of each cell once it's all wound. |
| `error`, `errors` | The sum of importance × (preview − shade)² over the cells, and its history from the bare board through each accepted change. |
| `rounds`, `ending` | How many rounds of rerouting were made, and why no more: `:settled` or `:round_limit`. |
| `instructions()` | All the sequences as a sheet to wind from. |

A stretch darkens one cell in each column whose middle it crosses, or in each row if it's taller than it's wide. A slanting stretch lays more thread in each cell, so its darkness is multiplied by its length over its longer side, to the nearest shade. Darkness adds up until a cell is black.

Thread has to cross the light parts to reach the dark ones, so pictures with plenty of middle gray work best. If a spool stops early with `:nothing_helps`, darken the picture or lower the background's importance.

## The demo
    stet build demo/main.stet -o tmp/demo && cd tmp && ./demo

This winds a portrait of 400 × 400 cells on 240 pegs, and saves picture.pgm, preview.pgm and winding.txt. It takes about 4 seconds on four cores. The plan is the same on any number of cores. slow/large.stet winds 1000 × 1000 cells on 500 pegs in under a minute.

## What's proved
Every plan that `wind` returns keeps these rules.
- Each spool's sequence is one unbroken thread, which goes from one of your pegs to a different one at every step.
- The length given is that sequence's stretches, each rounded up, plus its turns. It's no more than the spool has.
- No peg takes more turns than it can hold, counting all the spools.
- Every accepted change lowers the error. The history starts at the bare board's error, and ends at the preview's.
- The preview is the darkness of exactly the stretches in the sequences. Which cells one stretch darkens, and by how much, is only tested.
- `wind` never runs forever, and gives `:round_limit` only once it has made `max_rounds` rounds.

## What's only tested
The proofs would allow a plan that winds nothing. The rest is tested, mostly on small random jobs against a slow model that tries everything.
- Each added stretch is the most helpful one that fits, and each spool's `stop` is true of the finished plan.
- Rerouting improves plans, and `:settled` means that its last round changed nothing. No single visit in a settled plan could be usefully moved or dropped, but no plan is promised to be the best possible.
- `Peg.ring`, the sheet of instructions, and that `wind` doesn't panic.

A number outside its type's range, such as a negative capacity, is checked at run time and panics. Test numbers from outside first, with `Count.of`, `Coordinate.of`, `Distance.of`, `Side.of` or `CellSize.of`.
