// Times large.stet's million cells and 500 pegs with a bright portrait, in black and then white.
// Build it before running it, so that it's optimized.

import threadart { Grid, Peg, Spool }
import ../demo/portrait { bright_portrait }

fn main() {
  picture = bright_portrait(Grid { columns: 1000, rows: 1000, cell_size: 10 })
  pegs = Peg.ring(500, diameter: 10_000, capacity: 80, turn_length: 30)
  spools = [u8(0), 255].map(shade => Spool { length: 40_000_000, darkness: 25, shade })

  start = Clock.monotonic()
  plan = threadart.wind(picture, pegs, spools, max_rounds: 2)
  turns = plan.windings.sum(winding => winding.pegs.size)
  Console.print("{turns} turns and {plan.rounds} rounds in {Clock.monotonic() - start}")
  Console.print("The error fell from {plan.errors[0]} to {plan.error}.")
  if plan.error * 5 > plan.errors[0] { panic("the thread should remove most of the error") }
}
