// Prints the whole plans for a portrait in faint thread, in dark thread and in layers on a gray
// board, for test/cores.sh.

import threadart { Grid, Peg, Plan, Spool }
import ../demo/portrait { portrait }

fn main() {
  // The portrait and the ring are symmetrical, so there are ties for a race to break differently.
  picture = portrait(Grid { columns: 120, rows: 120, cell_size: 10 })
  pegs = Peg.ring(120, diameter: 1200, capacity: 20, turn_length: 3)
  for darkness in [u8(30), 200] {
    spools = [
      Spool { length: 300_000, darkness },
      Spool { length: 200_000, darkness: darkness / 2 },
    ]
    print(threadart.wind(picture, pegs, spools, max_rounds: 3))
  }

  layered = [u8(0), 255].map(shade => Spool { length: 300_000, darkness: 30, shade })
  print(threadart.wind(picture, pegs, layered, max_rounds: 3, board_shade: 128))
}

fn print(plan: Plan) {
  Console.print("{plan.instructions()}{plan.errors}\n{plan.preview.map(shade => Int(shade))}")
}
