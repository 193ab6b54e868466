// Winds a portrait on a 60 cm ring, and saves the picture, the preview and the instructions in the
// current folder. Then it winds a bright portrait in black and white thread, and saves that picture
// and its preview. Lengths are in tenths of a millimeter.

import io
import threadart { Grid, Peg, Spool }
import ./portrait { bright_portrait, portrait }

const meter = 10_000

fn main() {
  grid = Grid { columns: 400, rows: 400, cell_size: 15 }
  picture = portrait(grid)
  pegs = Peg.ring(240, diameter: 6000, capacity: 60, turn_length: 30)

  // The cells are 1.5 mm wide, so black thread that's 0.15 mm thick hides about 25/255 of one. A
  // thinner one then fills in the finer shading.
  spools = [
    Spool { length: 1000 * meter, darkness: 25 },
    Spool { length: 1000 * meter, darkness: 12 },
  ]
  plan = threadart.wind(picture, pegs, spools)

  io.save("picture.pgm", pgm(grid, picture.shades))
  io.save("preview.pgm", pgm(grid, plan.preview))
  io.save("winding.txt", plan.instructions())

  for i, winding in plan.windings {
    meters = winding.length.ceil_div(meter)
    Console.print("Spool {i + 1}: {winding.pegs.size} turns, {meters} m, {winding.stop.name}")
  }

  Console.print("The error fell from {plan.errors[0].with_commas()} to {plan.error.with_commas()}.")
  Console.print("Saved picture.pgm, preview.pgm and winding.txt.")
  wind_bright_portrait(grid, pegs)
}

// Black alone leaves out the eyes and mouth, since any thread that drew them would spoil the
// cheeks. White thread on top clears the cheeks again.
fn wind_bright_portrait(grid: Grid, pegs: [Peg]) {
  picture = bright_portrait(grid)
  black = Spool { length: 4000 * meter, darkness: 25, shade: 0 }
  white = Spool { ..black, shade: 255 }
  alone = threadart.wind(picture, pegs, [black], max_rounds: 0)
  plan = threadart.wind(picture, pegs, [black, white], max_rounds: 0)

  io.save("bright_picture.pgm", pgm(grid, picture.shades))
  io.save("bright_preview.pgm", pgm(grid, plan.preview))

  Console.print("On a bright portrait, black alone leaves an error of {alone.error.with_commas()}.")
  Console.print("With white on top, the error is {plan.error.with_commas()}.")
  Console.print("Saved bright_picture.pgm and bright_preview.pgm.")
}

fn pgm(grid: Grid, shades: [u8]) -> List<u8> {
  concat(["P5 {grid.columns} {grid.rows} 255\n", shades])
}
