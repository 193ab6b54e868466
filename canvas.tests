import random
import ./model { Winding }

const grid = Grid { columns: 2, rows: 2, cell_size: 10 }

// The top row's two ends, and then the bottom of the right column.
const corners: List<Peg> = [
  Peg { x: 0, y: 5, capacity: 9 },
  Peg { x: 20, y: 5, capacity: 9 },
  Peg { x: 15, y: 20, capacity: 9 },
]

test "the error is each cell's squared miss times its importance" {
  var canvas = Canvas(Picture(grid, [155, 255, 250, 0], [1, 2, 3, 0]))
  expect canvas.error == 100 * 100 + 3 * 5 * 5

  canvas.paint(:draw, corners, [0, 1], 40)
  expect canvas.shades() == [215, 215, 255, 255]
  expect canvas.error == 60 * 60 + 2 * 40 * 40 + 3 * 5 * 5
}

test "a cell stops at black, and remembers the thread that's under it" {
  var canvas = Canvas(Picture(grid, [0, 0, 255, 255], [1, 1, 1, 1]))
  canvas.paint(:draw, corners, [0, 1, 0], 200)
  expect canvas.shades() == [0, 0, 255, 255] and canvas.error == 0

  canvas.paint(:erase, corners, [1, 0], 200)
  expect canvas.shades() == [55, 55, 255, 255]
}

test "a cell can take ink right up to its limit, and give it all back" {
  var canvas = Canvas(Picture(grid, [0, 0, 0, 0], [1, 1, 1, 1]))
  (count, rest) = (Int(u32.max_value()) / line.max_ink, Int(u32.max_value()) % line.max_ink)
  crossed = List.filled(count, 0)
  canvas.add_ink(crossed, line.max_ink)
  canvas.add_ink([0], rest)
  expect count > 11_000_000 and canvas.cells[0].ink == u32.max_value()

  canvas.add_ink(crossed, -line.max_ink)
  canvas.add_ink([0], 5 - rest)
  expect canvas.shades() == [250, 255, 255, 255]
}

type Number = Int where 0 <= it <= 2

test "the shades, the error and a stretch's gain agree with the model" (
  shades: [u8; 4],
  importance: [u8; 4],
  visits: List<Number>,
  from: Number,
  to: Number,
  darkness: u8,
) {
  picture = Picture(grid, copy shades[..], copy importance[..])
  route: List<Int> = visits.map(peg => Int(peg))
  var canvas = Canvas(picture)
  canvas.paint(:draw, corners, route, darkness)
  drawn = Winding { route, darkness }
  expect canvas.shades() == model.preview(grid, corners, [drawn])
  expect canvas.error == model.score(picture, canvas.shades())

  after = model.preview(grid, corners, [drawn, Winding { route: [from, to], darkness }])
  expect canvas.gain(corners[from], corners[to], darkness)
    == canvas.error - model.score(picture, after)
}

test "the gain of two stretches agrees with the model, even where they share cells" (
  shades: [u8; 4],
  importance: [u8; 4],
  darkness: u8,
) {
  picture = Picture(grid, copy shades[..], copy importance[..])
  var canvas = Canvas(picture)
  canvas.paint(:draw, corners, [1, 2], 60)
  for (from, via, to) in [(0, 1, 0), (0, 1, 2), (1, 2, 0), (2, 0, 1), (2, 2, 0), (1, 0, 0)] {
    windings = [
      Winding { route: [1, 2], darkness: 60 },
      Winding { route: [from, via, to], darkness },
    ]
    expect canvas.gain_via(corners[from], corners[via], corners[to], darkness)
      == canvas.error - model.score(picture, model.preview(grid, corners, windings))
  }
}

test "so does the gain of two long stretches, at any angle to each other" {
  var rng = random.new(each(0..40))
  wide = Grid { columns: 40, rows: 30, cell_size: 1 + rng.below(9) }
  shades = List.filled_by(40 * 30, _ => u8(rng.below(256)))
  picture = Picture(wide, shades, List.filled(40 * 30, 1))
  ring = Peg.ring(24, diameter: 40 * wide.cell_size, capacity: 9)
  (from, to, darkness) = (0, rng.below(24), u8(rng.below(256)))
  canvas = Canvas(picture)
  for via, gain in canvas.gains_between(ring, from, to, darkness) {
    after = model.preview(wide, ring, [Winding { route: [from, via, to], darkness }])
    expect gain == canvas.error - model.score(picture, after)
  }
}
