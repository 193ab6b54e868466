import ./model { Winding }

const grid = Grid { columns: 2, rows: 2, cell_size: 10 }

// The top row's two ends, and then the bottom of the right column.
const corners: List<Peg> = [
  Peg { x: 0, y: 5, capacity: 9 },
  Peg { x: 20, y: 5, capacity: 9 },
  Peg { x: 15, y: 20, capacity: 9 },
]

test "the error is each cell's squared miss times its importance" {
  var canvas = Canvas(Picture(grid, [155, 255, 250, 0], [1, 2, 3, 0]))
  expect canvas.error == 100 * 100 + 3 * 5 * 5

  canvas.paint(:draw, corners, [0, 1], 40)
  expect canvas.shades() == [215, 215, 255, 255]
  expect canvas.error == 60 * 60 + 2 * 40 * 40 + 3 * 5 * 5
}

test "a cell stops at black, and remembers the thread that's under it" {
  var canvas = Canvas(Picture(grid, [0, 0, 255, 255], [1, 1, 1, 1]))
  canvas.paint(:draw, corners, [0, 1, 0], 200)
  expect canvas.shades() == [0, 0, 255, 255] and canvas.error == 0

  canvas.paint(:erase, corners, [1, 0], 200)
  expect canvas.shades() == [55, 55, 255, 255]
}

type Number = Int where 0 <= it <= 2

test "the shades, the error and a stretch's gain agree with the model" (
  shades: [u8; 4],
  importance: [u8; 4],
  visits: List<Number>,
  from: Number,
  to: Number,
  darkness: u8,
) {
  picture = Picture(grid, copy shades[..], copy importance[..])
  route: List<Int> = visits.map(peg => Int(peg))
  var canvas = Canvas(picture)
  canvas.paint(:draw, corners, route, darkness)
  drawn = Winding { route, darkness }
  expect canvas.shades() == model.preview(grid, corners, [drawn])
  expect canvas.error == model.score(picture, canvas.shades())

  after = model.preview(grid, corners, [drawn, Winding { route: [from, to], darkness }])
  expect canvas.gain(corners[from], corners[to], darkness)
    == canvas.error - model.score(picture, after)
}
