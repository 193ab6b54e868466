import random
import ./model { LaidThread }

const grid = Grid { columns: 2, rows: 2, cell_size: 10 }

const black_on_white = Palette { board: 255, layers: [0] }

// The top row's two ends, and then the bottom of the right column.
const corners: List<Peg> = [
  Peg { x: 0, y: 5, capacity: 9 },
  Peg { x: 20, y: 5, capacity: 9 },
  Peg { x: 15, y: 20, capacity: 9 },
]

test "the error is each cell's squared miss times its importance" {
  var canvas = Canvas(Picture(grid, [155, 255, 250, 0], [1, 2, 3, 0]), black_on_white)
  expect canvas.error == 100 * 100 + 3 * 5 * 5

  canvas.paint(:draw, corners, [0, 1], 0, 40)
  expect canvas.shades() == [215, 215, 255, 255]
  expect canvas.error == 60 * 60 + 2 * 40 * 40 + 3 * 5 * 5
}

test "a cell stops at black, and remembers the thread that's under it" {
  var canvas = Canvas(Picture(grid, [0, 0, 255, 255], [1, 1, 1, 1]), black_on_white)
  canvas.paint(:draw, corners, [0, 1, 0], 0, 200)
  expect canvas.shades() == [0, 0, 255, 255] and canvas.error == 0

  canvas.paint(:erase, corners, [1, 0], 0, 200)
  expect canvas.shades() == [55, 55, 255, 255]
}

test "a cell can take cover right up to its limit, and give it all back" {
  var canvas = Canvas(Picture(grid, [0, 0, 0, 0], [1, 1, 1, 1]), black_on_white)
  (count, rest) = (Int(u32.max_value()) / line.max_cover, Int(u32.max_value()) % line.max_cover)
  crossed = List.filled(count, 0)
  canvas.add_cover(crossed, 0, line.max_cover)
  canvas.add_cover([0], 0, rest)
  expect count > 11_000_000 and canvas.cover[0][0] == u32.max_value()

  canvas.add_cover(crossed, 0, -line.max_cover)
  canvas.add_cover([0], 0, 5 - rest)
  expect canvas.shades() == [250, 255, 255, 255]
}

type Number = Int where 0 <= it <= 2

test "the shades, the error and a stretch's gain agree with the model" (
  shades: [u8; 4],
  importance: [u8; 4],
  visits: List<Number>,
  from: Number,
  to: Number,
  darkness: u8,
) {
  picture = Picture(grid, copy shades[..], copy importance[..])
  route: List<Int> = visits.map(peg => Int(peg))
  var canvas = Canvas(picture, black_on_white)
  canvas.paint(:draw, corners, route, 0, darkness)
  drawn = LaidThread { route, darkness }
  expect canvas.shades() == model.preview(grid, corners, [drawn])
  expect canvas.error == model.score(picture, canvas.shades())

  after = model.preview(grid, corners, [drawn, LaidThread { route: [from, to], darkness }])
  expect canvas.gain(corners[from], corners[to], 0, darkness)
    == canvas.error - model.score(picture, after)
}

test "the gain of two stretches agrees with the model, even where they share cells" (
  shades: [u8; 4],
  importance: [u8; 4],
  darkness: u8,
) {
  picture = Picture(grid, copy shades[..], copy importance[..])
  var canvas = Canvas(picture, black_on_white)
  canvas.paint(:draw, corners, [1, 2], 0, 60)
  for (from, via, to) in [(0, 1, 0), (0, 1, 2), (1, 2, 0), (2, 0, 1), (2, 2, 0), (1, 0, 0)] {
    threads = [
      LaidThread { route: [1, 2], darkness: 60 },
      LaidThread { route: [from, via, to], darkness },
    ]
    expect canvas.gain_via(corners[from], corners[via], corners[to], 0, darkness)
      == canvas.error - model.score(picture, model.preview(grid, corners, threads))
  }
}

test "so does the gain of two long stretches, at any angle to each other" {
  var rng = random.new(each(0..40))
  wide = Grid { columns: 40, rows: 30, cell_size: 1 + rng.below(9) }
  shades = List.filled_by(40 * 30, _ => u8(rng.below(256)))
  picture = Picture(wide, shades, List.filled(40 * 30, 1))
  ring = Peg.ring(24, diameter: 40 * wide.cell_size, capacity: 9)
  (from, to, darkness) = (0, rng.below(24), u8(rng.below(256)))
  canvas = Canvas(picture, black_on_white)
  for via, gain in canvas.gains_between(ring, from, to, 0, darkness) {
    after = model.preview(wide, ring, [LaidThread { route: [from, via, to], darkness }])
    expect gain == canvas.error - model.score(picture, after)
  }
}

test "in any layer of any shades, the preview and the gains agree with the model" {
  for seed in 0..300 {
    var rng = random.new(seed)
    square = Grid { columns: 5, rows: 5, cell_size: 10 }
    picture = Picture(square, List.filled_by(25, _ => u8(rng.below(256))), List.filled(25, 3))
    ring = Peg.ring(7, diameter: 50, capacity: 9)
    threads = List.filled_by(1 + rng.below(4), layer => LaidThread {
      route: List.filled_by(rng.below(7), _ => rng.below(7)),
      darkness: u8(rng.below(256)),
      shade: u8(2 * rng.below(128) + layer % 2),  // It differs from its neighbors'.
    })

    board = u8(rng.below(256))
    var canvas = Canvas(picture, Palette { board, layers: threads.map(each => each.shade) })
    for layer, each in reverse threads {
      canvas.paint(:draw, ring, each.route, layer, each.darkness)
    }

    expect canvas.shades() == model.preview(square, ring, threads, board)
    expect canvas.error == model.score(picture, canvas.shades())

    (from, to, layer) = (rng.below(7), rng.below(7), rng.below(threads.size))
    beside = threads[layer]
    gains_from = canvas.gains_from(ring, from, layer, beside.darkness)
    gains_between = canvas.gains_between(ring, from, to, layer, beside.darkness)
    for via in 0..7 {
      cases: List<(List<Int>, Int)> = [
        ([from, via], gains_from[via]),
        ([from, via, to], gains_between[via]),
      ]
      for (route, gain) in cases {
        more = threads[..layer] + [LaidThread { ..beside, route }] + threads[layer..]
        expect gain == canvas.error - model.score(picture, model.preview(square, ring, more, board))
      }
    }
  }
}
