// The shades of threads and boards, and how layers mix.

import threadart { Coordinate, Grid, Peg, Picture, Spool, Winding }
import ../jobs { black_job, faint_line, lengths_of, one_cell, peg_at, routes_of, rows, wound }
import ../model { Job }

// Its length over its longer side is the square root of 2, so 100 shades become 141.
test "a short diagonal stretch is no darker than its slant makes it" {
  job = Job {
    picture: Picture(Grid { columns: 3, rows: 3 }, List.filled(9, 0), List.filled(9, 1)),
    pegs: [Peg { x: 0, y: 0, capacity: 1 }, Peg { x: 3, y: 3, capacity: 1 }],
    spools: [Spool { length: 99, darkness: 100 }],
  }

  expect wound(job).preview == [114, 255, 255, 255, 114, 255, 255, 255, 114]
}

test "white thread lightens a black board" {
  planned = wound(one_cell(200, [(1000, 100, 255)], board_shade: 0))
  expect routes_of(planned) == [[0, 1, 0]] and planned.windings[0].length == 20
  expect planned.preview == [200] and planned.errors == [40_000, 10_000, 0]
}

test "white thread slants across a gray board" {
  white = Spool { length: 43, darkness: 100, shade: 255 }
  square = rows([255, 255, 255], [1, 1, 1], [white])
  planned = wound(Job { ..square, pegs: [peg_at(0, 0), peg_at(30, 30)], board_shade: 100 })
  expect planned.windings == [Winding { pegs: [0, 1], length: 43, stop: :pegs_full, shade: 255 }]
  expect planned.preview == [186, 100, 100, 100, 186, 100, 100, 100, 186]
  expect planned.errors == [216_225, 158_433]
}

test "gray thread never makes black" {
  planned = wound(one_cell(0, [(1000, 100, 128)]))
  expect routes_of(planned) == [[0, 1, 0, 1]] and planned.windings[0].stop == :nothing_helps
  expect planned.preview == [128] and planned.errors == [65_025, 42_025, 24_025, 16_384]
}

test "a gray board that matches the picture is left bare" {
  planned = wound(one_cell(128, [(1000, 100, 0), (1000, 100, 255)], board_shade: 128))
  expect planned.windings.all(winding => winding.pegs.is_empty() and winding.stop == :nothing_helps)
  expect planned.preview == [128] and planned.errors == [0]
}

// Black and white are treated alike, so this checks the general way of scoring against the quick
// one.
test "white on black gives the negative of what black on white gives the negative picture" {
  for seed in 0..200 {
    job = black_job(seed)
    negative = Job {
      picture: Picture(
        job.picture.grid,
        job.picture.shades.map(shade => 255 - shade),
        job.picture.importance,
      ),
      pegs: job.pegs,
      spools: job.spools.map(spool => Spool { ..spool, shade: 255 }),
      board_shade: 0,
    }

    (planned, negative_plan) = (wound(job), wound(negative))
    expect routes_of(planned) == routes_of(negative_plan) and planned.errors == negative_plan.errors
    expect planned.preview == negative_plan.preview.map(shade => 255 - shade)
  }
}

test "two black spools make one layer, unless a white one is listed between them" {
  together = wound(one_cell(0, [(10, 100, 0), (10, 100, 0)]))
  expect routes_of(together) == [[0, 1], [0, 1]] and together.preview == [55]

  parted = wound(one_cell(0, [(10, 100, 0), (10, 100, 255), (10, 100, 0)]))
  expect routes_of(parted) == [[0, 1], [], [0, 1]]
  expect parted.preview == [94] and parted.errors == [65_025, 24_025, 8836]
}

test "the order of the spools matters" {
  white_on_top = wound(one_cell(100, [(10, 200, 0), (10, 60, 255)]))
  expect routes_of(white_on_top) == [[0, 1], [0, 1]]
  expect white_on_top.preview == [102] and white_on_top.errors == [24_025, 2025, 4]

  black_on_top = wound(one_cell(100, [(10, 60, 255), (10, 200, 0)]))
  expect routes_of(black_on_top) == [[], [0, 1]] and black_on_top.windings[0].stop == :nothing_helps
  expect black_on_top.preview == [55]
}

test "black goes on again beneath white" {
  planned = wound(one_cell(100, [(1000, 100, 0), (10, 100, 255)]))
  expect routes_of(planned) == [[0, 1, 0, 1], [0, 1]]
  expect planned.preview == [100] and planned.errors == [24_025, 3025, 2025, 1089, 0]
}

// The cell ends up too dark, and the white spool would mend that if it lay on top.
test "a stretch that would be wholly hidden doesn't help" {
  planned = wound(one_cell(100, [(1000, 60, 255), (10, 255, 50)]))
  expect routes_of(planned) == [[], [0, 1]] and planned.windings[0].stop == :nothing_helps
  expect planned.preview == [50]
}

// The thread is 25 shades from the board, so a darkness of 5 makes 125, and 6 makes 150.
test "a stretch that's too faint to change a cell by a whole shade doesn't help" {
  unused = wound(faint_line(darkness: 5))
  expect routes_of(unused) == [[]] and unused.errors == [20_625]

  planned = wound(faint_line(darkness: 6))
  expect routes_of(planned) == [[0, 1]] and planned.errors == [20_625, 20_478]
  expect planned.preview == [254, 254, 254, 255, 255, 255, 255, 255, 255]
}

// The board is white, and the thread and the picture are `difference` shades darker.
test "thread begins to count at a darkness times difference of 128, or about 90 on a diagonal" {
  cases: List<(Coordinate, u8, u8, Bool)> = [
    (0, 1, 127, false),
    (0, 1, 128, true),
    (0, 127, 1, false),
    (0, 128, 1, true),
    (10, 90, 1, false),
    (10, 91, 1, true),
  ]

  for (end_y, darkness, difference, is_used) in cases {
    shade = 255 - difference
    job = Job {
      ..one_cell(shade, [(99, darkness, shade)]),
      pegs: [Peg { x: 0, y: 0, capacity: 1 }, Peg { x: 10, y: end_y, capacity: 1 }],
    }

    expect lengths_of(wound(job)).any(length => length > 0) == is_used
  }
}
