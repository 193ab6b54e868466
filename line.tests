import random
import ./jobs { peg_at }
import ./model
import ./picture { CellSize }

const three_by_three = Grid { columns: 3, rows: 3, cell_size: 10 }

test "level, upright and slanting stretches" {
  expect cells(three_by_three, peg_at(0, 15), peg_at(30, 15)) == [3, 4, 5]
  expect cells(three_by_three, peg_at(25, 30), peg_at(25, 0)) == [2, 5, 8]
  expect cells(three_by_three, peg_at(0, 30), peg_at(30, 0)) == [6, 4, 2]
  expect cells(three_by_three, peg_at(0, 0), peg_at(30, 15)) == [0, 1, 5]
}

test "only the part that's over the grid covers it" {
  expect cells(three_by_three, peg_at(-500, 15), peg_at(500, 15)) == [3, 4, 5]
  expect cells(three_by_three, peg_at(0, -10), peg_at(40, 30)) == [1, 5]
  expect cells(three_by_three, peg_at(0, 30), peg_at(30, 30)).is_empty()
  expect cells(three_by_three, peg_at(15, 15), peg_at(15, 15)).is_empty()
}

test "a slanting stretch covers more of each cell, since it lays more thread there" {
  expect cover_per_cell(peg_at(0, 0), peg_at(0, 900), 100) == 100
  expect cover_per_cell(peg_at(0, 0), peg_at(400, 300), 100) == 125
  expect cover_per_cell(peg_at(0, 0), peg_at(1, 1), 255) == 361
  expect cover_per_cell(peg_at(0, 0), peg_at(10, 1), 100) == 100
  expect cover_per_cell(peg_at(0, 0), peg_at(4, 3), 2) == 3  // A half rounds up.
}

fn agrees_with_model(grid: Grid, from: Peg, to: Peg, darkness: u8) -> Bool {
  all_cells = List.filled_by(grid.columns * grid.rows, cell => cell)
  cells(grid, from, to).sorted()
      == all_cells.filter(cell => model.covers_cell(grid, from, to, cell))
    and cover_per_cell(from, to, darkness) == model.cover_between(from, to, darkness)
}

type SmallSide = Int where 0 <= it <= 9

test "a stretch between any two pegs agrees with the model" (
  columns: SmallSide,
  rows: SmallSide,
  cell_size: CellSize,
  from: Peg,
  to: Peg,
  darkness: u8,
) {
  expect agrees_with_model(Grid { columns, rows, cell_size }, from, to, darkness)
}

test "every stretch in and around a small grid agrees with the model" {
  grid = Grid { columns: 3, rows: 2, cell_size: each(1, 2, 3) }
  places = List.filled_by(12 * 9, i => peg_at(i % 12 - 1, i / 12 - 1))
  for from in places {
    for to in places { expect agrees_with_model(grid, from, to, 77) }
  }
}

test "the farthest pegs and the largest cells don't overflow" {
  far = 1_000_000_000
  grid = Grid { columns: 3, rows: 3, cell_size: each(1, far / 3, far) }
  places = [-far, 0, far - 1, far].flat_map(x => [-far, 0, far - 1, far].map(y => peg_at(x, y)))
  for from in places {
    for to in places { expect agrees_with_model(grid, from, to, 255) }
  }
}

test "stretches across a grid of a real picture's size agree with the model" {
  var rng = random.new(each(0..12))
  grid = Grid { columns: 400, rows: 300, cell_size: 1 + rng.below(30) }
  size = grid.cell_size
  inside = peg_at(rng.below(400 * size), rng.below(300 * size))
  anywhere = peg_at(rng.below(600 * size) - 100 * size, rng.below(500 * size) - 100 * size)
  expect not cells(grid, inside, anywhere).is_empty()
  expect agrees_with_model(grid, inside, anywhere, 25)
}

test "a stretch doesn't drift over a hundred thousand steps on the largest grid" {
  far = 1_000_000_000
  grid = Grid { columns: far, rows: far }
  (from, to) = (peg_at(far - 100_000, far - 77_777), peg_at(far, far))
  found = cells(grid, from, to)
  expect found.size == 100_000 and found.all(cell => model.covers_cell(grid, from, to, cell))
}
