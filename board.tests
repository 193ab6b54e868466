import ./pegs { Count }

// A black square with a peg at each corner, numbered clockwise. Its sides run through the middles
// of the outer cells, and are 30 long.
fn black_square(capacity: Count, spools: [Spool]) -> Board {
  grid = Grid { columns: 4, rows: 4, cell_size: 10 }
  corners = [(5, 5), (35, 5), (35, 35), (5, 35)].map(((x, y)) => Peg { x, y, capacity })
  Board(Picture(grid, List.filled(16, 0), List.filled(16, 1)), corners, spools)
}

fn splice(start: Size, end: Size, take section: List<Int>) -> Splice {
  Splice { start, end, section }
}

test "a thread can be started, extended and rerouted" {
  var board = black_square(9, [Spool { length: 999, darkness: 50 }])
  expect board.try_splice(0, splice(0, 0, [0, 1]))
  expect board.try_splice(0, splice(1, 2, [1, 2]))
  expect board.try_splice(0, splice(0, 2, [0, 3, 1]))
  expect board.threads[0].route == [0, 3, 1, 2] and board.threads[0].length == 30 + 43 + 30
  expect board.turns == [1, 1, 1, 1] and board.errors.size == 4
}

test "a spool can be used to its very end, and no further" {
  var board = black_square(9, [Spool { length: 60, darkness: 50 }])
  expect board.try_splice(0, splice(0, 0, [0, 1]))
  expect board.obstacle(0, splice(1, 2, [1, 3])) == :too_long
  expect not board.try_splice(0, splice(1, 2, [1, 3]))
  expect board.try_splice(0, splice(1, 2, [1, 2]))
}

test "the spools share each peg's room" {
  var board = black_square(1, List.filled(2, Spool { length: 999, darkness: 50 }))
  expect board.try_splice(0, splice(0, 0, [0, 1]))
  expect board.obstacle(1, splice(0, 0, [1, 2])) == :peg_full
  expect not board.try_splice(1, splice(0, 0, [1, 2]))
  expect board.try_splice(1, splice(0, 0, [2, 3]))
}

test "a change that only ties is refused, and leaves no trace" {
  var board = black_square(9, [Spool { length: 999, darkness: 50 }])
  expect board.try_splice(0, splice(0, 0, [0, 1]))
  before = copy board
  expect not board.try_splice(0, splice(0, 2, [3, 2]))
  expect board == before
}

test "a section has to meet the rest of the route" {
  route = [0, 1, 2, 3]
  expect splice(1, 3, [1, 0, 2]).joins(4, route) and splice(0, 4, []).joins(4, route)
  expect not splice(1, 3, [0, 2]).joins(4, route) and not splice(1, 3, [1, 0]).joins(4, route)
  expect not splice(1, 3, [1, 1, 2]).joins(4, route) and not splice(1, 3, [1, 4, 2]).joins(4, route)
  expect not splice(4, 4, [0, 1]).joins(4, route) and not splice(3, 5, [3, 0]).joins(4, route)
  expect not splice(0, 4, [2]).joins(4, route)
}

// A black strip that's one cell high, with a peg on each border between two cells. The thread is so
// faint that more of it always helps.
fn black_strip(columns: picture.Side) -> Board {
  strip = Picture(Grid { columns, rows: 1 }, List.filled(columns, 0), List.filled(columns, 1))
  row = List.filled_by(columns + 1, x => Peg { x, y: 0, capacity: 1 })
  Board(strip, row, [Spool { length: 2 * columns, darkness: 1 }])
}

// This takes a few seconds, and minutes if a change takes time for the rest of the route.
test "a very long thread is as quick to extend, reroute or leave alone as a short one" {
  count = 500_000
  var board = black_strip(2 * count + 1)
  for i in 0..count {
    expect board.try_splice(0, board.extension(0, 2 * i, 2 * i + 2))
  }

  // Every other visit overshoots the next one, and is then refused its way back.
  for visit in 1..count by 2 {
    expect board.try_splice(0, Splice.moving(board.threads[0].route, visit, 2 * visit + 3))
    expect not board.try_splice(0, Splice.moving(board.threads[0].route, visit, 2 * visit))
  }

  expect board.threads[0].route.size == count + 1 and board.threads[0].length == 3 * count
}
