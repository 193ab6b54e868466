import ./pegs { Peg }
import ./picture { Grid, Picture }
import ./spools { Spool }

// Winds a route on a square of 4 by 4 cells, and returns it after one round of rerouting. The pegs
// stand at the corners, numbered clockwise from the top left, and a # is a black cell.
fn rerouted(rows: [Str], take route: List<Int>) -> List<Int> {
  shades = rows.join("").bytes.map(cell => if cell == '#' { u8(0) } else { u8(255) })
  picture = Picture(Grid { columns: 4, rows: 4, cell_size: 10 }, shades, List.filled(16, 1))
  corners = [(4, 4), (36, 4), (36, 36), (4, 36)].map(((x, y)) => Peg { x, y, capacity: 9 })
  var wound = Board(picture, corners, [Spool { length: 999, darkness: 120 }])
  expect wound.try_splice(0, Splice { start: 0, end: 0, section: route })
  reroute_threads(edit wound)
  wound.threads[0].route
}

test "a visit moves to the peg that suits the picture" {
  expect rerouted(["#...", "#...", "#...", "####"], [0, 3, 1]) == [0, 3, 2]
}

test "a visit that only does harm is dropped" {
  expect rerouted(["#...", "#...", "#...", "#..."], [1, 0, 3, 0, 3]) == [0, 3, 0, 3]
  expect rerouted(["#...", "#...", "#...", "#..."], [3, 0, 1, 0, 3, 0]) == [3, 0, 3, 0]
}
