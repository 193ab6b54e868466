// The geometry that a Walk and the cover of a stretch rely on.

part of line

// The middle of a covered cell is within half a cell of the stretch's line.
proof fn covered_cell_is_on_line(grid: Grid, from: Peg, to: Peg, cell: Int) {
  require covers_cell(grid, from, to, cell), grid.columns > 0

  x = (2 * (cell % grid.columns) + 1) * grid.cell_size - 2 * from.x
  y = (2 * (cell / grid.columns) + 1) * grid.cell_size - 2 * from.y
  claim ((to.x - from.x) * y - (to.y - from.y) * x).abs()
    <= grid.cell_size * max((to.x - from.x).abs(), (to.y - from.y).abs())
}

// A point that's close to two lines is close to where they meet.
proof fn near_both_lines(
  x1: Int,
  y1: Int,
  x2: Int,
  y2: Int,
  x: Int,
  y: Int,
  size: Int,
  side1: Int,
  side2: Int,
) {
  require x1.abs() <= side1, x2.abs() <= side2, size >= 0
  require (x1 * y - y1 * x).abs() <= size * side1, (x2 * y - y2 * x).abs() <= size * side2
  claim x.abs() * (x1 * y2 - x2 * y1).abs() <= 2 * size * side1 * side2

  // This writes x in terms of the point's distances from the two lines.
  prove x * (x1 * y2 - x2 * y1) == x2 * (x1 * y - y1 * x) - x1 * (x2 * y - y2 * x)

  product_bound(x2, x1 * y - y1 * x, side2, size * side1)
  product_bound(x1, x2 * y - y2 * x, side1, size * side2)
}

proof fn product_bound(a: Int, b: Int, most_a: Int, most_b: Int) {
  require a.abs() <= most_a, b.abs() <= most_b
  claim (a * b).abs() <= most_a * most_b
}

proof fn shared_cell_is_near(grid: Grid, from: Peg, via: Peg, to: Peg, cell: Int, reach: Int) {
  (x1, y1, x2, y2) = (from.x - via.x, from.y - via.y, to.x - via.x, to.y - via.y)
  (side1, side2) = (max(x1.abs(), y1.abs()), max(x2.abs(), y2.abs()))

  require covers_cell(grid, from, via, cell), covers_cell(grid, via, to, cell)
  require grid.cell_size * (side1 * side2) < reach * (x1 * y2 - x2 * y1).abs()

  claim is_near(grid, via, cell, reach)

  either_way(grid, from, via, 0)
  covered_cell_is_on_line(grid, via, from, cell)
  covered_cell_is_on_line(grid, via, to, cell)
  x = (2 * (cell % grid.columns) + 1) * grid.cell_size - 2 * via.x
  y = (2 * (cell / grid.columns) + 1) * grid.cell_size - 2 * via.y
  near_both_lines(x1, y1, x2, y2, x, y, grid.cell_size, side1, side2)
  near_both_lines(y1, x1, y2, x2, y, x, grid.cell_size, side1, side2)
}

proof fn one_cell_per_step(walk: Walk) {
  require walk.step < walk.end
  claim every cell: Int {
    (walk.will_visit(cell) and walk.place_of(cell).0 == walk.step)
      == (0 <= walk.lane < walk.lane_count() and cell == walk.cell_at(walk.step, walk.lane))
  }
}

// The square root of 2 is under 1.415.
proof fn root_is_between(root: Int, top: Int, bottom: Int, least: Int) {
  require bottom > 0, root >= 0, least >= 0, is_nearest_root(root, top, bottom)
  require least * least * bottom <= top <= 2 * least * least * bottom
  claim least <= root and 1000 * root <= 1415 * least + 500
}
