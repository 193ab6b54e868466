// Which cells a stretch of thread darkens, and by how much.
//
// A stretch that's at least as wide as it's tall darkens one cell in each column: the one where it
// crosses the middle of that column. A taller stretch does the same for rows. The arithmetic is
// exact, so neither the direction of winding nor the machine makes a difference.

import ./pegs { Coordinate, Peg, span }
import ./picture { CellSize, Grid, Side }

// A slanting stretch lays up to 1.42 times as much thread in a cell as a level one, and rounding
// its span up can take that to 2.
pub type Ink = Int where 0 <= it <= 2 * 255

// How much darker a stretch makes each of its cells. For a level or upright one, that's `darkness`.
pub fn ink_per_cell(from: Peg, to: Peg, darkness: u8) -> Ink {
  claim never panics

  longer_side = max((to.x - from.x).abs(), (to.y - from.y).abs())
  if longer_side == 0 { return 0 }
  prove span(from, to) <= 2 * longer_side
  (Int(darkness) * span(from, to) + longer_side / 2) / longer_side
}

pub fn cells(grid: Grid, from: Peg, to: Peg) -> List<Int> {
  claim never panics

  var found = List<Int>()
  each_cell(grid, from, to, cell => found.push(cell))
  found
}

// Only claims call this. To a proof it's none if either call doesn't return, as when memory runs
// out, which lets a claim add it up over a route.
pub fn known_mark(grid: Grid, from: Peg, to: Peg, darkness: u8) -> (List<Int>, Int)? {
  (cells(grid, from, to), ink_per_cell(from, to, darkness))
}

// One of the grid's two directions, and where a stretch starts and ends in it.
data Axis { start: Coordinate, end: Coordinate, cell_count: Side, stride: Side }

// Visits each cell that the stretch darkens, once. Parts that are off the grid darken nothing.
pub inline fn each_cell(grid: Grid, from: Peg, to: Peg, visit: fn(Int)) {
  (along, across) = axes(grid, from, to)
  if along.start == along.end { return }

  first = max(first_middle_from(along.start, grid.cell_size), 0)
  end = min(first_middle_from(along.end, grid.cell_size), along.cell_count)
  if first >= end { return }

  // The stretch's position across, in cells, is `lane + fraction / whole`. Lengths are doubled, so
  // that a cell's middle is a whole number.
  run = along.end - along.start
  rise = across.end - across.start
  whole = 2 * run * grid.cell_size
  position = 2 * across.start * run + ((2 * first + 1) * grid.cell_size - 2 * along.start) * rise
  slope = 2 * rise * grid.cell_size
  lane_step = slope.floor_div(whole)
  fraction_step = slope.floor_mod(whole)

  var lane = position.floor_div(whole), fraction = position.floor_mod(whole)

  // Nothing overflows, since the lane moves by at most 2 in each of at most a billion steps.
  prove -whole <= slope <= whole
  prove -1 <= lane_step <= 1
  prove whole >= 2 and lane.abs() <= 1 << 62
  prove end <= 1 << 31
  for step in first..end {
    invariant -(1 << 62) - 2 * step <= lane <= (1 << 62) + 2 * step

    if 0 <= lane < across.cell_count { visit(step * along.stride + lane * across.stride) }
    fraction += fraction_step
    carry = Int(fraction >= whole)
    fraction -= carry * whole
    lane += lane_step + carry
  }
}

// Returns the direction in which the stretch is longer, and then the other, with the stretch turned
// to run forward along the first.
fn axes(grid: Grid, from: Peg, to: Peg) -> (Axis, Axis) {
  x = Axis { start: from.x, end: to.x, cell_count: grid.columns, stride: 1 }
  y = Axis { start: from.y, end: to.y, cell_count: grid.rows, stride: grid.columns }
  (along, across) = if (to.x - from.x).abs() >= (to.y - from.y).abs() { (x, y) } else { (y, x) }
  if along.start <= along.end { (along, across) } else { (along.reversed(), across.reversed()) }
}

fn Axis.reversed(self) -> Axis { Axis { ..self, start: @end, end: @start } }

// The first column or row whose middle isn't before `position`.
fn first_middle_from(position: Coordinate, cell_size: CellSize) -> Int {
  (2 * position - cell_size).ceil_div(2 * cell_size)
}
