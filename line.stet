// Which cells a stretch of thread covers, and by how much.
//
// A stretch that's at least as wide as it's tall covers one cell in each column: the one where it
// crosses the middle of that column. A taller stretch does the same for rows. The arithmetic is
// exact, so neither the direction of winding nor the machine makes a difference.

import ./pegs { Coordinate, Peg }
import ./picture { CellSize, Grid, Side }

part proofs/line

// On a diagonal, the highest `darkness` gives a cover of 255 times the square root of 2.
pub const max_cover = 361

pub type Cover = Int where 0 <= it <= max_cover

// A stretch's cover is how much it hides of each of its cells. For a level or upright one, that's
// `darkness`.
pub fn cover_per_cell(from: Peg, to: Peg, darkness: u8) -> Cover {
  claim never panics

  // It's the whole number nearest to `darkness * length / side`, and a half rounds up.
  spec across = to.x - from.x
  spec down = to.y - from.y
  spec side = max(across.abs(), down.abs())
  claim if side == 0 {
    result == 0
  } else {
    is_nearest_root(result, darkness * darkness * (across * across + down * down), side * side)
  }

  // No stretch covers less than a level one, or more than a diagonal one.
  claim if side > 0 {
    darkness <= result and 1000 * result <= 1415 * darkness + 500
  }

  (width, height) = ((to.x - from.x).abs(), (to.y - from.y).abs())
  longer_side = max(width, height)
  if longer_side == 0 { return 0 }

  // The length stays squared until the end, since rounding it would give a short stretch too much
  // cover.
  top = i128(darkness) * darkness * (width * width + height * height)
  bottom = longer_side * longer_side
  prove bottom <= width * width + height * height <= 2 * bottom
  cover = nearest_root(top, bottom)
  proof root_is_between(cover, top, bottom, darkness)
  cover
}

// The whole number nearest to the square root of `top / bottom`.
fn nearest_root(top: i128, bottom: Int) -> Cover {
  proved require bottom > 0 and 0 <= top <= 2 * 255 * 255 * bottom
  claim never panics
  claim is_nearest_root(result, top, bottom)

  twice_root = Int(4 * top / bottom).isqrt()
  prove twice_root < 2 * max_cover
  (twice_root + 1) / 2
}

// Whether the square root of `top / bottom` is at least `root - 1/2`, and under `root + 1/2`.
spec fn is_nearest_root(root: Int, top: Int, bottom: Int) -> Bool {
  (low, high) = (max(2 * root - 1, 0), 2 * root + 1)
  low * low * bottom <= 4 * top < high * high * bottom
}

pub spec fn cover_laid(grid: Grid, from: Peg, to: Peg, darkness: u8, cell: Int) -> Int {
  claim result >= 0

  if covers_cell(grid, from, to, cell) { cover_per_cell(from, to, darkness) } else { 0 }
}

// Whether a stretch covers a cell. This is README.md's rule, and shares no code with `Walk`.
pub spec fn covers_cell(grid: Grid, from: Peg, to: Peg, cell: Int) -> Bool {
  opaque

  if grid.columns == 0 or not (0 <= cell < grid.columns * grid.rows) { return false }
  (column, row) = (cell % grid.columns, cell / grid.columns)
  if (to.x - from.x).abs() >= (to.y - from.y).abs() {
    crosses_middle(from.x, from.y, to.x, to.y, column, row, grid.cell_size)
      or crosses_middle(to.x, to.y, from.x, from.y, column, row, grid.cell_size)
  } else {
    crosses_middle(from.y, from.x, to.y, to.x, row, column, grid.cell_size)
      or crosses_middle(to.y, to.x, from.y, from.x, row, column, grid.cell_size)
  }
}

// Whether a stretch that runs right from (x0, y0) to (x1, y1) crosses the middle of a column within
// the given row.
spec fn crosses_middle(
  x0: Int,
  y0: Int,
  x1: Int,
  y1: Int,
  column: Int,
  row: Int,
  size: Int,
) -> Bool {
  twice_middle = (2 * column + 1) * size

  // The crossing's y is `height / scale`.
  scale = 2 * (x1 - x0)
  height = (2 * x1 - twice_middle) * y0 + (twice_middle - 2 * x0) * y1
  2 * x0 <= twice_middle < 2 * x1 and row * size * scale <= height < (row + 1) * size * scale
}

pub fn cells(grid: Grid, from: Peg, to: Peg) -> List<Int> {
  claim never panics
  claim every cell in result { 0 <= cell < grid.columns * grid.rows }
  claim every cell: Int {
    result.count(at => at == cell) == Int(covers_cell(grid, from, to, cell))
  }

  var found = List<Int>()
  for at in Walk(grid, from, to) {
    invariant every cell: Int {
      found.count(each => each == cell) + Int(_rest.will_visit(cell))
        == Int(covers_cell(grid, from, to, cell))
    }

    decreases _rest.steps_left()

    found.push(at)
  }

  found
}

// Visits each cell that a stretch covers, once. Parts that are off the grid cover nothing.
//
// It takes a step for each column, or for each row if the stretch is tall. The stretch's position
// across, in cells, is `lane + fraction / whole`.
pub type Walk {
  pub readonly grid: Grid,
  is_wide: Bool,
  step: Side = 0,
  end: Side = 0,
  whole: Int = 1,
  lane: Int = 0,
  fraction: Int = 0,
  lane_step: Int = 0,
  fraction_step: Int = 0,
}
  where step <= end <= if is_wide { grid.columns } else { grid.rows },
    0 <= fraction < whole <= 1 << 62,
    0 <= fraction_step < whole,
    // Nothing overflows, since the lane moves by at most 2 in each of at most a billion steps.
    -1 <= lane_step <= 1,
    -(1 << 62) - 2 * step <= lane <= (1 << 62) + 2 * step

// Where a stretch starts and ends in one of the grid's two directions.
data Axis { start: Coordinate, end: Coordinate }

spec fn Axis.has_middle(self, step: Int, cell_size: Int) -> Bool {
  2 * @start <= (2 * step + 1) * cell_size < 2 * @end
}

fn Axis.reversed(self) -> Axis { Axis { start: @end, end: @start } }

pub fn Walk.new(grid: Grid, from: Peg, to: Peg) -> Walk {
  claim never panics
  claim result.grid == grid
  claim every cell: Int { result.will_visit(cell) == covers_cell(grid, from, to, cell) }

  walk_within(grid, from, to, any_reach)
}

// No stretch is this wide or this tall.
const any_reach = 1 << 31

type Reach = Int where 0 <= it <= any_reach

// Walks enough of the stretch from `via` to `to` to visit each cell that it shares with the one
// from `from` to `via`. That's only a few cells, unless the two are nearly in line.
pub fn Walk.near_bend(grid: Grid, from: Peg, via: Peg, to: Peg) -> Walk {
  claim never panics
  claim result.grid == grid
  claim every cell: Int {
    if covers_cell(grid, from, via, cell) {
      result.will_visit(cell) == covers_cell(grid, via, to, cell)
    }
  }

  // `spread / sides` is about the sine of the angle between the two, so after `reach` they're more
  // than a cell apart.
  (x1, y1, x2, y2) = (from.x - via.x, from.y - via.y, to.x - via.x, to.y - via.y)
  spread = (x1 * y2 - x2 * y1).abs()
  sides = max(x1.abs(), y1.abs()) * max(x2.abs(), y2.abs())
  if spread == 0 { return Walk(grid, via, to) }
  reach = i128(grid.cell_size) * sides / spread + 1
  if reach >= any_reach { return Walk(grid, via, to) }
  prove grid.cell_size * sides < reach * spread
  prove every cell: Int {
    if covers_cell(grid, from, via, cell) and covers_cell(grid, via, to, cell) {
      is_near(grid, via, cell, reach)
    }
  } by {
    shared_cell_is_near(grid, from, via, to, cell, reach)
  }

  walk_within(grid, via, to, Int(reach))
}

// The direction of winding makes no difference.
pub proof fn either_way(grid: Grid, from: Peg, to: Peg, darkness: u8) {
  claim every cell: Int {
    covers_cell(grid, from, to, cell) == covers_cell(grid, to, from, cell)
  }

  claim cover_per_cell(from, to, darkness) == cover_per_cell(to, from, darkness)
}

// Walks a stretch, but may leave out the cells that are `reach` or more from its first peg.
fn walk_within(grid: Grid, from: Peg, to: Peg, reach: Reach) -> Walk {
  claim never panics
  claim result.grid == grid
  claim every cell: Int {
    if reach == any_reach or is_near(grid, from, cell, reach) {
      result.will_visit(cell) == covers_cell(grid, from, to, cell)
    }
  }

  x = Axis { start: from.x, end: to.x }
  y = Axis { start: from.y, end: to.y }
  is_wide = (to.x - from.x).abs() >= (to.y - from.y).abs()
  (along, across) = if is_wide { (x, y) } else { (y, x) }
  if along.start <= along.end {
    part = Axis { ..along, end: min(along.end, along.start + reach) }
    walk_forward(grid, is_wide, along, across, part)
  } else {
    part = Axis { start: max(along.end, along.start - reach), end: along.start }
    walk_forward(grid, is_wide, along.reversed(), across.reversed(), part)
  }
}

// Whether a cell's middle is less than `reach` from a peg, both across and down.
spec fn is_near(grid: Grid, peg: Peg, cell: Int, reach: Int) -> Bool {
  grid.columns > 0
    and ((2 * (cell % grid.columns) + 1) * grid.cell_size - 2 * peg.x).abs() < 2 * reach
    and ((2 * (cell / grid.columns) + 1) * grid.cell_size - 2 * peg.y).abs() < 2 * reach
}

// Walks the `part` of a stretch, which is a piece of `along`.
fn walk_forward(grid: Grid, is_wide: Bool, along: Axis, across: Axis, part: Axis) -> Walk {
  proved require (across.end - across.start).abs() <= along.end - along.start
  proved require along.start <= part.start and part.end <= along.end
  claim never panics
  claim result.grid == grid and result.is_wide == is_wide
  claim every step in 0..if is_wide { grid.columns } else { grid.rows } {
    every lane: Int {
      result.will_cross(step, lane)
        == (part.has_middle(step, grid.cell_size)
          and crosses_middle(
            along.start, across.start, along.end, across.end, step, lane, grid.cell_size,
          ))
    }
  }

  step_count = if is_wide { grid.columns } else { grid.rows }
  first = max(first_middle_from(part.start, grid.cell_size), 0)
  end = min(first_middle_from(part.end, grid.cell_size), step_count)
  if first >= end { return Walk { grid, is_wide } }

  // Lengths are doubled, so that a cell's middle is a whole number.
  run = along.end - along.start
  rise = across.end - across.start
  whole = 2 * run * grid.cell_size
  position = 2 * across.start * run + ((2 * first + 1) * grid.cell_size - 2 * along.start) * rise
  slope = 2 * rise * grid.cell_size

  walk = Walk {
    grid,
    is_wide,
    step: first,
    end,
    whole,
    lane: position.floor_div(whole),
    fraction: position.floor_mod(whole),
    lane_step: slope.floor_div(whole),
    fraction_step: slope.floor_mod(whole),
  }

  prove walk.lane_step * walk.whole + walk.fraction_step == slope
  prove every step in 0..step_count {
    every lane: Int {
      walk.will_cross(step, lane)
        == (part.has_middle(step, grid.cell_size)
          and crosses_middle(
            along.start, across.start, along.end, across.end, step, lane, grid.cell_size,
          ))
    }
  } by {
    // The position at each step is the height of the crossing, as `crosses_middle` works it out.
    spec twice_middle = (2 * step + 1) * grid.cell_size
    prove position + (step - first) * slope
      == (2 * along.end - twice_middle) * across.start
        + (twice_middle - 2 * along.start) * across.end
  }

  walk
}

// The first column or row whose middle isn't before `position`.
fn first_middle_from(position: Coordinate, cell_size: CellSize) -> Int {
  claim every number: Int {
    (result <= number) == (2 * position <= (2 * number + 1) * cell_size)
  }

  (2 * position - cell_size).ceil_div(2 * cell_size)
}

pub Walk is Iterator {
  inline fn next(edit self) -> Int? {
    claim never panics
    claim terminates
    claim @grid == old @grid
    claim if result is some(at) {
      0 <= at < @grid.columns * @grid.rows
        and (old self).will_visit(at)
        and @steps_left() < (old self).steps_left()
    }

    claim every cell: Int {
      @will_visit(cell) == ((old self).will_visit(cell) and result != cell)
    }

    claim if result is none {
      every cell: Int { not (old self).will_visit(cell) }
    }

    while @step < @end {
      invariant every cell: Int { @will_visit(cell) == (old self).will_visit(cell) }
      decreases @steps_left()

      (step, lane) = (@step, @lane)
      proof one_cell_per_step(self)
      @advance()
      if 0 <= lane < @lane_count() { return @cell_at(step, lane) }
    }

    none
  }
}

inline fn Walk.lane_count(self) -> Side {
  if @is_wide { @grid.rows } else { @grid.columns }
}

inline fn Walk.cell_at(self, step: Side, lane: Side) -> Int {
  (step_stride, lane_stride) = if @is_wide { (1, @grid.columns) } else { (@grid.columns, 1) }
  step * step_stride + lane * lane_stride
}

inline fn Walk.advance(edit self) {
  require @step < @end
  claim never panics
  claim @grid == old @grid
    and @is_wide == old @is_wide
    and @end == old @end
    and @step == old @step + 1
  claim every step: Int {
    every lane: Int {
      @will_cross(step, lane) == ((old self).will_cross(step, lane) and step != old @step)
    }
  }

  fraction = @fraction + @fraction_step
  carries = fraction >= @whole
  @fraction = if carries { fraction - @whole } else { fraction }
  @lane += @lane_step + Int(carries)
  @step += 1
}

// Whether a cell is among those still to come, without walking there.
pub fn Walk.has(self, cell: Int) -> Bool {
  require 0 <= cell < @grid.columns * @grid.rows
  claim never panics
  claim result == @will_visit(cell)

  (column, row) = (cell % @grid.columns, cell / @grid.columns)
  (step, lane) = if @is_wide { (column, row) } else { (row, column) }
  if not (@step <= step < @end) { return false }
  slope = @lane_step * @whole + @fraction_step
  0 <= (i128(@lane) - lane) * @whole + @fraction + i128(step - @step) * slope < @whole
}

pub spec fn Walk.steps_left(self) -> Int { @end - @step }

pub spec fn Walk.will_visit(self, cell: Int) -> Bool {
  opaque

  (step, lane) = @place_of(cell)
  0 <= cell < @grid.columns * @grid.rows and @will_cross(step, lane)
}

// A cell's step and lane.
spec fn Walk.place_of(self, cell: Int) -> (Int, Int) {
  if @grid.columns == 0 { return (0, 0) }
  (column, row) = (cell % @grid.columns, cell / @grid.columns)
  if @is_wide { (column, row) } else { (row, column) }
}

spec fn Walk.will_cross(self, step: Int, lane: Int) -> Bool {
  opaque

  @step <= step < @end and lane * @whole <= @position_at(step) < (lane + 1) * @whole
}

spec fn Walk.position_at(self, step: Int) -> Int {
  @lane * @whole + @fraction + (step - @step) * (@lane_step * @whole + @fraction_step)
}
