// The ink that thread has laid on each cell, and how far that is from the picture.

import parallel
import ./line
import ./pegs { Count, Peg }
import ./picture { Grid, Picture }
import ./routes { stretch_sum }

part gains, proofs/gains

// Ink keeps adding up after a cell is black, so that taking a stretch off restores it exactly.
pub data Cell { ink: u32, wanted: u8, importance: u8 }

fn Cell.shade(self) -> Int { max(255 - Int(@ink), 0) }

fn Cell.error(self) -> Int {
  claim 0 <= result <= 1 << 24

  miss = @shade() - @wanted
  miss * miss * @importance
}

// A cell's error is under 2^24, so the sum of this many fits in 64 bits.
const max_cells = 1 << 38

// These are the only two panics that `wind` can reach.
fn too_many_cells(count: Int) -> never {
  proved require count > 1 << 38

  panic("the picture has too many cells to add up its error")
}

fn too_much_ink(ink: Int) -> never {
  proved require ink >= 1 << 32

  panic("over eleven million stretches cross one cell")
}

pub type Canvas {
  pub readonly grid: Grid,
  pub readonly cells: List<Cell>,
  pub readonly error: Count,
}
  claim @cells.size == @grid.columns * @grid.rows
  claim @cells.size <= max_cells
  claim @error <= 1 << 62
  claim @error
    == @cells.sum(cell => cell_error(shade_under(cell.ink), cell.wanted, cell.importance))

pub spec fn shade_under(ink: Int) -> Int { max(255 - ink, 0) }

pub spec fn cell_error(shade: Int, wanted: Int, importance: Int) -> Int {
  claim if importance >= 0 { result >= 0 }
  claim if 0 <= importance <= 255 and (shade - wanted).abs() <= 255 { result <= 1 << 24 }

  importance * (shade - wanted) * (shade - wanted)
}

pub spec fn bare_error(picture: Picture) -> Int {
  range_list(0, picture.shades.size)
    .sum(i => cell_error(255, picture.shades[i], picture.importance[i]))
}

pub fn Canvas.new(picture: Picture) -> Canvas {
  claim never panics except [too_many_cells]
  claim result.is_of(picture) and result.error == bare_error(picture)
  claim every cell in result.cells { cell.ink == 0 }

  if picture.shades.size > max_cells { too_many_cells(picture.shades.size) }
  cells = List.filled_by(picture.shades.size, i => {
    Cell { ink: 0, wanted: picture.shades[i], importance: picture.importance[i] }
  })

  Canvas { grid: picture.grid, cells, error: cells.sum(cell => cell.error()) }
}

pub fn Canvas.shades(self) -> List<u8> { @cells.map(cell => u8(cell.shade())) }

// What the error would be if one route were erased and another drawn.
pub spec fn Canvas.error_after(
  self,
  pegs: [Peg],
  removed: [Int],
  added: [Int],
  darkness: u8,
) -> Int {
  opaque

  range_list(0, @cells.size).sum(i => {
    more_ink =
      route_ink(@grid, pegs, added, darkness, i) - route_ink(@grid, pegs, removed, darkness, i)
    @cells[i].error_with(more_ink)
  })
}

spec fn Cell.error_with(self, more_ink: Int) -> Int {
  opaque

  cell_error(shade_under(@ink + more_ink), @wanted, @importance)
}

pub table Stroke | sign: Int {
  draw           | 1
  erase          | -1
}

// Draws each stretch of a route, or erases stretches that were drawn before.
pub fn Canvas.paint(edit self, stroke: Stroke, pegs: [Peg], route: [Int], darkness: u8) {
  proved require every peg in route { 0 <= peg < pegs.size }
  proved require stroke is :draw or @has_ink_of(pegs, route, darkness)
  claim never panics except [too_much_ink]
  claim @is_like(old self)
  claim every i, cell in old @cells {
    @cells[i].ink == cell.ink + stroke.sign * route_ink(@grid, pegs, route, darkness, i)
  }

  for next in 1..route.size {
    invariant every i, cell in old @cells {
      @cells[i].ink
        == cell.ink
          + stroke.sign * route_ink(@grid, pegs, route[..min(next, route.size)], darkness, i)
    }

    prove every i in 0..@cells.size {
      route_ink(@grid, pegs, route[..next + 1], darkness, i)
        <= route_ink(@grid, pegs, route, darkness, i)
    }

    (from, to) = (pegs[route[next - 1]], pegs[route[next]])
    @add_ink(line.cells(@grid, from, to), stroke.sign * line.ink_per_cell(from, to, darkness))
  }
}

// Erases one route and draws another, but only if that lowers the error. Says whether it did.
pub fn Canvas.swap_if_better(
  edit self,
  pegs: [Peg],
  removed: [Int],
  added: [Int],
  darkness: u8,
) -> Bool {
  proved require every peg in removed + added { 0 <= peg < pegs.size }
  proved require @has_ink_of(pegs, removed, darkness)
  claim never panics except [too_much_ink]
  claim @is_like(old self)
  spec new_error = (old self).error_after(pegs, removed, added, darkness)
  claim result == (new_error < old @error)
  claim if result { @error == new_error } else { identical(self, old self) }
  claim if result {
    every i, cell in old @cells {
      @cells[i].ink
        == cell.ink
          - route_ink(@grid, pegs, removed, darkness, i)
          + route_ink(@grid, pegs, added, darkness, i)
    }
  }

  error_before = @error
  @paint(:erase, pegs, removed, darkness)
  @paint(:draw, pegs, added, darkness)
  prove @error == new_error by { error_by_index(self) }
  if @error < error_before { return true }

  @paint(:erase, pegs, added, darkness)
  @paint(:draw, pegs, removed, darkness)
  prove @cells == old @cells
  false
}

fn Canvas.add_ink(edit self, crossed: [Int], ink: Int) {
  proved require ink.abs() <= line.max_ink and every at in crossed { 0 <= at < @cells.size }
  proved require every i, cell in @cells { cell.ink + ink * crossed.count(at => at == i) >= 0 }
  claim never panics except [too_much_ink]
  claim @is_like(old self)
  claim every i, cell in old @cells {
    @cells[i].ink == cell.ink + ink * crossed.count(at => at == i)
  }

  for done, at in crossed {
    invariant @error
      == @cells.sum(cell => cell_error(shade_under(cell.ink), cell.wanted, cell.importance))
    invariant every i, cell in old @cells {
      @cells[i].ink == cell.ink + ink * crossed[..done].count(each => each == i)
    }

    before = @cells[at]
    if before.ink + ink > u32.max_value() { too_much_ink(before.ink + ink) }
    after = Cell { ..before, ink: u32(before.ink + ink) }
    @cells[at] = after
    @error += after.error() - before.error()
  }
}

pub spec fn Canvas.is_of(self, picture: Picture) -> Bool {
  @grid == picture.grid and @cells.size == picture.shades.size and every i, cell in @cells {
    cell.wanted == picture.shades[i] and cell.importance == picture.importance[i]
  }
}

// Whether two canvases are of the same picture, whatever their ink.
pub spec fn Canvas.is_like(self, other: Canvas) -> Bool {
  @grid == other.grid and @cells.size == other.cells.size and every i, cell in @cells {
    cell.wanted == other.cells[i].wanted and cell.importance == other.cells[i].importance
  }
}

// Whether a route could be erased without leaving any cell with less than no ink.
pub spec fn Canvas.has_ink_of(self, pegs: [Peg], route: [Int], darkness: u8) -> Bool {
  every i, cell in @cells { route_ink(@grid, pegs, route, darkness, i) <= cell.ink }
}

// The ink that a route's stretches lay on one cell.
pub spec fn route_ink(grid: Grid, pegs: [Peg], route: [Int], darkness: u8, cell: Int) -> Int {
  claim result >= 0

  stretch_sum(route, (from, to) => stretch_ink(grid, pegs, from, to, darkness, cell))
}

pub spec fn stretch_ink(
  grid: Grid,
  pegs: [Peg],
  from: Int,
  to: Int,
  darkness: u8,
  cell: Int,
) -> Int {
  a = pegs.get(from) else return 0
  b = pegs.get(to) else return 0
  line.ink_laid(grid, a, b, darkness, cell)
}
