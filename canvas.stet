// The ink that each layer of thread has laid on each cell, and how far that is from the picture.

import parallel
import ./layers { Palette, inks_with }
import ./line
import ./pegs { Count, Peg }
import ./picture { Grid, Picture }
import ./routes { stretch_sum }

part gains, proofs/gains

// `shade` is the preview's.
pub data Cell { shade: u8, wanted: u8, importance: u8 }

fn Cell.error(self) -> Int {
  claim 0 <= result <= 1 << 24

  miss = Int(@shade) - @wanted
  miss * miss * @importance
}

// A cell's error is under 2^24, so the sum of this many fits in 64 bits.
const max_cells = 1 << 38

// These are the only two panics that `wind` can reach.
fn too_many_cells(count: Int) -> never {
  proved require count > 1 << 38

  panic("the picture has too many cells to add up its error")
}

fn too_much_ink(ink: Int) -> never {
  proved require ink >= 1 << 32

  panic("over eleven million stretches cross one cell")
}

pub type Canvas {
  pub readonly grid: Grid,
  pub readonly palette: Palette,
  pub readonly ink: List<List<u32>>,  // For each layer, its ink on each cell.
  pub readonly cells: List<Cell>,
  pub readonly error: Count,
}
  claim @cells.size == @grid.columns * @grid.rows
  claim @cells.size <= max_cells
  claim @error <= 1 << 62
  claim @error == @cells.sum(cell => cell_error(cell.shade, cell.wanted, cell.importance))
  claim @ink.size == @palette.layers.size and every layer in @ink { layer.size == @cells.size }
  claim every i, cell in @cells { cell.shade == @palette.shade_under(inks_with(@ink, i, 0, 0)) }

pub spec fn cell_error(shade: Int, wanted: Int, importance: Int) -> Int {
  claim if importance >= 0 { result >= 0 }
  claim if 0 <= importance <= 255 and (shade - wanted).abs() <= 255 { result <= 1 << 24 }

  importance * (shade - wanted) * (shade - wanted)
}

pub spec fn bare_error(picture: Picture, board_shade: Int) -> Int {
  range_list(0, picture.shades.size)
    .sum(i => cell_error(board_shade, picture.shades[i], picture.importance[i]))
}

pub fn Canvas.new(picture: Picture, palette: Palette) -> Canvas {
  claim never panics except [too_many_cells]
  claim result.is_of(picture) and result.palette == palette
  claim result.error == bare_error(picture, palette.board)
  claim every layer in result.ink {
    every ink in layer { ink == 0 }
  }

  if picture.shades.size > max_cells { too_many_cells(picture.shades.size) }
  cells = List.filled_by(picture.shades.size, i => {
    Cell { shade: palette.board, wanted: picture.shades[i], importance: picture.importance[i] }
  })

  ink = palette.layers.map(_ => List.filled(cells.size, u32(0)))
  Canvas { grid: picture.grid, palette, ink, cells, error: cells.sum(cell => cell.error()) }
}

pub fn Canvas.shades(self) -> List<u8> { @cells.map(cell => cell.shade) }

// What the error would be if one route were erased from a layer and another drawn.
pub spec fn Canvas.error_after(
  self,
  pegs: [Peg],
  removed: [Int],
  added: [Int],
  layer: Int,
  darkness: u8,
) -> Int {
  opaque

  range_list(0, @cells.size)
    .sum(i => @error_with(i, layer, @more_ink(pegs, removed, added, darkness, i)))
}

pub spec fn Canvas.more_ink(
  self,
  pegs: [Peg],
  removed: [Int],
  added: [Int],
  darkness: u8,
  at: Int,
) -> Int {
  route_ink(@grid, pegs, added, darkness, at) - route_ink(@grid, pegs, removed, darkness, at)
}

// What one cell's error would be with more ink in a layer.
pub spec fn Canvas.error_with(self, at: Int, layer: Int, more_ink: Int) -> Int {
  opaque

  cell = @cells.get(at) else return 0
  shade = @palette.shade_under(inks_with(@ink, at, layer, more_ink))
  cell_error(shade, cell.wanted, cell.importance)
}

pub table Stroke | sign: Int {
  draw           | 1
  erase          | -1
}

// Draws each stretch of a route in a layer, or erases stretches that were drawn there before.
pub fn Canvas.paint(
  edit self,
  stroke: Stroke,
  pegs: [Peg],
  route: [Int],
  layer: Size,
  darkness: u8,
) {
  require layer < @ink.size
  proved require every peg in route { 0 <= peg < pegs.size }
  proved require stroke is :draw or @has_ink_of(pegs, route, layer, darkness)
  claim never panics except [too_much_ink]
  claim @differs_only_in(layer, old self)
  claim every i, ink in old @ink[layer] {
    @ink[layer][i] == ink + stroke.sign * route_ink(@grid, pegs, route, darkness, i)
  }

  for next in 1..route.size {
    invariant @differs_only_in(layer, old self)
    invariant every i, ink in old @ink[layer] {
      @ink[layer][i]
        == ink + stroke.sign * route_ink(@grid, pegs, route[..min(next, route.size)], darkness, i)
    }

    prove every i in 0..@cells.size {
      route_ink(@grid, pegs, route[..next + 1], darkness, i)
        <= route_ink(@grid, pegs, route, darkness, i)
    }

    (from, to) = (pegs[route[next - 1]], pegs[route[next]])
    @add_ink(
      line.cells(@grid, from, to),
      layer,
      stroke.sign * line.ink_per_cell(from, to, darkness),
    )
  }
}

// Erases one route and draws another, but only if that lowers the error. Says whether it did.
pub fn Canvas.swap_if_better(
  edit self,
  pegs: [Peg],
  removed: [Int],
  added: [Int],
  layer: Size,
  darkness: u8,
) -> Bool {
  require layer < @ink.size
  proved require every peg in removed + added { 0 <= peg < pegs.size }
  proved require @has_ink_of(pegs, removed, layer, darkness)
  claim never panics except [too_much_ink]
  claim @differs_only_in(layer, old self)
  spec new_error = (old self).error_after(pegs, removed, added, layer, darkness)
  claim result == (new_error < old @error)
  claim if result { @error == new_error } else { identical(self, old self) }
  claim if result {
    every i, ink in old @ink[layer] {
      @ink[layer][i]
        == ink
          - route_ink(@grid, pegs, removed, darkness, i)
          + route_ink(@grid, pegs, added, darkness, i)
    }
  }

  error_before = @error
  @paint(:erase, pegs, removed, layer, darkness)
  @paint(:draw, pegs, added, layer, darkness)
  prove @error == new_error by {
    error_after_swapping(old self, self, pegs, removed, added, layer, darkness)
  }

  if @error < error_before { return true }

  @paint(:erase, pegs, added, layer, darkness)
  @paint(:draw, pegs, removed, layer, darkness)
  proof same_ink_same_canvas(self, old self, layer)
  false
}

fn Canvas.add_ink(edit self, crossed: [Int], layer: Size, ink: Int) {
  require layer < @ink.size
  proved require ink.abs() <= line.max_ink and every at in crossed { 0 <= at < @cells.size }
  proved require every i, had in @ink[layer] { had + ink * crossed.count(at => at == i) >= 0 }
  claim never panics except [too_much_ink]
  claim @differs_only_in(layer, old self)
  claim every i, had in old @ink[layer] {
    @ink[layer][i] == had + ink * crossed.count(at => at == i)
  }

  for done, at in crossed {
    invariant every i, had in old @ink[layer] {
      @ink[layer][i] == had + ink * crossed[..done].count(each => each == i)
    }

    total = @ink[layer][at] + ink
    if total > u32.max_value() { too_much_ink(total) }
    @set_ink(at, layer, u32(total))
  }
}

inline fn Canvas.set_ink(edit self, at: Size, layer: Size, ink: u32) {
  require at < @cells.size, layer < @ink.size
  claim never panics
  claim @differs_only_in(layer, old self)
  claim @ink[layer] == (old @ink[layer]).with_item_at(at, ink)

  @ink[layer][at] = ink
  before = @cells[at]
  after = Cell { ..before, shade: @palette.shade_with(@ink, at, layer, 0) }
  @cells[at] = after
  @error += after.error() - before.error()
}

pub spec fn Canvas.is_of(self, picture: Picture) -> Bool {
  @grid == picture.grid and @cells.size == picture.shades.size and every i, cell in @cells {
    cell.wanted == picture.shades[i] and cell.importance == picture.importance[i]
  }
}

// Whether two canvases are of the same picture and have the same layers, whatever their ink.
pub spec fn Canvas.is_like(self, other: Canvas) -> Bool {
  @grid == other.grid
    and @palette == other.palette
    and @cells.size == other.cells.size
    and every i, cell in @cells {
      cell.wanted == other.cells[i].wanted and cell.importance == other.cells[i].importance
    }
}

pub spec fn Canvas.differs_only_in(self, layer: Int, other: Canvas) -> Bool {
  @is_like(other)
    and @ink.size == other.ink.size
    and every number, ink in @ink { number == layer or ink == other.ink[number] }
}

// Whether a route could be erased from a layer without leaving any cell with less than no ink.
pub spec fn Canvas.has_ink_of(self, pegs: [Peg], route: [Int], layer: Int, darkness: u8) -> Bool {
  0 <= layer < @ink.size
    and every i, ink in @ink[layer] { route_ink(@grid, pegs, route, darkness, i) <= ink }
}

// The ink that a route's stretches lay on one cell.
pub spec fn route_ink(grid: Grid, pegs: [Peg], route: [Int], darkness: u8, cell: Int) -> Int {
  claim result >= 0

  stretch_sum(route, (from, to) => stretch_ink(grid, pegs, from, to, darkness, cell))
}

pub spec fn stretch_ink(
  grid: Grid,
  pegs: [Peg],
  from: Int,
  to: Int,
  darkness: u8,
  cell: Int,
) -> Int {
  a = pegs.get(from) else return 0
  b = pegs.get(to) else return 0
  line.ink_laid(grid, a, b, darkness, cell)
}
