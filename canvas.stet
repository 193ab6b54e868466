// How much each layer of thread covers each cell, and how far that is from the picture.

import parallel
import ./layers { Palette, covers_with }
import ./line
import ./pegs { Count, Peg }
import ./picture { Grid, Picture }
import ./routes { stretch_sum }

part gains, proofs/gains

// `shade` is the preview's.
pub data Cell { shade: u8, wanted: u8, importance: u8 }

fn Cell.error(self) -> Int {
  claim 0 <= result <= 1 << 24

  miss = Int(@shade) - @wanted
  miss * miss * @importance
}

// A cell's error is under 2^24, so the sum of this many fits in 64 bits.
const max_cells = 1 << 38

// These are the only two panics that `wind` can reach.
fn too_many_cells(count: Int) -> never {
  proved require count > 1 << 38

  panic("the picture has too many cells to add up its error")
}

fn too_much_cover(cover: Int) -> never {
  proved require cover >= 1 << 32

  panic("over eleven million stretches cross one cell")
}

pub type Canvas {
  pub readonly grid: Grid,
  pub readonly palette: Palette,
  pub readonly cover: List<List<u32>>,  // For each layer, its cover on each cell.
  pub readonly cells: List<Cell>,
  pub readonly error: Count,
}
  claim @cells.size == @grid.columns * @grid.rows
  claim @cells.size <= max_cells
  claim @error <= 1 << 62
  claim @error == @cells.sum(cell => cell_error(cell.shade, cell.wanted, cell.importance))
  claim @cover.size == @palette.layers.size and every layer in @cover { layer.size == @cells.size }
  claim every i, cell in @cells {
    cell.shade == @palette.shade_under(covers_with(@cover, i, 0, 0))
  }

pub spec fn cell_error(shade: Int, wanted: Int, importance: Int) -> Int {
  claim if importance >= 0 { result >= 0 }
  claim if 0 <= importance <= 255 and (shade - wanted).abs() <= 255 { result <= 1 << 24 }

  importance * (shade - wanted) * (shade - wanted)
}

pub spec fn bare_error(picture: Picture, board_shade: Int) -> Int {
  range_list(0, picture.shades.size)
    .sum(i => cell_error(board_shade, picture.shades[i], picture.importance[i]))
}

pub fn Canvas.new(picture: Picture, palette: Palette) -> Canvas {
  claim never panics except [too_many_cells]
  claim result.is_of(picture) and result.palette == palette
  claim result.error == bare_error(picture, palette.board)
  claim every layer in result.cover {
    every cover in layer { cover == 0 }
  }

  if picture.shades.size > max_cells { too_many_cells(picture.shades.size) }
  cells = List.filled_by(picture.shades.size, i => {
    Cell { shade: palette.board, wanted: picture.shades[i], importance: picture.importance[i] }
  })

  cover = palette.layers.map(_ => List.filled(cells.size, u32(0)))
  Canvas { grid: picture.grid, palette, cover, cells, error: cells.sum(cell => cell.error()) }
}

pub fn Canvas.shades(self) -> List<u8> { @cells.map(cell => cell.shade) }

// What the error would be if one route were erased from a layer and another drawn.
pub spec fn Canvas.error_after(
  self,
  pegs: [Peg],
  removed: [Int],
  added: [Int],
  layer: Int,
  darkness: u8,
) -> Int {
  opaque

  range_list(0, @cells.size)
    .sum(i => @error_with(i, layer, @more_cover(pegs, removed, added, darkness, i)))
}

pub spec fn Canvas.more_cover(
  self,
  pegs: [Peg],
  removed: [Int],
  added: [Int],
  darkness: u8,
  at: Int,
) -> Int {
  route_cover(@grid, pegs, added, darkness, at) - route_cover(@grid, pegs, removed, darkness, at)
}

// What one cell's error would be with more cover in a layer.
pub spec fn Canvas.error_with(self, at: Int, layer: Int, more_cover: Int) -> Int {
  opaque

  cell = @cells.get(at) else return 0
  shade = @palette.shade_under(covers_with(@cover, at, layer, more_cover))
  cell_error(shade, cell.wanted, cell.importance)
}

pub table Stroke | sign: Int {
  draw           | 1
  erase          | -1
}

// Draws each stretch of a route in a layer, or erases stretches that were drawn there before.
pub fn Canvas.paint(
  edit self,
  stroke: Stroke,
  pegs: [Peg],
  route: [Int],
  layer: Size,
  darkness: u8,
) {
  require layer < @cover.size
  proved require every peg in route { 0 <= peg < pegs.size }
  proved require stroke is :draw or @has_cover_of(pegs, route, layer, darkness)
  claim never panics except [too_much_cover]
  claim @differs_only_in(layer, old self)
  claim every i, cover in old @cover[layer] {
    @cover[layer][i] == cover + stroke.sign * route_cover(@grid, pegs, route, darkness, i)
  }

  for next in 1..route.size {
    invariant @differs_only_in(layer, old self)
    invariant every i, cover in old @cover[layer] {
      @cover[layer][i]
        == cover
          + stroke.sign * route_cover(@grid, pegs, route[..min(next, route.size)], darkness, i)
    }

    prove every i in 0..@cells.size {
      route_cover(@grid, pegs, route[..next + 1], darkness, i)
        <= route_cover(@grid, pegs, route, darkness, i)
    }

    (from, to) = (pegs[route[next - 1]], pegs[route[next]])
    @add_cover(
      line.cells(@grid, from, to),
      layer,
      stroke.sign * line.cover_per_cell(from, to, darkness),
    )
  }
}

// Erases one route and draws another, but only if that lowers the error. Says whether it did.
pub fn Canvas.swap_if_better(
  edit self,
  pegs: [Peg],
  removed: [Int],
  added: [Int],
  layer: Size,
  darkness: u8,
) -> Bool {
  require layer < @cover.size
  proved require every peg in removed + added { 0 <= peg < pegs.size }
  proved require @has_cover_of(pegs, removed, layer, darkness)
  claim never panics except [too_much_cover]
  claim @differs_only_in(layer, old self)
  spec new_error = (old self).error_after(pegs, removed, added, layer, darkness)
  claim result == (new_error < old @error)
  claim if result { @error == new_error } else { identical(self, old self) }
  claim if result {
    every i, cover in old @cover[layer] {
      @cover[layer][i]
        == cover
          - route_cover(@grid, pegs, removed, darkness, i)
          + route_cover(@grid, pegs, added, darkness, i)
    }
  }

  error_before = @error
  @paint(:erase, pegs, removed, layer, darkness)
  @paint(:draw, pegs, added, layer, darkness)
  prove @error == new_error by {
    error_after_swapping(old self, self, pegs, removed, added, layer, darkness)
  }

  if @error < error_before { return true }

  @paint(:erase, pegs, added, layer, darkness)
  @paint(:draw, pegs, removed, layer, darkness)
  proof same_cover_same_canvas(self, old self, layer)
  false
}

fn Canvas.add_cover(edit self, crossed: [Int], layer: Size, cover: Int) {
  require layer < @cover.size
  proved require cover.abs() <= line.max_cover and every at in crossed { 0 <= at < @cells.size }
  proved require every i, had in @cover[layer] { had + cover * crossed.count(at => at == i) >= 0 }
  claim never panics except [too_much_cover]
  claim @differs_only_in(layer, old self)
  claim every i, had in old @cover[layer] {
    @cover[layer][i] == had + cover * crossed.count(at => at == i)
  }

  for done, at in crossed {
    invariant every i, had in old @cover[layer] {
      @cover[layer][i] == had + cover * crossed[..done].count(each => each == i)
    }

    total = @cover[layer][at] + cover
    if total > u32.max_value() { too_much_cover(total) }
    @set_cover(at, layer, u32(total))
  }
}

inline fn Canvas.set_cover(edit self, at: Size, layer: Size, cover: u32) {
  require at < @cells.size, layer < @cover.size
  claim never panics
  claim @differs_only_in(layer, old self)
  claim @cover[layer] == (old @cover[layer]).with_item_at(at, cover)

  @cover[layer][at] = cover
  before = @cells[at]
  after = Cell { ..before, shade: @palette.shade_with(@cover, at, layer, 0) }
  @cells[at] = after
  @error += after.error() - before.error()
}

pub spec fn Canvas.is_of(self, picture: Picture) -> Bool {
  @grid == picture.grid and @cells.size == picture.shades.size and every i, cell in @cells {
    cell.wanted == picture.shades[i] and cell.importance == picture.importance[i]
  }
}

// Whether two canvases are of the same picture and have the same layers, whatever their cover.
pub spec fn Canvas.is_like(self, other: Canvas) -> Bool {
  @grid == other.grid
    and @palette == other.palette
    and @cells.size == other.cells.size
    and every i, cell in @cells {
      cell.wanted == other.cells[i].wanted and cell.importance == other.cells[i].importance
    }
}

pub spec fn Canvas.differs_only_in(self, layer: Int, other: Canvas) -> Bool {
  @is_like(other)
    and @cover.size == other.cover.size
    and every number, cover in @cover { number == layer or cover == other.cover[number] }
}

// Whether a route could be erased from a layer without leaving any cell with less than no cover.
pub spec fn Canvas.has_cover_of(self, pegs: [Peg], route: [Int], layer: Int, darkness: u8) -> Bool {
  0 <= layer < @cover.size
    and every i, cover in @cover[layer] { route_cover(@grid, pegs, route, darkness, i) <= cover }
}

// The cover that a route's stretches lay on one cell.
pub spec fn route_cover(grid: Grid, pegs: [Peg], route: [Int], darkness: u8, cell: Int) -> Int {
  claim result >= 0

  stretch_sum(route, (from, to) => stretch_cover(grid, pegs, from, to, darkness, cell))
}

pub spec fn stretch_cover(
  grid: Grid,
  pegs: [Peg],
  from: Int,
  to: Int,
  darkness: u8,
  cell: Int,
) -> Int {
  a = pegs.get(from) else return 0
  b = pegs.get(to) else return 0
  line.cover_laid(grid, a, b, darkness, cell)
}
