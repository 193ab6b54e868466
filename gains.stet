// How much the error would fall if stretches were drawn or moved. The searches spend their time
// here.

part of canvas

// How much the cell's error would fall if its shade changed.
inline fn Cell.gain(self, before: Int, after: Int) -> Int {
  proved require 0 <= before <= 255 and 0 <= after <= 255
  claim never panics
  claim result == cell_error(before, @wanted, @importance) - cell_error(after, @wanted, @importance)
  claim result.abs() <= 1 << 24

  (before - after) * (before + after - 2 * Int(@wanted)) * @importance
}

// How much a cell's error would fall if a layer got more cover.
inline fn Canvas.cell_gain(self, at: Int, layer: Int, cover: Int, is_black_on_white: Bool) -> Int {
  proved require 0 <= at < @cells.size
    and 0 <= layer < @cover.size
    and 0 <= cover <= 2 * line.max_cover
  proved require if is_black_on_white { @palette.is_black_on_white() }
  claim never panics
  claim result == @fall_in_cell_error(at, layer, cover, 0) and result.abs() <= 1 << 24

  cell = @cells[at]
  after = if is_black_on_white {
    max(Int(cell.shade) - cover, 0)
  } else {
    Int(@palette.shade_with(@cover, at, layer, cover))
  }

  cell.gain(cell.shade, after)
}

// How much the error would fall if this stretch were drawn in a layer.
pub fn Canvas.gain(self, from: Peg, to: Peg, layer: Size, darkness: u8) -> Int {
  require layer < @cover.size
  claim never panics
  claim result.abs() <= 1 << 56
  claim result == range_list(0, @cells.size)
    .sum(i => @fall_in_cell_error(i, layer, line.cover_laid(@grid, from, to, darkness, i), 0))

  cover = line.cover_per_cell(from, to, darkness)
  walk = line.Walk(@grid, from, to)

  // Each call is compiled to a loop of its own, so black on white doesn't pay for layers.
  if @palette.is_black_on_white() {
    @gain_along(walk, layer, cover, is_black_on_white: true)
  } else {
    @gain_along(walk, layer, cover, is_black_on_white: false)
  }
}

inline fn Canvas.gain_along(
  self,
  walk: line.Walk,
  layer: Size,
  cover: line.Cover,
  is_black_on_white: Bool,
) -> Int {
  proved require walk.grid == @grid and layer < @cover.size
  proved require if is_black_on_white { @palette.is_black_on_white() }
  claim never panics
  claim result.abs() <= 1 << 56 and result == @gain_ahead(walk, layer, cover)

  var gain = 0
  for at in walk {
    invariant gain.abs() <= (walk.steps_left() - _rest.steps_left()) << 26
    invariant gain + @gain_ahead(_rest, layer, cover) == @gain_ahead(walk, layer, cover)

    gain += @cell_gain(at, layer, cover, is_black_on_white)
  }

  gain
}

// How much one cell's error would fall if a layer got more cover, on top of some earlier cover.
spec fn Canvas.fall_in_cell_error(
  self,
  at: Int,
  layer: Int,
  cover: Int,
  earlier_cover: Int,
) -> Int {
  @error_with(at, layer, earlier_cover) - @error_with(at, layer, earlier_cover + cover)
}

// The gain of a stretch from one peg to each of the others.
pub fn Canvas.gains_from(self, pegs: [Peg], from: Size, layer: Size, darkness: u8) -> List<Int> {
  require from < pegs.size, layer < @cover.size
  claim never panics
  claim result.size == pegs.size
  claim every to, gain in result {
    gain.abs() <= 1 << 58 and gain == @error - @error_after(pegs, [], [from, to], layer, darkness)
  }

  gains = parallel.map(pegs, to => @gain(pegs[from], to, layer, darkness))
  prove every to, gain in gains {
    gain == @error - @error_after(pegs, [], [from, to], layer, darkness)
  } by {
    gain_of_one(self, pegs, from, to, layer, darkness)
  }

  gains
}

// How much the error would fall if two stretches were drawn, which meet at `via`.
fn Canvas.gain_via(self, from: Peg, via: Peg, to: Peg, layer: Size, darkness: u8) -> Int {
  require layer < @cover.size
  claim never panics
  claim result.abs() <= 1 << 58
  claim result == range_list(0, @cells.size).sum(
    i => @fall_in_cell_error(
      i,
      layer,
      line.cover_laid(@grid, from, via, darkness, i) + line.cover_laid(@grid, via, to, darkness, i),
      0,
    )
  )

  first = line.Walk(@grid, from, via)
  first_cover = line.cover_per_cell(from, via, darkness)
  cover = line.cover_per_cell(via, to, darkness)

  // In a cell that they share, the second stretch doesn't gain what it would alone.
  var correction = 0
  is_black_on_white = @palette.is_black_on_white()
  walk = line.Walk.near_bend(@grid, from, via, to)
  for at in walk {
    invariant correction.abs() <= (walk.steps_left() - _rest.steps_left()) << 27
    invariant correction + @correction_ahead(first, _rest, layer, first_cover, cover)
      == @correction_ahead(first, walk, layer, first_cover, cover)

    if first.has(at) {
      correction += @cell_gain(at, layer, first_cover + cover, is_black_on_white)
        - @cell_gain(at, layer, first_cover, is_black_on_white)
        - @cell_gain(at, layer, cover, is_black_on_white)
    }
  }

  @gain(from, via, layer, darkness) + @gain(via, to, layer, darkness) + correction
}

// The gain of going from one peg to another by way of each of the pegs.
fn Canvas.gains_between(
  self,
  pegs: [Peg],
  from: Size,
  to: Size,
  layer: Size,
  darkness: u8,
) -> List<Int> {
  require from < pegs.size, to < pegs.size, layer < @cover.size
  claim never panics
  claim result.size == pegs.size
  claim every via, gain in result {
    gain.abs() <= 1 << 58
      and gain == @error - @error_after(pegs, [], [from, via, to], layer, darkness)
  }

  gains = parallel.map(pegs, via => @gain_via(pegs[from], via, pegs[to], layer, darkness))
  prove every via, gain in gains {
    gain == @error - @error_after(pegs, [], [from, via, to], layer, darkness)
  } by {
    gain_of_two(self, pegs, from, via, to, layer, darkness)
  }

  gains
}

// For each peg, how much the error would fall if one visit of a route were moved there. The route
// is just that visit's neighborhood.
pub fn Canvas.gains_of_moving(
  edit self,
  pegs: [Peg],
  route: [Int],
  visit: Size,
  layer: Size,
  darkness: u8,
) -> List<Int> {
  require (route.size == 2 and visit < 2) or (route.size == 3 and visit == 1), layer < @cover.size
  proved require every peg in route { 0 <= peg < pegs.size }
  proved require @has_cover_of(pegs, route, layer, darkness)
  claim never panics except [too_much_cover]
  claim identical(self, old self)
  claim result.size == pegs.size
  claim every peg, gain in result {
    gain == @error - @error_after(pegs, route, route.with_item_at(visit, peg), layer, darkness)
  }

  error_before = @error
  @paint(:erase, pegs, route, layer, darkness)
  spec lifted = self
  loss = @error - error_before
  gains = if route.size == 3 {
    @gains_between(pegs, route[0], route[2], layer, darkness)
  } else {
    @gains_from(pegs, route[1 - visit], layer, darkness)
  }

  prove every peg, gain in gains {
    gain
      == lifted.error
        - (old self).error_after(pegs, route, route.with_item_at(visit, peg), layer, darkness)
  } by {
    spec moved = route.with_item_at(visit, peg)
    error_after_erasing(old self, lifted, pegs, route, moved, layer, darkness)

    // The stretch from a first visit was scored from its other end.
    if visit == 0 {
      error_either_way(lifted, pegs, peg, route[1], layer, darkness)
    }
  }

  @paint(:draw, pegs, route, layer, darkness)
  gains.map(gain => gain - loss)
}
