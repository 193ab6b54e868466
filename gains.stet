// How much the error would fall if stretches were drawn or moved. The searches spend their time
// here.

part of canvas

// How much the cell's error would fall if it got `ink`, after it had first got `earlier_ink`.
fn Cell.gain(self, ink: line.Ink, earlier_ink: line.Ink = 0) -> Int {
  claim result == @gain_from(ink, earlier_ink) and result.abs() <= 1 << 26

  shade = max(255 - Int(@ink) - earlier_ink, 0)
  darker = max(shade - ink, 0)
  (shade - darker) * (shade + darker - 2 * Int(@wanted)) * @importance
}

// How much the error would fall if this stretch were drawn.
pub fn Canvas.gain(self, from: Peg, to: Peg, darkness: u8) -> Int {
  claim never panics
  claim result.abs() <= 1 << 56
  claim result == range_list(0, @cells.size)
    .sum(i => @cells[i].gain_from(line.ink_laid(@grid, from, to, darkness, i), 0))

  ink = line.ink_per_cell(from, to, darkness)
  var gain = 0
  walk = line.Walk(@grid, from, to)
  for at in walk {
    invariant gain.abs() <= (walk.steps_left() - _rest.steps_left()) << 26
    invariant gain + @gain_ahead(_rest, ink) == @gain_ahead(walk, ink)

    gain += @cells[at].gain(ink)
  }

  gain
}

spec fn Cell.gain_from(self, ink: Int, earlier_ink: Int) -> Int {
  @error_with(earlier_ink) - @error_with(earlier_ink + ink)
}

// The gain of a stretch from one peg to each of the others.
pub fn Canvas.gains_from(self, pegs: [Peg], from: Size, darkness: u8) -> List<Int> {
  require from < pegs.size
  claim never panics
  claim result.size == pegs.size
  claim every to, gain in result {
    gain.abs() <= 1 << 58 and gain == @error - @error_after(pegs, [], [from, to], darkness)
  }

  gains = parallel.map(pegs, to => @gain(pegs[from], to, darkness))
  prove every to, gain in gains {
    gain == @error - @error_after(pegs, [], [from, to], darkness)
  } by {
    gain_of_one(self, pegs, from, to, darkness)
  }

  gains
}

// How much the error would fall if two stretches were drawn, which meet at `via`.
fn Canvas.gain_via(self, from: Peg, via: Peg, to: Peg, darkness: u8) -> Int {
  claim never panics
  claim result.abs() <= 1 << 58
  claim result == range_list(0, @cells.size).sum(
    i => @cells[i].gain_from(
      line.ink_laid(@grid, from, via, darkness, i) + line.ink_laid(@grid, via, to, darkness, i),
      0,
    )
  )

  first = line.Walk(@grid, from, via)
  first_ink = line.ink_per_cell(from, via, darkness)
  ink = line.ink_per_cell(via, to, darkness)

  // In a cell that they share, the second stretch doesn't gain what it would alone.
  var correction = 0
  walk = line.Walk.near_bend(@grid, from, via, to)
  for at in walk {
    invariant correction.abs() <= (walk.steps_left() - _rest.steps_left()) << 27
    invariant correction + @correction_ahead(first, _rest, first_ink, ink)
      == @correction_ahead(first, walk, first_ink, ink)

    if first.has(at) {
      correction += @cells[at].gain(ink, first_ink) - @cells[at].gain(ink)
    }
  }

  @gain(from, via, darkness) + @gain(via, to, darkness) + correction
}

// The gain of going from one peg to another by way of each of the pegs.
fn Canvas.gains_between(self, pegs: [Peg], from: Size, to: Size, darkness: u8) -> List<Int> {
  require from < pegs.size, to < pegs.size
  claim never panics
  claim result.size == pegs.size
  claim every via, gain in result {
    gain.abs() <= 1 << 58 and gain == @error - @error_after(pegs, [], [from, via, to], darkness)
  }

  gains = parallel.map(pegs, via => @gain_via(pegs[from], via, pegs[to], darkness))
  prove every via, gain in gains {
    gain == @error - @error_after(pegs, [], [from, via, to], darkness)
  } by {
    gain_of_two(self, pegs, from, via, to, darkness)
  }

  gains
}

// For each peg, how much the error would fall if one visit of a route were moved there. The route
// is just that visit and its neighbors.
pub fn Canvas.gains_of_moving(
  edit self,
  pegs: [Peg],
  route: [Int],
  visit: Size,
  darkness: u8,
) -> List<Int> {
  require (route.size == 2 and visit < 2) or (route.size == 3 and visit == 1)
  proved require every peg in route { 0 <= peg < pegs.size }
  proved require @has_ink_of(pegs, route, darkness)
  claim never panics except [too_much_ink]
  claim identical(self, old self)
  claim result.size == pegs.size
  claim every peg, gain in result {
    gain == @error - @error_after(pegs, route, route.with_item_at(visit, peg), darkness)
  }

  error_before = @error
  @paint(:erase, pegs, route, darkness)
  spec lifted = self
  loss = @error - error_before
  gains = if route.size == 3 {
    @gains_between(pegs, route[0], route[2], darkness)
  } else {
    @gains_from(pegs, route[1 - visit], darkness)
  }

  prove every peg, gain in gains {
    gain
      == lifted.error
        - (old self).error_after(pegs, route, route.with_item_at(visit, peg), darkness)
  } by {
    spec moved = route.with_item_at(visit, peg)
    error_after_erasing(old self, lifted, pegs, route, moved, darkness)

    // The stretch from a first visit was scored from its other end.
    if visit == 0 { error_either_way(lifted, pegs, peg, route[1], darkness) }
  }

  @paint(:draw, pegs, route, darkness)
  gains.map(gain => gain - loss)
}
