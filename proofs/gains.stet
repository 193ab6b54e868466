// Why a gain that's added up along a stretch is the fall in the whole picture's error.

part of canvas

proof fn error_by_index(canvas: Canvas, layer: Int) {
  claim canvas.error == range_list(0, canvas.cells.size).sum(i => canvas.error_with(i, layer, 0))
}

pub proof fn error_of_preview(canvas: Canvas, picture: Picture, preview: [u8]) {
  require canvas.is_of(picture), preview.size == canvas.cells.size
  require every i, shade in preview { shade == canvas.cells[i].shade }
  claim canvas.error == range_list(0, preview.size).sum(cell => {
    cell_error(preview[cell], picture.shades[cell], picture.importance[cell])
  })
}

proof fn gain_of_one(canvas: Canvas, pegs: [Peg], from: Int, to: Int, layer: Int, darkness: u8) {
  require 0 <= from < pegs.size, 0 <= to < pegs.size
  claim canvas.error - canvas.error_after(pegs, [], [from, to], layer, darkness)
    == range_list(0, canvas.cells.size).sum(
      i => canvas.fall_in_cell_error(
        i,
        layer,
        line.cover_laid(canvas.grid, pegs[from], pegs[to], darkness, i),
        0,
      )
    )

  error_by_index(canvas, layer)
  prove every i: Int {
    route_cover(canvas.grid, pegs, [from, to], darkness, i)
      == line.cover_laid(canvas.grid, pegs[from], pegs[to], darkness, i)
  }
}

proof fn gain_of_two(
  canvas: Canvas,
  pegs: [Peg],
  from: Int,
  via: Int,
  to: Int,
  layer: Int,
  darkness: u8,
) {
  require 0 <= from < pegs.size, 0 <= via < pegs.size, 0 <= to < pegs.size
  claim canvas.error - canvas.error_after(pegs, [], [from, via, to], layer, darkness)
    == range_list(0, canvas.cells.size).sum(
      i => canvas.fall_in_cell_error(
        i,
        layer,
        line.cover_laid(canvas.grid, pegs[from], pegs[via], darkness, i)
          + line.cover_laid(canvas.grid, pegs[via], pegs[to], darkness, i),
        0,
      )
    )

  error_by_index(canvas, layer)
  prove every i: Int {
    route_cover(canvas.grid, pegs, [from, via, to], darkness, i)
      == line.cover_laid(canvas.grid, pegs[from], pegs[via], darkness, i)
        + line.cover_laid(canvas.grid, pegs[via], pegs[to], darkness, i)
  }
}

proof fn same_cover_same_error(
  a: Canvas,
  b: Canvas,
  at: Int,
  layer: Int,
  more_a: Int,
  more_b: Int,
) {
  require a.differs_only_in(layer, b), 0 <= layer < a.cover.size, 0 <= at < a.cells.size
  require a.cover[layer][at] + more_a == b.cover[layer][at] + more_b
  claim a.error_with(at, layer, more_a) == b.error_with(at, layer, more_b)

  prove covers_with(a.cover, at, layer, more_a) == covers_with(b.cover, at, layer, more_b)
}

proof fn same_cover_same_canvas(a: Canvas, b: Canvas, layer: Int) {
  require a.differs_only_in(layer, b), 0 <= layer < a.cover.size, a.cover[layer] == b.cover[layer]
  claim identical(a, b)
}

proof fn error_after_swapping(
  canvas: Canvas,
  swapped: Canvas,
  pegs: [Peg],
  removed: [Int],
  added: [Int],
  layer: Int,
  darkness: u8,
) {
  require 0 <= layer < canvas.cover.size, swapped.differs_only_in(layer, canvas)
  require every i, cover in canvas.cover[layer] {
    swapped.cover[layer][i]
      == cover
        - route_cover(canvas.grid, pegs, removed, darkness, i)
        + route_cover(canvas.grid, pegs, added, darkness, i)
  }

  claim swapped.error == canvas.error_after(pegs, removed, added, layer, darkness)

  error_by_index(swapped, layer)
  prove every i in 0..canvas.cells.size {
    swapped.error_with(i, layer, 0)
      == canvas.error_with(i, layer, canvas.more_cover(pegs, removed, added, darkness, i))
  } by {
    same_cover_same_error(
      swapped,
      canvas,
      i,
      layer,
      0,
      canvas.more_cover(pegs, removed, added, darkness, i),
    )
  }
}

proof fn error_after_erasing(
  canvas: Canvas,
  erased: Canvas,
  pegs: [Peg],
  removed: [Int],
  added: [Int],
  layer: Int,
  darkness: u8,
) {
  require 0 <= layer < canvas.cover.size, erased.differs_only_in(layer, canvas)
  require every i, cover in canvas.cover[layer] {
    erased.cover[layer][i] == cover - route_cover(canvas.grid, pegs, removed, darkness, i)
  }

  claim erased.error_after(pegs, [], added, layer, darkness)
    == canvas.error_after(pegs, removed, added, layer, darkness)

  prove every i in 0..canvas.cells.size {
    erased.error_with(i, layer, erased.more_cover(pegs, [], added, darkness, i))
      == canvas.error_with(i, layer, canvas.more_cover(pegs, removed, added, darkness, i))
  } by {
    same_cover_same_error(
      erased,
      canvas,
      i,
      layer,
      erased.more_cover(pegs, [], added, darkness, i),
      canvas.more_cover(pegs, removed, added, darkness, i),
    )
  }
}

proof fn error_either_way(
  canvas: Canvas,
  pegs: [Peg],
  from: Int,
  to: Int,
  layer: Int,
  darkness: u8,
) {
  require 0 <= from < pegs.size, 0 <= to < pegs.size
  claim canvas.error_after(pegs, [], [from, to], layer, darkness)
    == canvas.error_after(pegs, [], [to, from], layer, darkness)

  line.either_way(canvas.grid, pegs[from], pegs[to], darkness)
  gain_of_one(canvas, pegs, from, to, layer, darkness)
  gain_of_one(canvas, pegs, to, from, layer, darkness)
}

spec fn Canvas.gain_ahead(self, walk: line.Walk, layer: Int, cover: Int) -> Int {
  range_list(0, @cells.size)
    .sum(i => if walk.will_visit(i) { @fall_in_cell_error(i, layer, cover, 0) } else { 0 })
}

spec fn Canvas.correction_ahead(
  self,
  first: line.Walk,
  second: line.Walk,
  layer: Int,
  first_cover: Int,
  cover: Int,
) -> Int {
  range_list(0, @cells.size).sum(i => if first.will_visit(i) and second.will_visit(i) {
    @fall_in_cell_error(i, layer, cover, first_cover) - @fall_in_cell_error(i, layer, cover, 0)
  } else {
    0
  })
}
