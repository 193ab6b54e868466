// Why the totals that a board keeps give the same answers as its layout does.

part of board

pub proof fn shades_are_true(board: Board) {
  claim every i, cell in board.canvas.cells { cell.shade == board.layout().shade_on(i) }
}

pub proof fn error_is_true(board: Board) {
  claim board.canvas.error == board.layout().error()

  shades_are_true(board)
}

proof fn totals_after_rewinding(layout: Layout, spool: Int, route: [Int]) {
  require 0 <= spool < layout.strands.size

  strand = layout.strands[spool]
  (grid, darkness) = (layout.picture.grid, strand.spool.darkness)
  claim every peg: Int {
    layout.rewound(spool, route).turns_on(peg)
      == layout.turns_on(peg) - visits_to(strand.route, peg) + visits_to(route, peg)
  }

  claim every layer: Int {
    every cell: Int {
      more_cover = route_cover(grid, layout.pegs, route, darkness, cell)
        - route_cover(grid, layout.pegs, strand.route, darkness, cell)
      layout.rewound(spool, route).cover_on(layer, cell)
        == layout.cover_on(layer, cell) + if layer == strand.layer { more_cover } else { 0 }
    }
  }
}

proof fn error_after_splice(board: Board, spool: Int, splice: Splice) {
  require 0 <= spool < board.threads.size

  thread = board.threads[spool]

  require splice.end <= thread.route.size, splice.keeps_ends(thread.route)

  removed = thread.route[splice.start..splice.end]
  darkness = thread.spool.darkness
  claim board.layout_after(spool, splice).error()
    == board.canvas.error_after(board.pegs, removed, splice.section, thread.layer, darkness)

  after = board.layout_after(spool, splice)
  prove every i in 0..board.picture.shades.size {
    canvas.cell_error(after.shade_on(i), after.picture.shades[i], after.picture.importance[i])
      == board.canvas.error_with(
        i,
        thread.layer,
        board.canvas.more_cover(board.pegs, removed, splice.section, darkness, i),
      )
  } by {
    covers_after_splice(board, spool, splice, i)
  }
}

proof fn covers_after_splice(board: Board, spool: Int, splice: Splice, cell: Int) {
  require 0 <= spool < board.threads.size, 0 <= cell < board.canvas.cells.size

  thread = board.threads[spool]

  require splice.end <= thread.route.size, splice.keeps_ends(thread.route)

  removed = thread.route[splice.start..splice.end]
  (grid, darkness) = (board.canvas.grid, thread.spool.darkness)
  more_cover = board.canvas.more_cover(board.pegs, removed, splice.section, darkness, cell)
  claim board.layout_after(spool, splice).covers_on(cell)
    == covers_with(board.canvas.cover, cell, thread.layer, more_cover)

  cover_after_splice(grid, board.pegs, thread.route, splice, darkness)
  prove every layer, cover in board.canvas.cover {
    board.layout_after(spool, splice).cover_on(layer, cell)
      == cover[cell] + if layer == thread.layer { more_cover } else { 0 }
  }
}

proof fn cover_after_splice(grid: Grid, pegs: [Peg], route: [Int], splice: Splice, darkness: u8) {
  require splice.end <= route.size, splice.keeps_ends(route)
  claim every cell: Int {
    route_cover(grid, pegs, splice.spliced(route), darkness, cell)
      == route_cover(grid, pegs, route, darkness, cell)
        - route_cover(grid, pegs, route[splice.start..splice.end], darkness, cell)
        + route_cover(grid, pegs, splice.section, darkness, cell)
  } by {
    stretch_sum_splice(
      route,
      splice,
      (from, to) => stretch_cover(grid, pegs, from, to, darkness, cell),
    )
  }
}

proof fn fit_after_splice(board: Board, spool: Int, splice: Splice) {
  require 0 <= spool < board.threads.size

  thread = board.threads[spool]

  require splice.end <= thread.route.size, splice.keeps_ends(thread.route)

  removed = thread.route[splice.start..splice.end]
  claim board.layout_after(spool, splice).pegs_hold() == board.has_room(removed, splice.section)
  claim board.layout_after(spool, splice).spools_last()
    == board.has_thread(thread, removed, splice.section)

  totals_after_rewinding(board.layout(), spool, splice.spliced(thread.route))
  prove thread.route == thread.route[..splice.start] + removed + thread.route[splice.end..]

  // Without this, the claim about the pegs takes a long search.
  prove every peg: Int {
    board.layout_after(spool, splice).turns_on(peg)
      == board.layout().turns_on(peg) - visits_to(removed, peg) + visits_to(splice.section, peg)
  }

  stretch_sum_splice(thread.route, splice, (from, to) => span_at(board.pegs, from, to))
  prove length_without_tails(board.pegs, splice.spliced(thread.route))
    == length_without_tails(board.pegs, thread.route)
      - length_without_tails(board.pegs, removed)
      + length_without_tails(board.pegs, splice.section)
  prove board.layout_after(spool, splice).strands[spool].route == splice.spliced(thread.route)
}

proof fn error_after_extending(board: Board, spool: Int, from: Int, to: Int) {
  require 0 <= spool < board.threads.size, board.layout().is_next(spool, from, to)

  thread = board.threads[spool]
  (grid, darkness) = (board.canvas.grid, thread.spool.darkness)
  claim board.layout().extended(spool, from, to).error()
    == board.canvas.error_after(board.pegs, [], [from, to], thread.layer, darkness)

  splice = Splice {
    start: max(thread.route.size - 1, 0),
    end: thread.route.size,
    section: [from, to],
  }

  error_after_splice(board, spool, splice)
  removed = thread.route[splice.start..splice.end]
  prove every cell: Int {
    route_cover(grid, board.pegs, removed, darkness, cell)
      == route_cover(grid, board.pegs, [], darkness, cell)
  }
}

proof fn error_after_moving(board: Board, spool: Int, visit: Int, peg: Int) {
  require 0 <= spool < board.threads.size, 0 <= visit < board.threads[spool].route.size
  require 0 <= peg < board.pegs.size

  thread = board.threads[spool]
  near = Neighborhood(thread.route, visit)
  removed = thread.route[near.start..near.end]
  (grid, darkness) = (board.canvas.grid, thread.spool.darkness)
  claim board.layout().moved(spool, visit, peg).error() == board.canvas.error_after(
    board.pegs,
    removed,
    removed.with_item_at(visit - near.start, peg),
    thread.layer,
    darkness,
  )

  splice = Splice.moving(thread.route, visit, peg)
  error_after_splice(board, spool, splice)
  cover_after_moving(grid, board.pegs, thread.route, visit, peg, darkness)
}

// A stretch from a peg to itself covers no cell, so dropping it changes nothing.
proof fn cover_after_moving(
  grid: Grid,
  pegs: [Peg],
  route: [Int],
  visit: Int,
  peg: Int,
  darkness: u8,
) {
  require 0 <= visit < route.size <= 1 << 48, 0 <= peg < pegs.size

  near = Neighborhood(route, visit)
  moved = route[near.start..near.end].with_item_at(visit - near.start, peg)
  claim every cell: Int {
    route_cover(grid, pegs, Splice.moving(route, visit, peg).section, darkness, cell)
      == route_cover(grid, pegs, moved, darkness, cell)
  }
}

proof fn part_has_less_cover(
  grid: Grid,
  pegs: [Peg],
  route: [Int],
  start: Int,
  end: Int,
  darkness: u8,
  cell: Int,
) {
  require 0 <= start <= end <= route.size
  claim route_cover(grid, pegs, route[start..end], darkness, cell)
    <= route_cover(grid, pegs, route, darkness, cell)
}

proof fn canvas_has_cover_of_part(board: Board, spool: Int, start: Int, end: Int) {
  require 0 <= spool < board.threads.size

  thread = board.threads[spool]

  require 0 <= start <= end <= thread.route.size

  (grid, darkness) = (board.canvas.grid, thread.spool.darkness)
  claim board.canvas.has_cover_of(board.pegs, thread.route[start..end], thread.layer, darkness)

  prove every i, cover in board.canvas.cover[thread.layer] {
    route_cover(grid, board.pegs, thread.route[start..end], darkness, i) <= cover
  } by {
    part_has_less_cover(grid, board.pegs, thread.route, start, end, darkness, i)
  }
}
