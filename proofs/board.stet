// Why the totals that a board keeps give the same answers as its layout does.

part of board

proof fn totals_are_true(board: Board) {
  claim every peg: Int { board.layout().turns_on(peg) == turns_on(board.threads, peg) }
  claim every cell: Int {
    board.layout().ink_on(cell) == ink_on(board.canvas.grid, board.pegs, board.threads, cell)
  }
}

pub proof fn error_is_true(board: Board) {
  claim board.canvas.error == board.layout().error()

  totals_are_true(board)
}

proof fn totals_after_rewinding(layout: Layout, spool: Int, route: [Int]) {
  require 0 <= spool < layout.strands.size

  strand = layout.strands[spool]
  (grid, darkness) = (layout.picture.grid, strand.spool.darkness)
  claim every peg: Int {
    layout.rewound(spool, route).turns_on(peg)
      == layout.turns_on(peg) - visits_to(strand.route, peg) + visits_to(route, peg)
  }

  claim every cell: Int {
    layout.rewound(spool, route).ink_on(cell)
      == layout.ink_on(cell)
        - route_ink(grid, layout.pegs, strand.route, darkness, cell)
        + route_ink(grid, layout.pegs, route, darkness, cell)
  }
}

proof fn error_after_splice(board: Board, spool: Int, splice: Splice) {
  require 0 <= spool < board.threads.size

  thread = board.threads[spool]

  require splice.end <= thread.route.size, splice.keeps_ends(thread.route)

  removed = thread.route[splice.start..splice.end]
  (grid, darkness) = (board.canvas.grid, thread.spool.darkness)
  claim board.layout_after(spool, splice).error()
    == board.canvas.error_after(board.pegs, removed, splice.section, darkness)

  totals_are_true(board)
  totals_after_rewinding(board.layout(), spool, splice.spliced(thread.route))
  ink_after_splice(grid, board.pegs, thread.route, splice, darkness)
  prove board.layout().picture.grid == grid
  prove board.layout().route(spool) == thread.route
  prove every i, cell in board.canvas.cells {
    board.layout_after(spool, splice).ink_on(i)
      == cell.ink
        - route_ink(grid, board.pegs, removed, darkness, i)
        + route_ink(grid, board.pegs, splice.section, darkness, i)
  }
}

proof fn ink_after_splice(grid: Grid, pegs: [Peg], route: [Int], splice: Splice, darkness: u8) {
  require splice.end <= route.size, splice.keeps_ends(route)
  claim every cell: Int {
    route_ink(grid, pegs, splice.spliced(route), darkness, cell)
      == route_ink(grid, pegs, route, darkness, cell)
        - route_ink(grid, pegs, route[splice.start..splice.end], darkness, cell)
        + route_ink(grid, pegs, splice.section, darkness, cell)
  } by {
    stretch_sum_splice(
      route,
      splice,
      (from, to) => stretch_ink(grid, pegs, from, to, darkness, cell),
    )
  }
}

proof fn fit_after_splice(board: Board, spool: Int, splice: Splice) {
  require 0 <= spool < board.threads.size

  thread = board.threads[spool]

  require splice.end <= thread.route.size, splice.keeps_ends(thread.route)

  removed = thread.route[splice.start..splice.end]
  claim board.layout_after(spool, splice).pegs_hold() == board.has_room(removed, splice.section)
  claim board.layout_after(spool, splice).spools_last()
    == board.has_thread(thread, removed, splice.section)

  totals_are_true(board)
  totals_after_rewinding(board.layout(), spool, splice.spliced(thread.route))
  prove thread.route == thread.route[..splice.start] + removed + thread.route[splice.end..]
  stretch_sum_splice(thread.route, splice, (from, to) => span_at(board.pegs, from, to))
  prove thread_needed(board.pegs, splice.spliced(thread.route))
    == thread.length
      - thread_needed(board.pegs, removed)
      + thread_needed(board.pegs, splice.section)
  prove board.layout_after(spool, splice).strands[spool].route == splice.spliced(thread.route)
}
