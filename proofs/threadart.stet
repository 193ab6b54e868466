// Why a plan that's copied from a board keeps what `wind` claims.

part of threadart

import ../board { shades_are_true }
import ../canvas { error_of_preview }
import ../layers { layer_of, layer_shades }

proof fn plan_is_true(planned: Plan, board: Board, spools: [Spool]) {
  (picture, pegs) = (board.picture, board.pegs)

  require board.threads.size == spools.size and board.canvas.palette.layers == layer_shades(spools)
  require every i, thread in board.threads {
    thread.spool == spools[i] and thread.layer == layer_of(spools, i)
  }

  require planned.windings.size == spools.size
    and every i, winding in planned.windings { winding.pegs == board.threads[i].route }
  require planned.preview.size == board.canvas.cells.size
    and every i, shade in planned.preview { shade == board.canvas.cells[i].shade }
  require planned.error == board.canvas.error and planned.board_shade == board.canvas.palette.board

  claim identical(plan.layout_of(planned, picture, pegs, spools), board.layout())
  claim planned.has_true_preview(picture, pegs, spools) and planned.has_true_error(picture)
  claim planned.stays_within_shades(spools, planned.board_shade)
  claim if planned.board_shade == 255 and every spool in spools { spool.shade == 0 } {
    planned.has_black_on_white_preview(picture, pegs, spools)
  }

  shades_are_true(board)

  // The proof of `has_true_error` takes a minute without this.
  error_of_preview(board.canvas, picture, planned.preview)
  prove plan.layout_of(planned, picture, pegs, spools).strands == board.layout().strands
  plan.preview_is_between(planned, picture, pegs, spools)
  plan.black_on_white_subtracts(planned, picture, pegs, spools)
}
