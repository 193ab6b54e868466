// Turns a picture into instructions for winding thread between pegs.

pub module

must only panic explicitly
must terminate

import ./board { Board, shades_are_true }
import ./canvas { error_of_preview }
import ./extend { extend_threads }
import ./pegs
import ./picture
import ./plan
import ./reroute { reroute_threads }
import ./spools
import ./stops

pub type Coordinate = pegs.Coordinate
pub type Distance = pegs.Distance
pub type Count = pegs.Count
pub type Peg = pegs.Peg
pub type Spool = spools.Spool

pub type Side = picture.Side
pub type CellSize = picture.CellSize
pub type Grid = picture.Grid
pub type Picture = picture.Picture
pub type PictureError = picture.PictureError

pub type Plan = plan.Plan
pub type Winding = plan.Winding
pub type Stop = stops.Stop
pub type Ending = plan.Ending

// Works out how to wind the spools, in the order given, so that they look like the picture. Each
// lies on top of those before it, on a board whose shade is from 0 for black to 255 for white.
//
// After adding all the stretches that help, it makes up to `max_rounds` rounds of rerouting. Each
// tries to move every visit to a better peg, and then adds any stretches that now help.
pub fn wind(
  picture: Picture,
  pegs: [Peg],
  spools: [Spool],
  max_rounds: Count = 10,
  board_shade: u8 = 255,
) -> Plan uses Log {
  claim terminates
  claim never panics except [canvas.too_many_cells, canvas.too_much_cover]
  claim if picture.shades.size <= 1 << 38 { canvas.too_many_cells never called }

  claim result.windings.size == spools.size and result.has_shades_of(spools, board_shade)
  claim result.has_tails_of(spools)
  claim result.has_unbroken_threads(pegs)
    and result.fits_spools(pegs, spools)
    and result.fits_pegs(pegs)
  claim result.has_true_preview(picture, pegs, spools) and result.has_true_error(picture)
  claim if board_shade == 255 and every spool in spools { spool.shade == 0 } {
    result.has_black_on_white_preview(picture, pegs, spools)
  }

  claim result.stays_within_shades(spools, board_shade)
  claim result.only_improved(picture)

  // Every change to a thread is a call of `try_splice`.
  claim before Board.try_splice(wound, spool, splice) { wound.only_grows_by_best(spool, splice) }

  claim result.has_true_stops(picture, pegs, spools)
  claim if result.ending is :settled { plan.layout_of(result, picture, pegs, spools).is_settled() }
  claim result.rounds <= max_rounds and (result.ending is :settled or result.rounds == max_rounds)

  var board = Board(picture, pegs, spools, board_shade)
  spec bare = board
  var stops = extend_threads(edit board)
  var rounds = 0, ending = Ending.round_limit
  while rounds < max_rounds and ending is not :settled {
    invariant board.is_like(bare) and stops.size == spools.size and rounds <= max_rounds

    // Both kinds of reason are true of the board as each round leaves it.
    invariant every spool, stop in stops { board.layout().stops_for(spool, stop) }
    invariant if ending is :settled { board.layout().is_settled() }
    decreases max_rounds - rounds

    error_before = board.canvas.error
    reroute_threads(edit board)
    stops = extend_threads(edit board)
    rounds += 1
    if board.canvas.error == error_before { ending = :settled }
  }

  spec layout = board.layout()
  spec painted = board.canvas
  proof shades_are_true(board)
  planned = Plan {
    windings: List.filled_by(spools.size, i => {
      thread = board.threads[i]
      Winding {
        pegs: thread.route,
        length: thread.length,
        stop: stops[i],
        shade: thread.spool.shade,
        tail: thread.spool.tail,
      }
    }),
    preview: board.canvas.shades(),
    error: board.canvas.error,
    errors: board.errors,
    rounds,
    ending,
    board_shade,
  }

  // The proof of `has_true_error` takes a minute without this.
  proof error_of_preview(painted, picture, planned.preview)
  prove plan.layout_of(planned, picture, pegs, spools).strands == layout.strands
  prove identical(plan.layout_of(planned, picture, pegs, spools), layout)
  prove planned.has_true_preview(picture, pegs, spools)
  proof plan.preview_is_between(planned, picture, pegs, spools)
  proof plan.black_on_white_subtracts(planned, picture, pegs, spools)
  planned
}
