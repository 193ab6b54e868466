// Turns a picture into instructions for winding thread between pegs.

pub module

must only panic explicitly
must terminate

import ./board { Board }
import ./canvas
import ./extend { extend_threads }
import ./pegs
import ./picture
import ./plan
import ./reroute { reroute_threads }
import ./spools
import ./stops

part proofs/threadart

pub type Coordinate = pegs.Coordinate
pub type Distance = pegs.Distance
pub type Count = pegs.Count
pub type Peg = pegs.Peg
pub type Spool = spools.Spool

pub type Side = picture.Side
pub type CellSize = picture.CellSize
pub type Grid = picture.Grid
pub type Picture = picture.Picture
pub type PictureError = picture.PictureError

pub type Plan = plan.Plan
pub type Winding = plan.Winding
pub type Stop = stops.Stop
pub type Ending = plan.Ending

// Works out how to wind the spools, in the order given, so that they look like the picture. Each
// lies on top of those before it, on a board whose shade is from 0 for black to 255 for white.
//
// After adding all the stretches that help, it makes up to `max_rounds` rounds of rerouting. Each
// tries to move every visit to a better peg, and then adds any stretches that now help.
pub fn wind(
  picture: Picture,
  pegs: [Peg],
  spools: [Spool],
  max_rounds: Count = 10,
  board_shade: u8 = 255,
) -> Plan uses Log {
  claim terminates
  claim never panics except [canvas.too_many_cells, canvas.too_much_cover]
  claim if picture.shades.size <= 1 << 38 { canvas.too_many_cells never called }

  claim result.windings.size == spools.size and result.has_shades_of(spools, board_shade)
  claim result.has_tails_of(spools)
  claim result.has_unbroken_threads(pegs)
    and result.fits_spools(pegs, spools)
    and result.fits_pegs(pegs)
  claim result.has_true_preview(picture, pegs, spools) and result.has_true_error(picture)
  claim if board_shade == 255 and every spool in spools { spool.shade == 0 } {
    result.has_black_on_white_preview(picture, pegs, spools)
  }

  claim result.stays_within_shades(spools, board_shade)
  claim result.only_improved(picture)

  // Every change to a thread is a call of `try_splice`.
  claim before Board.try_splice(wound, spool, splice) { wound.only_grows_by_best(spool, splice) }

  claim result.has_true_stops(picture, pegs, spools)
  claim if result.ending is :settled { plan.layout_of(result, picture, pegs, spools).is_settled() }
  claim result.rounds <= max_rounds and (result.ending is :settled or result.rounds == max_rounds)

  var board = Board(picture, pegs, spools, board_shade)
  var stops = extend_threads(edit board)
  (rounds, ending) = reroute_in_rounds(edit board, edit stops, max_rounds)
  planned = plan_from(board, stops, rounds, ending)
  proof plan_is_true(planned, board, spools)
  planned
}

// Returns how many rounds it made, and why no more. It keeps each spool's stop up to date.
fn reroute_in_rounds(
  edit board: Board,
  edit stops: List<Stop>,
  max_rounds: Count,
) -> (Int, Ending) {
  proved require board.stops_for(stops)
  claim terminates
  claim never panics except [canvas.too_much_cover]
  claim board.is_like(old board) and board.stops_for(stops)
  claim if result.1 is :settled { board.layout().is_settled() }
  claim result.0 <= max_rounds and (result.1 is :settled or result.0 == max_rounds)

  var rounds = 0
  while rounds < max_rounds {
    // Each round ends by extending the threads, so the stops are true of the board that it leaves.
    invariant board.is_like(old board) and board.stops_for(stops) and rounds <= max_rounds
    decreases max_rounds - rounds

    error_before = board.canvas.error
    reroute_threads(edit board)
    stops = extend_threads(edit board)
    rounds += 1
    if board.canvas.error == error_before { return (rounds, :settled) }
  }

  (rounds, :round_limit)
}

fn plan_from(board: Board, stops: [Stop], rounds: Int, ending: Ending) -> Plan {
  proved require stops.size == board.threads.size

  Plan {
    windings: List.filled_by(board.threads.size, i => {
      thread = board.threads[i]
      Winding {
        pegs: thread.route,
        length: thread.length,
        stop: stops[i],
        shade: thread.spool.shade,
        tail: thread.spool.tail,
      }
    }),
    preview: board.canvas.shades(),
    error: board.canvas.error,
    errors: board.errors,
    rounds,
    ending,
    board_shade: board.canvas.palette.board,
  }
}
