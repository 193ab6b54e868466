// Adds stretches to the ends of the threads, always taking the most helpful one that fits.

import ./board { Board }
import ./canvas
import ./layout { Layout }
import ./stops { Stop }

part proofs/extend

// A stretch holds the pegs that it goes from and to.
type Next = stretch(Int, Int) | stop(Stop)

// Winds each spool in turn as far as it will go, and returns why each one stopped.
pub fn extend_threads(edit board: Board) -> List<Stop> {
  claim terminates
  claim never panics except [canvas.too_much_cover]
  claim board.is_like(old board) and result.size == board.threads.size
  claim board.canvas.error < old board.canvas.error or identical(board, old board)
  claim every spool, stop in result { board.layout().stops_for(spool, stop) }

  // One spool's thread can make a stretch worthwhile for an earlier one, by hiding a cell that it
  // would have spoiled or by lightening one too much. So the reasons only count once a whole pass
  // has added nothing.
  loop {
    decreases board.canvas.error

    spec before = board
    error_before = board.canvas.error
    var stops = List<Stop>()
    for spool in 0..board.threads.size {
      invariant board.canvas.error < error_before
        or (identical(board, before)
          and every i, stop in stops { before.layout().stops_for(i, stop) })

      stops.push(extend_thread(edit board, spool))
    }

    if board.canvas.error >= error_before { return stops }
  }
}

fn extend_thread(edit board: Board, spool: Size) -> Stop {
  require spool < board.threads.size
  claim terminates
  claim never panics except [canvas.too_much_cover]
  claim board.is_like(old board)
  claim board.canvas.error < old board.canvas.error or identical(board, old board)
  claim board.layout().stops_for(spool, result)

  loop {
    decreases board.canvas.error

    error_before = board.canvas.error
    match next_stretch(board, spool) {
      :stop(stop) => return stop
      // allow(slow-guard): a splice is checked in time that depends only on its two pegs.
      :stretch(from, to) => _ = board.try_splice(spool, board.extension(spool, from, to))
    }

    // A stretch that fits and helps is always accepted.
    if board.canvas.error >= error_before { never }
  }
}

// A thread that hasn't started may start at any peg. Ties go to the lowest peg numbers.
fn next_stretch(board: Board, spool: Size) -> Next {
  require spool < board.threads.size
  claim never panics
  spec layout = board.layout()
  claim match result {
    :stretch(from, to) => layout.is_best_stretch(spool, from, to)
    :stop(stop) => layout.stops_for(spool, stop)
  }

  (first, end) = if board.threads[spool].route.last() is some(peg) {
    (peg, peg + 1)
  } else {
    (0, board.pegs.size)
  }

  var next = Next.stop(:nothing_helps), best_gain = 0
  spec var witness = (0, 0)
  for from in first..end {
    for to, gain in board.gains_of_extending(spool, from) {
      invariant is_so_far(layout, spool, from, to, next, best_gain, witness)

      if gain <= best_gain or to == from { continue }
      match board.obstacle(spool, board.extension(spool, from, to)) {
        none => (next, best_gain) = (:stretch(from, to), gain)
        some(:too_long) => if next is :stop(_) {
          next = :stop(:out_of_thread)
          spec witness = (from, to)
        }
        some(:peg_full) => if next is :stop(:nothing_helps) {
          next = :stop(:pegs_full)
          spec witness = (from, to)
        }
      }
    }
  }

  next
}
