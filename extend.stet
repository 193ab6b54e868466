// Adds stretches to the ends of the threads, always taking the most helpful one that fits.

import ./board { Board }
import ./routes { Splice }

// Why a thread goes no further.
pub table Stop  | explanation: Str {
  nothing_helps | "no further stretch would improve the picture"
  out_of_thread | "the spool is too short for any helpful stretch whose pegs have room"
  pegs_full     | "every stretch that would help needs a peg that's full"
}

type Next = stretch(Splice) | stop(Stop)

// Winds each spool in turn as far as it will go, and returns why each one stopped.
pub fn extend_threads(edit board: Board) -> List<Stop> {
  claim terminates
  claim board.is_like(old board) and result.size == board.threads.size

  // One spool's ink can make a stretch worthwhile for an earlier one, by blackening a cell that it
  // would have spoiled. So the reasons only count once a whole pass has added nothing.
  loop {
    invariant board.is_like(old board)
    decreases board.canvas.error

    error_before = board.canvas.error
    var stops = List<Stop>()
    for spool in 0..board.threads.size { stops.push(extend_thread(edit board, spool)) }
    if board.canvas.error == error_before { return stops }
  }
}

fn extend_thread(edit board: Board, spool: Size) -> Stop {
  claim terminates
  claim board.is_like(old board) and board.canvas.error <= old board.canvas.error

  loop {
    decreases board.canvas.error

    match next_stretch(board, spool) {
      :stop(stop) => return stop
      // allow(slow-guard): a splice is checked in time that depends only on its two pegs.
      :stretch(splice) => if not board.try_splice(spool, splice) {
        panic("a stretch that fits and has a gain is accepted")
      }
    }
  }
}

// A thread that hasn't started may start at any peg. Ties go to the lowest peg numbers.
fn next_stretch(board: Board, spool: Size) -> Next {
  thread = board.threads[spool]
  (first, end) = if thread.route.last() is some(peg) {
    (peg, peg + 1)
  } else {
    (0, board.pegs.size)
  }

  var best: Splice? = none, best_gain = 0, stop = Stop.nothing_helps
  for from in first..end {
    gains = board.canvas.gains_from(board.pegs, from, thread.spool.darkness)
    for to, gain in gains {
      if gain <= best_gain or to == from { continue }
      splice = extension(thread.route, from, to)
      match board.obstacle(spool, splice) {
        none => (best, best_gain) = (splice, gain)
        some(:too_long) => stop = :out_of_thread
        some(:peg_full) => if stop is :nothing_helps { stop = :pegs_full }
      }
    }
  }

  if best is some(splice) { :stretch(splice) } else { :stop(stop) }
}

fn extension(route: [Int], from: Int, to: Int) -> Splice {
  Splice { start: max(route.size - 1, 0), end: route.size, section: [from, to] }
}
