// Adds stretches to the ends of the threads, always taking the most helpful one that fits.

import ./board { Board }
import ./canvas
import ./layout { Layout }

// Why a thread goes no further.
pub table Stop  | explanation: Str {
  nothing_helps | "no further stretch would improve the picture"
  out_of_thread | "the spool is too short for any helpful stretch whose pegs have room"
  pegs_full     | "every stretch that would help needs a peg that's full"
}

type Next = stretch(Int, Int) | stop(Stop)

// Winds each spool in turn as far as it will go, and returns why each one stopped.
pub fn extend_threads(edit board: Board) -> List<Stop> {
  claim terminates
  claim never panics except [canvas.too_much_ink]
  claim board.is_like(old board) and result.size == board.threads.size
  claim board.canvas.error < old board.canvas.error or identical(board, old board)
  claim every spool, stop in result { board.layout().stops_for(spool, stop) }

  // One spool's ink can make a stretch worthwhile for an earlier one, by blackening a cell that it
  // would have spoiled. So the reasons only count once a whole pass has added nothing.
  loop {
    invariant board.is_like(old board)
    invariant board.canvas.error < old board.canvas.error or identical(board, old board)
    decreases board.canvas.error

    spec before = board
    error_before = board.canvas.error
    var stops = List<Stop>()
    for spool in 0..board.threads.size {
      invariant board.is_like(old board) and stops.size == spool
      invariant board.canvas.error < error_before
        or (identical(board, before)
          and every i, stop in stops { before.layout().stops_for(i, stop) })

      stops.push(extend_thread(edit board, spool))
    }

    if board.canvas.error >= error_before { return stops }
  }
}

fn extend_thread(edit board: Board, spool: Size) -> Stop {
  require spool < board.threads.size
  claim terminates
  claim never panics except [canvas.too_much_ink]
  claim board.is_like(old board)
  claim board.canvas.error < old board.canvas.error or identical(board, old board)
  claim board.layout().stops_for(spool, result)

  loop {
    invariant board.is_like(old board)
    invariant board.canvas.error < old board.canvas.error or identical(board, old board)
    decreases board.canvas.error

    error_before = board.canvas.error
    match next_stretch(board, spool) {
      :stop(stop) => return stop
      // allow(slow-guard): a splice is checked in time that depends only on its two pegs.
      :stretch(from, to) => _ = board.try_splice(spool, board.extension(spool, from, to))
    }

    // A stretch that fits and helps is always accepted.
    if board.canvas.error >= error_before { never }
  }
}

// A thread that hasn't started may start at any peg. Ties go to the lowest peg numbers.
fn next_stretch(board: Board, spool: Size) -> Next {
  require spool < board.threads.size
  claim never panics
  spec layout = board.layout()
  claim match result {
    :stretch(from, to) => layout.is_best_stretch(spool, from, to)
    :stop(stop) => layout.stops_for(spool, stop)
  }

  (first, end) = if board.threads[spool].route.last() is some(peg) {
    (peg, peg + 1)
  } else {
    (0, board.pegs.size)
  }

  var next = Next.stop(:nothing_helps), best_gain = 0
  spec var witness = (0, 0)
  for from in first..end {
    invariant is_so_far(layout, spool, from, 0, next, best_gain, witness)

    for to, gain in board.gains_of_extending(spool, from) {
      invariant is_so_far(layout, spool, from, to, next, best_gain, witness)

      if gain <= best_gain or to == from { continue }
      match board.obstacle(spool, board.extension(spool, from, to)) {
        none => (next, best_gain) = (:stretch(from, to), gain)
        some(:too_long) => if next is :stop(_) {
          next = :stop(:out_of_thread)
          spec witness = (from, to)
        }
        some(:peg_full) => if next is :stop(:nothing_helps) {
          next = :stop(:pegs_full)
          spec witness = (from, to)
        }
      }
    }
  }

  next
}

spec fn is_earlier(a: Int, b: Int, from: Int, to: Int) -> Bool {
  a < from or (a == from and b < to)
}

// Whether `next` is right for the stretches that come before the one between `from` and `to`.
spec fn is_so_far(
  layout: Layout,
  spool: Int,
  from: Int,
  to: Int,
  next: Next,
  best_gain: Int,
  witness: (Int, Int),
) -> Bool {
  (match next {
    :stretch(a, b) => layout.helps(spool, a, b)
      and layout.extended(spool, a, b).fits()
      and is_earlier(a, b, from, to)
      and best_gain == layout.error() - layout.extended(spool, a, b).error()
    :stop(:nothing_helps) => best_gain == 0
    :stop(:pegs_full) => best_gain == 0 and layout.helps(spool, witness.0, witness.1)
    :stop(:out_of_thread) => best_gain == 0
      and layout.helps(spool, witness.0, witness.1)
      and layout.extended(spool, witness.0, witness.1).pegs_hold()
  })
    and every a in 0..layout.pegs.size {
      every b in 0..layout.pegs.size {
        other = layout.extended(spool, a, b)
        if is_earlier(a, b, from, to) and layout.helps(spool, a, b) {
          match next {
            :stretch(c, d) => not other.fits()
              or layout.error() - other.error() < best_gain
              or (layout.error() - other.error() == best_gain and not is_earlier(a, b, c, d))
            :stop(:nothing_helps) => false
            :stop(:pegs_full) => not other.pegs_hold()
            :stop(:out_of_thread) => not other.fits()
          }
        }
      }
    }
}
