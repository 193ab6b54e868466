// Goes back over the threads, and moves each visit to a better peg if there is one.

import ./board { Board }
import ./canvas
import ./routes { Splice }

pub fn reroute_threads(edit board: Board) {
  claim never panics except [canvas.too_much_cover]
  claim board.is_like(old board)
  claim board.canvas.error < old board.canvas.error
    or (identical(board, old board) and board.layout().is_settled())

  for spool in 0..board.threads.size { reroute_thread(edit board, spool) }
}

fn reroute_thread(edit board: Board, spool: Size) {
  require spool < board.threads.size
  spec layout = (old board).layout()
  claim never panics except [canvas.too_much_cover]
  claim board.is_like(old board)
  claim board.canvas.error < old board.canvas.error
    or (identical(board, old board)
      and every visit in 0..layout.route(spool).size { layout.has_settled_visit(spool, visit) })

  // Going backward, the visits that are still to do keep their positions when one is dropped.
  for visit in reverse 0..board.threads[spool].route.size {
    // A drop can take the visit before it along, if that would be left with no stretch to make.
    if visit < board.threads[spool].route.size { reroute_visit(edit board, spool, visit) }
  }
}

// Tries the pegs that would be better than the one that's visited now, best first, until one fits.
fn reroute_visit(edit board: Board, spool: Size, visit: Size) {
  require spool < board.threads.size, visit < board.threads[spool].route.size
  spec layout = (old board).layout()
  claim never panics except [canvas.too_much_cover]
  claim board.is_like(old board)
  claim board.canvas.error < old board.canvas.error
    or (identical(board, old board) and layout.has_settled_visit(spool, visit))
  claim every peg in 0..layout.pegs.size {
    other = layout.moved(spool, visit, peg)
    if other.fits() { board.layout().error() <= other.error() }
  }

  pegs = helpful_pegs(board.gains_of_moving(spool, visit))
  for tried, peg in pegs {
    invariant identical(board, old board)
    invariant every each in pegs[..tried] { not layout.moved(spool, visit, each).fits() }

    splice = Splice.moving(board.threads[spool].route, visit, peg)
    prove identical(board.layout_after(spool, splice), layout.moved(spool, visit, peg))

    // allow(slow-guard): a splice is checked in time that depends only on its three pegs.
    if board.try_splice(spool, splice) { return }
  }
}

fn helpful_pegs(gains: [Int]) -> List<Int> {
  claim every peg in result { 0 <= peg < gains.size and gains[peg] > 0 }
  claim every peg, gain in gains {
    if gain > 0 { result.has(peg) }
  }

  claim every i in 0..result.size {
    every j in i..result.size { gains[result[i]] >= gains[result[j]] }
  }

  var pegs = List<Int>()
  for peg, gain in gains {
    if gain > 0 { pegs.push(peg) }
  }

  pegs.sorted_by(peg => -gains[peg])
}
