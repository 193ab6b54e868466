// Goes back over the threads, and moves each visit to a better peg if there is one.

import ./board { Board }
import ./routes { Splice }

pub fn reroute_threads(edit board: Board) {
  claim board.is_like(old board)

  for spool in 0..board.threads.size {
    // Going backward, the visits that are still to do keep their positions when one is dropped.
    for visit in reverse 0..board.threads[spool].route.size {
      // A drop can take the visit before it along, if that would be left with no stretch to make.
      if visit < board.threads[spool].route.size { reroute_visit(edit board, spool, visit) }
    }
  }
}

// Tries the pegs that would be better than the one that's visited now, best first, until one fits.
fn reroute_visit(edit board: Board, spool: Size, visit: Size) {
  claim board.is_like(old board)

  route = board.threads[spool].route
  (start, end) = (max(visit - 1, 0), min(visit + 2, route.size))
  current = route[visit]
  before = copy route[start..visit]
  after = copy route[visit + 1..end]
  is_whole_route = end - start == route.size

  gains = board.gains_of_moving(spool, visit)
  for peg in promising_pegs(gains) {
    if peg == current { continue }

    // Moving a visit onto the peg before or after it drops it, and a thread with no stretch is
    // unused.
    var section = before + [peg] + after
    section.dedup()
    if is_whole_route and section.size == 1 { section.clear() }

    // allow(slow-guard): a splice is checked in time that depends only on its three pegs.
    if board.try_splice(spool, Splice { start, end, section }) { return }
  }
}

fn promising_pegs(gains: [Int]) -> List<Int> {
  var pegs = List<Int>()
  for peg, gain in gains {
    if gain > 0 { pegs.push(peg) }
  }

  pegs.sorted_by(peg => -gains[peg])
}
