// Where the pegs stand, and how much thread a route between them takes.
//
// Positions and lengths are whole numbers in one unit, which the caller chooses.

import math { tau }
import ./routes { stretch_sum }

// The square of the distance between two pegs has to fit in 64 bits.
const max_coordinate = 1_000_000_000

pub type Coordinate = Int where -max_coordinate <= it <= max_coordinate
pub type Distance = Int where 0 <= it <= max_coordinate
pub type Count = Int where 0 <= it

// x grows to the right and y downward, from the picture's top left corner.
pub data Peg {
  x: Coordinate,
  y: Coordinate,
  capacity: Count,            // How many turns it can hold.
  turn_length: Distance = 0,  // How much thread one turn takes.
}

// Spaces pegs evenly, clockwise from the top, on the circle that fills a square whose top left
// corner is at (0, 0).
pub fn Peg.ring(
  count: Size,
  diameter: Distance,
  capacity: Count,
  turn_length: Distance = 0,
) -> List<Peg> {
  claim result.size == count
  claim every peg in result { peg.capacity == capacity and peg.turn_length == turn_length }

  radius = F64(diameter) / 2.0
  List.filled_by(count, number => {
    angle = tau * F64(number) / F64(count)
    Peg {
      x: nearest(radius + radius * angle.sin()),
      y: nearest(radius - radius * angle.cos()),
      capacity,
      turn_length,
    }
  })
}

fn nearest(position: F64) -> Coordinate {
  position.round().to_int(0, max_coordinate) else panic("a ring stays inside its square")
}

// The distance between two pegs, rounded up so that a spool never comes up short.
pub fn span(from: Peg, to: Peg) -> Int {
  claim never panics
  claim result <= 1 << 32
  claim result >= 0 and result * result >= squared_distance(from, to)
  claim result == 0 or (result - 1) * (result - 1) < squared_distance(from, to)

  across: Int = to.x - from.x
  down: Int = to.y - from.y
  squared = across * across + down * down
  root = squared.isqrt()
  if root * root < squared { root + 1 } else { root }
}

spec fn squared_distance(from: Peg, to: Peg) -> Int {
  (to.x - from.x) * (to.x - from.x) + (to.y - from.y) * (to.y - from.y)
}

// The thread from a route's first knot to its last: a turn for each visit, and a span for each
// stretch.
pub spec fn length_without_tails(pegs: [Peg], route: [Int]) -> Int {
  claim result >= 0

  route.sum(peg => turn_at(pegs, peg)) + stretch_sum(route, (from, to) => span_at(pegs, from, to))
}

// All that a route takes from its spool.
pub spec fn length_with_tails(pegs: [Peg], route: [Int], tail: Distance) -> Int {
  length_without_tails(pegs, route) + tails_needed(route.size, tail)
}

// A spool that's used has a tail for tying on and one for tying off.
pub spec fn tails_needed(visits: Int, tail: Distance) -> Int {
  if visits > 0 { 2 * Int(tail) } else { 0 }
}

pub spec fn turn_at(pegs: [Peg], peg: Int) -> Int { pegs.get(peg)?.turn_length else 0 }

pub spec fn span_at(pegs: [Peg], from: Int, to: Int) -> Int {
  if pegs.get(from) is some(a) and pegs.get(to) is some(b) { span(a, b) } else { 0 }
}

pub fn measure_without_tails(pegs: [Peg], route: [Int]) -> i128 {
  proved require every peg in route { 0 <= peg < pegs.size }
  claim never panics
  claim result == length_without_tails(pegs, route) and 0 <= result <= route.size << 33

  var length: i128 = 0
  for i, peg in route {
    invariant 0 <= length <= i << 33

    length += pegs[peg].turn_length
    if i > 0 { length += span(pegs[route[i - 1]], pegs[peg]) }
  }

  length
}
