fn peg_at(x: Coordinate, y: Coordinate) -> Peg { Peg { x, y, capacity: 1 } }

test "a ring starts at the top and runs clockwise" {
  expect Peg.ring(4, 100, 7).map(peg => (peg.x, peg.y)) == [(50, 0), (100, 50), (50, 100), (0, 50)]
  expect Peg.ring(4, 100, 7, turn_length: 2).all(peg => peg.capacity == 7 and peg.turn_length == 2)
}

test "a ring of any size has all its pegs" (count: u8, diameter: Distance) {
  expect Peg.ring(count, diameter, 1).size == count
}

test "a span is rounded up" {
  expect span(peg_at(0, 0), peg_at(3, 4)) == 5
  expect span(peg_at(0, 0), peg_at(1, 1)) == 2
  expect span(peg_at(7, 7), peg_at(7, 7)) == 0
}

test "the farthest pegs can be measured" {
  far = max_coordinate
  expect span(peg_at(-far, -far), peg_at(far, far)) == 2_828_427_125
}

test "a route takes a span for each stretch and a turn for each visit" {
  pegs = [Peg { ..peg_at(0, 0), turn_length: 100 }, Peg { ..peg_at(3, 4), turn_length: 10 }]
  expect route_length(pegs, []) == 0
  expect route_length(pegs, [0, 1, 0]) == 100 + 5 + 10 + 5 + 100
}
