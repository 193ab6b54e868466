import ./jobs { peg_at }

test "a ring starts at the top and runs clockwise" {
  expect Peg.ring(4, 100, 7).map(peg => (peg.x, peg.y)) == [(50, 0), (100, 50), (50, 100), (0, 50)]
  expect Peg.ring(4, 100, 7, turn_length: 2).all(peg => peg.capacity == 7 and peg.turn_length == 2)
}

test "a ring of any size has all its pegs" (count: u8, diameter: Distance) {
  expect Peg.ring(count, diameter, 1).size == count
}

test "a ring of twelve is a clock face, and a ring of five is a pentagon" {
  expect Peg.ring(12, 2000, 1).map(peg => peg.x)
    == [1000, 1500, 1866, 2000, 1866, 1500, 1000, 500, 134, 0, 134, 500]
  expect Peg.ring(12, 2000, 1).map(peg => peg.y)
    == [0, 134, 500, 1000, 1500, 1866, 2000, 1866, 1500, 1000, 500, 134]
  expect Peg.ring(5, 2000, 1).map(peg => (peg.x, peg.y))
    == [(1000, 0), (1951, 691), (1588, 1809), (412, 1809), (49, 691)]
}

// The model of a ring uses no floats. Its numbers are multiples of 1 / `one`.
const one: i128 = 1_000_000_000_000_000
const full_turn: i128 = 6_283_185_307_179_586

// By their Taylor series.
fn cosine_and_sine(angle: i128) -> (i128, i128) {
  var cosine: i128 = 0, sine: i128 = 0, term = one
  for power in 0..60 {
    signed = if power % 4 < 2 { term } else { -term }
    if power % 2 == 0 { cosine += signed } else { sine += signed }
    term = term * angle / one / (power + 1)
  }

  (cosine, sine)
}

// The margin of 1/10,000 of a unit lets a position that's halfway round either way.
fn is_nearest(position: Coordinate, exact: i128) -> Bool {
  (position * one - exact).abs() <= one / 2 + one / 10_000
}

fn check_ring(count: Size, diameter: Distance) {
  for number, peg in Peg.ring(count, diameter, 1) {
    (cosine, sine) = cosine_and_sine(full_turn * number / count)
    expect is_nearest(peg.x, (one + sine) * diameter / 2)
    expect is_nearest(peg.y, (one - cosine) * diameter / 2)
  }
}

test "each peg of any ring is at the whole position nearest to its place" (
  count: u8,
  diameter: Distance,
) {
  check_ring(count, diameter)
}

test "so is each peg of the smallest and the largest rings" {
  check_ring(each(0, 1, 2, 3, 7, 240, 1001), each(0, 1, 2, 33, 6000, 999_999_999, max_coordinate))
}

test "a span is rounded up" {
  expect span(peg_at(0, 0), peg_at(3, 4)) == 5
  expect span(peg_at(0, 0), peg_at(1, 1)) == 2
  expect span(peg_at(7, 7), peg_at(7, 7)) == 0
}

test "the farthest pegs can be measured" {
  far = max_coordinate
  expect span(peg_at(-far, -far), peg_at(far, far)) == 2_828_427_125
}

test "a route takes a span for each stretch and a turn for each visit" {
  pegs = [Peg { ..peg_at(0, 0), turn_length: 100 }, Peg { ..peg_at(3, 4), turn_length: 10 }]
  expect measure_without_tails(pegs, []) == 0
  expect measure_without_tails(pegs, [0, 1, 0]) == 100 + 5 + 10 + 5 + 100
}
