// The rounds of rerouting, and when a plan is settled.

import threadart { Grid, Peg, Picture, Spool }
import ../jobs { Kind, black_job, check_plan, drawn_job, one_cell, routes_of, wound }
import ../model { Job }

test "rerouting drops a stretch from beneath a layer" {
  job = one_cell(110, [(1000, 100, 0), (10, 160, 50)])
  planned = wound(job)
  expect routes_of(planned) == [[], [0, 1]] and planned.ending == :settled
  expect planned.preview == [126] and planned.errors == [21_025, 2025, 441, 256]

  greedy = wound(job, max_rounds: 0)
  expect routes_of(greedy) == [[0, 1], [0, 1]] and greedy.preview == [89]
}

// Either stretch to peg 0 would spoil a cell. But they share it, and it can only turn black once.
test "a move is found though its two stretches blacken the same cell" {
  job = Job {
    picture: Picture(
      Grid { columns: 3, rows: 3, cell_size: 10 },
      [255, 255, 255, 255, 0, 0, 60, 0, 0],
      [1, 1, 0, 1, 3, 3, 1, 1, 3],
    ),
    pegs: Peg.ring(4, 30, 7),
    spools: [Spool { length: 377, darkness: 224 }],
  }

  planned = wound(job)
  check_plan(job, planned)
  expect planned.error <= 106_894
  expect planned.ending == :settled and not job.can_reroute(routes_of(planned))
}

test "rerouting carries on from the greedy plan, and keeps the rules after every round" {
  var improved = 0
  for seed in 0..600 {
    job = black_job(seed)
    greedy = wound(job, max_rounds: 0)
    expect greedy.rounds == 0 and greedy.ending == :round_limit

    var previous = greedy
    while previous.ending == :round_limit {
      planned = wound(job, max_rounds: previous.rounds + 1)
      check_plan(job, planned)
      expect planned.rounds == previous.rounds + 1
      expect planned.errors[..previous.errors.size] == previous.errors
      expect (planned.ending == :settled) == (routes_of(planned) == routes_of(previous))
      previous = planned
    }

    expect wound(job, max_rounds: Int.max_value()) == previous
    improved += Int(previous.error < greedy.error)
  }

  expect improved >= 30
}

test "a settled plan keeps the rules, and has no visit that could be moved or dropped" {
  (kind, job_count) = each((Kind.faint, 800), (:dark, 800), (:shaded, 300), (:tailed, 300))
  var improved = 0
  for seed in 0..job_count {
    job = drawn_job(kind, seed)
    (greedy, planned) = (wound(job, max_rounds: 0), wound(job))
    check_plan(job, planned)
    expect planned.ending == :settled and not job.can_reroute(routes_of(planned))
    improved += Int(job.can_reroute(routes_of(greedy)) and planned.error < greedy.error)
  }

  expect improved >= 30
}
