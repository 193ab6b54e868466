// Which stretch is added next.

import random
import threadart { Grid, Peg, Picture, Spool, Stop, Winding }
import ../jobs { Kind, check_plan, drawn_job, lengths_of, routes_of, rows, wound }
import ../model { Job }

test "a line is found wherever it is, and wound until it's dark enough" {
  planned = wound(rows([255, 255, 105], [1, 1, 1], [Spool { length: 999, darkness: 50 }]))
  expect planned.windings == [Winding { pegs: [4, 5, 4, 5], length: 90, stop: :nothing_helps }]
  expect planned.errors == [3 * 150 * 150, 3 * 100 * 100, 3 * 50 * 50, 0]
}

test "importance decides where a short spool goes" {
  planned = wound(rows([0, 255, 100], [1, 1, 9], [Spool { length: 59, darkness: 50 }]))
  expect planned.windings == [Winding { pegs: [4, 5], length: 30, stop: :out_of_thread }]
}

test "each stretch is the one that trying them all would choose" {
  kind = each(Kind.black, :shaded, :tailed)
  var stops = Set<Stop>()
  for seed in 0..150 {
    job = drawn_job(kind, seed)
    planned = wound(job, max_rounds: 0)
    expect routes_of(planned) == job.greedy_routes()
    check_plan(job, planned)
    for winding in planned.windings { stops.add(winding.stop) }
  }

  expect stops.size == Stop.all.size
}

test "so is each stretch of a longer job, in which a spool runs out and the pegs fill up" {
  var rng = random.new(1)
  shades = List.filled_by(20 * 16, _ => u8(rng.below(160)))
  importance = List.filled_by(20 * 16, _ => u8(rng.below(256)))
  job = Job {
    picture: Picture(Grid { columns: 20, rows: 16, cell_size: 10 }, shades, importance),
    pegs: Peg.ring(16, diameter: 200, capacity: 3, turn_length: 2),
    spools: [Spool { length: 3000, darkness: 90 }, Spool { length: 99_999, darkness: 40 }],
  }

  greedy = wound(job, max_rounds: 0)
  expect routes_of(greedy) == job.greedy_routes()
  expect greedy.windings[1].stop == :pegs_full and greedy.windings[0].length > 2800
  check_plan(job, greedy)

  // A visit can only move to a peg that has room.
  roomy = Job { ..job, pegs: job.pegs.map(peg => Peg { ..peg, capacity: 6 }) }
  planned = wound(roomy)
  check_plan(roomy, planned)
  expect planned.error < wound(roomy, max_rounds: 0).error
  expect not roomy.can_reroute(routes_of(planned))
}

test "a short spool takes the best stretch that fits" {
  var job = rows([0], [1], [Spool { length: 29, darkness: 100 }])
  job.pegs.push(Peg { x: 10, y: 5, capacity: 9 })
  planned = wound(job)
  expect planned.windings == [Winding { pegs: [1, 2], length: 20, stop: :out_of_thread }]
  expect planned.preview == [255, 155, 155] and planned.errors == [195_075, 113_075]
}

test "a stretch passes over a peg, and takes no turn on it" {
  var job = rows([155], [1], [Spool { length: 1000, darkness: 100 }])
  job.pegs.push(Peg { x: 15, y: 5, capacity: 0, turn_length: 7 })
  planned = wound(job)
  expect routes_of(planned) == [[0, 1]] and lengths_of(planned) == [30]
  expect planned.errors == [30_000, 0]
}

test "a second peg in the same place takes over from a full one" {
  var job = rows([55], [1], [Spool { length: 1000, darkness: 100 }])
  job.pegs[0].capacity = 1
  job.pegs.push(Peg { x: 0, y: 5, capacity: 9 })
  planned = wound(job)
  expect routes_of(planned) == [[0, 1, 2]] and lengths_of(planned) == [60]
  expect planned.errors == [120_000, 30_000, 0]
}

test "thread that's off the picture still comes off the spool" {
  var job = rows([155], [1], [Spool { length: 230, darkness: 100 }])
  job.pegs[0].x = -100
  job.pegs[1].x = 130
  planned = wound(job)
  expect routes_of(planned) == [[0, 1]] and lengths_of(planned) == [230]
  expect planned.errors == [30_000, 0]

  job.spools[0].length = 229
  expect wound(job).windings == [Winding { pegs: [], length: 0, stop: :out_of_thread }]
}

test "a new spool starts afresh, and not where the last one ended" {
  planned = wound(rows([55], [1], List.filled(2, Spool { length: 30, darkness: 100 })))
  expect planned.errors == [120_000, 30_000, 0]

  // Neither has any thread left, but more wouldn't help.
  used_up = Winding { pegs: [0, 1], length: 30, stop: :nothing_helps }
  expect planned.windings == [used_up, used_up]
}
