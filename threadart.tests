import crc
import random
import ./jobs {
  Kind, black_job, check_plan, drawn_job, one_cell, routes_of, rows, two_lines, wound,
}
import ./model { Job }

test "each stretch is the one that trying them all would choose" {
  kind = each(Kind.black, :shaded, :tailed)
  var stops = Set<Stop>()
  for seed in 0..150 {
    job = drawn_job(kind, seed)
    planned = wound(job, max_rounds: 0)
    expect routes_of(planned) == job.greedy_routes()
    check_plan(job, planned)
    for winding in planned.windings { stops.add(winding.stop) }
  }

  expect stops.size == Stop.all.size
}

test "so is each stretch of a longer job, in which a spool runs out and the pegs fill up" {
  var rng = random.new(1)
  shades = List.filled_by(20 * 16, _ => u8(rng.below(160)))
  importance = List.filled_by(20 * 16, _ => u8(rng.below(256)))
  job = Job {
    picture: Picture(Grid { columns: 20, rows: 16, cell_size: 10 }, shades, importance),
    pegs: Peg.ring(16, diameter: 200, capacity: 3, turn_length: 2),
    spools: [Spool { length: 3000, darkness: 90 }, Spool { length: 99_999, darkness: 40 }],
  }

  greedy = wound(job, max_rounds: 0)
  expect routes_of(greedy) == job.greedy_routes()
  expect greedy.windings[1].stop == :pegs_full and greedy.windings[0].length > 2800
  check_plan(job, greedy)

  // A visit can only move to a peg that has room.
  roomy = Job { ..job, pegs: job.pegs.map(peg => Peg { ..peg, capacity: 6 }) }
  planned = wound(roomy)
  check_plan(roomy, planned)
  expect planned.error < wound(roomy, max_rounds: 0).error
  expect not roomy.can_reroute(routes_of(planned))
}

test "a line is found wherever it is, and wound until it's dark enough" {
  planned = wound(rows([255, 255, 105], [1, 1, 1], [Spool { length: 999, darkness: 50 }]))
  expect planned.windings == [Winding { pegs: [4, 5, 4, 5], length: 90, stop: :nothing_helps }]
  expect planned.errors == [3 * 150 * 150, 3 * 100 * 100, 3 * 50 * 50, 0]
}

test "importance decides where a short spool goes" {
  planned = wound(rows([0, 255, 100], [1, 1, 9], [Spool { length: 59, darkness: 50 }]))
  expect planned.windings == [Winding { pegs: [4, 5], length: 30, stop: :out_of_thread }]
}

test "a thread stops when the pegs that it needs are full" {
  planned =
    wound(rows([0, 255, 255], [1, 99, 99], [Spool { length: 999, darkness: 50 }], capacity: 2))
  expect planned.windings == [Winding { pegs: [0, 1, 0, 1], length: 90, stop: :pegs_full }]
}

test "a spool with nothing to do is left unused, with the reason" {
  spool = Spool { length: 999, darkness: 50 }
  black = rows([0, 0, 0], [1, 1, 1], [spool])
  for (job, stop) in [
    (rows([255, 255, 255], [1, 1, 1], [spool]), Stop.nothing_helps),
    (rows([0, 0, 0], [0, 0, 0], [spool]), Stop.nothing_helps),
    (rows([0, 0, 0], [1, 1, 1], [spool], capacity: 0), Stop.pegs_full),
    (Job { ..black, spools: [Spool { ..spool, length: 0 }] }, Stop.out_of_thread),
    (Job { ..black, spools: [Spool { ..spool, darkness: 0 }] }, Stop.nothing_helps),
    (Job { ..black, pegs: [] }, Stop.nothing_helps),
    (Job { ..black, pegs: [black.pegs[0], black.pegs[0]] }, Stop.nothing_helps),
    (Job { ..black, picture: Picture(Grid { columns: 0, rows: 7 }, [], []) }, Stop.nothing_helps),
  ] {
    expect wound(job).windings == [Winding { pegs: [], length: 0, stop }]
    check_plan(job, wound(job))
  }
}

test "with no spools, the plan is the bare board" {
  job = Job { ..black_job(0), spools: [] }
  check_plan(job, wound(job))
}

test "any pegs, spools and board give a plan that keeps the rules" (
  cell_size: CellSize,
  shades: [u8; 6],
  importance: [u8; 6],
  places: [Peg; 4],
  spools: [Spool; 2],
  board_shade: u8,
) {
  grid = Grid { columns: 3, rows: 2, cell_size }
  job = Job {
    picture: Picture(grid, copy shades[..], copy importance[..]),
    pegs: copy places[..],
    spools: copy spools[..],
    board_shade,
  }

  check_plan(job, wound(job))

  // A drawn tail often takes the whole spool.
  untailed = job.with_tails([0, 0])
  check_plan(untailed, wound(untailed))

  black = untailed.spools.map(spool => Spool { ..spool, shade: 0 })
  black_on_white = Job { ..job, spools: black, board_shade: 255 }
  check_plan(black_on_white, wound(black_on_white))
}

test "rerouting carries on from the greedy plan, and keeps the rules after every round" {
  var improved = 0
  for seed in 0..600 {
    job = black_job(seed)
    greedy = wound(job, max_rounds: 0)
    expect greedy.rounds == 0 and greedy.ending == :round_limit

    var previous = greedy
    while previous.ending == :round_limit {
      planned = wound(job, max_rounds: previous.rounds + 1)
      check_plan(job, planned)
      expect planned.rounds == previous.rounds + 1
      expect planned.errors[..previous.errors.size] == previous.errors
      expect (planned.ending == :settled) == (routes_of(planned) == routes_of(previous))
      previous = planned
    }

    expect wound(job, max_rounds: Int.max_value()) == previous
    improved += Int(previous.error < greedy.error)
  }

  expect improved >= 30
}

test "a settled plan keeps the rules, and has no visit that could be moved or dropped" {
  (kind, job_count) = each((Kind.faint, 800), (:dark, 800), (:shaded, 300), (:tailed, 300))
  var improved = 0
  for seed in 0..job_count {
    job = drawn_job(kind, seed)
    (greedy, planned) = (wound(job, max_rounds: 0), wound(job))
    check_plan(job, planned)
    expect planned.ending == :settled and not job.can_reroute(routes_of(planned))
    improved += Int(job.can_reroute(routes_of(greedy)) and planned.error < greedy.error)
  }

  expect improved >= 30
}

// Either stretch to peg 0 would spoil a cell. But they share it, and it can only turn black once.
test "a move is found though its two stretches blacken the same cell" {
  job = Job {
    picture: Picture(
      Grid { columns: 3, rows: 3, cell_size: 10 },
      [255, 255, 255, 255, 0, 0, 60, 0, 0],
      [1, 1, 0, 1, 3, 3, 1, 1, 3],
    ),
    pegs: Peg.ring(4, 30, 7),
    spools: [Spool { length: 377, darkness: 224 }],
  }

  planned = wound(job)
  check_plan(job, planned)
  expect planned.error <= 106_894
  expect planned.ending == :settled and not job.can_reroute(routes_of(planned))
}

test "the same board in a finer unit gets the same pegs and preview, if there's thread enough" {
  scale = each(2, 1000)
  for seed in 0..100 {
    drawn = black_job(seed)
    job = Job { ..drawn, spools: drawn.spools.map(spool => Spool { ..spool, length: 1 << 40 }) }
    grid = Grid { ..job.picture.grid, cell_size: job.picture.grid.cell_size * scale }
    finer = Job {
      picture: Picture(grid, job.picture.shades, job.picture.importance),
      pegs: job.pegs.map(peg => Peg { ..peg, x: peg.x * scale, y: peg.y * scale }),
      spools: job.spools,
    }

    (planned, finer_plan) = (wound(job), wound(finer))
    expect routes_of(planned) == routes_of(finer_plan) and planned.preview == finer_plan.preview
  }
}

test "rerouting drops a stretch from beneath a layer" {
  job = one_cell(110, [(1000, 100, 0), (10, 160, 50)])
  planned = wound(job)
  expect routes_of(planned) == [[], [0, 1]] and planned.ending == :settled
  expect planned.preview == [126] and planned.errors == [21_025, 2025, 441, 256]

  greedy = wound(job, max_rounds: 0)
  expect routes_of(greedy) == [[0, 1], [0, 1]] and greedy.preview == [89]
}

test "a calling program reads the same explanation of a stop, whether or not the spool is used" {
  expect Stop.nothing_helps.explanation == "no further stretch would improve the picture"
  expect Stop.out_of_thread.explanation
    == "the spool is too short for any helpful stretch whose pegs have room"
  expect Stop.pegs_full.explanation == "every stretch that would help needs a peg that's full"
}

test "once the last spool goes unused because nothing helps, more like it add nothing" {
  spool = Spool { length: 1000, darkness: 255 }
  enough = wound(two_lines(List.filled(3, spool)))
  expect enough.windings.last() == Winding { pegs: [], length: 0, stop: :nothing_helps }

  spare = wound(two_lines(List.filled(30, spool)))
  expect spare.windings[..3] == enough.windings and spare.preview == enough.preview
  expect spare.windings[3..].all(winding => winding.pegs.is_empty())
}

// Change one of these only when plans or sheets are meant to change.
table pinned_checksum(kind: Kind) -> u32 {
  :black  => 599_007_247
  :faint  => 615_564_510
  :dark   => 3_680_801_781
  :shaded => 2_368_037_977
  :tailed => 1_262_820_994
}

test "the sheets, errors and previews of 500 jobs of each kind match their checksums" {
  kind = each(Kind.all)
  var checksum: u32 = 0
  for seed in 0..500 {
    planned = wound(drawn_job(kind, seed))
    checksum = crc.crc32(checksum, "{planned.instructions()}{planned.errors}")
    checksum = crc.crc32(checksum, planned.preview)
  }

  expect checksum == pinned_checksum(kind)
}
