// The jobs that the tests wind, and the helpers that they share.

import random
import ./model { Job }
import ./threadart { Coordinate, Count, Grid, Peg, Picture, Plan, Spool, wind }

pub fn wound(job: Job, max_rounds: Count = 100) -> Plan {
  wind(job.picture, job.pegs, job.spools, max_rounds, job.board_shade)
}

pub fn routes_of(planned: Plan) -> List<List<Int>> { planned.windings.map(winding => winding.pegs) }

pub fn lengths_of(planned: Plan) -> List<Int> { planned.windings.map(winding => winding.length) }

// Holds a plan to the rules in NOTES.md, going only by its peg sequences.
pub fn check_plan(job: Job, planned: Plan) {
  routes = routes_of(planned)
  expect routes.size == job.spools.size and job.pegs_hold(routes) and job.spools_last(routes)
  expect planned.preview == job.preview(routes)
  given = job.spools.map(spool => spool.shade) + [job.board_shade]
  for shade in planned.preview {
    expect given.any(each => each <= shade) and given.any(each => each >= shade)
  }

  expect planned.error == job.score(routes)
  expect planned.errors.first() == job.score([]) and planned.errors.last() == planned.error
  for i in 1..planned.errors.size { expect planned.errors[i] < planned.errors[i - 1] }

  for spool, winding in planned.windings {
    expect winding.pegs.size != 1
    for i in 1..winding.pegs.size { expect winding.pegs[i] != winding.pegs[i - 1] }
    expect winding.length == model.length_of(job.pegs, winding.pegs, job.spools[spool].tail)
    expect winding.tail == job.spools[spool].tail
    expect job.stop(routes, spool) == winding.stop
  }
}

// Jobs that are small enough to work out by hand.

pub fn peg_at(x: Coordinate, y: Coordinate) -> Peg { Peg { x, y, capacity: 1 } }

// One cell between two pegs, so a spool of length 10 has one stretch in it. Each spool is given as
// its length, darkness and shade.
pub fn one_cell(wanted: u8, spools: [(Count, u8, u8)], board_shade: u8 = 255) -> Job {
  Job {
    picture: Picture(Grid { columns: 1, rows: 1, cell_size: 10 }, [wanted], [1]),
    pegs: [Peg { x: 0, y: 5, capacity: 10 }, Peg { x: 10, y: 5, capacity: 10 }],
    spools: spools.map(((length, darkness, shade)) => Spool { length, darkness, shade }),
    board_shade,
  }
}

// Rows of three cells, each with one shade and one importance. There's a peg at each end of each
// row: 0 and 1 at the top, and so on.
pub fn rows(shades: [u8], importance: [u8], spools: [Spool], capacity: Count = 9) -> Job {
  Job {
    picture: Picture(
      Grid { columns: 3, rows: shades.size, cell_size: 10 },
      shades.flat_map(shade => [shade; 3]),
      importance.flat_map(weight => [weight; 3]),
    ),
    pegs: List.filled_by(2 * shades.size, i => Peg { x: i % 2 * 30, y: i / 2 * 10 + 5, capacity }),
    spools,
  }
}

// A black line at the top and another at the bottom, which no helpful stretch joins. Pegs 0 and 1
// are at the ends of the top one, and 2 and 3 of the bottom one.
pub fn two_lines(spools: [Spool]) -> Job {
  var job = rows([0, 255, 0], [1, 9, 1], spools)
  job.pegs.remove_range(2, 4)
  job
}

// The picture and the thread are 25 shades from the board, and only the top row has pegs.
pub fn faint_line(darkness: u8) -> Job {
  var job = rows([230, 230, 230], [1, 9, 1], [Spool { length: 30, darkness, shade: 230 }])
  job.pegs.truncate(2)
  job
}

// Jobs that are drawn from a seed.

pub type Kind = black | faint | dark | shaded | tailed

pub fn drawn_job(kind: Kind, seed: Int) -> Job {
  match kind {
    :black => black_job(seed)
    :faint => faint_job(seed)
    :dark => dark_job(seed)
    :shaded => shaded_job(seed)
    :tailed => tailed_job(seed)
  }
}

// A small job in which pegs fill up, spools run out, cells turn black and some pegs are off the
// grid.
pub fn black_job(seed: Int) -> Job {
  var rng = random.new(seed)
  grid = Grid { columns: 2 + rng.below(4), rows: 2 + rng.below(4), cell_size: 1 + rng.below(5) }
  cells = grid.columns * grid.rows
  Job {
    picture: Picture(
      grid,
      List.filled_by(cells, _ => u8(rng.below(4) * rng.below(86))),
      List.filled_by(cells, _ => u8(rng.below(4))),
    ),
    pegs: List.filled_by(2 + rng.below(6), _ => Peg {
      x: rng.below(grid.columns * grid.cell_size + 5) - 2,
      y: rng.below(grid.rows * grid.cell_size + 5) - 2,
      capacity: rng.below(7),
      turn_length: rng.below(3),
    }),
    spools: List.filled_by(1 + rng.below(3), _ => {
      Spool { length: rng.below(40 * grid.cell_size), darkness: u8(rng.below(256)) }
    }),
  }
}

// There's room for 42 turns at most, and a stretch lays at most 4 on a cell, so none turns black.
fn faint_job(seed: Int) -> Job {
  drawn = black_job(seed)
  shades = drawn.picture.shades.map(shade => 255 - shade % 12)
  Job {
    picture: Picture(drawn.picture.grid, shades, drawn.picture.importance),
    pegs: drawn.pegs,
    spools: drawn.spools.map(spool => Spool { ..spool, darkness: 1 + spool.darkness % 3 }),
  }
}

// Two stretches turn any cell black, and neither thread nor room is short.
fn dark_job(seed: Int) -> Job {
  var rng = random.new(seed)
  side = 3 + rng.below(4)
  shades = List.filled_by(side * side, _ => u8(rng.below(256)))
  importance = List.filled_by(side * side, _ => u8(rng.below(4)))
  Job {
    picture: Picture(Grid { columns: side, rows: side, cell_size: 10 }, shades, importance),
    pegs: Peg.ring(7 + rng.below(5), diameter: side * 10, capacity: 9),
    spools: [Spool { length: 999, darkness: u8(192 + rng.below(64)) }],
  }
}

// Up to five spools draw on three shades, so some share a layer, and some are the board's shade.
pub fn shaded_job(seed: Int) -> Job {
  drawn = if seed % 2 == 0 { black_job(seed) } else { dark_job(seed) }
  var rng = random.new(-seed)
  shades = [u8(0), 255, u8(rng.below(256))]
  spools = List.filled_by(1 + rng.below(5), _ => Spool {
    length: rng.below(30 * drawn.picture.grid.cell_size),
    darkness: u8(rng.below(256)),
    shade: shades[rng.below(3)],
  })

  Job { ..drawn, spools, board_shade: shades[rng.below(3)] }
}

// The tails are from nothing to more than the whole spool.
pub fn tailed_job(seed: Int) -> Job {
  job = shaded_job(seed)
  var rng = random.new(seed + 1000)
  job.with_tails(job.spools.map(_ => rng.below(8 * job.picture.grid.cell_size)))
}
