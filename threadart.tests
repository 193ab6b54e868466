// What holds of a plan as a whole. The tests of each rule are in tests/.

import crc
import ./jobs { Kind, black_job, check_plan, drawn_job, routes_of, wound }
import ./model { Job }

test "with no spools, the plan is the bare board" {
  job = Job { ..black_job(0), spools: [] }
  check_plan(job, wound(job))
}

test "any pegs, spools and board give a plan that keeps the rules" (
  cell_size: CellSize,
  shades: [u8; 6],
  importance: [u8; 6],
  places: [Peg; 4],
  spools: [Spool; 2],
  board_shade: u8,
) {
  grid = Grid { columns: 3, rows: 2, cell_size }
  job = Job {
    picture: Picture(grid, copy shades[..], copy importance[..]),
    pegs: copy places[..],
    spools: copy spools[..],
    board_shade,
  }

  check_plan(job, wound(job))

  // A drawn tail often takes the whole spool.
  untailed = job.with_tails([0, 0])
  check_plan(untailed, wound(untailed))

  black = untailed.spools.map(spool => Spool { ..spool, shade: 0 })
  black_on_white = Job { ..job, spools: black, board_shade: 255 }
  check_plan(black_on_white, wound(black_on_white))
}

test "the same board in a finer unit gets the same pegs and preview, if there's thread enough" {
  scale = each(2, 1000)
  for seed in 0..100 {
    drawn = black_job(seed)
    job = Job { ..drawn, spools: drawn.spools.map(spool => Spool { ..spool, length: 1 << 40 }) }
    grid = Grid { ..job.picture.grid, cell_size: job.picture.grid.cell_size * scale }
    finer = Job {
      picture: Picture(grid, job.picture.shades, job.picture.importance),
      pegs: job.pegs.map(peg => Peg { ..peg, x: peg.x * scale, y: peg.y * scale }),
      spools: job.spools,
    }

    (planned, finer_plan) = (wound(job), wound(finer))
    expect routes_of(planned) == routes_of(finer_plan) and planned.preview == finer_plan.preview
  }
}

// Change one of these only when plans or sheets are meant to change.
table pinned_checksum(kind: Kind) -> u32 {
  :black  => 599_007_247
  :faint  => 615_564_510
  :dark   => 3_680_801_781
  :shaded => 2_368_037_977
  :tailed => 1_262_820_994
}

test "the sheets, errors and previews of 500 jobs of each kind match their checksums" {
  kind = each(Kind.all)
  var checksum: u32 = 0
  for seed in 0..500 {
    planned = wound(drawn_job(kind, seed))
    checksum = crc.crc32(checksum, "{planned.instructions()}{planned.errors}")
    checksum = crc.crc32(checksum, planned.preview)
  }

  expect checksum == pinned_checksum(kind)
}
