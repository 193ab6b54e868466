// The loose thread at a spool's two knots.

import threadart { Peg, Spool, Stop }
import ../jobs { check_plan, lengths_of, one_cell, routes_of, shaded_job, tailed_job, wound }
import ../model { Job }

test "a used spool's length has two tails in it" {
  planned = wound(one_cell(55, [(1000, 100, 0)]).with_tails([15]))
  expect routes_of(planned) == [[0, 1, 0]] and lengths_of(planned) == [50]
  expect planned.preview == [55] and planned.errors == [40_000, 10_000, 0]
}

test "a tail is 0 unless it's given" {
  job = one_cell(55, [(1000, 100, 0)])
  planned = wound(job)
  expect lengths_of(planned) == [20] and wound(job.with_tails([0])) == planned
}

test "tails are added to the turns" {
  job = one_cell(55, [(1000, 100, 0)]).with_tails([15])
  planned = wound(Job { ..job, pegs: job.pegs.map(peg => Peg { ..peg, turn_length: 3 }) })
  expect routes_of(planned) == [[0, 1, 0]] and lengths_of(planned) == [59]
}

test "a tail takes no room on a peg" {
  job = one_cell(55, [(1000, 100, 0)]).with_tails([15])
  planned = wound(Job { ..job, pegs: job.pegs.map(peg => Peg { ..peg, capacity: 1 }) })
  expect routes_of(planned) == [[0, 1]] and lengths_of(planned) == [40]
  expect planned.preview == [155] and planned.windings[0].stop == :pegs_full
}

test "an unused spool has no tails" {
  planned = wound(one_cell(255, [(1000, 100, 0)]).with_tails([15]))
  expect routes_of(planned) == [[]] and lengths_of(planned) == [0]
}

test "each spool has its own tail" {
  planned = wound(one_cell(100, [(100_000, 200, 0), (1000, 60, 255)]).with_tails([1500, 0]))
  expect routes_of(planned) == [[0, 1], [0, 1]] and lengths_of(planned) == [3010, 10]
  expect planned.preview == [102]
}

test "a spool that goes on again still has just two tails" {
  planned = wound(one_cell(100, [(1000, 100, 0), (10, 100, 255)]).with_tails([15, 0]))
  expect routes_of(planned) == [[0, 1, 0, 1], [0, 1]] and lengths_of(planned) == [60, 10]
  expect planned.errors == [24_025, 3025, 2025, 1089, 0]
}

test "a spool that rerouting empties loses its tails" {
  job = one_cell(110, [(1000, 100, 0), (10, 160, 50)]).with_tails([15, 0])
  planned = wound(job)
  expect routes_of(planned) == [[], [0, 1]] and lengths_of(planned) == [0, 10]
  expect planned.errors == [21_025, 2025, 441, 256]

  greedy = wound(job, max_rounds: 0)
  expect routes_of(greedy) == [[0, 1], [0, 1]] and lengths_of(greedy) == [40, 10]
}

test "the tails have to fit on the spool too" {
  for (length, tail, needed, stop) in [
    (50, 15, 50, Stop.nothing_helps),
    (49, 15, 40, Stop.out_of_thread),
    (40, 15, 40, Stop.out_of_thread),
    (39, 15, 0, Stop.out_of_thread),
    (20, 15, 0, Stop.out_of_thread),
    (0, 1_000_000_000, 0, Stop.out_of_thread),
    (Int.max_value(), 1_000_000_000, 2_000_000_020, Stop.nothing_helps),
  ] {
    job = one_cell(55, [(length, 100, 0)]).with_tails([tail])
    planned = wound(job)
    expect lengths_of(planned) == [needed] and planned.windings[0].stop == stop
    check_plan(job, planned)
  }
}

test "tails change only the lengths, if each spool is longer by two of them" {
  for seed in 0..300 {
    job = tailed_job(seed)
    longer = job.spools.map(spool => Spool { ..spool, length: spool.length + 2 * spool.tail })
    (planned, plain) = (wound(Job { ..job, spools: longer }), wound(shaded_job(seed)))
    expect routes_of(planned) == routes_of(plain)
    expect planned.preview == plain.preview and planned.errors == plain.errors
    for i, winding in plain.windings {
      tails = if winding.pegs.is_empty() { 0 } else { 2 * job.spools[i].tail }
      expect planned.windings[i].length == winding.length + tails
      expect planned.windings[i].stop == winding.stop
    }
  }
}

test "the drawn tails are long enough to change many plans" {
  var changed = 0
  for seed in 0..150 {
    changed += Int(routes_of(wound(tailed_job(seed))) != routes_of(wound(shaded_job(seed))))
  }

  expect changed >= 30
}
