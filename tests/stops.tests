// Why a spool stops, or goes unused.

import threadart { Grid, Picture, Spool, Stop, Winding }
import ../jobs { check_plan, rows, two_lines, wound }
import ../model { Job }

test "a thread stops when the pegs that it needs are full" {
  planned =
    wound(rows([0, 255, 255], [1, 99, 99], [Spool { length: 999, darkness: 50 }], capacity: 2))
  expect planned.windings == [Winding { pegs: [0, 1, 0, 1], length: 90, stop: :pegs_full }]
}

test "a spool with nothing to do is left unused, with the reason" {
  spool = Spool { length: 999, darkness: 50 }
  black = rows([0, 0, 0], [1, 1, 1], [spool])
  for (job, stop) in [
    (rows([255, 255, 255], [1, 1, 1], [spool]), Stop.nothing_helps),
    (rows([0, 0, 0], [0, 0, 0], [spool]), Stop.nothing_helps),
    (rows([0, 0, 0], [1, 1, 1], [spool], capacity: 0), Stop.pegs_full),
    (Job { ..black, spools: [Spool { ..spool, length: 0 }] }, Stop.out_of_thread),
    (Job { ..black, spools: [Spool { ..spool, darkness: 0 }] }, Stop.nothing_helps),
    (Job { ..black, pegs: [] }, Stop.nothing_helps),
    (Job { ..black, pegs: [black.pegs[0], black.pegs[0]] }, Stop.nothing_helps),
    (Job { ..black, picture: Picture(Grid { columns: 0, rows: 7 }, [], []) }, Stop.nothing_helps),
  ] {
    expect wound(job).windings == [Winding { pegs: [], length: 0, stop }]
    check_plan(job, wound(job))
  }
}

test "once the last spool goes unused because nothing helps, more like it add nothing" {
  spool = Spool { length: 1000, darkness: 255 }
  enough = wound(two_lines(List.filled(3, spool)))
  expect enough.windings.last() == Winding { pegs: [], length: 0, stop: :nothing_helps }

  spare = wound(two_lines(List.filled(30, spool)))
  expect spare.windings[..3] == enough.windings and spare.preview == enough.preview
  expect spare.windings[3..].all(winding => winding.pegs.is_empty())
}

test "a calling program reads the same explanation of a stop, whether or not the spool is used" {
  expect Stop.nothing_helps.explanation == "no further stretch would improve the picture"
  expect Stop.out_of_thread.explanation
    == "the spool is too short for any helpful stretch whose pegs have room"
  expect Stop.pegs_full.explanation == "every stretch that would help needs a peg that's full"
}
