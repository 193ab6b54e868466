// The sheet of instructions.

import threadart { Plan, Spool, Stop, Winding }
import ../jobs {
  black_job, faint_line, lengths_of, one_cell, routes_of, rows, tailed_job, two_lines, wound,
}

// The line of the sheet that says why each spool stops.
fn stopping_lines(planned: Plan) -> List<Text> {
  sheet = planned.instructions()
  sheet.lines()
    .filter(line => line.starts_with("Tie off there") or line.contains("isn't used"))
    .map(line => "{line}")
}

// Its layout.

test "the instructions list every peg, ten to a line, and say why each spool stops" {
  windings: List<Winding> = [
    Winding {
      pegs: [7, 1, 20, 300, 4, 5, 6, 7, 8, 9, 10, 11],
      length: 12_345,
      stop: :out_of_thread,
    },
    Winding { pegs: [], length: 0, stop: :pegs_full },
    Winding { pegs: [0, 12345], length: 8, stop: :nothing_helps },
  ]

  plan = Plan { windings, preview: [], error: 0, errors: [0], rounds: 3, ending: :settled }
  expect plan.instructions() == """
    Spool 1: 11 stretches, length 12,345
    Tie on at peg 7, and then wind to:
         1 |    1   20  300    4    5    6    7    8    9   10
        11 |   11
    Tie off there: the spool is too short for any helpful stretch from this peg to one that has room.

    Spool 2 isn't used: every stretch that would help needs a peg that's full.

    Spool 3: 1 stretch, length 8
    Tie on at peg 0, and then wind to:
         1 | 12345
    Tie off there: no further stretch from this peg would improve the picture.

    Rerouting stopped after 3 rounds: a whole round found nothing to improve.

    """
}

test "with no spools, the sheet is one line" {
  planned = wound(rows([155], [1], []))
  expect planned.errors == [30_000]
  expect planned.instructions()
    == "Rerouting stopped after 1 round: a whole round found nothing to improve.\n"
}

// Shades.

test "the sheet gives the board's shade and each spool's" {
  planned = wound(one_cell(200, [(1000, 100, 255)], board_shade: 0))
  expect planned.instructions().lines().first_items(3) == [
    "Board shade 0. Wind the spools in this order: each lies on top of those before it.",
    "",
    "Spool 1 (shade 255): 2 stretches, length 20",
  ]
}

test "one spool that isn't black, even an unused one, puts every shade on the sheet" {
  windings: List<Winding> = [
    Winding { pegs: [0, 1], length: 10, stop: :out_of_thread },
    Winding { pegs: [], length: 0, stop: :nothing_helps, shade: 1 },
  ]

  plan = Plan { windings, preview: [], error: 0, errors: [0], rounds: 1, ending: :settled }
  expect plan.instructions() == """
    Board shade 255. Wind the spools in this order: each lies on top of those before it.

    Spool 1 (shade 0): 1 stretch, length 10
    Tie on at peg 0, and then wind to:
         1 |    1
    Tie off there: the spool is too short for any helpful stretch from this peg to one that has room.

    Spool 2 (shade 1) isn't used: no further stretch would improve the picture.

    Rerouting stopped after 1 round: a whole round found nothing to improve.

    """
}

test "so does a board that isn't white, with black thread or none" {
  bare = Plan {
    windings: [],
    preview: [],
    error: 0,
    errors: [0],
    rounds: 1,
    ending: :settled,
    board_shade: 254,
  }

  heading =
    "Board shade 254. Wind the spools in this order: each lies on top of those before it.\n\n"
  expect bare.instructions().starts_with("{heading}Rerouting stopped")

  black = Plan { ..bare, windings: [Winding { pegs: [], length: 0, stop: :pegs_full }] }
  expect black.instructions().starts_with("{heading}Spool 1 (shade 0) isn't used: ")
}

// Tails.

test "both knots give the spool's tail" {
  planned = wound(one_cell(55, [(1000, 100, 0)]).with_tails([15]))
  expect planned.instructions().lines().first_items(4) == [
    "Spool 1: 2 stretches, length 50",
    "Tie on at peg 0, leaving a tail of 15, and then wind to:",
    "     1 |    1    0",
    "Tie off there, leaving a tail of 15: no further stretch from this peg would improve the picture.",
  ]
}

test "a tail of 0 isn't mentioned" {
  planned = wound(one_cell(55, [(1000, 100, 0)]))
  expect planned.instructions().lines().first_items(4) == [
    "Spool 1: 2 stretches, length 20",
    "Tie on at peg 0, and then wind to:",
    "     1 |    1    0",
    "Tie off there: no further stretch from this peg would improve the picture.",
  ]
}

test "an unused spool's tail isn't mentioned" {
  planned = wound(one_cell(255, [(1000, 100, 0)]).with_tails([15]))
  expect planned.instructions().starts_with(
    "Spool 1 isn't used: no further stretch would improve the picture.\n\nRerouting stopped"
  )
}

test "each spool's knots give its own tail" {
  planned = wound(one_cell(100, [(100_000, 200, 0), (1000, 60, 255)]).with_tails([1500, 0]))
  expect planned.instructions() == """
    Board shade 255. Wind the spools in this order: each lies on top of those before it.

    Spool 1 (shade 0): 1 stretch, length 3,010
    Tie on at peg 0, leaving a tail of 1,500, and then wind to:
         1 |    1
    Tie off there, leaving a tail of 1,500: no further stretch from this peg would improve the picture.

    Spool 2 (shade 255): 1 stretch, length 10
    Tie on at peg 0, and then wind to:
         1 |    1
    Tie off there: no further stretch from this peg would improve the picture.

    Rerouting stopped after 1 round: a whole round found nothing to improve.

    """
}

test "the reason for tying off comes after the tail" {
  planned = wound(two_lines([Spool { length: 10_000, darkness: 255, tail: 1500 }]))
  expect routes_of(planned) == [[0, 1]] and lengths_of(planned) == [3030]
  expect stopping_lines(planned) == [
    "Tie off there, leaving a tail of 1,500: no further stretch from this peg would improve the picture.",
  ]
}

// Reasons for stopping.

test "with a line left to wind, the sheet only says that nothing helps from the last peg" {
  planned = wound(two_lines([Spool { length: 1000, darkness: 255 }]))
  expect routes_of(planned) == [[0, 1]] and planned.errors == [390_150, 195_075]
  expect stopping_lines(planned)
    == ["Tie off there: no further stretch from this peg would improve the picture."]
}

test "with room on other pegs, the sheet only blames those that the last peg leads to" {
  var job = two_lines([Spool { length: 1000, darkness: 100 }])
  for peg in [0, 1] { job.pegs[peg].capacity = 1 }
  planned = wound(job)
  expect routes_of(planned) == [[0, 1]] and planned.errors == [390_150, 267_150]
  expect stopping_lines(planned)
    == ["Tie off there: every helpful stretch from this peg goes to a peg that's full."]
}

test "with a shorter stretch left elsewhere, the spool is only too short from the last peg" {
  var job = two_lines([Spool { length: 45, darkness: 100 }])
  job.pegs[3].x = 10
  planned = wound(job)
  expect routes_of(planned) == [[0, 1]] and lengths_of(planned) == [30]
  expect planned.errors == [390_150, 267_150]
  expect stopping_lines(planned) == [
    "Tie off there: the spool is too short for any helpful stretch from this peg to one that has room.",
  ]
}

test "a used spool's reason is about its last peg, and an unused one's is about them all" {
  planned = wound(two_lines(List.filled(3, Spool { length: 1000, darkness: 255 })))
  expect routes_of(planned) == [[0, 1], [2, 3], []] and planned.errors == [390_150, 195_075, 0]
  expect stopping_lines(planned) == [
    "Tie off there: no further stretch from this peg would improve the picture.",
    "Tie off there: no further stretch from this peg would improve the picture.",
    "Spool 3 isn't used: no further stretch would improve the picture.",
  ]
}

test "an unused spool is too short, or has no room, wherever it might start" {
  expect stopping_lines(wound(two_lines([Spool { length: 29, darkness: 100 }])))
    == ["Spool 1 isn't used: the spool is too short for any helpful stretch whose pegs have room."]

  var job = two_lines([Spool { length: 1000, darkness: 100 }])
  for edit peg in job.pegs { peg.capacity = 0 }
  expect stopping_lines(wound(job))
    == ["Spool 1 isn't used: every stretch that would help needs a peg that's full."]
}

test "thread that's too faint to count is said not to improve the picture" {
  unused = wound(faint_line(darkness: 5))
  expect stopping_lines(unused)
    == ["Spool 1 (shade 230) isn't used: no further stretch would improve the picture."]
}

test "with no rerouting, the sheet says that it reached the limit on rounds" {
  planned = wound(rows([155], [1], [Spool { length: 1000, darkness: 100 }]), max_rounds: 0)
  expect routes_of(planned) == [[0, 1]]
  sheet = planned.instructions()
  expect sheet.lines().last()
    == "Rerouting stopped after 0 rounds: it reached the limit on rounds, and more might improve the picture."
}

test "each reason on the sheet is true of the finished plan, as it reads" {
  max_rounds = each(0, 1, 100)
  var kinds = Set<(Stop, Bool)>()
  for seed in 0..150 {
    for job in [black_job(seed), tailed_job(seed)] {
      planned = wound(job, max_rounds)
      routes = routes_of(planned)
      lines = stopping_lines(planned)
      expect lines.size == job.spools.size
      for spool, line in lines {
        reason = line.cut_text(": ").1 else panic("a reason follows a colon")
        expect job.bears_out(routes, spool, reason)
        kinds.add((planned.windings[spool].stop, routes[spool].is_empty()))
      }

      sheet = planned.instructions()
      if sheet.ends_with(": a whole round found nothing to improve.\n") {
        expect not job.can_reroute(routes)
      } else {
        expect sheet.ends_with(
          ": it reached the limit on rounds, and more might improve the picture.\n"
        )
        expect planned.rounds == max_rounds
      }
    }
  }

  // Each stop came up for both a used spool and an unused one.
  expect kinds.size == 2 * Stop.all.size
}
