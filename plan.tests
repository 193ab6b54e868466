test "the instructions list every peg, ten to a line, and say why each spool stops" {
  windings: List<Winding> = [
    Winding {
      pegs: [7, 1, 20, 300, 4, 5, 6, 7, 8, 9, 10, 11],
      length: 12_345,
      stop: :out_of_thread,
    },
    Winding { pegs: [], length: 0, stop: :pegs_full },
    Winding { pegs: [0, 12345], length: 8, stop: :nothing_helps },
  ]

  plan = Plan { windings, preview: [], error: 0, errors: [0], rounds: 3, ending: :settled }
  expect plan.instructions() == """
    Spool 1: 11 stretches, length 12,345
    Tie on at peg 7, and then wind to:
         1 |    1   20  300    4    5    6    7    8    9   10
        11 |   11
    Tie off there: the spool is too short for any helpful stretch from this peg to one that has room.

    Spool 2 isn't used: every stretch that would help needs a peg that's full.

    Spool 3: 1 stretch, length 8
    Tie on at peg 0, and then wind to:
         1 | 12345
    Tie off there: no further stretch from this peg would improve the picture.

    Rerouting stopped after 3 rounds: a whole round found nothing to improve.

    """
}

test "one spool that isn't black, even an unused one, puts every shade on the sheet" {
  windings: List<Winding> = [
    Winding { pegs: [0, 1], length: 10, stop: :out_of_thread },
    Winding { pegs: [], length: 0, stop: :nothing_helps, shade: 1 },
  ]

  plan = Plan { windings, preview: [], error: 0, errors: [0], rounds: 1, ending: :settled }
  expect plan.instructions() == """
    Board shade 255. Wind the spools in this order: each lies on top of those before it.

    Spool 1 (shade 0): 1 stretch, length 10
    Tie on at peg 0, and then wind to:
         1 |    1
    Tie off there: the spool is too short for any helpful stretch from this peg to one that has room.

    Spool 2 (shade 1) isn't used: no further stretch would improve the picture.

    Rerouting stopped after 1 round: a whole round found nothing to improve.

    """
}

test "so does a board that isn't white, with black thread or none" {
  bare = Plan {
    windings: [],
    preview: [],
    error: 0,
    errors: [0],
    rounds: 1,
    ending: :settled,
    board_shade: 254,
  }

  heading =
    "Board shade 254. Wind the spools in this order: each lies on top of those before it.\n\n"
  expect bare.instructions().starts_with("{heading}Rerouting stopped")

  black = Plan { ..bare, windings: [Winding { pegs: [], length: 0, stop: :pegs_full }] }
  expect black.instructions().starts_with("{heading}Spool 1 (shade 0) isn't used: ")
}
