test "the instructions list every peg, ten to a line, and say why each spool stops" {
  windings: List<Winding> = [
    Winding {
      pegs: [7, 1, 20, 300, 4, 5, 6, 7, 8, 9, 10, 11],
      length: 12_345,
      stop: :out_of_thread,
    },
    Winding { pegs: [], length: 0, stop: :pegs_full },
    Winding { pegs: [0, 12345], length: 8, stop: :nothing_helps },
  ]

  plan = Plan { windings, preview: [], error: 0, errors: [0], rounds: 3, ending: :settled }
  expect plan.instructions() == """
    Spool 1: 11 stretches, length 12,345
    Tie on at peg 7, and then wind to:
         1 |    1   20  300    4    5    6    7    8    9   10
        11 |   11
    Tie off there: the spool is too short for any helpful stretch whose pegs have room.

    Spool 2 isn't used: every stretch that would help needs a peg that's full.

    Spool 3: 1 stretch, length 8
    Tie on at peg 0, and then wind to:
         1 | 12345
    Tie off there: no further stretch would improve the picture.

    Rerouting stopped after 3 rounds: a whole round found nothing to improve.

    """
}
