// The text of a plan's sheet of instructions.

part of plan

import ./stops { reason_for_tying_off }

const pegs_per_line = 10

// The plan as a sheet to wind from. Each line of pegs begins with the number of its first stretch,
// to help the reader keep their place.
pub fn Plan.instructions(self) -> Text {
  names_shades = @board_shade != 255 or @windings.any(winding => winding.shade != 0)
  var sheets = List<Text>()
  if names_shades {
    sheets.push(
      "Board shade {@board_shade}. Wind the spools in this order: each lies on top of those before it.\n"
    )
  }

  for i, winding in @windings {
    name = if names_shades { "Spool {i + 1} (shade {winding.shade})" } else { "Spool {i + 1}" }
    sheets.push(winding.instructions(name))
  }

  footer =
    "Rerouting stopped after {@rounds.with_noun("round", "rounds")}: {@ending.explanation}.\n"
  (sheets + [footer]).join("\n")
}

fn Winding.instructions(self, name: Str) -> Text {
  if @pegs.is_empty() { return "{name} isn't used: {@stop.explanation}.\n" }

  stretches = (@pegs.size - 1).with_noun("stretch", "stretches")
  leaving = if @tail == 0 { "" } else { ", leaving a tail of {@tail.with_commas()}" }
  var sheet = "{name}: {stretches}, length {@length.with_commas()}\n"
  sheet.add("Tie on at peg {@pegs[0]}{leaving}, and then wind to:\n")
  for first in 1..@pegs.size by pegs_per_line {
    numbers = @pegs[first..].first_items(pegs_per_line).map(peg => "{peg}".pad_start(4))
    sheet.add("{"{first}".pad_start(6)} | {numbers.join(" ")}\n")
  }

  sheet.add("Tie off there{leaving}: {reason_for_tying_off(@stop)}.\n")
  sheet
}
