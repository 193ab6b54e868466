// What winding a picture comes to.

import ./canvas { bare_error, cell_error, route_ink }
import ./layers { Palette, layer_of, layer_shades }
import ./layout { Layout, Strand }
import ./pegs { Distance, Peg, length_with_tails }
import ./picture { Picture }
import ./routes { is_route, visits_to }
import ./spools { Spool }
import ./stops { Stop, reason_for_tying_off }

part proofs/plan

// What to do with one spool.
pub data Winding {
  // Positions in the list of pegs, in winding order. Empty if the spool isn't used.
  pegs: List<Int>,
  length: Int,  // With both tails, if the spool is used.
  stop: Stop,
  shade: u8 = 0,       // The spool's.
  tail: Distance = 0,  // The spool's, even if it isn't used.
}

// Why rerouting stopped.
pub table Ending | explanation: Str {
  settled        | "a whole round found nothing to improve"
  round_limit    | "it reached the limit on rounds, and more might improve the picture"
}

pub data Plan {
  windings: List<Winding>,  // One for each spool.
  preview: List<u8>,  // A shade for each cell of the picture.
  error: Int,  // The sum over the cells of importance * (preview - shade)^2.
  errors: List<Int>,  // The bare board's error, and then the error after each accepted change.
  rounds: Int,  // How many rounds of rerouting were made.
  ending: Ending,
  board_shade: u8 = 255,
}

const pegs_per_line = 10

// The plan as a sheet to wind from. Each line of pegs begins with the number of its first stretch,
// to help the reader keep their place.
pub fn Plan.instructions(self) -> Text {
  names_shades = @board_shade != 255 or @windings.any(winding => winding.shade != 0)
  var sheets = List<Text>()
  if names_shades {
    sheets.push(
      "Board shade {@board_shade}. Wind the spools in this order: each lies on top of those before it.\n"
    )
  }

  for i, winding in @windings {
    name = if names_shades { "Spool {i + 1} (shade {winding.shade})" } else { "Spool {i + 1}" }
    sheets.push(winding.instructions(name))
  }

  footer =
    "Rerouting stopped after {@rounds.with_noun("round", "rounds")}: {@ending.explanation}.\n"
  (sheets + [footer]).join("\n")
}

fn Winding.instructions(self, name: Str) -> Text {
  if @pegs.is_empty() { return "{name} isn't used: {@stop.explanation}.\n" }

  stretches = (@pegs.size - 1).with_noun("stretch", "stretches")
  leaving = if @tail == 0 { "" } else { ", leaving a tail of {@tail.with_commas()}" }
  var sheet = "{name}: {stretches}, length {@length.with_commas()}\n"
  sheet.add("Tie on at peg {@pegs[0]}{leaving}, and then wind to:\n")
  for first in 1..@pegs.size by pegs_per_line {
    numbers = @pegs[first..].first_items(pegs_per_line).map(peg => "{peg}".pad_start(4))
    sheet.add("{"{first}".pad_start(6)} | {numbers.join(" ")}\n")
  }

  sheet.add("Tie off there{leaving}: {reason_for_tying_off(@stop)}.\n")
  sheet
}

// What `wind` is proved to give. These are never compiled.

pub spec fn Plan.has_unbroken_threads(self, pegs: [Peg]) -> Bool {
  every winding in @windings { is_route(pegs.size, winding.pegs) and winding.pegs.size != 1 }
}

pub spec fn Plan.fits_spools(self, pegs: [Peg], spools: [Spool]) -> Bool {
  @windings.size == spools.size and every i, winding in @windings {
    winding.length == length_with_tails(pegs, winding.pegs, spools[i].tail)
      and winding.length <= spools[i].length
  }
}

pub spec fn Plan.fits_pegs(self, pegs: [Peg]) -> Bool {
  every number, peg in pegs {
    @windings.sum(winding => visits_to(winding.pegs, number)) <= peg.capacity
  }
}

pub spec fn Plan.has_shades_of(self, spools: [Spool], board_shade: u8) -> Bool {
  @board_shade == board_shade
    and @windings.size == spools.size
    and every i, winding in @windings { winding.shade == spools[i].shade }
}

pub spec fn Plan.has_tails_of(self, spools: [Spool]) -> Bool {
  @windings.size == spools.size and every i, winding in @windings { winding.tail == spools[i].tail }
}

pub spec fn Plan.has_true_preview(self, picture: Picture, pegs: [Peg], spools: [Spool]) -> Bool {
  @windings.size == spools.size
    and @preview.size == picture.shades.size
    and every cell, shade in @preview {
      shade == layout_of(self, picture, pegs, spools).shade_on(cell)
    }
}

// With black thread on a white board, each stretch just takes its ink off a cell's shade.
pub spec fn Plan.has_black_on_white_preview(
  self,
  picture: Picture,
  pegs: [Peg],
  spools: [Spool],
) -> Bool {
  @windings.size == spools.size
    and @preview.size == picture.shades.size
    and every cell, shade in @preview {
      shade == max(
        0,
        255 - range_list(0, spools.size).sum(i => {
          route_ink(picture.grid, pegs, @windings[i].pegs, spools[i].darkness, cell)
        }),
      )
    }
}

// No cell is lighter than the lightest of the board and the threads, or darker than the darkest.
pub spec fn Plan.stays_within_shades(self, spools: [Spool], board_shade: u8) -> Bool {
  every shade in @preview {
    (shade <= board_shade or any spool in spools { shade <= spool.shade })
      and (shade >= board_shade or any spool in spools { shade >= spool.shade })
  }
}

pub spec fn Plan.has_true_error(self, picture: Picture) -> Bool {
  @preview.size == picture.shades.size
    and @error == range_list(0, @preview.size).sum(cell => {
      cell_error(@preview[cell], picture.shades[cell], picture.importance[cell])
    })
}

pub spec fn Plan.only_improved(self, picture: Picture) -> Bool {
  @errors.size > 0
    and @errors[0] == bare_error(picture, @board_shade)
    and @errors[@errors.size - 1] == @error
    and every i in 1..@errors.size { @errors[i] < @errors[i - 1] }
}

pub spec fn Plan.has_true_stops(self, picture: Picture, pegs: [Peg], spools: [Spool]) -> Bool {
  @windings.size == spools.size and every i, winding in @windings {
    layout_of(self, picture, pegs, spools).stops_for(i, winding.stop)
  }
}

pub spec fn layout_of(plan: Plan, picture: Picture, pegs: [Peg], spools: [Spool]) -> Layout {
  strands = range_list(0, min(spools.size, plan.windings.size))
    .map(i => Strand { spool: spools[i], layer: layer_of(spools, i), route: plan.windings[i].pegs })
  palette = Palette { board: plan.board_shade, layers: layer_shades(spools) }
  Layout { picture, palette, pegs, strands }
}
