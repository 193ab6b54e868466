// The terms in which `wind` claims what it gives. None of this is compiled.

part of plan

import ./canvas { bare_error, cell_error, route_cover }
import ./layers { Palette, layer_of, layer_shades }
import ./layout { Layout, Strand }
import ./pegs { Peg, length_with_tails }
import ./picture { Picture }
import ./routes { is_route, visits_to }
import ./spools { Spool }

pub spec fn Plan.has_unbroken_threads(self, pegs: [Peg]) -> Bool {
  every winding in @windings { is_route(pegs.size, winding.pegs) and winding.pegs.size != 1 }
}

pub spec fn Plan.fits_spools(self, pegs: [Peg], spools: [Spool]) -> Bool {
  @windings.size == spools.size and every i, winding in @windings {
    winding.length == length_with_tails(pegs, winding.pegs, spools[i].tail)
      and winding.length <= spools[i].length
  }
}

pub spec fn Plan.fits_pegs(self, pegs: [Peg]) -> Bool {
  every number, peg in pegs {
    @windings.sum(winding => visits_to(winding.pegs, number)) <= peg.capacity
  }
}

pub spec fn Plan.has_shades_of(self, spools: [Spool], board_shade: u8) -> Bool {
  @board_shade == board_shade
    and @windings.size == spools.size
    and every i, winding in @windings { winding.shade == spools[i].shade }
}

pub spec fn Plan.has_tails_of(self, spools: [Spool]) -> Bool {
  @windings.size == spools.size and every i, winding in @windings { winding.tail == spools[i].tail }
}

pub spec fn Plan.has_true_preview(self, picture: Picture, pegs: [Peg], spools: [Spool]) -> Bool {
  @windings.size == spools.size
    and @preview.size == picture.shades.size
    and every cell, shade in @preview {
      shade == layout_of(self, picture, pegs, spools).shade_on(cell)
    }
}

// With black thread on a white board, each stretch just takes its cover off a cell's shade.
pub spec fn Plan.has_black_on_white_preview(
  self,
  picture: Picture,
  pegs: [Peg],
  spools: [Spool],
) -> Bool {
  @windings.size == spools.size
    and @preview.size == picture.shades.size
    and every cell, shade in @preview {
      shade == max(
        0,
        255 - range_list(0, spools.size).sum(i => {
          route_cover(picture.grid, pegs, @windings[i].pegs, spools[i].darkness, cell)
        }),
      )
    }
}

// No cell is lighter than the lightest of the board and the threads, or darker than the darkest.
pub spec fn Plan.stays_within_shades(self, spools: [Spool], board_shade: u8) -> Bool {
  every shade in @preview {
    (shade <= board_shade or any spool in spools { shade <= spool.shade })
      and (shade >= board_shade or any spool in spools { shade >= spool.shade })
  }
}

pub spec fn Plan.has_true_error(self, picture: Picture) -> Bool {
  @preview.size == picture.shades.size
    and @error == range_list(0, @preview.size).sum(cell => {
      cell_error(@preview[cell], picture.shades[cell], picture.importance[cell])
    })
}

pub spec fn Plan.only_improved(self, picture: Picture) -> Bool {
  @errors.size > 0
    and @errors[0] == bare_error(picture, @board_shade)
    and @errors[@errors.size - 1] == @error
    and every i in 1..@errors.size { @errors[i] < @errors[i - 1] }
}

pub spec fn Plan.has_true_stops(self, picture: Picture, pegs: [Peg], spools: [Spool]) -> Bool {
  @windings.size == spools.size and every i, winding in @windings {
    layout_of(self, picture, pegs, spools).stops_for(i, winding.stop)
  }
}

pub spec fn layout_of(plan: Plan, picture: Picture, pegs: [Peg], spools: [Spool]) -> Layout {
  strands = range_list(0, min(spools.size, plan.windings.size))
    .map(i => Strand { spool: spools[i], layer: layer_of(spools, i), route: plan.windings[i].pegs })
  palette = Palette { board: plan.board_shade, layers: layer_shades(spools) }
  Layout { picture, palette, pegs, strands }
}
