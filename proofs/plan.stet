// What follows from a true preview.

part of plan

pub proof fn preview_is_between(plan: Plan, picture: Picture, pegs: [Peg], spools: [Spool]) {
  require plan.has_true_preview(picture, pegs, spools)
  claim plan.stays_within_shades(spools, plan.board_shade)

  wound = layout_of(plan, picture, pegs, spools)
  layers.layers_have_spools_shades(spools)
  prove every cell, shade in plan.preview {
    (shade <= plan.board_shade or any spool in spools { shade <= spool.shade })
      and (shade >= plan.board_shade or any spool in spools { shade >= spool.shade })
  } by {
    layers.shade_is_between(wound.palette, wound.covers_on(cell))
  }
}

pub proof fn black_on_white_subtracts(plan: Plan, picture: Picture, pegs: [Peg], spools: [Spool]) {
  require plan.has_true_preview(picture, pegs, spools)
  claim if plan.board_shade == 255 and every spool in spools { spool.shade == 0 } {
    plan.has_black_on_white_preview(picture, pegs, spools)
  } by {
    spec wound = layout_of(plan, picture, pegs, spools)
    layers.black_spools_make_one_layer(spools)
    prove every i in 0..spools.size { layer_of(spools, i) == 0 }

    prove every cell, shade in plan.preview {
      shade == max(
        0,
        255 - range_list(0, spools.size).sum(i => {
          route_cover(picture.grid, pegs, plan.windings[i].pegs, spools[i].darkness, cell)
        }),
      )
    } by {
      prove wound.cover_on(0, cell) == range_list(0, spools.size).sum(i => {
        route_cover(picture.grid, pegs, plan.windings[i].pegs, spools[i].darkness, cell)
      })

      prove wound.shade_on(cell) == max(0, 255 - wound.cover_on(0, cell))
    }
  }
}
