// What follows from the rules for layers.

part of layers

// The layers are as README.md describes them.
pub proof fn layers_follow_the_list(spools: [Spool], spool: Int) {
  require 0 <= spool < spools.size
  claim layer_shades(spools).get(layer_of(spools, spool)) == spools[spool].shade
  claim layer_of(spools, spool)
    == if spool == 0 {
      0
    } else {
      layer_of(spools, spool - 1) + Int(spools[spool].shade != spools[spool - 1].shade)
    }
}

pub proof fn black_spools_make_one_layer(spools: [Spool]) {
  require every spool in spools { spool.shade == 0 }
  claim layer_shades(spools) == if spools.size == 0 { [] } else { [u8(0)] }

  if spools.size > 0 { black_spools_make_one_layer(spools[..spools.size - 1]) }
}

pub proof fn layers_have_spools_shades(spools: [Spool]) {
  claim every shade in layer_shades(spools) {
    any spool in spools { spool.shade == shade }
  }

  if spools.size > 0 { layers_have_spools_shades(spools[..spools.size - 1]) }
}

pub proof fn shade_is_between(palette: Palette, covers: [Int]) {
  shade = palette.shade_under(covers)
  claim shade <= palette.board or any layer in palette.layers { shade <= layer }
  claim shade >= palette.board or any layer in palette.layers { shade >= layer }

  if covers.size > 0 { shade_is_between(palette, covers[..covers.size - 1]) }
}
