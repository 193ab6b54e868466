// What layers of thread do to the shade of the board that they lie on.
//
// A layer's cover on a cell is the sum of its stretches' cover there. At 255 the cell is wholly
// hidden, but the sum carries on, so that taking a stretch off restores the cell exactly.

import ./spools { Spool }

part proofs/layers

// The board's shade, and each layer's from the bottom up.
pub data Palette { board: u8, layers: List<u8> }

// The layers' shades. Spools that are next to each other and have the same shade make one layer.
pub spec fn layer_shades(spools: [Spool]) -> [u8] {
  claim result.size <= spools.size and result.last() == spools.last()?.shade

  top = spools.last() else return []
  below = spools[..spools.size - 1]
  if below.last()?.shade == top.shade {
    layer_shades(below)
  } else {
    layer_shades(below) + [top.shade]
  }
}

// A spool is in the top layer of those that are wound up to and including it.
pub spec fn layer_of(spools: [Spool], spool: Int) -> Int {
  if 0 <= spool < spools.size { layer_shades(spools[..spool + 1]).size - 1 } else { 0 }
}

// Returns the layers' shades, and which layer each spool is in.
pub fn group_into_layers(spools: [Spool]) -> (List<u8>, List<Size>) {
  claim never panics
  claim result.0 == layer_shades(spools) and result.1.size == spools.size
  claim every spool, layer in result.1 {
    layer == layer_of(spools, spool) and layer < result.0.size
  }

  var shades = List<u8>(), layers = List<Size>()
  for spool in spools {
    if shades.last() != spool.shade { shades.push(spool.shade) }
    layers.push(shades.size - 1)
  }

  (shades, layers)
}

// Whether it's one layer of black thread on a white board, where cover just subtracts from a shade.
pub inline fn Palette.is_black_on_white(self) -> Bool {
  @board == 255 and @layers.size == 1 and @layers[0] == 0
}

// A cell's shade, given each layer's cover on it.
pub spec fn Palette.shade_under(self, covers: [Int]) -> Int {
  claim 0 <= result <= 255

  cover = covers.last() else return @board
  below = @shade_under(covers[..covers.size - 1])
  shade = @layers.get(covers.size - 1) else return below
  nearest_mix(below, shade, min(max(cover, 0), 255))
}

// The whole number nearest to `(below * (255 - cover) + shade * cover) / 255`. There are no ties.
spec fn nearest_mix(below: Int, shade: Int, cover: Int) -> Int {
  opaque

  claim if 0 <= below <= 255 and 0 <= shade <= 255 and 0 <= cover <= 255 {
    (255 * result - (below * (255 - cover) + shade * cover)).abs() <= 127
      and min(below, shade) <= result <= max(below, shade)
  }

  (2 * (below * (255 - cover) + shade * cover) + 255) / 510
}

// The shade that a cell would have with `more` cover in one layer. `cover` has a list for each
// layer, with a number for each cell.
pub inline fn Palette.shade_with(self, cover: [List<u32>], cell: Int, layer: Int, more: Int) -> u8 {
  proved require cover.size == @layers.size and every each in cover { 0 <= cell < each.size }
  proved require 0 <= more <= u32.max_value()
  claim never panics
  spec covers = covers_with(cover, cell, layer, more)
  claim result == @shade_under(covers)

  var shade = @board
  for number, thread in @layers {
    total = Int(cover[number][cell]) + if number == layer { more } else { 0 }
    shade = covered(shade, thread, u8(min(total, 255)))
  }

  shade
}

inline fn covered(below: u8, thread: u8, cover: u8) -> u8 {
  claim never panics
  claim result == nearest_mix(below, thread, cover)

  u8((u32(below) * (255 - cover) + u32(thread) * cover + 127) / 255)
}

// Each layer's cover on a cell, if one of them had `more`.
pub spec fn covers_with(cover: [List<u32>], cell: Int, layer: Int, more: Int) -> [Int] {
  opaque

  claim result.size == cover.size
  claim every number, each in cover {
    if 0 <= cell < each.size {
      result[number] == each[cell] + if number == layer { more } else { 0 }
    }
  }

  range_list(0, cover.size).map(number => {
    Int(cover[number].get(cell) else 0) + if number == layer { more } else { 0 }
  })
}
