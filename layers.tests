import ./model

test "a layer mixes its shade with what's below, to the nearest whole shade" {
  below = u8(each(0..256))
  for thread in 0..256 {
    for cover in 0..256 {
      expect covered(below, u8(thread), u8(cover)) == model.mixed(below, thread, cover)
    }
  }
}

test "layers are laid from the bottom up, and each is rounded before the next" {
  palette = Palette { board: 255, layers: [0, 255, 0] }
  cover: List<List<u32>> = [[0, 100, 200], [0, 0, 60], [0, 100, 0]]
  expect [0, 1, 2].map(cell => palette.shade_with(cover, cell, 0, 0)) == [255, 94, 102]

  // Two layers that each leave 0.6 of a shade leave 1, where rounding once would give 0.
  faint = Palette { board: 1, layers: [0, 0] }
  expect faint.shade_with([[102], [102]], 0, 0, 0) == 1
}

test "more cover goes in its own layer, and hides no more than the whole cell" {
  palette = Palette { board: 255, layers: [0, 255] }
  expect palette.shade_with([[200], [100]], 0, 0, 100) == 100
  expect palette.shade_with([[200], [100]], 0, 1, 100) == 212
  expect palette.shade_with([[0], [u32.max_value()]], 0, 0, 722) == 255
}

test "only neighboring spools of the same shade share a layer" {
  spools = [u8(0), 0, 255, 0, 7, 7].map(shade => Spool { length: 9, darkness: 9, shade })
  expect group_into_layers(spools) == ([0, 255, 0, 7], [0, 0, 1, 2, 3, 3])
  expect group_into_layers([]) == ([], [])
}
