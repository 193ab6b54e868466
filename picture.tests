test "a picture needs a shade and an importance for each cell" {
  grid = Grid { columns: 2, rows: 1 }
  expect Picture(grid, [0, 9], [1, 2]).shades == [0, 9]
  expect Picture(grid, [0], [1]) fails :wrong_shade_count(1)
  expect Picture(grid, [0, 9], [1, 2, 3]) fails :wrong_importance_count(3)
}

test "the largest grid's cells can be counted" {
  largest = Grid { columns: 1_000_000_000, rows: 1_000_000_000 }
  expect Picture(largest, [], []) fails :wrong_shade_count(0)
}

test "a refusal says what's wrong" {
  expect "{PictureError.wrong_shade_count(3)}".contains("one shade for each cell, but has 3")
  expect "{PictureError.wrong_importance_count(4)}".contains("importance for each cell, but has 4")
}
