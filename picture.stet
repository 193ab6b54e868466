// The picture to imitate, as a grid of square cells that lies on the board.

// No peg can stand farther out than these, and the number of cells fits in 64 bits.
pub type Side = Int where 0 <= it <= 1_000_000_000
pub type CellSize = Int where 1 <= it <= 1_000_000_000

// Says which cell lies where. Cell 0 has its top left corner at (0, 0), and the rest follow a row
// at a time.
pub data Grid {
  columns: Side,
  rows: Side,
  cell_size: CellSize = 1,  // The side of a cell, in the unit of the pegs' positions.
}

pub type Picture {
  pub readonly grid: Grid,
  pub readonly shades: List<u8>,      // 0 is black, and 255 is white.
  pub readonly importance: List<u8>,  // What each cell's error is multiplied by.
} where shades.size == importance.size
  claim @shades.size == @grid.columns * @grid.rows

// Each case holds the number of values that were given.
pub type PictureError = wrong_shade_count(Int) | wrong_importance_count(Int)

PictureError is Shown {
  fn text(self) -> Text {
    match self {
      :wrong_shade_count(count) => "the grid needs one shade for each cell, but has {count}"
      :wrong_importance_count(count) =>
        "the grid needs one importance for each cell, but has {count}"
    }
  }
}

pub fn Picture.new(grid: Grid, take shades: List<u8>, take importance: List<u8>) -> Picture
    fails PictureError {
  claim succeeds == (old shades.size == grid.columns * grid.rows == old importance.size)
  claim if succeeds {
    result.grid == grid and result.shades == old shades and result.importance == old importance
  }

  if grid.columns * grid.rows != shades.size { fail PictureError.wrong_shade_count(shades.size) }

  if importance.size != shades.size { fail PictureError.wrong_importance_count(importance.size) }
  Picture { grid, shades, importance }
}
