// What winding a picture comes to.

import ./extend { Stop }

// What to do with one spool.
pub data Winding {
  // Positions in the list of pegs, in winding order. Empty if the spool isn't used.
  pegs: List<Int>,
  length: Int,
  stop: Stop,
}

pub data Plan {
  windings: List<Winding>,  // One for each spool.
  preview: List<u8>,  // A shade for each cell of the picture.
  error: Int,  // The sum over the cells of importance * (preview - shade)^2.
  errors: List<Int>,  // The bare board's error, and then the error after each accepted change.
}
