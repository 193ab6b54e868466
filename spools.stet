// The thread that there is to wind.

import ./pegs { Count, Distance }

pub data Spool {
  length: Count,
  darkness: u8,        // How much of a cell a level stretch hides, out of 255, whatever its shade.
  shade: u8 = 0,       // The thread's own, from 0 for black to 255 for white.
  tail: Distance = 0,  // The loose thread to leave at each end. It comes out of `length`.
}
