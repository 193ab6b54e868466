// What winding a picture comes to.

import ./pegs { Distance }
import ./stops { Stop }

part sheet, promises, proofs/plan

// What to do with one spool.
pub data Winding {
  // Positions in the list of pegs, in winding order. Empty if the spool isn't used.
  pegs: List<Int>,
  length: Int,  // With both tails, if the spool is used.
  stop: Stop,
  shade: u8 = 0,       // The spool's.
  tail: Distance = 0,  // The spool's, even if it isn't used.
}

// Why rerouting stopped.
pub table Ending | explanation: Str {
  settled        | "a whole round found nothing to improve"
  round_limit    | "it reached the limit on rounds, and more might improve the picture"
}

pub data Plan {
  windings: List<Winding>,  // One for each spool.
  preview: List<u8>,  // A shade for each cell of the picture.
  error: Int,  // The sum over the cells of importance * (preview - shade)^2.
  errors: List<Int>,  // The bare board's error, and then the error after each accepted change.
  rounds: Int,  // How many rounds of rerouting were made.
  ending: Ending,
  board_shade: u8 = 255,
}
