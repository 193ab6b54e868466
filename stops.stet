// Why a spool's thread goes no further, and the words for saying so.

// The explanation speaks of every peg, as suits an unused spool, which could have started anywhere.
pub table Stop  | explanation: Str {
  nothing_helps | "no further stretch would improve the picture"
  out_of_thread | "the spool is too short for any helpful stretch whose pegs have room"
  pegs_full     | "every stretch that would help needs a peg that's full"
}

// The words for a used spool. Its thread only grows from its last peg, so a stretch elsewhere might
// still help and fit.
pub table reason_for_tying_off(stop: Stop) -> Str {
  :nothing_helps => "no further stretch from this peg would improve the picture"
  :out_of_thread => "the spool is too short for any helpful stretch from this peg to one that has room"
  :pegs_full     => "every helpful stretch from this peg goes to a peg that's full"
}
