// What the search for the next stretch knows, partway through.

part of extend

spec fn is_earlier(a: Int, b: Int, from: Int, to: Int) -> Bool {
  a < from or (a == from and b < to)
}

// Whether `next` is right for the stretches that come before the one between `from` and `to`.
// `witness` is a helpful stretch that shows why the reason isn't `:nothing_helps`.
spec fn is_so_far(
  layout: Layout,
  spool: Int,
  from: Int,
  to: Int,
  next: Next,
  best_gain: Int,
  witness: (Int, Int),
) -> Bool {
  (match next {
    :stretch(a, b) => layout.helps(spool, a, b)
      and layout.extended(spool, a, b).fits()
      and is_earlier(a, b, from, to)
      and best_gain == layout.error() - layout.extended(spool, a, b).error()
    :stop(:nothing_helps) => best_gain == 0
    :stop(:pegs_full) => best_gain == 0 and layout.helps(spool, witness.0, witness.1)
    :stop(:out_of_thread) => best_gain == 0
      and layout.helps(spool, witness.0, witness.1)
      and layout.extended(spool, witness.0, witness.1).pegs_hold()
  })
    and every a in 0..layout.pegs.size {
      every b in 0..layout.pegs.size {
        other = layout.extended(spool, a, b)
        if is_earlier(a, b, from, to) and layout.helps(spool, a, b) {
          match next {
            :stretch(c, d) => not other.fits()
              or layout.error() - other.error() < best_gain
              or (layout.error() - other.error() == best_gain and not is_earlier(a, b, c, d))
            :stop(:nothing_helps) => false
            :stop(:pegs_full) => not other.pegs_hold()
            :stop(:out_of_thread) => not other.fits()
          }
        }
      }
    }
}
