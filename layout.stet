// The terms in which claims judge a choice of routes. They go by the picture, the pegs and the
// spools alone, and not by any total that the search keeps. None of this is compiled.

import ./board { Spool }
import ./canvas { cell_error, route_ink, shade_under }
import ./pegs { Peg, thread_needed }
import ./picture { Picture }
import ./routes { visits_to }

pub spec data Strand { spool: Spool, route: List<Int> }

pub spec data Layout { picture: Picture, pegs: List<Peg>, strands: List<Strand> }

pub spec fn Layout.route(self, spool: Int) -> [Int] {
  if 0 <= spool < @strands.size { @strands[spool].route } else { [] }
}

// The same layout, with one spool wound another way.
pub spec fn Layout.rewound(self, spool: Int, route: [Int]) -> Layout {
  if not (0 <= spool < @strands.size) { return self }
  Layout { ..self, strands: @strands.with_item_at(spool, Strand { ..@strands[spool], route }) }
}

pub spec fn Layout.ink_on(self, cell: Int) -> Int {
  @strands.sum(strand => route_ink(@picture.grid, @pegs, strand.route, strand.spool.darkness, cell))
}

pub spec fn Layout.turns_on(self, peg: Int) -> Int {
  @strands.sum(strand => visits_to(strand.route, peg))
}

pub spec fn Layout.error(self) -> Int {
  opaque

  range_list(0, @picture.shades.size).sum(cell => {
    cell_error(shade_under(@ink_on(cell)), @picture.shades[cell], @picture.importance[cell])
  })
}

pub spec fn Layout.pegs_hold(self) -> Bool {
  opaque

  every number, peg in @pegs { @turns_on(number) <= peg.capacity }
}

pub spec fn Layout.spools_last(self) -> Bool {
  opaque

  every strand in @strands { thread_needed(@pegs, strand.route) <= strand.spool.length }
}

pub spec fn Layout.fits(self) -> Bool { @pegs_hold() and @spools_last() }
