// The terms in which claims judge a choice of routes. They go by the picture, the board's shade,
// the pegs and the spools alone, and not by any total that the search keeps. None of this is
// compiled.

import ./canvas { cell_error, route_cover }
import ./layers { Palette }
import ./pegs { Peg, length_with_tails }
import ./picture { Picture }
import ./routes { visits_to, with_visit_moved }
import ./spools { Spool }
import ./stops { Stop }

pub spec data Strand { spool: Spool, layer: Int, route: List<Int> }

pub spec data Layout { picture: Picture, palette: Palette, pegs: List<Peg>, strands: List<Strand> }

pub spec fn Layout.route(self, spool: Int) -> [Int] {
  if 0 <= spool < @strands.size { @strands[spool].route } else { [] }
}

// The same layout, with one spool wound another way.
pub spec fn Layout.rewound(self, spool: Int, route: [Int]) -> Layout {
  if not (0 <= spool < @strands.size) { return self }
  Layout { ..self, strands: @strands.with_item_at(spool, Strand { ..@strands[spool], route }) }
}

pub spec fn Layout.cover_on(self, layer: Int, cell: Int) -> Int {
  @strands.sum(strand => if strand.layer == layer {
    route_cover(@picture.grid, @pegs, strand.route, strand.spool.darkness, cell)
  } else {
    0
  })
}

// Each layer's cover on a cell.
pub spec fn Layout.covers_on(self, cell: Int) -> [Int] {
  opaque

  claim result.size == @palette.layers.size
  claim every layer, cover in result { cover == @cover_on(layer, cell) }

  range_list(0, @palette.layers.size).map(layer => @cover_on(layer, cell))
}

pub spec fn Layout.shade_on(self, cell: Int) -> Int { @palette.shade_under(@covers_on(cell)) }

pub spec fn Layout.turns_on(self, peg: Int) -> Int {
  @strands.sum(strand => visits_to(strand.route, peg))
}

pub spec fn Layout.error(self) -> Int {
  opaque

  range_list(0, @picture.shades.size).sum(cell => {
    cell_error(@shade_on(cell), @picture.shades[cell], @picture.importance[cell])
  })
}

pub spec fn Layout.pegs_hold(self) -> Bool {
  opaque

  every number, peg in @pegs { @turns_on(number) <= peg.capacity }
}

pub spec fn Layout.spools_last(self) -> Bool {
  opaque

  every strand in @strands {
    length_with_tails(@pegs, strand.route, strand.spool.tail) <= strand.spool.length
  }
}

pub spec fn Layout.fits(self) -> Bool { @pegs_hold() and @spools_last() }

// Whether a spool's next stretch could go between two pegs. If it hasn't started, it may start at
// any.
pub spec fn Layout.is_next(self, spool: Int, from: Int, to: Int) -> Bool {
  route = @route(spool)
  0 <= from < @pegs.size
    and 0 <= to < @pegs.size
    and from != to
    and (route.size == 0 or route[route.size - 1] == from)
}

pub spec fn Layout.extended(self, spool: Int, from: Int, to: Int) -> Layout {
  opaque

  route = @route(spool)
  @rewound(spool, if route.size == 0 { [from, to] } else { route + [to] })
}

pub spec fn Layout.helps(self, spool: Int, from: Int, to: Int) -> Bool {
  @is_next(spool, from, to) and @extended(spool, from, to).error() < @error()
}

// Whether a stretch helps and fits, and no other that fits helps more. Of two that help as much,
// the one with the lower peg numbers is the best.
pub spec fn Layout.is_best_stretch(self, spool: Int, from: Int, to: Int) -> Bool {
  chosen = @extended(spool, from, to)
  @helps(spool, from, to) and chosen.fits() and every a in 0..@pegs.size {
    every b in 0..@pegs.size {
      other = @extended(spool, a, b)
      if @is_next(spool, a, b) and other.fits() {
        chosen.error() < other.error()
          or (chosen.error() == other.error() and (from < a or (from == a and to <= b)))
      }
    }
  }
}

// Whether a spool can't go on, and this is why.
pub spec fn Layout.stops_for(self, spool: Int, stop: Stop) -> Bool {
  opaque

  pegs = @pegs.size
  some_help = any from in 0..pegs {
    any to in 0..pegs { @helps(spool, from, to) }
  }

  some_have_room = any from in 0..pegs {
    any to in 0..pegs {
      @helps(spool, from, to) and @extended(spool, from, to).pegs_hold()
    }
  }

  some_fit = any from in 0..pegs {
    any to in 0..pegs {
      @helps(spool, from, to) and @extended(spool, from, to).fits()
    }
  }

  match stop {
    :nothing_helps => not some_help
    :pegs_full => some_help and not some_have_room
    :out_of_thread => some_have_room and not some_fit
  }
}

// Whether a spool may be wound this way next: its thread only grows by the best stretch.
pub spec fn Layout.only_grows_by_best(self, spool: Int, route: [Int]) -> Bool {
  opaque

  if route.size <= @route(spool).size { return true }
  if route.size < 2 { return false }
  (from, to) = (route[route.size - 2], route[route.size - 1])
  identical(@rewound(spool, route), @extended(spool, from, to))
    and @is_best_stretch(spool, from, to)
}

pub spec fn Layout.moved(self, spool: Int, visit: Int, peg: Int) -> Layout {
  opaque

  @rewound(spool, with_visit_moved(@route(spool), visit, peg))
}

// Whether no move of this visit both fits and helps.
pub spec fn Layout.has_settled_visit(self, spool: Int, visit: Int) -> Bool {
  opaque

  every peg in 0..@pegs.size {
    moved = @moved(spool, visit, peg)
    not (moved.fits() and moved.error() < @error())
  }
}

pub spec fn Layout.is_settled(self) -> Bool {
  every spool in 0..@strands.size {
    every visit in 0..@route(spool).size { @has_settled_visit(spool, visit) }
  }
}
