// The board with its threads on it. Every change to a thread goes through `Board.try_splice`, which
// keeps the rules whatever a search proposes.

import ./canvas { Canvas, route_cover, stretch_cover }
import ./layers { Palette, group_into_layers, covers_with, layer_of, layer_shades }
import ./layout { Layout, Strand }
import ./pegs {
  Peg, length_with_tails, length_without_tails, measure_without_tails, span_at, tails_needed,
}
import ./picture { Grid, Picture }
import ./routes { Neighborhood, Splice, is_route, stretch_sum_splice, visits_to }
import ./spools { Spool }
import ./stops { Stop }

part proofs/board

pub data Thread { spool: Spool, layer: Size, route: List<Int>, length: Int }

pub type Board {
  pub readonly picture: Picture,
  pub readonly pegs: List<Peg>,
  pub readonly threads: List<Thread>,
  pub readonly canvas: Canvas,
  pub readonly errors: List<Int>,  // The bare board's error, and then the error after each change.
  turns: List<Int>,
}
  claim @canvas.is_of(@picture)
  claim every thread in @threads {
    is_route(@pegs.size, thread.route) and thread.route.size != 1
  }
  claim every thread in @threads {
    thread.length == length_with_tails(@pegs, thread.route, thread.spool.tail)
      and thread.length <= thread.spool.length
  }
  claim @turns.size == @pegs.size and every number, peg in @pegs {
    @turns[number] == layout_from(@picture, @canvas.palette, @pegs, @threads).turns_on(number)
      and @turns[number] <= peg.capacity
  }
  claim every thread in @threads { thread.layer < @canvas.cover.size }
  claim every layer, cells in @canvas.cover {
    every i, cover in cells {
      cover == layout_from(@picture, @canvas.palette, @pegs, @threads).cover_on(layer, i)
    }
  }
  claim @errors.last() == @canvas.error
    and every i in 1..@errors.size { @errors[i] < @errors[i - 1] }

  // No other method changes a thread, so none gets around what `wind` claims of `try_splice`.
  claim every method except [try_splice] { @threads == old @threads }

pub spec fn Board.layout(self) -> Layout { layout_from(@picture, @canvas.palette, @pegs, @threads) }

// The board's own claims call this, since `Board.layout` assumes that they already hold.
spec fn layout_from(picture: Picture, palette: Palette, pegs: [Peg], threads: [Thread]) -> Layout {
  opaque

  claim result.picture == picture and result.pegs == pegs and result.strands.size == threads.size
  claim result.palette == palette
  claim every i, thread in threads {
    result.strands[i].spool == thread.spool
      and result.strands[i].layer == thread.layer
      and result.strands[i].route == thread.route
  }

  strands =
    threads.map(thread => Strand { spool: thread.spool, layer: thread.layer, route: thread.route })
  Layout { picture, palette, pegs, strands }
}

// What the layout would be after a splice.
pub spec fn Board.layout_after(self, spool: Int, splice: Splice) -> Layout {
  @layout().rewound(spool, splice.spliced(@layout().route(spool)))
}

pub spec fn Board.only_grows_by_best(self, spool: Int, splice: Splice) -> Bool {
  @layout().only_grows_by_best(spool, splice.spliced(@layout().route(spool)))
}

// Whether no spool can go on, and these are their reasons.
pub spec fn Board.stops_for(self, stops: [Stop]) -> Bool {
  stops.size == @threads.size and every spool, stop in stops { @layout().stops_for(spool, stop) }
}

pub fn Board.new(picture: Picture, pegs: [Peg], spools: [Spool], board_shade: u8 = 255) -> Board {
  claim never panics except [canvas.too_many_cells]
  claim result.picture == picture
    and result.pegs == pegs
    and result.errors == [canvas.bare_error(picture, board_shade)]
  claim result.canvas.palette.board == board_shade
    and result.canvas.palette.layers == layer_shades(spools)
  claim result.threads.size == spools.size and every i, thread in result.threads {
    thread.spool == spools[i] and thread.layer == layer_of(spools, i)
  }

  (shades, layers) = group_into_layers(spools)
  bare = Canvas(picture, Palette { board: board_shade, layers: shades })
  Board {
    picture,
    pegs,
    threads: List.filled_by(spools.size, i => {
      Thread { spool: spools[i], layer: layers[i], route: [], length: 0 }
    }),
    errors: [bare.error],
    canvas: bare,
    turns: List.filled(pegs.size, 0),
  }
}

// For each peg, the gain from adding a stretch to it from `from`, if that may be a spool's next.
pub fn Board.gains_of_extending(self, spool: Size, from: Size) -> List<Int> {
  require spool < @threads.size, from < @pegs.size
  claim result.size == @pegs.size
  claim every to, gain in result {
    if @layout().is_next(spool, from, to) {
      gain == @layout().error() - @layout().extended(spool, from, to).error()
    }
  } by {
    error_is_true(self)
    error_after_extending(self, spool, from, to)
  }

  thread = @threads[spool]
  @canvas.gains_from(@pegs, from, thread.layer, thread.spool.darkness)
}

// The splice that adds a stretch to the end of a spool's thread.
pub fn Board.extension(self, spool: Size, from: Int, to: Int) -> Splice {
  require spool < @threads.size
  claim if @layout().is_next(spool, from, to) {
    result.end <= @threads[spool].route.size
      and result.keeps_ends(@threads[spool].route)
      and is_route(@pegs.size, result.section)
      and identical(@layout_after(spool, result), @layout().extended(spool, from, to))
  }

  route = @threads[spool].route
  Splice { start: max(route.size - 1, 0), end: route.size, section: [from, to] }
}

// For each peg, the gain from moving one of a spool's visits there. This needs `edit` only to lift
// the old stretches for a moment.
pub fn Board.gains_of_moving(edit self, spool: Size, visit: Size) -> List<Int> {
  require spool < @threads.size, visit < @threads[spool].route.size
  claim never panics except [canvas.too_much_cover]
  claim identical(self, old self)
  claim result.size == @pegs.size
  spec layout = (old self).layout()
  claim every peg, gain in result {
    gain == layout.error() - layout.moved(spool, visit, peg).error()
  } by {
    error_is_true(old self)
    error_after_moving(old self, spool, visit, peg)
  }

  thread = @threads[spool]
  Neighborhood { start, end } = Neighborhood(thread.route, visit)
  proof canvas_has_cover_of_part(self, spool, start, end)
  @canvas.gains_of_moving(
    @pegs,
    thread.route[start..end],
    visit - start,
    thread.layer,
    thread.spool.darkness,
  )
}

pub type Obstacle = peg_full | too_long

// Says why a splice doesn't fit, if it doesn't. A full peg comes first, as more thread wouldn't
// help.
pub fn Board.obstacle(self, spool: Size, splice: Splice) -> Obstacle? {
  require spool < @threads.size, splice.end <= @threads[spool].route.size
  proved require every peg in splice.section { 0 <= peg < @pegs.size }
  claim never panics
  spec replaced = @threads[spool].route[splice.start..splice.end]
  claim (result is some(:peg_full)) == not @has_room(replaced, splice.section)
  claim (result is none)
    == (@has_room(replaced, splice.section)
      and @has_thread(@threads[spool], replaced, splice.section))
  claim if splice.keeps_ends(@threads[spool].route) {
    (result is some(:peg_full)) == not @layout_after(spool, splice).pegs_hold()
      and (result is none) == @layout_after(spool, splice).fits()
  } by {
    fit_after_splice(self, spool, splice)
  }

  thread = @threads[spool]
  removed = thread.route[splice.start..splice.end]
  overflows = splice.section.any(peg => {
    more_turns = splice.section.count(visit => visit == peg) - removed.count(visit => visit == peg)
    more_turns > @pegs[peg].capacity - @turns[peg]
  })

  if overflows { return :peg_full }
  if thread.extra_length(@pegs, splice) > thread.spool.length - thread.length {
    :too_long
  } else {
    none
  }
}

pub spec fn Board.has_room(self, removed: [Int], added: [Int]) -> Bool {
  every number, peg in @pegs {
    @layout().turns_on(number) - visits_to(removed, number) + visits_to(added, number)
      <= peg.capacity
  }
}

pub spec fn Board.has_thread(self, thread: Thread, removed: [Int], added: [Int]) -> Bool {
  thread.length_after(@pegs, removed, added) <= thread.spool.length
}

spec fn Thread.length_after(self, pegs: [Peg], removed: [Int], added: [Int]) -> Int {
  @length
    - length_without_tails(pegs, removed)
    + length_without_tails(pegs, added)
    - tails_needed(@route.size, @spool.tail)
    + tails_needed(@route.size - removed.size + added.size, @spool.tail)
}

fn Thread.extra_length(self, pegs: [Peg], splice: Splice) -> i128 {
  proved require is_route(pegs.size, @route)
    and every peg in splice.section { 0 <= peg < pegs.size }
  require splice.end <= @route.size
  claim never panics
  claim @length + result == @length_after(pegs, @route[splice.start..splice.end], splice.section)
  claim result.abs() <= 1 << 100

  removed = @route[splice.start..splice.end]

  // A thread gets its two tails when it starts, and gives them back if rerouting empties it.
  was_used = not @route.is_empty()
  is_used = removed.size < @route.size or not splice.section.is_empty()
  more_tails = 2 * (Int(is_used) - Int(was_used))
  measure_without_tails(pegs, splice.section)
    - measure_without_tails(pegs, removed)
    + more_tails * @spool.tail
}

// Makes the splice if it fits and lowers the error, and says whether it did.
pub fn Board.try_splice(edit self, spool: Size, splice: Splice) -> Bool {
  require spool < @threads.size, splice.joins(@pegs.size, @threads[spool].route)
  claim never panics except [canvas.too_much_cover]
  claim @is_like(old self)
  claim if result { @errors == old @errors + [@canvas.error] } else { identical(self, old self) }
  spec after = (old self).layout_after(spool, splice)
  claim result == (after.fits() and after.error() < (old self).layout().error())
  claim if result { identical(@layout(), after) }

  proof error_is_true(self)
  proof canvas_has_cover_of_part(self, spool, splice.start, splice.end)
  proof error_after_splice(self, spool, splice)
  if @obstacle(spool, splice) is not none { return false }

  thread = @threads[spool]
  removed = thread.route[splice.start..splice.end]
  if not @canvas.swap_if_better(
    @pegs, removed, splice.section, thread.layer, thread.spool.darkness,
  ) {
    return false
  }

  move_turns(edit @turns, removed, splice.section)
  @threads[spool].apply(@canvas.grid, @pegs, splice)
  @errors.push(@canvas.error)
  true
}

// This edits the route in place, since a copy for each change would make a long thread slow.
fn Thread.apply(edit self, grid: Grid, pegs: [Peg], splice: Splice) {
  proved require splice.end <= @route.size and splice.keeps_ends(@route)
  proved require is_route(pegs.size, @route) and is_route(pegs.size, splice.section)
  proved require @length == length_with_tails(pegs, @route, @spool.tail)
  proved require @length_after(pegs, @route[splice.start..splice.end], splice.section)
    <= @spool.length
  spec before = old self
  spec removed = before.route[splice.start..splice.end]
  claim never panics
  claim @spool == before.spool and @layer == before.layer and is_route(pegs.size, @route)
  claim @route == splice.spliced(before.route)
  claim if before.route.size != 1 { @route.size != 1 }
  claim @length == length_with_tails(pegs, @route, @spool.tail)
  claim @length == before.length_after(pegs, removed, splice.section)
  claim every peg: Int {
    visits_to(@route, peg)
      == visits_to(before.route, peg) - visits_to(removed, peg) + visits_to(splice.section, peg)
  }

  claim every cell: Int {
    route_cover(grid, pegs, @route, @spool.darkness, cell)
      == route_cover(grid, pegs, before.route, @spool.darkness, cell)
        - route_cover(grid, pegs, removed, @spool.darkness, cell)
        + route_cover(grid, pegs, splice.section, @spool.darkness, cell)
  } by {
    cover_after_splice(grid, pegs, before.route, splice, @spool.darkness)
  }

  proof stretch_sum_splice(@route, splice, (from, to) => span_at(pegs, from, to))

  // The new length is a route's, so it isn't negative.
  prove @length + @extra_length(pegs, splice)
    == length_with_tails(pegs, splice.spliced(@route), @spool.tail)
  @length = Int(@length + @extra_length(pegs, splice))
  @route.replace_range(splice.start, splice.end, splice.section)
}

fn move_turns(edit turns: List<Int>, removed: [Int], added: [Int]) {
  proved require (every peg in removed { 0 <= peg < turns.size })
    and every peg in added { 0 <= peg < turns.size }
  proved require every peg, count in turns {
    count >= 0 and count - visits_to(removed, peg) + visits_to(added, peg) <= Int.max_value()
  }

  claim never panics
  claim turns.size == old turns.size
  claim every peg, count in old turns {
    turns[peg] == count - visits_to(removed, peg) + visits_to(added, peg)
  }

  for peg in removed { turns[peg] -= 1 }
  for peg in added { turns[peg] += 1 }
}

// Whether this board has the same picture, pegs, spools and layers as an earlier one, and the same
// first error.
pub spec fn Board.is_like(self, earlier: Board) -> Bool {
  @pegs == earlier.pegs
    and @picture == earlier.picture
    and @canvas.is_like(earlier.canvas)
    and @threads.size == earlier.threads.size
    and (every i, thread in @threads {
      thread.spool == earlier.threads[i].spool and thread.layer == earlier.threads[i].layer
    })
    and @errors.first() == earlier.errors.first()
}
