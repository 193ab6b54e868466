// A slow, plain model of what thread does to a picture, written from README.md's words. It shares
// nothing with the package but its types.

import ./pegs { Distance, Peg }
import ./picture { Grid, Picture }
import ./spools { Spool }
import ./stops { Stop }

// The least whole number that's no shorter than the stretch, found by halving.
pub fn length_between(a: Peg, b: Peg) -> Int {
  squared = (i128(a.x) - b.x) * (i128(a.x) - b.x) + (i128(a.y) - b.y) * (i128(a.y) - b.y)
  var low = 0, high = Int(a.x - b.x).abs() + Int(a.y - b.y).abs()
  while low < high {
    middle = (low + high) / 2
    if i128(middle) * middle >= squared { high = middle } else { low = middle + 1 }
  }

  low
}

pub fn covers_cell(grid: Grid, a: Peg, b: Peg, cell: Int) -> Bool {
  (column, row) = (cell % grid.columns, cell / grid.columns)
  if Int(a.x - b.x).abs() >= Int(a.y - b.y).abs() {
    crosses_middle((a.x, a.y), (b.x, b.y), column, row, grid.cell_size)
  } else {
    crosses_middle((a.y, a.x), (b.y, b.x), row, column, grid.cell_size)
  }
}

// Whether the stretch crosses the middle of a column within the given row.
fn crosses_middle(a: (Int, Int), b: (Int, Int), column: Int, row: Int, size: i128) -> Bool {
  (left, right) = if a.0 < b.0 { (a, b) } else { (b, a) }
  twice_middle = (2 * column + 1) * size
  if not (2 * left.0 <= twice_middle < 2 * right.0) { return false }

  // The height of the crossing is `height / scale`.
  scale = 2 * i128(right.0 - left.0)
  height = (2 * right.0 - twice_middle) * left.1 + (twice_middle - 2 * left.0) * right.1
  row * size * scale <= height < (row + 1) * size * scale
}

// Counts up from `darkness` while `cover + 1/2` is no more than `darkness * length / side`. Both
// are squared, so the length is never rounded.
pub fn cover_between(a: Peg, b: Peg, darkness: u8) -> Int {
  (across, down) = (i128(a.x) - b.x, i128(a.y) - b.y)
  side = max(across.abs(), down.abs())
  if side == 0 { return 0 }
  limit = 4 * Int(darkness).pow(2) * (across * across + down * down)
  var cover = Int(darkness)
  while (2 * cover + 1).pow(2) * side * side <= limit { cover += 1 }
  cover
}

// What a layer turns a cell's shade to.
pub fn mixed(so_far: Int, shade: Int, cover: Int) -> Int {
  exact = F64(so_far * (255 - cover) + shade * cover) / 255.0
  exact.round().to_int() else panic("a shade is finite")
}

// One spool's thread on the board.
pub data LaidThread { route: List<Int>, darkness: u8, shade: u8 = 0 }

pub fn preview(grid: Grid, pegs: [Peg], threads: [LaidThread], board_shade: u8 = 255) -> List<u8> {
  List.filled_by(grid.columns * grid.rows, cell => {
    var shade = Int(board_shade), cover = 0
    for number, thread in threads {
      for i in 1..thread.route.size {
        (a, b) = (pegs[thread.route[i - 1]], pegs[thread.route[i]])
        if covers_cell(grid, a, b, cell) { cover += cover_between(a, b, thread.darkness) }
      }

      is_top_of_layer = threads.get(number + 1)?.shade != thread.shade
      if is_top_of_layer {
        (shade, cover) = (mixed(shade, thread.shade, min(cover, 255)), 0)
      }
    }

    u8(shade)
  })
}

pub fn score(picture: Picture, shades: [u8]) -> Int {
  var total = 0
  for cell, shade in shades {
    total += (Int(shade) - Int(picture.shades[cell])).pow(2) * Int(picture.importance[cell])
  }

  total
}

pub fn length_of(pegs: [Peg], route: [Int], tail: Int) -> Int {
  if route.is_empty() { return 0 }
  var length = 2 * tail + route.sum(peg => Int(pegs[peg].turn_length))
  for i in 1..route.size { length += length_between(pegs[route[i - 1]], pegs[route[i]]) }
  length
}

// All that a user provides. Its methods judge a list of routes, which has one for each spool.
pub data Job { picture: Picture, pegs: List<Peg>, spools: List<Spool>, board_shade: u8 = 255 }

pub fn Job.with_tails(self, tails: [Distance]) -> Job {
  Job { ..self, spools: List.filled_by(@spools.size, i => Spool { ..@spools[i], tail: tails[i] }) }
}

pub fn Job.preview(self, routes: [List<Int>]) -> List<u8> {
  threads = List.filled_by(routes.size, i => {
    LaidThread { route: routes[i], darkness: @spools[i].darkness, shade: @spools[i].shade }
  })

  preview(@picture.grid, @pegs, threads, @board_shade)
}

pub fn Job.score(self, routes: [List<Int>]) -> Int { score(@picture, @preview(routes)) }

pub fn Job.pegs_hold(self, routes: [List<Int>]) -> Bool {
  var turns = List.filled(@pegs.size, 0)
  for peg in routes.flatten() { turns[peg] += 1 }
  for number, peg in @pegs {
    if turns[number] > peg.capacity { return false }
  }

  true
}

pub fn Job.spools_last(self, routes: [List<Int>]) -> Bool {
  for i, route in routes {
    if length_of(@pegs, route, @spools[i].tail) > @spools[i].length { return false }
  }

  true
}

// Every way to lower the score by adding one stretch to a spool's thread, whether or not it fits.
fn Job.helpful_extensions(self, routes: [List<Int>], spool: Int) -> List<List<List<Int>>> {
  numbers = List.filled_by(@pegs.size, peg => peg)
  starts: List<List<Int>> = if routes[spool].is_empty() {
    numbers.map(peg => [peg])
  } else {
    [routes[spool]]
  }

  var extensions = List<List<List<Int>>>()
  for start in starts {
    for peg in numbers {
      var extended = copy routes
      extended[spool] = start + [peg]
      extensions.push(extended)
    }
  }

  score_now = @score(routes)
  extensions.filter(extended => @score(extended) < score_now)
}

// Why a spool can't go on, or none if it can.
pub fn Job.stop(self, routes: [List<Int>], spool: Int) -> Stop? {
  helpful = @helpful_extensions(routes, spool)
  if helpful.is_empty() { return :nothing_helps }
  held = helpful.filter(extended => @pegs_hold(extended))
  if held.is_empty() { return :pegs_full }
  if held.any(extended => @spools_last(extended)) { none } else { :out_of_thread }
}

// Adds the best stretch that fits, for one spool after another, until no spool can go on.
pub fn Job.greedy_routes(self) -> List<List<Int>> {
  var routes = List.filled(@spools.size, List<Int>())
  loop {
    before = copy routes
    for spool in 0..@spools.size {
      loop {
        fitting =
          @helpful_extensions(routes, spool).filter(each => @pegs_hold(each) and @spools_last(each))
        routes = fitting.min_by(extended => @score(extended)) else break
      }
    }

    if routes == before { return routes }
  }
}

// Whether moving one visit to another peg, or dropping it, fits and lowers the score.
pub fn Job.can_reroute(self, routes: [List<Int>]) -> Bool {
  score_now = @score(routes)
  for spool, route in routes {
    for visit in 0..route.size {
      for peg in 0..@pegs.size {
        var changed = copy routes
        changed[spool][visit] = peg
        changed[spool].dedup()
        if changed[spool].size == 1 { changed[spool].clear() }
        if @pegs_hold(changed) and @spools_last(changed) and @score(changed) < score_now {
          return true
        }
      }
    }
  }

  false
}

data Stretch { from: Int, to: Int }

// Every stretch that would lower the score in a spool's thread and layer, wherever the spool ends.
fn Job.helpful_stretches(self, routes: [List<Int>], spool: Int) -> List<Stretch> {
  var twinned = copy self, laid = copy routes
  twinned.spools.insert(spool, @spools[spool])
  laid.insert(spool, [])

  score_now = @score(routes)
  var helpful = List<Stretch>()
  for from in 0..@pegs.size {
    for to in 0..@pegs.size {
      laid[spool] = [from, to]
      if twinned.score(laid) < score_now { helpful.push(Stretch { from, to }) }
    }
  }

  helpful
}

// Whether the sheet's reason for a spool's stopping is true, to a reader who has only its words. A
// stretch may be between any two pegs, unless the words say otherwise.
pub fn Job.bears_out(self, routes: [List<Int>], spool: Int, reason: Str) -> Bool {
  route = routes[spool]
  tail = @spools[spool].tail
  visits = routes.flatten()
  is_full = List.filled_by(@pegs.size, peg => visits.count(it => it == peg) >= @pegs[peg].capacity)
  left = @spools[spool].length - length_of(@pegs, route, tail)
  anywhere = @helpful_stretches(routes, spool)
  from_here = anywhere.filter(it => route.last() == it.from)

  match reason {
    "no further stretch would improve the picture." => anywhere.is_empty()
    "no further stretch from this peg would improve the picture." =>
      not route.is_empty() and from_here.is_empty()
    "every stretch that would help needs a peg that's full." =>
      not anywhere.is_empty() and anywhere.all(it => is_full[it.from] or is_full[it.to])
    "every helpful stretch from this peg goes to a peg that's full." =>
      not from_here.is_empty() and from_here.all(it => is_full[it.to])
    "the spool is too short for any helpful stretch whose pegs have room." => {
      roomy = anywhere.filter(it => not is_full[it.from] and not is_full[it.to])
      not roomy.is_empty() and roomy.all(it => length_of(@pegs, [it.from, it.to], tail) > left)
    }
    "the spool is too short for any helpful stretch from this peg to one that has room." => {
      roomy = from_here.filter(it => not is_full[it.to])
      not roomy.is_empty()
        and roomy.all(it => length_of(@pegs, route + [it.to], tail) > @spools[spool].length)
    }
    else => panic("the model can't read this reason: {reason}")
  }
}
