// A route is the list of pegs that one thread visits, so each stretch starts where the last one
// ended. These are the terms that claims use for routes.

// Adds up an amount for each stretch, given the pegs at its two ends.
pub spec fn stretch_sum(route: [Int], amount: fn(Int, Int) -> Int) -> Int {
  if route.size < 2 { return 0 }
  stretch_sum(route[..route.size - 1], amount)
    + amount(route[route.size - 2], route[route.size - 1])
}

// Joining two routes makes one more stretch, between them.
proof fn stretch_sum_join(a: [Int], b: [Int], amount: fn(Int, Int) -> Int) {
  claim stretch_sum(a + b, amount)
    == stretch_sum(a, amount)
      + stretch_sum(b, amount)
      + if a.size > 0 and b.size > 0 { amount(a[a.size - 1], b[0]) } else { 0 }
}

// Whether each visit is to one of the pegs, and not to the one that the thread is already at.
pub spec fn is_route(peg_count: Int, route: [Int]) -> Bool {
  (every peg in route { 0 <= peg < peg_count })
    and every i in 1..route.size { route[i - 1] != route[i] }
}

pub spec fn visits_to(route: [Int], peg: Int) -> Int { route.count(visit => visit == peg) }

// Moving a visit onto the peg before or after it drops it, and a thread with no stretch is unused.
pub spec fn with_visit_moved(route: [Int], visit: Int, peg: Int) -> [Int] {
  if not (0 <= visit < route.size) { return route }
  before = if visit > 0 and route[visit - 1] == peg { route[..visit - 1] } else { route[..visit] }
  after = if visit + 1 < route.size and route[visit + 1] == peg {
    route[visit + 2..]
  } else {
    route[visit + 1..]
  }

  if before.size + after.size == 0 { [] } else { before + [peg] + after }
}

// The positions `start..end` of a visit and its neighbors. Moving the visit changes only the
// stretches among them.
pub data Neighborhood { start: Size, end: Size }

pub fn Neighborhood.new(route: [Int], visit: Size) -> Neighborhood {
  require visit < route.size
  claim every i: Int {
    (result.start <= i < result.end) == (0 <= i < route.size and (i - visit).abs() <= 1)
  }

  Neighborhood { start: max(visit - 1, 0), end: min(visit + 2, route.size) }
}

// Replaces the visits `start..end` of a route with `section`.
pub data Splice { start: Size, end: Size, section: List<Int> } where start <= end

// The splice that moves one visit of a route to another peg.
pub fn Splice.moving(route: [Int], visit: Size, peg: Int) -> Splice {
  require visit < route.size
  spec near = Neighborhood(route, visit)
  claim result.start == near.start and result.end == near.end
  claim result.section.size <= result.end - result.start
  claim if route.size > 1 {
    result.keeps_ends(route) and result.spliced(route) == with_visit_moved(route, visit, peg)
  }

  claim every count: Int {
    if is_route(count, route) and 0 <= peg < count { is_route(count, result.section) }
  }

  Neighborhood { start, end } = Neighborhood(route, visit)
  var section = List<Int>()
  if start < visit and route[start] != peg { section.push(route[start]) }
  section.push(peg)
  if visit + 1 < end and route[visit + 1] != peg { section.push(route[visit + 1]) }
  if end - start == route.size and section.size == 1 { section.clear() }
  Splice { start, end, section }
}

// Whether the section is a route that starts and ends on the same pegs as the visits that it
// replaces, so that the stretches around it stay put. At an end of the route there are none.
pub fn Splice.joins(self, peg_count: Int, route: [Int]) -> Bool {
  claim result == (@end <= route.size and is_route(peg_count, @section) and @keeps_ends(route))

  if @end > route.size { return false }
  if not @section.all(peg => 0 <= peg < peg_count) { return false }
  for i in 1..@section.size {
    if @section[i - 1] == @section[i] { return false }
  }

  if @start == 0 and @end == route.size { return @section.size != 1 }
  removed = route[@start..@end]
  not removed.is_empty()
    and (@start == 0 or @section.first() == removed.first())
    and (@end == route.size or @section.last() == removed.last())
}

pub spec fn Splice.keeps_ends(self, route: [Int]) -> Bool {
  if @start == 0 and @end == route.size { return @section.size != 1 }
  @start < @end <= route.size
    and @section.size > 0
    and (@start == 0 or @section[0] == route[@start])
    and (@end == route.size or @section[@section.size - 1] == route[@end - 1])
}

pub spec fn Splice.spliced(self, route: [Int]) -> [Int] {
  if @end > route.size { route } else { route[..@start] + @section + route[@end..] }
}

// A splice changes a route's total by the difference between the two sections' totals.
pub proof fn stretch_sum_splice(route: [Int], splice: Splice, amount: fn(Int, Int) -> Int) {
  require splice.end <= route.size, splice.keeps_ends(route)
  claim stretch_sum(splice.spliced(route), amount)
    == stretch_sum(route, amount)
      - stretch_sum(route[splice.start..splice.end], amount)
      + stretch_sum(splice.section, amount)

  before = route[..splice.start]
  removed = route[splice.start..splice.end]
  after = route[splice.end..]

  // The route and the spliced route are each three pieces, joined.
  prove route == before + removed + after
  stretch_sum_join(before, removed, amount)
  stretch_sum_join(before + removed, after, amount)
  stretch_sum_join(before, splice.section, amount)

  // The stretches that join each section to the pieces around it are the same, so they cancel.
  stretch_sum_join(before + splice.section, after, amount)
}
