// A route is the list of pegs that one thread visits, so each stretch starts where the last one
// ended. These are the terms that claims use for routes.

// Adds up an amount for each stretch, given the pegs at its two ends.
pub spec fn stretch_sum(route: [Int], amount: fn(Int, Int) -> Int) -> Int {
  if route.size < 2 { return 0 }
  stretch_sum(route[..route.size - 1], amount)
    + amount(route[route.size - 2], route[route.size - 1])
}
