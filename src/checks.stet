// Chooses the check numbers. The board guarantees that nearby ones never clash, and this picks,
// from the numbers that are left, one that's as easy as it can be to tell from its neighbors.
import random
import ./board { Board, Nearby, Neighbor }
import ./racks { Place }
import ./spoken { Check, Length, clash }

// The same rules and places always get the same numbers, and another seed gives other ones.
pub data Rules { length: Length = 2, nearby: Nearby = Nearby {}, seed: Int = 1 }

// Every number clashes with one that a neighbor of this place already has.
pub data NoNumberLeft { place: Place }

// Gives a number to each place that doesn't have one yet.
pub fn fill(edit board: Board, places: [Place], rules: Rules) {
  claim if succeeds {
    every place in places { board.checks.has(place) }
  }

  claim every place, check in old board.checks { board.checks.get(place) == check }
  claim board.nearby == old board.nearby

  pool = spoken.pool(rules.length)
  var rng = random.new(rules.seed)
  for at, place in places {
    invariant every done in places[..at] { board.checks.has(done) }
    invariant every kept, check in old board.checks { board.checks.get(kept) == check }
    invariant board.nearby == old board.nearby

    // Each place starts at a random number, so that a picker can't work one out from the last.
    start = rng.below(pool.size)
    if board.checks.has(place) { continue }
    check = choose(place, board.neighbors(place), pool, start) else fail NoNumberLeft { place }
    board.put(place, check)
  }
}

fn choose(place: Place, neighbors: [Neighbor], pool: [Check], start: Int) -> Check? {
  require 0 <= start < pool.size
  claim if result is some(check) {
    every each in neighbors { not clash(check, each.check) }
  }

  var best: Check? = none, least = Int.max_value()
  for step in 0..pool.size {
    invariant if best is some(check) {
      every each in neighbors { not clash(check, each.check) }
    }

    candidate = pool[(start + step) % pool.size]
    if neighbors.any(each => candidate.clashes_with(each.check)) { continue }
    resemblances = neighbors.count(each => resembles(place, candidate, each))
    if resemblances == 0 { return candidate }
    if resemblances < least {
      best = candidate
      least = resemblances
    }
  }

  best
}

// A resemblance is allowed, but only if every number that's left has one.
fn resembles(place: Place, check: Check, neighbor: Neighbor) -> Bool {
  check.sounds_like(neighbor.check)
    or (check.shares_a_digit_with(neighbor.check) and is_one_step(place, neighbor.place))
}

// Right above, below, beside or across, which is where a picker most often is by mistake.
fn is_one_step(a: Place, b: Place) -> Bool {
  across = if a.side == b.side { 0 } else { 1 }
  a.aisle == b.aisle and (a.depth - b.depth).abs() + (a.level - b.level).abs() + across == 1
}
