// Picks one place's number, given its neighbors'.
import ./board { Board, Neighbor }
import ./racks { Place }
import ./spoken { Check, clash }

// How a site weighs the ways in which a number can resemble a neighbor's.
pub type Scoring =
  | all_alike       // Each neighbor that it resembles counts the same.
  | touching_first  // A digit that's shared with a touching slot outweighs all the rest.

pub fn Scoring.for_site(places: [Place]) -> Scoring {
  if places.any(place => place.slot > 0) { :touching_first } else { :all_alike }
}

// Returns a number that clashes with no neighbor, and resembles as few as it can.
pub fn Scoring.choose(
  self,
  place: Place,
  neighbors: [Neighbor],
  pool: [Check],
  start: Int,
) -> Check? {
  require 0 <= start < pool.size
  claim if result is some(check) {
    pool.has(check) and every each in neighbors { not clash(check, each.check) }
  }

  claim if result is none {
    every check in pool {
      any each in neighbors { clash(check, each.check) }
    }
  }

  touching = match self {
    :touching_first => neighbors.filter(each => touches(place, each.place))
    :all_alike => []
  }

  one_step = neighbors.filter(each => is_one_step(place, each.place))
  cheapest(pool, start, neighbors, (check, to_beat) => {
    penalty = neighbors.size * touching.count(each => check.shares_a_digit_with(each.check))

    // This is quick to count, and rules out most numbers before every neighbor has to be tried.
    at_least = penalty + one_step.count(each => check.shares_a_digit_with(each.check))
    if at_least >= to_beat { return at_least }
    penalty + neighbors.count(each => resembles(place, check, each))
  })
}

// Returns the number that clashes with the fewest neighbors, and with no installed one. A neighbor
// counts once more for each of its `times_displaced`.
pub fn least_taken(
  neighbors: [Neighbor],
  installed: Board,
  pool: [Check],
  start: Int,
  times_displaced: Map<Place, Int>,
) -> Check? {
  require 0 <= start < pool.size
  claim if result is some(check) {
    pool.has(check) and every each in neighbors {
      not (installed.checks.has(each.place) and clash(check, each.check))
    }
  }

  var costs = [0; spoken.families]
  for each in neighbors {
    costs[each.check.family()] += 1 + (times_displaced.get(each.place) else 0)
  }

  fixed = neighbors.filter(each => installed.checks.has(each.place))
  cheapest(pool, start, fixed, (check, _) => costs[check.family()])
}

// Goes round the pool from `start`, and returns the first of the cheapest numbers that clash with
// none of `avoided`. `cost_of` never returns less than 0. It's also given the lowest cost so far,
// so that it can stop counting once it gets there.
fn cheapest(
  pool: [Check],
  start: Int,
  avoided: [Neighbor],
  cost_of: fn(Check, Int) -> Int,
) -> Check? {
  require 0 <= start < pool.size
  claim if result is some(check) {
    pool.has(check) and every each in avoided { not clash(check, each.check) }
  }

  claim if result is none {
    every check in pool {
      any each in avoided { clash(check, each.check) }
    }
  }

  is_used = families_in_use(avoided)
  var best: Check? = none, least = Int.max_value()
  for step in 0..pool.size {
    invariant if best is none {
      every at in 0..pool.size {
        if start <= at < start + step or at + pool.size < start + step {
          any each in avoided { clash(pool[at], each.check) }
        }
      }
    }

    candidate = pool[(start + step) % pool.size]
    if is_used[candidate.family()] { continue }
    cost = cost_of(candidate, least)
    if cost == 0 { return candidate }
    if best is none or cost < least {
      best = candidate
      least = cost
    }
  }

  best
}

// With many slots there are too many neighbors to go through again for each number.
fn families_in_use(neighbors: [Neighbor]) -> [Bool; spoken.families] {
  claim every check: Check {
    result[check.family()] == any each in neighbors { clash(check, each.check) }
  }

  var is_used = [false; spoken.families]
  for each in neighbors { is_used[each.check.family()] = true }
  is_used
}

// Whether the number shares no digit with a touching slot's.
pub fn stands_apart(place: Place, check: Check, neighbors: [Neighbor]) -> Bool {
  not neighbors.any(each => touches(place, each.place) and check.shares_a_digit_with(each.check))
}

// A resemblance is allowed, but only if every number that's left has one.
fn resembles(place: Place, check: Check, neighbor: Neighbor) -> Bool {
  check.sounds_like(neighbor.check)
    or (check.shares_a_digit_with(neighbor.check) and is_one_step(place, neighbor.place))
}

// Right above, below, beside or across, which is where a picker most often is by mistake. Every
// slot of the beam that's across or in the next bay counts, since beams can differ in length.
fn is_one_step(a: Place, b: Place) -> Bool {
  across = if a.side == b.side { 0 } else { 1 }
  touches(a, b)
    or (a.aisle == b.aisle and a.level == b.level and (a.depth - b.depth).abs() + across == 1)
}

// The next slot on the same beam, or the same slot right above or below.
fn touches(a: Place, b: Place) -> Bool {
  (a.aisle, a.depth, a.side) == (b.aisle, b.depth, b.side)
    and (a.level - b.level).abs() + (a.slot - b.slot).abs() == 1
}
