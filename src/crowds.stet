// What has to be so of a place where the search gives up, and the proof that only a crowd of
// neighbors can rule out every number. None of this runs.
import ./board { Board, Nearby, are_nearby }
import ./checks { Rules }
import ./racks { Place }
import ./spoken { Check, clash }

// Whether these are enough neighbors to rule out every number. Each can rule out two.
pub spec fn is_crowd(crowd: [Place], place: Place, nearby: Nearby, numbers: Int) -> Bool {
  2 * crowd.size >= numbers
    and crowd.all_distinct(other => other)
    and every other in crowd { other != place and are_nearby(place, other, nearby) }
}

// Whether a place that needs a number is crowded by ones which are installed or come before it.
pub spec fn is_crowded(place: Place, installed: Board, places: [Place], rules: Rules) -> Bool {
  any at in 0..places.size {
    places[at] == place and not installed.checks.has(place) and any crowd: List<Place> {
      is_crowd(crowd, place, installed.nearby, spoken.pool_size(rules.length))
        and every other in crowd { installed.checks.has(other) or places[..at].has(other) }
    }
  }
}

// Whether every number in the pool clashes with a neighbor's.
pub spec fn is_hemmed_in(board: Board, place: Place, pool: [Check]) -> Bool {
  every check in pool {
    any other, taken in board.checks {
      other != place and are_nearby(place, other, board.nearby) and clash(check, taken)
    }
  }
}

pub proof fn hemming_takes_a_crowd(board: Board, place: Place, pool: [Check]) {
  require pool.all_distinct(check => check)
  claim if is_hemmed_in(board, place, pool) {
    any crowd: List<Place> {
      is_crowd(crowd, place, board.nearby, pool.size)
        and every other in crowd { board.checks.has(other) }
    }
  }

  if not is_hemmed_in(board, place, pool) { return }
  crowd =
    board.checks.keys().filter(other => other != place and are_nearby(place, other, board.nearby))
  taken = crowd.map(other => board.checks.get(other) else :two(0, 0))
  ruled_out = taken + taken.map(check => check.reversed())
  prove every check in pool {
    any each in taken { clash(check, each) }
  }

  prove every check in pool { ruled_out.has(check) }
  pigeonhole(pool, check => check, ruled_out)
  prove is_crowd(crowd, place, board.nearby, pool.size)
}
