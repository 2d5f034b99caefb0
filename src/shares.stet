// Divides the check numbers among the beams, in a tiling that repeats, so that nearby beams never
// compete for one unless they face each other. Numbers that are picked freely leave gaps, which
// crowded shelving can't afford.
import random
import ./board { Board, Nearby, are_nearby }
import ./racks { Place }
import ./spoken { Check }

pub type Shares {
  tiling: Tiling,
  owners: [Int; spoken.families],  // Which share each family of numbers is in.
}

// The families are dealt out evenly, and those that have only teens go last, so that each share
// also has its part of the numbers that sound like no other.
pub fn Shares.new(places: [Place], nearby: Nearby, pool: [Check], seed: Int) -> Shares {
  tiling = Tiling.new(places, nearby)
  var deck = copy pool, rng = random.new(seed), owners = [0; spoken.families]
  rng.shuffle(edit deck)
  deck.sort_by(check => check.is_teen())
  for turn, family in Set.of(deck.map(check => check.family())).keys() {
    owners[family] = turn % tiling.shares
  }

  Shares { tiling, owners }
}

// Returns the numbers that are set aside for this place's beam and the one across from it.
pub fn Shares.numbers_for(self, place: Place, pool: [Check]) -> List<Check> {
  claim every check in result { pool.has(check) }

  share = @tiling.share_of(place)
  pool.filter(check => @owners[check.family()] == share)
}

// Counts the board's numbers that aren't from their places' shares.
pub fn Shares.strays(self, board: Board) -> Int {
  board.checks.count((place, check) => @owners[check.family()] != @tiling.share_of(place))
}

// Each level and each aisle moves on by one share, and each bay by `stride`.
type Tiling { shares: Count, stride: Count }
type Count = Int where it >= 1

fn Tiling.new(places: [Place], nearby: Nearby) -> Tiling {
  // Nearby places have the same share only if they're on one beam, or on two that face each other.
  claim every a in places {
    every b in places {
      if are_nearby(a, b, nearby) and result.share_of(a) == result.share_of(b) {
        (a.aisle, a.depth, a.level) == (b.aisle, b.depth, b.level)
      }
    }
  }

  var depths = 1, levels = 1
  for at, place in places {
    invariant every done in places[..at] { done.depth < depths and done.level < levels }

    depths = max(depths, place.depth + 1)
    levels = max(levels, place.level + 1)
  }

  // There are enough for the beams within `nearby`, for a whole bay, and for two aisles.
  (stride, bays) = (min(nearby.levels + 1, levels), min(nearby.bays + 1, depths))
  tiling = Tiling { shares: max(stride * bays, max(levels, 2)), stride }
  prove every a in places {
    every b in places {
      if are_nearby(a, b, nearby) and tiling.share_of(a) == tiling.share_of(b) {
        (a.aisle, a.depth, a.level) == (b.aisle, b.depth, b.level)
      }
    }
  } by {
    nearby_beams_differ(tiling, bays, a, b)
  }

  tiling
}

fn Tiling.share_of(self, place: Place) -> i128 { @position(place) % @shares }

fn Tiling.position(self, place: Place) -> i128 {
  i128(@stride) * place.depth + place.aisle + place.level
}

// These beams are less than one turn of the tiling apart.
proof fn nearby_beams_differ(tiling: Tiling, bays: Int, a: Place, b: Place) {
  require tiling.shares >= max(tiling.stride * bays, 2)
  claim match ((a.aisle - b.aisle).abs(), (a.depth - b.depth).abs(), (a.level - b.level).abs()) {
    (0, 0, 0) => true
    (0, 0, up) if up < tiling.shares => tiling.share_of(a) != tiling.share_of(b)
    (0, along, up) if along < bays and up < tiling.stride =>
      tiling.share_of(a) != tiling.share_of(b)
    (1, 0, 0) => tiling.share_of(a) != tiling.share_of(b)
    else => true
  }
}
