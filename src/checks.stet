// Chooses the check numbers, by trying the strategies of search.stet in the order that suits the
// site.
//
// A manager who runs a layout again expects the same numbers, even from a later version. They
// depend on that order, and on each constant and tie-break in the search, the scoring, the shares
// and the trading. test/unchanged.sh is there to notice a change.
import ./board { Board, Nearby }
import ./crowds { is_crowded }
import ./racks { Place }
import ./search { Strategy, completes }
import ./shares { Shares }
import ./spoken { Length }

// The same rules and places always get the same numbers, and another seed gives other ones.
pub data Rules { length: Length = 2, nearby: Nearby = Nearby {}, seed: Int = 1 }

// A site counts as shelving if any beam has more slots than this.
const max_pallet_slots = 3

// Returns the board of installed labels, with a number added for each other place.
pub fn fill(installed: Board, places: [Place], rules: Rules) -> Board {
  claim if succeeds { completes(result, installed, places, rules) }
  claim if fails stuck { is_crowded(stuck.place, installed, places, rules) }

  // Trying other strategies first never loses a numbering that displacing would find.
  claim if Strategy.displacing.fill(installed, places, rules) returns _ { succeeds }

  is_shelving = places.any(place => place.slot >= max_pallet_slots)
  if not is_shelving { return Strategy.displacing.fill(installed, places, rules) }
  Strategy.greedy.fill(installed, places, rules) catch _ {
    (first, second) = strategies_for_crowded_shelving(installed, places, rules)
    first.fill(installed, places, rules) catch _ { second.fill(installed, places, rules) }
  }
}

// A stray is an installed number that isn't from its place's share. As a rule of thumb, shares can
// put up with one for each twenty places.
const places_per_stray = 20

// In shelving, displacing is slow and often fails, so shares go first. But among many strays, a
// share has too few numbers left to keep touching slots apart.
fn strategies_for_crowded_shelving(
  installed: Board,
  places: [Place],
  rules: Rules,
) -> (Strategy, Strategy) {
  shares = Shares.new(places, rules.nearby, spoken.pool(rules.length), rules.seed)
  if shares.strays(installed) <= places.size / places_per_stray {
    (:by_shares(shares), :displacing)
  } else {
    (:displacing, :by_shares(shares))
  }
}
