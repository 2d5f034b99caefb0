// Numbers a site's places one by one, in walking order, by one strategy.
import random
import ./board { Board, adds_only, keeps }
import ./checks { Rules }
import ./crowds { hemming_takes_a_crowd, is_crowded, is_hemmed_in }
import ./racks { Place }
import ./scoring { Scoring, least_taken }
import ./shares { Shares }
import ./spoken { Check }
import ./trading

// How each place gets its number.
pub type Strategy =
  | greedy             // It takes the best free number, and the search gives up if there's none.
  | displacing         // If none is free, it takes one from neighbors, which are numbered again.
  | by_shares(Shares)  // It takes a free number from its share, or else does as `displacing` does.

fn Strategy.shares(self) -> read Shares? {
  if self is :by_shares(shares) { shares } else { none }
}

// The search gave up at this place. It isn't exhaustive, so there may still be a way.
pub data NoNumberLeft { place: Place }

// Whether the board has the installed labels as they were, and a number from the pool for each
// other place.
pub spec fn completes(board: Board, installed: Board, places: [Place], rules: Rules) -> Bool {
  board.nearby == installed.nearby
    and keeps(board, installed)
    and adds_only(board, installed, spoken.pool(rules.length))
    and every place in places { board.checks.has(place) }
}

// What stays the same throughout a search.
type Search { installed: read Board, pool: [Check], scoring: Scoring }

// Returns the board of installed labels, with a number added for each other place.
pub fn Strategy.fill(self, installed: Board, places: [Place], rules: Rules) -> Board {
  claim if succeeds { completes(result, installed, places, rules) }
  claim if fails stuck { is_crowded(stuck.place, installed, places, rules) }

  pool = spoken.pool(rules.length)
  search = Search { installed, pool, scoring: Scoring.for_site(places) }
  var board = copy installed, rng = random.new(rules.seed)
  for at, place in places {
    // The board has the installed labels as they were, and a number for each place so far, and no
    // more.
    invariant board.nearby == installed.nearby and keeps(board, installed)
    invariant every each, _ in board.checks { installed.checks.has(each) or places[..at].has(each) }
    invariant every done in places[..at] { board.checks.has(done) }

    // Each place starts at a random number, so that a picker can't work one out from the last.
    start = rng.below(pool.size)
    proof hemming_takes_a_crowd(board, place, pool)
    if installed.checks.has(place) { continue }
    match self {
      :greedy => {
        check = search.scoring.choose(place, board.neighbors(place), pool, start)
          else fail NoNumberLeft { place }
        board.put(place, check)
      }
      :by_shares(shares) if search.choose_from_share(board, place, shares, start) is some(check) =>
        board.put(place, check)
      :displacing | :by_shares(_) => search.settle(edit board, place, start)
    }
  }

  if search.scoring == :touching_first {
    trading.separate_all(edit board, places, installed, pool, @shares())
  }

  board
}

// A teen is the last resort, since no two numbers sound alike while every beam does without them.
fn Search.choose_from_share(
  self,
  board: Board,
  place: Place,
  shares: Shares,
  start: Size,
) -> Check? {
  share = shares.numbers_for(place, @pool)
  neighbors = board.neighbors(place)
  for is_teen in [false, true] {
    numbers = share.filter(check => check.is_teen() == is_teen)
    if numbers.is_empty() { continue }
    if @scoring.choose(place, neighbors, numbers, start % numbers.size) is some(check) {
      return check
    }
  }

  none
}

// How many numbers may be given out to settle one place.
const max_moves = 4000

// For this many moves, a place just displaces as few neighbors as it can. If it still isn't
// settled, a few places are likely to be passing the same numbers around. From then on, each counts
// for more whenever it's displaced, so that the search reaches the one that has another number to
// go to.
const uncounted_moves = 2000

// Each move starts further round the pool, or two places would pass one number back and forth. This
// shift has no factor in common with the pool's size, 90 or 900, so every start gets its turn.
const shift_per_move = 37

// Numbers one place. In a crowded spot, it takes a number from neighbors whose labels are new, and
// then numbers those again in the same way.
fn Search.settle(self, edit board: Board, place: Place, start: Size) {
  proved require keeps(board, @installed) and not @installed.checks.has(place)
  proved require adds_only(board, @installed, @pool)
  claim board.nearby == old board.nearby and keeps(board, @installed)
  claim adds_only(board, @installed, @pool)
  claim if succeeds {
    board.checks.has(place) and every had, _ in old board.checks { board.checks.has(had) }
  }

  claim every each, _ in board.checks { each == place or (old board.checks).has(each) }
  claim if fails stuck {
    stuck.place == place and is_hemmed_in(old board, place, @pool)
  }

  var waiting: List<Place> = [place], moves = 0, times_displaced = Map<Place, Int>()
  while waiting.pop() is some(next) {
    invariant board.nearby == old board.nearby and keeps(board, @installed)
    invariant adds_only(board, @installed, @pool)
    invariant every each, _ in board.checks { each == place or (old board.checks).has(each) }
    invariant every each in waiting { each == place or (old board.checks).has(each) }
    invariant waiting.is_empty()
      or is_hemmed_in(old board, place, @pool)
      or (moves == 0 and waiting == [place] and identical(board, old board))
    invariant every each in waiting { not @installed.checks.has(each) }
    invariant board.checks.has(place) or waiting.has(place)
    invariant every had, _ in old board.checks { board.checks.has(had) or waiting.has(had) }

    if moves == max_moves { fail NoNumberLeft { place } }
    if moves >= uncounted_moves { times_displaced.increment(next) }
    from = (start + shift_per_move * moves) % @pool.size
    moves += 1
    neighbors = board.neighbors(next)
    if @scoring.choose(next, neighbors, @pool, from) is some(check) {
      board.put(next, check)
    } else {
      taken = least_taken(neighbors, @installed, @pool, from, times_displaced)
        else fail NoNumberLeft { place }
      waiting.append(board.displace(next, taken))
    }
  }
}
