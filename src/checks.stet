// Chooses the check numbers. The board guarantees that nearby ones never clash, and this picks,
// from the numbers that are left, one that's as easy as it can be to tell from its neighbors.
import random
import ./board { Board, Nearby, adds_only, keeps }
import ./crowds { hemming_takes_a_crowd, is_crowded, is_hemmed_in }
import ./racks { Place }
import ./scoring { Scoring, least_taken, stands_apart }
import ./shares { Shares }
import ./spoken { Check, Length }
import ./trading

// The same rules and places always get the same numbers, and another seed gives other ones.
pub data Rules { length: Length = 2, nearby: Nearby = Nearby {}, seed: Int = 1 }

// The search gave up at this place. It isn't exhaustive, so there may still be a way.
pub data NoNumberLeft { place: Place }

// Returns the board of installed labels, with a number added for each other place.
pub fn fill(installed: Board, places: [Place], rules: Rules) -> Board {
  claim if succeeds { completes(result, installed, places, rules) }
  claim if fails stuck { is_crowded(stuck.place, installed, places, rules) }

  // Trying other ways first never loses a numbering that the plain search would find.
  claim if fill_in_order(installed, places, rules) returns _ { succeeds }

  // Anything but the plain search would change the numbers that up to three slots have always had.
  if places.all(place => place.slot < 3) { return fill_in_order(installed, places, rules) }

  // With more, making room by moving numbers is slow and often fails. So they're numbered freely if
  // none has to move, and otherwise by shares.
  { return fill_in_order(installed, places, rules, moves: 1) } catch NoNumberLeft { .. } {}
  shares = Shares.new(places, rules.nearby, spoken.pool(rules.length), rules.seed)

  // Among many installed labels that don't follow them, shares leave too little choice to go first.
  if shares.strays(installed) <= places.size / 20 {
    fill_in_order(installed, places, rules, shares) catch _ {
      fill_in_order(installed, places, rules)
    }
  } else {
    fill_in_order(installed, places, rules) catch _ {
      fill_in_order(installed, places, rules, shares)
    }
  }
}

// Whether the board has the installed labels as they were, and a number from the pool for each
// other place.
spec fn completes(board: Board, installed: Board, places: [Place], rules: Rules) -> Bool {
  board.nearby == installed.nearby
    and keeps(board, installed)
    and adds_only(board, installed, spoken.pool(rules.length))
    and every place in places { board.checks.has(place) }
}

// Gives each place a number from its share, if it has one that's free, and otherwise settles it
// within `moves`. With neither argument, this is the plain search.
fn fill_in_order(
  installed: Board,
  places: [Place],
  rules: Rules,
  shares: Shares? = none,
  moves: Moves = max_moves,
) -> Board {
  claim if succeeds { completes(result, installed, places, rules) }
  claim if fails stuck { is_crowded(stuck.place, installed, places, rules) }

  pool = spoken.pool(rules.length)
  scoring = Scoring.for_site(places)
  var board = copy installed, rng = random.new(rules.seed)
  for at, place in places {
    // The board has the installed labels as they were, and a number for each place so far, and no
    // more.
    invariant board.nearby == installed.nearby and keeps(board, installed)
    invariant every each, _ in board.checks { installed.checks.has(each) or places[..at].has(each) }
    invariant every done in places[..at] { board.checks.has(done) }

    // Each place starts at a random number, so that a picker can't work one out from the last.
    start = rng.below(pool.size)
    proof hemming_takes_a_crowd(board, place, pool)
    if installed.checks.has(place) { continue }
    if shares is some(dealt)
        and choose_from_share(board, place, dealt.numbers_for(place, pool), start) is some(check) {
      board.put(place, check)
    } else {
      settle(edit board, place, installed, pool, start, scoring, moves)
    }
  }

  if scoring == :touching_first {
    trading.separate_all(edit board, places, installed, pool, shares)
  }

  board
}

// How many numbers may be given out to settle one place.
type Moves = Int where it >= 1

const max_moves = 4000

// The first moves don't count who was displaced, since that would change the numbers that a layout
// has always had.
const plain_moves = 2000

// Numbers one place. In a crowded spot, it takes a number from neighbors whose labels are new, and
// then numbers those again in the same way.
fn settle(
  edit board: Board,
  place: Place,
  installed: Board,
  pool: [Check],
  start: Size,
  scoring: Scoring,
  limit: Moves,
) {
  proved require keeps(board, installed) and not installed.checks.has(place)
  proved require adds_only(board, installed, pool)
  claim board.nearby == old board.nearby and keeps(board, installed)
  claim adds_only(board, installed, pool)
  claim if succeeds {
    board.checks.has(place) and every had, _ in old board.checks { board.checks.has(had) }
  }

  claim every each, _ in board.checks { each == place or (old board.checks).has(each) }
  claim if fails stuck {
    stuck.place == place and is_hemmed_in(old board, place, pool)
  }

  var waiting: List<Place> = [place], moves = 0, times_displaced = Map<Place, Int>()
  while waiting.pop() is some(next) {
    invariant board.nearby == old board.nearby and keeps(board, installed)
    invariant adds_only(board, installed, pool)
    invariant every each, _ in board.checks { each == place or (old board.checks).has(each) }
    invariant every each in waiting { each == place or (old board.checks).has(each) }
    invariant waiting.is_empty()
      or is_hemmed_in(old board, place, pool)
      or (moves == 0 and waiting == [place] and identical(board, old board))
    invariant every each in waiting { not installed.checks.has(each) }
    invariant board.checks.has(place) or waiting.has(place)
    invariant every had, _ in old board.checks { board.checks.has(had) or waiting.has(had) }

    if moves == limit { fail NoNumberLeft { place } }
    if moves >= plain_moves { times_displaced.increment(next) }

    // The start shifts with each move, or two places would pass one number back and forth.
    from = (start + 37 * moves) % pool.size
    moves += 1
    neighbors = board.neighbors(next)
    if scoring.choose(next, neighbors, pool, from) is some(check) {
      board.put(next, check)
    } else {
      taken = least_taken(neighbors, installed, pool, from, times_displaced)
        else fail NoNumberLeft { place }
      waiting.append(board.displace(next, taken))
    }
  }
}

// A teen is the last resort, since no two numbers sound alike while every beam does without them.
fn choose_from_share(board: Board, place: Place, share: [Check], start: Size) -> Check? {
  neighbors = board.neighbors(place)
  for is_teen in [false, true] {
    numbers = share.filter(check => check.is_teen() == is_teen)
    if numbers.is_empty() { continue }
    if Scoring.touching_first.choose(place, neighbors, numbers, start % numbers.size)
        is some(check) {
      return check
    }
  }

  none
}
