// The last pass over a site with slots. In a crowded spot, each number that was left for a slot may
// have shared a digit with a touching one, and a trade with a neighbor can often mend that.
import ./board { Board, Neighbor, adds_only, are_nearby, keeps }
import ./racks { Place }
import ./scoring { Scoring, stands_apart }
import ./shares { Shares }
import ./spoken { Check }

pub fn separate_all(
  edit board: Board,
  places: [Place],
  installed: Board,
  pool: [Check],
  shares: Shares?,
) {
  proved require keeps(board, installed) and adds_only(board, installed, pool)
  proved require every place in places { board.checks.has(place) }
  claim board.nearby == old board.nearby and keeps(board, installed)
  claim adds_only(board, installed, pool)
  claim every place in places { board.checks.has(place) }

  without_teens = pool.filter(check => not check.is_teen())
  for place in places {
    invariant adds_only(board, installed, pool)

    if installed.checks.has(place) { continue }

    // A trade that stays within the share and brings in no sound-alike is tried first.
    if shares is some(dealt) {
      separate(edit board, place, installed, dealt.numbers_for(place, without_teens))
    }

    separate(edit board, place, installed, pool)
  }
}

// Gives a slot that doesn't stand apart a number from the pool that does. That's a free one, or one
// from a neighbor whose label is new, and that can do as well with another.
fn separate(edit board: Board, place: Place, installed: Board, pool: [Check]) {
  proved require keeps(board, installed)
  proved require board.checks.has(place) and not installed.checks.has(place)
  claim board.nearby == old board.nearby and keeps(board, installed)
  claim every each, check in board.checks {
    (old board.checks).get(each) == check or pool.has(check)
  }

  claim every had, _ in old board.checks { board.checks.has(had) }

  neighbors = board.neighbors(place)
  if stands_apart(place, board.checks[place], neighbors) { return }
  for at, check in pool {
    if not stands_apart(place, check, neighbors) { continue }
    rival = neighbors.first_where(each => check.clashes_with(each.check))?.place else {
      board.put(place, check)
      return
    }

    has_other_rivals = neighbors.any(each => each.place != rival and check.clashes_with(each.check))
    if has_other_rivals or installed.checks.has(rival) { continue }
    theirs =
      board.neighbors(rival).filter(each => each.place != place) + [Neighbor { place, check }]
    if Scoring.touching_first.choose(rival, theirs, pool, at) is some(other)
        and stands_apart(rival, other, theirs) {
      prove every each, taken in board.checks {
        if each != rival and each != place and are_nearby(rival, each, board.nearby) {
          theirs.has(Neighbor { place: each, check: taken })
        }
      }

      board.trade(place, check, rival, other)
      return
    }
  }
}
