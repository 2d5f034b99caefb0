// The check numbers that have been given out so far. No way of filling a Board can put two that
// clash near each other.
import ./racks { Block, Place, Side, Span }
import ./spoken { Check, clash }

pub type Distance = Size where it >= 1

// How far apart two places in one aisle can be, and still be mistaken for each other.
pub data Nearby { bays: Distance = 2, levels: Distance = 2 }

// The side never matters, so whatever is nearby on one side is nearby across the aisle too. Nor
// does the slot, so two slots are nearby just if their beams are, or if they share one.
pub spec fn are_nearby(a: Place, b: Place, nearby: Nearby) -> Bool {
  bays_apart = (a.depth - b.depth).abs()
  levels_apart = (a.level - b.level).abs()
  if a.aisle == b.aisle {
    bays_apart == 0 or (bays_apart <= nearby.bays and levels_apart <= nearby.levels)
  } else {
    (a.aisle - b.aisle).abs() == 1 and bays_apart == 0 and levels_apart == 0
  }
}

pub type Board {
  pub readonly nearby: Nearby,
  pub readonly checks: Map<Place, Check> = Map(),
  extent: Extent = Extent {},
}
  claim every a, one in @checks {
    every b, other in @checks {
      if a != b and are_nearby(a, b, @nearby) { not clash(one, other) }
    }
  }
  claim every place, _ in @checks { @extent.holds(place) }

// How far the numbered places reach, so that a search for neighbors can stop there.
type Extent { aisles: Size = 0, depths: Size = 0, levels: Size = 0, slots: Size = 0 }

spec fn Extent.holds(self, place: Place) -> Bool {
  place.aisle < @aisles and place.depth < @depths and place.level < @levels and place.slot < @slots
}

pub fn Board.new(nearby: Nearby) -> Board {
  claim result.nearby == nearby and result.checks.is_empty()

  Board { nearby }
}

// Whether the board has each installed label's number.
pub spec fn keeps(board: Board, installed: Board) -> Bool {
  every place, check in installed.checks { board.checks.get(place) == check }
}

// Whether each number that isn't installed is from the pool.
pub spec fn adds_only(board: Board, installed: Board, pool: [Check]) -> Bool {
  every place, check in board.checks { installed.checks.has(place) or pool.has(check) }
}

fn around(position: Size, distance: Size, end: Size) -> Span {
  Span { start: max(position - distance, 0), end: min(position + distance + 1, end) }
}

// The whole bay, the bays on either side of it, and the same spot in the aisles on either side.
fn Board.neighborhood(self, place: Place) -> List<Block> {
  claim every other: Place {
    result.any(block => block.covers(other))
      == (@extent.holds(other) and are_nearby(place, other, @nearby))
  }

  spot = Block {
    aisles: around(place.aisle, 0, @extent.aisles),
    depths: around(place.depth, 0, @extent.depths),
    side: :left,
    levels: around(place.level, 0, @extent.levels),
    slots: Span { start: 0, end: @extent.slots },
  }

  bay = Block { ..spot, levels: Span { start: 0, end: @extent.levels } }
  along = Block {
    ..spot,
    depths: around(place.depth, @nearby.bays, @extent.depths),
    levels: around(place.level, @nearby.levels, @extent.levels),
  }

  next_aisles = Block { ..spot, aisles: around(place.aisle, 1, @extent.aisles) }
  [
    bay,
    along,
    next_aisles,
    Block { ..bay, side: :right },
    Block { ..along, side: :right },
    Block { ..next_aisles, side: :right },
  ]
}

// Returns the block's places, or just its numbered ones if it's larger than the whole board, as a
// wide `nearby` can make it. They're in the same order either way, since that affects the numbers.
fn Board.places_to_try(self, block: Block) -> List<Place> {
  claim result.size <= @checks.size
  claim every place: Place {
    if @checks.has(place) { result.has(place) == block.covers(place) }
  }

  if block.size() <= @checks.size { return block.places() }
  @checks.keys()
    .filter(place => block.covers(place))
    .sorted_by(place => (place.aisle, place.depth, place.level, place.slot))
}

pub data Neighbor { place: Place, check: Check }

// Returns the numbered places near this one. Some are listed more than once.
pub fn Board.neighbors(self, place: Place) -> List<Neighbor> {
  claim every other, check in @checks {
    if other != place and are_nearby(place, other, @nearby) {
      result.has(Neighbor { place: other, check })
    }
  }

  claim every each in result {
    each.place != place
      and are_nearby(place, each.place, @nearby)
      and @checks.get(each.place) == each.check
  }

  @neighborhood(place).flat_map(block => @places_to_try(block)).filter_map(other => {
    if other == place { return none }
    Neighbor { place: other, check: try @checks.get(other) }
  })
}

pub fn Board.put(edit self, place: Place, check: Check) {
  proved require every other, taken in @checks {
    if other != place and are_nearby(place, other, @nearby) { not clash(check, taken) }
  }

  claim @nearby == old @nearby and @checks.get(place) == check
  claim every other: Place {
    other == place or @checks.get(other) == (old @checks).get(other)
  }

  @extent = Extent {
    aisles: max(@extent.aisles, place.aisle + 1),
    depths: max(@extent.depths, place.depth + 1),
    levels: max(@extent.levels, place.level + 1),
    slots: max(@extent.slots, place.slot + 1),
  }

  @checks[place] = check
}

// Like `put`, but first removes the neighbors' numbers that would clash, and returns their places.
pub fn Board.displace(edit self, place: Place, check: Check) -> List<Place> {
  claim @nearby == old @nearby and @checks.get(place) == check
  claim every other: Place {
    other == place
      or @checks.get(other) == if result.has(other) { none } else { (old @checks).get(other) }
  }

  claim every other in result {
    other != place
      and are_nearby(place, other, @nearby)
      and (old @checks).get(other) is some(taken)
      and clash(check, taken)
  }

  var displaced = List<Place>()
  neighbors = @neighbors(place)
  for at, neighbor in neighbors {
    invariant every each in neighbors[..at] {
      if clash(check, each.check) { displaced.has(each.place) }
    }

    if check.clashes_with(neighbor.check) { displaced.push_unique(neighbor.place) }
  }

  for at, gone in displaced {
    invariant every other: Place {
      @checks.get(other) == if displaced[..at].has(other) { none } else { (old @checks).get(other) }
    }

    _ = @checks.swap_remove(gone)
  }

  @put(place, check)
  displaced
}

// Gives `place` a number that only `rival` stands in the way of, and `rival` another.
pub fn Board.trade(edit self, place: Place, check: Check, rival: Place, theirs: Check) {
  proved require rival != place and not clash(check, theirs)
  proved require every other, taken in @checks {
    if other != place and other != rival {
      not (are_nearby(place, other, @nearby) and clash(check, taken))
        and not (are_nearby(rival, other, @nearby) and clash(theirs, taken))
    }
  }

  claim @nearby == old @nearby and @checks.get(place) == check and @checks.get(rival) == theirs
  claim every other: Place {
    other == place or other == rival or @checks.get(other) == (old @checks).get(other)
  }

  _ = @checks.swap_remove(rival)
  @put(place, check)
  @put(rival, theirs)
}
