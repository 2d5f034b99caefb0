import random
import ./board { Board, Nearby }
import ./racks { Block, Place, Racks, Side, Span }
import ./search { NoNumberLeft, Strategy }
import ./spoken { Check }

fn warehouse(aisles: Size, depths: Size, levels: Size, slots: Size = 1) -> List<Place> {
  built = Side.all.map(side => Block {
    aisles: Span { start: 0, end: aisles },
    depths: Span { start: 0, end: depths },
    side,
    levels: Span { start: 0, end: levels },
    slots: Span { start: 0, end: slots },
  })

  Racks { built }.in_walking_order(:snake)
}

fn numbers(places: [Place], rules: Rules) -> Map<Place, Check> {
  fill(Board.new(rules.nearby), places, rules).checks
}

// Returns a board with those of an earlier run's numbers whose labels stay on the racks.
fn install(earlier: Map<Place, Check>, rules: Rules, stays: fn(Place) -> Bool) -> Board {
  var installed = Board.new(rules.nearby)
  for place, check in earlier {
    if stays(place) { installed.put(place, check) }
  }

  installed
}

test "in an ordinary warehouse, places that are one step apart have no digit in common" {
  checks = numbers(warehouse(4, 25, 6), Rules { length: each(2, 3), seed: each(1, 2, 3) })
  for place, check in checks {
    above = Place { ..place, level: place.level + 1 }
    beside = Place { ..place, depth: place.depth + 1 }
    across = Place { ..place, side: if place.side == :left { :right } else { :left } }
    for other in [above, beside, across] {
      theirs = (checks.get(other) else continue).spelled()
      for at, digit in check.spelled().bytes { expect digit != theirs[at] }
    }
  }
}

// Counts the slots that share a digit with the next on their beam, or with the one above.
fn shared_digits(checks: Map<Place, Check>) -> Int {
  checks.count((place, check) => {
    [Place { ..place, slot: place.slot + 1 }, Place { ..place, level: place.level + 1 }].any(
      other => checks.get(other)?.shares_a_digit_with(check) == true
    )
  })
}

test "with room to spare, a slot shares no digit with those around it, across or in the next bay" {
  slots = each(2, 3)
  checks = numbers(warehouse(2, 8, 6, slots), Rules { length: 3, seed: each(1, 2) })
  expect shared_digits(checks) == 0
  for place, check in checks {
    for slot in 0..slots {
      for other in [
        Place { ..place, slot, depth: place.depth + 1 },
        Place { ..place, slot, side: :right },
      ] {
        if other.side != place.side or other.depth != place.depth {
          expect checks.get(other)?.shares_a_digit_with(check) != true
        }
      }
    }
  }
}

test "twelve aisles of 60 bays and six levels get numbers, and no touching slots share a digit" {
  set_time_limit(120s)
  (slots, rules) = each(
    (2, Rules {}),
    (3, Rules { length: 3 }),
    (3, Rules { nearby: Nearby { bays: 2, levels: 1 } }),
  )

  // There are 60 bays on each side if they're numbered per side.
  places = warehouse(12, each(30, 60), 6, slots)
  checks = numbers(places, Rules { ..rules, seed: each(1, 2) })
  expect checks.size == places.size and shared_digits(checks) == 0
}

test "slots trade numbers around installed labels, which keep theirs" {
  places = warehouse(4, 30, 6, 3)
  rules = Rules { nearby: Nearby { bays: 2, levels: 1 } }
  installed = install(numbers(places, rules), rules, place => place.slot < 2)
  board = fill(installed, places, Rules { ..rules, seed: 2 })
  expect board.checks.size == places.size
  expect installed.checks.all((place, check) => board.checks[place] == check)
  for place, check in board.checks {
    expect not board.neighbors(place).any(neighbor => check.clashes_with(neighbor.check))
  }
}

test "in an ordinary warehouse, no number is near one that sounds like it" {
  board = fill(Board.new(Nearby {}), warehouse(4, 25, 6), Rules {})
  for place, check in board.checks {
    expect not board.neighbors(place).any(neighbor => check.sounds_like(neighbor.check))
  }
}

test "every number gets used, and the seed decides where" {
  places = warehouse(4, 25, 6)
  first = numbers(places, Rules {})
  expect Set.of(first.values()).size == 90
  expect first == numbers(places, Rules {})
  other = numbers(places, Rules { seed: 2 })
  expect first.count((place, check) => other[place] == check) < places.size / 20
}

// Two digits make 54 numbers of which none clash, and a bay and the one across need two a level.
test "two digits run out only in very tall racks, where three don't" {
  expect numbers(warehouse(3, 20, 16), Rules {}).size == 3 * 20 * 16 * 2
  expect numbers(warehouse(1, 1, 27), Rules {}).size == 54
  expect numbers(warehouse(1, 1, 28), Rules {}) fails NoNumberLeft { .. }
  expect numbers(warehouse(2, 5, 60), Rules { length: 3 }).size == 2 * 5 * 60 * 2
}

// The first run shows that there's a way, which taking each place in turn doesn't find again.
test "new labels make room for each other among crowded installed ones" {
  places = warehouse(8, 50, 8)
  rules = Rules { nearby: Nearby { bays: 3, levels: 3 } }
  var rng = random.new(7)
  installed = install(numbers(places, rules), rules, _ => rng.chance(0.6))
  board = fill(installed, places, Rules { ..rules, seed: 2 })
  expect board.checks.size == places.size
  expect installed.checks.all((place, check) => board.checks[place] == check)
  for place, check in board.checks {
    expect not board.neighbors(place).any(neighbor => check.clashes_with(neighbor.check))
  }
}

type Percent = Int where 0 <= it <= 100

// The numbers that were taken down still fit, so there's always a way. These racks are about as
// crowded as two digits allow.
test "whichever labels are taken down, they can be replaced" (seed: u8, taken_down: Percent) {
  set_time_limit(120s)
  (levels, slots, nearby) = each((8, 3, Nearby { bays: 2, levels: 1 }), (11, 2, Nearby {}))
  places = warehouse(2, 10, levels, slots)
  rules = Rules { nearby, seed }
  var rng = random.new(seed)
  installed = install(numbers(places, rules), rules, _ => rng.below(100) >= taken_down)
  expect fill(installed, places, rules).checks.size == places.size
}

test "any one bay's labels can be replaced in twelve aisles with three slots" {
  set_time_limit(120s)
  places = warehouse(12, 30, 6, 3)
  rules = Rules { nearby: Nearby { bays: 2, levels: 1 } }
  first = numbers(places, rules)
  for bay in places.chunks(6 * 3) {
    installed = install(first, rules, place => not bay.has(place))
    expect fill(installed, places, rules).checks.size == places.size
  }
}

type Few = Int where 1 <= it <= 4
type Height = Int where 1 <= it <= 8

// Two digits make 54 numbers of which none clash, and three make 540. Each slot needs its own among
// beams that are all near each other, which are those of one bay, those within `nearby`, or those
// at one spot in two aisles.
test "shelving gets numbers for as many slots as there's room for" (
  depths: Few,
  levels: Height,
  near_bays: Few,
  near_levels: Few,
  length: spoken.Length,
  seed: u8,
) {
  set_time_limit(120s)
  beams = 2 * max(max(levels, 2), min(near_bays + 1, depths) * min(near_levels + 1, levels))
  slots = (if length == 2 { 54 } else { 540 }) / beams
  if slots <= 3 { return }
  places = warehouse(2, depths, levels, slots)
  rules = Rules { length, nearby: Nearby { bays: near_bays, levels: near_levels }, seed }
  expect numbers(places, rules).size == places.size
}

test "in shelving with bins A to Z, no touching slots share a digit, and no neighbors sound alike" {
  set_time_limit(120s)
  board = fill(Board.new(Nearby {}), warehouse(2, 10, 6, 26), Rules { length: 3, seed: each(1, 2) })
  expect shared_digits(board.checks) == 0
  for place, check in board.checks {
    expect not board.neighbors(place).any(neighbor => check.sounds_like(neighbor.check))
  }
}

test "new slots stand apart among installed labels that weren't numbered by shares" {
  places = warehouse(4, 10, 5, 5)
  rules = Rules { nearby: Nearby { bays: 1, levels: 1 }, seed: each(1..=5) }
  var rng = random.new(7)
  earlier = Strategy.displacing.fill(Board.new(rules.nearby), places, rules).checks
  installed = install(earlier, rules, _ => rng.chance(0.3))
  expect shared_digits(fill(installed, places, rules).checks)
    <= shared_digits(Strategy.displacing.fill(installed, places, rules).checks)
}

test "shelving that needs shares gets them, though another aisle's labels don't follow them" {
  rules = Rules { nearby: Nearby { bays: 2, levels: 1 } }
  pallets = warehouse(1, 20, 6)
  installed = fill(Board.new(rules.nearby), pallets, rules)
  places = pallets + warehouse(3, 20, 6, 4).filter(place => place.aisle > 0)
  expect Strategy.displacing.fill(installed, places, rules) fails NoNumberLeft { .. }
  expect fill(installed, places, rules).checks.size == places.size
}

test "a place whose installed neighbors leave it no number is refused, and they aren't moved" {
  installed = install(numbers(warehouse(1, 1, 27), Rules {}), Rules {}, _ => true)
  expect fill(installed, warehouse(1, 1, 28), Rules {}) fails NoNumberLeft { place }
    and place == Place { aisle: 0, depth: 0, side: :left, level: 27 }
}
