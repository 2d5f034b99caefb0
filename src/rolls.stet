// Divides the new labels into rolls. The crew that sticks them on follows the picker's route.
import ./layout { Layout }
import ./plan { Location }
import ./racks { Place, Racks }

pub type RollSize = Size where it >= 1

pub data Rules {
  size: RollSize = 1000,      // The most labels on one roll.
  levels_in_reach: Size = 2,  // How many levels, from the floor up, can be read from the floor.
}

// A high shelf's label goes on the bay's upright at eye height, with an arrow that points up. The
// others go on the shelf's own beam.
pub fn is_high(place: Place, racks: Racks, rules: Rules) -> Bool {
  // Nobody has to read a label that's out of reach, or one that hangs over a tunnel's traffic.
  claim if place.level >= rules.levels_in_reach { result }
  claim every level in 0..=place.level {
    if racks.tunnels.any(tunnel => tunnel.covers(Place { ..place, level })) { result }
  }

  // And no arrow points away from a shelf that's in reach, unless its bay has a tunnel.
  claim if result and place.level < rules.levels_in_reach {
    any tunnel in racks.tunnels {
      tunnel.aisles.has(place.aisle)
        and tunnel.depths.has(place.depth)
        and tunnel.side == place.side
    }
  }

  place.level >= rules.levels_in_reach
    or racks.tunnels.any(tunnel => tunnel.covers(Place { ..place, level: tunnel.levels.start }))
}

// The labels are in the order that they're stuck on.
pub data Roll { labels: List<Location> }

// Each aisle starts a new roll, so that several crews can work at once.
pub fn divide(locations: [Location], size: RollSize) -> List<Roll> {
  // End to end, the rolls have each new label once, in walking order, and no installed one.
  claim result.flat_map(roll => roll.labels) == locations.filter(each => not each.is_installed)
  claim every roll in result { is_well_formed(roll.labels, size) }

  var rolls = List<Roll>(), labels = List<Location>()
  for at, location in locations {
    // The finished rolls, and then the one being filled, have every new label so far.
    invariant rolls.flat_map(roll => roll.labels) + labels
      == locations[..at].filter(each => not each.is_installed)
    invariant labels.is_empty() or is_well_formed(labels, size)

    if location.is_installed { continue }
    if labels.size == size or (labels.size > 0 and labels[0].place.aisle != location.place.aisle) {
      rolls.push(Roll { labels })
      labels = []
    }

    labels.push(location)
  }

  if not labels.is_empty() { rolls.push(Roll { labels }) }
  rolls
}

// A crew that uses the rolls in turn follows the picker's route.
pub proof fn rolls_are_in_walking_order(layout: Layout) {
  claim if plan.make(layout) returns locations
      and divide(locations, layout.rolls.size) returns all {
    plan.is_in_walking_order(all.flat_map(roll => roll.labels), layout)
  }
}

spec fn is_well_formed(labels: [Location], size: Int) -> Bool {
  1 <= labels.size <= size and every label in labels { label.place.aisle == labels[0].place.aisle }
}
