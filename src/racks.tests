fn span(start: Size, end: Size) -> Span { Span { start, end } }

fn both_sides(aisles: Span, depths: Span, levels: Span) -> List<Block> {
  Side.all.map(side => Block { aisles, depths, side, levels })
}

// Writes each place as its aisle, depth, side and level, as in 01R2. If the racks have slots, its
// slot follows, as in 01R2.1.
fn route(racks: Racks, walk: Walk) -> Text {
  places = racks.in_walking_order(walk)
  has_slots = places.any(place => place.slot > 0)
  stops = places.map(p => {
    beam = "{p.aisle}{p.depth}{if p.side == :left { "L" } else { "R" }}{p.level}"
    if has_slots { "{beam}.{p.slot}" } else { beam }
  })

  stops.join(" ")
}

test "a bay is walked from the floor up, and the left side first" {
  racks = Racks { built: both_sides(span(0, 1), span(0, 2), span(0, 2)) }
  expect route(racks, :snake) == "00L0 00L1 00R0 00R1 01L0 01L1 01R0 01R1"
}

test "a snake comes back down every second aisle, and one way doesn't" {
  built = [Block { aisles: span(0, 3), depths: span(0, 2), side: :left, levels: span(0, 1) }]
  expect route(Racks { built }, :snake) == "00L0 01L0 11L0 10L0 20L0 21L0"
  expect route(Racks { built }, :one_way) == "00L0 01L0 10L0 11L0 20L0 21L0"
}

test "a snake doesn't turn for an aisle that's all missing" {
  racks = Racks {
    built: [Block { aisles: span(0, 3), depths: span(0, 2), side: :left, levels: span(0, 1) }],
    missing: both_sides(span(1, 2), span(0, 2), span(0, 1)),
  }

  expect route(racks, :snake) == "00L0 01L0 21L0 20L0"
}

test "missing spaces and tunnels are left out, and racks that overlap count once" {
  rack = Block { aisles: span(0, 1), depths: span(0, 3), side: :left, levels: span(0, 2) }
  racks = Racks {
    built: [rack, rack],
    missing: [Block { ..rack, depths: span(0, 1), levels: span(1, 2) }],
    tunnels: both_sides(span(0, 1), span(1, 2), span(0, 1)),
  }

  expect route(racks, :snake) == "00L0 01L1 02L0 02L1"
}

test "a beam's slots come in the order that they're passed, up an aisle and back down" {
  built = both_sides(span(0, 2), span(0, 1), span(0, 1))
    .map(block => Block { ..block, slots: span(0, 3) })
  up = "00L0.0 00L0.1 00L0.2 00R0.2 00R0.1 00R0.0"
  expect route(Racks { built }, :snake) == "{up} 10L0.2 10L0.1 10L0.0 10R0.0 10R0.1 10R0.2"
  expect route(Racks { built }, :one_way) == "{up} 10L0.0 10L0.1 10L0.2 10R0.2 10R0.1 10R0.0"
}

test "a beam is finished before the one above it, and can lack a slot" {
  rack = Block {
    aisles: span(0, 1),
    depths: span(0, 1),
    side: :right,
    levels: span(0, 2),
    slots: span(0, 3),
  }

  racks = Racks {
    built: [rack],
    missing: [Block { ..rack, levels: span(1, 2), slots: span(1, 2) }],
  }

  expect route(racks, :snake) == "00R0.2 00R0.1 00R0.0 00R1.2 00R1.0"
}
