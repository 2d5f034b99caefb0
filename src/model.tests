// A slow and obvious account of a small warehouse, written from the spec's words. It shares no code
// with the program, and sees only the layout that goes in and the files that come out.
import random

pub type Count = Int where 1 <= it <= 4
pub type BayNumber = Int where 1 <= it <= 9
pub type Numbering = odd_left | odd_right | per_side

// These patterns all look alike, so a code from one can be another spot's in the next.
pub table Pattern | text: Str {
  aisle_first     | `{aisle}{side}-{bay:2}-{level}`
  bay_first       | `{bay}{side}-0{aisle}-{level}`
  level_first     | `{level}{side}-{bay:2}-{aisle}`
}

// The ends of a range can be in either order.
pub data Area {
  aisles: (Count, Count)?,
  is_left: Bool?,
  bays: (BayNumber, BayNumber),
  levels: (Count, Count)?,
  slots: (Count, Count)?,
}

pub type Gap = missing(Area) | tunnel(Area, top: Count)

pub data Warehouse {
  aisles: Count,
  slots: Count?,
  racks: List<Area>,
  gaps: List<Gap>,
  numbering: Numbering,
  pattern: Pattern,
  has_own_side_names: Bool,
  is_one_way: Bool,
  has_three_digits: Bool,
  nearby: (Count, Count)?,
  seed: u8,
  reach: Count?,
  roll_size: BayNumber,
  is_300_dpi: Bool,
  is_rewound: Bool,
  is_compact: Bool,
} where racks.size >= 1

// `column` counts the bays from the front, whatever their numbers are. With no `slots` line,
// `slot` is 1.
pub data Spot { aisle: Int, is_left: Bool, bay: Int, column: Int, level: Int, slot: Int }

pub fn Warehouse.code(self, spot: Spot) -> Text {
  (left, right) = if @has_own_side_names { ("N", "S") } else { ("L", "R") }
  (first, middle, last) = match @pattern {
    :aisle_first => (spot.aisle, spot.bay, spot.level)
    :bay_first => (spot.bay, spot.aisle, spot.level)
    :level_first => (spot.level, spot.bay, spot.aisle)
  }

  beam = "{first}{if spot.is_left { left } else { right }}-{middle.zero_pad(2)}-{last}"
  if @slots is none { beam } else { "{beam}-{spot.slot}" }
}

pub fn Warehouse.barcode(self, spot: Spot) -> Text {
  var scanned = @code(spot)
  if @is_compact {
    for mark in [" ", "-", "_", ".", "/", ":", "+"] { scanned = scanned.replace(mark, "") }
  }

  scanned
}

fn is_between(number: Int, one: Int, other: Int) -> Bool {
  one <= number <= other or other <= number <= one
}

fn Area.has(self, spot: Spot) -> Bool {
  (aisles, levels, slots) = (@aisles else (1, 4), @levels else (1, 4), @slots else (1, 4))
  is_between(spot.aisle, aisles.0, aisles.1)
    and (@is_left else spot.is_left) == spot.is_left
    and is_between(spot.bay, @bays.0, @bays.1)
    and is_between(spot.level, levels.0, levels.1)
    and is_between(spot.slot, slots.0, slots.1)
}

fn range(part: Str, one: Int, other: Int) -> Text {
  if one == other { " {part} {one}" } else { " {part}s {one}-{other}" }
}

fn up_to(ends: (Count, Count)?, count: Count?) -> (Count, Count)? {
  (one, other) = try ends
  last = try count
  (min(one, last), min(other, last))
}

// An aisle or a slot past the last one is written as the last one.
fn Area.within(self, warehouse: Warehouse) -> Area {
  Area { ..self, aisles: up_to(@aisles, warehouse.aisles), slots: up_to(@slots, warehouse.slots) }
}

fn Area.words(self) -> Text {
  var words = range("bay", @bays.0, @bays.1)
  if @aisles is some((one, other)) { words.add(range("aisle", one, other)) }
  if @levels is some((one, other)) { words.add(range("level", one, other)) }
  if @slots is some((one, other)) { words.add(range("slot", one, other)) }
  if @is_left is some(is_left) {
    words.add(if is_left { " side left" } else { " side right" })
  }

  words
}

fn Gap.area(self) -> Area {
  match self {
    :missing(area) => area
    :tunnel(area, top) => Area { ..area, levels: (1, top), slots: none }
  }
}

// Returns the spots of a bay and the one across from it, whether or not they have a rack. Going
// up an aisle, a picker passes slots 1, 2, 3 on the left, and 3, 2, 1 on the right.
fn Warehouse.spots_in(self, aisle: Int, column: Int, is_going_up: Bool = true) -> List<Spot> {
  var spots = List<Spot>()
  for is_left in [true, false] {
    is_odd = is_left == (@numbering == :odd_left)
    bay = if @numbering == :per_side {
      column
    } else if is_odd {
      2 * column - 1
    } else {
      2 * column
    }

    var slots = List.filled_by(@slots else 1, at => at + 1)
    if not is_left { slots.reverse() }
    if not is_going_up { slots.reverse() }
    for level in 1..=4 {
      for slot in slots {
        spots.push(Spot { aisle, is_left, bay, column, level, slot })
      }
    }
  }

  spots
}

fn Warehouse.all_spots(self) -> List<Spot> {
  var spots = List<Spot>()
  for aisle in 1..=@aisles {
    for column in 1..=9 { spots.append(@spots_in(aisle, column)) }
  }

  spots
}

// Whether the gap changes anything for a spot in a rack: it takes the spot out, or passes under it.
fn Gap.affects(self, spot: Spot) -> Bool {
  @area().has(if self is :tunnel(_, _) { Spot { ..spot, level: 1 } } else { spot })
}

// With `per-side`, the aisles where every bay on one side is higher than every bay on the other.
pub fn Warehouse.staggered_aisles(self) -> List<Count> {
  built = @all_spots().filter(spot => @racks.any(rack => rack.has(spot)))
  List.filled_by(@aisles, at => Count(at + 1)).filter(aisle => {
    left = built.filter(spot => spot.aisle == aisle and spot.is_left)
    right = built.filter(spot => spot.aisle == aisle and not spot.is_left)
    @numbering == :per_side
      and not left.is_empty()
      and not right.is_empty()
      and (are_all_higher(left, right) or are_all_higher(right, left))
  })
}

fn are_all_higher(these: [Spot], those: [Spot]) -> Bool {
  these.all(one => those.all(other => one.bay > other.bay))
}

// Mends each thing that the program would refuse in a generated warehouse. Those refusals have
// their own tests.
pub fn Warehouse.made_acceptable(self) -> Warehouse {
  @without_idle_areas().without_staggered_aisles().with_enough_digits()
}

fn Warehouse.with_enough_digits(self) -> Warehouse {
  is_crowded = (@slots else 1) > if @nearby is none { 2 } else { 1 }
  Warehouse { ..self, has_three_digits: @has_three_digits or is_crowded }
}

// A staggered aisle keeps its spots, and is written as README.md says: a rack line makes its sides
// overlap, and a missing line takes that rack out again.
fn Warehouse.without_staggered_aisles(self) -> Warehouse {
  var mended = self
  for aisle in @staggered_aisles() {
    front = @all_spots()
        .first_where(spot => spot.aisle == aisle and mended.racks.any(rack => rack.has(spot)))
      else panic("a staggered aisle has racks")
    across = Area {
      aisles: (aisle, aisle),
      is_left: not front.is_left,
      bays: (front.bay, front.bay),
      levels: none,
      slots: none,
    }

    mended.racks.push(across)
    mended.gaps.push(:missing(across))
  }

  mended
}

// An area is idle if its line would change nothing. A rack whose bay is on the other side loses its
// `side`, and a gap that affects no rack is dropped.
pub fn Warehouse.without_idle_areas(self) -> Warehouse {
  spots = @all_spots()
  racks = @racks.map(rack => {
    area = rack.within(self)
    if spots.any(spot => area.has(spot)) { area } else { Area { ..area, is_left: none } }
  })

  built = spots.filter(spot => racks.any(rack => rack.has(spot)))
  gaps = @gaps.map(gap => match gap {
    :missing(area) => Gap.missing(area.within(self))
    :tunnel(area, top) => Gap.tunnel(area.within(self), top)
  })

  Warehouse { ..self, racks, gaps: gaps.filter(gap => built.any(spot => gap.affects(spot))) }
}

pub fn Warehouse.layout(self) -> Text {
  var lines: List<Text> = [
    "aisles 1-{@aisles}",
    "levels 1-4",
    "pattern {@pattern.text}{if @slots is none { "" } else { `-{slot}` }}",
    "roll {@roll_size}",
    "seed {@seed}",
  ]
  if @slots is some(count) { lines.push("slots 1-{count}") }
  for rack in @racks { lines.push("rack{rack.words()}") }
  for gap in @gaps {
    lines.push("{if gap is :missing(_) { "missing" } else { "tunnel" }}{gap.area().words()}")
  }

  if @nearby is some((bays, levels)) { lines.push("nearby bays {bays} levels {levels}") }
  if @reach is some(level) { lines.push("reach {level}") }

  // With an odd seed, the settings that have their default values are written too.
  settings = [
    (
      @numbering == :odd_left,
      "numbering odd-left",
      "numbering {@numbering.name.replace("_", "-")}",
    ),
    (not @has_own_side_names, "sides L R", "sides N S"),
    (not @is_one_way, "walk snake", "walk one-way"),
    (not @has_three_digits, "digits 2", "digits 3"),
    (not @is_300_dpi, "dpi 203", "dpi 300"),
    (not @is_rewound, "feed direct", "feed rewound"),
    (not @is_compact, "barcode full", "barcode compact"),
  ]
  for (is_default, usual, other) in settings {
    if not is_default { lines.push(other) } else if @seed % 2 == 1 { lines.push(usual) }
  }

  var rng = random.new(@seed)
  rng.shuffle(edit lines)
  lines.join("\n")
}

// What the rack lines describe, with a spot counted once for each line that has it.
pub fn Warehouse.spaces(self) -> Int {
  spots = @all_spots()
  @racks.sum(rack => spots.count(spot => rack.has(spot)))
}

fn Warehouse.is_real(self, spot: Spot) -> Bool {
  @racks.any(rack => rack.has(spot)) and not @gaps.any(gap => gap.area().has(spot))
}

pub fn Warehouse.walk(self) -> List<Spot> {
  var route = List<Spot>(), is_at_back = false
  for aisle in 1..=@aisles {
    before = route.size
    for step in 1..=9 {
      column = if is_at_back { 10 - step } else { step }
      route.append(@spots_in(aisle, column, not is_at_back).filter(spot => @is_real(spot)))
    }

    if route.size > before and not @is_one_way { is_at_back = not is_at_back }
  }

  route
}

pub fn Warehouse.has_arrow(self, spot: Spot) -> Bool {
  floor = Spot { ..spot, level: 1 }
  spot.level > (@reach else 2) or @gaps.any(gap => gap is :tunnel(_, _) and gap.area().has(floor))
}

pub fn Warehouse.rolls(self, spots: [Spot]) -> List<List<Spot>> {
  var rolls = List<List<Spot>>()
  for aisle in 1..=@aisles {
    for roll in spots.filter(spot => spot.aisle == aisle).chunks(@roll_size) {
      rolls.push(copy roll)
    }
  }

  rolls
}

pub fn Warehouse.are_near(self, a: Spot, b: Spot) -> Bool {
  (near_bays, near_levels) = @nearby else (2, 2)
  match ((a.aisle - b.aisle).abs(), (a.column - b.column).abs(), (a.level - b.level).abs()) {
    (0, 0, _) | (1, 0, 0) => true
    (0, bays, levels) => bays <= near_bays and levels <= near_levels
    else => false
  }
}
