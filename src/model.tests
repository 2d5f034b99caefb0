// A slow and obvious account of a small warehouse, written from the spec's words. It shares no code
// with the program, and sees only the layout that goes in and the files that come out.

pub type Count = Int where 1 <= it <= 4
pub type BayNumber = Int where 1 <= it <= 9

pub data Gap { aisle: Count, bay: BayNumber, level: Count, is_tunnel: Bool }

pub data Warehouse {
  aisles: Count,
  bays: BayNumber,
  levels: Count,
  reach: Count,
  roll_size: BayNumber,
  is_per_side: Bool,
  is_one_way: Bool,
  has_three_digits: Bool,
  seed: u8,
  gaps: List<Gap>,
}

// `column` counts the bays from the front, whatever their numbers are.
pub data Spot { aisle: Int, side: Text, bay: Int, column: Int, level: Int }

pub fn Spot.code(self) -> Text { "{@aisle}{@side}-{@bay.zero_pad(2)}-{@level}" }

// The program refuses a gap where there's no rack, which has its own test.
fn Warehouse.real_gaps(self) -> List<Gap> {
  @gaps.filter(gap => gap.aisle <= @aisles and gap.bay <= @bays and gap.level <= @levels)
}

pub fn Warehouse.layout(self) -> Text {
  var lines: List<Text> = [
    "aisles 1-{@aisles}",
    "levels 1-4",
    `pattern {aisle}{side}-{bay:2}-{level}`,
    "rack bays 1-{@bays} levels 1-{@levels}",
    "reach {@reach}",
    "roll {@roll_size}",
    "seed {@seed}",
  ]
  if @is_per_side { lines.push("numbering per-side") }
  if @is_one_way { lines.push("walk one-way") }
  if @has_three_digits { lines.push("digits 3") }
  for gap in @real_gaps() {
    what = if gap.is_tunnel { "tunnel levels 1-" } else { "missing level " }
    lines.push("{what}{gap.level} aisle {gap.aisle} bay {gap.bay}")
  }

  lines.join("\n")
}

fn Warehouse.gaps_in_bay(self, spot: Spot) -> List<Gap> {
  @real_gaps().filter(gap => gap.aisle == spot.aisle and gap.bay == spot.bay)
}

fn Warehouse.spots_in(self, aisle: Int, column: Int) -> List<Spot> {
  var spots = List<Spot>()
  for (side, street_number) in [("L", 2 * column - 1), ("R", 2 * column)] {
    bay = if @is_per_side { column } else { street_number }
    for level in 1..=@levels {
      spot = Spot { aisle, side, bay, column, level }
      is_gone =
        @gaps_in_bay(spot).any(gap => gap.level == level or (gap.is_tunnel and level < gap.level))
      if bay <= @bays and not is_gone { spots.push(spot) }
    }
  }

  spots
}

pub fn Warehouse.walk(self) -> List<Spot> {
  var route = List<Spot>(), is_at_back = false
  for aisle in 1..=@aisles {
    before = route.size
    for step in 1..=9 {
      route.append(@spots_in(aisle, if is_at_back { 10 - step } else { step }))
    }

    if route.size > before and not @is_one_way { is_at_back = not is_at_back }
  }

  route
}

pub fn Warehouse.has_arrow(self, spot: Spot) -> Bool {
  spot.level > @reach or @gaps_in_bay(spot).any(gap => gap.is_tunnel)
}

pub fn Warehouse.rolls(self, spots: [Spot]) -> List<List<Spot>> {
  var rolls = List<List<Spot>>()
  for aisle in 1..=@aisles {
    for roll in spots.filter(spot => spot.aisle == aisle).chunks(@roll_size) {
      rolls.push(copy roll)
    }
  }

  rolls
}

pub fn are_near(a: Spot, b: Spot) -> Bool {
  match ((a.aisle - b.aisle).abs(), (a.column - b.column).abs(), (a.level - b.level).abs()) {
    (0, 0, _) | (0, 1..=2, 0..=2) | (1, 0, 0) => true
    else => false
  }
}
