// The shape of the warehouse: where its locations are, and the order in which a picker passes them.
// Everything here is a position that counts from 0, and not a name that a client chose.
import ./size_limits { max_spaces }

// As seen from the front of the aisle, whichever way it's walked.
pub type Side = left | right

pub data Place {
  aisle: Size,
  depth: Size,  // How many bays from the front. Bays that face each other have the same depth.
  side: Side,
  level: Size,
  slot: Size = 0,  // From the left, as you face the rack. A beam that isn't divided has just one.
}

// The positions from `start` up to, but not including, `end`.
pub data Span { start: Size, end: Size }

pub fn Span.has(self, position: Int) -> Bool { @start <= position < @end }

fn Span.size(self) -> Size { max(@end - @start, 0) }

fn Span.overlap(self, other: Span) -> Span? {
  common = Span { start: max(@start, other.start), end: min(@end, other.end) }
  if common.start < common.end { common } else { none }
}

fn Span.is_clear_of(self, other: Span) -> Bool { @start >= other.end or other.start >= @end }

fn Span.stretched_over(self, other: Span) -> Span {
  Span { start: min(@start, other.start), end: max(@end, other.end) }
}

// A box of places on one side of some aisles.
pub data Block {
  aisles: Span,
  depths: Span,
  side: Side,
  levels: Span,
  slots: Span = Span { start: 0, end: 1 },
}

pub fn Block.covers(self, place: Place) -> Bool {
  @aisles.has(place.aisle)
    and @depths.has(place.depth)
    and @side == place.side
    and @levels.has(place.level)
    and @slots.has(place.slot)
}

pub spec fn Block.spaces(self) -> Int {
  @aisles.size() * @depths.size() * @levels.size() * @slots.size()
}

// A line's bays can be any numbers, so this may not fit in an Int.
pub fn Block.size(self) -> i128 {
  claim result == @spaces()

  i128(@aisles.size()) * @depths.size() * @levels.size() * @slots.size()
}

// The first slot at the front and bottom of the block's first aisle. It's covered unless the block
// is empty.
pub spec fn Block.corner(self) -> Place {
  Place {
    aisle: @aisles.start,
    depth: @depths.start,
    side: @side,
    level: @levels.start,
    slot: @slots.start,
  }
}

fn Block.overlap(self, other: Block) -> Block? {
  claim if result is some(common) { common.covers(common.corner()) }
  claim every place: Place {
    (result is some(common) and common.covers(place)) == (@covers(place) and other.covers(place))
  }

  if @side != other.side { return none }
  Block {
    aisles: try @aisles.overlap(other.aisles),
    depths: try @depths.overlap(other.depths),
    side: @side,
    levels: try @levels.overlap(other.levels),
    slots: try @slots.overlap(other.slots),
  }
}

pub fn Block.places(self) -> List<Place> {
  // Nothing has to list more places than a warehouse can have, and it could use up the memory.
  require @size() <= max_spaces
  claim every place: Place { result.has(place) == @covers(place) }
  claim result.size == @spaces()

  var places = List<Place>()
  places.reserve(Int(@size()))
  for aisle in @aisles.start..@aisles.end {
    for depth in @depths.start..@depths.end {
      invariant places.size
        == ((aisle - @aisles.start) * @depths.size() + depth - @depths.start) * @levels.size()
          * @slots.size()

      for level in @levels.start..@levels.end {
        invariant places.size
          == (
            ((aisle - @aisles.start) * @depths.size() + depth - @depths.start) * @levels.size()
              + level - @levels.start
          ) * @slots.size()

        for slot in @slots.start..@slots.end {
          invariant every p: Place {
            places.has(p)
              == (@covers(p) and (p.aisle, p.depth, p.level, p.slot) < (aisle, depth, level, slot))
          }

          places.push(Place { aisle, depth, side: @side, level, slot })
        }
      }
    }
  }

  places
}

// Blocks may overlap, in one list or between them. Missing spaces and tunnels are kept whole, even
// where there's no rack, since a tunnel also passes under a rack that begins above it.
pub data Racks { built: List<Block> = [], missing: List<Block> = [], tunnels: List<Block> = [] }

pub spec fn Racks.is_real(self, place: Place) -> Bool {
  @built.any(block => block.covers(place))
    and not @missing.any(block => block.covers(place))
    and not @tunnels.any(block => block.covers(place))
}

fn places_in(blocks: [Block]) -> Set<Place> {
  claim every place: Place {
    result.has(place) == blocks.any(block => block.covers(place))
  }

  var places = Set<Place>()
  for block in blocks { places.extend(block.places()) }

  places
}

// Returns the parts of these blocks that are inside a rack.
pub fn Racks.built_parts(self, blocks: [Block]) -> List<Block> {
  claim every part in result { part.covers(part.corner()) }
  claim every place: Place {
    result.any(part => part.covers(place))
      == (blocks.any(block => block.covers(place)) and @built.any(rack => rack.covers(place)))
  }

  blocks.flat_map(block => @built.filter_map(rack => rack.overlap(block)))
}

fn Racks.real_places(self) -> Set<Place> {
  claim every place: Place { result.has(place) == @is_real(place) }

  // A gap is cut to the racks first, since one that doesn't give its bays has no end.
  places_in(@built).difference(places_in(@built_parts(@missing + @tunnels)))
}

spec fn Block.is_along(self, aisle: Int, side: Side) -> Bool {
  @aisles.has(aisle) and @side == side
}

// Whether the aisle has racks on both sides, and all those on the `far` side lie past all the
// others. Missing spaces and tunnels don't count.
spec fn Racks.lie_past(self, aisle: Int, far: Side, near: Side) -> Bool {
  @built.any(block => block.is_along(aisle, far))
    and @built.any(block => block.is_along(aisle, near))
    and every a in @built {
      every b in @built {
        if a.is_along(aisle, far) and b.is_along(aisle, near) { a.depths.start >= b.depths.end }
      }
    }
}

pub spec fn Racks.is_staggered(self, aisle: Int) -> Bool {
  @lie_past(aisle, :left, :right) or @lie_past(aisle, :right, :left)
}

pub fn Racks.first_staggered_aisle(self) -> Size? {
  claim if result is some(aisle) {
    @is_staggered(aisle)
  } else {
    every aisle: Size { not @is_staggered(aisle) }
  }

  (left, right) = (@depths_by_aisle(:left), @depths_by_aisle(:right))
  left.keys()
    .filter(aisle => right.get(aisle) is some(across) and left[aisle].is_clear_of(across))
    .min()
}

// Returns the depths from the first rack to the last, for each aisle that has any on this side.
fn Racks.depths_by_aisle(self, side: Side) -> Map<Size, Span> {
  claim every block in @built {
    every aisle: Size {
      if block.is_along(aisle, side) {
        result.get(aisle) is some(all)
          and all.start <= block.depths.start
          and block.depths.end <= all.end
      }
    }
  }

  claim every aisle, all in result {
    @built.any(block => block.is_along(aisle, side) and block.depths.start == all.start)
      and @built.any(block => block.is_along(aisle, side) and block.depths.end == all.end)
  }

  var depths = Map<Size, Span>()
  for block in @built {
    if block.side != side { continue }
    for aisle in block.aisles.start..block.aisles.end {
      depths[aisle] = block.depths.stretched_over(depths.get(aisle) else block.depths)
    }
  }

  depths
}

// A snake goes up one aisle and back down the next. One way goes up every aisle from the front.
pub type Walk = snake | one_way

// The picker goes aisle by aisle and bay by bay, the left side before the right, and from the floor
// up. A beam's slots are taken as they're passed.
pub spec fn Racks.comes_before(self, a: Place, b: Place, walk: Walk) -> Bool {
  if a.aisle != b.aisle { return a.aisle < b.aisle }
  if a.depth != b.depth { return (a.depth > b.depth) == @is_walked_back(a.aisle, walk) }
  if a.side != b.side { return a.side == :left }
  if a.level != b.level { return a.level < b.level }
  if (a.side == :left) == @is_walked_back(a.aisle, walk) {
    a.slot > b.slot
  } else {
    a.slot < b.slot
  }
}

// Nobody is sent back to an aisle or a bay that they've left, or made to turn round in an aisle.
pub proof fn no_step_is_retraced(racks: Racks, walk: Walk, a: Place, b: Place, c: Place) {
  require racks.comes_before(a, b, walk), racks.comes_before(b, c, walk), a.aisle == c.aisle
  claim b.aisle == a.aisle and min(a.depth, c.depth) <= b.depth <= max(a.depth, c.depth)
}

pub spec fn share_a_beam(a: Place, b: Place) -> Bool { Place { ..a, slot: b.slot } == b }

// Nobody leaves a beam and comes back to it, or turns round along it.
pub proof fn a_beam_is_walked_once(racks: Racks, walk: Walk, a: Place, b: Place, c: Place) {
  require racks.comes_before(a, b, walk), racks.comes_before(b, c, walk), share_a_beam(a, c)
  claim share_a_beam(a, b) and min(a.slot, c.slot) < b.slot < max(a.slot, c.slot)
}

// A beam's first slot is nearest the front on an aisle's left side, and nearest the back on its
// right.
spec fn is_nearer_the_front(a: Place, b: Place) -> Bool {
  if a.side == :left { a.slot < b.slot } else { a.slot > b.slot }
}

// Whoever goes from `a` to `b` along a beam, and on to another bay, never changes direction.
pub proof fn a_beam_is_walked_with_its_aisle(
  racks: Racks,
  walk: Walk,
  a: Place,
  b: Place,
  c: Place,
) {
  require racks.comes_before(a, b, walk), share_a_beam(a, b), c.aisle == a.aisle, c.depth != a.depth
  claim is_nearer_the_front(a, b) == (racks.comes_before(b, c, walk) == (b.depth < c.depth))
}

// The first aisle is walked from the front, and a snake turns after each aisle that has locations.
spec fn Racks.is_walked_back(self, aisle: Int, walk: Walk) -> Bool {
  if walk == :one_way or aisle <= 0 { return false }
  @is_walked_back(aisle - 1, walk) != @has_locations_in(aisle - 1)
}

spec fn Racks.has_locations_in(self, aisle: Int) -> Bool {
  any place: Place { place.aisle == aisle and @is_real(place) }
}

proof fn no_turn_in_empty_aisles(racks: Racks, from: Int, to: Int) {
  require 0 <= from <= to, every aisle in from..to { not racks.has_locations_in(aisle) }
  claim racks.is_walked_back(to, :snake) == racks.is_walked_back(from, :snake)
}

fn Racks.aisles_walked_back(self, places: Set<Place>, walk: Walk) -> Set<Size> {
  proved require every place: Place { places.has(place) == @is_real(place) }
  claim every place in places {
    result.has(place.aisle) == @is_walked_back(place.aisle, walk)
  }

  var backward = Set<Size>()
  if walk == :one_way { return backward }
  var aisles = Set<Size>()
  for place in places { aisles.add(place.aisle) }
  prove every aisle: Size { aisles.has(aisle) == @has_locations_in(aisle) }
  walked = aisles.keys().sorted()
  for turn, aisle in walked {
    invariant every i in 0..walked.size { backward.has(walked[i]) == (i < turn and i % 2 == 1) }
    invariant every i in 0..turn { @is_walked_back(walked[i], :snake) == (i % 2 == 1) }

    proof no_turn_in_empty_aisles(self, if turn == 0 { 0 } else { walked[turn - 1] + 1 }, aisle)
    if turn % 2 == 1 { backward.add(aisle) }
  }

  backward
}

pub fn Racks.in_walking_order(self, walk: Walk) -> List<Place> {
  claim every place: Place { result.has(place) == @is_real(place) }
  claim every i in 0..result.size {
    every j in 0..i { result[i] != result[j] }
  }

  claim every i in 0..result.size {
    every j in 0..i { @comes_before(result[j], result[i], walk) }
  }

  places = @real_places()
  backward = @aisles_walked_back(places, walk)
  places.keys().sorted_by(place => {
    is_backward = backward.has(place.aisle)
    progress = if is_backward { -place.depth } else { Int(place.depth) }
    along_beam = if is_backward == (place.side == :left) { -place.slot } else { Int(place.slot) }
    (place.aisle, progress, Int(place.side), place.level, along_beam)
  })
}
