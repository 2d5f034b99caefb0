// Reads the manager's layout file. Each line begins with a keyword, and they can be in any order.
import ./checks
import ./installed
import ./lines { Keyword, Line, read_lines }
import ./mistakes { LayoutError, Mistake, expected, no_slots }
import ./names { Name, expand_names, position_of, read_names }
import ./naming { Bay, Naming }
import ./racks { Block, Place, Racks, Side, Span, Walk }
import ./rolls
import ./size_limits
import ./values
import ./zpl

pub data Layout {
  naming: Naming,
  racks: Racks = Racks {},
  spaces: Size = 0,  // How many the rack lines describe, each line in full.
  walk: Walk = :snake,
  checks: checks.Rules = checks.Rules {},
  rolls: rolls.Rules = rolls.Rules {},
  printer: zpl.Printer = zpl.Printer {},
  installed: List<installed.Label> = [],
}

pub fn parse(text: Str) -> Layout {
  // The racks, missing spaces and tunnels are just what their lines describe, in any order.
  claim if succeeds { has_areas_of(result, read_lines(text)) }
  claim if succeeds { result.is_within_limits() }
  claim if succeeds { not result.may_be_numbered_around() }

  var layout = Layout { naming: Naming { aisles: [], levels: [], pattern: [] } }
  staged = read_lines(text).sorted_by(line => Int(line.keyword.stage))
  for at, line in staged {
    invariant has_areas_of(layout, staged[..at]) and layout.is_within_limits()

    layout.apply(line) catch Mistake { message } { fail LayoutError { line: line.number, message } }
  }

  layout.check_sides()
  layout
}

// Bays that go up one side and back down the other look like a staggered aisle. Those that face
// each other would be taken to be far apart, and could get the same number.
spec fn Layout.may_be_numbered_around(self) -> Bool {
  @naming.numbering == :per_side and any aisle: Size { @racks.is_staggered(aisle) }
}

fn Layout.check_sides(self) {
  claim fails == @may_be_numbered_around()

  if @naming.numbering == :per_side and @racks.first_staggered_aisle() is some(aisle) {
    fail LayoutError {
      line: none,
      message: "in aisle {@naming.aisles[aisle]}, every bay on one side is higher than every bay "
        + "on the other, but with 'per-side' both sides count from the front",
    }
  }
}

spec fn Layout.is_within_limits(self) -> Bool {
  @spaces == @racks.built.sum(block => block.spaces())
    and @spaces <= 2_000_000
    and max(@naming.aisles.size, @naming.levels.size) <= 10_000
    and @naming.slots.size <= 10_000
    and max(@checks.nearby.bays, @checks.nearby.levels) <= 10_000
}

spec fn has_areas_of(layout: Layout, lines: [Line]) -> Bool {
  every keyword: Keyword {
    every place: Place {
      layout.is_marked(keyword, place) == any line in lines {
        line.keyword == keyword and describes(line, place, layout.naming)
      }
    }
  }
}

// Whether the layout has the place in a rack, a missing space or a tunnel, as the keyword says.
spec fn Layout.is_marked(self, keyword: Keyword, place: Place) -> Bool {
  match keyword {
    :rack => @racks.built.any(block => block.covers(place))
    :missing => @racks.missing.any(block => block.covers(place))
    :tunnel => @racks.tunnels.any(block => block.covers(place))
    else => false
  }
}

spec fn describes(line: Line, place: Place, names: Naming) -> Bool {
  line.keyword is :rack | :missing | :tunnel
    and read_area(line.words(), names) returns area
    and area.holds(place, names)
}

fn Layout.apply(edit self, line: Line) {
  claim if line.keyword.stage is :racks_and_reach | :gaps { @naming == old @naming }
  claim if succeeds and (old self).is_within_limits() { @is_within_limits() }
  claim if succeeds {
    every kind: Keyword {
      every place: Place {
        @is_marked(kind, place)
          == ((old self).is_marked(kind, place)
            or (kind == line.keyword and describes(line, place, @naming)))
      }
    }
  }

  value = line.value
  words = line.words()
  match line.keyword {
    :aisles => @naming.aisles = read_names(words)
    :levels => @naming.levels = read_names(words)
    :slots => @naming.slots = read_names(words)
    :sides => {
      [left, right] = read_names(words) else fail expected("two names, as in 'sides L R'")
      @naming.left = left
      @naming.right = right
    }
    :numbering => @naming.numbering = values.read_numbering(value)
    :pattern => @naming.pattern = values.read_pattern(value, @naming)
    :walk => @walk = values.read_walk(value)
    :digits => @checks.length = values.read_length(value)
    :nearby => @checks.nearby = values.read_nearby(words)
    :seed => @checks.seed = values.read_number(value)
    :reach => @rolls.levels_in_reach = position_of(value, @naming.levels, "levels") + 1
    :roll => @rolls.size = values.read_roll_size(value)
    :dpi => @printer.dpi = values.read_dpi(value)
    :feed => @printer.is_rewound = values.read_is_rewound(value)
    :barcode => @printer.barcode_style = values.read_barcode_style(value)
    :rack => @add_rack(read_area(words, @naming))
    :missing => @add_missing(read_area(words, @naming))
    :tunnel => @add_tunnel(read_area(words, @naming))
    :installed => @installed.push(values.read_label(value, words))
  }
}

// The part of the warehouse that a line picks out. What it doesn't mention is taken whole.
type Area {
  aisles: Span? = none,
  side: Side? = none,
  bays: (Bay, Bay)? = none,
  levels: Span? = none,
  slots: Span? = none,
}

spec fn Area.holds(self, place: Place, names: Naming) -> Bool {
  (first, last) = @bays else (1, Size.largest())
  (@aisles else Span { start: 0, end: names.aisles.size }).has(place.aisle)
    and (@side else place.side) == place.side
    and first <= names.bay(place) <= last
    and (@levels else Span { start: 0, end: names.levels.size }).has(place.level)
    and (@slots else Span { start: 0, end: max(names.slots.size, 1) }).has(place.slot)
}

fn read_area(words: [Text], names: Naming) -> Area {
  var area = Area {}
  for pair in words.chunks(2) {
    [part, value] = pair else fail expected("a value after '{pair[0]}'")
    match part {
      "aisle" | "aisles" if area.aisles is none => area.aisles = read_aisles(value, names.aisles)
      "side" if area.side is none => {
        area.side = Side.from_name(value) else fail expected("left or right after 'side'")
      }
      "bay" | "bays" if area.bays is none => area.bays = read_bays(value)
      "level" | "levels" if area.levels is none => {
        area.levels = read_span(value, names.levels, "levels")
      }
      "slot" | "slots" if area.slots is none => {
        if not names.has_slots() { fail no_slots() }
        area.slots = read_span(value, names.slots, "slots")
      }
      else => {
        parts = if names.has_slots() { "bay, level and slot" } else { "bay and level" }
        fail expected("aisle, side, {parts} once each at most, but found '{part}'")
      }
    }
  }

  area
}

// If the aisles don't stand in counting order, one that a range counts may not be between its ends.
fn read_aisles(word: Str, aisles: [Name]) -> Span {
  // A range is refused just if it leaves out an aisle that it would give on the `aisles` line.
  claim if read_span(word, aisles, "aisles") returns span {
    (fails or result == span)
      and fails == any aisle in aisles {
        expand_names(word) returns given
          and given.has(aisle)
          and not aisles[span.start..span.end].has(aisle)
      }
  }

  between = read_span(word, aisles, "aisles")

  // A range that the `aisles` line would refuse, such as Dock-03, gives no names there.
  counted = expand_names(word) catch Mistake { .. } { return between }
  left_out = Set.of(counted).difference(Set.of(aisles[between.start..between.end]))
  if not left_out.is_empty() and aisles.first_where(name => left_out.has(name)) is some(aisle) {
    reason = "which isn't between its ends on the 'aisles' line"
    fail Mistake { message: "'{word}' leaves out aisle {aisle}, {reason}" }
  }

  between
}

// Reads one name, or a range of all that stand between two names.
fn read_span(word: Str, names: [Text], what: Str) -> Span {
  (first, last) = word.cut('-')
  from = position_of(first, names, what)
  to = position_of(last else first, names, what)
  Span { start: min(from, to), end: max(from, to) + 1 }
}

fn read_bays(word: Str) -> (Bay, Bay) {
  (first, last) = word.cut('-')
  from = read_bay(first)
  to = read_bay(last else first)
  (min(from, to), max(from, to))
}

fn read_bay(word: Str) -> Bay {
  Bay.of(values.read_number(word)) else fail expected("a bay number from 1 up, but found '{word}'")
}

// Returns a block for each side that the area has bays on.
fn Area.blocks(self, names: Naming) -> List<Block> {
  claim every place: Place {
    result.any(block => block.covers(place)) == @holds(place, names)
  }

  var blocks = List<Block>()
  (first, last) = @bays else (1, Size.largest())
  for side in Side.all {
    depths = names.numbering.depths(side, first, last)
    if (@side is some(only) and only != side) or depths.start >= depths.end { continue }
    blocks.push(Block {
      aisles: @aisles else Span { start: 0, end: names.aisles.size },
      depths,
      side,
      levels: @levels else Span { start: 0, end: names.levels.size },
      slots: @slots else Span { start: 0, end: max(names.slots.size, 1) },
    })
  }

  blocks
}

fn Layout.add_rack(edit self, area: Area) {
  // One that has bays is refused just if it takes the racks over the limit.
  claim if area.bays is not none
      and area.blocks(old @naming) returns described
      and not described.is_empty() {
    succeeds == (old @spaces + described.sum(block => block.spaces()) <= 2_000_000)
  }

  if area.bays is none { fail expected("the rack's bays, as in 'rack bays 1-20'") }
  blocks = area.blocks(@naming)
  if blocks.is_empty() {
    fail Mistake { message: "that bay is on the other side of the aisle" }
  }

  spaces = @spaces + blocks.sum(block => block.size())
  if spaces > size_limits.max_spaces { fail size_limits.too_many_spaces() }
  @spaces = Int(spaces)
  @racks.built.append(blocks)
}

// If a gap affects no rack, the manager meant some other place, which would get the wrong labels.
fn Layout.check_for_rack(self, area: Area) {
  claim succeeds == any place: Place { @is_marked(:rack, place) and area.holds(place, @naming) }

  if @racks.built_parts(area.blocks(@naming)).is_empty() {
    fail Mistake { message: "there's no rack there" }
  }
}

fn Layout.add_missing(edit self, area: Area) {
  @check_for_rack(area)
  @racks.missing.append(area.blocks(@naming))
}

fn Layout.add_tunnel(edit self, area: Area) {
  // One that gives slots is refused. Any other that gives its bays and begins at the floor is
  // refused just if those bays have no rack.
  claim if area.slots is not none { fails }
  claim if area.slots is none
      and area.bays is not none
      and area.levels is some(levels)
      and levels.has(0) {
    succeeds == any place: Place {
      (old self).is_marked(:rack, place) and area.holds(Place { ..place, level: 0 }, @naming)
    }
  }

  if area.slots is not none {
    fail Mistake { message: "a tunnel takes whole beams, so it can't give slots" }
  }

  if area.bays is none or area.levels?.start != 0 {
    fail expected("a tunnel's bays, and its levels from the floor up")
  }

  @check_for_rack(Area { ..area, levels: Span { start: 0, end: Size.largest() } })
  @racks.tunnels.append(area.blocks(@naming))
}
