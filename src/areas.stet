// The part of the warehouse that a `rack`, `missing` or `tunnel` line picks out.
import ./mistakes { Mistake, expected, no_slots }
import ./names { Name, expand_names, position_of }
import ./naming { Bay, Naming }
import ./racks { Block, Place, Side, Span }
import ./values

// What the line doesn't mention is taken whole.
pub data Area {
  aisles: Span? = none,
  side: Side? = none,
  bays: (Bay, Bay)? = none,
  levels: Span? = none,
  slots: Span? = none,
}

pub spec fn Area.holds(self, place: Place, names: Naming) -> Bool {
  (first, last) = @bays else (1, Size.largest())
  (@aisles else Span { start: 0, end: names.aisles.size }).has(place.aisle)
    and (@side else place.side) == place.side
    and first <= names.bay(place) <= last
    and (@levels else Span { start: 0, end: names.levels.size }).has(place.level)
    and (@slots else Span { start: 0, end: max(names.slots.size, 1) }).has(place.slot)
}

// Returns a block for each side that the area has bays on.
pub fn Area.blocks(self, names: Naming) -> List<Block> {
  claim every place: Place {
    result.any(block => block.covers(place)) == @holds(place, names)
  }

  var blocks = List<Block>()
  (first, last) = @bays else (1, Size.largest())
  for side in Side.all {
    depths = names.numbering.depths(side, first, last)
    if (@side is some(only) and only != side) or depths.start >= depths.end { continue }
    blocks.push(Block {
      aisles: @aisles else Span { start: 0, end: names.aisles.size },
      depths,
      side,
      levels: @levels else Span { start: 0, end: names.levels.size },
      slots: @slots else Span { start: 0, end: max(names.slots.size, 1) },
    })
  }

  blocks
}

pub fn read_area(words: [Text], names: Naming) -> Area {
  var area = Area {}
  for pair in words.chunks(2) {
    [part, value] = pair else fail expected("a value after '{pair[0]}'")
    match part {
      "aisle" | "aisles" if area.aisles is none => area.aisles = read_aisles(value, names.aisles)
      "side" if area.side is none => {
        area.side = Side.from_name(value) else fail expected("left or right after 'side'")
      }
      "bay" | "bays" if area.bays is none => area.bays = read_bays(value)
      "level" | "levels" if area.levels is none => {
        area.levels = read_span(value, names.levels, "levels")
      }
      "slot" | "slots" if area.slots is none => {
        if not names.has_slots() { fail no_slots() }
        area.slots = read_span(value, names.slots, "slots")
      }
      else => {
        parts = if names.has_slots() { "bay, level and slot" } else { "bay and level" }
        fail expected("aisle, side, {parts} once each at most, but found '{part}'")
      }
    }
  }

  area
}

// If the aisles don't stand in counting order, one that a range counts may not be between its ends.
fn read_aisles(word: Str, aisles: [Name]) -> Span {
  // A range is refused just if it leaves out an aisle that it would give on the `aisles` line.
  claim if read_span(word, aisles, "aisles") returns span {
    (fails or result == span)
      and fails == any aisle in aisles {
        expand_names(word) returns given
          and given.has(aisle)
          and not aisles[span.start..span.end].has(aisle)
      }
  }

  between = read_span(word, aisles, "aisles")

  // A range that the `aisles` line would refuse, such as Dock-03, gives no names there.
  counted = expand_names(word) catch Mistake { .. } { return between }
  left_out = Set.of(counted).difference(Set.of(aisles[between.start..between.end]))
  if not left_out.is_empty() and aisles.first_where(name => left_out.has(name)) is some(aisle) {
    reason = "which isn't between its ends on the 'aisles' line"
    fail Mistake { message: "'{word}' leaves out aisle {aisle}, {reason}" }
  }

  between
}

// Reads one name, or a range of all that stand between two names.
fn read_span(word: Str, names: [Text], what: Str) -> Span {
  (first, last) = word.cut('-')
  from = position_of(first, names, what)
  to = position_of(last else first, names, what)
  Span { start: min(from, to), end: max(from, to) + 1 }
}

fn read_bays(word: Str) -> (Bay, Bay) {
  (first, last) = word.cut('-')
  from = read_bay(first)
  to = read_bay(last else first)
  (min(from, to), max(from, to))
}

fn read_bay(word: Str) -> Bay {
  Bay.of(values.read_number(word)) else fail expected("a bay number from 1 up, but found '{word}'")
}
