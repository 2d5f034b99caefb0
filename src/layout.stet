// Reads the manager's layout file. Each line begins with a keyword, and they can be in any order.
import ./areas { Area, read_area }
import ./checks
import ./installed
import ./lines { Keyword, Line, read_lines }
import ./mistakes { LayoutError, Mistake, expected }
import ./names { position_of, read_names }
import ./naming { Naming }
import ./racks { Place, Racks, Span, Walk }
import ./rolls
import ./size_limits
import ./values
import ./zpl

pub data Layout {
  naming: Naming,
  racks: Racks = Racks {},
  spaces: Size = 0,  // How many the rack lines describe, each line in full.
  walk: Walk = :snake,
  checks: checks.Rules = checks.Rules {},
  rolls: rolls.Rules = rolls.Rules {},
  printer: zpl.Printer = zpl.Printer {},
  installed: List<installed.Label> = [],
}

pub fn parse(text: Str) -> Layout {
  // The racks, missing spaces and tunnels are just what their lines describe, in any order.
  claim if succeeds { has_areas_of(result, read_lines(text)) }
  claim if succeeds { result.is_within_limits() }
  claim if succeeds { not result.has_staggered_aisle() }

  var layout = Layout { naming: Naming { aisles: [], levels: [], pattern: [] } }
  staged = read_lines(text).sorted_by(line => Int(line.keyword.stage))
  for at, line in staged {
    invariant has_areas_of(layout, staged[..at]) and layout.is_within_limits()

    layout.apply(line) catch Mistake { message } { fail LayoutError { line: line.number, message } }
  }

  layout.refuse_staggered_aisle()
  layout
}

spec fn Layout.is_within_limits(self) -> Bool {
  @spaces == @racks.built.sum(block => block.spaces())
    and @spaces <= 2_000_000
    and max(@naming.aisles.size, @naming.levels.size) <= 10_000
    and @naming.slots.size <= 10_000
    and max(@checks.nearby.bays, @checks.nearby.levels) <= 10_000
}

spec fn has_areas_of(layout: Layout, lines: [Line]) -> Bool {
  every keyword: Keyword {
    every place: Place {
      layout.is_marked(keyword, place) == any line in lines {
        line.keyword == keyword and describes(line, place, layout.naming)
      }
    }
  }
}

// Whether the layout has the place in a rack, a missing space or a tunnel, as the keyword says.
spec fn Layout.is_marked(self, keyword: Keyword, place: Place) -> Bool {
  match keyword {
    :rack => @racks.built.any(block => block.covers(place))
    :missing => @racks.missing.any(block => block.covers(place))
    :tunnel => @racks.tunnels.any(block => block.covers(place))
    else => false
  }
}

spec fn describes(line: Line, place: Place, names: Naming) -> Bool {
  line.keyword is :rack | :missing | :tunnel
    and read_area(line.words(), names) returns area
    and area.holds(place, names)
}

fn Layout.apply(edit self, line: Line) {
  claim if line.keyword.stage is :racks_and_reach | :gaps { @naming == old @naming }
  claim if succeeds and (old self).is_within_limits() { @is_within_limits() }
  claim if succeeds {
    every kind: Keyword {
      every place: Place {
        @is_marked(kind, place)
          == ((old self).is_marked(kind, place)
            or (kind == line.keyword and describes(line, place, @naming)))
      }
    }
  }

  value = line.value
  words = line.words()
  match line.keyword {
    :aisles => @naming.aisles = read_names(words)
    :levels => @naming.levels = read_names(words)
    :slots => @naming.slots = read_names(words)
    :sides => {
      [left, right] = read_names(words) else fail expected("two names, as in 'sides L R'")
      @naming.left = left
      @naming.right = right
    }
    :numbering => @naming.numbering = values.read_numbering(value)
    :pattern => @naming.pattern = values.read_pattern(value, @naming)
    :walk => @walk = values.read_walk(value)
    :digits => @checks.length = values.read_length(value)
    :nearby => @checks.nearby = values.read_nearby(words)
    :seed => @checks.seed = values.read_number(value)
    :reach => @rolls.levels_in_reach = position_of(value, @naming.levels, "levels") + 1
    :roll => @rolls.size = values.read_roll_size(value)
    :dpi => @printer.dpi = values.read_dpi(value)
    :feed => @printer.is_rewound = values.read_is_rewound(value)
    :barcode => @printer.barcode_style = values.read_barcode_style(value)
    :rack => @add_rack(read_area(words, @naming))
    :missing => @add_missing(read_area(words, @naming))
    :tunnel => @add_tunnel(read_area(words, @naming))
    :installed => @installed.push(values.read_label(value, words))
  }
}

fn Layout.add_rack(edit self, area: Area) {
  // One that has bays is refused just if it takes the racks over the limit.
  claim if area.bays is not none
      and area.blocks(old @naming) returns described
      and not described.is_empty() {
    succeeds == (old @spaces + described.sum(block => block.spaces()) <= 2_000_000)
  }

  if area.bays is none { fail expected("the rack's bays, as in 'rack bays 1-20'") }
  blocks = area.blocks(@naming)
  if blocks.is_empty() {
    fail Mistake { message: "that bay is on the other side of the aisle" }
  }

  spaces = @spaces + blocks.sum(block => block.size())
  if spaces > size_limits.max_spaces { fail size_limits.too_many_spaces() }
  @spaces = Int(spaces)
  @racks.built.append(blocks)
}

// If a gap affects no rack, the manager meant some other place, which would get the wrong labels.
fn Layout.check_for_rack(self, area: Area) {
  claim succeeds == any place: Place { @is_marked(:rack, place) and area.holds(place, @naming) }

  if @racks.built_parts(area.blocks(@naming)).is_empty() {
    fail Mistake { message: "there's no rack there" }
  }
}

fn Layout.add_missing(edit self, area: Area) {
  @check_for_rack(area)
  @racks.missing.append(area.blocks(@naming))
}

fn Layout.add_tunnel(edit self, area: Area) {
  // One that gives slots is refused. Any other that gives its bays and begins at the floor is
  // refused just if those bays have no rack.
  claim if area.slots is not none { fails }
  claim if area.slots is none
      and area.bays is not none
      and area.levels is some(levels)
      and levels.has(0) {
    succeeds == any place: Place {
      (old self).is_marked(:rack, place) and area.holds(Place { ..place, level: 0 }, @naming)
    }
  }

  if area.slots is not none {
    fail Mistake { message: "a tunnel takes whole beams, so it can't give slots" }
  }

  if area.bays is none or area.levels?.start != 0 {
    fail expected("a tunnel's bays, and its levels from the floor up")
  }

  @check_for_rack(Area { ..area, levels: Span { start: 0, end: Size.largest() } })
  @racks.tunnels.append(area.blocks(@naming))
}

// With `per-side`, a staggered aisle may really have bays that go up one side and back down the
// other. Those that face each other would be taken to be far apart, and could get the same number.
spec fn Layout.has_staggered_aisle(self) -> Bool {
  @naming.numbering == :per_side and any aisle: Size { @racks.is_staggered(aisle) }
}

fn Layout.refuse_staggered_aisle(self) {
  claim fails == @has_staggered_aisle()

  if @naming.numbering == :per_side and @racks.first_staggered_aisle() is some(aisle) {
    fail LayoutError {
      line: none,
      message: "in aisle {@naming.aisles[aisle]}, every bay on one side is higher than every bay "
        + "on the other, but with 'per-side' both sides count from the front",
    }
  }
}
