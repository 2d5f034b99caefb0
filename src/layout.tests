import random
import ./board { Nearby }
import ./checks
import ./lines { Keyword }
import ./model
import ./racks { Place }

const start = "aisles 01-03\nlevels A-C\npattern \{aisle}\{side}\{bay}\{level}\n"

fn codes(text: Str) -> Text {
  layout = parse(text)
  layout.racks.in_walking_order(layout.walk).map(place => layout.naming.code(place)).join(" ")
}

fn refusal(text: Str) -> Text {
  _ = parse(text) catch e { return "{e.line else 0}: {e.message}" }
  "accepted"
}

test "a rack takes all of what its line doesn't mention" {
  expect codes("{start}rack aisle 02 bays 1-2") == "02L1A 02L1B 02L1C 02R2A 02R2B 02R2C"
  expect codes("{start}rack bay 4 level B") == "01R4B 02R4B 03R4B"
  expect codes("{start}rack aisle 01 side left bays 2-6 level A") == "01L3A 01L5A"
}

test "the numbering, the sides' names and the walk can be chosen" {
  rack = "rack aisles 01-02 bays 1-2 level A\n"
  expect codes("{start}{rack}numbering odd-right") == "01L2A 01R1A 02L2A 02R1A"
  expect codes("{start}{rack}numbering per-side\nsides N S\nwalk one-way")
    == "01N1A 01S1A 01N2A 01S2A 02N1A 02S1A 02N2A 02S2A"
}

test "missing spaces and tunnels come out, whichever line is first" {
  expect codes(
    "{start}missing side right\ntunnel bay 3 levels A-B\nrack aisle 01 bays 1-4\nmissing bay 1"
  ) == "01L3C"
}

test "the rules for check numbers can be chosen" {
  expect parse("{start}rack bay 1\ndigits 3\nnearby bays 4 levels 1\nseed 77").checks
    == checks.Rules { length: 3, nearby: Nearby { bays: 4, levels: 1 }, seed: 77 }
}

test "what a layout leaves out has the default that README.md gives" {
  defaults = """
    numbering odd-left
    sides L R
    walk snake
    digits 2
    nearby bays 2 levels 2
    seed 1
    reach B
    roll 1000
    dpi 203
    feed direct
    barcode full
    """
  expect parse("{start}rack bay 1") == parse("{start}rack bay 1\n{defaults}")
}

test "a pattern keeps a run of spaces, and so does an installed label's code" {
  read = parse("aisles 1\nlevels A\nrack bay 1\npattern W  \{bay}\ninstalled W  1 47")
  expect read.naming.code(Place { aisle: 0, depth: 0, side: :left, level: 0 }) == "W  1"
  expect read.installed[0].code == "W  1"
}

// What a manager may type in a pattern, and what the first location's code then has.
table Typed | text: Str | filled: Str {
  letter    | "W"       | "W"
  dash      | "-"       | "-"
  space     | " "       | " "
  tab       | "\t"      | "\t"
  aisle     | `{aisle}` | "01"
  bay       | `{bay:3}` | "001"
  level     | `{level}` | "A"
}

test "a code is its pattern as it was typed, however the line is spaced" (typed: List<Typed>) {
  (gap, end) = (each(" ", " \t "), each("", "  ", "\t# a  comment"))
  pattern = "X{typed.map(each => each.text).join("")}X"
  code = "X{typed.map(each => each.filled).join("")}X"
  text = "{gap}pattern{gap}{pattern}{end}\ninstalled{gap}{code}{gap}47{end}\n"
    + "aisles 01\nlevels A\nrack bay 1"
  if typed.has(:tab) {
    expect refusal(text) == "1: a code can only have A-Z, a-z, 0-9, spaces and - _ . / : +"
  } else {
    read = parse(text)
    expect read.naming.code(Place { aisle: 0, depth: 0, side: :left, level: 0 }) == code
    expect read.installed.map(label => (label.code, label.check.spelled())) == [(code, "47")]
  }
}

test "a comment needs no space after its mark" {
  expect codes("{start}#rack bay 2\nrack aisle 01 bay 1 #level A") == "01L1A 01L1B 01L1C"
}

test "comments, blank lines, CR LF and a byte-order mark are ignored" {
  text = "\u{feff}# Acme\r\n\r\n  aisles 1 # one\r\nlevels\tA\r\npattern \{bay}\r\nrack bay 1"
  expect parse(text).naming.aisles == ["1"]
}

test "a comment ends at a lone CR" {
  expect codes("{start}rack aisle 01 bay 1 # a column\rmissing level A") == "01L1B 01L1C"
}

table Ending | text: Str {
  lf         | "\n"
  cr_lf      | "\r\n"
  cr         | "\r"
}

test "each line counts once, whatever the lines before it end with" (ends: [(Ending, Bool); 6]) {
  lines = start.lines() + ["rack aisle 01 bay 1", "missing level A", "installed 01L1B 47"]
  var text = ""
  for at, (ending, has_comment) in ends {
    text.add("{lines[at]}{if has_comment { " # why" } else { "" }}{ending.text}")
  }

  expect parse(text) == parse(lines.join("\n"))
  expect refusal("{text}roll 0") == "7: expected at least 1 label"
}

test "a mistake is refused with its line" {
  (line, message) = each(
    ("rack", "'rack' needs something after it"),
    ("levels A", "'levels' is already on line 2"),
    ("sides L l", "'l' is named twice"),
    ("sides L", "expected two names, as in 'sides L R'"),
    ("numbering odd", "expected odd-left, odd-right or per-side"),
    ("walk back", "expected snake or one-way"),
    ("digits 4", "expected 2 or 3 digits"),
    ("nearby 2", "expected 'nearby bays N levels N'"),
    ("nearby bays 1 levels 0", "expected a distance of at least 1"),
    ("seed -1", "expected a whole number, but found '-1'"),
    ("installed 01L1A", "expected a code and its check number"),
    ("installed 01L1A 7", "expected 2 or 3 digits, but found '7'"),
    ("reach D", "'D' isn't on the 'levels' line"),
    ("roll 0", "expected at least 1 label"),
    ("dpi 600", "expected 203 or 300"),
    ("feed me", "expected direct or rewound"),
    ("barcode short", "expected full or compact"),
    ("barcode compact full", "expected full or compact"),
    ("rack aisle 01", "expected the rack's bays, as in 'rack bays 1-20'"),
    ("rack side left bay 2", "that bay is on the other side of the aisle"),
    ("rack bays 0-4", "expected a bay number from 1 up, but found '0'"),
    ("missing aisle 1", "'1' isn't on the 'aisles' line"),
    ("missing level A-D", "'D' isn't on the 'levels' line"),
    ("missing bay", "expected a value after 'bay'"),
    ("missing side up", "expected left or right after 'side'"),
    (
      "missing bay 1 bay 2",
      "expected aisle, side, bay and level once each at most, but found 'bay'",
    ),
    ("rack bay 5 slot 1", "there's no 'slots' line to name the slots"),
    ("missing slots 1-2", "there's no 'slots' line to name the slots"),
    ("tunnel bay 1 level A slot 1", "there's no 'slots' line to name the slots"),
    ("missing bay 5", "there's no rack there"),
    ("tunnel bay 5 level A", "there's no rack there"),
    ("tunnel bay 1", "expected a tunnel's bays, and its levels from the floor up"),
    ("tunnel bay 1 level B", "expected a tunnel's bays, and its levels from the floor up"),
  )
  expect refusal("{start}rack bays 1-4\n{line}") == "5: {message}"
}

test "a second barcode line is refused, even if it agrees with the first" {
  expect refusal("{start}rack bays 1-2\nbarcode full\nbarcode {each("compact", "full")}")
    == "6: 'barcode' is already on line 5"
}

test "numbers that differ only in leading zeros are named twice" {
  (keyword, others) = each(
    ("aisles", "levels A"),
    ("levels", "aisles A"),
    ("slots", "aisles A\nlevels A"),
    ("sides", "aisles A\nlevels A"),
  )
  (names, outcome) = each(
    ("1 01", "1: '01' is named twice"),
    ("007 7", "1: '7' is named twice"),
    ("0 00", "1: '00' is named twice"),
    ("8-12 08-09", "1: '08' is named twice"),
    ("123456789012345678901 0123456789012345678901", "1: '0123456789012345678901' is named twice"),
    ("1 10", "accepted"),
    ("1A 01A", "accepted"),
    ("P1 P01", "accepted"),
  )
  expect refusal("{keyword} {names}\n{others}\npattern X\nrack bay 1") == outcome
}

table Counting | names: Str {
  padded       | "07 08 09 10 11"
  unpadded     | "8 9 10 11 12"
  prefixed     | "P8 P9 P10 P11 P12"
  lettered     | "AA AB AC AD AE"
  with_gaps    | "10 20 30 40 50"
}

type Rank = Int where 0 <= it <= 4

test "in any order of aisles, an area has each that its range counts, or is refused for one" (
  counting: Counting,
  from: Rank,
  to: Rank,
  seed: u8,
) {
  keyword = each(Keyword.rack, Keyword.missing, Keyword.tunnel)
  names = counting.names.words().map(name => "{name}")
  var order = names + ["Dock"], rng = random.new(seed)
  rng.shuffle(edit order)
  ends = [from, to].filter_map(rank => order.find(names[rank])).sorted()
  between = order[ends[0]..ends[1] + 1]
  left_out = names[min(from, to)..max(from, to) + 1].filter(name => not between.has(name))

  range = "{names[from]}-{names[to]}"
  text = "{keyword.name} aisles {range} bay 1 level A\n"
    + "aisles {order.join(" ")}\nlevels A\npattern X\nrack bay {if keyword == :rack { 2 } else { 1 }}"
  if left_out.is_empty() {
    read = parse(text).racks
    block = (read.missing + read.tunnels + read.built)[0]
    expect order[block.aisles.start..block.aisles.end] == between
  } else {
    expect left_out.any(name => refusal(text).starts_with("1: '{range}' leaves out aisle {name},"))
  }
}

test "a range of aisles may leave out a name that it wouldn't give on the 'aisles' line" {
  (aisles, range) = each(
    ("01 03 2", "01-03"),
    ("A C b", "A-C"),
    ("1 3 P2", "1-3"),
    ("Dock 03 02", "Dock-03"),
    ("1 2000000000 Dock", "1-2000000000"),
  )
  expect refusal("aisles {aisles}\nlevels A\npattern X\nrack aisles {range} bay 1") == "accepted"
}

test "a range of levels or slots may leave out a name that it counts" {
  site = "aisles 1\nlevels A C B\nslots 1 3 2\npattern X\n"
  expect parse("{site}rack bay 1 levels A-C slots 1-3").spaces == 4
}

test "an aisle is refused just if one side's rack lines all lie past the other's" (
  generated: model.Warehouse,
  left: model.Area,
  right: model.Area,
) {
  // Few generated aisles are staggered, unless their racks are on one side each.
  sides = [model.Area { ..left, is_left: true }, model.Area { ..right, is_left: false }]
  warehouse = model.Warehouse {
    ..generated,
    numbering: each(model.Numbering.all),
    racks: generated.racks.first_items(each(0, 1, 3)) + sides,
  }.without_idle_areas()

  said = refusal(warehouse.layout())
  if warehouse.staggered_aisles().first() is some(aisle) {
    expect said.starts_with("0: in aisle {aisle}, every bay on one side is higher")
    mended = warehouse.made_acceptable()
    expect refusal(mended.layout()) == "accepted" and mended.walk() == warehouse.walk()
  } else {
    expect said == "accepted"
  }
}

test "sides that take turns along an aisle are accepted, though no two bays face" {
  racks = "rack side left bay 1\nrack side right bay 2\nrack side left bay 3"
  expect refusal("{start}numbering per-side\n{racks}") == "accepted"
}

const too_many_spaces =
  "the 'rack' lines can describe 2,000,000 spaces in all, and this one takes them over"

const too_many_names = "a line can give 10,000 names at most"
const too_far = "a distance can be 10,000 at most"

test "a layout that's too large is refused, with the line and the limit" {
  expect refusal("{start}rack bays 1-2000000000") == "4: {too_many_spaces}"
  expect refusal("{start}rack bay 1\nsides 1-10001") == "5: {too_many_names}"
  expect refusal("{start}rack bay 1\nnearby bays 2000000000 levels 1") == "5: {too_far}"
}

test "the largest numbers are refused at once, and overflow nothing" {
  (line, message) = each(
    ("aisles 1-2000000000", too_many_names),
    ("aisles 0-{Int.max_value()}", too_many_names),
    ("aisles {Int.max_value()}-0", too_many_names),
    ("aisles 1\nsides 1-2000000000", too_many_names),
    ("aisles 1-10000\nrack bays 1-{Size.largest()}", too_many_spaces),
  )
  expect refusal("levels 1-10000\npattern X\nrack aisle 1 bay 1\n{line}")
    == "{3 + line.lines().size}: {message}"
}

test "racks count in full, before missing spaces and where they overlap" {
  full = "aisles 1-100\nlevels 1-10\npattern \{aisle}-\{bay:4}-\{level}\nrack bays 1-2000\n"
  expect refusal("{full}missing bays 3-2000") == "accepted"
  expect refusal("{full}rack aisle 1 bay 1 level 1\nmissing bays 3-2000") == "5: {too_many_spaces}"
}

test "racks are refused just if they're over the limit, at the line that takes them over" (
  generated: model.Warehouse,
) {
  warehouse = generated.made_acceptable()
  over = each(0, 1)
  room = 2_000_000 - warehouse.spaces() + over
  last_bay = if warehouse.numbering == :per_side { room } else { 2 * room }
  slot = if warehouse.slots is none { "" } else { " slot 1" }
  text = "rack aisle 1 side left level 1{slot} bays 1-{last_bay}\n{warehouse.layout()}"
  last_rack =
    text.lines().find_last_where(line => line.starts_with("rack")) else panic("it has one")
  expect refusal(text) == if over == 0 { "accepted" } else { "{last_rack + 1}: {too_many_spaces}" }
}

test "names are refused just if their line gives over 10,000, however they're written" {
  (keyword, other) =
    each(("aisles", "levels X"), ("levels", "aisles X"), ("slots", "aisles X\nlevels X"))
  over = each(0, 1)
  names = each(
    "1-{10_000 + over}",
    "P{9999 + over}-P0",
    "1-5000 B1-B{5000 + over}",
    "1-{9974 + over} A-Z",
    "1-{9999 + over} Dock",
  )
  expect refusal("pattern X\n{keyword} {names}\n{other}\nrack bay 1")
    == if over == 0 { "accepted" } else { "2: {too_many_names}" }
}

test "a distance is refused just if it's over 10,000" {
  (bays, levels) = (each(1, 10_000, 10_001), each(1, 10_000, 10_001))
  expect refusal("{start}rack bay 1\nnearby bays {bays} levels {levels}")
    == if max(bays, levels) <= 10_000 { "accepted" } else { "5: {too_far}" }
}

test "a missing space or a tunnel may run far past the racks" {
  expect codes(
    "{start}rack aisle 01 bays 1-4\nmissing bays 2-2000000000\ntunnel bays 1-2000000000 level A"
  ) == "01L1B 01L1C"
}

test "a missing space that's only under a rack is refused" {
  expect refusal("{start}rack bay 1 level C\nmissing bay 1 level A") == "5: there's no rack there"
}

test "an unknown keyword, or a line that's left out, is refused" {
  expect refusal("{start}shelf 4").starts_with("4: 'shelf' isn't one of: aisles, levels, ")
  expect refusal(start) == "0: there's no 'rack' line"
  expect refusal("") == "0: there's no 'aisles' line"
}

// The `slots` line comes after those that refer to it.
fn with_slots(lines: Str) -> Text {
  "aisles 1\nlevels A-B\npattern \{bay}\{level}\{slot}\n{lines}\nslots L M R"
}

test "a rack or a missing space takes the slots that it gives, or else all of them" {
  expect codes(with_slots("rack bays 1-2 level A")) == "1AL 1AM 1AR 2AR 2AM 2AL"
  expect codes(with_slots("rack bay 1 slots M-L\nrack bay 2 level B slot R"))
    == "1AL 1AM 1BL 1BM 2BR"
  expect codes(with_slots("rack bay 1\nmissing slot M")) == "1AL 1AR 1BL 1BR"
  expect codes(with_slots("rack bay 1\nmissing level B")) == "1AL 1AM 1AR"
}

test "a tunnel takes whole beams, however short they are" {
  expect codes(
    with_slots("rack bay 1\nrack bay 3 slot R\ntunnel bay 1 level A\ntunnel bay 3 level A")
  ) == "1BL 1BM 1BR 3BR"
}

test "a mistake about slots is refused with its line" {
  (line, message) = each(
    ("tunnel bay 1 level A slot L", "a tunnel takes whole beams, so it can't give slots"),
    ("tunnel bay 1 level A slots L-R", "a tunnel takes whole beams, so it can't give slots"),
    ("rack bay 1 slot 1", "'1' isn't on the 'slots' line"),
    ("missing slot R", "there's no rack there"),
    (
      "missing slot L slot M",
      "expected aisle, side, bay, level and slot once each at most, but found 'slot'",
    ),
  )
  expect refusal(with_slots("rack bays 1-4 slots L-M\n{line}")) == "5: {message}"
  expect refusal(with_slots("rack bay 1\nslots 1-2")) == "6: 'slots' is already on line 5"
}

test "a pattern can't have a slot unless the slots are named" {
  expect refusal("aisles 1\nlevels A\npattern \{bay}\{slot}\nrack bay 1")
    == "3: there's no 'slots' line to name the slots"
}

test "each slot counts as a space" {
  site = "aisles 1-100\nlevels 1-10\nslots 1-3\npattern \{aisle}-\{bay:2}-\{level}-\{slot}\n"
  expect refusal("{site}rack bays 1-667\nmissing bays 3-667") == "5: {too_many_spaces}"
  expect refusal("{site}rack bays 1-666\nrack bay 667 slots 1-2") == "accepted"

  widest = "aisles 1-10000\nlevels 1-10000\nslots 1-10000\npattern X\n"
  expect refusal("{widest}rack bays 1-{Size.largest()}") == "5: {too_many_spaces}"
}
