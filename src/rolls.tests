import ./layout
import ./plan

const start = "aisles 1-2\nlevels A-D\npattern \{aisle}\{bay}\{level}\n"

// Puts a ^ after each label that has an arrow, and a | between rolls.
fn stuck_on(lines: Str) -> Text {
  read = layout.parse(start + lines)
  divide(plan.make(read), read.rolls.size)
    .map(
      roll => roll.labels
        .map(label => {
          if is_high(label.place, read.racks, read.rolls) { "{label.code}^" } else { label.code }
        })
        .join(" ")
    )
    .join(" | ")
}

test "a roll ends with its aisle, or when it's full" {
  expect stuck_on("rack bays 1-4 level A") == "11A 12A 13A 14A | 23A 24A 21A 22A"
  expect stuck_on("rack bays 1-4 level A\nroll 3") == "11A 12A 13A | 14A | 23A 24A 21A | 22A"
}

test "installed labels aren't printed again" {
  expect stuck_on("rack bays 1-2 level A\ninstalled 11A 10\ninstalled 12A 20") == "21A 22A"
  expect stuck_on("rack aisle 1 bay 1 level A\ninstalled 11A 10") == ""
}

test "levels above the reach have arrows" {
  expect stuck_on("rack aisle 1 bay 1") == "11A 11B 11C^ 11D^"
  expect stuck_on("reach C\nrack aisle 1 bay 1") == "11A 11B 11C 11D^"
}

test "a shelf over a tunnel has an arrow, and one over a missing space doesn't" {
  expect stuck_on(
    "reach D\nrack aisle 1 bays 1-2 levels A-C\ntunnel bay 1 level A\nmissing bay 2 level A"
  ) == "11B^ 11C^ 12B 12C"
}

test "a tunnel counts under a rack that begins above it" {
  racks = "rack aisle 1 bays 1-4\nrack aisle 1 bays 5-6 levels B-D"
  expect stuck_on("{racks}\ntunnel bays 3-6 level A")
    .ends_with("13B^ 13C^ 13D^ 14B^ 14C^ 14D^ 15B^ 15C^ 15D^ 16B^ 16C^ 16D^")
}

test "a tunnel needn't touch the rack that it passes under" {
  expect stuck_on("rack aisle 1 bays 1-2 levels B-C\ntunnel bay 1 level A\nreach D")
    == "11B^ 11C^ 12B 12C"
}

test "a tunnel that runs far past the racks costs no more than one that ends with them" {
  expect stuck_on("rack aisle 1 bay 1\ntunnel bays 1-2000000000 level A") == "11B^ 11C^ 11D^"
}
