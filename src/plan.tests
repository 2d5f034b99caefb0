import ./layout
import ./racks { Place }

fn outcome(text: Str) -> Text {
  read = layout.parse(text)
  locations = make(read) catch refusal { return refusal.explain(read) }
  locations.map(location => location.code).join(" ")
}

test "a pattern that runs two numbers together is refused where they'd collide" {
  racks = "aisles 1 11\nlevels A\nrack bay 1\nrack aisle 1 bay 11\n"
  expect outcome(racks + `pattern {aisle}{bay:2}`) == "101 111 1101"
  expect outcome(racks + `pattern {aisle}{bay}`)
    == "aisle 1 left bay 11 level A and aisle 11 left bay 1 level A would both be 111: change the pattern"
}

test "codes that differ only in case are the same code" {
  expect outcome("aisles A AB\nlevels bC C\nrack bay 1\n" + `pattern {aisle}{level}`)
    .contains("would both be ABC")
}

test "a rack that's too tall for two digits is refused, with a way out" {
  tall = "aisles 1\nlevels 1-28\nrack bays 1-2\n" + `pattern {bay}-{level}`
  expect outcome(tall)
    == "found no check number for 2-27 that's clear of its neighbors: "
      + "try 'digits 3', a smaller 'nearby' or another 'seed'"
  expect outcome("{tall}\ndigits 3").ends_with("2-28")
}

test "with labels installed, the way out doesn't lead to another refusal" {
  tall = "aisles 1\nlevels 1-28\nrack bays 1-2\ninstalled 1-1 47\n" + `pattern {bay}-{level}`
  expect outcome("{tall}\ndigits 3") == "installed label 1-1 (47) needs 'digits 2' in the layout"
  expect outcome(tall).ends_with(
    "try undeclaring installed labels near it, 'digits 3' with none installed, "
      + "a smaller 'nearby' or another 'seed'"
  )
}

test "a crowded place's advice has just the changes that its layout leaves open" {
  (digits, bays, levels) = (each(2, 3), each(1, 2), each(1, 2))
  has_label = each(false, true)
  read = layout.parse(
    "aisles 1\nlevels A\npattern X\nrack bay 1\ndigits {digits}\nnearby bays {bays} levels {levels}"
      + if has_label { "\ninstalled X {"4".repeat(digits)}" } else { "" }
  )

  place = Place { aisle: 0, depth: 0, side: :left, level: 0 }
  advice = Refusal.no_number_left(place).explain(read)
  expect advice.contains("undeclaring") == has_label
  expect advice.contains("'digits 3'") == (digits == 2)
  expect advice.contains("with none installed") == (digits == 2 and has_label)
  expect advice.contains("smaller 'nearby'") == (bays > 1 or levels > 1)
  expect advice.ends_with("try another 'seed'") or advice.ends_with("or another 'seed'")
}

// Each of these has 200,000,000 places nearby, nearly all of them empty.
test "a few locations far apart are quick, even with the widest 'nearby'" {
  wide = """
    aisles 1
    levels 1-10000
    pattern \{bay}-\{level}
    nearby bays 10000 levels 10000
    numbering per-side
    rack side left bay 1 level 10000
    rack side left bays 10001-10004 level 1
    """
  expect outcome(wide) == "1-10000 10001-1 10002-1 10003-1 10004-1"
}

const street = "aisles 1\nlevels A-B\nrack bays 1-10\n" + `pattern {bay} {level}`

test "installed labels keep their numbers, and the others keep clear of them" {
  locations = make(layout.parse("{street}\ninstalled 3 B 07\ninstalled 4 A 55\ninstalled 3 B 07"))
  expect locations
      .filter(each => each.is_installed)
      .map(each => "{each.code}={each.check.spelled()}")
    == ["3 B=07", "4 A=55"]
  near = locations.filter(each => each.place.depth <= 3 and not each.is_installed)
  expect near.size == 14 and not near.any(each => each.check.spelled() is "70" | "55")
}

test "installed labels that are far apart may share a number" {
  expect outcome("{street}\ninstalled 1 A 12\ninstalled 7 A 12").starts_with("1 A 1 B")
}

test "every installed label that can't stay is named" {
  declared = ["1 A 12", "2 B 21", "1 B 12", "1 A 13", "11 A 40", "9 A 123"]
  expect outcome(street + declared.map(each => "\ninstalled {each}").join("")) == """
    installed label 2 B (21) is too near 1 A (12): undeclare one to get it a new label
    installed label 1 B (12) is too near 1 A (12): undeclare one to get it a new label
    installed label 1 A (13) is also declared with 12
    installed label 11 A (40) isn't a location in this layout
    installed label 9 A (123) needs 'digits 3' in the layout
    """
}

test "a layout with nothing left is refused" {
  expect outcome("aisles 1\nlevels A\npattern X\nrack bay 1\nmissing aisle 1")
    == "the missing spaces and tunnels leave no locations"
}

test "a pattern that leaves out the slot is refused, and the refusal gives the slots" {
  expect outcome("aisles 1\nlevels A\nslots L R\nrack bay 1\n" + `pattern {bay}{level}`)
    == "aisle 1 left bay 1 level A slot L and aisle 1 left bay 1 level A slot R would both be 1A: "
      + "change the pattern"
}

test "installed slots are too near just if their beams are, whichever slots they are" {
  beams =
    "aisles 01\nlevels A\nslots 1-3\nrack bays 1-8\n" + `pattern {aisle}-{bay:2}-{level}-{slot}`
  (bay, first, second) = (each(1..=8), each(1..=3), each(1..=3))
  (one, other) = ("01-01-A-{first}", "01-0{bay}-A-{second}")
  said = outcome("{beams}\ninstalled {one} 47\ninstalled {other} 74")
  if one == other {
    expect said == "installed label {other} (74) is also declared with 47"
  } else if bay <= 6 {
    expect said.starts_with("installed label {other} (74) is too near {one} (47): ")
  } else {
    expect said.starts_with("01-01-A-1 01-01-A-2 01-01-A-3 01-02-A-3 ")
  }
}
