import ./layout

fn outcome(text: Str) -> Text {
  read = layout.parse(text)
  locations = make(read) catch refusal { return refusal.explain(read.naming) }
  locations.map(location => location.code).join(" ")
}

test "a pattern that runs two numbers together is refused where they'd collide" {
  racks = "aisles 1 11\nlevels A\nrack bay 1\nrack aisle 1 bay 11\n"
  expect outcome(racks + `pattern {aisle}{bay:2}`) == "101 111 1101"
  expect outcome(racks + `pattern {aisle}{bay}`)
    == "aisle 1 left bay 11 level A and aisle 11 left bay 1 level A would both be 111: change the pattern"
}

test "codes that differ only in case are the same code" {
  expect outcome("aisles A AB\nlevels bC C\nrack bay 1\n" + `pattern {aisle}{level}`)
    .contains("would both be ABC")
}

test "a rack that's too tall for two digits is refused, with a way out" {
  tall = "aisles 1\nlevels 1-28\nrack bays 1-2\n" + `pattern {bay}-{level}`
  expect outcome(tall)
    == "every check number clashes with one that's near 2-27: "
      + "try 'digits 3', a smaller 'nearby' or another 'seed'"
  expect outcome("{tall}\ndigits 3").ends_with("2-28")
}

test "a layout with nothing left is refused" {
  expect outcome("aisles 1\nlevels A\npattern X\nrack bay 1\nmissing aisle 1")
    == "the missing spaces and tunnels leave no locations"
}
