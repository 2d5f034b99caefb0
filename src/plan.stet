// Works out every location of a layout. Each output is written from this one list.
import ./board { are_nearby }
import ./checks
import ./crowds
import ./installed { Label }
import ./layout { Layout }
import ./naming { Naming, is_code_text }
import ./racks { Place }
import ./spoken { Check, clash }
import ./zpl

pub data Location { place: Place, code: Text, check: Check, is_installed: Bool }

// Why a layout that reads well can't be labeled.
pub type Refusal =
  | no_locations
  | same_code(code: Text, first: Place, second: Place)
  | installed(List<installed.Problem>)
  | no_number_left(Place)

spec fn Refusal.is_deserved(self, layout: Layout) -> Bool {
  match self {
    :no_locations => every place: Place { not layout.racks.is_real(place) }
    :same_code(code, first, second) => first != second
      and layout.racks.is_real(first)
      and layout.racks.is_real(second)
      and are_same_code(layout.naming.spelling(first), code)
      and are_same_code(layout.naming.spelling(second), code)
    :installed(problems) => problems.size > 0 and any places: Map<Text, Place> {
      is_directory(places, layout) and every problem in problems {
        problem.is_true(layout.installed, places, layout.naming, layout.checks)
      }
    }

    // The search isn't exhaustive, so this says only that the place is crowded.
    :no_number_left(place) => layout.racks.is_real(place)
      and not has_label(place, layout)
      and any crowd: List<Place> {
        crowds.is_crowd(crowd, place, layout.checks.nearby, spoken.pool_size(layout.checks.length))
          and every other in crowd {
            layout.racks.is_real(other)
              and (has_label(other, layout) or layout.racks.comes_before(other, place, layout.walk))
          }
      }
  }
}

spec fn has_label(place: Place, layout: Layout) -> Bool {
  any label in layout.installed { label.code == layout.naming.spelling(place) }
}

// Whether the map has each real place under its code, and nothing else.
spec fn is_directory(places: Map<Text, Place>, layout: Layout) -> Bool {
  (every code, place in places {
    layout.racks.is_real(place) and code == layout.naming.spelling(place)
  })
    and every place: Place {
      if layout.racks.is_real(place) {
        any _, listed in places { listed == place }
      }
    }
}

// Returns the locations in walking order.
pub fn make(layout: Layout) -> List<Location> {
  // Every real place is listed once, and nothing else is.
  claim if succeeds {
    every place: Place {
      result.any(each => each.place == place) == layout.racks.is_real(place)
    }
  }

  claim if succeeds {
    every i in 0..result.size {
      every j in 0..i { result[i].place != result[j].place }
    }
  }

  // They're in walking order.
  claim if succeeds { is_in_walking_order(result, layout) }

  // Each has the code that the pattern gives its own place, with only the characters allowed.
  claim if succeeds {
    every each in result {
      each.code == layout.naming.spelling(each.place) and is_code_text(each.code)
    }
  }

  // No two have the same code, even if case is ignored.
  claim if succeeds {
    every i in 0..result.size {
      every j in 0..i { not are_same_code(result[i].code, result[j].code) }
    }
  }

  // Nearby ones never share a check number, or have its digits reversed.
  claim if succeeds {
    every a in result {
      every b in result {
        if a.place != b.place and are_nearby(a.place, b.place, layout.checks.nearby) {
          not clash(a.check, b.check)
        }
      }
    }
  }

  // Every number has the layout's count of digits, and no new one begins with 0.
  claim if succeeds {
    every each in result {
      each.check.length() == layout.checks.length
        and (each.is_installed or each.check.suits_a_new_label(layout.checks.length))
    }
  }

  // An installed label keeps its number, and no other location is taken to have a label.
  claim if succeeds {
    every label in layout.installed {
      any each in result {
        each.code == label.code and each.check == label.check and each.is_installed
      }
    }
  }

  claim if succeeds {
    every each in result {
      if each.is_installed {
        any label in layout.installed { label.code == each.code }
      }
    }
  }

  // A label is never taken as installed at a place other than the one that its row gives.
  claim if succeeds {
    every label in layout.installed {
      every each in result {
        if each.code == label.code { label.hangs_at(each.place, layout.naming) }
      }
    }
  }

  // Whatever a refusal says is so.
  claim if fails refusal { refusal.is_deserved(layout) }

  places = layout.racks.in_walking_order(layout.walk)
  if places.is_empty() { fail Refusal.no_locations }
  codes = unique_codes(places, layout.naming)
  directory = by_code(codes, places)
  prove is_directory(directory, layout)
  kept = installed.keep(layout.installed, directory, layout.naming, layout.checks) catch problems {
    fail Refusal.installed(problems.all)
  }

  board = checks.fill(kept, places, layout.checks) catch stuck {
    fail Refusal.no_number_left(stuck.place)
  }

  List.filled_by(places.size, at => Location {
    place: places[at],
    code: codes[at],
    check: board.checks[places[at]],
    is_installed: kept.checks.has(places[at]),
  })
}

// The spec's own cases, which hold whatever `nearby` says and however `are_nearby` is defined: a
// picker who's a shelf too high or low, or facing the wrong way, never reads the right number.
pub proof fn above_and_across_differ(layout: Layout) {
  claim if make(layout) returns locations {
    every a in locations {
      every b in locations {
        if a.place != b.place
            and a.place.aisle == b.place.aisle
            and a.place.depth == b.place.depth {
          a.check != b.check and a.check != b.check.reversed()
        }
      }
    }
  }
}

// A layout is never refused once all its own labels are declared, with any of the import file's
// cells.
pub proof fn its_own_labels_are_accepted(layout: Layout, labels: List<Label>) {
  claim if make(layout) returns locations and are_labels_of(labels, locations, layout.naming) {
    not (make(Layout { ..layout, installed: labels }) fails)
  }

  if make(layout) returns locations and are_labels_of(labels, locations, layout.naming) {
    if make(Layout { ..layout, installed: labels }) fails refusal {
      // Each reason for a refusal is ruled out in turn.
      prove refusal is not :no_locations
      prove refusal is not :same_code(_, _, _)  // The codes are the same as before.
      prove refusal is not :no_number_left(_)   // No location needs a new number.
      if refusal is :installed(problems) {
        prove problems[0] is not :unknown_code(_)
        prove problems[0] is not :wrong_length(_)
        prove problems[0] is not :moved(_, _)
        prove problems[0] is not :two_numbers(_, _)
        prove every places: Map<Text, Place> {
          if is_directory(places, layout) {
            every label in labels {
              any each in locations {
                places.get(label.code) == each.place and label.check == each.check
              }
            }
          }
        }

        prove problems[0] is not :too_alike(_, _, _)  // The first run kept them apart.
      }
    }
  }
}

// No code, check number or place in the list depends on the printer's settings, such as `barcode`.
pub proof fn the_printer_is_ignored(layout: Layout, printer: zpl.Printer) {
  claim if make(layout) returns locations {
    make(Layout { ..layout, printer }) returns same and same == locations
  }
}

spec fn are_labels_of(labels: [Label], locations: [Location], naming: Naming) -> Bool {
  labels.size == locations.size and every at, label in labels {
    label.code == locations[at].code
      and label.check == locations[at].check
      and label.hangs_at(locations[at].place, naming)
  }
}

pub spec fn is_in_walking_order(locations: [Location], layout: Layout) -> Bool {
  every i in 0..locations.size {
    every j in 0..i {
      layout.racks.comes_before(locations[j].place, locations[i].place, layout.walk)
    }
  }
}

// Many warehouse systems ignore case, so codes that differ only in that count as the same.
pub spec fn are_same_code(a: [u8], b: [u8]) -> Bool {
  a.size == b.size and every at in 0..a.size { a[at].upper_ascii() == b[at].upper_ascii() }
}

fn unique_codes(places: [Place], naming: Naming) -> List<Text> {
  claim if succeeds { result.size == places.size }
  claim if succeeds {
    every at, code in result { code == naming.spelling(places[at]) and is_code_text(code) }
  }

  claim if succeeds {
    every i in 0..result.size {
      every j in 0..i { not are_same_code(result[i], result[j]) }
    }
  }

  claim if fails refusal {
    refusal is :same_code(code, first, second) and any i in 0..places.size {
      places[i] == second
        and places[..i].has(first)
        and code == naming.spelling(second)
        and are_same_code(naming.spelling(first), code)
    }
  }

  var codes = List<Text>(), owners = Map<Text, Place>()
  for at, place in places {
    invariant codes.size == at and every code in codes { owners.has(code.upper_ascii()) }
    invariant every key, owner in owners {
      places[..at].has(owner) and are_same_code(naming.spelling(owner), key)
    }

    invariant every i in 0..at {
      every j in 0..i { not are_same_code(codes[i], codes[j]) }
    }

    code = naming.code(place)
    key = code.upper_ascii()
    if owners.get(key) is some(first) { fail Refusal.same_code(code, first, place) }
    owners[key] = place
    codes.push(code)
  }

  codes
}

fn by_code(codes: [Text], places: [Place]) -> Map<Text, Place> {
  require codes.size == places.size
  claim every code, place in result {
    any at in 0..codes.size { codes[at] == code and places[at] == place }
  }

  claim every code in codes { result.has(code) }

  Map.of_pairs(List.filled_by(codes.size, at => (codes[at], places[at])))
}

// Returns a line for each thing that's wrong.
pub fn Refusal.explain(self, layout: Layout) -> Text {
  naming = layout.naming
  match self {
    :no_locations => "the missing spaces and tunnels leave no locations"
    :same_code(code, first, second) => {
      both = "{naming.describe(first)} and {naming.describe(second)}"
      "{both} would both be {code}: change the pattern"
    }
    :installed(problems) => problems.map(problem => problem.explain(naming)).join("\n")
    :no_number_left(place) => {
      advice = "try {ways_to_make_room(layout)}"
      "found no check number for {naming.code(place)} that's clear of its neighbors: {advice}"
    }
  }
}

// Lists the changes that could free a check number, and that this layout hasn't made already.
fn ways_to_make_room(layout: Layout) -> Text {
  has_labels = not layout.installed.is_empty()
  nearby = layout.checks.nearby
  var ways = List<Text>()
  if has_labels { ways.push("undeclaring installed labels near it") }
  if layout.checks.length == 2 {
    ways.push(if has_labels { "'digits 3' with none installed" } else { "'digits 3'" })
  }

  if nearby.bays > 1 or nearby.levels > 1 { ways.push("a smaller 'nearby'") }
  if ways.is_empty() { "another 'seed'" } else { "{ways.join(", ")} or another 'seed'" }
}
