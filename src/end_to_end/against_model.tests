// Compares every file that the program writes with what model.tests says it should hold.
import server/scenarios { read_file, run_command, write_file }
import ../main { csv_rows, refusal, with_tool }
import ../model { Area, Spot, Warehouse }

fn spot_cells(warehouse: Warehouse, spot: Spot, check: Str) -> Text {
  side = if spot.is_left { "left" } else { "right" }
  slot = if warehouse.slots is none { "" } else { ",{spot.slot}" }
  "{warehouse.code(spot)},{check},{spot.aisle},{side},{spot.bay},{spot.level}{slot}"
}

// Compares a run's import file with the model, and returns each code's check number.
fn check_import(folder: Str, warehouse: Warehouse, kept: Map<Text, Text>) -> Map<Text, Text> {
  spots = warehouse.walk()
  rows = csv_rows("{folder}/import.csv")
  expect rows.size == spots.size
  for at, spot in spots {
    check = rows[at][2]
    installed = kept.get(warehouse.code(spot))
    label = if installed is none { "new" } else { "installed" }
    expect rows[at].join(",")
      == "{at + 1},{spot_cells(warehouse, spot, installed else check)},{label},{spot.column}"
    expect check.size == if warehouse.has_three_digits { 3 } else { 2 }
    backward = check.bytes.reversed()
    for before in 0..at {
      theirs = rows[before][2]
      if warehouse.are_near(spot, spots[before]) {
        expect theirs != check and theirs.bytes != backward
      }
    }
  }

  Map.of(rows, row => (row[1], row[2]))
}

fn check_label(label: Str, warehouse: Warehouse, spot: Spot, check: Str, position: Str) {
  size = if warehouse.is_300_dpi { "^PW1200^LL600" } else { "^PW812^LL406" }
  expect label.starts_with("^XA{size}")
  expect label.contains("^GD") == warehouse.has_arrow(spot)
  code = warehouse.code(spot)
  slot = if warehouse.slots is none { "" } else { " SLOT {spot.slot}" }
  mount = if warehouse.has_arrow(spot) {
    "LEVEL {spot.level}{slot}|{position}, on upright"
  } else {
    "{position}, on beam"
  }

  fields = label.lines().filter_map(line => line.cut_text("^FD").1?.trim_suffix("^FS"))
  expect fields.join("|") == "{code}|{warehouse.barcode(spot)}|{check}|{mount}"
}

// Compares a run's rolls and their sheet with the model, and with the import file's numbers.
fn check_rolls(folder: Str, warehouse: Warehouse, spots: [Spot], checks: Map<Text, Text>) {
  expected = warehouse.rolls(spots)
  var sheet = List<Text>()
  for index, roll in expected {
    number = (index + 1).zero_pad("{expected.size}".size)
    file = read_file("{folder}/roll-{number}-aisle-{roll[0].aisle}.zpl") else ""
    printed = file.split_text("^XZ\n").filter(label => label != "")
    labels = if warehouse.is_rewound { printed.reversed() } else { printed }
    expect labels.size == roll.size
    for at, spot in roll {
      check = checks[warehouse.code(spot)]
      position = "roll {index + 1}, label {at + 1} of {roll.size}"
      check_label(labels[at], warehouse, spot, check, position)
      mount = if warehouse.has_arrow(spot) { "upright,up" } else { "beam,none" }
      sheet.push("{index + 1},{at + 1},{spot_cells(warehouse, spot, check)},{mount}")
    }
  }

  expect csv_rows("{folder}/rolls.csv").map(row => row.join(",")) == sheet
}

// The second run has another seed, so only the labels that it's told to keep stay as they were.
fn check_two_runs(warehouse: Warehouse, one_in: model.Count) {
  spots = warehouse.walk()
  with_tool(() => {
    write_file("layout", warehouse.layout())
    first = run_command("write layout --out first")
    if spots.is_empty() {
      expect first == refusal(1, "the missing spaces and tunnels leave no locations")
      return
    }

    expect first.exit_code == 0
    checks = check_import("first", warehouse, Map())
    check_rolls("first", warehouse, spots, checks)

    var kept = Map<Text, Text>(), declared = "location,check\n"
    for at in 0..spots.size by one_in {
      code = warehouse.code(spots[at])
      kept[code] = checks[code]
      declared.add("{code},{checks[code]}\n")
    }

    write_file("kept", declared)
    write_file("layout", Warehouse { ..warehouse, seed: warehouse.seed +% 1 }.layout())
    expect run_command("write layout --installed kept --out second").exit_code == 0
    rest = spots.filter(spot => not kept.has(warehouse.code(spot)))
    check_rolls("second", warehouse, rest, check_import("second", warehouse, kept))
  })
}

test "every file matches the model, before and after some labels are installed" (
  warehouse: Warehouse,
  one_in: model.Count,
) with scenarios {
  set_time_limit(120s)
  check_two_runs(warehouse.made_acceptable(), one_in)
}

test "any file from a run is refused as the installed labels, or else keeps all that are up" (
  generated: Warehouse,
  one_in: model.Count,
) with scenarios {
  set_time_limit(120s)
  warehouse = generated.made_acceptable()
  spots = warehouse.walk()
  if spots.is_empty() { return }
  with_tool(() => {
    write_file("layout", warehouse.layout())
    expect run_command("write layout --out first").exit_code == 0
    rows = (read_file("first/import.csv") else "").lines().map(line => "{line}")
    write_file("kept", rows.chunks(one_in).map(some_rows => "{some_rows[0]}").join("\n"))
    expect run_command("write layout --installed kept --out second").exit_code == 0

    for file in ["import.csv", "rolls.csv"] {
      again = run_command("list layout --installed second/{file}")
      expect again.exit_code == 1 or again.stdout.count("installed") == spots.size
    }
  })
}

// Generated warehouses tend to be small, so this one is as full as the model allows. Its last bays
// begin above a tunnel.
fn full_warehouse(numbering: model.Numbering) -> Warehouse {
  low = Area { aisles: none, is_left: none, bays: (1, 7), levels: none, slots: none }
  Warehouse {
    aisles: 4,
    slots: none,
    racks: [low, Area { ..low, bays: (8, 9), levels: (2, 4) }],
    gaps: [
      :tunnel(Area { ..low, bays: (7, 9) }, 1),
      :missing(Area { ..low, aisles: (2, 2), bays: (1, 9) }),
    ],
    numbering,
    pattern: :aisle_first,
    has_own_side_names: true,
    is_one_way: false,
    has_three_digits: false,
    nearby: none,
    seed: 1,
    reach: 3,
    roll_size: 9,
    is_300_dpi: true,
    is_rewound: true,
    is_compact: false,
  }
}

test "every file matches the model in a full warehouse, with each way of numbering" with scenarios {
  set_time_limit(120s)
  warehouse = full_warehouse(each(model.Numbering.all))
  check_two_runs(Warehouse { ..warehouse, nearby: each((3, 1), (1, 3)) }, 2)
}

test "every file matches the model in a full warehouse that has slots" with scenarios {
  set_time_limit(120s)
  full = full_warehouse(each(model.Numbering.all))
  column = Area { aisles: none, is_left: none, bays: (3, 4), levels: none, slots: (2, 2) }
  warehouse = Warehouse { ..full, slots: each(2, 3), gaps: full.gaps + [:missing(column)] }
  check_two_runs(warehouse.made_acceptable(), 2)
}

test "every file matches the model in a full warehouse that has compact barcodes" with scenarios {
  set_time_limit(120s)
  full = full_warehouse(:odd_left)
  check_two_runs(Warehouse { ..full, pattern: each(model.Pattern.all), is_compact: true }, 2)
}

// The labels of `before` are on the racks. Each can stay just if `after` gives its code to the spot
// where it hangs.
fn check_renaming(before: Warehouse, after: Warehouse) {
  spots = Map.of(after.walk(), spot => (after.code(spot), spot))
  if before.walk().is_empty() or spots.is_empty() { return }
  astray = before.walk().filter(spot => spots.get(before.code(spot)) != spot)
  with_tool(() => {
    write_file("layout", before.layout())
    expect run_command("write layout --out first").exit_code == 0
    checks = check_import("first", before, Map())

    // The layout that wrote an import file always accepts it.
    expect run_command("write layout --installed first/import.csv --out same").exit_code == 0
    expect check_import("same", before, checks) == checks

    write_file("layout", after.layout())
    second = run_command("write layout --installed first/import.csv --out second")
    named = second.stderr.lines().map(line => "{line.words().list()[3]}")
    expect named == astray.map(spot => before.code(spot))
    if astray.is_empty() {
      _ = check_import("second", after, checks)
    } else {
      expect second.exit_code == 1 and read_file("second/import.csv") is none
    }
  })
}

test "a label stays installed just if its code still names its spot" (
  warehouse: Warehouse,
  numbering: model.Numbering,
  pattern: model.Pattern,
) with scenarios {
  set_time_limit(120s)
  before = warehouse.made_acceptable()
  check_renaming(before, Warehouse { ..before, numbering, pattern }.made_acceptable())
}

test "a label stays installed just if its code still names its spot, in a full warehouse"
    with scenarios {
  set_time_limit(120s)
  before = full_warehouse(each(model.Numbering.all))
  after = Warehouse {
    ..full_warehouse(each(model.Numbering.all)),
    pattern: each(model.Pattern.all),
  }

  check_renaming(before, after)
}
