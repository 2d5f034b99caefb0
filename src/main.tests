// These tests run the real main on a simulated machine. They cover the two commands and what they
// write, and end_to_end/ has a file for each other subject.
import server/scenarios {
  CommandResult, check_all_or_nothing, check_concurrent, read_file, run_command, start_command,
  write_file,
}

pub const small = """
  aisles 01-02
  levels A-B
  pattern W-\{aisle}-\{bay:2}-\{level}
  rack aisle 01 bays 1-3
  rack aisle 02 side left bays 1-3
  missing aisle 01 bay 2 level B
  tunnel bay 3 level A
  """

// Runs the scene on a machine whose file `layout` holds `small`.
pub fn with_tool(scene: fn()) {
  scenarios.run(main, autostart: false, files: [("layout", small)], scene)
}

pub fn refusal(exit_code: Int, message: Str) -> CommandResult {
  CommandResult { exit_code, stderr: "racklabels: {message}\n" }
}

// Returns the cells of each row after the header.
pub fn csv_rows(path: Str) -> List<List<Text>> {
  text = read_file(path) else panic("{path} wasn't written")
  text.lines()[1..].map(line => line.split(',').map(cell => "{cell}"))
}

test "list prints every location in walking order" with scenarios {
  expected = """
    sequence  location   check  aisle  side   bay  level  label
    1         W-01-01-A  73     01     left   1    A      new
    2         W-01-01-B  56     01     left   1    B      new
    3         W-01-02-A  61     01     right  2    A      new
    4         W-01-03-B  45     01     left   3    B      new
    5         W-02-03-B  72     02     left   3    B      new
    6         W-02-01-A  22     02     left   1    A      new
    7         W-02-01-B  16     02     left   1    B      new

    """
  with_tool(() => {
    expect run_command("list layout") == CommandResult { stdout: expected }
  })
}

test "from_front counts the bays of one side, whether or not they have racks" with scenarios {
  (numbering, expected) = each(("odd-left", "2 2"), ("odd-right", "2 2"), ("per-side", "3 3 4 4"))
  with_tool(() => {
    write_file(
      "layout",
      "aisles 1\nlevels A\npattern \{side}\{bay}\nrack bays 3-4\nnumbering {numbering}",
    )
    expect run_command("write layout --out labels").exit_code == 0
    expect csv_rows("labels/import.csv").map(row => row[8]).join(" ") == expected
  })
}

test "list gives each slot a row, in the order that they're passed" with scenarios {
  beams = """
    aisles 01-02
    levels A-B
    slots 1-3
    pattern \{aisle}-\{bay:2}-\{level}-\{slot}
    rack aisle 01 bays 1-2
    missing aisle 01 bay 1 level B slot 2
    rack aisle 02 bays 1-4 level A slots 1-2
    """
  expected = """
    sequence  location   check  aisle  side   bay  level  slot  label
    1         01-01-A-1  12     01     left   1    A      1     installed
    2         01-01-A-2  34     01     left   1    A      2     installed
    3         01-01-A-3  56     01     left   1    A      3     installed
    4         01-01-B-1  78     01     left   1    B      1     installed
    5         01-01-B-3  13     01     left   1    B      3     installed
    6         01-02-A-3  68     01     right  2    A      3     installed
    7         01-02-A-2  57     01     right  2    A      2     installed
    8         01-02-A-1  24     01     right  2    A      1     installed
    9         01-02-B-3  58     01     right  2    B      3     installed
    10        01-02-B-2  23     01     right  2    B      2     installed
    11        01-02-B-1  14     01     right  2    B      1     installed
    12        02-03-A-2  16     02     left   3    A      2     installed
    13        02-03-A-1  48     02     left   3    A      1     installed
    14        02-04-A-1  25     02     right  4    A      1     installed
    15        02-04-A-2  38     02     right  4    A      2     installed
    16        02-01-A-2  15     02     left   1    A      2     installed
    17        02-01-A-1  67     02     left   1    A      1     installed
    18        02-02-A-1  26     02     right  2    A      1     installed
    19        02-02-A-2  37     02     right  2    A      2     installed

    """
  old = expected.lines().map(line => line.words().list()[1..3].join(",")).join("\n")
  with_tool(() => {
    write_file("layout", beams)
    write_file("old", old)
    expect run_command("list layout --installed old") == CommandResult { stdout: expected }
  })
}

test "both tables have a slot after the level, and a beam may gain slots" with scenarios {
  start = """
    aisles 01
    levels A-C
    slots L M R
    pattern \{aisle}-\{bay:2}-\{level}-\{slot}
    rack bays 1-4
    tunnel bays 3-4 levels A-B
    roll 20
    digits 3
    """
  with_tool(() => {
    write_file("layout", "{start}\nrack bays 5-6 slots L-M\nmissing bay 1 slot R")
    expect run_command("write layout --out first") == CommandResult {
      stdout: "33 locations: 33 new labels on 2 rolls, and 0 already installed\n",
    }

    expect read_file("first/import.csv")?.lines().first()
      == "sequence,location,check,aisle,side,bay,level,slot,label,from_front"
    expect read_file("first/rolls.csv")?.lines().first()
      == "roll,position,location,check,aisle,side,bay,level,slot,stick_on,arrow"

    write_file("layout", "{start}\nrack bays 5-6")
    expect run_command("write layout --installed first/import.csv --out second") == CommandResult {
      stdout: "42 locations: 9 new labels on 1 roll, and 33 already installed\n",
    }
  })
}

test "a large site gets numbers with two slots, and is told what to choose for three"
    with scenarios {
  set_time_limit(120s)
  site = """
    aisles 01-12
    levels A-F
    pattern \{aisle}-\{bay:2}-\{level}-\{slot}
    rack bays 1-60
    tunnel bays 29-32 levels A-B
    """
  with_tool(() => {
    write_file("layout", "{site}\nslots 1-2")
    expect run_command("write layout --out site") == CommandResult {
      stdout: "8,448 locations: 8,448 new labels on 12 rolls, and 0 already installed\n",
    }

    write_file("layout", "{site}\nslots 1-3")
    expect run_command("list layout").stderr
      .ends_with("try 'digits 3', a smaller 'nearby' or another 'seed'\n")
  })
}

const six_levels = "levels A-F\n" + `pattern {aisle}-{bay:2}-{level}-{slot}`

test "a tunnel can be closed in a large site with two slots" with scenarios {
  set_time_limit(120s)
  closed = "{six_levels}\naisles 01-12\nslots 1-2\nrack bays 1-60"
  with_tool(() => {
    write_file("layout", "{closed}\ntunnel bays 29-32 levels A-B")
    expect run_command("write layout --out first").exit_code == 0

    write_file("layout", closed)
    expect run_command("write layout --installed first/import.csv --out second") == CommandResult {
      stdout: "8,640 locations: 192 new labels on 12 rolls, and 8,448 already installed\n",
    }
  })
}

test "a bay's labels can be replaced among crowded ones with three slots" with scenarios {
  racks = "aisles 11-12\nslots 1-3\nrack aisle 11 bays 7-8\nrack aisle 12 bays 3-12"

  // Each line has a bay's numbers, from A-1 to F-3. Bay 12-08 has none.
  bays = """
    11-07  92 11 93  35 26 55  23 82 63  18 90 76  40 57 41  83 98 70
    11-08  74 87 44  17 49 10  31 97 46  84 25 69  77 99 88  56 34 51
    12-03  82 49 31  40 35 62  87 60 88  42 99 52  55 71 65  66 14 32
    12-04  10 58 20  77 96 79  44 73 16  11 27 50  33 12 47  45 70 83
    12-05  74 60 56  21 18 93  54 20 75  97 84 67  44 37 40  10 43 98
    12-06  92 33 87  36 42 50  83 19 71  22 30 23  88 96 68  59 64 51
    12-07  37 22 19  72 30 84  89 41 33  53 70 46  92 28 81  85 61 52
    12-09  64 53 98  51 66 59  96 77 60  11 62 31  65 54 49  70 47 30
    12-10  71 20 76  32 43 82  25 92 44  80 58 87  91 83 21  84 99 55
    12-11  36 77 10  80 93 88  55 19 42  76 20 74  33 71 23  51 22 64
    12-12  62 94 65  21 57 79  73 38 81  48 61 99  86 14 40  35 98 11
    """
  var kept = "location,check\n"
  for line in bays.lines() {
    words = line.words().list()
    for at, check in words[1..] {
      kept.add("{words[0]}-{Char("ABCDEF"[at / 3])}-{at % 3 + 1},{check}\n")
    }
  }

  with_tool(() => {
    write_file("layout", "{six_levels}\n{racks}\nnearby bays 2 levels 1")
    write_file("kept", kept)
    expect run_command("write layout --installed kept --out bay") == CommandResult {
      stdout: "216 locations: 18 new labels on 1 roll, and 198 already installed\n",
    }
  })
}

test "the roll sheet says where each new label goes" with scenarios {
  expected = """
    roll,position,location,check,aisle,side,bay,level,stick_on,arrow
    1,1,W-01-01-A,73,01,left,1,A,beam,none
    1,2,W-01-01-B,56,01,left,1,B,beam,none
    1,3,W-01-02-A,61,01,right,2,A,beam,none
    2,1,W-01-03-B,45,01,left,3,B,upright,up
    3,1,W-02-03-B,72,02,left,3,B,upright,up
    3,2,W-02-01-B,16,02,left,1,B,beam,none

    """
  with_tool(() => {
    write_file("layout", "{small}\nroll 3\ninstalled W-02-01-A 22")
    expect run_command("write layout --out labels").exit_code == 0
    expect read_file("labels/rolls.csv") == expected.replace("\n", "\r\n")
  })
}

test "write makes a file for each roll, and says what it made" with scenarios {
  with_tool(() => {
    write_file("layout", "{small}\ninstalled W-02-01-A 22")
    expect run_command("write layout --out labels")
      == CommandResult { stdout: "7 locations: 6 new labels on 2 rolls, and 1 already installed\n" }
    expect read_file("labels/roll-1-aisle-01.zpl")?.count("^XA") == 4
    expect read_file("labels/roll-2-aisle-02.zpl")?.count("^XA") == 2
  })
}

test "a code that won't fit on a label is refused" with scenarios {
  code = "X".repeat(32)
  with_tool(() => {
    write_file("long", "aisles 1\nlevels A\nrack bay 1\npattern {code}")
    expect run_command("write long --out labels")
      == refusal(1, "{code} won't fit on a label, which holds 31 characters")
    expect read_file("labels/import.csv") is none
  })
}

const dashed = "aisles 01\nlevels A-B\npattern AC-\{aisle}-\{bay:2}-\{level}\nrack bays 1-2"

test "the barcode line changes neither the list nor the tables" with scenarios {
  expected = """
    sequence  location    check  aisle  side   bay  level  label
    1         AC-01-01-A  73     01     left   1    A      new
    2         AC-01-01-B  56     01     left   1    B      new
    3         AC-01-02-A  61     01     right  2    A      new
    4         AC-01-02-B  45     01     right  2    B      new

    """
  style = each("full", "compact")
  with_tool(() => {
    write_file("layout", dashed)
    expect run_command("write layout --out plain").exit_code == 0

    write_file("layout", "{dashed}\nbarcode {style}")
    expect run_command("list layout") == CommandResult { stdout: expected }
    expect run_command("write layout --out styled").exit_code == 0
    for table in ["import.csv", "rolls.csv"] {
      expect read_file("styled/{table}") == read_file("plain/{table}")
    }

    roll = "roll-1-aisle-01.zpl"
    expect (read_file("styled/{roll}") == read_file("plain/{roll}")) == (style == "full")
  })
}

test "with compact barcodes, an installed label is still declared by its whole code"
    with scenarios {
  with_tool(() => {
    write_file("layout", "{dashed}\nbarcode compact\ninstalled AC0101A 47")
    expect run_command("list layout")
      == refusal(1, "installed label AC0101A (47) isn't a location in this layout")
  })
}

test "a site grows with compact barcodes, and no installed label is printed again" with scenarios {
  set_time_limit(120s)
  site = """
    aisles 01-12
    levels A-F
    slots 1-2
    pattern Dry \{aisle}/\{bay:2}.\{level}_\{slot}
    tunnel bays 29-32 levels A-B
    """
  first_style = each("compact", "full")
  with_tool(() => {
    write_file("layout", "{site}\nrack bays 1-40\nbarcode {first_style}")
    expect run_command("write layout --out first") == CommandResult {
      stdout: "5,568 locations: 5,568 new labels on 12 rolls, and 0 already installed\n",
    }

    write_file("layout", "{site}\nrack bays 1-60\nbarcode compact")
    expect run_command("write layout --installed first/import.csv --out second") == CommandResult {
      stdout: "8,448 locations: 2,880 new labels on 12 rolls, and 5,568 already installed\n",
    }
  })
}

test "the limit on a code's size counts what a compact barcode leaves out" with scenarios {
  pattern = `NORTH-HALL-CHILLED-STORE-{aisle}-{bay:2}-{level}`
  with_tool(() => {
    write_file("long", "aisles 01\nlevels A\npattern {pattern}\nrack bays 1-2\nbarcode compact")
    expect run_command("write long --out labels") == refusal(
      1,
      "NORTH-HALL-CHILLED-STORE-01-01-A won't fit on a label, which holds 31 characters",
    )
  })
}

test "a code with no letter or digit is refused just if it would get a compact barcode"
    with scenarios {
  bare = "aisles 01\nlevels A\npattern -/-\nrack bay 1"
  with_tool(() => {
    write_file("layout", "{bare}\nbarcode compact")
    expect run_command("write layout --out bare")
      == refusal(1, "-/- has no letter or digit for a compact barcode: change the pattern")
    expect read_file("bare/import.csv") is none
    expect run_command("list layout").exit_code == 0

    write_file("full", bare)
    expect run_command("write full --out first").exit_code == 0
    expect run_command("write layout --installed first/import.csv --out second").exit_code == 0
  })
}

test "two labels that would scan alike are refused, and nothing is written" with scenarios {
  site = "aisles 1-11\nlevels A\npattern \{aisle}-\{bay}-\{level}\nrack bays 1-11"
  both = "1-11-A and 11-1-A have the same compact barcode, 111A"
  with_tool(() => {
    write_file("full", site)
    write_file("layout", "{site}\nbarcode compact")
    expect run_command("write layout --out labels")
      == refusal(1, "{both}: change the pattern or the names, or use 'barcode full'")
    expect read_file("labels/import.csv") is none

    // The codes themselves differ.
    expect run_command("list layout") == run_command("list full")
    expect run_command("write full --out labels").exit_code == 0
  })
}

test "an earlier run's folder is left as it is" with scenarios {
  with_tool(() => {
    expect run_command("write layout --out labels").exit_code == 0
    first = read_file("labels/import.csv")
    write_file("layout", "{small}\nseed 2")
    expect run_command("write layout --out labels")
      == refusal(3, "can't write labels: it already exists")
    expect read_file("labels/import.csv") == first
  })
}

test "a layout that's refused writes nothing" with scenarios {
  with_tool(() => {
    write_file("layout", "{small}\ninstalled W-01-03-A 12")
    expect run_command("write layout --out labels")
      == refusal(1, "installed label W-01-03-A (12) isn't a location in this layout")
    expect read_file("labels/import.csv") is none
  })
}

test "a layout that's too large is refused with its line, and writes nothing" with scenarios {
  over = "the 'rack' lines can describe 2,000,000 spaces in all, and this one takes them over"
  (aisles, rack, message) = each(
    ("01", "bays 1-2000000000", "4: {over}"),
    ("1-2000000000", "aisle 1 bays 1-2", "1: a line can give 10,000 names at most"),
  )
  with_tool(() => {
    write_file("slip", "aisles {aisles}\nlevels A\npattern \{aisle}-\{bay}-\{level}\nrack {rack}\n")
    expect run_command("list slip") == refusal(1, "slip:{message}")
    expect run_command("write slip --out labels") == refusal(1, "slip:{message}")
    expect read_file("labels/import.csv") is none
  })
}

test "a range that leaves out one of its aisles is refused with its line, and writes nothing"
    with scenarios {
  site = "aisles 01-03 07 04-06\nlevels A\n" + `pattern {aisle}-{bay:2}-{level}`
  refused = refusal(
    1,
    "layout:4: '01-07' leaves out aisle 04, which isn't between its ends on the 'aisles' line",
  )
  with_tool(() => {
    write_file("layout", "{site}\nrack aisles 01-07 bays 1-2")
    expect run_command("list layout") == refused
    expect run_command("write layout --out labels") == refused
    expect read_file("labels/import.csv") is none

    write_file("layout", "{site}\nrack aisles 01-06 bays 1-2")
    expect run_command("write layout --out labels") == CommandResult {
      stdout: "14 locations: 14 new labels on 7 rolls, and 0 already installed\n",
    }
  })
}

test "bays that go up one side and back down the other are refused, and write nothing"
    with scenarios {
  around = """
    aisles P1-P2
    levels A
    pattern \{aisle}-\{side}\{bay:2}-\{level}
    numbering per-side
    rack aisle P1 bays 1-3
    rack aisle P2 side left bays 1-3
    rack aisle P2 side right bays 4-6
    """
  refused = refusal(
    1,
    "layout: in aisle P2, every bay on one side is higher than every bay on the other, "
      + "but with 'per-side' both sides count from the front",
  )
  with_tool(() => {
    write_file("layout", around)
    expect run_command("list layout") == refused
    expect run_command("write layout --out labels") == refused
    expect read_file("labels/import.csv") is none

    // This is how README.md says to describe an aisle that's truly staggered.
    write_file("layout", "{around}\nrack aisle P2 bay 3\nmissing aisle P2 side right bay 3")
    expect run_command("write layout --out labels") == CommandResult {
      stdout: "12 locations: 12 new labels on 2 rolls, and 0 already installed\n",
    }
  })
}

test "a layout and a file that only come close to those slips are accepted" with scenarios {
  fine = """
    aisles 01 03 02
    levels G A-B
    pattern \{aisle}\{side}\{bay}\{level}
    numbering per-side
    rack aisles 01-02 side left bay 1 levels G-A
    rack aisle 01 side right bays 1-2 level G
    missing aisle 01 side right bay 1
    """
  old = "position,location,check\n1,01L1G,12\n2,01L1A,34\n3,01R2G,56\n"
    + "4,03L1G,78\n5,03L1A,13\n6,02L1G,24\n7,02L1A,57\n"
  expected = """
    sequence  location  check  aisle  side   bay  level  label
    1         01L1G     12     01     left   1    G      installed
    2         01L1A     34     01     left   1    A      installed
    3         01R2G     56     01     right  2    G      installed
    4         03L1G     78     03     left   1    G      installed
    5         03L1A     13     03     left   1    A      installed
    6         02L1G     24     02     left   1    G      installed
    7         02L1A     57     02     left   1    A      installed

    """
  with_tool(() => {
    write_file("layout", fine)
    write_file("old", old)
    expect run_command("list layout --installed old") == CommandResult { stdout: expected }
  })
}

test "whatever fails, the folder is whole or isn't there" with scenarios {
  with_tool(() => check_all_or_nothing("write layout --out labels"))
}

test "two runs into one folder never mix their files" with scenarios {
  with_tool(() => {
    write_file("other", "{small}\nseed 2")
    check_concurrent("write layout --out labels", "write other --out labels", busy: ["busy"])
  })
}

test "a mistake exits with 1, and a wrong command or a file that can't be read with 2"
    with scenarios {
  with_tool(() => {
    write_file("bad", "{small}\nmissing bay 9")
    expect run_command("list bad") == refusal(1, "bad:8: there's no rack there")
    write_file("empty", "")
    expect run_command("list empty") == refusal(1, "empty: there's no 'aisles' line")
    expect run_command("list absent") == refusal(2, "absent: no such file or folder")
    expect run_command("write layout").exit_code == 2
    expect run_command("--help").stdout.contains("usage")
  })
}

test "a reader that goes away ends the tool with 141" with scenarios {
  with_tool(() => {
    process = start_command("list layout")
    process.close_output()
    expect process.wait_for_exit(1m) == 141
  })
}
