// Layouts that are refused with nothing written, and those that only come close.
import server/scenarios { CommandResult, read_file, run_command, write_file }
import ../main { refusal, small, with_tool }

test "a layout that's refused writes nothing" with scenarios {
  with_tool(() => {
    write_file("layout", "{small}\ninstalled W-01-03-A 12")
    expect run_command("write layout --out labels")
      == refusal(1, "installed label W-01-03-A (12) isn't a location in this layout")
    expect read_file("labels/import.csv") is none
  })
}

test "a code that won't fit on a label is refused" with scenarios {
  code = "X".repeat(32)
  with_tool(() => {
    write_file("long", "aisles 1\nlevels A\nrack bay 1\npattern {code}")
    expect run_command("write long --out labels")
      == refusal(1, "{code} won't fit on a label, which holds 31 characters")
    expect read_file("labels/import.csv") is none
  })
}

test "a layout that's too large is refused with its line, and writes nothing" with scenarios {
  over = "the 'rack' lines can describe 2,000,000 spaces in all, and this one takes them over"
  (aisles, rack, message) = each(
    ("01", "bays 1-2000000000", "4: {over}"),
    ("1-2000000000", "aisle 1 bays 1-2", "1: a line can give 10,000 names at most"),
  )
  with_tool(() => {
    write_file("slip", "aisles {aisles}\nlevels A\npattern \{aisle}-\{bay}-\{level}\nrack {rack}\n")
    expect run_command("list slip") == refusal(1, "slip:{message}")
    expect run_command("write slip --out labels") == refusal(1, "slip:{message}")
    expect read_file("labels/import.csv") is none
  })
}

test "a range that leaves out one of its aisles is refused with its line, and writes nothing"
    with scenarios {
  site = "aisles 01-03 07 04-06\nlevels A\n" + `pattern {aisle}-{bay:2}-{level}`
  refused = refusal(
    1,
    "layout:4: '01-07' leaves out aisle 04, which isn't between its ends on the 'aisles' line",
  )
  with_tool(() => {
    write_file("layout", "{site}\nrack aisles 01-07 bays 1-2")
    expect run_command("list layout") == refused
    expect run_command("write layout --out labels") == refused
    expect read_file("labels/import.csv") is none

    write_file("layout", "{site}\nrack aisles 01-06 bays 1-2")
    expect run_command("write layout --out labels") == CommandResult {
      stdout: "14 locations: 14 new labels on 7 rolls, and 0 already installed\n",
    }
  })
}

test "bays that go up one side and back down the other are refused, and write nothing"
    with scenarios {
  around = """
    aisles P1-P2
    levels A
    pattern \{aisle}-\{side}\{bay:2}-\{level}
    numbering per-side
    rack aisle P1 bays 1-3
    rack aisle P2 side left bays 1-3
    rack aisle P2 side right bays 4-6
    """
  refused = refusal(
    1,
    "layout: in aisle P2, every bay on one side is higher than every bay on the other, "
      + "but with 'per-side' both sides count from the front",
  )
  with_tool(() => {
    write_file("layout", around)
    expect run_command("list layout") == refused
    expect run_command("write layout --out labels") == refused
    expect read_file("labels/import.csv") is none

    // This is how README.md says to describe an aisle that's truly staggered.
    write_file("layout", "{around}\nrack aisle P2 bay 3\nmissing aisle P2 side right bay 3")
    expect run_command("write layout --out labels") == CommandResult {
      stdout: "12 locations: 12 new labels on 2 rolls, and 0 already installed\n",
    }
  })
}

test "a layout and a file that only come close to those slips are accepted" with scenarios {
  fine = """
    aisles 01 03 02
    levels G A-B
    pattern \{aisle}\{side}\{bay}\{level}
    numbering per-side
    rack aisles 01-02 side left bay 1 levels G-A
    rack aisle 01 side right bays 1-2 level G
    missing aisle 01 side right bay 1
    """
  old = "position,location,check\n1,01L1G,12\n2,01L1A,34\n3,01R2G,56\n"
    + "4,03L1G,78\n5,03L1A,13\n6,02L1G,24\n7,02L1A,57\n"
  expected = """
    sequence  location  check  aisle  side   bay  level  label
    1         01L1G     12     01     left   1    G      installed
    2         01L1A     34     01     left   1    A      installed
    3         01R2G     56     01     right  2    G      installed
    4         03L1G     78     03     left   1    G      installed
    5         03L1A     13     03     left   1    A      installed
    6         02L1G     24     02     left   1    G      installed
    7         02L1A     57     02     left   1    A      installed

    """
  with_tool(() => {
    write_file("layout", fine)
    write_file("old", old)
    expect run_command("list layout --installed old") == CommandResult { stdout: expected }
  })
}
