// These tests run the real main on a simulated machine. They cover the two commands and what they
// write, and end_to_end/ has a file for each other subject.
import server/scenarios {
  CommandResult, check_all_or_nothing, check_concurrent, read_file, run_command, start_command,
  write_file,
}

pub const small = """
  aisles 01-02
  levels A-B
  pattern W-\{aisle}-\{bay:2}-\{level}
  rack aisle 01 bays 1-3
  rack aisle 02 side left bays 1-3
  missing aisle 01 bay 2 level B
  tunnel bay 3 level A
  """

// Runs the scene on a machine whose file `layout` holds `small`.
pub fn with_tool(scene: fn()) {
  scenarios.run(main, autostart: false, files: [("layout", small)], scene)
}

pub fn refusal(exit_code: Int, message: Str) -> CommandResult {
  CommandResult { exit_code, stderr: "racklabels: {message}\n" }
}

// Returns the cells of each row after the header.
pub fn csv_rows(path: Str) -> List<List<Text>> {
  text = read_file(path) else panic("{path} wasn't written")
  text.lines()[1..].map(line => line.split(',').map(cell => "{cell}"))
}

test "list prints every location in walking order" with scenarios {
  expected = """
    sequence  location   check  aisle  side   bay  level  label
    1         W-01-01-A  73     01     left   1    A      new
    2         W-01-01-B  56     01     left   1    B      new
    3         W-01-02-A  61     01     right  2    A      new
    4         W-01-03-B  45     01     left   3    B      new
    5         W-02-03-B  72     02     left   3    B      new
    6         W-02-01-A  22     02     left   1    A      new
    7         W-02-01-B  16     02     left   1    B      new

    """
  with_tool(() => {
    expect run_command("list layout") == CommandResult { stdout: expected }
  })
}

test "from_front counts the bays of one side, whether or not they have racks" with scenarios {
  (numbering, expected) = each(("odd-left", "2 2"), ("odd-right", "2 2"), ("per-side", "3 3 4 4"))
  with_tool(() => {
    write_file(
      "layout",
      "aisles 1\nlevels A\npattern \{side}\{bay}\nrack bays 3-4\nnumbering {numbering}",
    )
    expect run_command("write layout --out labels").exit_code == 0
    expect csv_rows("labels/import.csv").map(row => row[8]).join(" ") == expected
  })
}

test "the roll sheet says where each new label goes" with scenarios {
  expected = """
    roll,position,location,check,aisle,side,bay,level,stick_on,arrow
    1,1,W-01-01-A,73,01,left,1,A,beam,none
    1,2,W-01-01-B,56,01,left,1,B,beam,none
    1,3,W-01-02-A,61,01,right,2,A,beam,none
    2,1,W-01-03-B,45,01,left,3,B,upright,up
    3,1,W-02-03-B,72,02,left,3,B,upright,up
    3,2,W-02-01-B,16,02,left,1,B,beam,none

    """
  with_tool(() => {
    write_file("layout", "{small}\nroll 3\ninstalled W-02-01-A 22")
    expect run_command("write layout --out labels").exit_code == 0
    expect read_file("labels/rolls.csv") == expected.replace("\n", "\r\n")
  })
}

test "write makes a file for each roll, and says what it made" with scenarios {
  with_tool(() => {
    write_file("layout", "{small}\ninstalled W-02-01-A 22")
    expect run_command("write layout --out labels")
      == CommandResult { stdout: "7 locations: 6 new labels on 2 rolls, and 1 already installed\n" }
    expect read_file("labels/roll-1-aisle-01.zpl")?.count("^XA") == 4
    expect read_file("labels/roll-2-aisle-02.zpl")?.count("^XA") == 2
  })
}

test "a code that won't fit on a label is refused" with scenarios {
  code = "X".repeat(32)
  with_tool(() => {
    write_file("long", "aisles 1\nlevels A\nrack bay 1\npattern {code}")
    expect run_command("write long --out labels")
      == refusal(1, "{code} won't fit on a label, which holds 31 characters")
    expect read_file("labels/import.csv") is none
  })
}

test "an earlier run's folder is left as it is" with scenarios {
  with_tool(() => {
    expect run_command("write layout --out labels").exit_code == 0
    first = read_file("labels/import.csv")
    write_file("layout", "{small}\nseed 2")
    expect run_command("write layout --out labels")
      == refusal(3, "can't write labels: it already exists")
    expect read_file("labels/import.csv") == first
  })
}

test "a layout that's refused writes nothing" with scenarios {
  with_tool(() => {
    write_file("layout", "{small}\ninstalled W-01-03-A 12")
    expect run_command("write layout --out labels")
      == refusal(1, "installed label W-01-03-A (12) isn't a location in this layout")
    expect read_file("labels/import.csv") is none
  })
}

test "a layout that's too large is refused with its line, and writes nothing" with scenarios {
  over = "the 'rack' lines can describe 2,000,000 spaces in all, and this one takes them over"
  (aisles, rack, message) = each(
    ("01", "bays 1-2000000000", "4: {over}"),
    ("1-2000000000", "aisle 1 bays 1-2", "1: a line can give 10,000 names at most"),
  )
  with_tool(() => {
    write_file("slip", "aisles {aisles}\nlevels A\npattern \{aisle}-\{bay}-\{level}\nrack {rack}\n")
    expect run_command("list slip") == refusal(1, "slip:{message}")
    expect run_command("write slip --out labels") == refusal(1, "slip:{message}")
    expect read_file("labels/import.csv") is none
  })
}

test "a range that leaves out one of its aisles is refused with its line, and writes nothing"
    with scenarios {
  site = "aisles 01-03 07 04-06\nlevels A\n" + `pattern {aisle}-{bay:2}-{level}`
  refused = refusal(
    1,
    "layout:4: '01-07' leaves out aisle 04, which isn't between its ends on the 'aisles' line",
  )
  with_tool(() => {
    write_file("layout", "{site}\nrack aisles 01-07 bays 1-2")
    expect run_command("list layout") == refused
    expect run_command("write layout --out labels") == refused
    expect read_file("labels/import.csv") is none

    write_file("layout", "{site}\nrack aisles 01-06 bays 1-2")
    expect run_command("write layout --out labels") == CommandResult {
      stdout: "14 locations: 14 new labels on 7 rolls, and 0 already installed\n",
    }
  })
}

test "bays that go up one side and back down the other are refused, and write nothing"
    with scenarios {
  around = """
    aisles P1-P2
    levels A
    pattern \{aisle}-\{side}\{bay:2}-\{level}
    numbering per-side
    rack aisle P1 bays 1-3
    rack aisle P2 side left bays 1-3
    rack aisle P2 side right bays 4-6
    """
  refused = refusal(
    1,
    "layout: in aisle P2, every bay on one side is higher than every bay on the other, "
      + "but with 'per-side' both sides count from the front",
  )
  with_tool(() => {
    write_file("layout", around)
    expect run_command("list layout") == refused
    expect run_command("write layout --out labels") == refused
    expect read_file("labels/import.csv") is none

    // This is how README.md says to describe an aisle that's truly staggered.
    write_file("layout", "{around}\nrack aisle P2 bay 3\nmissing aisle P2 side right bay 3")
    expect run_command("write layout --out labels") == CommandResult {
      stdout: "12 locations: 12 new labels on 2 rolls, and 0 already installed\n",
    }
  })
}

test "a layout and a file that only come close to those slips are accepted" with scenarios {
  fine = """
    aisles 01 03 02
    levels G A-B
    pattern \{aisle}\{side}\{bay}\{level}
    numbering per-side
    rack aisles 01-02 side left bay 1 levels G-A
    rack aisle 01 side right bays 1-2 level G
    missing aisle 01 side right bay 1
    """
  old = "position,location,check\n1,01L1G,12\n2,01L1A,34\n3,01R2G,56\n"
    + "4,03L1G,78\n5,03L1A,13\n6,02L1G,24\n7,02L1A,57\n"
  expected = """
    sequence  location  check  aisle  side   bay  level  label
    1         01L1G     12     01     left   1    G      installed
    2         01L1A     34     01     left   1    A      installed
    3         01R2G     56     01     right  2    G      installed
    4         03L1G     78     03     left   1    G      installed
    5         03L1A     13     03     left   1    A      installed
    6         02L1G     24     02     left   1    G      installed
    7         02L1A     57     02     left   1    A      installed

    """
  with_tool(() => {
    write_file("layout", fine)
    write_file("old", old)
    expect run_command("list layout --installed old") == CommandResult { stdout: expected }
  })
}

test "whatever fails, the folder is whole or isn't there" with scenarios {
  with_tool(() => check_all_or_nothing("write layout --out labels"))
}

test "two runs into one folder never mix their files" with scenarios {
  with_tool(() => {
    write_file("other", "{small}\nseed 2")
    check_concurrent("write layout --out labels", "write other --out labels", busy: ["busy"])
  })
}

test "a mistake exits with 1, and a wrong command or a file that can't be read with 2"
    with scenarios {
  with_tool(() => {
    write_file("bad", "{small}\nmissing bay 9")
    expect run_command("list bad") == refusal(1, "bad:8: there's no rack there")
    write_file("empty", "")
    expect run_command("list empty") == refusal(1, "empty: there's no 'aisles' line")
    expect run_command("list absent") == refusal(2, "absent: no such file or folder")
    expect run_command("write layout").exit_code == 2
    expect run_command("--help").stdout.contains("usage")
  })
}

test "a reader that goes away ends the tool with 141" with scenarios {
  with_tool(() => {
    process = start_command("list layout")
    process.close_output()
    expect process.wait_for_exit(1m) == 141
  })
}
