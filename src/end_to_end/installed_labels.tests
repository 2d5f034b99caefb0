// Labels that are on the racks already: the files that declare them, and the places that those
// give.
import server/scenarios { CommandResult, read_file, run_command, write_file }
import ../main { refusal, small, with_tool }

test "installed labels can come from several files" with scenarios {
  with_tool(() => {
    write_file("one", "\u{feff}check,note,location\r\n07,\"torn, but fine\", W-01-02-A\r\n,,\r\n")
    write_file("two", "location,check\nW-02-01-B,88\n")
    listing = run_command("list layout --installed one --installed two").stdout
    expect listing.lines().filter(line => line.ends_with("installed")) == [
      "3         W-01-02-A  07     01     right  2    A      installed",
      "7         W-02-01-B  88     02     left   1    B      installed",
    ]
  })
}

test "spaces around a column's name are ignored, as those around a cell are" with scenarios {
  with_tool(() => {
    write_file("old", "location , check, ,\nW-01-02-A , 56, ,\n")
    listing = run_command("list layout --installed old").stdout
    expect listing.lines().filter(line => line.ends_with("installed"))
      == ["3         W-01-02-A  56     01     right  2    A      installed"]

    write_file("old", "location,check, check\nW-01-02-A,56,57\n")
    expect run_command("list layout --installed old")
      == refusal(1, "old: two columns have the same name, on line 1")
  })
}

test "the layout's installed labels count beside a file's" with scenarios {
  with_tool(() => {
    write_file("layout", "{small}\ninstalled W-01-01-A 12\ninstalled W-02-01-A 34")
    write_file("old", "location,check,note\nW-01-02-A, 56 ,\n")
    listing = run_command("list layout --installed old").stdout
    expect listing.lines().filter(line => line.ends_with("installed")) == [
      "1         W-01-01-A  12     01     left   1    A      installed",
      "3         W-01-02-A  56     01     right  2    A      installed",
      "6         W-02-01-A  34     02     left   1    A      installed",
    ]

    write_file("old", "location,check\nW-01-02-A,21\nW-02-01-A,35\n")
    expect run_command("list layout --installed old") == CommandResult {
      exit_code: 1,
      stderr: """
        racklabels: installed label W-01-02-A (21) is too near W-01-01-A (12): undeclare one to get it a new label
        racklabels: installed label W-02-01-A (35) is also declared with 34

        """,
    }
  })
}

test "an installed number that begins with 0 is too near its reverse" with scenarios {
  site = "aisles 01-02\nlevels A-C\nrack bays 1-4\n" + `pattern {aisle}-{bay:2}-{level}`
  both = "02-02-B (70) is too near 01-01-B (07)"
  with_tool(() => {
    write_file("layout", "{site}\ninstalled 01-01-B 07\ninstalled 02-02-B 70")
    expect run_command("list layout")
      == refusal(1, "installed label {both}: undeclare one to get it a new label")
  })
}

// If such a row were skipped, a label that's on the racks could be given another number.
test "an installed label whose code is blank, or is in another case, is refused" with scenarios {
  code = each("", "w-01-02-a")
  with_tool(() => {
    write_file("old", "location,check\n{code},12\n")
    expect run_command("list layout --installed old")
      == refusal(1, "installed label {code} (12) isn't a location in this layout")
  })
}

test "a file of installed labels that can't be understood is refused" with scenarios {
  (text, message) = each(
    ("", "the first line has to name the columns 'location' and 'check'"),
    ("W-01-02-A,12\n", "the first line has to name the columns 'location' and 'check'"),
    (
      "location,number\nW-01-02-A,12\n",
      "the first line has to name the columns 'location' and 'check'",
    ),
    ("code,check\nW-01-02-A,12\n", "the first line has to name the columns 'location' and 'check'"),
    ("location,check\nW-01-02-A,\n", "line 2: '' isn't a check number of 2 or 3 digits"),
    ("location,check\nW-01-02-A,7\n", "line 2: '7' isn't a check number of 2 or 3 digits"),
    (
      "location,check\nW-01-02-A\n",
      "a row has a different number of cells than the header, on line 2",
    ),
  )
  with_tool(() => {
    write_file("old", text)
    expect run_command("list layout --installed old") == refusal(1, "old: {message}")
  })
}

test "the import file has every location, and can be given back as the installed labels"
    with scenarios {
  with_tool(() => {
    expect run_command("write layout --out first").exit_code == 0
    first = read_file("first/import.csv") else ""
    expect first.lines().map(line => line.cut_last(',').0.split(',').list())
      == run_command("list layout").stdout.lines().map(line => line.words().list())
    expect first.lines().filter_map(line => line.cut_last(',').1).join(" ")
      == "from_front 1 1 1 2 2 1 1"

    write_file("layout", "{small}\nseed 2")
    expect run_command("write layout --installed first/import.csv --out second").exit_code == 0
    expect read_file("second/import.csv") == first.replace(",new", ",installed")
  })
}

const not_the_import_file = "this has the columns 'roll' and 'position', so it's a rolls.csv, "
  + "which has only one run's new labels: pass import.csv instead"

test "an extension's rolls.csv is refused as the installed labels" with scenarios {
  site = "aisles 01-04\nlevels A-E\n" + `pattern {aisle}-{bay:2}-{level}`
  with_tool(() => {
    write_file("layout", "{site}\nrack bays 1-20")
    expect run_command("write layout --out first").exit_code == 0
    write_file("layout", "{site}\nrack bays 1-22")
    expect run_command("write layout --installed first/import.csv --out second").exit_code == 0

    refused = refusal(1, "second/rolls.csv: {not_the_import_file}")
    expect run_command("write layout --installed second/rolls.csv --out third") == refused
    expect read_file("third/import.csv") is none
    expect run_command("list layout --installed second/rolls.csv") == refused
  })
}

test "a label whose code now names another bay is refused, but the racks may grow" with scenarios {
  start = "aisles 1\nlevels A\npattern \{aisle}\{side}\{bay}\{level}\n"
  with_tool(() => {
    write_file("layout", "{start}rack bays 1-6")
    expect run_command("write layout --out first")
      == CommandResult { stdout: "6 locations: 6 new labels on 1 roll, and 0 already installed\n" }

    write_file("layout", "{start}rack bays 1-6\nnumbering per-side")
    renumbered = run_command("write layout --installed first/import.csv --out second")
    expect renumbered.exit_code == 1 and renumbered.stdout == ""
    expect renumbered.stderr.contains("1L3A")
    expect read_file("second/import.csv") is none

    write_file("layout", "{start}rack bays 1-8")
    expect run_command("write layout --installed first/import.csv --out second")
      == CommandResult { stdout: "8 locations: 2 new labels on 1 roll, and 6 already installed\n" }
  })
}

const four_bays = "aisles 01\nlevels A\npattern \{aisle}-\{bay:2}-\{level}\nrack bays 1-4"

test "an older import file is checked on the columns that it has" with scenarios {
  older = """
    sequence,location,check,aisle,side,bay,level,label
    1,01-01-A,73,01,left,1,A,new
    2,01-02-A,56,01,right,2,A,new
    3,01-03-A,61,01,left,3,A,new
    4,01-04-A,45,01,right,4,A,new
    """
  with_tool(() => {
    write_file("old", older)
    write_file("layout", four_bays)
    expect run_command("list layout --installed old").stdout.count("installed") == 4

    write_file("layout", "{four_bays}\nnumbering odd-right")
    flipped = run_command("list layout --installed old")
    expect flipped.exit_code == 1 and flipped.stdout == ""
    expect flipped.stderr.lines().size == 4 and flipped.stderr.contains("01-04-A")
  })
}

test "a spreadsheet's case, spaces, zeros and blank cells don't move a label" with scenarios {
  sheet = """
    location,check,aisle,side,bay,level,from_front
    01-01-A,21,1, Left ,01,a,1
    01-03-A,34,,,,,
    01-04-A,58,1,RIGHT,4,A,2
    """
  expected = """
    sequence  location  check  aisle  side   bay  level  label
    1         01-01-A   21     01     left   1    A      installed
    2         01-02-A   67     01     right  2    A      installed
    3         01-03-A   34     01     left   3    A      installed
    4         01-04-A   58     01     right  4    A      installed

    """
  with_tool(() => {
    write_file("layout", four_bays)
    write_file("sheet", sheet)
    write_file("plain", "location,check\n01-02-A,67\n")
    expect run_command("list layout --installed sheet --installed plain")
      == CommandResult { stdout: expected }
  })
}

const ways_out =
  "delete the row to get a new label, or blank those cells if it does hang in the right place"

test "any one cell that disagrees is refused, though the label is also declared with no place"
    with scenarios {
  (column, cell, today) = each(
    ("aisle", "02", "01"),
    ("side", "L", "left"),
    ("bay", "0", "3"),
    ("level", "B", "A"),
    ("from_front", "3", "2"),
  )
  both = "{column} {cell} in its file, but {column} {today} in the layout"
  with_tool(() => {
    write_file("layout", "{four_bays}\ninstalled 01-03-A 12")
    write_file("old", "location,check,{column}\n01-03-A,12,{cell}\n")
    expect run_command("list layout --installed old")
      == refusal(1, "installed label 01-03-A (12) has {both}: {ways_out}")
  })
}

// 01-02-A isn't told that it's too near 01-01-A, whose label may hang far away.
test "each label that has moved gets one line, among the other problems" with scenarios {
  old = """
    location,check,side,bay,level
    01-01-A,12,right,2,A
    01-02-A,21,right,2,A
    01-05-A,34,left,5,A
    01-03-A,21,left,3,A
    01-04-A,56,right,4,"A
    B"
    """
  with_tool(() => {
    write_file("layout", four_bays)
    write_file("old", old)
    expect run_command("list layout --installed old") == CommandResult {
      exit_code: 1,
      stderr: """
        racklabels: installed label 01-01-A (12) has side right, bay 2 in its file, but side left, bay 1 in the layout: {ways_out}
        racklabels: installed label 01-05-A (34) isn't a location in this layout
        racklabels: installed label 01-03-A (21) is too near 01-02-A (21): undeclare one to get it a new label
        racklabels: installed label 01-04-A (56) has level A\u{fffd}B in its file, but level A in the layout: {ways_out}

        """,
    }
  })
}

test "a label whose code now names another slot is refused" with scenarios {
  both = "slot 2 in its file, but slot 1 in the layout"
  with_tool(() => {
    write_file(
      "layout",
      "aisles 01\nlevels 1-2\nslots 1-2\nrack bays 1-2\n"
        + `pattern {aisle}-{bay:2}-{slot}-{level}`,
    )
    write_file("old", "location,check,Slot\n01-01-1-1,35,01\n01-01-1-2,47,2\n")
    expect run_command("list layout --installed old")
      == refusal(1, "installed label 01-01-1-2 (47) has {both}: {ways_out}")
  })
}

test "with no slots line, a file's slot column is ignored" with scenarios {
  with_tool(() => {
    write_file("old", "location,check,slot\nW-01-02-A,56,7\n")
    expect run_command("list layout --installed old").stdout.count("installed") == 1
  })
}
