// These tests run the real main on a simulated machine. They cover the two commands and what they
// write, and end_to_end/ has a file for each other subject.
import server/scenarios {
  CommandResult, check_all_or_nothing, check_concurrent, read_file, run_command, start_command,
  write_file,
}

pub const small = """
  aisles 01-02
  levels A-B
  pattern W-\{aisle}-\{bay:2}-\{level}
  rack aisle 01 bays 1-3
  rack aisle 02 side left bays 1-3
  missing aisle 01 bay 2 level B
  tunnel bay 3 level A
  """

// Runs the scene on a machine whose file `layout` holds `small`.
pub fn with_tool(scene: fn()) {
  scenarios.run(main, autostart: false, files: [("layout", small)], scene)
}

pub fn refusal(exit_code: Int, message: Str) -> CommandResult {
  CommandResult { exit_code, stderr: "racklabels: {message}\n" }
}

// Returns the cells of each row after the header.
pub fn csv_rows(path: Str) -> List<List<Text>> {
  text = read_file(path) else panic("{path} wasn't written")
  text.lines()[1..].map(line => line.split(',').map(cell => "{cell}"))
}

test "list prints every location in walking order" with scenarios {
  expected = """
    sequence  location   check  aisle  side   bay  level  label
    1         W-01-01-A  73     01     left   1    A      new
    2         W-01-01-B  56     01     left   1    B      new
    3         W-01-02-A  61     01     right  2    A      new
    4         W-01-03-B  45     01     left   3    B      new
    5         W-02-03-B  72     02     left   3    B      new
    6         W-02-01-A  22     02     left   1    A      new
    7         W-02-01-B  16     02     left   1    B      new

    """
  with_tool(() => {
    expect run_command("list layout") == CommandResult { stdout: expected }
  })
}

// Declares each label of the listing as installed, so that it doesn't depend on the search.
fn check_installed_listing(site: Str, expected: Str) {
  labels = expected.lines()[1..].map(line => "\ninstalled {line.words().list()[1..3].join(" ")}")
  with_tool(() => {
    write_file("layout", site + labels.join(""))
    expect run_command("list layout") == CommandResult { stdout: expected }
  })
}

test "a one-way walk goes up each aisle, in the order that they stand in" with scenarios {
  site = """
    aisles P2-P1
    levels G
    numbering per-side
    sides N S
    walk one-way
    pattern \{aisle}\{side}\{bay:3}\{level}
    rack bays 1-2
    """
  expected = """
    sequence  location  check  aisle  side   bay  level  label
    1         P2N001G   12     P2     left   1    G      installed
    2         P2S001G   34     P2     right  1    G      installed
    3         P2N002G   56     P2     left   2    G      installed
    4         P2S002G   78     P2     right  2    G      installed
    5         P1N001G   13     P1     left   1    G      installed
    6         P1S001G   24     P1     right  1    G      installed
    7         P1N002G   57     P1     left   2    G      installed
    8         P1S002G   68     P1     right  2    G      installed

    """
  check_installed_listing(site, expected)
}

test "a snake doesn't turn for an aisle that has been cleared" with scenarios {
  site = """
    aisles A-C
    levels 1
    numbering odd-right
    pattern \{aisle}\{bay}-\{level}
    rack bays 1-4
    missing aisle B # cleared
    """
  expected = """
    sequence  location  check  aisle  side   bay  level  label
    1         A2-1      12     A      left   2    1      installed
    2         A1-1      34     A      right  1    1      installed
    3         A4-1      56     A      left   4    1      installed
    4         A3-1      78     A      right  3    1      installed
    5         C4-1      13     C      left   4    1      installed
    6         C3-1      24     C      right  3    1      installed
    7         C2-1      57     C      left   2    1      installed
    8         C1-1      68     C      right  1    1      installed

    """
  check_installed_listing(site, expected)
}

test "from_front counts the bays of one side, whether or not they have racks" with scenarios {
  (numbering, expected) = each(("odd-left", "2 2"), ("odd-right", "2 2"), ("per-side", "3 3 4 4"))
  with_tool(() => {
    write_file(
      "layout",
      "aisles 1\nlevels A\npattern \{side}\{bay}\nrack bays 3-4\nnumbering {numbering}",
    )
    expect run_command("write layout --out labels").exit_code == 0
    expect csv_rows("labels/import.csv").map(row => row[8]).join(" ") == expected
  })
}

test "the roll sheet says where each new label goes" with scenarios {
  expected = """
    roll,position,location,check,aisle,side,bay,level,stick_on,arrow
    1,1,W-01-01-A,73,01,left,1,A,beam,none
    1,2,W-01-01-B,56,01,left,1,B,beam,none
    1,3,W-01-02-A,61,01,right,2,A,beam,none
    2,1,W-01-03-B,45,01,left,3,B,upright,up
    3,1,W-02-03-B,72,02,left,3,B,upright,up
    3,2,W-02-01-B,16,02,left,1,B,beam,none

    """
  with_tool(() => {
    write_file("layout", "{small}\nroll 3\ninstalled W-02-01-A 22")
    expect run_command("write layout --out labels").exit_code == 0
    expect read_file("labels/rolls.csv") == expected.replace("\n", "\r\n")
  })
}

test "write makes a file for each roll, and says what it made" with scenarios {
  with_tool(() => {
    write_file("layout", "{small}\ninstalled W-02-01-A 22")
    expect run_command("write layout --out labels")
      == CommandResult { stdout: "7 locations: 6 new labels on 2 rolls, and 1 already installed\n" }
    expect read_file("labels/roll-1-aisle-01.zpl")?.count("^XA") == 4
    expect read_file("labels/roll-2-aisle-02.zpl")?.count("^XA") == 2
  })
}

test "the summary counts an aisle's short last roll, and the same run can't be made twice"
    with scenarios {
  site = """
    aisles 01-02
    levels A-C
    pattern \{aisle}-\{bay:2}-\{level}
    rack bays 1-4
    roll 5
    reach A
    dpi 300
    feed rewound
    installed 01-01-A 07
    installed 01-01-B 34
    """
  with_tool(() => {
    write_file("layout", site)
    expect run_command("write layout --out labels") == CommandResult {
      stdout: "24 locations: 22 new labels on 5 rolls, and 2 already installed\n",
    }

    expect run_command("write layout --out labels")
      == refusal(3, "can't write labels: it already exists")
  })
}

test "an earlier run's folder is left as it is" with scenarios {
  with_tool(() => {
    expect run_command("write layout --out labels").exit_code == 0
    first = read_file("labels/import.csv")
    write_file("layout", "{small}\nseed 2")
    expect run_command("write layout --out labels")
      == refusal(3, "can't write labels: it already exists")
    expect read_file("labels/import.csv") == first
  })
}

test "whatever fails, the folder is whole or isn't there" with scenarios {
  with_tool(() => check_all_or_nothing("write layout --out labels"))
}

test "two runs into one folder never mix their files" with scenarios {
  with_tool(() => {
    write_file("other", "{small}\nseed 2")
    check_concurrent("write layout --out labels", "write other --out labels", busy: ["busy"])
  })
}

test "a mistake exits with 1, and a wrong command or a file that can't be read with 2"
    with scenarios {
  with_tool(() => {
    write_file("bad", "{small}\nmissing bay 9")
    expect run_command("list bad") == refusal(1, "bad:8: there's no rack there")
    write_file("empty", "")
    expect run_command("list empty") == refusal(1, "empty: there's no 'aisles' line")
    expect run_command("list absent") == refusal(2, "absent: no such file or folder")
    expect run_command("write layout").exit_code == 2
    expect run_command("--help").stdout.contains("usage")
  })
}

test "a reader that goes away ends the tool with 141" with scenarios {
  with_tool(() => {
    process = start_command("list layout")
    process.close_output()
    expect process.wait_for_exit(1m) == 141
  })
}
