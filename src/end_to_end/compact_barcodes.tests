// What the `barcode` line changes, and what it leaves alone.
import server/scenarios { CommandResult, read_file, run_command, write_file }
import ../main { refusal, with_tool }
import ./slots { large_site }

const dashed = "aisles 01\nlevels A-B\npattern AC-\{aisle}-\{bay:2}-\{level}\nrack bays 1-2"

test "the barcode line changes neither the list nor the tables" with scenarios {
  expected = """
    sequence  location    check  aisle  side   bay  level  label
    1         AC-01-01-A  73     01     left   1    A      new
    2         AC-01-01-B  56     01     left   1    B      new
    3         AC-01-02-A  61     01     right  2    A      new
    4         AC-01-02-B  45     01     right  2    B      new

    """
  style = each("full", "compact")
  with_tool(() => {
    write_file("layout", dashed)
    expect run_command("write layout --out plain").exit_code == 0

    write_file("layout", "{dashed}\nbarcode {style}")
    expect run_command("list layout") == CommandResult { stdout: expected }
    expect run_command("write layout --out styled").exit_code == 0
    for table in ["import.csv", "rolls.csv"] {
      expect read_file("styled/{table}") == read_file("plain/{table}")
    }

    roll = "roll-1-aisle-01.zpl"
    expect (read_file("styled/{roll}") == read_file("plain/{roll}")) == (style == "full")
  })
}

test "with compact barcodes, an installed label is still declared by its whole code"
    with scenarios {
  with_tool(() => {
    write_file("layout", "{dashed}\nbarcode compact\ninstalled AC0101A 47")
    expect run_command("list layout")
      == refusal(1, "installed label AC0101A (47) isn't a location in this layout")
  })
}

test "a site grows with compact barcodes, and no installed label is printed again" with scenarios {
  set_time_limit(120s)
  pattern = `Dry {aisle}/{bay:2}.{level}_{slot}`
  first_style = each("compact", "full")
  with_tool(() => {
    write_file(
      "layout",
      "{large_site(slots: 2, bays: 40, pattern: pattern)}\nbarcode {first_style}",
    )
    expect run_command("write layout --out first") == CommandResult {
      stdout: "5,568 locations: 5,568 new labels on 12 rolls, and 0 already installed\n",
    }

    write_file("layout", "{large_site(slots: 2, bays: 60, pattern: pattern)}\nbarcode compact")
    expect run_command("write layout --installed first/import.csv --out second") == CommandResult {
      stdout: "8,448 locations: 2,880 new labels on 12 rolls, and 5,568 already installed\n",
    }
  })
}

test "the limit on a code's size counts what a compact barcode leaves out" with scenarios {
  pattern = `NORTH-HALL-CHILLED-STORE-{aisle}-{bay:2}-{level}`
  with_tool(() => {
    write_file("long", "aisles 01\nlevels A\npattern {pattern}\nrack bays 1-2\nbarcode compact")
    expect run_command("write long --out labels") == refusal(
      1,
      "NORTH-HALL-CHILLED-STORE-01-01-A won't fit on a label, which holds 31 characters",
    )
  })
}

test "a code with no letter or digit is refused just if it would get a compact barcode"
    with scenarios {
  bare = "aisles 01\nlevels A\npattern -/-\nrack bay 1"
  with_tool(() => {
    write_file("layout", "{bare}\nbarcode compact")
    expect run_command("write layout --out bare")
      == refusal(1, "-/- has no letter or digit for a compact barcode: change the pattern")
    expect read_file("bare/import.csv") is none
    expect run_command("list layout").exit_code == 0

    write_file("full", bare)
    expect run_command("write full --out first").exit_code == 0
    expect run_command("write layout --installed first/import.csv --out second").exit_code == 0
  })
}

test "two labels that would scan alike are refused, and nothing is written" with scenarios {
  site = "aisles 1-11\nlevels A\npattern \{aisle}-\{bay}-\{level}\nrack bays 1-11"
  both = "1-11-A and 11-1-A have the same compact barcode, 111A"
  with_tool(() => {
    write_file("full", site)
    write_file("layout", "{site}\nbarcode compact")
    expect run_command("write layout --out labels")
      == refusal(1, "{both}: change the pattern or the names, or use 'barcode full'")
    expect read_file("labels/import.csv") is none

    // The codes themselves differ.
    expect run_command("list layout") == run_command("list full")
    expect run_command("write full --out labels").exit_code == 0
  })
}
