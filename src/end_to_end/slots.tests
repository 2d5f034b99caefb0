// Layouts whose beams are divided into slots.
import server/scenarios { CommandResult, read_file, run_command, write_file }
import ../main { with_tool }

test "list gives each slot a row, in the order that they're passed" with scenarios {
  beams = """
    aisles 01-02
    levels A-B
    slots 1-3
    pattern \{aisle}-\{bay:2}-\{level}-\{slot}
    rack aisle 01 bays 1-2
    missing aisle 01 bay 1 level B slot 2
    rack aisle 02 bays 1-4 level A slots 1-2
    """
  expected = """
    sequence  location   check  aisle  side   bay  level  slot  label
    1         01-01-A-1  12     01     left   1    A      1     installed
    2         01-01-A-2  34     01     left   1    A      2     installed
    3         01-01-A-3  56     01     left   1    A      3     installed
    4         01-01-B-1  78     01     left   1    B      1     installed
    5         01-01-B-3  13     01     left   1    B      3     installed
    6         01-02-A-3  68     01     right  2    A      3     installed
    7         01-02-A-2  57     01     right  2    A      2     installed
    8         01-02-A-1  24     01     right  2    A      1     installed
    9         01-02-B-3  58     01     right  2    B      3     installed
    10        01-02-B-2  23     01     right  2    B      2     installed
    11        01-02-B-1  14     01     right  2    B      1     installed
    12        02-03-A-2  16     02     left   3    A      2     installed
    13        02-03-A-1  48     02     left   3    A      1     installed
    14        02-04-A-1  25     02     right  4    A      1     installed
    15        02-04-A-2  38     02     right  4    A      2     installed
    16        02-01-A-2  15     02     left   1    A      2     installed
    17        02-01-A-1  67     02     left   1    A      1     installed
    18        02-02-A-1  26     02     right  2    A      1     installed
    19        02-02-A-2  37     02     right  2    A      2     installed

    """
  old = expected.lines().map(line => line.words().list()[1..3].join(",")).join("\n")
  with_tool(() => {
    write_file("layout", beams)
    write_file("old", old)
    expect run_command("list layout --installed old") == CommandResult { stdout: expected }
  })
}

test "both tables have a slot after the level, and a beam may gain slots" with scenarios {
  start = """
    aisles 01
    levels A-C
    slots L M R
    pattern \{aisle}-\{bay:2}-\{level}-\{slot}
    rack bays 1-4
    tunnel bays 3-4 levels A-B
    roll 20
    digits 3
    """
  with_tool(() => {
    write_file("layout", "{start}\nrack bays 5-6 slots L-M\nmissing bay 1 slot R")
    expect run_command("write layout --out first") == CommandResult {
      stdout: "33 locations: 33 new labels on 2 rolls, and 0 already installed\n",
    }

    expect read_file("first/import.csv")?.lines().first()
      == "sequence,location,check,aisle,side,bay,level,slot,label,from_front"
    expect read_file("first/rolls.csv")?.lines().first()
      == "roll,position,location,check,aisle,side,bay,level,slot,stick_on,arrow"

    write_file("layout", "{start}\nrack bays 5-6")
    expect run_command("write layout --installed first/import.csv --out second") == CommandResult {
      stdout: "42 locations: 9 new labels on 1 roll, and 33 already installed\n",
    }
  })
}

const slot_pattern = `{aisle}-{bay:2}-{level}-{slot}`

// Twelve aisles of six levels, which is the site that README.md's advice is tested on.
pub fn large_site(
  slots: Int,
  bays: Int = 60,
  has_tunnel: Bool = true,
  pattern: Str = slot_pattern,
) -> Text {
  racks = "aisles 01-12\nlevels A-F\nslots 1-{slots}\npattern {pattern}\nrack bays 1-{bays}"
  if has_tunnel { "{racks}\ntunnel bays 29-32 levels A-B" } else { racks }
}

test "a large site gets numbers with two slots, and is told what to choose for three"
    with scenarios {
  set_time_limit(120s)
  with_tool(() => {
    write_file("layout", large_site(slots: 2))
    expect run_command("write layout --out site") == CommandResult {
      stdout: "8,448 locations: 8,448 new labels on 12 rolls, and 0 already installed\n",
    }

    write_file("layout", large_site(slots: 3))
    expect run_command("list layout").stderr
      .ends_with("try 'digits 3', a smaller 'nearby' or another 'seed'\n")
  })
}

test "a tunnel can be closed in a large site with two slots" with scenarios {
  set_time_limit(120s)
  with_tool(() => {
    write_file("layout", large_site(slots: 2))
    expect run_command("write layout --out first").exit_code == 0

    write_file("layout", large_site(slots: 2, has_tunnel: false))
    expect run_command("write layout --installed first/import.csv --out second") == CommandResult {
      stdout: "8,640 locations: 192 new labels on 12 rolls, and 8,448 already installed\n",
    }
  })
}

test "a bay's labels can be replaced among crowded ones with three slots" with scenarios {
  racks = "aisles 11-12\nslots 1-3\nrack aisle 11 bays 7-8\nrack aisle 12 bays 3-12"

  // Each line has a bay's numbers, from A-1 to F-3. Bay 12-08 has none.
  bays = """
    11-07  92 11 93  35 26 55  23 82 63  18 90 76  40 57 41  83 98 70
    11-08  74 87 44  17 49 10  31 97 46  84 25 69  77 99 88  56 34 51
    12-03  82 49 31  40 35 62  87 60 88  42 99 52  55 71 65  66 14 32
    12-04  10 58 20  77 96 79  44 73 16  11 27 50  33 12 47  45 70 83
    12-05  74 60 56  21 18 93  54 20 75  97 84 67  44 37 40  10 43 98
    12-06  92 33 87  36 42 50  83 19 71  22 30 23  88 96 68  59 64 51
    12-07  37 22 19  72 30 84  89 41 33  53 70 46  92 28 81  85 61 52
    12-09  64 53 98  51 66 59  96 77 60  11 62 31  65 54 49  70 47 30
    12-10  71 20 76  32 43 82  25 92 44  80 58 87  91 83 21  84 99 55
    12-11  36 77 10  80 93 88  55 19 42  76 20 74  33 71 23  51 22 64
    12-12  62 94 65  21 57 79  73 38 81  48 61 99  86 14 40  35 98 11
    """
  var kept = "location,check\n"
  for line in bays.lines() {
    words = line.words().list()
    for at, check in words[1..] {
      kept.add("{words[0]}-{Char("ABCDEF"[at / 3])}-{at % 3 + 1},{check}\n")
    }
  }

  with_tool(() => {
    write_file("layout", "levels A-F\npattern {slot_pattern}\n{racks}\nnearby bays 2 levels 1")
    write_file("kept", kept)
    expect run_command("write layout --installed kept --out bay") == CommandResult {
      stdout: "216 locations: 18 new labels on 1 roll, and 198 already installed\n",
    }
  })
}

// `expected` has the check numbers in walking order, with a line for each bay.
fn check_numbers(site: Str, expected: Str) {
  with_tool(() => {
    write_file("layout", site)
    listed = run_command("list layout")
    expect listed.exit_code == 0
    expect listed.stdout.lines()[1..].filter_map(line => line.words().get(2))
      == expected.words().list()
  })
}

test "shelving with room to spare is numbered freely" with scenarios {
  roomy = "aisles 1\nlevels A-B\nslots A-D\ndigits 3\nseed 7\nrack bays 1-2\n"
    + `pattern {aisle}-{bay}-{level}{slot}`
  expected = """
    730 351 860 982  991 885 154 200
    473 244 593 104  312 423 612 723
    """
  check_numbers(roomy, expected)
}

const bins = "aisles 1\nlevels A-C\nslots 1-5\nnearby bays 1 levels 1\nrack bays 1-4\n"
  + `pattern {aisle}-{bay}-{level}-{slot}`

test "crowded shelving gets the same numbers from one version to the next" with scenarios {
  expected = """
    73 56 61 45 72  22 17 44 88 59  93 20 96 74 63
    90 18 84 28 30  66 75 91 60 76  31 49 87 11 32
    10 89 94 87 99  33 40 35 46 55  18 37 58 82 38
    51 62 41 52 63  29 97 12 24 77  65 43 90 45 61
    """
  check_numbers(bins, expected)
}

test "crowded shelving gets the same numbers around its installed labels too" with scenarios {
  labels = """
    installed 1-1-A-1 72
    installed 1-1-B-5 30
    installed 1-2-A-2 90
    installed 1-2-C-3 14
    installed 1-3-B-2 56
    installed 1-4-A-5 62
    installed 1-4-B-1 40
    """
  expected = """
    72 57 61 45 73  23 18 44 88 30  95 20 93 70 63
    94 28 84 90 24  51 66 71 52 67  34 47 14 86 11
    10 89 96 20 86  77 56 79 55 91  31 12 54 82 37
    62 33 41 35 63  38 80 22 64 40  60 75 90 78 99
    """
  check_numbers("{bins}\n{labels}", expected)
}
