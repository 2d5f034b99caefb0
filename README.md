# racklabels

racklabels makes the location labels for a warehouse's racks, as when a new client moves in. You
describe the aisles, bays and levels, and the client's pattern for codes. It gives every location a code
and a check number, and writes rolls of labels for the printer and an import file for the warehouse's
system.

A check number is two or three digits that are printed on the label. A picker who is sent to a location
reads its number aloud, and the system compares that with the one it expects. Nearby locations never
share a number or have its digits reversed, so a picker who is a shelf too high, or facing the wrong
side of the aisle, is caught before taking anything.

## Labeling a warehouse

First, describe the racks in a layout file. This one is examples/acme.layout:

    # Acme moves into four aisles.
    aisles 01-04
    levels A-E
    pattern AC-{aisle}-{bay:2}-{level}

    rack aisles 01-03 bays 1-20
    rack aisle 04 side left bays 1-11 levels A-C   # along the wall
    missing aisle 02 bay 7                         # a roof column
    tunnel aisles 01-03 bays 9-10 levels A-B

    installed AC-01-01-A 47

The last line says that one label is on the racks already, and has to keep its number, 47.

Build the program, and use `list` to see the locations in the order that a picker walks past them:

    $ stet build -o racklabels
    $ ./racklabels list examples/acme.layout | head -n 8
    sequence  location    check  aisle  side   bay  level  label
    1         AC-01-01-A  47     01     left   1    A      installed
    2         AC-01-01-B  56     01     left   1    B      new
    3         AC-01-01-C  61     01     left   1    C      new
    4         AC-01-01-D  45     01     left   1    D      new
    5         AC-01-01-E  72     01     left   1    E      new
    6         AC-01-02-A  22     01     right  2    A      new
    7         AC-01-02-B  17     01     right  2    B      new

When the list looks right, `write` puts the labels in a new folder:

    $ ./racklabels write examples/acme.layout --out acme
    301 locations: 300 new labels on 4 rolls, and 1 already installed
    $ ls -1 acme
    import.csv
    roll-1-aisle-01.zpl
    roll-2-aisle-02.zpl
    roll-3-aisle-03.zpl
    roll-4-aisle-04.zpl
    rolls.csv

Send the .zpl files to the label printer, give rolls.csv to the crew that sticks the labels on, and load
import.csv into the warehouse's system.

### Extending the racks

**Keep import.csv.** Any change to the layout can change the numbers of labels that aren't declared
as installed. So once they're on the racks, pass that file to the next run with `--installed`. Those
labels then keep their numbers, and only new locations get labels. Here aisle 04 gains two bays:

    $ cp examples/acme.layout longer.layout
    $ echo 'rack aisle 04 side left bays 13-15 levels A-C' >> longer.layout
    $ ./racklabels write longer.layout --installed acme/import.csv --out acme-2
    307 locations: 6 new labels on 1 roll, and 301 already installed
    $ cat acme-2/rolls.csv
    roll,position,location,check,aisle,side,bay,level,stick_on,arrow
    1,1,AC-04-15-A,35,04,left,15,A,beam,none
    1,2,AC-04-15-B,54,04,left,15,B,beam,none
    1,3,AC-04-15-C,97,04,left,15,C,upright,up
    1,4,AC-04-13-A,50,04,left,13,A,beam,none
    1,5,AC-04-13-B,91,04,left,13,B,beam,none
    1,6,AC-04-13-C,80,04,left,13,C,upright,up

acme-2/import.csv has all 307 locations, so it's the one to pass next time. To replace a label, or to
take its location out of the layout, delete its row from a copy of that file.

## The layout file

Each line begins with a keyword. Lines can be in any order, and the first four of these are required.

| Line | Meaning | Default |
|-|-|-|
| `aisles A-H J K` | The aisles' names, in the order that they stand in | |
| `levels 1-5` | The levels' names, from the floor up | |
| `pattern …` | The client's codes, from `{aisle}`, `{side}`, `{bay}`, `{level}` and `{slot}`. `{bay:3}` pads to three digits | |
| `rack AREA` | Where there are locations. It has to give the bays | |
| `missing AREA` | Spaces that aren't locations | |
| `tunnel AREA` | A way through the racks. It has to give the bays, and the levels from the floor up. It takes whole beams, so it can't give slots | |
| `slots 1-3` | The names of the pallet positions on a beam, from left to right as you face the rack. Each is a location. `{slot}`, and slots in an AREA, need this line | a beam is one location |
| `installed CODE NUMBER` | A label that's already on the racks | |
| `numbering odd-left`, `odd-right` or `per-side` | Which side has the odd bays, or each side counts from 1. Bay 1 is at the front | `odd-left` |
| `sides N S` | What `{side}` writes for left and right, as seen from the front | `L R` |
| `walk snake` or `one-way` | Up one aisle and down the next, or up every aisle | `snake` |
| `digits 2` or `3` | The length of a check number | `2` |
| `nearby bays 3 levels 1` | How far along and up an aisle counts as nearby | 2 and 2 |
| `seed 7` | Another seed gives other check numbers | `1` |
| `reach C` | The highest level whose label can be read on its beam | the second |
| `roll 500` | The most labels on a roll | `1000` |
| `dpi 203` or `300` | The printer's resolution | `203` |
| `feed direct` or `rewound` | `rewound` prints each roll backward, for a printer that winds the labels onto a core | `direct` |
| `barcode full` or `compact` | `compact` leaves spaces and punctuation out of the barcode | `full` |

An AREA is any of `aisles 01-03`, `side left`, `bays 9-10`, `levels A-B` and `slots 1-2`, each with
one value or a range. It takes all of what it doesn't mention.

A range of aisles, levels or slots takes the names that stand between its ends, on the line that names
them. So with `aisles 01-03 07 04-06`, the area `aisles 01-06` takes all seven. A range of aisles is
refused if it leaves out an aisle that the same range would give on the `aisles` line, as `01-07` would
leave out 04 to 06 here.

**Bays that are numbered up one side and back down the other aren't supported.** With `per-side`, both
sides count from the front. So an aisle that has racks on both sides is refused if every bay on one side
is higher than every bay on the other. That goes by the `rack` lines, before missing spaces and tunnels.
An aisle that's truly staggered takes overlapping `rack` lines and a `missing` line:

    numbering per-side
    rack side left bays 1-30
    rack side right bays 30-60
    missing side right bay 30

A layout that's over one of these **limits** is refused at once, with the line that takes it over:
- The `rack` lines may describe 2,000,000 spaces in all. Each line's spaces count in full, before
  missing spaces and tunnels, even where lines overlap. Each slot is a space.
- A line may give 10,000 names.
- A `nearby` distance may be 10,000.

A `missing` or `tunnel` line may run far past the racks.

**Nearby** locations are those in the same bay or the one across the aisle, at any height, those on
either side of the aisle within the `nearby` distances, and those at the same bay and level in the
next aisles. Where it can, the program also keeps sound-alikes such as 15 and 50 apart, and gives a
location no digit in the same position as the one right above, below, beside or across from it.

### Slots

    slots 1-3
    pattern {aisle}-{bay:2}-{level}-{slot}
    rack bays 1-8 slots 1-2     # shorter beams
    rack bays 9-60
    missing bay 17 slot 3       # a column
    digits 3

A beam's slots come together, in the order that the picker passes them. Going up an aisle, that's
1, 2, 3 on the left and 3, 2, 1 on the right. Coming back down, it's the opposite. `list`, import.csv
and rolls.csv have a column `slot`, after `level`.

Slots on one beam are nearby, and so are all the slots of two beams that are nearby. Where it can, the
program gives a slot no digit in the same position as those beside it on its beam, or the same slot
right above or below. That comes before sound-alikes, and the beams across and in the next bays.

### Compact barcodes

`barcode compact` is for scanners that take only letters and digits. Each barcode then holds just
those of its code, so AC-01-03-B scans as AC0103B, and its bars are as wide as that allows. The printed
code, `list`, import.csv and rolls.csv still have the whole code, and the limit of 31 characters still
counts all of it. `write` refuses to print a code that has no letter or digit.

Without their dashes, 1-11-A and 11-1-A would both scan as 111A. So `write` refuses two locations whose
compact barcodes are the same, even if case is ignored, unless both labels are installed already. Names
of one width, as in `aisles 01-12` and `{bay:2}`, keep them apart.

An installed label is declared by its whole code, and isn't printed again because of this line. **The
program can't tell which barcode an installed label carries.** To replace one that has the other kind,
delete its row.

## Choosing `digits`, `nearby` and `seed`

**Choose a new `seed` for each new client.** A new pattern alone keeps the last client's numbers, which
pickers may know by heart. Then keep that seed as the client's racks grow.

**Choose `digits 3` for a site with slots that may change.** Two digits leave little room among
installed labels: once they're up, there may be no numbers at all for closing a tunnel, even with two
slots, and changing to three digits means replacing every label.

With no labels installed, two slots fit the default settings, and three need `digits 3` or
`nearby bays 2 levels 1`. Each of these is tested on twelve aisles of 60 bays and six levels, and much
taller racks need `digits 3`.

Small-parts shelving can have up to 30 slots, with `digits 3`, the default `nearby` and up to nine
levels. If a site with more than three slots runs short of numbers, each beam draws on its own share of
them. The seed decides those shares, so a site that keeps its seed as it grows carries on with them.

### Where the search gives up

If the search finds no number for a location, it says so and writes nothing. To make room, undeclare
the installed labels near that location, choose `digits 3` with none installed, or make `nearby` smaller.
Failing those, another `seed` may be luckier.

It may give up, though numbers exist:
- With two digits, on three slots and the default `nearby`.
- Without slots, when racks have over 20 levels or `nearby` is wide. With three digits, that takes a
  very wide one, such as 15 bays and 15 levels.
- On shelving that uses nearly all the numbers, as 26 slots or more do on six levels, if it can't
  keep to its shares. That's when the layout also has racks of over nine levels, or when installed
  labels don't follow the shares, as after a change of `seed`.
- On adding or replacing labels among crowded installed ones, as with slots and two digits. When new
  locations are refused there, it's more often because no numbers fit.

## Installed labels

`--installed` takes a CSV file with the columns `location` and `check`. It works with both commands, and
can be repeated. Each number has to have as many digits as the layout's `digits` says.

rolls.csv won't do in place of import.csv, since it has only one run's new labels. So a file that has
both the columns `roll` and `position`, in any case, is refused, even if it has no rows.

An import.csv that's cut at the end of a row is accepted, and the lost rows get new labels, so check the
summary's count of installed labels.

If the file has any of the columns `aisle`, `side`, `bay`, `level`, `slot` and `from_front`, each such
cell has to agree with the location that the row's code names today. Case, spaces around the cell and
a number's leading zeros are ignored, and a blank cell says nothing. With no `slots` line, the column
`slot` is ignored. So a new `numbering` or pattern that gives an installed code to another place is
refused, with a line for each such label. Delete its row to get a new label, or blank those cells if
the label does hang in the right place. That check has two limits:
- A label that comes with no place, as on an `installed` line, is taken on trust. An older import.csv,
  which has no `from_front`, is checked only on the columns that it has, so it may not show a change
  to or from `per-side`.
- Aisles, levels and slots are compared by name, so giving their names to other aisles, levels or
  slots can't be seen.

## What the commands write

`list` prints every location in walking order. `write` makes a new folder of these files, whole or not
at all:

| File | What it has |
|-|-|
| import.csv | Every location in walking order: sequence, location, check, aisle, side, bay, level, slot if the layout has slots, whether its label is new or installed, and from_front. That's which bay it is along its own side, counted from 1 at the front, whether or not the bays before it have racks |
| roll-1-aisle-01.zpl, … | The new labels in the order they're stuck on, for a ZPL printer with 4 by 2 inch stock. Each has the code, its barcode and the check number. Each aisle starts a new roll |
| rolls.csv | Where each label of each roll goes, for the crew or a print shop |

A label goes on its shelf's beam. If the shelf is high or over a tunnel, it has an up arrow and the
level's name, and goes on the bay's upright at eye height. A slot's also has its own name, as in
`LEVEL C SLOT 2`. A label holds a code of up to 31 characters, and `write` refuses a longer one.

The `--out` folder may exist already if it's empty, but it doesn't keep its permissions.

The exit code is 1 if the layout or an installed label is refused, 2 for a wrong command line or a file
that can't be read, and 3 if the folder, the list or the summary can't be written.

## Time and memory

Two million locations take about 11 seconds and 1.7 GB of memory to write, or 2 GB if they're all
declared as installed. With two or three slots they take 15 to 25 seconds, and 0.2 GB more. Racks that
are thousands of levels up or slots along, or a `nearby` in the thousands, make each location much
slower: 40,000 on the 10,000th level take 6 seconds, and 10,000 in the 10,000th slot take 4.

Many slots are slower too. Twelve aisles of 60 bays, six levels and 26 slots have 112,320 locations, and
take about 10 seconds. Two such aisles of 20 bays take a second or two with 27 to 30 slots, or to be
refused with 31. The tests allow a minute for the first, and ten seconds for the others.

One beam with many slots slows the whole site: 200,000 locations with two slots and `digits 3` take 2
seconds to write, and 10 once a single beam has 40 slots.

## What's proved, and what's only tested

These are proved of the list that every output is written from, for any layout that's accepted:
- Every place that a `rack` line describes, and no `missing` or `tunnel` line does, is listed once,
  and nothing else is.
- The list is in walking order, which never goes back to an aisle, a bay or a beam that it has left. A
  beam's slots come in the direction that its aisle is walked.
- Each location's code is the pattern filled in with its own aisle, side, bay, level and slot. No two
  have the same code, even if case is ignored.
- Nearby locations never share a check number, or have its digits reversed. Whatever the settings,
  that includes all those on the same beam, above, below and across the aisle. Every number has the
  layout's count of digits, and no new one begins with 0.
- Each label that's declared as installed keeps its number, and no other is taken as installed.
- Each cell that was read about an installed label's place agrees with the location that's taken to
  have it. So a label whose row has its `side` and `from_front` is never taken to be across the aisle,
  or in another bay along it, however the racks are renamed.
- End to end, the rolls have each new label once, in walking order, and no installed one. No roll is
  empty, over its size or spread over two aisles.
- Every shelf that's out of reach or over a tunnel counts as high, even in a rack that begins above
  the tunnel. A shelf that's in reach, in a bay with no tunnel, doesn't.
- No text or barcode on a label has a character that ZPL would take for a command.
- Choosing `full` or `compact` changes no code or check number, nor the list's order.

Once a layout has been read, the list is proved to be refused only in these cases:
- There really are no locations, or the two places that it names really have the same code.
- Each installed label that it names really is no location's, has a cell that disagrees with its
  location, has the wrong count of digits, is declared with two numbers, or clashes with a nearby
  installed one.
- It found no number for a location that's crowded. That means at least 45 nearby ones are installed
  or come earlier in the walk, or 450 with three digits.

A list that was accepted is proved to be accepted again when all its own labels are declared, with
cells that agree.

**It isn't proved that numbers are found whenever they exist.** The known cases are under
[Where the search gives up](#where-the-search-gives-up).

These are proved of barcodes:
- Each label has its whole code in print, and one barcode. With `full`, the barcode is made from the
  whole code. With `compact`, it's made from just the letters and digits, in the same order and case.
- With `compact`, `write` saves nothing if a new label's barcode would be empty, or the same as another
  location's compact one, even if case is ignored. It gives those reasons only when they're true.

These are proved of areas and limits:
- A range between two of the layout's aisles is refused just if it leaves out an aisle that it would
  give on the `aisles` line. Which names it gives there, and which stand between its ends, is only
  tested.
- Once its lines are read, a layout is refused just if it has `per-side`, and an aisle whose racks on
  one side all lie past those on the other.
- A tunnel that gives slots is refused. Any other that gives its bays and begins at the floor is
  accepted just if there's a rack in or over it.
- A layout that's accepted is within the limits on spaces, aisles, levels, slots and distances.
- A rack, a distance or a range of names is refused for its size just if it goes over the limit.

The proofs begin after the text is read, and end before the files' text is put together. They're about
runs that finish, so they don't rule out a crash, or running out of memory. The proof about ZPL relies
on names and patterns having only the characters allowed, which is checked on every run.

These are only tested, mostly against a plain model on generated layouts:
- Reading the layout: which aisles, bays, levels and slots a line's words name, the pattern, the
  settings, and which other mistakes are refused. That includes a tunnel whose line comes before its
  rack's, and a line whose names are too many only when its words are added up.
- Reading the installed labels, and that no row or file of them is skipped.
- Which differences in a cell are ignored, and that import.csv reads back as it was written.
- The text of the files: that the labels, their barcodes and the import file agree with the list, that
  high shelves get their arrows, and that a rewound roll is printed backward.
- That a label's parts fit on the stock at 203 and 300 dpi, that a compact barcode's bars are sized and
  centered as a full one's of that length are, and that a code that's too long is refused. The ZPL
  hasn't been tried on a real printer, so print and scan one label first.
- That numbers are found in crowded racks: for labels that are taken down, for a closed tunnel, and for
  shelving with as many slots as fit.
- The words of a refusal, and its advice.
- Keeping sound-alikes and shared digits apart. That search isn't exhaustive either, so in crowded
  racks a few slots may share a digit though another numbering would avoid it.
- That a layout gets the same numbers and files from one version to the next, on a few examples with
  and without slots and installed labels.
- That a crash, a failing disk or a second run never leaves half a folder. A run that's killed may
  leave a hidden `.partial-tree-of-NAME` beside it, which the next run to that folder removes.
