# Reviews

## 2027-01-07, after compact barcodes

### Bug: a site with slots can't always replace or add labels, though numbers exist for them
Nothing wrong is written, but the manager can't get the labels. README.md says that the search isn't
exhaustive. I count this as a bug anyway, since both cases use the size and the settings that it
recommends, and the refusal's advice means relabeling sound racks or weakening `nearby`.

**1. Closing a tunnel, with two slots and the default settings.** This is site.layout:

    aisles 01-12
    levels A-F
    slots 1-2
    pattern {aisle}-{bay:2}-{level}-{slot}
    rack bays 1-60
    tunnel bays 29-32 levels A-B

Run:

    racklabels write site.layout --out first
    grep -v tunnel site.layout > closed.layout
    racklabels write closed.layout --installed first/import.csv --out second

- **Right:** 192 new labels, and 8,448 already installed. README.md says that two slots need neither
  `digits 3` nor a smaller `nearby` at this size. I found 192 numbers with a script, and the program
  accepted them all as installed, beside first/import.csv.
- **Seen:** exit 1, `found no check number for 02-30-B-1 that's clear of its neighbors`. Of the seeds
  1 to 100 in closed.layout, one worked.
- Closing it in aisle 02 alone is refused too, at 02-30-B-2. The program accepts these 16 numbers
  there, in the order A-1, A-2, B-1, B-2. Bay 29: 87 32 76 81. Bay 30: 31 41 55 90.
  Bay 31: 80 21 83 22. Bay 32: 77 65 53 84.

**2. Replacing one bay's labels, with three slots.** This is three.layout:

    aisles 01-12
    levels A-F
    slots 1-3
    nearby bays 2 levels 1
    pattern {aisle}-{bay:2}-{level}-{slot}
    rack bays 1-60

Run:

    racklabels write three.layout --out first
    grep -v ,12-08- first/import.csv > kept.csv
    racklabels write three.layout --installed kept.csv --out second

- **Right:** 18 new labels. README.md says to replace a label by deleting its row, and the 18 numbers
  that were just deleted still fit.
- **Seen:** exit 1, `found no check number for 12-08-E-3 that's clear of its neighbors`, and none of
  the seeds 1 to 20 worked. It's the only one of the 720 bays that fails. Deleting every slot 2's row
  is refused too. With two slots or none, no deletion that I tried was refused.

### For the owner to decide
I tried the gaps that README.md and NOTES.md name. These could hurt a user:
- **Two digits leave a site with slots little room to grow.** Close the tunnel above with three slots
  and `nearby bays 2 levels 1`, and 11 of the 12 aisles have no numbering at all that keeps the
  installed labels. Should README.md advise `digits 3` for a site that may change?
- **Reversed names aren't seen.** After `slots 1-2` becomes `slots 2-1`, and likewise for `levels` or
  `aisles`, the old import.csv is accepted and nothing is printed. The labels then hang at other places
  than the layout says.
- **A label with no place is taken on trust.** `installed 01-01-A 47` is accepted after
  `numbering odd-right` has moved that code across the aisle.
- **Installed labels may share a compact barcode.** If 1-11-A and 11-1-A are both installed, `write`
  accepts `barcode compact` without a word, and it's only refused when one has to be replaced. `list`
  never warns of it. This is NOTES.md's open question.
- **A shelf that becomes high keeps its label with no arrow,** even over a new tunnel, and nothing
  says so.
- **An import.csv that's cut at the end of a row is accepted,** and the rows that were lost get new
  labels. Only the summary's counts show it. A cut that loses some of a row's cells is refused.
- **One beam with many slots slows the whole site.** 198,000 locations with two slots and `digits 3`
  take 2 seconds to write, and 11 once a single beam has 40 slots. README.md warns only of thousands.

### What else I tried, and found no bug in
- 4,000 generated layouts against a separate model: places, order, codes, nearby numbers, installed
  labels, rolls, arrows, each barcode's text and bars, and the refusal of shared compact barcodes.
- Installed files with a byte-order mark, lone CRs, stray quotes, ragged rows, semicolons, blank
  columns or text that isn't UTF-8, and `list` piped back in. Layouts with odd text, wrong `barcode`
  lines and the largest bay numbers.
- Four runs at once into one folder, a run killed midway, a full standard output, and an `--out` that's
  a link, a file or an earlier run's folder.
- 2,000,000 locations with compact barcodes: 10 seconds to write, and 6 with all of them installed.
  Also 100,000 `rack` lines, 2,000 tunnels and `nearby bays 10000 levels 2`.

No printer or scanner was at hand, so the ZPL was only read.

## 2027-01-07, a second look

The program is the same as above. I looked where that review didn't.

### Bug: shelves with many slots take minutes, and can then be refused though numbers exist
Nothing wrong is written. It takes about 26 slots to a beam, as on small-parts shelving with bins A to
Z, so pallet racks aren't affected. README.md warns of slowness only at thousands of slots, and of
giving up with three digits only when `nearby` is very wide. Both cases have the default `nearby`, and
no installed labels.

**1. Five minutes, and then a refusal.** Run `racklabels write bins.layout --out bins` on this:

    aisles 01-12
    levels A-F
    slots A-Z
    digits 3
    pattern {aisle}-{bay:2}-{level}-{slot}
    rack bays 1-60

- **Right:** 112,320 new labels, in seconds.
- **Seen:** no output for 5 minutes 33 seconds, and then exit 1,
  `found no check number for 12-26-D-Y that's clear of its neighbors`. With 20 slots, `list` succeeds
  in 11 seconds, and with 25 in 40.

**2. Nearly five minutes for two aisles.** Change that to `aisles 01-02`, `slots 1-27` and
`rack bays 1-20`.

- **Right:** 6,480 new labels, in seconds.
- **Seen:** it writes them after 4 minutes 42 seconds. With 20 slots it takes under a second, and with
  26 about 20. With 28, for which there really are too few numbers, the refusal takes 28 seconds.

Both layouts have a numbering. List the 540 numbers from 100 to 999 that are no less than their own
reverse. Counting everything from 0, give each location the one at
`((aisle + 3 * (bay / 2) + level) % 9 * 2 + bay % 2) * slots + slot`, where `/` rounds down. The program
accepts all of those as installed, in 3 seconds for the first layout and 0.1 for the second.

### For the owner to decide
- **rolls.csv is accepted in place of import.csv.** It has only that run's new labels. I added 30
  locations to 301, and then passed the second run's rolls.csv. All 301 were printed again, 14 of them
  with other numbers, and only the summary's counts showed it. It also has no `from_front`, so a change
  to `numbering per-side` that import.csv would refuse goes through. So does one with an import.csv
  whose column has been renamed `From Front`.
- **An aisle can be left with no labels, without a word.** With `aisles 01-03 07 04-06`,
  `rack aisles 01-07` leaves out 04 to 06. An area's range takes the names that stand between its ends,
  which README.md doesn't say.
- **Bays numbered up one side and back down the other can't be described.** The likely try is accepted:
  `numbering per-side`, `rack side left bays 1-30` and `rack side right bays 31-60`. The sides are then
  taken not to face each other. In 12 aisles of six levels, 26 pairs that really do, such as 01-24-C and
  01-37-C, get the same number.
- **Sound-alikes can be side by side on a beam.** In three.layout above, 03-14-E-3 has 15 and 03-14-E-2
  has 50. Five pairs of touching slots sound alike there, and none do with `digits 3` on the default
  `nearby`.
- **A new client gets the last client's numbers** if only the pattern changes, so pickers may know them
  by heart. Should README.md advise a new `seed` for each client?
- **An empty `--out` folder loses its group's permissions.** One with mode 2775 came back as 755.

### What else I tried, and found no bug in
- 200 seeds on 12 aisles of 60 bays and six levels, with two slots, and with three and
  `nearby bays 2 levels 1`, both `odd-left` and `per-side`. All got numbers. So did 20 seeds on taller
  racks: up to 24 levels without slots, 11 with two and 8 with three.
- Without slots, on 6 to 20 levels: closing a tunnel, and adding a bay, a side or a level among
  installed labels.
- Counting shared digits and sound-alikes in eight sites. No touching slots shared a digit, and those
  without slots or with `digits 3` had neither.
- Odd ranges of names, a code that ends like a check number, no-break spaces, a layout from a pipe,
  and `--out` with a trailing slash, `..` or a linked parent. Installed files that overlap, are empty or
  are joined end to end.
- 200,000 `installed` lines, 200,000 moved labels, 20,000 `rack` lines with 20,000 `missing` lines, and
  12,960 rolls of one label. Each took under 2 seconds.
