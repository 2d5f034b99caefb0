# Notes

## Rules that must always hold
1. Every real location gets exactly one label, and a missing space or a tunnel gets none. With a
   `slots` line, each slot is a location.
2. A location's code is the client's pattern, filled in with that location's own names.
3. No two locations have the same code, and no label is printed with a barcode that's also another
   location's.
4. Nearby locations never share a check number, or have each other's digits reversed. Slots on one
   beam are nearby, and those on different beams are just when their beams are.
5. A label that's already installed keeps its number, and is never taken to be at a place other than
   the one that its row gives. An import.csv is always accepted with the layout that wrote it.
6. Labels come off the rolls in the order that they're stuck on, and a high shelf's has an arrow.
   Nobody steps back along a beam: in the list and on the rolls, its slots come together, in the order
   that they're passed.
7. The import file says just what the labels say.
8. A layout and its installed labels are refused only for a reason that's true. So a layout is refused
   for its size only if it's over one of the limits in README.md.
9. Nothing that's printed on a label can be taken by the printer for a command.
10. With `barcode compact`, a label's barcode is just the letters and digits of the code that's printed
    on it. The `barcode` line changes no code, check number or order.

## Other rules that a user would notice

### The layout
- Its lines can end with LF, CR LF or CR. A word that begins with `#` starts a comment, even in a
  pattern.
- A name has letters and digits only. A pattern may add `- _ . / : +`, and spaces, which are kept as
  they're typed, except at its ends. A tab inside one is refused.
- Two names on one line count as the same if they differ only in case, or are all digits and differ
  only in leading zeros, even on the `sides` line.
- A number that's too long to read, of about 17 digits or more, is refused with its line, but the
  message doesn't give a limit.
- An area's range that the `aisles` line would refuse, such as `Dock-03` or one that counts over 10,000
  names, takes the aisles between its ends. It's never refused for leaving one out.
- Of several aisles that a range leaves out, or that are staggered with `per-side`, the refusal names
  the first on the `aisles` line. A staggered aisle's refusal gives no line, and any line's own mistake
  comes first.
- A `missing` line that touches no rack is refused as a likely slip. So is a tunnel with no rack in
  or over it, and a layout that has no locations left.

### Installed labels
- Their file can't have two columns of the same name. Spaces around its cells and column names are
  ignored.
- The names of the columns that give a label's place can be in any case, as in `Aisle`. `location` and
  `check` have to be in lower case.
- A code that isn't a location's, letter for letter and in the same case, is refused. One that's
  declared twice with the same number is accepted.
- An installed number may begin with 0, and 07 counts as 70 reversed.
- Installed labels that clash are refused, and each that can't stay beside an earlier one is named.
- A label gets one line of a refusal. If it has moved, that's what the line says.
- An installed label isn't printed again when its shelf becomes high, so it has no arrow.

### The list and the rolls
- The same layout and installed labels always give the same numbers.
- A bay is walked left side first, each side from the floor up. The snake doesn't turn for an aisle
  that has no locations. Labels are stuck on in that same order.
- A roll that's full ends even in the middle of a beam, whose other slots begin the next roll.
- An installed label isn't printed, so its code may be too long for a label, or have no letter or digit
  for a compact barcode.
- `list` prints no labels, so it accepts such codes too, and compact barcodes that would be shared.
- `write` never replaces a folder that has anything in it. It also refuses `.`, a link to a folder,
  and a folder whose parent is missing.
