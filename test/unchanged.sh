#!/bin/sh
# The same layout and installed labels have to give the same files from one version to the next.
# These racks are crowded, so nearly any change to how numbers are chosen shows in a checksum.
set -eu

checksum() { cat "$1"/import.csv "$1"/roll-*.zpl "$1"/rolls.csv | cksum; }

# First, tall racks with no slots.
cat > layout <<'END'
aisles 1-4
levels 1-12
pattern {aisle}-{bay}-{level}
rack bays 1-40
tunnel bays 19-22 levels 1-2
nearby bays 4 levels 3
END

"$PROGRAM" write layout --out labels
test "$(checksum labels)" = '3034946192 821262'

# Asking for full barcodes changes nothing.
echo 'barcode full' >> layout
"$PROGRAM" write layout --out full
diff -r labels full

# With three slots, places have to take numbers from each other, both at first and among installed
# labels.
cat > layout <<'END'
aisles 01-12
levels A-F
slots 1-3
nearby bays 2 levels 1
pattern {aisle}-{bay:2}-{level}-{slot}
rack bays 1-60
END

"$PROGRAM" write layout --out slots
test "$(checksum slots)" = '894328865 5640473'
grep -v ,left, slots/import.csv > kept
"$PROGRAM" write layout --installed kept --out left
test "$(checksum left)" = '351502800 3112609'

# With five slots, this shelving runs short of numbers, and each beam gets a share of them.
cat > layout <<'END'
aisles 1-4
levels A-E
slots 1-5
nearby bays 1 levels 1
pattern {aisle}-{bay}-{level}-{slot}
rack bays 1-20
END

"$PROGRAM" write layout --out shares
test "$(checksum shares)" = '3158066539 829468'

# Another seed deals other shares, which most of those labels don't follow. Shares still go first
# among 127 of them, and one more makes them go last.
echo 'seed 2' >> layout
head -n $((1 + 127)) shares/import.csv > kept
"$PROGRAM" write layout --installed kept --out few
test "$(checksum few)" = '1343271053 782617'
head -n $((1 + 128)) shares/import.csv > kept
"$PROGRAM" write layout --installed kept --out many
test "$(checksum many)" = '152256760 782329'
