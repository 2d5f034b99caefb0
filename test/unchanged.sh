#!/bin/sh
# A layout with no slots has to give the files that it gave before there were any. This one is
# crowded, so nearly any change to how numbers are chosen shows in it.
set -eu

cat > layout <<'END'
aisles 1-4
levels 1-12
pattern {aisle}-{bay}-{level}
rack bays 1-40
tunnel bays 19-22 levels 1-2
nearby bays 4 levels 3
END

"$PROGRAM" write layout --out labels
test "$(cat labels/import.csv labels/roll-*.zpl labels/rolls.csv | cksum)" = '3034946192 821262'

# Full barcodes are the ones that it gave before there was a choice.
echo 'barcode full' >> layout
"$PROGRAM" write layout --out full
diff -r labels full

# Up to three slots have to keep their numbers too, however the search is improved. Here places have
# to take numbers from each other, both at first and among installed labels.
cat > layout <<'END'
aisles 01-12
levels A-F
slots 1-3
nearby bays 2 levels 1
pattern {aisle}-{bay:2}-{level}-{slot}
rack bays 1-60
END

"$PROGRAM" write layout --out slots
test "$(cat slots/import.csv slots/roll-*.zpl slots/rolls.csv | cksum)" = '894328865 5640473'
grep -v ,left, slots/import.csv > kept
"$PROGRAM" write layout --installed kept --out left
test "$(cat left/import.csv left/roll-*.zpl left/rolls.csv | cksum)" = '351502800 3112609'
