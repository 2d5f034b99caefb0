#!/bin/sh
# A layout with no slots has to give the files that it gave before there were any. This one is
# crowded, so nearly any change to how numbers are chosen shows in it.
set -eu

cat > layout <<'END'
aisles 1-4
levels 1-12
pattern {aisle}-{bay}-{level}
rack bays 1-40
tunnel bays 19-22 levels 1-2
nearby bays 4 levels 3
END

"$PROGRAM" write layout --out labels
test "$(cat labels/import.csv labels/roll-*.zpl labels/rolls.csv | cksum)" = '3034946192 821262'

# Full barcodes are the ones that it gave before there was a choice.
echo 'barcode full' >> layout
"$PROGRAM" write layout --out full
diff -r labels full
