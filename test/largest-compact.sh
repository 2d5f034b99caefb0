#!/bin/sh
# Labels the largest layout that's allowed with compact barcodes, and reads every label back.
set -eu

cat > layout <<'END'
aisles 1-10000
levels a-d
pattern Dry {aisle}/{bay:2}.{level}
rack bays 1-50
barcode compact
END

"$PROGRAM" write layout --out labels > summary
echo '2,000,000 locations: 2,000,000 new labels on 10,000 rolls, and 0 already installed' | diff - summary

# Each label has the import file's code in print, and then its letters and digits as a barcode.
tail -n +2 labels/import.csv | cut -d, -f2 > codes
tr -cd 'A-Za-z0-9\n' < codes | paste codes - > expected
cat labels/roll-*.zpl | grep -F '^FDDry' | sed 's/.*\^FD//; s/\^FS$//' | paste - - | cmp - expected

# With no padding, aisle 1's bay 11 would scan as aisle 11's bay 1 does.
sed 's/{bay:2}/{bay}/' layout > unpadded
code=0
"$PROGRAM" write unpadded --out refused 2> errors || code=$?
test "$code" = 1
grep -q 'have the same compact barcode' errors
test ! -e refused
