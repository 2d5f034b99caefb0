#!/bin/sh
# Lists the largest layout that's allowed, and gives every label back with its place.
set -eu

cat > layout <<'END'
aisles 1-10000
levels 1-4
pattern {aisle}-{bay}-{level}
rack bays 1-50
END

"$PROGRAM" list layout | tr -s ' ' , > listed
"$PROGRAM" write layout --installed listed --out again > summary
echo '2,000,000 locations: 0 new labels on 0 rolls, and 2,000,000 already installed' | diff - summary
cut -d, -f1-7 listed > kept
cut -d, -f1-7 again/import.csv | cmp - kept

# One more space is too many, though it's in a rack already.
echo 'rack aisle 1 bay 1 level 1' >> layout
code=0
"$PROGRAM" list layout 2> errors || code=$?
test "$code" = 1
grep -q 'layout:5: .* 2,000,000 spaces' errors
