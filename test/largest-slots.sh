#!/bin/sh
# Labels the largest layout with slots that's allowed, and checks each beam in the files it wrote.
set -eu

cat > layout <<'END'
aisles 1-5000
levels 1-4
slots 1-2
pattern {aisle}-{bay}-{level}-{slot}
rack bays 1-50
END

"$PROGRAM" write layout --out labels > summary
echo '2,000,000 locations: 2,000,000 new labels on 5,000 rolls, and 0 already installed' | diff - summary

# Each two rows are a beam's slots, as they're passed. Odd aisles are walked from the front.
awk -F, '
  NR == 1 { next }
  NR % 2 == 0 { beam = $4 "-" $6 "-" $7; check = $3; first = $8; next }
  {
    expected = (($4 % 2 == 1) == ($5 == "left")) ? "12" : "21"
    reversed = substr($3, 2, 1) substr($3, 1, 1)
    if ($2 != beam "-" $8 || first $8 != expected || check == $3 || check == reversed) {
      print "wrong: " $0
      exit 1
    }
  }
' labels/import.csv

# The rolls have the same labels, in the same order.
cut -d, -f2-8 labels/import.csv > listed
cut -d, -f3-9 labels/rolls.csv | cmp - listed

# One more slot is too many.
echo 'rack aisle 1 bay 1 level 1 slot 1' >> layout
code=0
"$PROGRAM" list layout 2> errors || code=$?
test "$code" = 1
grep -q 'layout:6: .* 2,000,000 spaces' errors
