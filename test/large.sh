#!/bin/sh
# Labels a very large warehouse with the built program, and checks the rules on the files it wrote.
set -eu

cat > layout <<'END'
aisles 01-50
levels 1-8
pattern {aisle}-{bay:3}-{level}
rack bays 1-250
tunnel bays 121-124 levels 1-2
END
locations=$((50 * (250 * 8 - 4 * 2)))

check_import() {
  awk -F, -v expected="$locations" '
    function compare(aisle, bay, level,    other) {
      if (!((aisle, bay, level) in checks)) return
      other = checks[aisle, bay, level]
      if (other == $3 || other == substr($3, 2, 1) substr($3, 1, 1)) { print "clash: " $0; bad = 1 }
    }
    NR > 1 {
      if (codes[$2]++) { print "repeated: " $0; bad = 1 }
      left = $6 - ($6 + 1) % 2
      for (bay = left - 4; bay <= left + 5; bay++) {
        is_same_bay = bay == left || bay == left + 1
        for (level = 1; level <= 8; level++) {
          if (is_same_bay || (level - $7) ^ 2 <= 4) compare($4 + 0, bay, level)
        }
        if (is_same_bay) compare($4 - 1, bay, $7 + 0)
      }
      checks[$4 + 0, $6 + 0, $7 + 0] = $3
    }
    END { exit bad || NR - 1 != expected }
  ' "$1"
}

"$PROGRAM" write layout --out first
check_import first/import.csv

# The barcodes on the rolls, end to end, are the import file's codes.
sed -n 's/.*\^BC.*\^FD\(.*\)\^FS$/\1/p' first/roll-*.zpl > printed
tail -n +2 first/import.csv | cut -d, -f2 | cmp - printed

# Every second label stays, and the rest are numbered again around them.
awk 'NR % 2 == 1' first/import.csv > kept
echo 'seed 2' >> layout
"$PROGRAM" write layout --installed kept --out second
check_import second/import.csv
awk 'NR % 2 == 1' second/import.csv | sed 's/,installed/,new/' | cmp - kept
