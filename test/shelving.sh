#!/bin/sh
# Small-parts shelving has to get its numbers, or be refused, in the time that README.md gives.
set -eu

shelving() {
  printf 'aisles %s\nrack bays %s\nslots %s\nlevels A-F\ndigits 3\n' "$@"
  echo 'pattern {aisle}-{bay:2}-{level}-{slot}'
}

shelving 01-02 1-20 1-27 > layout
timeout 10 "$PROGRAM" write layout --out bins > summary
echo '6,480 locations: 6,480 new labels on 8 rolls, and 0 already installed' | diff - summary

shelving 01-02 1-20 1-30 > layout
timeout 10 "$PROGRAM" write layout --out fullest > summary
echo '7,200 locations: 7,200 new labels on 8 rolls, and 0 already installed' | diff - summary

shelving 01-02 1-20 1-31 > layout
code=0
timeout 10 "$PROGRAM" write layout --out refused 2> errors || code=$?
test "$code" = 1
grep -q 'found no check number' errors
test ! -e refused

shelving 01-12 1-60 A-Z > layout
timeout 60 "$PROGRAM" write layout --out site > summary
echo '112,320 locations: 112,320 new labels on 120 rolls, and 0 already installed' | diff - summary

# That site can replace a bay's labels, and grow.
grep -v ,12-08- site/import.csv > kept
shelving 01-13 1-64 A-Z > layout
timeout 60 "$PROGRAM" write layout --installed kept --out grown > summary
echo '129,792 locations: 17,628 new labels on 22 rolls, and 112,164 already installed' | diff - summary
