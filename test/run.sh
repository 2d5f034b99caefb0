#!/bin/sh
# Runs the built program, $PROGRAM, on the example in README.md. It starts in an empty folder.
set -eu
project=$(dirname "$0")/..
layout=$project/examples/acme.layout

# Each command that README.md shows after a $, apart from the build, prints the lines below it.
mkdir readme
cp -R "$project/examples" readme
ln -s "$PROGRAM" readme/racklabels
sed -n '/^    \$ /,/^$/s/^    //p' "$project/README.md" | grep -v '^\$ stet build' > shown
grep -v '^\$ ' shown > expected
sed -n 's/^\$ //p' shown | (cd readme && LC_ALL=C sh -e) | tr -d '\r' | diff expected -

test "$("$PROGRAM" list "$layout" | grep -c ' AC-')" = 301

"$PROGRAM" write "$layout" --out acme > summary
echo '301 locations: 300 new labels on 4 rolls, and 1 already installed' | diff - summary
test "$(cat acme/roll-*.zpl | grep -c '^^XA')" = 300

# The folder is kept, and a second run into it fails.
cp acme/import.csv before
code=0
"$PROGRAM" write "$layout" --out acme 2> errors || code=$?
test "$code" = 3
cmp before acme/import.csv

# An extension prints only its own labels.
{ cat "$layout"; echo 'rack aisle 04 side left bays 13-15 levels A-C'; } > longer
"$PROGRAM" write longer --installed acme/import.csv --out extension > summary
echo '307 locations: 6 new labels on 1 roll, and 301 already installed' | diff - summary

# A listing or a summary that can't be written is reported.
if [ -w /dev/full ]; then
  code=0
  "$PROGRAM" list "$layout" > /dev/full 2> errors || code=$?
  test "$code" = 3
  grep -q 'the output is incomplete' errors

  code=0
  "$PROGRAM" write "$layout" --out unreported > /dev/full 2> errors || code=$?
  test "$code" = 3
  grep -q 'unreported is complete, but its summary was lost' errors
  cmp acme/import.csv unreported/import.csv
fi
