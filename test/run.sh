#!/bin/sh
# Runs the built program, $PROGRAM, on real files. It starts in an empty folder.
set -eu

cat > layout <<'END'
aisles 01-02
levels A-C
pattern W-{aisle}-{bay:2}-{level}
rack bays 1-10
tunnel bays 5-6 levels A-B
END

"$PROGRAM" list layout > listing
test "$(grep -c ' W-' listing)" = 52
