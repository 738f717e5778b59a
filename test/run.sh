#!/bin/sh
# Runs the built program, $PROGRAM, on the example.
set -eu
example=$(dirname "$0")/../example

"$PROGRAM" draw "$example/fly.json" "$example/wingbeat.csv" --out masks
[ "$(ls masks/front masks/side masks/top | grep -c '\.pbm$')" = 36 ]

"$PROGRAM" fit "$example/fly.json" masks > poses.csv
"$PROGRAM" fit "$example/fly.json" masks --no-abandon | cmp - poses.csv

# One core gives the same answers as all of them.
if command -v taskset > /dev/null; then
  core=$(taskset -cp $$ | sed 's/.*[ ,-]//')
  taskset -c "$core" "$PROGRAM" fit "$example/fly.json" masks | cmp - poses.csv
fi

# Every position is within 0.005 mm of the one that was drawn, and every angle within half a degree.
awk -F, '
  NR == FNR { for (i = 2; i <= 13; i++) truth[$1, i + 1] = $i; next }
  FNR > 1 {
    rows++
    for (i = 3; i <= 14; i++) {
      error = $i - truth[$1, i]
      if ($i == "unknown" || error * error > (i <= 5 ? 0.005 : 0.5) ^ 2) { print; bad = 1 }
    }
  }
  END { exit bad || rows != 12 }
' "$example/wingbeat.csv" poses.csv
