#!/bin/sh
# Runs the built program, $PROGRAM, on the widest and the tallest images that a camera may have.
set -eu
example=$(dirname "$0")/../example

sed -e '/"front"/s/"width": 320/"width": 65535/' -e '/"top"/s/"height": 320/"height": 65535/' \
  "$example/fly.json" > rig.json
head -n 2 "$example/wingbeat.csv" > poses.csv
"$PROGRAM" draw rig.json poses.csv --out masks
"$PROGRAM" fit rig.json masks > report.csv

# The pose that was drawn has a left stroke of 65 degrees, and a right one of 57.
awk -F, 'NR == 2 { ok = $2 < 50 && ($9 - 65) ^ 2 < 0.25 && ($12 - 57) ^ 2 < 0.25 } END { exit !ok }' \
  report.csv

# Calibrating finds a fly that's 10% larger than its model.
sed 's/"body":/"body_scale": 1.1, &/' rig.json > larger.json
"$PROGRAM" draw larger.json poses.csv --out masks
"$PROGRAM" calibrate rig.json masks --out new.json > table.csv
awk -F, 'NR == 2 { ok = $2 > 500 && $3 < 50 } END { exit !ok }' table.csv
