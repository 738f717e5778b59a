#!/bin/sh
# Runs the built program, $PROGRAM, on the example.
set -eu
example=$(dirname "$0")/../example

"$PROGRAM" draw "$example/fly.json" "$example/wingbeat.csv" --out masks
[ "$(ls masks/front masks/side masks/top | grep -c '\.pbm$')" = 36 ]
