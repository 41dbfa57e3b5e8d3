#!/bin/sh
# Runs the built program, $PROGRAM, on the files in example/.
set -eu
example=$(dirname "$0")/../example

"$PROGRAM" --rules "$example/rules.json" --sightings "$example/sightings.csv" \
  "$example/citations.csv" "$example/meters.csv" "$example/phones.csv" > out
diff "$example/report.txt" out

# With the files in the wrong order, it says so and decides nothing.
code=0
"$PROGRAM" --rules "$example/rules.json" "$example/meters.csv" "$example/citations.csv" \
  > out 2> err || code=$?
test "$code" = 1
test ! -s out
grep -q "there's no column named issued" err
