#!/bin/bash
# Runs the built program, $PROGRAM, on a large city's month: a million payments and 100,000
# citations, whose outcomes are known from how they're made.
set -eu
source "$(dirname "$0")/loads.bash"

# Each of 50,000 cars pays from 9:00 to 10:00 on 20 days, and is cited on two of them.
write_load 'BEGIN {
  for (car = 0; car < 50000; car++) {
    prefix = letters(car)
    for (day = 1; day <= 20; day++) {
      pay(prefix (day == 7 ? 43 : 34), 101, january(day, "09:00"), january(day, "10:00"))
    }
    cite(prefix 34, 101 + car % 2, january(7, "09:30"))
    cite(prefix 34, 101, january(8, "10:30"), "EXPIRED")
  }
}'

"$PROGRAM" --rules "$rules" citations.csv payments.csv > out
test "$(tail -n 1 out)" = "100,000 citations: 25,000 to cancel, 25,000 to review, 50,000 to uphold"

# Those to review have swapped digits in the next zone, which a city can forgive.
sed 's/"zones"/"forgive_several_mistakes": true, "zones"/' "$rules" > forgiving.json
"$PROGRAM" --rules forgiving.json citations.csv payments.csv > out
test "$(tail -n 1 out)" = "100,000 citations: 50,000 to cancel, 0 to review, 50,000 to uphold"
test "$(grep -c "(forgiven_mistakes)" out)" = 25000
