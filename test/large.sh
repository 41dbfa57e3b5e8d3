#!/bin/sh
# Runs the built program, $PROGRAM, on a large city's month: a million payments and 100,000
# citations, whose outcomes are known from how they're made.
set -eu
rules=$(dirname "$0")/../example/rules.json

# Each of 50,000 cars pays from 9:00 to 10:00 on 20 days, and is cited on two of them. A plate's
# letters are in no lookalike group, so no two cars are near matches.
awk 'function letters(n,  text, i) {
  for (i = 0; i < 5; i++) { text = text substr("ACEFHJKMNP", n % 10 + 1, 1); n = int(n / 10) }
  return text
}
BEGIN {
  print "id,source,plate,zone,start,end" > "payments.csv"
  print "id,plate,zone,issued,offense" > "citations.csv"
  for (car = 0; car < 50000; car++) {
    plate = letters(car)
    for (day = 1; day <= 20; day++) {
      printf "P%d-%d,phone,%s%s,101,2027-01-%02d 09:00,2027-01-%02d 10:00\n",
        car, day, plate, day == 7 ? "43" : "34", day, day > "payments.csv"
    }
    printf "A%d,%s34,%d,2027-01-07 09:30,NOPAY\n", car, plate, 101 + car % 2 > "citations.csv"
    printf "B%d,%s34,101,2027-01-08 10:30,EXPIRED\n", car, plate > "citations.csv"
  }
}'

"$PROGRAM" --rules "$rules" citations.csv payments.csv > out
test "$(tail -n 1 out)" = "100,000 citations: 25,000 to cancel, 25,000 to review, 50,000 to uphold"

# Those to review have swapped digits in the next zone, which a city can forgive.
sed 's/"zones"/"forgive_several_mistakes": true, "zones"/' "$rules" > forgiving.json
"$PROGRAM" --rules forgiving.json citations.csv payments.csv > out
test "$(tail -n 1 out)" = "100,000 citations: 50,000 to cancel, 0 to review, 50,000 to uphold"
test "$(grep -c "(forgiven_mistakes)" out)" = 25000
