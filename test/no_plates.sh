#!/bin/sh
# Runs the built program, $PROGRAM, for a city whose coin meters record no plates. That takes a
# second or two, and minutes if each citation without a plate is compared with each such payment.
set -eu
rules=$(dirname "$0")/../example/rules.json

awk 'BEGIN {
  print "id,source,plate,zone,start,end" > "payments.csv"
  print "id,plate,zone,issued,offense" > "citations.csv"
  for (i = 0; i < 500000; i++) {
    printf "M%d,meter,,101,2027-01-07 09:00,2027-01-07 10:00\n", i > "payments.csv"
  }
  for (i = 0; i < 50000; i++) {
    printf "C%d,,102,2027-01-07 09:30,%s\n", i, i % 2 ? "NOPAY" : "HYDRANT" > "citations.csv"
  }
}'

timeout 45 "$PROGRAM" --rules "$rules" citations.csv payments.csv > out
test "$(tail -n 1 out)" = "50,000 citations: 0 to cancel, 25,000 to review, 25,000 to uphold"
