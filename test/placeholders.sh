#!/bin/sh
# Runs the built program, $PROGRAM, for a city that writes NONE for a missing plate. That takes about
# a second, and hours if NONE is compared with the payments under it and its lookalike, N0NE.
set -eu
rules=$(dirname "$0")/../example/rules.json

awk 'BEGIN {
  print "id,source,plate,zone,start,end" > "payments.csv"
  print "id,plate,zone,issued,offense" > "citations.csv"
  print "plate,zone,seen" > "sightings.csv"
  for (i = 0; i < 50000; i++) {
    printf "C%d,NONE,101,2027-01-07 09:30,%s\n", i, i % 2 ? "NOPAY" : "HYDRANT" > "citations.csv"
    printf "M%d,meter,NONE,101,2027-01-07 09:00,2027-01-07 10:00\n", i > "payments.csv"
    printf "P%d,phone,N0NE,101,2027-01-07 09:00,2027-01-07 10:00\n", i > "payments.csv"
    print "NONE,101,2027-01-07 09:30" > "sightings.csv"
  }
}'

timeout 45 "$PROGRAM" --rules "$rules" --sightings sightings.csv citations.csv payments.csv > out
test "$(tail -n 1 out)" = "50,000 citations: 0 to cancel, 25,000 to review, 25,000 to uphold"
