#!/bin/bash
# Runs the built program, $PROGRAM, for a city that writes NONE for a missing plate. That takes about
# a second, and hours if NONE is compared with the payments under it and its lookalike, N0NE.
set -eu
source "$(dirname "$0")/loads.bash"

write_load 'BEGIN {
  for (i = 0; i < 50000; i++) {
    cite("NONE", 101, january(7, "09:30"), i % 2 ? "NOPAY" : "HYDRANT")
    pay("NONE", 101, january(7, "09:00"), january(7, "10:00"), "meter")
    pay("N0NE", 101, january(7, "09:00"), january(7, "10:00"))
    see("NONE", 101, january(7, "09:30"))
  }
}'

timeout 45 "$PROGRAM" --rules "$rules" --sightings sightings.csv citations.csv payments.csv > out
test "$(tail -n 1 out)" = "50,000 citations: 0 to cancel, 25,000 to review, 25,000 to uphold"
