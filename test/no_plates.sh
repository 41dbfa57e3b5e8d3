#!/bin/bash
# Runs the built program, $PROGRAM, for a city whose coin meters record no plates. That takes a
# second or two, and minutes if each citation without a plate is compared with each such payment.
set -eu
source "$(dirname "$0")/loads.bash"

write_load 'BEGIN {
  for (i = 0; i < 500000; i++) pay("", 101, january(7, "09:00"), january(7, "10:00"), "meter")
  for (i = 0; i < 50000; i++) cite("", 102, january(7, "09:30"), i % 2 ? "NOPAY" : "HYDRANT")
}'

timeout 45 "$PROGRAM" --rules "$rules" citations.csv payments.csv > out
test "$(tail -n 1 out)" = "50,000 citations: 0 to cancel, 25,000 to review, 25,000 to uphold"
