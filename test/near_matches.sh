#!/bin/bash
# Near matches mustn't make the built program, $PROGRAM, more than three times slower. This tries
# each way that they arise, with each thing that sightings can say of the plate that was typed.
set -eu
source "$(dirname "$0")/twins.bash"

# Twelve cars each have 1,000 sessions, 10,000 sightings and 100 citations. Another car, whose plate
# is a near match unless this is the twin, may be seen too.
load='BEGIN {
  for (car = 0; car < 12; car++) {
    plate = "VAN" letter(car) 137
    other = (near ? "VAN" : "CAR") letter(car) (cause == "lookalike" ? "I37" : 317)
    if (has_permit) pay(plate, 900, stamp(0, 0), "9999-12-31 23:59")
    for (day = 0; day < 100; day++) {
      cite(plate, 101, stamp(day, 730))
      for (minute = 480; minute < 1080; minute += 60) {
        typed = (cause == "fleet" ? minute % 120 : near) ? other : plate
        pay(typed, 101, stamp(day, minute), stamp(day, minute + 20))
        for (i = 0; i < 10; i++) {
          see(plate, 101, stamp(day, minute + i))
          if (seen != "never") {
            see(other, seen == "elsewhere" ? 900 : 101, stamp(seen == "later" ? day + 200 : day, minute + i))
          }
        }
      }
    }
  }
}'

# A permit that never ends joins all of a car's days.
for settings in "swap 0" "lookalike 1" "fleet 1"; do
  read -r cause has_permit <<< "$settings"
  for seen in never there elsewhere later; do
    compare "$cause, seen $seen" \
      "BEGIN { cause = \"$cause\"; has_permit = $has_permit; seen = \"$seen\" } $load"
  done
done
