#!/bin/bash
# Times the built program, $PROGRAM, on four large loads with near matches. Run it in an empty folder.
set -eu
source "$(dirname "$0")/../test/twins.bash"

compare "15 vans with swapped digits" 'BEGIN {
  for (day = 0; day < 260; day++) for (van = 0; van < 15; van++) {
    plate = "VAN" letter(van) 137
    for (minute = 480; minute < 1080; minute += 60) {
      pay(near ? "VAN" letter(van) 317 : plate, 101, stamp(day, minute), stamp(day, minute + 20))
      see(plate, 101, stamp(day, minute + 5))
      see(plate, 101, stamp(day, minute + 15))
    }
    cite(plate, 101, stamp(day, 730))
  }
}'
test "$(grep -c "(mistyped_plate)" out)" = 3900

compare "100 commuters with swapped digits" 'BEGIN {
  for (day = 0; day < 260; day++) for (car = 0; car < 100; car++) {
    prefix = "C" letter(car % 10) letter(int(car / 10) + 8)
    pay(prefix (near ? 317 : 137), 103, stamp(day, 540), stamp(day, 1020))
    for (minute = 540; minute < 1020; minute += 5) see(prefix 137, 103, stamp(day, minute))
    if (day % 10 == car % 10) cite(prefix 137, 103, stamp(day, 730))
  }
}'
test "$(grep -c "(mistyped_plate)" out)" = 2600

compare "a fleet with consecutive plates" 'BEGIN {
  split("101 102 103 900", zones)
  for (car = 0; car < 1000; car++) {
    plates[car] = (near ? "CTY" : letter(below(18)) letter(below(18)) letter(below(18))) sprintf("%04d", car)
  }
  for (i = 0; i < 1000000; i++) {
    plate = plates[below(1000)]; zone = zones[1 + below(4)]; day = below(336); minute = 480 + below(540)
    pay(plate, zone, stamp(day, minute), stamp(day, minute + 60))
    see(plate, zone, stamp(day, minute + 10))
    if (i % 100 == 0) cite(plate, zone, stamp(day, minute + below(140)))
  }
}'

rules=twenty_zones.json
cat > $rules <<END
{
  "time_zone": "America/Chicago", "grace_before_minutes": 5, "grace_after_minutes": 10,
  "zones": {$(seq -s, -f '"%g": {"max_stay_minutes": 120}' 20)},
  "neighbors": [$(for zone in $(seq 19); do echo "[\"$zone\", \"$((zone + 1))\"]"; done | paste -sd,)],
  "offenses": {"NOPAY": {"kind": "unpaid", "description": "parking without payment"}}
}
END
compare "plates of five digits" 'function draw() {
  plate = plates[below(90000)]; zone = 1 + below(20); day = below(30); minute = 480 + 60 * below(10)
}
BEGIN {
  for (car = 0; car < 90000; car++) {
    plates[car] = (near ? "" : letter(below(18)) letter(below(18)) letter(below(18))) (10000 + car)
  }
  for (i = 0; i < 1000000; i++) { draw(); pay(plate, zone, stamp(day, minute), stamp(day, minute + 60)) }
  for (i = 0; i < 3000000; i++) { draw(); see(plate, zone, stamp(day, minute + 10)) }
  for (i = 0; i < 100000; i++) { draw(); cite(plate, zone, stamp(day, minute + 30)) }
}'
