#!/bin/bash
# Runs the built program, $PROGRAM, with hours and holidays, on a million payments and 100,000
# citations. A thousand cars have sessions that last a year, and get half of the citations. That takes
# seconds, and many minutes if a stay is counted a minute at a time.
set -eu
source "$(dirname "$0")/loads.bash"

cat > rules.json <<'END'
{
  "time_zone": "America/Chicago",
  "holidays": ["2027-01-01", "2027-01-18", "2027-05-31", "2027-07-05", "2027-11-25", "2027-12-25"],
  "zones": {
    "101": {
      "max_stay_minutes": 150000,
      "hours": [{"days": ["mon", "tue", "wed", "thu", "fri"], "from": "08:00", "to": "18:00"}]
    }
  },
  "offenses": {"NOPAY": {"kind": "unpaid", "description": "parking without payment"}}
}
END

# 2027 has 256 weekdays that aren't holidays. The maximum is 250 of them, which end on December 23.
write_load 'BEGIN {
  for (car = 0; car < 50000; car++) {
    plate = letters(car)
    for (day = 1; day <= 20; day++) pay(plate, 101, january(day, "09:00"), january(day, "10:00"))
    cite(plate, 101, january(18 + car % 2, "09:30"))
  }
  for (car = 0; car < 1000; car++) {
    plate = letters(car) "Y"
    pay(plate, 101, "2027-01-01 00:00", "2028-01-01 00:00")
    pay(plate, 101, "2027-07-01 00:00", "2028-01-01 00:00")
    for (i = 1; i <= 50; i++) cite(plate, 101, sprintf("2027-12-%d 08:%02d", 23 + i % 2, i))
  }
}'

timeout 45 "$PROGRAM" --rules rules.json citations.csv payments.csv > out 2> err
test "$(tail -n 1 out)" = "100,000 citations: 75,000 to cancel, 0 to review, 25,000 to uphold"
test "$(grep -c "(free_parking)" out)" = 25000
test "$(grep -c "(2,560 hours of paid time in 2 sessions)" out)" = 25000
