#!/bin/sh
# Runs the built program, $PROGRAM, with hours and holidays, on a million payments and 100,000
# citations. A thousand cars have sessions that last a year, and get half of the citations. That takes
# seconds, and many minutes if a stay is counted a minute at a time.
set -eu

cat > rules.json <<'END'
{
  "time_zone": "America/Chicago",
  "holidays": ["2027-01-01", "2027-01-18", "2027-05-31", "2027-07-05", "2027-11-25", "2027-12-25"],
  "zones": {
    "101": {
      "max_stay_minutes": 150000,
      "hours": [{"days": ["mon", "tue", "wed", "thu", "fri"], "from": "08:00", "to": "18:00"}]
    }
  },
  "offenses": {"NOPAY": {"kind": "unpaid", "description": "parking without payment"}}
}
END

# 2027 has 256 weekdays that aren't holidays. The maximum is 250 of them, which end on December 23.
# A plate's letters are in no lookalike group, so no two cars are near matches.
awk 'function letters(n,  text, i) {
  for (i = 0; i < 5; i++) { text = text substr("ACEFHJKMNP", n % 10 + 1, 1); n = int(n / 10) }
  return text
}
BEGIN {
  print "id,source,plate,zone,start,end" > "payments.csv"
  print "id,plate,zone,issued,offense" > "citations.csv"
  for (car = 0; car < 50000; car++) {
    plate = letters(car)
    for (day = 1; day <= 20; day++) {
      printf "P%d-%d,phone,%s,101,2027-01-%02d 09:00,2027-01-%02d 10:00\n",
        car, day, plate, day, day > "payments.csv"
    }
    printf "A%d,%s,101,2027-01-%d 09:30,NOPAY\n", car, plate, 18 + car % 2 > "citations.csv"
  }
  for (car = 0; car < 1000; car++) {
    plate = letters(car) "Y"
    printf "Y%d,phone,%s,101,2027-01-01 00:00,2028-01-01 00:00\n", car, plate > "payments.csv"
    printf "Z%d,phone,%s,101,2027-07-01 00:00,2028-01-01 00:00\n", car, plate > "payments.csv"
    for (i = 1; i <= 50; i++) {
      printf "B%d-%d,%s,101,2027-12-%d 08:%02d,NOPAY\n", car, i, plate, 23 + i % 2, i > "citations.csv"
    }
  }
}'

timeout 45 "$PROGRAM" --rules rules.json citations.csv payments.csv > out 2> err
test "$(tail -n 1 out)" = "100,000 citations: 75,000 to cancel, 0 to review, 25,000 to uphold"
test "$(grep -c "(free_parking)" out)" = 25000
test "$(grep -c "(2,560 hours of paid time in 2 sessions)" out)" = 25000
