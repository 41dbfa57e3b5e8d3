# For scripts that run the built program on generated files.
rules=$(dirname "${BASH_SOURCE[0]}")/../example/rules.json

# What an awk program needs to write a load.
writers='
function pay(plate, zone, start, end, source) {
  print "P" ++paid, source ? source : "phone", plate, zone, start, end > "payments.csv"
}
function cite(plate, zone, time, offense) {
  print "C" ++cited, plate, zone, time, (offense ? offense : "NOPAY") > "citations.csv"
}
function see(plate, zone, time) { print plate, zone, time > "sightings.csv" }

# A local time in January 2027.
function january(day, clock) { return sprintf("2027-01-%02d %s", day, clock) }

# Days count from the start of 2026, in months of 28. The offset keeps a time from being refused when
# the clocks change.
function stamp(day, minute) {
  return sprintf("2026-%02d-%02d %02d:%02d-06:00", 1 + day / 28, 1 + day % 28, minute / 60, minute % 60)
}

function below(n) { return int(rand() * n) }

# These are in no lookalike group, so plates with different letters are never near matches.
function letter(n) { return substr("ACDEFHJKMNPRTUVWXY", n % 18 + 1, 1) }

# Spells a number of up to five digits.
function letters(n,  text, i) {
  for (i = 0; i < 5; i++) { text = text letter(n % 10); n = int(n / 10) }
  return text
}

BEGIN {
  srand(1)
  OFS = ","
  print "id,source,plate,zone,start,end" > "payments.csv"
  print "id,plate,zone,issued,offense" > "citations.csv"
  print "plate,zone,seen" > "sightings.csv"
}'

# Writes the three files by the awk program $1.
write_load() { awk "$writers $1"; }
