# For scripts that time a load with near matches against its twin, which has none.
rules=$(dirname "${BASH_SOURCE[0]}")/../example/rules.json

# What an awk program needs to write a load. Days count from the start of 2026, in months of 28.
# Times have an offset, so that none is refused when the clocks change.
writers='
function stamp(day, minute) {
  return sprintf("2026-%02d-%02d %02d:%02d-06:00", 1 + day / 28, 1 + day % 28, minute / 60, minute % 60)
}
function pay(plate, zone, start, end) { print "P" ++paid, "phone", plate, zone, start, end > "payments.csv" }
function see(plate, zone, time) { print plate, zone, time > "sightings.csv" }
function cite(plate, zone, time) { print "C" ++cited, plate, zone, time, "NOPAY" > "citations.csv" }
function below(n) { return int(rand() * n) }
function letter(n) { return substr("ACDEFHJKMNPRTUVWXY", n % 18 + 1, 1) }
BEGIN {
  srand(1)
  OFS = ","
  print "id,source,plate,zone,start,end" > "payments.csv"
  print "id,plate,zone,issued,offense" > "citations.csv"
  print "plate,zone,seen" > "sightings.csv"
}'

# Writes the load $1, with `near` set to $2, and prints how many seconds $PROGRAM takes on it. That's
# the least processor time of three runs, since other scripts may be running too.
seconds_for() {
  awk -v near="$2" "$writers $1" || return
  local TIMEFORMAT='%U %S'
  for _ in 1 2 3; do
    time timeout 60 "$PROGRAM" --rules "$rules" --sightings sightings.csv citations.csv payments.csv \
      > out 2> err || return
  done 2> seconds
  awk '{ print $1 + $2 }' seconds | sort -n | head -n 1
}

# Fails unless the load $2, which is called $1, takes at most three times as long as its twin.
compare() {
  local twin near
  twin=$(seconds_for "$2" 0)
  near=$(seconds_for "$2" 1) || { echo "$1: didn't finish, against $twin s"; return 1; }
  echo "$1: $near s, against $twin s"
  awk "BEGIN { exit !($near <= 3 * $twin) }"
}
