# For scripts that time a load with near matches against its twin, which has none.
source "$(dirname "${BASH_SOURCE[0]}")/loads.bash"

# Writes the load $1, with `near` set to $2, and prints how many seconds $PROGRAM takes on it. That's
# the least processor time of three runs, since other scripts may be running too.
seconds_for() {
  write_load "BEGIN { near = $2 } $1" || return
  local TIMEFORMAT='%U %S'
  for _ in 1 2 3; do
    time timeout 60 "$PROGRAM" --rules "$rules" --sightings sightings.csv citations.csv payments.csv \
      > out 2> err || return
  done 2> seconds
  awk '{ print $1 + $2 }' seconds | sort -n | head -n 1
}

# Fails unless the load $2, which is called $1, takes at most three times as long as its twin.
compare() {
  local twin near
  twin=$(seconds_for "$2" 0)
  near=$(seconds_for "$2" 1) || { echo "$1: didn't finish, against $twin s"; return 1; }
  echo "$1: $near s, against $twin s"
  awk "BEGIN { exit !($near <= 3 * $twin) }"
}
