# What the timed scripts share. A script goes on after a failed expectation, and fails as it ends.
failed=0
trap '[ "$failed" = 0 ] || exit 1' EXIT

complain() {
  echo "$last_run: $1"
  failed=1
}

# Expects $PROGRAM to succeed within $1 seconds, given the other arguments. Saves its printout in
# the file out.
run_within() {
  limit=$1
  shift
  last_run=$*
  timeout "$limit" "$PROGRAM" "$@" > out || complain "took over $limit s, or failed"
}

# The same, and expects all the applications in the file $2 to be placed.
place_all_within() {
  run_within "$@"
  placed=$(queue | wc -l)
  [ "$placed" -eq "$(wc -l < "$2")" ] || complain "placed $placed"
}

# Prints the queue in the file out, as lines of "BATCH NAME".
queue() {
  awk '/^Queue/ { inside = 1; next } inside && /^$/ { exit } inside { print $1, $2 }' out
}

# Tests how many lines of the file out match a pattern, as in `expect_lines -gt 9 PATTERN`.
expect_lines() {
  found=$(grep -c "$3" out) || true
  [ "$found" "$1" "$2" ] || complain "$found lines match '$3', but expected $1 $2"
}
