#!/bin/sh
# Applications that trickle in take thousands of rounds, and $PROGRAM has to keep to README.md's times.
set -eu

# Prints $1 applications that are sent $2 seconds apart, and reach each node up to $3 seconds late.
trickle() {
  awk -v size="$1" -v gap="$2" -v late="$3" 'BEGIN {
    seed = 1
    for (i = 0; i < size; i++) {
      printf "G%d: arrives", i
      for (node = 1; node <= 5; node++) {
        seed = seed * 16807 % 2147483647
        printf " %dms", i * gap * 1000 + seed % (late * 1000)
      }
      print ""
    }
  }'
}

failed=0

# Expects all the applications in the file $2 to be placed within $1 seconds. The rest are options.
check() {
  limit=$1
  shift
  if ! timeout "$limit" "$PROGRAM" "$@" > out; then
    echo "$*: took over $limit s, or failed"
    failed=1
    return
  fi

  placed=$(awk '/^Queue/ { inside = 1; next } inside && /^$/ { exit } inside' out | wc -l)
  [ "$placed" -eq "$(wc -l < "$1")" ] || { echo "$*: placed $placed"; failed=1; }
}

trickle 2000 1 300 > one_tie
awk 'BEGIN { for (i = 0; i < 10000; i++) print "G" i ": sent " i "m" }' > no_tie
check 20 one_tie
check 60 no_tie

exit "$failed"
