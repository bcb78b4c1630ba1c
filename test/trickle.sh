#!/bin/sh
# Applications that trickle in take thousands of rounds, but $PROGRAM keeps to README.md's times.
set -eu
. "$(dirname "$0")/helpers.sh"

# Prints $1 applications that are sent $2 seconds apart, and reach each node up to $3 seconds late.
# The last two nodes are $4 seconds later still.
trickle() {
  awk -v size="$1" -v gap="$2" -v late="$3" -v lag="${4:-0}" 'BEGIN {
    seed = 1
    for (i = 0; i < size; i++) {
      printf "G%d: arrives", i
      for (node = 1; node <= 5; node++) {
        seed = seed * 16807 % 2147483647
        printf " %dms", (i * gap + (node > 3) * lag) * 1000 + seed % (late * 1000)
      }
      print ""
    }
  }'
}

trickle 2000 1 300 > one_tie
awk 'BEGIN { for (i = 0; i < 10000; i++) print "G" i ": sent " i "m" }' > no_tie
place_all_within 20 one_tie
place_all_within 60 no_tie

# A round mustn't be slow for a tie that waits, whatever its shape and whatever the options.
trickle 2000 1 40 > narrow_tie
trickle 2000 0 3600 > scattered
trickle 2000 0 360000 > sparse
trickle 2000 1 300 600 > lagging
{ awk 'BEGIN { for (i = 0; i < 1000; i++) print "R" i ": sent 0s" }'; trickle 1000 60 30; } > rush
place_all_within 20 narrow_tie
place_all_within 20 scattered --returning G5 --returning G900
place_all_within 20 sparse
place_all_within 20 lagging
place_all_within 20 rush --offline 5 --back-at 100h
place_all_within 20 one_tie --offline 5 --back-at 100h
place_all_within 20 one_tie --favor G1999 --trick omit

# This takes about 9 s alone, so it gets room for the scripts that run beside it.
place_all_within 40 one_tie --close-after 10m

# Nor for those that are placed, even if a report begins with one that isn't.
head -n 5000 no_tie > half
place_all_within 30 half --favor G4999 --trick lie --close-after 1h
