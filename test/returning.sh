#!/bin/sh
# $PROGRAM splits a tie of 2,000 applications, of which every second is returning, in a second or so.
set -eu

# Two nodes receive them in one order and two in reverse, so every pair is evenly split.
awk 'BEGIN {
  for (i = 1; i <= 2000; i++) print "G" i ": arrives " i "us " i "us " 2001 - i "us " 2001 - i "us 0s"
}' > in
returning=$(awk 'BEGIN { for (i = 2; i <= 2000; i += 2) print "--returning G" i }')

timeout 30 "$PROGRAM" in --offline 5 --close-after 5s $returning > out ||
  { echo "took over 30 s, or failed"; exit 1; }
[ "$(grep -c '^  1  G[0-9]*[02468]  *(tied, returning)$' out)" -eq 1000 ]
[ "$(grep -c '^  2  G[0-9]*[13579]  *(tied)$' out)" -eq 1000 ]
