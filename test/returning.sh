#!/bin/sh
# $PROGRAM splits a tie of 2,000 applications, of which every second is returning, in a second or so.
set -eu
. "$(dirname "$0")/helpers.sh"

# Two nodes receive them in one order and two in reverse, so every pair is evenly split.
awk 'BEGIN {
  for (i = 1; i <= 2000; i++) print "G" i ": arrives " i "us " i "us " 2001 - i "us " 2001 - i "us 0s"
}' > in
returning=$(awk 'BEGIN { for (i = 2; i <= 2000; i += 2) print "--returning G" i }')

run_within 30 in --offline 5 --close-after 5s $returning
expect_lines -eq 1000 '^  1  G[0-9]*[02468]  *(tied, returning)$'
expect_lines -eq 1000 '^  2  G[0-9]*[13579]  *(tied)$'
