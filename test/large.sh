#!/bin/sh
# Runs the built program, $PROGRAM, on many applications and on many nodes.
set -eu
. "$(dirname "$0")/helpers.sh"

# Applications that are sent further apart than the delay keep their order, despite the leader.
awk 'BEGIN { for (i = 2000; i >= 1; i--) print "G" i ": sent " i * 101 "ms" }' > spaced
awk 'BEGIN { for (i = 1; i <= 2000; i++) print i, "G" i }' > expected
"$PROGRAM" spaced --favor G2000 > out
queue | diff expected -

# Each of three nodes starts a third of the way further round, so all are in one cycle.
awk 'BEGIN {
  for (i = 0; i < 1500; i++) print "G" i ": arrives " i "ms " (i + 500) % 1500 "ms " (i + 1000) % 1500 "ms"
}' > circle
"$PROGRAM" circle --nodes 3 > out
[ "$(queue | grep -c '^1 ')" = 1500 ]

# Two hundred nodes, of which the first leader is biased and the second is offline.
tail -n 10 spaced > few
head -n 10 expected > expected_few
"$PROGRAM" few --nodes 200 --favor G10 --trick forge --offline 2 > out
queue | diff expected_few -

# A thousand apply as the fair opens, and their tie waits for an offline node while a thousand more
# apply, a minute apart.
awk 'BEGIN { for (i = 1; i <= 2000; i++) print "G" i ": sent " (i > 1000 ? i - 1000 : 0) "m" }' > rush
run_within 100 rush --offline 5
expect_lines -gt 1000 'no batch yet'
