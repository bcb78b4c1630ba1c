#!/bin/sh
# A rush of 2,000 applications with one report closed takes $PROGRAM a second or two.
set -eu
. "$(dirname "$0")/helpers.sh"

awk 'BEGIN { for (i = 1; i <= 2000; i++) print "G" i ": sent 0s" }' > at_once
awk 'BEGIN { for (i = 1; i <= 2000; i++) print "G" i ": sent " i * 30 "ms" }' > in_a_minute
awk 'BEGIN { for (i = 1; i <= 2000; i++) print "G" i ": sent " (i > 1000 ? i - 1000 : 0) "m" }' > then_slowly

for run in \
  'at_once --offline 5' \
  'in_a_minute --offline 5' \
  'in_a_minute --favor G1000 --trick withhold' \
  'then_slowly --offline 5'
do
  place_all_within 30 $run --close-after 5s
  expect_lines -eq 1 '(closed)$'
done
