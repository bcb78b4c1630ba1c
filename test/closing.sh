#!/bin/sh
# A rush of 2,000 applications with one report closed takes $PROGRAM a second or two.
set -eu

# Runs the applications in the file $1 with the other arguments, and expects all to be placed.
check() {
  timeout 30 "$PROGRAM" "$@" --close-after 5s > out || { echo "$*: took over 30 s, or failed"; exit 1; }
  placed=$(awk '/^Queue/ { inside = 1; next } /^$/ { inside = 0 } inside' out | wc -l)
  [ "$placed" -eq 2000 ] || { echo "$*: placed $placed"; exit 1; }
  [ "$(grep -c '(closed)$' out)" -eq 1 ] || { echo "$*: didn't close just one report"; exit 1; }
}

awk 'BEGIN { for (i = 1; i <= 2000; i++) print "G" i ": sent 0s" }' > at_once
awk 'BEGIN { for (i = 1; i <= 2000; i++) print "G" i ": sent " i * 30 "ms" }' > in_a_minute
awk 'BEGIN { for (i = 1; i <= 2000; i++) print "G" i ": sent " (i > 1000 ? i - 1000 : 0) "m" }' > then_slowly

check at_once --offline 5
check in_a_minute --offline 5
check in_a_minute --favor G1000 --trick withhold
check then_slowly --offline 5
