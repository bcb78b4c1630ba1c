#!/bin/sh
# A large tie that waits for a report mustn't make each later round slow, whatever its shape and
# whatever keeps the report away. Each run of $PROGRAM here takes a few seconds.
set -eu
. "$(dirname "$0")/helpers.sh"

# Prints 2,000 applications that are sent $1 microseconds apart, then 1,000 at once, and then 80 a
# minute apart. $2 is what's wrong with node 1. One in $3 of the first group is hours late at some
# other node.
applications() {
  awk -v gap="$1" -v trouble="$2" -v strays="$3" '
    function below(end) { seed = seed * 16807 % 2147483647; return seed % end }
    BEGIN {
      seed = 1; minute = 60000000; delay = 100000
      for (i = 0; i < 3080; i++) {
        sent = i < 2000 ? i * gap : i < 3000 ? minute : (i - 2998) * minute
        late_at = i < 2000 && i % strays == strays - 1 ? 2 + below(4) : 0
        printf "G%d: arrives", i
        for (node = 1; node <= 5; node++) {
          time = sent + below(delay)
          if (node == late_at || (node == 1 && trouble != "offline" && i < 2000)) time += 200 * minute
          if (node == 1 && trouble == "slow") time = (i < 80 ? i : 200) * minute + i
          printf " %.0fus", time
        }
        print ""
      }

      # Nodes 2 and 3 get this one after all of the first group, so only node 1 can put it in the tie.
      last = 2000 * gap + delay
      printf "Straggler: arrives 300m %dus %dus %dus %dus\n", last, last, last - delay / 2, last - delay / 2
    }'
}

for trouble in offline slow misses_the_rush; do
  options=
  if [ "$trouble" = offline ]; then options="--offline 1"; fi

  applications 0 "$trouble" 9999 > "$trouble.at_once"
  applications 50 "$trouble" 9999 > "$trouble.spread_out"
  applications 0 "$trouble" 200 > "$trouble.with_strays"
  for file in "$trouble".*; do
    run_within 30 "$file" $options
    expect_lines -ge 70 'no batch yet'
  done
done
