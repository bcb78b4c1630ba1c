#!/bin/sh
# A large tie that waits for a report mustn't make each later round slow, whatever its shape and
# whatever keeps the report away. Each run of $PROGRAM here takes a few seconds.
set -eu

# Prints 2,000 applications that are sent $1 microseconds apart, then 1,000 at once, and then 80 a
# minute apart. $2 is what's wrong with node 1. One in $3 of the first group is hours late at some
# other node.
applications() {
  awk -v gap="$1" -v trouble="$2" -v strays="$3" '
    function below(end) { seed = seed * 16807 % 2147483647; return seed % end }
    BEGIN {
      seed = 1; minute = 60000000; delay = 100000
      for (i = 0; i < 3080; i++) {
        sent = i < 2000 ? i * gap : i < 3000 ? minute : (i - 2998) * minute
        late_at = i < 2000 && i % strays == strays - 1 ? 2 + below(4) : 0
        printf "G%d: arrives", i
        for (node = 1; node <= 5; node++) {
          time = sent + below(delay)
          if (node == late_at || (node == 1 && trouble != "offline" && i < 2000)) time += 200 * minute
          if (node == 1 && trouble == "slow") time = (i < 80 ? i : 200) * minute + i
          printf " %.0fus", time
        }
        print ""
      }

      # Nodes 2 and 3 get this one after all of the first group, so only node 1 can put it in the tie.
      last = 2000 * gap + delay
      printf "Straggler: arrives 300m %dus %dus %dus %dus\n", last, last, last - delay / 2, last - delay / 2
    }'
}

failed=0
check() {
  applications "$@" > in
  options=
  if [ "$2" = offline ]; then options="--offline 1"; fi
  if ! timeout 30 "$PROGRAM" in $options > out; then
    echo "$*: took over 30 s, or failed"
    failed=1
  elif [ "$(grep -c 'no batch yet' out)" -lt 70 ]; then
    echo "$*: the tie didn't wait"
    failed=1
  fi
}

for trouble in offline slow misses_the_rush; do
  check 0 "$trouble" 9999
  check 50 "$trouble" 9999
  check 0 "$trouble" 200
done

exit "$failed"
