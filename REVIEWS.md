# Reviews

## 2027-01-08, at e619b4e
Three bugs, none of which breaks SPEC.md's promises about the order.

### What was tried
- About 129,000 generated runs, with 2 to 10 nodes, every trick, offline and slow nodes, closing and
  returning galleries. The printed reports, queue, marks and counts were compared with a separate
  model, also after filling in the missing reports at random. Only bug 2 turned up.
- Odd names and times, empty input, joined files, the output piped back in, and a full disk.
- About 60 timed runs of 500 to 10,000 applications, in rushes, trickles and large ties.

### Bugs, worst first
**1. Applications that trickle in take minutes.** Here 2,000 are sent a second apart, and each
reaches each node up to five minutes late:

    awk 'BEGIN { s = 1; for (i = 0; i < 2000; i++) { printf "G%d: arrives", i
      for (j = 0; j < 5; j++) { s = s * 16807 % 2147483647; printf " %dms", i * 1000 + s % 300000 }
      print "" } }' | tmp/main > /dev/null

- Right: about 20 s at most. README.md gives 2,000 a second or two, and five to ten times that for a
  large tie that waits. With `--delay 5m`, the same input gives the same tie in 0.7 s.
- Seen: 108 s. Arrivals scattered at random over an hour were stopped after 100 s.
- Likewise 10,000 sent a minute apart (`G0: sent 0m` to `G9999: sent 9999m`), with no tie at all,
  take 146 s, where README.md says "up to a minute". Sent all at once, they take 15 s.

**2. A proposal made by `--trick forge` can be agreed, and put the favorite first.**

    printf 'Aster: arrives 60s 0s 0s 10s 20s\nBirch: arrives 61s 30s 40s 0s 0s\n' |
      tmp/main --favor Birch --trick forge

- Right: README.md says that a leader that forges is "refused and replaced". Aster reached three of
  the five nodes first, and goes first without the trick.
- Seen, on each of 20 seeds: Birch goes first. Round 6 agrees node 1's proposal, in which its own
  report is falsely `Birch, Aster`. No other node's report is altered, so it gains what `lie` would.

**3. Digits past the nanosecond aren't ignored.** `echo 'Aster: sent 1.0000000001s' | tmp/main`

- Right: NOTES.md says that they're ignored, so this is 1 s.
- Seen: it's refused as a bad time, with exit code 2. That's harmless, but the two disagree.

### For the owner to decide
- **A cheat can decide whether a returning gallery's preference comes into play.** The ticket says
  that no leader can give it or take it away. None can change who is returning, but one can make or
  prevent the even split. With `--returning Birch`:
  - `Aster: arrives 1s 1s 1s 2s 2s` beats `Birch: arrives 2s 2s 2s 1s 1s` 3 to 2. With
    `--favor Birch --trick withhold --close-after 5s`, Birch is first, alone. With four nodes, `lie`
    turns a loss by 3 to 1 into a win in the same way.
  - `Aster: arrives 10ms 10ms 20ms 20ms 3s` and `Birch: arrives 20ms 20ms 10ms 10ms 3010ms`, with
    `--close-after 2s`, put Birch first. Add `--favor Aster --trick stall`, and node 5's report gets
    in before it's closed, so Aster is first. Both held on 20 seeds. README.md's table doesn't say
    that stalling can change the queue.
- **A returning gallery can end up behind a newcomer that it was tied with.** The ticket puts it
  ahead, and NOTES.md's open question only has it staying tied. With `--nodes 4`, these four share
  first place. Add `--returning Aster --returning Cedar`, and Cedar is third, behind Birch, as the
  counts have it.

      Aster: arrives 1s 1s 4s 2s
      Birch: arrives 2s 2s 1s 3s
      Cedar: arrives 3s 3s 2s 4s
      Dahlia: arrives 4s 4s 3s 1s

- **`--returning` can hold up a queue that would have been published.** With
  `--nodes 4 --offline 4`, all of these are placed. Add `--returning Aster`, and none is, since the
  missing report could now split the tie. SPEC.md requires that wait.

      Aster: arrives 1s 3s 2s 1s
      Birch: arrives 2s 1s 3s 2s
      Cedar: arrives 3s 2s 1s 3s
      Elm: sent 9s

- **Some slips in the input become names, with no warning.** `Aster: sent 1s, Birch: sent 9s` is one
  gallery that's sent at 9 s, and so is `Aster: sent 1s # was: sent 9s`. If two files that begin
  with a byte order mark are joined, the second mark is part of a name, so one gallery can get two
  places that print alike.
