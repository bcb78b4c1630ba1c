# Reviews

## 2027-01-08, at e619b4e
Three bugs, none of which breaks SPEC.md's promises about the order.

### What was tried
- About 129,000 generated runs, with 2 to 10 nodes, every trick, offline and slow nodes, closing and
  returning galleries. The printed reports, queue, marks and counts were compared with a separate
  model, also after filling in the missing reports at random. Only bug 2 turned up.
- Odd names and times, empty input, joined files, the output piped back in, and a full disk.
- About 60 timed runs of 500 to 10,000 applications, in rushes, trickles and large ties.

### Bugs, worst first
**1. Applications that trickle in take minutes.** Here 2,000 are sent a second apart, and each
reaches each node up to five minutes late:

    awk 'BEGIN { s = 1; for (i = 0; i < 2000; i++) { printf "G%d: arrives", i
      for (j = 0; j < 5; j++) { s = s * 16807 % 2147483647; printf " %dms", i * 1000 + s % 300000 }
      print "" } }' | tmp/main > /dev/null

- Right: about 20 s at most. README.md gives 2,000 a second or two, and five to ten times that for a
  large tie that waits. With `--delay 5m`, the same input gives the same tie in 0.7 s.
- Seen: 108 s. Arrivals scattered at random over an hour were stopped after 100 s.
- Likewise 10,000 sent a minute apart (`G0: sent 0m` to `G9999: sent 9999m`), with no tie at all,
  take 146 s, where README.md says "up to a minute". Sent all at once, they take 15 s.

**2. A proposal made by `--trick forge` can be agreed, and put the favorite first.**

    printf 'Aster: arrives 60s 0s 0s 10s 20s\nBirch: arrives 61s 30s 40s 0s 0s\n' |
      tmp/main --favor Birch --trick forge

- Right: README.md says that a leader that forges is "refused and replaced". Aster reached three of
  the five nodes first, and goes first without the trick.
- Seen, on each of 20 seeds: Birch goes first. Round 6 agrees node 1's proposal, in which its own
  report is falsely `Birch, Aster`. No other node's report is altered, so it gains what `lie` would.

**3. Digits past the nanosecond aren't ignored.** `echo 'Aster: sent 1.0000000001s' | tmp/main`

- Right: NOTES.md says that they're ignored, so this is 1 s.
- Seen: it's refused as a bad time, with exit code 2. That's harmless, but the two disagree.

### For the owner to decide
- **A cheat can decide whether a returning gallery's preference comes into play.** The ticket says
  that no leader can give it or take it away. None can change who is returning, but one can make or
  prevent the even split. With `--returning Birch`:
  - `Aster: arrives 1s 1s 1s 2s 2s` beats `Birch: arrives 2s 2s 2s 1s 1s` 3 to 2. With
    `--favor Birch --trick withhold --close-after 5s`, Birch is first, alone. With four nodes, `lie`
    turns a loss by 3 to 1 into a win in the same way.
  - `Aster: arrives 10ms 10ms 20ms 20ms 3s` and `Birch: arrives 20ms 20ms 10ms 10ms 3010ms`, with
    `--close-after 2s`, put Birch first. Add `--favor Aster --trick stall`, and node 5's report gets
    in before it's closed, so Aster is first. Both held on 20 seeds. README.md's table doesn't say
    that stalling can change the queue.
- **A returning gallery can end up behind a newcomer that it was tied with.** The ticket puts it
  ahead, and NOTES.md's open question only has it staying tied. With `--nodes 4`, these four share
  first place. Add `--returning Aster --returning Cedar`, and Cedar is third, behind Birch, as the
  counts have it.

      Aster: arrives 1s 1s 4s 2s
      Birch: arrives 2s 2s 1s 3s
      Cedar: arrives 3s 3s 2s 4s
      Dahlia: arrives 4s 4s 3s 1s

- **`--returning` can hold up a queue that would have been published.** With
  `--nodes 4 --offline 4`, all of these are placed. Add `--returning Aster`, and none is, since the
  missing report could now split the tie. SPEC.md requires that wait.

      Aster: arrives 1s 3s 2s 1s
      Birch: arrives 2s 1s 3s 2s
      Cedar: arrives 3s 2s 1s 3s
      Elm: sent 9s

- **Some slips in the input become names, with no warning.** `Aster: sent 1s, Birch: sent 9s` is one
  gallery that's sent at 9 s, and so is `Aster: sent 1s # was: sent 9s`. If two files that begin
  with a byte order mark are joined, the second mark is part of a name, so one gallery can get two
  places that print alike.

## 2027-01-08, a second look, at eacd0b7
Two more bugs. Neither breaks SPEC.md's promises about the agreed reports, but the first lets a
leader change the queue. The code hasn't changed since the review above, so its bugs still stand.

### What was tried
- 100,000 generated runs with 2 to 16 nodes, every trick, nodes that come back, `--delay` down to 0
  and `--close-after` down to 1us. These checked the printed rounds against the reports and the
  queue, that no honest leader is refused, that every connected node ends with the same queue, and
  rule 13 of NOTES.md. Nothing turned up.
- About 13,000 runs that time a late report against the round that closes it, with `omit` (bug 1)
  and `silence` (nothing).
- 3,000 times with fractions and mixed units, each read right to the microsecond. Odd names as
  option values, extreme and repeated options, and input by link, by pipe and cut short.
- About 75 timed runs that cross many nodes with tricks, closing and coming back (bug 2).

### Bugs, worst first
**1. With `--trick omit`, a leader can drop an honest node's report for good, and put its favorite
first.** Aster reaches three of the five nodes before Birch:

    printf '%s\n' 'Cedar: sent 0s' 'Dahlia: sent 2s' 'Elm: sent 4s' \
      'Aster: arrives 10s 10s 10.01s 10.01s 12.4s' 'Birch: arrives 10.01s 10.01s 10s 10s 60s' |
      tmp/main --close-after 2s --returning Birch --favor Birch --trick omit

- Right: Aster is ahead of Birch, 3 to 2, as it is without `--favor` and `--trick`. README.md says of
  omitted reports that "what they could change waits for a later round", and omitting isn't among
  the ways that it says a cheat can sway the reports. The ticket says that no leader can give a
  gallery the preference.
- Seen, on each of 20 seeds: Birch is 4th and Aster 5th. In round 6, node 1 leaves out node 5's newer
  report, which lists Aster, and closes the older one. That's agreed, so no later round can bring it
  in, and the printout shows an ordinary closing and 2 to 2. Without `--returning`, Birch's loss
  becomes a tie. It takes node 1 leading the round that closes the report.

**2. With hundreds of nodes, two kinds of run take minutes, where others like them take seconds.**

    seq -f 'G%g: sent 0s' 10 | tmp/main --nodes 500 --close-after 5s $(seq -f '--offline %g' 166)
    seq -f 'G%g: sent 0s' 2000 | tmp/main --nodes 200 --favor G9 --trick omit

- Right: well under a minute. README.md gives ten applications about 40 s even with 1,000 nodes, and
  the first takes 4 s if the last 166 nodes are the offline ones. The second takes 6 s with `lie` or
  with no trick.
- Seen: 310 s for the first, and 99 s for the second, which has only two rounds.

### For the owner to decide
- **The one closing can go to a report that holds nothing up, while the silent node's stays open.**
  With `--close-after 2s`, only node 5 holds up this queue. Node 4's report is the one that's closed,
  on each of 20 seeds, and nothing is placed for nine hours. Without the last two lines, the queue is
  published in 4 s. NOTES.md's rule gives this, but it isn't the case that you settled, since here
  node 5 is silent already when the choice is made.

      Aster: arrives 1s 1s 1.01s 1.01s 9h
      Birch: arrives 1.01s 1.01s 1s 1s 9h
      Cedar: arrives 1.02s 1.02s 1.02s 5s 1.02s
      Dahlia: arrives 1.03s 1.03s 1.03s 5s 1.03s

- **A dead heat is settled by lot, even against a returning gallery.** Give Aster and Birch each
  `arrives 1s 1s 1s 1s 1s`, with `--returning Birch`. Aster is first, alone, on 104 of 200 seeds, and
  swapping the two lines swaps the winner. NOTES.md has the random order, but README.md and the
  printout don't mention it. Times that are rounded to the second would often meet this.
- **A file that's cut short can change the order, with no warning.** If a last line of
  `Birch: sent 10ms` loses its `s` and its line ending, Birch is sent at ten minutes.
- **Case isn't ignored for the Turkish `ı` and `İ`.** `Işık` and `IŞIK` get a place each. If only
  `Işık` has applied, `--returning IŞIK` is refused. That follows Unicode's default rules.
