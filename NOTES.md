# Notes

## Open questions
- **Should a node that never reports again be able to hold up the queue?** If four of five nodes
  split 2 to 2 on a pair, the fifth decides it, so the pair waits, and so does all that's behind
  it. The spec's "placed only when missing reports cannot change its batch" seems to ask for this.
  Nothing retires a node. In a busy fair that stops nearly everything: of 500 applications sent 20ms
  apart, with one of five nodes offline, no more than 6 were placed on any of 20 seeds. A cheat can
  do the same by keeping its report back. The alternative is for a quorum to retire a silent node
  and tie what it would have decided, which gives up that sentence of the spec for such a node.
- **Which "agreed reports" does the majority rule mean?** The nodes commit one set of reports per
  round, and the sets add up. The rule is taken to cover all that's agreed when an application is
  placed, and at any time after. With seven nodes or more, an earlier lead such as 3 to 2 can still
  be overturned by the missing reports, which is why nothing is placed on it.
- **Is an even split a tie?** It's taken to be one: with four nodes, 2 to 2 puts both applications
  in one batch.
- **Will these rules run on a real network?** They're built for the simulated one, and would need
  three things first. A lost message isn't sent again, so lost reports leave the nodes idle until
  another application comes. A node that restarts forgets its arrivals, and its new reports are
  ignored. And a node keeps every vote and offer for a later round or leader, so one cheat can wear
  it out: a million votes for later rounds take 230 MB, and 100,000 for later leaders take 5 s.
- **Should `--nodes` have a limit?** The spec says "several", and any number is taken. Thousands
  take minutes, and a huge count runs out of memory. The alternative is to refuse more than, say,
  1,000.
- **Should names that only look alike be refused?** Two that differ by an invisible character, such
  as a zero-width space, count as two applications and print alike. Refusing such characters would
  also refuse some Persian and Indic names, and wouldn't catch a Cyrillic letter for a Latin one.

## Rules that must always hold
1. If most of the agreed reports put my application before yours, mine is never in a later batch.
2. My application is placed only when the missing reports can't change its batch.
3. A published batch never changes.
4. I'm tied with others only if the nodes really disagree about us, in a circle or evenly.
5. A leader can't publish any order but the one that the reports give, nor alter another's report.
6. Honest nodes publish the same queue, if fewer than a third of the nodes cheat.
7. Once every node has reported my application and the others, it's placed, and only once.
8. An honest node's report is the order in which applications reached it, and no leader can change
   that.
9. An honest leader's proposal passes the check at every honest node in its round.
10. The printed queue, waiting list and counts are those of the agreed reports.

## Other rules
- A report that lists one of a pair counts for that one, since the other can only come after it.
- A majority is counted against all the nodes, and not just those that have reported.
- It takes more than two thirds of the nodes to agree anything, and the agreed reports come from that
  many. With two or three nodes, that's all of them.
- Batches are published in order, so one that waits holds up all that are behind it.
- A tied batch is listed by name. Its order means nothing.
- Applications that reach a node at the same instant are put in a random order there.
- A time has to be a whole number of microseconds. Digits past the nanosecond are ignored.
- Lines end with LF or CR LF. Any other line break inside a line is refused, even in a comment.
- Names have to differ by more than case, and `--favor` ignores case.
- A name with a comma, a double quote, a `(` or two spaces in a row is printed in quotes, as in CSV.
- An offline node still receives applications. Its messages, and those for it, wait for `--back-at`.
- The printout is the account of the first node that's online and not biased, or else of the last.
- The biased node stops tampering with proposals once its favorite is placed.
- A run that would outlast the simulated clock's 36,000 years is refused.
