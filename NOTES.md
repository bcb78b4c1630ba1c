# Notes

## Rules that must always hold
1. If more agreed reports put my application before yours than after, mine is never in a later
   batch. That means all the reports that are agreed when it's placed, or at any time after.
2. My application is placed only when no open report, and no later closing, can change its batch. A
   published batch never changes.
3. I'm tied with others only if the nodes with a say really disagree about us, in a circle or
   evenly. An even split is a tie between two returning galleries, or between two newcomers.
4. A returning gallery goes ahead of the newcomers that it would otherwise be tied with, unless a
   newcomer in that tie has a majority over a returning gallery in it. Even then, it's never behind
   a newcomer with which it's evenly split. Galleries that wouldn't have been tied keep their order.
5. No leader can change the order that the reports give, another node's report, or who is returning.
   An honest node's report is the order in which applications reached it, and all the nodes know
   from the start who is returning.
6. Honest nodes publish the same queue, if fewer than a third of the nodes cheat.
7. An honest leader's proposal passes the check at every honest node in its round.
8. Once every open report has my application and the others, it's placed, and only once. With
   `--close-after`, it's also placed if fewer than a third of the nodes go silent and the rest are
   honest and prompt.
9. No report is closed unless more than two thirds of all the nodes asked for it. Fewer than a third
   of the reports are ever closed, and a closed report never changes.
10. A closed report has everything that its node, if honest, had delivered to all the honest nodes
    before any leader first proposed that closing, with enough asks, in that round.
11. The printed queue, waiting list and counts are those of the agreed reports. Each application in
    my input is there under its own name, or the input is refused.

## Other rules
### The order
- A report that lists one of a pair counts for that one, since the other can only come after it.
- An open report has a say on every pair, even if it's missing.
- Galleries that were tied only by way of an even split that a returning gallery wins are no longer
  tied, and go by their counts. A circle that runs through such a win is still a tie.
- A returning gallery doesn't wait for a report that could at worst bring a newcomer level with it.
  Like any other, it does wait until most of the nodes with a say have listed it.
- Batches are published in order, so one that waits holds up all that are behind it.

### Closing a report
- Each node times `--close-after` from when it first saw the application in the agreed reports of
  more than two thirds of all the nodes.
- A node asks to close even its own report. If it holds a newer version of a report that lists the
  overdue application, it passes that on to the others in place of asking.
- What a round adds to a report cancels the asks for those applications, even in that same round.
  The asks to close one report may be for different applications.
- Enough asks start a round, even if nothing else is new. If there's no room to close all of the
  shortest reports, the lowest node's goes first.
- A node doesn't insist on a version that came after it first saw the closing proposed, with enough
  asks, in that round, nor on one that contradicts the leader's.

### The input and the printout
- A time has to be a whole number of microseconds.
- Lines end with LF or CR LF. Any other line break inside a line is refused, even in a comment.
- Only a lowercase `sent` or `arrives` after a colon gets a name refused. It isn't a whole word if a
  letter, an accent, a digit or `_` follows it.
- Names have to differ by more than case, and `--favor` ignores case. Names that only look alike are
  distinct.
- A name with a comma, a double quote, a `(` or two spaces in a row is printed in quotes, as in CSV.
- A tied batch is listed by name. Its order means nothing.
- The printout is the account of the first node that's online and not biased, or else of the last.

### The simulation
- `--nodes` has no upper limit.
- An offline node still receives applications. Its messages, and those for it, wait for `--back-at`.
- The biased node stops tampering with proposals once its favorite is placed. With `withhold`, it
  keeps its report back even then.
- In a round with no new report but node 1's, `forge` only reorders.
- `silence` picks the open report that ranks the favorite lowest.
- A run that would outlast the simulated clock's 36,000 years is refused.
