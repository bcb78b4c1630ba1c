# Notes

## Rules that must always hold
1. If more agreed reports put my application before yours than after, mine is never in a later
   batch. That means all the reports that are agreed when it's placed, or at any time after.
2. My application is placed only when no open report, and no later closing, can change its batch.
3. A published batch never changes, even when a report is closed.
4. I'm tied with others only if the nodes with a say really disagree about us, in a circle or
   evenly. An even split is a tie between two returning galleries, or between two newcomers.
5. A leader can't publish any order but the one that the reports give, nor alter another's report.
6. Honest nodes publish the same queue, if fewer than a third of the nodes cheat.
7. Once every open report has my application and the others, it's placed, and only once.
8. An honest node's report is the order in which applications reached it, and no leader can change
   that.
9. An honest leader's proposal passes the check at every honest node in its round.
10. The printed queue, waiting list and counts are those of the agreed reports.
11. No report is closed unless more than two thirds of all the nodes asked for it, and a closed
    report never changes.
12. Fewer than a third of the reports are ever closed.
13. With `--close-after`, if fewer than a third of the nodes go silent and the rest are honest and
    prompt, every application is placed.
14. A returning gallery goes ahead of the newcomers that it would otherwise be tied with, unless a
    newcomer in that tie has a majority over a returning gallery in it. Even then, it's never behind
    a newcomer with which it's evenly split.
15. Galleries that wouldn't have been tied keep their order, whoever is returning.
16. All the nodes know from the start who is returning, and no leader can change that.
17. A closed report has everything that its node, if honest, had delivered to all the honest nodes
    before any leader first proposed that closing, with enough asks, in that round.
18. Each application in my input is in the printout under its own name, or the input is refused.

## Other rules
- A report that lists one of a pair counts for that one, since the other can only come after it.
- A majority is counted among the nodes with a say on the pair: each whose report is open, even if
  it's missing, and each whose closed report lists one or both.
- An even split between a returning gallery and a newcomer counts as a win for the returning one.
  Any circle that's left is still a tie, even if it runs through such a win.
- A returning gallery never passes a newcomer that most reports put before it. So it can land behind
  one that it would have tied with, and `--returning` can make a queue wait. The owner has settled
  this.
- A cheat that lies, withholds or stalls can make or prevent an even split. The owner has settled
  this.
- Galleries that were tied only by way of such a split are no longer tied, and go by their counts.
- A returning gallery doesn't wait for a report that could at worst bring a newcomer level with it.
  Like any other, it does wait until most of the nodes with a say have listed it.
- It takes more than two thirds of all the nodes to agree anything, and the agreed reports come from
  that many. With two or three nodes, that's all of them.
- Batches are published in order, so one that waits holds up all that are behind it.
- A silent node holds up the queue until its report is closed, which takes `--close-after`.
- An application is overdue at a node if it's still unplaced `--close-after` after that node first
  saw it in the agreed reports of more than two thirds of all the nodes.
- The node then asks to close each agreed report that lacks it, even its own. If it holds a newer
  version that lists it, it passes that on to the others instead.
- An ask counts only while its application is unplaced and the report lacks it, including what the
  same round adds to that report. The asks to close one report may be for different applications.
- Enough asks start a round, even if nothing else is new. If more reports have enough than may be
  closed, the shortest go first, and then the lowest node, even if another holds up the queue. The
  owner has settled this.
- A node insists on the version that it held when it first saw a report's closing proposed, with
  enough asks, in that round. It doesn't insist on one that came later or that contradicts the
  leader's, nor once a quorum has backed the proposal.
- A report that was closed for being slow never makes way for a dead node's, even if the queue then
  waits for good. The owner has settled this.
- A node whose report is closed still votes, leads and publishes.
- A tied batch is listed by name. Its order means nothing.
- Applications that reach a node at the same instant are ordered there by lot, returning or not. The
  owner has settled this.
- A time has to be a whole number of microseconds.
- Lines end with LF or CR LF. Any other line break inside a line is refused, even in a comment.
- A last line needs no ending, so a file that's cut short can go unnoticed. The owner has settled
  this.
- Only a lowercase `sent` or `arrives` after a colon gets a name refused. It isn't a whole word if a
  letter, an accent, a digit or `_` follows it.
- Names have to differ by more than case, and `--favor` and `--returning` ignore case. Names that
  only look alike are distinct.
- Case follows Unicode's default rules, even for Turkish names. The owner has settled this.
- A name with a comma, a double quote, a `(` or two spaces in a row is printed in quotes, as in CSV.
- The network is only ever simulated, and `--nodes` has no limit.
- An offline node still receives applications. Its messages, and those for it, wait for `--back-at`.
- The printout is the account of the first node that's online and not biased, or else of the last.
- The biased node stops tampering with proposals once its favorite is placed. With `withhold`, it
  keeps its report back even then.
- `forge` leaves node 1's own report true. In a round with no other new report, it only reorders.
- `silence` picks the open report that ranks the favorite lowest.
- A run that would outlast the simulated clock's 36,000 years is refused.
