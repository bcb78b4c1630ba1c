# Fair Order for Applications

Several nodes each note the order in which booth applications reach them. In each round they commit
one set of those reports, and publish the queue that follows from it: the application that most
nodes saw first goes first, and a circular disagreement becomes one tied batch. Every node works the
batches out again before it votes for the leader's proposal. The command runs the nodes on a
simulated network, and prints the rounds, the agreed reports, the queue and the pairwise counts.

## Running it

    stet build    # writes tmp/main

    tmp/main examples/cycle.txt                                # a cycle becomes a tie
    tmp/main examples/cycle.txt --favor Elm                    # a biased leader is voted out
    tmp/main examples/cycle.txt --offline 5                    # the tie waits for a missing report
    tmp/main examples/cycle.txt --offline 5 --back-at 5s       # and is published when that comes
    tmp/main examples/cycle.txt --offline 5 --close-after 2s   # or when that report is closed
    tmp/main examples/opening.txt --nodes 7 --delay 300ms --seed 4

The first one ends like this:

    Queue, as published by nodes 1, 2, 3, 4, 5
      1  Aster
      2  Birch   (tied)
      2  Cedar   (tied)
      2  Dahlia  (tied)
      3  Elm

    Pairwise counts: how many of the 5 nodes reported the row before the column
                 A  B  C  D  E
      A  Aster   -  4  4  4  4
      B  Birch   1  -  4  2  4
      C  Cedar   1  1  -  3  4
      D  Dahlia  1  3  2  -  4
      E  Elm     1  1  1  1  -

The file, or standard input, has a line for each application. `Aster: sent 40ms` reaches each node
after a random delay of up to `--delay`. `Birch: arrives 20ms 20ms 40ms 30ms 30ms` gives the exact
time at each node. A line that begins with `# ` is a comment. `--no-rounds` begins the printout at
the agreed reports, so that results can be compared without the timings.

A name may have colons, but it's refused if one is followed by any spaces and the whole word `sent`
or `arrives`, as in `Aster: sent 1s, Birch: sent 9s`. A byte order mark is ignored at the start of
any line. Three things in the input get no warning:
- **Don't round the times.** Applications that reach a node at the same instant are ordered there by
  lot, returning or not.
- **A file that's cut short can go unnoticed,** since the last line needs no ending. `10ms` cut to
  `10m` is read as ten minutes. End each file's last line before joining files, or a comment there
  takes in the next file's first line.
- **Case follows Unicode's default rules, even for Turkish names.** So `Işık` and `IŞIK` are two
  galleries, in the input and in the options.

A silent node holds up the queue until its report is closed, and only `--close-after TIME` allows
that. If an application is still unplaced TIME after more than two thirds of the agreed reports have
it, each node asks to close the reports that lack it. It takes asks from more than two thirds of the
nodes, and fewer than a third of the reports are ever closed. A closed report is final, and is
marked `(closed)`. It has a say only on pairs of which it lists one or both, and majorities are
counted among the nodes with a say. Its node still votes, leads and publishes.

**A closing keeps what was delivered in time.** A closed report has everything that its node, if
honest, had delivered to all the honest nodes before the closing was first proposed. A node that
holds a newer version refuses the closing and passes that version on, so closing can take longer,
and even an honest leader that lacked it can lose its turn. A version that's still on its way to any
honest node at that moment may be lost for good.

**Set `--close-after` well above the delay of the slowest working node.** A report that was closed
for being slow never makes way for a dead node's. Five nodes can close only one report, so if a slow
node has used that up, a node that dies later can hold up the queue for good. When more reports are
late than may be closed, the shortest go first, even if it's another that holds up the queue.

`--returning NAME`, which can be repeated and ignores case, names one of last year's exhibitors.
Every other gallery is a newcomer. A returning gallery goes ahead of the newcomers that it would
otherwise be tied with, and is marked `(returning)` or `(tied, returning)` in the queue. An even
split between two returning galleries, or two newcomers, is still a tie.

**Returning never overrules a majority.** It only wins even splits, and any circle that's left is
still one tie. So with `--returning Cedar`, the tie above stays: most nodes saw Birch before Cedar,
and Dahlia before Birch. With an odd number of nodes, it changes no batch until a report is closed.

Since a returning gallery never passes a newcomer that most reports put before it, it can land
behind one that it would have tied with. `--returning` can also make a queue wait, for a missing
report that could now split a tie.

`--favor NAME` makes node 1, the first leader, biased. `--trick` says how:

| Trick | What node 1 does | What comes of it |
|-|-|-|
| `reorder` (the default) | proposes a queue with its favorite first | it's refused and replaced |
| `forge` | passes off reports of its own as the others' | each forgery is refused, so every agreed report is true, even node 1's |
| `omit` | leaves out the reports that are worst for its favorite | what they could change waits for a later round, and it's refused if it closes one without a version that was delivered in time |
| `equivocate` | sends different proposals to different nodes | one at most is agreed |
| `stall` | proposes nothing | it's replaced after a timeout |
| `lie` | reports that its favorite came first | it counts as one report, which can swing a close pair, or make or break a tie |
| `withhold` | never lets its report out | what it could change waits until that report is closed |
| `silence` | proposes closing another node's report without enough asks | it's refused and replaced |

**A cheat that lies, withholds or stalls can make or prevent an even split,** and so decide whether
a returning gallery's preference comes into play.

The exit code is 0 even if some applications are left waiting, 2 for bad options or input, 3 if the
output couldn't be written, 102 if memory ran out, and 141 if the output's pipe was closed.

Time and output grow with the square of the applications or faster. With five nodes, 2,000 usually
take a second or two, and 10,000 up to a minute. A large tie that waits through many rounds makes
that five to ten times as long. A rush of 2,000 with one report closed takes about a second. Nodes
cost more: ten applications take under a second with 200, and about 40 s with 1,000. **With hundreds
of nodes, a trick or offline nodes can make a run take minutes.**

## What's proved
All of this holds for any number of nodes and applications. A quorum is more than two thirds of the
nodes.

**The order,** for any reports (src/fairness.stet, src/batches.stet):
- If more agreed reports put one application before another than after, it isn't in a later batch.
- No open report or later closing can change a published batch. Whatever the open reports go on to
  say, and whichever are closed, a queue that's then worked out from scratch begins with the same
  batches.
- A batch is tied only if every way to split it would put some gallery behind one that it beats or
  draws with. An even split is a draw, except that a returning gallery wins it against a newcomer.
- Two galleries that are evenly split are never put in different batches, except to put a returning
  gallery ahead of a newcomer.
- A returning gallery goes ahead of the newcomers that the same reports would otherwise tie it with,
  unless some newcomer in that tie has a majority over some returning gallery in it. They may all
  have to wait for a missing report that the tie wouldn't have needed.
- Galleries that the same reports wouldn't have tied keep their order, whoever is returning.
- Nobody is placed twice, and once each open report lists every application that's in any report,
  none of those is left waiting.

**The check of a leader's proposal** (src/ledger.stet, src/closing.stet):
- It passes only if the batches are the ones that the reports and the node's own list of returning
  galleries give, and each new report is signed by its own node and only adds to the agreed one.
- It closes a report only with signed asks from more than two thirds of the nodes, each for an
  application that's unplaced and that the report lacks.
- A closed report never changes, and fewer than a third of the reports are ever closed.
- The agreed reports come from more than two thirds of the nodes. Until then, nothing is published.
- An honest leader's proposal passes at any node that has the same agreed reports, queue and
  returning galleries.
- The check before a vote and the check at publication always give the same answer.
- It always ends, and no proposal can crash it, short of using up the memory or the stack.

**An honest node,** whatever it's sent and when (src/node.stet, src/replica.stet, src/voting.stet):
- Each report that it sends as its own is all of its arrivals so far, in order, once each. An
  arrival makes a report due, and later arrivals don't put that off.
- It asks to close a report only for an application that's unplaced, that more than two thirds of
  the agreed reports have, and that neither that report nor a newer version that it holds lists.
  When it asks is only tested.
- It sends only votes that it cast under the voting rules, and signatures that it was given.
- It counts a signature only for the vote that it's on. It takes a vote as carried just when it has
  counted a quorum's signatures, however those were split among messages.
- It gives a proposal the first of its two votes only if that passes its own check, and the second
  only once a quorum has given the first. If it holds the leader's proposal, and that passes, it
  casts the first vote unless the voting rules forbid that, or it drops a version that's owed.
- It gives no first vote to closing a report with only the start of the version that's owed, unless
  a quorum has already backed that proposal. What's owed is the version that the node noted when it
  first checked a closing of that report in the round.
- It publishes only what a quorum has decided, and only ever adds batches to the end of its queue.

**The nodes together,** over any number of rounds, if fewer than a third cheat, with messages lost,
repeated, delayed or made up (src/any_run.stet, src/one_queue.stet, src/agreement.stet):
- Of any two honest nodes, one's queue is the start of the other's. If they've finished the same
  rounds, they have the same queue and the same agreed reports.
- Nothing that an honest node is sent changes its list of returning galleries.
- An honest node's agreed report is the start of what really reached it, in that order.
- A report is closed only if the honest nodes that really asked for that, together with all the
  cheats, make a quorum.
- A proposal that a quorum has backed passes the check at each honest node that's in that round.

**What a gallery is shown** (src/standing.stet):
- The places are those of the published queue, with its batch numbers and its ties, and with nobody
  added or left out. The waiting list is everyone else, once each.
- A place is flagged as returning just when its gallery is on the node's returning list.
- Each row of pairwise counts has the true counts of the agreed reports, down to its digits.
- If the counts favor someone over an application that has a place, they have that place or an
  earlier one.

### Where the proofs stop
- They assume that an honest node's signature can be copied from a message, but not forged. Here
  that rests on a type that only the node's key can make. There's no cryptography, and it isn't
  proved that the simulator gives each key to just its own node.
- They assume that every node starts with the same list of returning galleries. That the command
  gives each node the ones that `--returning` names is only tested.
- They're about the agreed reports, which a cheat can still sway. It can lie in its own report,
  withhold it, stall until a slow report escapes being closed, or close one without a version that
  was still on its way. That can swing a close pair, or make or prevent an even split that a
  returning gallery would win.
- They say that nothing wrong is published, and not that anything is. It isn't proved that a node
  sends each vote that it casts, or that it takes in each report, proposal and vote that comes.
- They're about calls that return. Apart from the check of a proposal, it isn't proved that a node
  never hangs or crashes. `stet prove` prints an assumption for that check too, since it can't rule
  out a full stack, but its one recursion is only 21 calls deep for a million applications. It also
  assumes that `backlog_after` returns, which notes what's still waiting after a round.
- They end at the places, the waiting list and the rows of counts, before those are laid out.
- No node saves anything or restarts.

## What's checked at run time
- A node checks each decided proposal again as it publishes it, and stops the program if it's
  faulty, which takes a third of the nodes cheating.
- A node stops the program if it can't retrace its own search for what a tie is waiting on.
- A leader stops the program if its turn has begun with nothing to propose.

## What's only tested
- That the nodes get anywhere: votes are sent, bad leaders are replaced, and every honest node's
  report is agreed in the end. This is tried against cheats and a hostile schedule. It needs each
  message between honest nodes to arrive in the end, since a lost one isn't sent again.
- That a node asks when an application is overdue, no sooner, and never without `--close-after`.
- That enough asks lead to a closing, so that every application is placed while fewer than a third
  of the nodes are silent. This is tried with nodes that are offline, that withhold their report,
  and that die partway through sending it.
- That what a node notes as owed has all that was delivered to it, and so that a closed report has
  all that was delivered in time. This is tried against cheats and a hostile schedule.
- That a node takes a proposal only from the leader whose turn it is.
- Reading the input and the options, the simulated network and the tricks. Simulated runs are
  compared with a plain model of the ordering.
- The rest of the printout: the rounds, the agreed reports and which are closed, which nodes hold
  the queue, and that each name is beside its own place, mark and counts. Generated inputs and
  options are run through the command, and what it prints is read back and compared with the model.
