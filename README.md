# Fair Order for Applications

An art fair reviews booth applications in the order in which they arrive, but the galleries don't
trust any one server's clock. So each gallery applies to several servers, and those servers agree on
one queue. If most of them received your application before mine, yours is never behind mine.

This program has the rules that each server follows, and a command that runs the servers on a
simulated network. You give it the applications and their times, and it prints the queue, with the
counts that justify it. You can also see what happens when a server is slow, cut off or biased.

## How it works
- A **node** is one of the servers. There are five unless you say otherwise. An **honest** node
  follows the rules, and a **cheat** may not.
- A node's **report** lists the applications in the order in which they reached it. As more arrive,
  the node sends the others a newer version, with those added at the end.
- A **batch** is one place in the queue, and usually holds one application. It holds several, as a
  tie, when the nodes are evenly split or disagree in a circle.
- The nodes work in **rounds**, and take turns to be the **leader**. The leader **proposes** which
  reports to agree on, and which batches follow from them. Every other node works the batches out
  again before it votes, and a leader whose proposal is wrong or late is replaced.
- A **quorum** is more than two thirds of the nodes. Once a quorum has voted for a proposal, its
  reports are **agreed** and its batches are published for good. An application waits until no
  missing report could change its batch.

## Running it
The file examples/cycle.txt says when five applications reached each of the five nodes:

    # Most nodes see Birch before Cedar, Cedar before Dahlia, and Dahlia before Birch.
    Aster:  arrives 10ms 10ms 10ms 10ms 50ms
    Birch:  arrives 20ms 20ms 40ms 30ms 30ms
    Cedar:  arrives 30ms 30ms 20ms 40ms 40ms
    Dahlia: arrives 40ms 40ms 30ms 20ms 20ms
    Elm:    arrives 50ms 50ms 50ms 50ms 10ms

Build the command, and run it on that file:

    stet build
    tmp/main examples/cycle.txt

It prints this:

    Rounds, as node 1 saw them
      0.474s  round 1  agreed node 1's proposal: batches 1 to 3, with reports from nodes 1, 2, 3, 4, 5

    Agreed reports
      node 1  Aster, Birch, Cedar, Dahlia, Elm
      node 2  Aster, Birch, Cedar, Dahlia, Elm
      node 3  Aster, Cedar, Dahlia, Birch, Elm
      node 4  Aster, Dahlia, Birch, Cedar, Elm
      node 5  Elm, Dahlia, Birch, Cedar, Aster

    Queue, as published by nodes 1, 2, 3, 4, 5
      1  Aster
      2  Birch   (tied)
      2  Cedar   (tied)
      2  Dahlia  (tied)
      3  Elm

    Pairwise counts: how many of the 5 nodes reported the row before the column
                 A  B  C  D  E
      A  Aster   -  4  4  4  4
      B  Birch   1  -  4  2  4
      C  Cedar   1  1  -  3  4
      D  Dahlia  1  3  2  -  4
      E  Elm     1  1  1  1  -

Aster is first, since four of the five nodes saw it before each of the others. Any order of Birch,
Cedar and Dahlia would overrule a majority, so they share the second batch.

Here are some other runs to try. The sections below explain their options, and `--help` lists them.

    tmp/main examples/cycle.txt --favor Elm                    # a biased leader is voted out
    tmp/main examples/cycle.txt --offline 5                    # the tie waits for a missing report
    tmp/main examples/cycle.txt --offline 5 --back-at 5s       # and is published when that comes
    tmp/main examples/cycle.txt --offline 5 --close-after 2s   # or when the nodes stop waiting
    tmp/main examples/opening.txt --nodes 7 --delay 300ms --seed 4

`--nodes` sets the number of nodes. Each message takes a random time of up to `--delay`, and the
same `--seed` gives the same run. `--no-rounds` begins the printout at the agreed reports, so that
you can compare results without the timings.

The exit code is 0 even if some applications are left waiting. It's 2 for bad options or input, 3 if
the output couldn't be written, 102 if memory ran out, and 141 if the output's pipe was closed.

### Writing the input
The file, or standard input, has a line for each application. With `Aster: sent 40ms`, it reaches
each node after a random delay of up to `--delay`. `Birch: arrives 20ms 20ms 40ms 30ms 30ms` gives
the exact time at each node. A line that begins with `# ` is a comment, and a byte order mark is
ignored at the start of any line.

A name may have colons, but it's refused if one is followed by any spaces and the whole word `sent`
or `arrives`, as in `Aster: sent 1s, Birch: sent 9s`.

Three things can change the queue without a warning:
- Applications that reach a node at the same instant are ordered there by lot, even if one is from a
  returning gallery. So don't round the times.
- A file that's cut short can go unnoticed, since the last line needs no ending. `10ms` cut to `10m`
  is read as ten minutes. End each file's last line before you join files, or a comment there takes
  in the next file's first line.
- Case follows Unicode's default rules, even for Turkish names. So `Işık` and `IŞIK` are two
  galleries, in the input and in the options.

### When a node is silent
`--offline NODE` cuts a node off from the others, and `--back-at TIME` reconnects it. Whatever its
report could change has to wait, unless the nodes **close** that report, which makes it final as it
stands. Only `--close-after TIME` lets them do that.

If an application is still unplaced TIME after more than two thirds of the agreed reports have it,
it's **overdue**, and each node asks to close the reports that lack it. Closing one takes asks from
a quorum, and fewer than a third of the reports are ever closed.

A closed report is marked `(closed)`. It has a say only on pairs of which it lists one or both, and
majorities are counted among the nodes with a say. Its node still votes, leads and publishes.

A closed report has everything that its node, if honest, had delivered to all the honest nodes
before any leader first proposed that closing, with enough asks, in that round. A node that holds a
newer version refuses the closing and passes that version on. So closing can take longer, and even
an honest leader that lacked the version can lose its turn. A version that's still on its way to any
honest node at that moment may be lost for good.

Set `--close-after` well above the delay of the slowest working node, because a report that was
closed for being slow never makes way for a dead node's. Five nodes can close only one report. If a
slow node has used that up, a node that dies later can hold up the queue for good. When more reports
are late than may be closed, the shortest go first, even if it's another that holds up the queue.

### Returning galleries
`--returning NAME` names one of last year's exhibitors. It can be repeated, and ignores case. Every
other gallery is a newcomer. A returning gallery goes ahead of the newcomers that it would otherwise
be tied with, and is marked `(returning)` or `(tied, returning)` in the queue. An even split between
two returning galleries, or two newcomers, is still a tie.

Returning never overrules a majority. It only wins even splits, and any circle that's left is still
one tie. So with `--returning Cedar`, the tie above stays, since most nodes saw Birch before Cedar,
and Dahlia before Birch. With an odd number of nodes, it changes no batch until a report is closed.

Since a returning gallery never passes a newcomer that most reports put before it, it can land
behind one that it would have tied with. `--returning` can also make a queue wait, for a missing
report that could now split a tie.

### A biased leader
`--favor NAME` makes node 1, the first leader, cheat for that gallery. `--trick` says how.

| Trick | What node 1 does | What comes of it |
|-|-|-|
| `reorder` (the default) | proposes a queue with its favorite first | it's refused and replaced |
| `forge` | passes off reports of its own as the others' | each forgery is refused, so every agreed report is true, even node 1's |
| `omit` | leaves out the reports that are worst for its favorite | what they could change waits for a later round, and it's refused if it closes one without a version that was delivered in time |
| `equivocate` | sends different proposals to different nodes | one at most is agreed |
| `stall` | proposes nothing | it's replaced after a timeout |
| `lie` | reports that its favorite came first | it counts as one report, which can swing a close pair, or make or break a tie |
| `withhold` | never lets its report out | what it could change waits until that report is closed |
| `silence` | proposes closing another node's report without enough asks | it's refused and replaced |

A cheat that lies, withholds or stalls can make or prevent an even split, and so decide whether a
returning gallery's preference comes into play.

### How long it takes
Time and output grow with the square of the applications or faster. With five nodes, 2,000 usually
take a second or two, and 10,000 up to a minute. A large tie that waits through many rounds makes
that five to ten times as long. A rush of 2,000 with one report closed takes about a second.

Nodes cost more. Ten applications take under a second with 200 nodes, and about 40 s with 1,000.
With hundreds of nodes, a trick or offline nodes can make a run take minutes.

## What's proved
`stet prove` proves all of this, for any number of nodes and applications.

**Your place is fair,** whatever the agreed reports say (src/fairness.stet, src/batches.stet).
- If more of them put your application before mine than after, yours isn't in a later batch.
- Nothing that's reported or closed later can change your batch. A queue that was then worked out
  from scratch would begin with the batches that have been published.
- You're in a tie only if every way to split it would put some gallery behind one that it beats or
  draws with. An even split is a draw, except that a returning gallery wins it against a newcomer.
- If the reports are evenly split between you and me, we're never in different batches, except to
  put a returning gallery ahead of a newcomer.
- If you're returning, you go ahead of the newcomers that you'd otherwise be tied with, unless some
  newcomer in that tie has a majority over some returning gallery in it. You may all have to wait
  for a missing report that the tie wouldn't have needed.
- Galleries that the same reports wouldn't have tied keep their order, whoever is returning.
- Nobody is placed twice. Once each report that isn't closed lists every application that's in any
  report, none of those is left waiting.

**You're shown what was agreed** (src/standing.stet).
- The places are those of the published queue, with its batch numbers and its ties, and with nobody
  added or left out. The waiting list is everyone else, once each.
- A gallery is flagged as returning just when it's on the node's list of returning galleries.
- Each row of pairwise counts has the true counts of the agreed reports, down to its digits.
- If I have a place, and the counts favor you over me, you have that place or an earlier one.

**A leader can't get a wrong queue past a node's check** (src/ledger.stet, src/closing.stet).
- A proposal passes only if its batches are the ones that the reports and the node's own list of
  returning galleries give. Each new report has to be signed by its own node, and can only add to
  the agreed one.
- It can close a report only with signed asks from a quorum, each for an application that's unplaced
  and that the report lacks.
- A closed report never changes, and fewer than a third of the reports are ever closed.
- Nothing is published until there are agreed reports from a quorum.
- An honest leader's proposal passes at any node that has agreed the same rounds, and has the same
  returning galleries.
- A node checks a proposal before it votes and again as it publishes, and gets the same answer.
- No proposal can hang or crash the check, or the step that adds it to the agreed reports and the
  queue, short of using up the memory or the stack.

**Honest nodes publish one queue,** if fewer than a third of the nodes cheat. That holds over any
number of rounds, even if messages are lost, repeated, delayed or made up (src/any_run.stet,
src/one_queue.stet, src/agreement.stet).
- Of any two honest nodes, one's queue is the start of the other's. If they've finished the same
  rounds, they have the same queue and the same agreed reports.
- An honest node's agreed report is the start of what really reached it, in that order.
- Nothing that an honest node is sent changes its list of returning galleries.
- A report is closed only if the honest nodes that really asked for that, together with all the
  cheats, make a quorum.
- A proposal that a quorum has backed passes the check at each honest node that's in that round.

**An honest node keeps to the rules,** whatever it's sent and when (src/node.stet, src/owed.stet,
src/replica.stet, src/voting.stet). Nodes vote twice on a proposal, to back it and then to commit
to it.
- Each report that it sends as its own has all of its arrivals so far, in order, once each. An
  arrival makes a report due, and later arrivals don't put that off.
- It asks to close a report only for an application that's unplaced, that more than two thirds of
  the agreed reports have, and that neither that report nor a newer version that it holds lists.
- It sends only votes that it cast under the voting rules, and signatures that it was given.
- It counts a signature only for the vote that it's on. It takes a vote as carried just when it has
  counted a quorum's signatures, however those were split among messages.
- It backs a proposal only if that passes its own check, and commits only once a quorum has backed
  it.
- When it first checks a report's closing in a round, it notes any newer version that it holds. It
  won't back closing that report with only the start of that version, unless a quorum already has.
- If it holds the leader's proposal, and that passes, it does back it, unless the voting rules
  forbid that or it drops such a version.
- It publishes only what a quorum has committed to, and only ever adds to the end of its queue.

### Where the proofs stop
- They assume that an honest node's signature can be copied from a message, but not forged. Here
  that rests on a type that only the node's key can make. There's no cryptography, and it isn't
  proved that the simulator gives each key to just its own node.
- They assume that every node starts with the same list of returning galleries. That the command
  gives each node the ones that `--returning` names is only tested.
- They're about the agreed reports, which a cheat can still sway. It can lie in its own report,
  withhold it, stall until a slow report escapes being closed, or close one without a version that
  was still on its way. That can swing a close pair, or make or prevent an even split that a
  returning gallery would win.
- They say that nothing wrong is published, and not that anything is. It isn't proved that a node
  sends each vote that it casts, or that it takes in each report, proposal and vote that comes.
- Apart from checking a proposal and adding it to the queue, it isn't proved that a node never hangs
  or crashes. `stet prove` still lists a function from each of those two steps as assumed to return,
  since it can't rule out a full stack. Their one recursion is only 21 calls deep for a million
  applications.
- They end at the places, the waiting list and the rows of counts, before those are laid out.
- No node saves anything or restarts.

## What's checked at run time
- A node stops the program if a quorum has committed to a proposal that fails the check, which takes
  a third of the nodes cheating.
- A leader stops the program if its turn has begun with nothing to propose.

## What's only tested
`stet test --scripts` tests these, and none of them is proved.
- The nodes make progress. They send their votes, replace bad leaders, and agree every honest node's
  report in the end. This is tried against cheats and a hostile network. It needs each message
  between honest nodes to arrive in the end, since a lost one isn't sent again.
- A node asks to close a report when an application is overdue, no sooner, and never without
  `--close-after`.
- Enough asks lead to a closing, so every application is placed while fewer than a third of the
  nodes are silent. This is tried with nodes that are offline, that withhold their report, and that
  die partway through sending it.
- The version that a node notes for a closing has all that was delivered to it, and so a closed
  report has all that was delivered in time. This is tried against cheats and a hostile network.
- A node takes a proposal only from the leader whose turn it is.
- The input and the options are read as described, and the simulated network and the tricks work as
  described. Simulated runs are compared with a plain model of the ordering.
- The rest of the printout is right. That's the rounds, the agreed reports and which are closed,
  which nodes hold the queue, and that each name is beside its own place, mark and counts. Generated
  inputs and options are run through the command, and its printout is compared with the model.
