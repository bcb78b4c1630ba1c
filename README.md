# Fair Order for Applications

Several nodes each note the order in which booth applications reach them. In each round they commit
one set of those reports, and publish the queue that follows from it: the application that most
nodes saw first goes first, and a circular disagreement becomes one tied batch. Every node works the
batches out again before it votes for the leader's proposal. The command runs the nodes on a
simulated network, and prints the rounds, the agreed reports, the queue and the pairwise counts.

## Running it

    stet build    # writes tmp/main

    tmp/main examples/cycle.txt                            # a cycle becomes a tie
    tmp/main examples/cycle.txt --favor Elm                # a biased leader is voted out
    tmp/main examples/cycle.txt --offline 5                # the tie waits for a missing report
    tmp/main examples/cycle.txt --offline 5 --back-at 5s   # and is published when that comes
    tmp/main examples/opening.txt --nodes 7 --delay 300ms --seed 4

The first one ends like this:

    Queue, as published by nodes 1, 2, 3, 4, 5
      1  Aster
      2  Birch   (tied)
      2  Cedar   (tied)
      2  Dahlia  (tied)
      3  Elm

    Pairwise counts: how many of the 5 nodes reported the row before the column
                 A  B  C  D  E
      A  Aster   -  4  4  4  4
      B  Birch   1  -  4  2  4
      C  Cedar   1  1  -  3  4
      D  Dahlia  1  3  2  -  4
      E  Elm     1  1  1  1  -

The file, or standard input, has a line for each application. `Aster: sent 40ms` reaches each node
after a random delay of up to `--delay`. `Birch: arrives 20ms 20ms 40ms 30ms 30ms` gives the exact
time at each node. A line that begins with `# ` is a comment.

`--favor NAME` makes node 1, the first leader, biased. `--trick` says how:

| Trick | What node 1 does | What comes of it |
|-|-|-|
| `reorder` (the default) | proposes a queue with its favorite first | it's refused and replaced |
| `forge` | passes off reports of its own as the others' | it's refused and replaced |
| `omit` | leaves out the reports that are worst for its favorite | what they could change waits for a later round |
| `equivocate` | sends different proposals to different nodes | one at most is agreed |
| `stall` | proposes nothing | it's replaced after a timeout |
| `lie` | reports that its favorite came first | it counts as one report, which can swing a close pair, or make or break a tie |

The exit code is 0 even if some applications are left waiting, 2 for bad options or input, and 3 if
the output couldn't be written. Time and output grow with the square of the applications or faster:
2,000 usually take a second or two, and 10,000 about half a minute.

## What's proved
For any number of nodes and applications, and any reports:

- If most of the agreed reports put one application before another, it isn't in a later batch.
- The missing reports can't change a published batch. Whatever they say, a queue that's worked out
  from scratch once they're agreed begins with the same batches.
- A node only ever adds batches to the end of its queue.
- A tie can't be split without overruling at least half of the nodes on some pair in it.
- Nobody is placed twice, and once the agreed reports all list the same applications, none of those
  is left waiting.
- A node publishes a proposal only if its batches are the ones that its reports give, and each new
  report is signed by its own node and only adds to the agreed one.
- Nodes that follow the voting rules never decide a round differently, if fewer than a third cheat
  and signatures can't be forged.

The statements are in src/fairness.stet, src/ledger.stet, src/node.stet and src/agreement.stet.

## What's only tested
- That a node sends just the votes that the voting rules give it, and publishes what they decide, so
  that honest nodes hold the same queue. This is tried against cheats and a hostile schedule. A node
  also checks each decided proposal again as it runs, and stops if it's faulty.
- That the nodes get anywhere: fair proposals are accepted, bad leaders are replaced, and every
  honest node's report is agreed in the end.
- Reading the input, the simulated network, the tricks and the printout. Simulated runs are compared
  with a plain model of the ordering.

Signatures are simulated by a type that only a node's key can make. There's no cryptography, and no
node saves anything or restarts.
