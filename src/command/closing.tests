// What the command prints with --close-after. Cheats that go for a closing are in tricks.tests.
import server/scenarios { run_command }
import ../main { cycle, expect_printout, with_tool }

test "closing a dead node's report places what waited for it" with scenarios {
  expected = """
    Agreed reports
      node 1  Aster, Birch, Cedar, Dahlia, Elm
      node 2  Aster, Birch, Cedar, Dahlia, Elm
      node 3  Aster, Cedar, Dahlia, Birch, Elm
      node 4  Aster, Dahlia, Birch, Cedar, Elm
      node 5  (closed)

    Queue, as published by nodes 1, 2, 3, 4
      1  Aster
      2  Birch   (tied)
      2  Cedar   (tied)
      2  Dahlia  (tied)
      3  Elm

    Pairwise counts: how many of the 5 nodes reported the row before the column
                 A  B  C  D  E
      A  Aster   -  4  4  4  4
      B  Birch   0  -  3  2  4
      C  Cedar   0  1  -  3  4
      D  Dahlia  0  2  1  -  4
      E  Elm     0  0  0  0  -

    """
  expect_printout("--offline 5 --close-after 2s --no-rounds", cycle, expected)
}

test "a round says whose reports it closes" with scenarios {
  seven = "A: arrives 0s 0s 0s 1ms 1ms 0s 0s\nB: arrives 1ms 1ms 1ms 0s 0s 1ms 1ms"
  with_tool(() => {
    expect run_command("cycle --offline 5 --close-after 2s").stdout
      .contains("round 2  agreed node 2's proposal: batches 2 to 3, closing node 5\n")
    expect run_command("--nodes 7 --offline 7 --offline 6 --close-after 2s", input: seven).stdout
      .contains("proposal: batches 1 to 2, closing nodes 6, 7\n")
  })
}

test "two of seven reports are closed, and then 3 to 2 wins" with scenarios {
  input = """
    Aster: arrives 10ms 10ms 10ms 20ms 20ms 20ms 20ms
    Birch: arrives 20ms 20ms 20ms 10ms 10ms 10ms 10ms
    """
  expected = """
    Agreed reports
      node 1  Aster, Birch
      node 2  Aster, Birch
      node 3  Aster, Birch
      node 4  Birch, Aster
      node 5  Birch, Aster
      node 6  (closed)
      node 7  (closed)

    Queue, as published by nodes 1, 2, 3, 4, 5
      1  Aster
      2  Birch

    Pairwise counts: how many of the 7 nodes reported the row before the column
                A  B
      A  Aster  -  3
      B  Birch  2  -

    """
  expect_printout("--nodes 7 --offline 6 --offline 7 --close-after 5s --no-rounds", input, expected)
}

test "a closed report keeps what was agreed, and has a say on that" with scenarios {
  input = """
    Aster: arrives 10ms 10ms 20ms 20ms 10ms
    Birch: arrives 20ms 20ms 10ms 10ms 600s
    Cedar: arrives 30ms 40ms 30ms 40ms 601s
    Dahlia: arrives 40ms 30ms 40ms 30ms 602s
    """
  expected = """
    Agreed reports
      node 1  Aster, Birch, Cedar, Dahlia
      node 2  Aster, Birch, Dahlia, Cedar
      node 3  Birch, Aster, Cedar, Dahlia
      node 4  Birch, Aster, Dahlia, Cedar
      node 5  Aster  (closed)

    Queue, as published by nodes 1, 2, 3, 4, 5
      1  Aster
      2  Birch
      3  Cedar   (tied)
      3  Dahlia  (tied)

    Pairwise counts: how many of the 5 nodes reported the row before the column
                 A  B  C  D
      A  Aster   -  3  5  5
      B  Birch   2  -  4  4
      C  Cedar   0  0  -  2
      D  Dahlia  0  0  2  -

    """
  expect_printout("--close-after 10s --no-rounds", input, expected)
}

test "a closed report stays closed when its node comes back" with scenarios {
  input = """
    Aster: arrives 10ms 10ms 20ms 20ms 20ms
    Birch: arrives 20ms 20ms 10ms 10ms 10ms
    Cedar: arrives 90s 90s 90s 90s 90s
    """
  expected = """
    Agreed reports
      node 1  Aster, Birch, Cedar
      node 2  Aster, Birch, Cedar
      node 3  Birch, Aster, Cedar
      node 4  Birch, Aster, Cedar
      node 5  (closed)

    Queue, as published by nodes 1, 2, 3, 4, 5
      1  Aster  (tied)
      1  Birch  (tied)
      2  Cedar

    Pairwise counts: how many of the 5 nodes reported the row before the column
                A  B  C
      A  Aster  -  2  4
      B  Birch  2  -  4
      C  Cedar  0  0  -

    """
  expect_printout("--offline 5 --back-at 60s --close-after 5s --no-rounds", input, expected)
}

test "a node that's back in time isn't closed" with scenarios {
  input = """
    Aster: arrives 10ms 10ms 20ms 20ms 20ms
    Birch: arrives 20ms 20ms 10ms 10ms 10ms
    """
  expected = """
    Agreed reports
      node 1  Aster, Birch
      node 2  Aster, Birch
      node 3  Birch, Aster
      node 4  Birch, Aster
      node 5  Birch, Aster

    Queue, as published by nodes 1, 2, 3, 4, 5
      1  Birch
      2  Aster

    Pairwise counts: how many of the 5 nodes reported the row before the column
                A  B
      A  Birch  -  3
      B  Aster  2  -

    """
  expect_printout("--offline 5 --back-at 5s --close-after 30s --no-rounds", input, expected)
}

test "a missing report that holds up nothing stays open" with scenarios {
  input = """
    Aster: arrives 10ms 10ms 10ms 20ms 20ms
    Birch: arrives 20ms 20ms 20ms 10ms 10ms
    Cedar: arrives 60s 60s 60s 60s 60s
    """
  expected = """
    Agreed reports
      node 1  Aster, Birch, Cedar
      node 2  Aster, Birch, Cedar
      node 3  Aster, Birch, Cedar
      node 4  Birch, Aster, Cedar
      node 5  (missing)

    Queue, as published by nodes 1, 2, 3, 4
      1  Aster
      2  Birch
      3  Cedar

    Pairwise counts: how many of the 5 nodes reported the row before the column
                A  B  C
      A  Aster  -  3  4
      B  Birch  1  -  4
      C  Cedar  0  0  -

    """
  expect_printout("--offline 5 --close-after 5s --no-rounds", input, expected)
}

test "nothing is agreed or closed while a third of the nodes or more are offline" with scenarios {
  input = """
    Aster: arrives 10ms 10ms 10ms 10ms 10ms
    Birch: arrives 20ms 20ms 20ms 20ms 20ms
    """
  expected = """
    Agreed reports
      node 1  (missing)
      node 2  (missing)
      node 3  (missing)
      node 4  (missing)
      node 5  (missing)

    Queue, as published by nodes 1, 2, 3, 4, 5
      (none)

    Waiting for missing reports
      Aster
      Birch

    Pairwise counts: how many of the 5 nodes reported the row before the column
                A  B
      A  Aster  -  0
      B  Birch  0  -

    """
  expect_printout("--offline 4 --offline 5 --close-after 2s --no-rounds", input, expected)
}
