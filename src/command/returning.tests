// What the command prints with --returning.
import server/scenarios { run_command }
import ../main { expect_printout, with_tool }

test "2 to 2 goes to a returning gallery over a newcomer" with scenarios {
  input = """
    Aster: arrives 10ms 10ms 20ms 20ms
    Birch: arrives 20ms 20ms 10ms 10ms
    Dahlia: arrives 30ms 30ms 30ms 30ms
    """
  expected = """
    Agreed reports
      node 1  Aster, Birch, Dahlia
      node 2  Aster, Birch, Dahlia
      node 3  Birch, Aster, Dahlia
      node 4  Birch, Aster, Dahlia

    Queue, as published by nodes 1, 2, 3, 4
      1  Birch   (returning)
      2  Aster
      3  Dahlia

    Pairwise counts: how many of the 4 nodes reported the row before the column
                 A  B  C
      A  Birch   -  2  4
      B  Aster   2  -  4
      C  Dahlia  0  0  -

    """
  expect_printout("--nodes 4 --returning Birch --no-rounds", input, expected)
}

test "a gallery that's named twice in any case is returning, and wins once a report is closed"
    with scenarios {
  input = """
    Aster: arrives 10ms 10ms 20ms 20ms 10ms
    Birch: arrives 20ms 20ms 10ms 10ms 20ms
    """
  expected = """
    Agreed reports
      node 1  Aster, Birch
      node 2  Aster, Birch
      node 3  Birch, Aster
      node 4  Birch, Aster
      node 5  (closed)

    Queue, as published by nodes 1, 2, 3, 4
      1  Birch  (returning)
      2  Aster

    Pairwise counts: how many of the 5 nodes reported the row before the column
                A  B
      A  Birch  -  2
      B  Aster  2  -

    """
  expect_printout(
    "--offline 5 --close-after 2s --returning birch --returning BIRCH --no-rounds",
    input,
    expected,
  )
}

test "a tie is split into its returning galleries and its newcomers" with scenarios {
  input = """
    Aster: arrives 10ms 10ms 40ms 40ms
    Birch: arrives 20ms 20ms 30ms 30ms
    Cedar: arrives 30ms 30ms 20ms 20ms
    Dahlia: arrives 40ms 40ms 10ms 10ms
    Elm: arrives 50ms 50ms 50ms 50ms
    """
  expected = """
    Agreed reports
      node 1  Aster, Birch, Cedar, Dahlia, Elm
      node 2  Aster, Birch, Cedar, Dahlia, Elm
      node 3  Dahlia, Cedar, Birch, Aster, Elm
      node 4  Dahlia, Cedar, Birch, Aster, Elm

    Queue, as published by nodes 1, 2, 3, 4
      1  Birch   (tied, returning)
      1  Dahlia  (tied, returning)
      2  Aster   (tied)
      2  Cedar   (tied)
      3  Elm

    Pairwise counts: how many of the 4 nodes reported the row before the column
                 A  B  C  D  E
      A  Birch   -  2  2  2  4
      B  Dahlia  2  -  2  2  4
      C  Aster   2  2  -  2  4
      D  Cedar   2  2  2  -  4
      E  Elm     0  0  0  0  -

    """
  expect_printout("--nodes 4 --returning Dahlia --returning Birch --no-rounds", input, expected)
}

test "two returning galleries are still tied" with scenarios {
  input = """
    Aster: arrives 10ms 10ms 20ms 20ms
    Birch: arrives 20ms 20ms 10ms 10ms
    """
  expected = """
    Agreed reports
      node 1  Aster, Birch
      node 2  Aster, Birch
      node 3  Birch, Aster
      node 4  Birch, Aster

    Queue, as published by nodes 1, 2, 3, 4
      1  Aster  (tied, returning)
      1  Birch  (tied, returning)

    Pairwise counts: how many of the 4 nodes reported the row before the column
                A  B
      A  Aster  -  2
      B  Birch  2  -

    """
  expect_printout("--nodes 4 --returning Aster --returning Birch --no-rounds", input, expected)
}

test "a returning gallery that wasn't tied keeps its place" with scenarios {
  input = """
    Aster: arrives 10ms 10ms 20ms 20ms
    Birch: arrives 20ms 20ms 10ms 10ms
    Cedar: arrives 30ms 30ms 30ms 30ms
    """
  expected = """
    Agreed reports
      node 1  Aster, Birch, Cedar
      node 2  Aster, Birch, Cedar
      node 3  Birch, Aster, Cedar
      node 4  Birch, Aster, Cedar

    Queue, as published by nodes 1, 2, 3, 4
      1  Aster  (tied)
      1  Birch  (tied)
      2  Cedar  (returning)

    Pairwise counts: how many of the 4 nodes reported the row before the column
                A  B  C
      A  Aster  -  2  4
      B  Birch  2  -  4
      C  Cedar  0  0  -

    """
  expect_printout("--nodes 4 --returning Cedar --no-rounds", input, expected)
}

test "a returning gallery stays tied with a newcomer that most nodes saw before it" with scenarios {
  with_tool(() => {
    expect run_command("cycle --returning Cedar").stdout
      .contains("  2  Birch   (tied)\n  2  Cedar   (tied, returning)\n  2  Dahlia  (tied)\n")
  })
}

test "a circle of majorities stays one tie, even with a returning gallery in it" with scenarios {
  input = """
    Aster: arrives 10ms 30ms 20ms
    Birch: arrives 20ms 10ms 30ms
    Cedar: arrives 30ms 20ms 10ms
    """
  expected = """
    Agreed reports
      node 1  Aster, Birch, Cedar
      node 2  Birch, Cedar, Aster
      node 3  Cedar, Aster, Birch

    Queue, as published by nodes 1, 2, 3
      1  Aster  (tied)
      1  Birch  (tied)
      1  Cedar  (tied, returning)

    Pairwise counts: how many of the 3 nodes reported the row before the column
                A  B  C
      A  Aster  -  2  1
      B  Birch  1  -  2
      C  Cedar  2  1  -

    """
  expect_printout("--nodes 3 --returning Cedar --no-rounds", input, expected)
}

test "a returning gallery can land behind a newcomer that it would have tied with" with scenarios {
  input = """
    Aster: arrives 10ms 10ms 40ms 20ms
    Birch: arrives 20ms 20ms 10ms 30ms
    Cedar: arrives 30ms 30ms 20ms 40ms
    Dahlia: arrives 40ms 40ms 30ms 10ms
    """
  expected = """
    Agreed reports
      node 1  Aster, Birch, Cedar, Dahlia
      node 2  Aster, Birch, Cedar, Dahlia
      node 3  Birch, Cedar, Dahlia, Aster
      node 4  Dahlia, Aster, Birch, Cedar

    Queue, as published by nodes 1, 2, 3, 4
      1  Aster   (returning)
      2  Birch
      3  Cedar   (returning)
      4  Dahlia

    Pairwise counts: how many of the 4 nodes reported the row before the column
                 A  B  C  D
      A  Aster   -  3  3  2
      B  Birch   1  -  4  3
      C  Cedar   1  0  -  3
      D  Dahlia  2  1  1  -

    """
  expect_printout("--nodes 4 --returning Aster --returning Cedar --no-rounds", input, expected)
}
