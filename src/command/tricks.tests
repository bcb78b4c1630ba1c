// What the command prints when --favor makes node 1 cheat.
import server/scenarios { run_command }
import ../main { expect_printout, with_tool }

test "a biased leader is refused, and the queue is the same" with scenarios {
  with_tool(() => {
    printed = run_command("cycle --favor elm").stdout
    expect printed.starts_with("Rounds, as node 2 saw them\n")
    expect printed.contains(
      "round 1  refused node 1's proposal: its batches don't follow from its reports\n"
    )
    expect printed.contains("round 1  agreed node 2's proposal: batches 1 to 3")

    fair_queue = run_command("cycle").stdout.cut_text("Queue").1
    for trick in ["reorder", "forge", "omit", "equivocate", "stall", "silence"] {
      biased = run_command("cycle --favor Elm --trick {trick}")
      expect biased.exit_code == 0 and biased.stdout.cut_text("Queue").1 == fair_queue
    }
  })
}

test "a biased leader can't take the preference away" with scenarios {
  input = """
    Aster: arrives 10ms 10ms 20ms 20ms
    Birch: arrives 20ms 20ms 10ms 10ms
    """
  expected = """
    Agreed reports
      node 1  Aster, Birch
      node 2  Aster, Birch
      node 3  Birch, Aster
      node 4  Birch, Aster

    Queue, as published by nodes 1, 2, 3, 4
      1  Birch  (returning)
      2  Aster

    Pairwise counts: how many of the 4 nodes reported the row before the column
                A  B
      A  Birch  -  2
      B  Aster  2  -

    """
  expect_printout("--nodes 4 --returning Birch --favor Aster --no-rounds", input, expected)
}

test "a leader with two proposals doesn't change the queue" with scenarios {
  input = """
    Aster: arrives 10ms 10ms 10ms 20ms 20ms
    Birch: arrives 20ms 20ms 20ms 10ms 10ms
    """
  expected = """
    Agreed reports
      node 1  Aster, Birch
      node 2  Aster, Birch
      node 3  Aster, Birch
      node 4  Birch, Aster
      node 5  Birch, Aster

    Queue, as published by nodes 1, 2, 3, 4, 5
      1  Aster
      2  Birch

    Pairwise counts: how many of the 5 nodes reported the row before the column
                A  B
      A  Aster  -  3
      B  Birch  2  -

    """
  expect_printout("--favor Birch --trick equivocate --no-rounds", input, expected)
}

test "a lie swings a close pair" with scenarios {
  input = """
    Aster: arrives 10ms 10ms 10ms 20ms 20ms
    Birch: arrives 20ms 20ms 20ms 10ms 10ms
    """
  expected = """
    Agreed reports
      node 1  Birch, Aster
      node 2  Aster, Birch
      node 3  Aster, Birch
      node 4  Birch, Aster
      node 5  Birch, Aster

    Queue, as published by nodes 1, 2, 3, 4, 5
      1  Birch
      2  Aster

    Pairwise counts: how many of the 5 nodes reported the row before the column
                A  B
      A  Birch  -  3
      B  Aster  2  -

    """
  expect_printout("--favor Birch --trick lie --no-rounds", input, expected)
}

test "a forger's own report is true, even in a round that has no other" with scenarios {
  input = """
    Aster: arrives 60s 0s 0s 10s 20s
    Birch: arrives 61s 30s 40s 0s 0s
    """
  expected = """
    Agreed reports
      node 1  Aster, Birch
      node 2  Aster, Birch
      node 3  Aster, Birch
      node 4  Birch, Aster
      node 5  Birch, Aster

    Queue, as published by nodes 1, 2, 3, 4, 5
      1  Aster
      2  Birch

    Pairwise counts: how many of the 5 nodes reported the row before the column
                A  B
      A  Aster  -  3
      B  Birch  2  -

    """
  expect_printout("--favor Birch --trick forge --no-rounds", input, expected)
}

test "a leader can't close a report without the newer version that the nodes hold" with scenarios {
  input = """
    Cedar: sent 0s
    Dahlia: sent 2s
    Elm: sent 4s
    Aster: arrives 10s 10s 10.01s 10.01s {each("12.4s", "12.2s")}
    Birch: arrives 10.01s 10.01s 10s 10s 60s
    """
  (returning, mark) = each((" --returning Birch", "   (returning)"), ("", ""))
  expected = """
    Agreed reports
      node 1  Cedar, Dahlia, Elm, Aster, Birch
      node 2  Cedar, Dahlia, Elm, Aster, Birch
      node 3  Cedar, Dahlia, Elm, Birch, Aster
      node 4  Cedar, Dahlia, Elm, Birch, Aster
      node 5  Cedar, Dahlia, Elm, Aster  (closed)

    Queue, as published by nodes 1, 2, 3, 4, 5
      1  Cedar
      2  Dahlia
      3  Elm
      4  Aster
      5  Birch{mark}

    Pairwise counts: how many of the 5 nodes reported the row before the column
                 A  B  C  D  E
      A  Cedar   -  5  5  5  5
      B  Dahlia  0  -  5  5  5
      C  Elm     0  0  -  5  5
      D  Aster   0  0  0  -  3
      E  Birch   0  0  0  2  -

    """
  options = "--close-after 2s --favor Birch --trick omit --no-rounds{returning}"
  expect_printout(options, input, expected)
}

test "a node that withholds its report has it closed" with scenarios {
  input = """
    Aster: arrives 10ms 10ms 10ms 20ms 20ms
    Birch: arrives 20ms 20ms 20ms 10ms 10ms
    """
  expected = """
    Agreed reports
      node 1  (closed)
      node 2  Aster, Birch
      node 3  Aster, Birch
      node 4  Birch, Aster
      node 5  Birch, Aster

    Queue, as published by nodes 1, 2, 3, 4, 5
      1  Aster  (tied)
      1  Birch  (tied)

    Pairwise counts: how many of the 5 nodes reported the row before the column
                A  B
      A  Aster  -  2
      B  Birch  2  -

    """
  expect_printout("--favor Birch --trick withhold --close-after 5s --no-rounds", input, expected)
}

test "a leader can't close a report by itself" with scenarios {
  input = """
    Aster: arrives 20ms 10ms 10ms 10ms 20ms
    Birch: arrives 10ms 20ms 20ms 20ms 10ms
    """
  expected = """
    Agreed reports
      node 1  Birch, Aster
      node 2  Aster, Birch
      node 3  Aster, Birch
      node 4  Aster, Birch
      node 5  Birch, Aster

    Queue, as published by nodes 1, 2, 3, 4, 5
      1  Aster
      2  Birch

    Pairwise counts: how many of the 5 nodes reported the row before the column
                A  B
      A  Aster  -  3
      B  Birch  2  -

    """
  expect_printout("--favor Birch --trick silence --close-after 5s --no-rounds", input, expected)
}
