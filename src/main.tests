// These tests run the real main on a simulated machine. This file has the layout of the printout,
// and the helpers for the tests in command/, which has a file for each other topic.
import server/scenarios { CommandResult, run_command, start_command }

pub const cycle: Str = embed "../examples/cycle.txt"
const opening: Str = embed "../examples/opening.txt"

pub fn with_tool(scene: fn()) {
  scenarios.run(main, autostart: false, files: [("cycle", cycle), ("opening", opening)], scene)
}

pub fn expect_printout(options: Str, input: Str, expected: Str) {
  with_tool(() => {
    expect run_command(options, input: input) == CommandResult { stdout: expected }
  })
}

test "a cycle is printed as a tie, with the counts behind it" with scenarios {
  expected = """
    Rounds, as node 1 saw them
      0.474s  round 1  agreed node 1's proposal: batches 1 to 3, with reports from nodes 1, 2, 3, 4, 5

    Agreed reports
      node 1  Aster, Birch, Cedar, Dahlia, Elm
      node 2  Aster, Birch, Cedar, Dahlia, Elm
      node 3  Aster, Cedar, Dahlia, Birch, Elm
      node 4  Aster, Dahlia, Birch, Cedar, Elm
      node 5  Elm, Dahlia, Birch, Cedar, Aster

    Queue, as published by nodes 1, 2, 3, 4, 5
      1  Aster
      2  Birch   (tied)
      2  Cedar   (tied)
      2  Dahlia  (tied)
      3  Elm

    Pairwise counts: how many of the 5 nodes reported the row before the column
                 A  B  C  D  E
      A  Aster   -  4  4  4  4
      B  Birch   1  -  4  2  4
      C  Cedar   1  1  -  3  4
      D  Dahlia  1  3  2  -  4
      E  Elm     1  1  1  1  -

    """
  with_tool(() => {
    expect run_command("cycle") == CommandResult { stdout: expected }
    expect run_command("", input: cycle) == CommandResult { stdout: expected }
  })
}

test "a pair that waits for a missing report holds up what's behind it" with scenarios {
  input = """
    Aster: arrives 10ms 10ms 10ms 10ms 10ms
    Birch: arrives 20ms 20ms 30ms 30ms 20ms
    Cedar: arrives 30ms 30ms 20ms 20ms 30ms
    Dahlia: arrives 40ms 40ms 40ms 40ms 40ms
    """
  expected = """
    Agreed reports
      node 1  Aster, Birch, Cedar, Dahlia
      node 2  Aster, Birch, Cedar, Dahlia
      node 3  Aster, Cedar, Birch, Dahlia
      node 4  Aster, Cedar, Birch, Dahlia
      node 5  (missing)

    Queue, as published by nodes 1, 2, 3, 4
      1  Aster

    Waiting for missing reports
      Birch
      Cedar
      Dahlia

    Pairwise counts: how many of the 5 nodes reported the row before the column
                 A  B  C  D
      A  Aster   -  4  4  4
      B  Birch   0  -  2  4
      C  Cedar   0  2  -  4
      D  Dahlia  0  0  0  -

    """
  expect_printout("--offline 5 --no-rounds", input, expected)
}

test "what a missing report could change is shown as waiting, until the node is back"
    with scenarios {
  with_tool(() => {
    away = run_command("cycle --offline 5").stdout
    expect away.contains("  node 5  (missing)\n")
    expect away.contains(
      "by nodes 1, 2, 3, 4\n  1  Aster\n\nWaiting for missing reports\n  Birch\n  Cedar\n  Dahlia\n  Elm\n"
    )
    expect away.contains("  B  Birch   0  -  3  2  4\n")

    back = run_command("cycle --offline 5 --back-at 5s").stdout
    expect back.contains(
      "round 2  agreed node 2's proposal: batches 2 to 3, with reports from node 5\n"
    )
    expect back.contains("by nodes 1, 2, 3, 4, 5\n  1  Aster\n  2  Birch   (tied)\n")
    expect not back.contains("Waiting")
  })
}

test "the account comes from a node that's online" with scenarios {
  with_tool(() => {
    printed = run_command("cycle --offline 1").stdout
    expect printed.starts_with("Rounds, as node 2 saw them\n")
      and printed.contains("gave up waiting for node 1\n")
  })
}

test "a seed repeats its run, and another seed doesn't" with scenarios {
  with_tool(() => {
    expect run_command("opening --seed 7") == run_command("opening --seed 7")
    expect run_command("opening --seed 7") != run_command("opening --seed 8")
  })
}

test "--no-rounds begins the printout at the agreed reports" with scenarios {
  with_tool(() => {
    short = run_command("cycle --no-rounds").stdout
    expect short.starts_with("Agreed reports\n")
    expect run_command("cycle").stdout.cut_text("\n\n").1 == short
  })
}

test "no applications give an empty queue" with scenarios {
  with_tool(() => {
    expect run_command("", input: "").stdout.contains("1, 2, 3, 4, 5\n  (none)\n")
  })
}

test "a reader that goes away ends the tool with 141" with scenarios {
  with_tool(() => {
    process = start_command("cycle")
    process.close_output()
    expect process.wait_for_exit(1m) == 141
  })
}

test "a round that places nobody says so" with scenarios {
  split = "A: arrives 0s 0s 1ms 1ms 0s\nB: arrives 1ms 1ms 0s 0s 1ms"
  with_tool(() => {
    expect run_command("--offline 5", input: split).stdout
      .contains("agreed node 1's proposal: no batch yet, with reports from nodes 1, 2, 3, 4\n")
  })
}

test "a name with a comma doesn't hide the order of a report" with scenarios {
  input = """
    Smith, Jones: arrives 1ms 3ms
    Smith: arrives 2ms 1ms
    Jones: arrives 3ms 2ms
    """
  reports = """
    Agreed reports
      node 1  "Smith, Jones", Smith, Jones
      node 2  Smith, Jones, "Smith, Jones"
    """
  with_tool(() => {
    expect run_command("--nodes 2", input: input).stdout.split_text("\n\n").get(1) == reports
  })
}

test "a name that could pass for two, or for a mark, is quoted everywhere" with scenarios {
  input = """
    Oak, Fern: sent 1s
    Elm (tied): sent 2s
    """
  expected = """
    Agreed reports
      node 1  "Oak, Fern", "Elm (tied)"
      node 2  "Oak, Fern", "Elm (tied)"

    Queue, as published by nodes 1, 2
      1  "Oak, Fern"
      2  "Elm (tied)"

    Pairwise counts: how many of the 2 nodes reported the row before the column
                       A  B
      A  "Oak, Fern"   -  2
      B  "Elm (tied)"  0  -

    """
  expect_printout("--nodes 2 --no-rounds", input, expected)
}
