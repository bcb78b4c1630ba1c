// What the command makes of odd or faulty input and options.
import server/scenarios { CommandResult, run_command }
import ../main { expect_printout, with_tool }

fn refusal(message: Str) -> CommandResult {
  CommandResult { exit_code: 2, stderr: "fair-order: {message}\n" }
}

test "bad input and options are refused" with scenarios {
  with_tool(() => {
    expect run_command("x") == refusal("\"x\": no such file or folder")
    expect run_command("cycle --nodes 4")
      == refusal("line 2: `arrives` needs one time for each node (see --nodes)")
    expect run_command("cycle --offline 6")
      == refusal("--offline needs a node from 1 to --nodes (see --help)")
    expect run_command("cycle --favor Oak") == refusal("--favor: no application is named Oak")
    expect run_command("cycle --returning Elm --returning Fern")
      == refusal("--returning: no application is named Fern")
    expect run_command("cycle --trick lie") == refusal("--trick needs --favor (see --help)")
    expect run_command("cycle --back-at 1s") == refusal("--back-at needs --offline (see --help)")
    expect run_command("cycle --close-after 0s")
      == refusal("--close-after has to be more than zero (see --help)")
    expect run_command("", input: "A: sent 36100y")
      == refusal("the run would outlast the simulated clock's 36,000 years")
    for options in [
      "--nodes 1",
      "--nodes {1 << 60}",
      "--offline 0",
      "--delay -1s",
      "--close-after -1s",
      "--close-after 1ns",
      "--offline 1 --back-at -1s",
    ] {
      expect run_command("opening {options}").exit_code == 2
    }
  })
}

test "the message for a bad time has the reason for refusing it" with scenarios {
  (time, reason) =
    each(("999999999h", "too large"), ("-1s", "negative"), ("1.0000000001s", "whole microseconds"))
  with_tool(() => {
    result = run_command("", input: "Aster: sent {time}\n")
    expect result.exit_code == 2 and result.stdout == "" and result.stderr.contains(reason)
  })
}

test "a line with too few times is refused by its number" with scenarios {
  with_tool(() => {
    expect run_command("", input: "Aster: sent 1s\nBirch: arrives 1s 2s 3s 4s\n")
      == refusal("line 2: `arrives` needs one time for each node (see --nodes)")
  })
}

test "a line that holds two timings is refused" with scenarios {
  (input, line) = each(
    ("Cedar: sent 5s\nAster: sent 1s, Birch: sent 9s\n", 2),
    ("Aster:arrives 1s 1s 1s 1s 1s # was: sent 9s\nCedar: sent 5s\n", 1),
  )
  with_tool(() => {
    expect run_command("", input: input)
      == refusal("line {line}: a line can have only one `: sent` or `: arrives`")
  })
}

test "a byte order mark doesn't give a gallery a second place" with scenarios {
  with_tool(() => {
    expect run_command(
      "",
      input: "\u{feff}Aster: sent 1s\nBirch: sent 3s\n\u{feff}Aster: sent 5s\n",
    ) == refusal("line 3: an earlier line has the same name")
  })
}

test "other colons are allowed, and any line may begin with a byte order mark" with scenarios {
  input = """
    \u{feff}Art: Now: sent 1s
    \u{feff}# Oak: sent 0s
    Art: sentinel: sent 2s
    \u{feff}Birch: sent 3s
    """
  expected = """
    Agreed reports
      node 1  Art: Now, Art: sentinel, Birch
      node 2  Art: Now, Art: sentinel, Birch
      node 3  Art: Now, Art: sentinel, Birch
      node 4  Art: Now, Art: sentinel, Birch
      node 5  Art: Now, Art: sentinel, Birch

    Queue, as published by nodes 1, 2, 3, 4, 5
      1  Art: Now
      2  Art: sentinel
      3  Birch

    Pairwise counts: how many of the 5 nodes reported the row before the column
                        A  B  C
      A  Art: Now       -  5  5
      B  Art: sentinel  0  -  5
      C  Birch          0  0  -

    """
  expect_printout("--no-rounds", input, expected)
}
