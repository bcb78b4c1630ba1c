// These tests run the real main on a simulated machine. This file has the layout of the printout,
// and the helpers for the tests in command/, which has a file for each other topic.
import random
import server/scenarios { CommandResult, run_command, start_command }
import ./model
import ./read_back

pub const cycle: Str = embed "../examples/cycle.txt"
const opening: Str = embed "../examples/opening.txt"

pub fn with_tool(scene: fn()) {
  scenarios.run(main, autostart: false, files: [("cycle", cycle), ("opening", opening)], scene)
}

pub fn expect_printout(options: Str, input: Str, expected: Str) {
  with_tool(() => {
    expect run_command(options, input: input) == CommandResult { stdout: expected }
  })
}

test "a cycle is printed as a tie, with the counts behind it" with scenarios {
  expected = """
    Rounds, as node 1 saw them
      0.474s  round 1  agreed node 1's proposal: batches 1 to 3, with reports from nodes 1, 2, 3, 4, 5

    Agreed reports
      node 1  Aster, Birch, Cedar, Dahlia, Elm
      node 2  Aster, Birch, Cedar, Dahlia, Elm
      node 3  Aster, Cedar, Dahlia, Birch, Elm
      node 4  Aster, Dahlia, Birch, Cedar, Elm
      node 5  Elm, Dahlia, Birch, Cedar, Aster

    Queue, as published by nodes 1, 2, 3, 4, 5
      1  Aster
      2  Birch   (tied)
      2  Cedar   (tied)
      2  Dahlia  (tied)
      3  Elm

    Pairwise counts: how many of the 5 nodes reported the row before the column
                 A  B  C  D  E
      A  Aster   -  4  4  4  4
      B  Birch   1  -  4  2  4
      C  Cedar   1  1  -  3  4
      D  Dahlia  1  3  2  -  4
      E  Elm     1  1  1  1  -

    """
  with_tool(() => {
    expect run_command("cycle") == CommandResult { stdout: expected }
    expect run_command("", input: cycle) == CommandResult { stdout: expected }
  })
}

test "what a missing report could change is shown as waiting, until the node is back"
    with scenarios {
  with_tool(() => {
    away = run_command("cycle --offline 5").stdout
    expect away.contains("  node 5  (missing)\n")
    expect away.contains(
      "by nodes 1, 2, 3, 4\n  1  Aster\n\nWaiting for missing reports\n  Birch\n  Cedar\n  Dahlia\n  Elm\n"
    )
    expect away.contains("  B  Birch   0  -  3  2  4\n")

    back = run_command("cycle --offline 5 --back-at 5s").stdout
    expect back.contains(
      "round 2  agreed node 2's proposal: batches 2 to 3, with reports from node 5\n"
    )
    expect back.contains("by nodes 1, 2, 3, 4, 5\n  1  Aster\n  2  Birch   (tied)\n")
    expect not back.contains("Waiting")
  })
}

test "the account comes from a node that's online" with scenarios {
  with_tool(() => {
    printed = run_command("cycle --offline 1").stdout
    expect printed.starts_with("Rounds, as node 2 saw them\n")
      and printed.contains("gave up waiting for node 1\n")
  })
}

test "a seed repeats its run, and another seed doesn't" with scenarios {
  with_tool(() => {
    expect run_command("opening --seed 7") == run_command("opening --seed 7")
    expect run_command("opening --seed 7") != run_command("opening --seed 8")
  })
}

test "--no-rounds begins the printout at the agreed reports" with scenarios {
  with_tool(() => {
    short = run_command("cycle --no-rounds").stdout
    expect short.starts_with("Agreed reports\n")
    expect run_command("cycle").stdout.cut_text("\n\n").1 == short
  })
}

test "no applications give an empty queue" with scenarios {
  with_tool(() => {
    expect run_command("", input: "").stdout.contains("1, 2, 3, 4, 5\n  (none)\n")
  })
}

test "a reader that goes away ends the tool with 141" with scenarios {
  with_tool(() => {
    process = start_command("cycle")
    process.close_output()
    expect process.wait_for_exit(1m) == 141
  })
}

// These are in the order of a tie, which ignores case. With them come enough to need the column AA.
const awkward_names: List<Text> = ["#1 Fine Art", "7", "aster", "Birch: Now", "Émile", "画廊"]

fn gallery_names(size: Size, edit rng: random.Rng) -> List<Text> {
  names = awkward_names[..4] + List.filled_by(24, at => "Cedar{at + 10}") + awkward_names[4..]
  rng.sample(List.filled_by(names.size, at => at), size).sorted().map(at => names[at])
}

// The input with which the nodes receive the applications in these orders. Its lines are shuffled.
fn input_for(names: [Text], orders: [List<Int>], gap_ms: Int, edit rng: random.Rng) -> Text {
  var lines = List.filled_by(names.size, application => {
    places = orders.map(order => order.find(application) else panic("an order lacks one"))
    "{names[application]}: arrives {places.map(place => "{place * gap_ms}ms").join(" ")}"
  })

  rng.shuffle(edit lines)
  lines.join("\n")
}

// With few swaps the nodes nearly agree, and with many they have cycles.
fn swapped(take order: List<Int>, swaps: Int, edit rng: random.Rng) -> List<Int> {
  for _ in 0..swaps {
    at = rng.below(order.size)
    order.swap(at, min(at + rng.between(1, 3), order.size - 1))
  }

  order
}

test "the printout says what the model does, whatever the input and the options" (seed: u32)
    with scenarios {
  set_time_limit(120s)
  var rng = random.new(seed)
  nodes = rng.between(2, if rng.below(6) == 0 { 12 } else { 7 })
  size = rng.between(1, if rng.below(6) == 0 { 30 } else { 7 })
  expect_printout_of_model(gallery_names(size, edit rng), nodes, seed, edit rng)
}

const bits_of_layout: List<Text> = [
  "a", "1", " ", "  ", ",", ", ", "\"", "(tied)", "(missing)", "(none)", "(closed)", "(returning)",
]

test "no name can pass for part of the printout" (seed: u32) with scenarios {
  set_time_limit(120s)
  var rng = random.new(seed), names = Set<Text>()
  names.add("a")
  for _ in 0..rng.below(6) {
    name = rng.sample(bits_of_layout + bits_of_layout, rng.between(1, 4)).join("")
    if not name.is_blank() { names.add(name.trim()) }
  }

  expect_printout_of_model(names.keys().sorted(), rng.between(2, 5), seed, edit rng)
}

fn is_one_word(name: Str) -> Bool { not name.has(' ') and not name.has('"') }

// Runs the command with random arrivals and options. The names have to be in the order of a tie.
fn expect_printout_of_model(names: [Text], nodes: Size, seed: u32, edit rng: random.Rng) {
  size = names.size
  usual = rng.sample(List.filled_by(size, a => a), size)
  var reports = List.filled_by(nodes, _ => swapped(usual, rng.below(2 * size), edit rng))
  input = input_for(names, reports, rng.between(1, 60), edit rng)

  var options = "--nodes {nodes} --seed {seed}"
  var offline = List.filled_by(rng.below(3), _ => rng.below(nodes))
  for node in offline { options.add(" --offline {node + 1}") }
  if not offline.is_empty() and rng.below(3) == 0 {
    options.add(" --back-at {rng.below(3000)}ms")
    offline = []
  }

  favorite = rng.below(size)
  if rng.below(2) == 0 and is_one_word(names[favorite]) {
    trick = Trick.all[rng.below(Trick.all.size)]
    options.add(" --favor {names[favorite]} --trick {trick.name}")
    if trick is :lie {
      reports[0] = reports[0].sorted_by(application => application != favorite)
    }

    if trick is :withhold { reports[0] = [] }
  }

  returning =
    List.filled_by(rng.below(2) * size, _ => rng.below(size)).filter(a => is_one_word(names[a]))
  for application in returning {
    options.add(" --returning {names[application].upper_ascii()}")
  }

  everyone = List.filled_by(nodes, node => node)
  online = everyone.filter(node => not offline.has(node))
  reporting = online.count(node => not reports[node].is_empty())
  for node in everyone {
    if offline.has(node) or 3 * reporting <= 2 * nodes { reports[node] = [] }
  }

  // By then, every report that's ever going to be agreed is complete.
  var closed = List<Int>()
  if rng.below(2) == 0 {
    options.add(" --close-after 1m")
    missing = everyone.filter(node => reports[node].is_empty())
    is_held_up = model.settled_queue(reports, size, [], returning).sum(batch => batch.size) < size
    if is_held_up and 3 * missing.size < nodes { closed = missing }
  }

  queue = model.settled_queue(reports, size, closed, returning)
  waiting = List.filled_by(size, a => a).filter(a => not queue.any(batch => batch.has(a)))
  order = queue.flat_map(batch => batch) + waiting
  expected = read_back.Printed {
    batches_announced: queue.size,
    closings_announced: closed,
    reports,
    closed,
    holders: if queue.is_empty() { everyone } else { online },
    queue,
    returning: queue.flat_map(batch => batch).filter(a => returning.has(a)),
    waiting,
    rows: order,
    counts: order.map(row => order.map(column => model.votes(reports, row, column))),
  }

  with_tool(() => {
    result = run_command(options, input: input)
    expect result.exit_code == 0 and result.stderr == ""
    expect read_back.read(result.stdout, names) == expected
  })
}

test "a round that places nobody says so" with scenarios {
  split = "A: arrives 0s 0s 1ms 1ms 0s\nB: arrives 1ms 1ms 0s 0s 1ms"
  with_tool(() => {
    expect run_command("--offline 5", input: split).stdout
      .contains("agreed node 1's proposal: no batch yet, with reports from nodes 1, 2, 3, 4\n")
  })
}

test "a name with a comma doesn't hide the order of a report" with scenarios {
  input = """
    Smith, Jones: arrives 1ms 3ms
    Smith: arrives 2ms 1ms
    Jones: arrives 3ms 2ms
    """
  reports = """
    Agreed reports
      node 1  "Smith, Jones", Smith, Jones
      node 2  Smith, Jones, "Smith, Jones"
    """
  with_tool(() => {
    expect run_command("--nodes 2", input: input).stdout.split_text("\n\n").get(1) == reports
  })
}
