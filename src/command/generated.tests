// Runs the command on generated input and options, and compares its printout with the model's.
import random
import server/scenarios { run_command }
import ../bias { Trick }
import ../main { with_tool }
import ../model
import ../read_back

// These are in the order of a tie, which ignores case. With them come enough to need the column AA.
const awkward_names: List<Text> = ["#1 Fine Art", "7", "aster", "Birch: Now", "Émile", "画廊"]

fn gallery_names(size: Size, edit rng: random.Rng) -> List<Text> {
  names = awkward_names[..4] + List.filled_by(24, at => "Cedar{at + 10}") + awkward_names[4..]
  rng.sample(List.filled_by(names.size, at => at), size).sorted().map(at => names[at])
}

// The input with which the nodes receive the applications in these orders. Its lines are shuffled.
fn input_for(names: [Text], orders: [List<Int>], gap_ms: Int, edit rng: random.Rng) -> Text {
  var lines = List.filled_by(names.size, application => {
    places = orders.map(order => order.find(application) else panic("an order lacks one"))
    "{names[application]}: arrives {places.map(place => "{place * gap_ms}ms").join(" ")}"
  })

  rng.shuffle(edit lines)
  lines.join("\n")
}

// With few swaps the nodes nearly agree, and with many they have cycles.
fn swapped(take order: List<Int>, swaps: Int, edit rng: random.Rng) -> List<Int> {
  for _ in 0..swaps {
    at = rng.below(order.size)
    order.swap(at, min(at + rng.between(1, 3), order.size - 1))
  }

  order
}

test "the printout says what the model does, whatever the input and the options" (seed: u32)
    with scenarios {
  set_time_limit(120s)
  var rng = random.new(seed)
  nodes = rng.between(2, if rng.below(6) == 0 { 12 } else { 7 })
  size = rng.between(1, if rng.below(6) == 0 { 30 } else { 7 })
  expect_printout_of_model(gallery_names(size, edit rng), nodes, seed, edit rng)
}

const bits_of_layout: List<Text> = [
  "a", "1", " ", "  ", ",", ", ", "\"", "(tied)", "(missing)", "(none)", "(closed)", "(returning)",
]

test "no name can pass for part of the printout" (seed: u32) with scenarios {
  set_time_limit(120s)
  var rng = random.new(seed), names = Set<Text>()
  names.add("a")
  for _ in 0..rng.below(6) {
    name = rng.sample(bits_of_layout + bits_of_layout, rng.between(1, 4)).join("")
    if not name.is_blank() { names.add(name.trim()) }
  }

  expect_printout_of_model(names.keys().sorted(), rng.between(2, 5), seed, edit rng)
}

fn is_one_word(name: Str) -> Bool { not name.has(' ') and not name.has('"') }

// Runs the command with random arrivals and options. The names have to be in the order of a tie.
fn expect_printout_of_model(names: [Text], nodes: Size, seed: u32, edit rng: random.Rng) {
  size = names.size
  usual = rng.sample(List.filled_by(size, a => a), size)
  var reports = List.filled_by(nodes, _ => swapped(usual, rng.below(2 * size), edit rng))
  input = input_for(names, reports, rng.between(1, 60), edit rng)

  var options = "--nodes {nodes} --seed {seed}"
  var offline = List.filled_by(rng.below(3), _ => rng.below(nodes))
  for node in offline { options.add(" --offline {node + 1}") }
  if not offline.is_empty() and rng.below(3) == 0 {
    options.add(" --back-at {rng.below(3000)}ms")
    offline = []
  }

  favorite = rng.below(size)
  if rng.below(2) == 0 and is_one_word(names[favorite]) {
    trick = Trick.all[rng.below(Trick.all.size)]
    options.add(" --favor {names[favorite]} --trick {trick.name}")
    if trick is :lie {
      reports[0] = reports[0].sorted_by(application => application != favorite)
    }

    if trick is :withhold { reports[0] = [] }
  }

  returning =
    List.filled_by(rng.below(2) * size, _ => rng.below(size)).filter(a => is_one_word(names[a]))
  for application in returning {
    options.add(" --returning {names[application].upper_ascii()}")
  }

  everyone = List.filled_by(nodes, node => node)
  online = everyone.filter(node => not offline.has(node))
  reporting = online.count(node => not reports[node].is_empty())
  for node in everyone {
    if offline.has(node) or 3 * reporting <= 2 * nodes { reports[node] = [] }
  }

  // By then, every report that's ever going to be agreed is complete.
  var closed = List<Int>()
  if rng.below(2) == 0 {
    options.add(" --close-after 1m")
    missing = everyone.filter(node => reports[node].is_empty())
    is_held_up = model.settled_queue(reports, size, [], returning).sum(batch => batch.size) < size
    if is_held_up and 3 * missing.size < nodes { closed = missing }
  }

  queue = model.settled_queue(reports, size, closed, returning)
  waiting = List.filled_by(size, a => a).filter(a => not queue.any(batch => batch.has(a)))
  order = queue.flat_map(batch => batch) + waiting
  expected = read_back.Printed {
    batches_announced: queue.size,
    closings_announced: closed,
    reports,
    closed,
    holders: if queue.is_empty() { everyone } else { online },
    queue,
    returning: queue.flat_map(batch => batch).filter(a => returning.has(a)),
    waiting,
    rows: order,
    counts: order.map(row => order.map(column => model.votes(reports, row, column))),
  }

  with_tool(() => {
    result = run_command(options, input: input)
    expect result.exit_code == 0 and result.stderr == ""
    expect read_back.read(result.stdout, names) == expected
  })
}
