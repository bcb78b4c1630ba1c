// Runs the command on generated input and options, and compares its printout with the model's.
import random
import server/scenarios { run_command }
import ../bias { Bias, Trick }
import ../draws
import ../main { with_tool }
import ../model
import ../read_back

// One run of the command. Nodes are numbered from 0, and an application is its index in `names`.
type Trial {
  // These have to be in the order of a tie.
  names: List<Text>,
  // The order in which each node receives the applications, and the input that says so.
  orders: List<List<Int>>,
  input: Text,
  seed: u32,
  offline: List<Int> = [],
  back_at_ms: Int? = none,
  bias: Bias? = none,
  returning: List<Int> = [],
  may_close: Bool = false,
}

fn random_trial(names: [Text], nodes: Size, seed: u32, edit rng: random.Rng) -> Trial {
  size = names.size
  usual = draws.order(size, edit rng)
  orders = List.filled_by(nodes, _ => swapped(usual, rng.below(2 * size), edit rng))
  input = input_for(names, orders, rng.between(1, 60), edit rng)
  var trial = Trial { names, orders, input, seed }

  trial.offline = List.filled_by(rng.below(3), _ => rng.below(nodes))
  if not trial.offline.is_empty() and rng.below(3) == 0 { trial.back_at_ms = rng.below(3000) }

  favorite = rng.below(size)
  if rng.below(2) == 0 and is_one_word(names[favorite]) {
    trial.bias = Bias { trick: Trick.all[rng.below(Trick.all.size)], favorite }
  }

  trial.returning =
    List.filled_by(rng.below(2) * size, _ => rng.below(size)).filter(a => is_one_word(names[a]))
  trial.may_close = rng.below(2) == 0
  trial
}

fn is_one_word(name: Str) -> Bool { not name.has(' ') and not name.has('"') }

// The input with which the nodes receive the applications in these orders. Its lines are shuffled.
fn input_for(names: [Text], orders: [List<Int>], gap_ms: Int, edit rng: random.Rng) -> Text {
  var lines = List.filled_by(names.size, application => {
    places = orders.map(order => order.find(application) else panic("an order lacks one"))
    "{names[application]}: arrives {places.map(place => "{place * gap_ms}ms").join(" ")}"
  })

  rng.shuffle(edit lines)
  lines.join("\n")
}

// With few swaps the nodes nearly agree, and with many they have cycles.
fn swapped(take order: List<Int>, swaps: Int, edit rng: random.Rng) -> List<Int> {
  for _ in 0..swaps {
    at = rng.below(order.size)
    order.swap(at, min(at + rng.between(1, 3), order.size - 1))
  }

  order
}

fn Trial.options(self) -> Text {
  var options = "--nodes {@orders.size} --seed {@seed}"
  for node in @offline { options.add(" --offline {node + 1}") }
  if @back_at_ms is some(ms) { options.add(" --back-at {ms}ms") }
  if @bias is some(bias) {
    options.add(" --favor {@names[bias.favorite]} --trick {bias.trick.name}")
  }

  for application in @returning {
    options.add(" --returning {@names[application].upper_ascii()}")
  }

  // By then, every report that's ever going to be agreed is complete.
  if @may_close { options.add(" --close-after 1m") }
  options
}

fn Trial.is_cut_off(self, node: Int) -> Bool { @offline.has(node) and @back_at_ms is none }

fn Trial.expected_reports(self) -> List<List<Int>> {
  nodes = @orders.size
  var reports = @orders
  for node, edit report in reports {
    if @is_cut_off(node) { report = [] }
  }

  if @bias is some(bias) {
    if bias.trick is :lie {
      reports[0].sort_by(application => application != bias.favorite)
    }

    if bias.trick is :withhold { reports[0] = [] }
  }

  reporting = reports.count(report => not report.is_empty())
  if 3 * reporting > 2 * nodes { reports } else { List.filled(nodes, []) }
}

fn Trial.expected_closed(self, reports: [List<Int>]) -> List<Int> {
  missing = List.filled_by(reports.size, node => node).filter(node => reports[node].is_empty())
  placed = model.settled_queue(reports, @names.size, [], @returning).sum(batch => batch.size)
  if @may_close and placed < @names.size and 3 * missing.size < reports.size { missing } else { [] }
}

fn Trial.expected_printout(self) -> read_back.Printed {
  reports = @expected_reports()
  closed = @expected_closed(reports)
  queue = model.settled_queue(reports, @names.size, closed, @returning)
  placed = queue.flat_map(batch => batch)
  waiting = List.filled_by(@names.size, a => a).filter(a => not placed.has(a))
  rows = placed + waiting
  everyone = List.filled_by(reports.size, node => node)
  read_back.Printed {
    batches_announced: queue.size,
    closings_announced: closed,
    reports,
    closed,
    holders: everyone.filter(node => queue.is_empty() or not @is_cut_off(node)),
    queue,
    returning: placed.filter(a => @returning.has(a)),
    waiting,
    rows,
    counts: rows.map(row => rows.map(column => model.votes(reports, row, column))),
  }
}

fn expect_printout_of_model(trial: Trial) {
  with_tool(() => {
    result = run_command(trial.options(), input: trial.input)
    expect result.exit_code == 0 and result.stderr == ""
    expect read_back.read(result.stdout, trial.names) == trial.expected_printout()
  })
}

// These are in the order of a tie, which ignores case. With them come enough to need the column AA.
const awkward_names: List<Text> = ["#1 Fine Art", "7", "aster", "Birch: Now", "Émile", "画廊"]

fn gallery_names(size: Size, edit rng: random.Rng) -> List<Text> {
  names = awkward_names[..4] + List.filled_by(24, at => "Cedar{at + 10}") + awkward_names[4..]
  draws.some_of(names.size, size, edit rng).sorted().map(at => names[at])
}

test "the printout says what the model does, whatever the input and the options" (seed: u32)
    with scenarios {
  set_time_limit(120s)
  var rng = random.new(seed)
  nodes = rng.between(2, if rng.below(6) == 0 { 12 } else { 7 })
  size = rng.between(1, if rng.below(6) == 0 { 30 } else { 7 })
  expect_printout_of_model(random_trial(gallery_names(size, edit rng), nodes, seed, edit rng))
}

const bits_of_layout: List<Text> = [
  "a", "1", " ", "  ", ",", ", ", "\"", "(tied)", "(missing)", "(none)", "(closed)", "(returning)",
]

test "no name can pass for part of the printout" (seed: u32) with scenarios {
  set_time_limit(120s)
  var rng = random.new(seed), names = Set<Text>()
  names.add("a")
  for _ in 0..rng.below(6) {
    name = rng.sample(bits_of_layout + bits_of_layout, rng.between(1, 4)).join("")
    if not name.is_blank() { names.add(name.trim()) }
  }

  expect_printout_of_model(random_trial(names.keys().sorted(), rng.between(2, 5), seed, edit rng))
}
