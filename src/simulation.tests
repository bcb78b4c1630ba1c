import ./bias { Trick }
import ./draws { FourToTen, OneToSeven, TwoToSeven }
import ./ledger { listed }
import ./model
import ./node { Outcome }

// The timings with which each node receives applications in the given order, a second apart.
pub fn arriving_in(orders: [List<Int>]) -> List<Timing> {
  List.filled_by(
    orders[0].size,
    application => :arrives(
      orders.map(order => 1s * (order.find(application) else panic("an order lacks one")))
    ),
  )
}

fn queues(histories: [History]) -> List<List<List<Int>>> {
  histories.map(history => model.sorted_batches(history.ledger.queue))
}

const split_orders: List<List<Int>> = [[0, 1, 2], [0, 1, 2], [0, 2, 1], [0, 2, 1], [2, 1, 0]]

test "every node publishes a cycle as one batch" {
  histories = run(Settings { nodes: 3 }, arriving_in([[0, 1, 2], [1, 2, 0], [2, 0, 1]]))
  expect queues(histories).all(queue => queue == [[0, 1, 2]])
}

test "a pair that an offline node would decide waits for it" {
  away = Settings { nodes: 5, offline: [4] }
  expect queues(run(away, arriving_in(split_orders))) == [[[0]], [[0]], [[0]], [[0]], []]
  back = run(Settings { ..away, back_at: 1h }, arriving_in(split_orders))
  expect queues(back).all(queue => queue == [[0], [2], [1]])
}

test "an offline leader is replaced" {
  history = run(Settings { nodes: 4, offline: [0] }, [:sent(0s)])[1]
  expect history.ledger.queue == [[0]]
  expect history.events[0].event == Event { round: 0, leader: 0, outcome: :timed_out }
}

test "without a quorum, nothing is published and the run ends" {
  expect queues(run(Settings { nodes: 6, offline: [0, 1] }, [:sent(0s)])).all(queue => queue == [])
}

test "a run that outlasts the clock fails" {
  expect run(Settings { nodes: 4, max_delay: end_of_time }, [:sent(end_of_time)]) fails OutOfTime {}
}

// The pace may be far too short, so that leaders time out again and again.
test "any delays end in the model's queue" (
  nodes: OneToSeven,
  size: OneToSeven,
  seed: u32,
  delay_ms: u8,
  pace_ms: OneToSeven?,
  back_at_ms: u16,
) {
  var rng = random.new(seed)
  settings = Settings {
    nodes,
    seed,
    max_delay: 1ms * delay_ms,
    pace: pace_ms.map(ms => 1ms * ms),
    offline: List.filled_by(rng.below(3), _ => rng.below(nodes)),
    back_at: 1ms * back_at_ms,
  }

  orders = draws.orders(nodes, size, edit rng)
  histories = run(settings, arriving_in(orders))
  expect histories.all(history => listed(history.ledger) == orders)
  expect queues(histories).all(queue => queue == model.final_queue(orders, size))
}

test "applications that are sent further apart than the delay keep their order" (
  nodes: OneToSeven,
  seed: u32,
) {
  histories = run(Settings { nodes, seed }, [:sent(202ms), :sent(0s), :sent(101ms)])
  expect queues(histories).all(queue => queue == [[1], [2], [0]])
}

// Application 2 is last but for one node, and only the last node decides between 0 and 1.
const close_orders: List<List<Int>> = [[0, 1, 2], [0, 1, 2], [1, 0, 2], [2, 1, 0], [0, 1, 2]]

fn arriving_at_once(orders: [List<Int>]) -> List<Timing> {
  arriving_in(orders).map(timing => if timing is :arrives(times) {
    Timing.arrives(times.map(time => time / 1000))
  } else {
    timing
  })
}

// What an honest node made of each leader's turn.
fn outcomes(trick: Trick, favorite: Application) -> List<Outcome> {
  at_once = arriving_at_once(close_orders)
  history = run(Settings { nodes: 5, bias: Bias { trick, favorite } }, at_once)[1]
  expect history.ledger.queue == [[0], [1], [2]]
  history.events.map(timed => timed.event.outcome)
}

test "a leader that reorders, forges or stalls is replaced" {
  expect outcomes(:reorder, 2) is [:refused(:faulty(:wrong_batches)), :agreed(_)]
  expect outcomes(:forge, 2) is [:refused(:faulty(:forged_report)), :agreed(_)]
  expect outcomes(:stall, 2) is [:timed_out, :agreed(_)]
}

test "a leader that closes a report without enough asks is replaced" {
  expect outcomes(:silence, 2) is [:refused(:faulty(:too_few_asks)), :agreed(addition)]
    and addition.closed == []
}

test "a node that withholds its report still leads, and holds up what it would decide" {
  settings = Settings { nodes: 5, bias: Bias { trick: :withhold, favorite: 0 } }
  histories = run(settings, arriving_in(split_orders.reversed()))
  expect histories.all(history => history.ledger.reports[0].listed == [])
  expect histories[1].events.all(timed => timed.event.outcome is :agreed(_))
  expect queues(histories).all(queue => queue == [[0]])
}

test "a leader that leaves out a report can't get it closed that way" (seed: u32) {
  // The time is up long before the next leader can agree the report that was left out.
  settings = Settings { nodes: 5, seed, bias: Bias { trick: :omit, favorite: 1 }, close_after: 1us }
  histories = run(settings, arriving_at_once(close_orders))
  expect histories.all(
    history => listed(history.ledger) == close_orders and closed_nodes(history) == []
  )
}

test "a leader that leaves out the deciding report only delays the queue by a round" {
  expect outcomes(:omit, 1) is [:agreed(first), :agreed(second)]
    and first.batches == []
    and second.batches.size == 3
}

test "a leader with two proposals gets a quorum for neither" {
  expect outcomes(:equivocate, 1) is [:timed_out, :agreed(_)]
}

test "a lie is one vote, which can swing a close pair and nothing else" {
  for (favorite, expected) in [(2, [0, 1, 2]), (1, [1, 0, 2])] {
    histories =
      run(Settings { nodes: 5, bias: Bias { trick: :lie, favorite } }, arriving_in(close_orders))
    expect queues(histories)
      .all(queue => queue == expected.map(application => List.filled(1, application)))
  }
}

test "no trick changes the queue that the reports give" (
  nodes: TwoToSeven,
  size: OneToSeven,
  trick: Trick,
  seed: u32,
  delay_ms: u16,
  pace_ms: u8,
) {
  var rng = random.new(seed)
  favorite = rng.below(size)
  settings = Settings {
    nodes,
    seed,
    max_delay: 1ms * delay_ms,
    pace: 100ms * (Int(pace_ms) + 1),
    bias: Bias { trick, favorite },
    returning: List.filled_by(each(0, size), _ => rng.below(size)),
  }

  var orders = draws.orders(nodes, size, edit rng)
  histories = run(settings, arriving_in(orders))

  if trick is :lie {
    orders[0] = orders[0].sorted_by(application => application != favorite)
  }

  expected = if trick is not :withhold {
    model.final_queue(orders, size, settings.returning)
  } else if nodes > 3 {
    orders[0] = []
    model.settled_queue(orders, size, [], settings.returning)
  } else {
    []
  }

  expect queues(histories).all(queue => queue == expected)
}

test "applications that come together, or within the delay, reach a node in either order" {
  second = each(Timing.arrives([0s]), Timing.sent(10ms))
  first: Timing = if second is :arrives(_) { second } else { :sent(0s) }
  reports = List.filled_by(
    40,
    seed => run(Settings { nodes: 1, seed }, [first, second])[0].ledger.reports[0].listed,
  )
  expect reports.has([0, 1]) and reports.has([1, 0])
}

test "the witness is the first node that's online and not biased, or else the last" {
  bias = Bias { trick: :stall, favorite: 0 }
  expect Settings { nodes: 4 }.witness() == 0
  expect Settings { nodes: 4, offline: [1], bias }.witness() == 2
  expect Settings { nodes: 4, offline: [1, 2, 3], bias }.witness() == 3
}

test "a biased node leads fairly once its favorite is placed" {
  settings = Settings { nodes: 4, bias: Bias { trick: :reorder, favorite: 0 } }

  // Each application has a round of its own, so node 1 leads again in the fifth.
  timings = List.filled_by(5, at => Timing.arrives(List.filled(4, 1m * at)))
  last = run(settings, timings)[1].events.filter(timed => timed.event.round == 4)
  expect last is [only] and only.event.leader == 0 and only.event.outcome is :agreed(_)
}

fn closed_nodes(history: History) -> List<NodeId> {
  signing.node_ids(history.ledger.reports.size)
    .filter(node => history.ledger.reports[node].is_closed)
}

test "once one of five reports is closed, a pair waits for another, however late it is" {
  // Node 5 is late with the first pair, and node 4 with the second.
  histories = run(Settings { nodes: 5, close_after: 1s }, [
    :arrives([0s, 0s, 1ms, 1ms, 10s]),
    :arrives([1ms, 1ms, 0s, 0s, 11s]),
    :arrives([20s, 20s, 21s, 2h, 20s]),
    :arrives([21s, 21s, 20s, 1h, 21s]),
  ])
  expect histories.all(history => closed_nodes(history) == [4])
  expect queues(histories).all(queue => queue == [[0, 1], [2, 3]])
  expect histories[0].events.last() is some(last) and last.time > 1h
}

test "a time to close that outlasts the clock fails only if it's needed" {
  away = Settings { nodes: 5, offline: [4], close_after: end_of_time * each(1, 1000) }
  expect run(away, arriving_in(split_orders)) fails OutOfTime {}
  back = run(Settings { ..away, back_at: 1h }, arriving_in(split_orders))
  expect queues(back).all(queue => queue == [[0], [2], [1]])
}

// With so short a time, honest nodes are closed too, but they mustn't crowd out the silent ones.
test "however soon reports are closed, all are placed while under a third are offline" (
  nodes: FourToTen,
  seed: u32,
  close_after_ms: u8,
  trick: Trick?,
) {
  set_time_limit(120s)
  var rng = random.new(seed)
  offline = rng.sample(signing.node_ids(nodes), rng.below((nodes + 2) / 3))
  size = rng.between(1, 15)

  // A biased node counts toward the third.
  has_room = 3 * (offline.size + 1) < nodes
  bias = trick.map(chosen => Bias { trick: chosen, favorite: rng.below(size) })
  settings = Settings {
    nodes,
    seed,
    offline,
    bias: if has_room { bias } else { none },
    close_after: 1ms * close_after_ms + 1us,
    returning: List.filled_by(each(0, size), _ => rng.below(size)),
  }

  spread_ms = rng.between(1, 2000)
  histories = run(settings, List.filled_by(size, _ => Timing.sent(1ms * rng.below(spread_ms))))

  witness = histories[settings.witness()]
  expect 3 * closed_nodes(witness).size < nodes
  expect model.sorted_batches(witness.ledger.queue)
    == model.final_queue(listed(witness.ledger), size, settings.returning)
  for node, history in histories {
    if not offline.has(node) { expect history.ledger == witness.ledger }
  }
}

// Applications 0 and 1 wait for the last node from 60s. Reporting them takes 100ms, and each of two
// leaders waits 200ms, so no closing is proposed before 62.5s. The last node gets application 0 by
// 62.3s, and has told everyone within 200ms.
test "a closed report has what was delivered in time, whoever leads and whatever the trick" (
  seed: u32,
  early_ms: u8,
) {
  trick = each(Trick.all.filter(trick => trick is not :withhold))
  settings = Settings { nodes: 5, seed, bias: Bias { trick, favorite: 1 }, close_after: 2s }
  pair: List<Timing> = [
    :arrives([60010ms, 60010ms, 60s, 60s, 62299ms - 1ms * early_ms]),
    :arrives([60s, 60s, 60010ms, 60010ms, 1h]),
  ]

  earlier_rounds = List.filled_by(Int(seed) % 5, at => Timing.sent(10s * at))
  histories = run(settings, pair + earlier_rounds)
  expect histories.all(history => history.ledger.reports[4].listed.has(0))
  expect queues(histories).all(queue => queue.last_items(2) == [[0], [1]])
}

// Each arrival has a round of its own, and the biased node may get its first long after the others.
test "only a lie makes an agreed report false, however the arrivals are spread out" (
  nodes: TwoToSeven,
  size: OneToSeven,
  seed: u32,
) {
  set_time_limit(120s)
  var rng = random.new(seed)
  trick = each(Trick.all.filter(trick => trick is not :lie | :withhold))
  var times = rng.sample(List.filled_by(size * nodes, at => 10s * at), size * nodes)
  lag = 10s * rng.below(size * nodes) + 5s
  for a in 0..size { times[a * nodes] += lag }
  timings = List.filled_by(size, a => Timing.arrives(times[a * nodes..(a + 1) * nodes]))
  orders = List.filled_by(
    nodes,
    node => List.filled_by(size, a => a).sorted_by(a => times[a * nodes + node]),
  )

  histories =
    run(Settings { nodes, seed, bias: Bias { trick, favorite: rng.below(size) } }, timings)
  expect histories.all(history => listed(history.ledger) == orders)
  expect queues(histories).all(queue => queue == model.final_queue(orders, size))
}
