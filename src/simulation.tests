import ./model

// The timings with which each node receives applications in the given order, a second apart.
pub fn arriving_in(orders: [List<Int>]) -> List<Timing> {
  List.filled_by(
    orders[0].size,
    application => :arrives(
      orders.map(order => 1s * (order.find(application) else panic("an order lacks one")))
    ),
  )
}

fn queues(histories: [History]) -> List<List<List<Int>>> {
  histories.map(history => model.sorted_batches(history.ledger.queue))
}

const split_orders: List<List<Int>> = [[0, 1, 2], [0, 1, 2], [0, 2, 1], [0, 2, 1], [2, 1, 0]]

test "every node publishes a cycle as one batch" {
  histories = run(Settings { nodes: 3 }, arriving_in([[0, 1, 2], [1, 2, 0], [2, 0, 1]]))
  expect queues(histories).all(queue => queue == [[0, 1, 2]])
}

test "a pair that an offline node would decide waits for it" {
  away = Settings { nodes: 5, offline: [4] }
  expect queues(run(away, arriving_in(split_orders))) == [[[0]], [[0]], [[0]], [[0]], []]
  back = run(Settings { ..away, back_at: 1h }, arriving_in(split_orders))
  expect queues(back).all(queue => queue == [[0], [2], [1]])
}

test "an offline leader is replaced" {
  history = run(Settings { nodes: 4, offline: [0] }, [:sent(0s)])[1]
  expect history.ledger.queue == [[0]]
  expect history.events[0].event == Event { round: 0, leader: 0, outcome: :timed_out }
}

test "without a quorum, nothing is published and the run ends" {
  expect queues(run(Settings { nodes: 6, offline: [0, 1] }, [:sent(0s)])).all(queue => queue == [])
}

test "a run that outlasts the clock fails" {
  expect run(Settings { nodes: 4, max_delay: end_of_time }, [:sent(end_of_time)]) fails OutOfTime {}
}

type Few = Int where 1 <= it <= 7

// The pace may be far too short, so that leaders time out again and again.
test "any delays end in the model's queue" (
  nodes: Few,
  size: Few,
  seed: u32,
  delay_ms: u8,
  pace_ms: Few?,
  back_at_ms: u16,
) {
  var rng = random.new(seed)
  settings = Settings {
    nodes,
    seed,
    max_delay: 1ms * delay_ms,
    pace: pace_ms.map(ms => 1ms * ms),
    offline: List.filled_by(rng.below(3), _ => rng.below(nodes)),
    back_at: 1ms * back_at_ms,
  }

  orders = List.filled_by(nodes, _ => rng.sample(List.filled_by(size, a => a), size))
  histories = run(settings, arriving_in(orders))
  expect histories.all(history => history.ledger.reports == orders)
  expect queues(histories).all(queue => queue == model.final_queue(orders, size))
}

test "applications that are sent further apart than the delay keep their order" (
  nodes: Few,
  seed: u32,
) {
  histories = run(Settings { nodes, seed }, [:sent(202ms), :sent(0s), :sent(101ms)])
  expect queues(histories).all(queue => queue == [[1], [2], [0]])
}
