import random
import ./counts { tally_of }
import ./draws { OneToSeven }
import ./model

// The nodes may nearly agree or not at all, and some list an application twice.
test "round by round, the backlog gives the batches that the whole reports do" (
  nodes: OneToSeven,
  seed: u32,
) {
  set_time_limit(120s)
  var rng = random.new(seed)
  size = rng.between(1, 12)
  spread = rng.between(1, 20)
  returning = List.filled_by(each(0, size), _ => rng.below(size))
  complete = List.filled_by(nodes, _ => {
    times = List.filled_by(size + rng.below(2), at => at + rng.below(spread))
    List.filled_by(times.size, at => at).sorted_by(at => times[at]).map(at => at % size)
  })

  var reports = List.filled(nodes, List<Application>()), closed = List<Int>()
  var backlog = Backlog(nodes), queue = List<Batch>()
  for _ in 0..2 * nodes * size {
    node = rng.below(nodes)
    if closed.has(node) { continue }
    if rng.below(3 * size) == 0 { closed.push(node) }
    var additions = List.filled_by(nodes, other => AgreedReport { is_closed: closed.has(other) })
    additions[node].listed = complete[node][reports[node].size..].first_items(rng.below(3))
    reports[node].extend(additions[node].listed)

    published = backlog.batches_for(additions, returning)
    expect queue + published == batches.extended(tally_of(reports, closed, returning), queue)
    queue.extend(published)
    backlog = backlog.after(additions, published, returning)
  }

  expect model.sorted_batches(queue) == model.settled_queue(reports, size, closed, returning)
}
