import random
import ./counts { agreed_reports, tally_of }
import ./draws { OneToSeven }
import ./model
import ./signing

// The nodes may nearly agree or not at all, and some list an application twice.
test "round by round, the backlog gives the batches that the whole reports do" (
  nodes: OneToSeven,
  seed: u32,
) {
  set_time_limit(120s)
  var rng = random.new(seed)
  size = rng.between(1, 12)
  spread = rng.between(1, 20)
  returning = List.filled_by(each(0, size), _ => rng.below(size))
  complete = List.filled_by(nodes, _ => {
    times = List.filled_by(size + rng.below(2), at => at + rng.below(spread))
    List.filled_by(times.size, at => at).sorted_by(at => times[at]).map(at => at % size)
  })

  keys = signing.issue_keys(nodes)
  var reports = List.filled(nodes, List<Application>()), closed = List<Int>()
  var backlog = Backlog(nodes), queue = List<Batch>()
  for _ in 0..2 * nodes * size {
    node = rng.below(nodes)
    if closed.has(node) { continue }
    agreed = agreed_reports(reports, closed)
    var change = Change { updates: List.filled(nodes, none) }
    if rng.below(3 * size) == 0 {
      closed.push(node)
      change.to_close.push(node)
    }

    added = complete[node][reports[node].size..].first_items(rng.below(3))
    reports[node].extend(added)
    if not added.is_empty() {
      change.updates[node] = keys[node].sign(Frozen.of(reports[node]))
    }

    published = backlog.batches_for(agreed, change, returning)
    expect queue + published == batches.extended(tally_of(reports, closed, returning), queue)
    queue.extend(published)
    backlog = backlog.after(agreed, change, published, returning)
  }

  expect model.sorted_batches(queue) == model.settled_queue(reports, size, closed, returning)
}
