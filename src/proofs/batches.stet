part of batches

// A search that finds applications on both sides of a split has stepped across it.
proof fn search_crosses(
  reports: [Ranking],
  returning: [Application],
  direction: Direction,
  found: [Application],
  front: [Application],
  at: Int,
) {
  require is_search_order(reports, returning, direction, found), 0 <= at < found.size
  require front.has(found[at]) != front.has(found[0])
  claim any from in found {
    any to in found {
      front.has(from) == front.has(found[0])
        and front.has(to) != front.has(found[0])
        and is_step(reports, returning, direction, from, to)
    }
  }

  decreases at

  if range_list(0, at).first_where(j => is_step(reports, returning, direction, found[j], found[at]))
      is some(j) {
    if front.has(found[j]) != front.has(found[0]) {
      search_crosses(reports, returning, direction, found, front, j)
    }
  }
}

proof fn cycles_are_ties(
  reports: [Ranking],
  returning: [Application],
  batch: [Application],
  onward: [Application],
) {
  require batch.size > 0, onward.size > 0, batch[0] == onward[0]
  require is_search_order(reports, returning, :backward, batch),
    is_search_order(reports, returning, :forward, onward)
  require every application: Application { batch.has(application) == onward.has(application) }
  claim is_honest_tie(reports, returning, batch)

  prove every front: List<Application> {
    if splits(batch, front) { overrules(reports, returning, batch, front) }
  } by {
    if front.has(batch[0]) {
      if batch.find_where(member => not front.has(member)) is some(at) {
        search_crosses(reports, returning, :backward, batch, front, at)
      }
    } else if onward.find_where(member => front.has(member)) is some(at) {
      search_crosses(reports, returning, :forward, onward, front, at)
    }
  }
}

pub proof fn winners_have_no_edge_back(reports: [Ranking], returning: [Application]) {
  claim every first: Application, second: Application {
    not (beats(reports, returning, first, second) and has_edge(reports, returning, second, first))
  } by {
    counts_share_the_reports(reports, first, second)
  }
}

// A search that starts inside a ready batch never leaves it.
proof fn search_stays_inside(
  reports: [Ranking],
  returning: [Application],
  waiting: [Application],
  ready: [Application],
  found: [Application],
) {
  require leads(reports, returning, waiting, ready),
    is_search_order(reports, returning, :backward, found)
  require found.size > 0, ready.has(found[0]), every member in found { waiting.has(member) }
  claim every member in found { ready.has(member) }

  winners_have_no_edge_back(reports, returning)
  if found.find_where(member => not ready.has(member)) is some(at) {
    // To get out, it would have followed an edge from an outsider to a member that beats it.
    search_crosses(reports, returning, :backward, found, ready, at)
  }
}

// The two searches both find the whole of a ready batch, or else they'd split it.
proof fn ready_is_found(
  reports: [Ranking],
  returning: [Application],
  waiting: [Application],
  ready: [Application],
  batch: [Application],
  onward: [Application],
) {
  require is_ready(reports, returning, waiting, ready), batch.size > 0, ready.has(batch[0])
  require every member in batch { waiting.has(member) }
  require is_search_order(reports, returning, :backward, batch),
    is_explored(reports, returning, :backward, waiting, batch, batch)
  require onward.has(batch[0]), is_explored(reports, returning, :forward, batch, onward, onward)
  claim leads(reports, returning, waiting, batch)
  claim every member in batch { onward.has(member) }

  search_stays_inside(reports, returning, waiting, ready, batch)
  prove not splits(ready, batch)
  missed = ready.filter(member => not onward.has(member))
  prove not overrules(reports, returning, ready, missed)
}

proof fn ready_comes_next(
  reports: [Ranking],
  returning: [Application],
  queue: [Batch],
  waiting: [Application],
) {
  require is_waiting_list(reports, queue, waiting)
  claim every batch: List<Application> {
    is_ready(reports, returning, waiting, batch) == comes_next(reports, returning, queue, batch)
  } by {
    if is_ready(reports, returning, waiting, batch) {
      leader_beats_the_rest(reports, returning, queue, waiting, batch)
    }
  }
}

proof fn leader_beats_the_rest(
  reports: [Ranking],
  returning: [Application],
  queue: [Batch],
  waiting: [Application],
  batch: [Application],
) {
  require is_waiting_list(reports, queue, waiting), leads(reports, returning, waiting, batch)
  claim beats_the_rest(reports, returning, queue, batch)
}
