part of batches

// A search that finds applications on both sides of a split has stepped across it.
proof fn search_crosses(
  reports: [AgreedReport],
  direction: Direction,
  found: [Application],
  front: [Application],
  at: Int,
) {
  require is_search_order(reports, direction, found), 0 <= at < found.size
  require front.has(found[at]) != front.has(found[0])
  claim any from in found {
    any to in found {
      front.has(from) == front.has(found[0])
        and front.has(to) != front.has(found[0])
        and is_step(reports, direction, from, to)
    }
  }

  decreases at

  if range_list(0, at).first_where(j => is_step(reports, direction, found[j], found[at]))
      is some(j) {
    if front.has(found[j]) != front.has(found[0]) {
      search_crosses(reports, direction, found, front, j)
    }
  }
}

proof fn cycles_are_ties(reports: [AgreedReport], batch: [Application], returning: [Application]) {
  require batch.size > 0, returning.size > 0, batch[0] == returning[0]
  require is_search_order(reports, :backward, batch), is_search_order(reports, :forward, returning)
  require every application: Application { batch.has(application) == returning.has(application) }
  claim is_honest_tie(reports, batch)

  prove every front: List<Application> {
    if splits(batch, front) { overrules(reports, batch, front) }
  } by {
    if front.has(batch[0]) {
      if batch.find_where(member => not front.has(member)) is some(at) {
        search_crosses(reports, :backward, batch, front, at)
      }
    } else if returning.find_where(member => front.has(member)) is some(at) {
      search_crosses(reports, :forward, returning, front, at)
    }
  }
}

pub proof fn winners_have_no_edge_back(reports: [AgreedReport]) {
  claim every first: Application, second: Application {
    not (beats(reports, first, second) and has_edge(reports, second, first))
  } by {
    counts_share_the_reports(reports, first, second)
  }
}

// A search that starts inside a ready batch never leaves it.
proof fn search_stays_inside(
  reports: [AgreedReport],
  waiting: [Application],
  ready: [Application],
  found: [Application],
) {
  require leads(reports, waiting, ready), is_search_order(reports, :backward, found)
  require found.size > 0, ready.has(found[0]), every member in found { waiting.has(member) }
  claim every member in found { ready.has(member) }

  winners_have_no_edge_back(reports)
  if found.find_where(member => not ready.has(member)) is some(at) {
    search_crosses(reports, :backward, found, ready, at)
  }
}

// The two searches both find the whole of a ready batch, or else they'd split it.
proof fn ready_is_found(
  reports: [AgreedReport],
  waiting: [Application],
  ready: [Application],
  batch: [Application],
  returning: [Application],
) {
  require is_ready(reports, waiting, ready), batch.size > 0, ready.has(batch[0])
  require every member in batch { waiting.has(member) }
  require is_search_order(reports, :backward, batch),
    is_explored(reports, :backward, waiting, batch, batch)
  require returning.has(batch[0]), is_explored(reports, :forward, batch, returning, returning)
  claim leads(reports, waiting, batch)
  claim every member in batch { returning.has(member) }

  search_stays_inside(reports, waiting, ready, batch)
  prove not splits(ready, batch)
  missed = ready.filter(member => not returning.has(member))
  prove not overrules(reports, ready, missed)
}

proof fn ready_comes_next(reports: [AgreedReport], queue: [Batch], waiting: [Application]) {
  require is_waiting_list(reports, queue, waiting)
  claim every batch: List<Application> {
    is_ready(reports, waiting, batch) == comes_next(reports, queue, batch)
  } by {
    if is_ready(reports, waiting, batch) { leader_beats_the_rest(reports, queue, waiting, batch) }
  }
}

proof fn leader_beats_the_rest(
  reports: [AgreedReport],
  queue: [Batch],
  waiting: [Application],
  batch: [Application],
) {
  require is_waiting_list(reports, queue, waiting), leads(reports, waiting, batch)
  claim beats_the_rest(reports, queue, batch)
}
