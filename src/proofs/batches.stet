part of batches

// A search that finds applications on both sides of a split has stepped across it.
proof fn search_crosses(
  reports: [Report],
  direction: Direction,
  found: [Application],
  front: [Application],
  at: Int,
) {
  require is_search_order(reports, direction, found), 0 <= at < found.size
  require front.has(found[at]) != front.has(found[0])
  claim any from in found {
    any to in found {
      front.has(from) == front.has(found[0])
        and front.has(to) != front.has(found[0])
        and is_step(reports, direction, from, to)
    }
  }

  decreases at

  if range_list(0, at).first_where(j => is_step(reports, direction, found[j], found[at]))
      is some(j) {
    if front.has(found[j]) != front.has(found[0]) {
      search_crosses(reports, direction, found, front, j)
    }
  }
}

proof fn cycles_are_ties(reports: [Report], batch: [Application], returning: [Application]) {
  require batch.size > 0, returning.size > 0, batch[0] == returning[0]
  require is_search_order(reports, :backward, batch), is_search_order(reports, :forward, returning)
  require every application: Application { batch.has(application) == returning.has(application) }
  claim is_honest_tie(reports, batch)

  prove every front: List<Application> {
    if splits(batch, front) { overrules(reports, batch, front) }
  } by {
    if front.has(batch[0]) {
      if batch.find_where(member => not front.has(member)) is some(at) {
        search_crosses(reports, :backward, batch, front, at)
      }
    } else if returning.find_where(member => front.has(member)) is some(at) {
      search_crosses(reports, :forward, returning, front, at)
    }
  }
}

// Every report that lists an application puts it before one that nobody has reported.
proof fn before_unreported(reports: [Report], listed: Application, unreported: Application) {
  require every report in reports { not report.has(unreported) }
  claim count_before(reports, listed, unreported) == count_listing(reports, listed)

  count_same(
    reports,
    report => puts_before(report, listed, unreported),
    report => report.has(listed),
  )
}

proof fn is_next(reports: [Report], queue: [Batch], waiting: [Application], batch: [Application]) {
  require is_waiting_list(reports, queue, waiting), leads(reports, waiting, batch)
  claim beats_the_rest(reports, queue, batch)

  prove every member in batch {
    every other: Application {
      is_placed(queue, other) or batch.has(other) or beats(reports, member, other)
    }
  } by {
    if not is_placed(queue, other) and not waiting.has(other) {
      before_unreported(reports, member, other)
    }
  }
}
