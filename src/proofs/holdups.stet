part of batches

// The counts for an application change only when a report adds it, or is closed.
proof fn holdup_keeps_counts(
  holdup: Holdup,
  reports: [Ranking],
  later: [Ranking],
  first: Application,
  second: Application,
) {
  require outlasts(holdup, reports, later), holdup.has(first)
  claim count_before(reports, first, second) == count_before(later, first, second)
  claim count_listing(reports, first) == count_listing(later, first)
  claim count_with_say(reports, first, second) == count_with_say(later, first, second)
  decreases reports.size

  if reports.size > 0 {
    last = reports.size - 1
    holdup_keeps_counts(holdup, reports[..last], later[..last], first, second)
    prove puts_before(reports[last].listed, first, second)
      == puts_before(later[last].listed, first, second)
  }
}

// No win or edge is ever lost, and those of the holdup gain none.
proof fn compare_edges(
  holdup: Holdup,
  reports: [Ranking],
  returning: [Application],
  later: [Ranking],
) {
  require outlasts(holdup, reports, later)
  claim every first: Application, second: Application {
    if beats(reports, returning, first, second) { not has_edge(later, returning, second, first) }
  } by {
    fairness.counts_grow(reports, later, first, second)
    counts_share_the_reports(later, first, second)
  }

  claim every first: Application, second: Application {
    if has_edge(reports, returning, first, second) { not beats(later, returning, second, first) }
  }

  claim every first: Application, second: Application {
    if holdup.has(first) {
      beats(later, returning, first, second) == beats(reports, returning, first, second)
        and has_edge(later, returning, first, second) == has_edge(reports, returning, first, second)
    }
  } by {
    holdup_keeps_counts(holdup, reports, later, first, second)
  }

  claim every first: Application {
    if holdup.has(first) {
      is_known_to_most(later, first) == is_known_to_most(reports, first)
    }
  } by {
    holdup_keeps_counts(holdup, reports, later, first, first)
  }
}

pub proof fn known_beat_unreported(
  reports: [Ranking],
  returning: [Application],
  known: Application,
  other: Application,
) {
  require is_known_to_most(reports, known), every report in reports { not report.listed.has(other) }
  claim beats(reports, returning, known, other)
}

// A batch can only become ready if the counts for one of its members change.
proof fn some_member_is_added(
  holdup: Holdup,
  reports: [Ranking],
  returning: [Application],
  later: [Ranking],
  batch: [Application],
) {
  require is_up_to_date(reports, returning, []), outlasts(holdup, reports, later)
  require comes_next(later, returning, [], batch)
  claim any member in batch { not holdup.has(member) }

  compare_edges(holdup, reports, returning, later)

  // With the same counts, it would have come next already.
  prove not comes_next(reports, returning, [], batch)
}

// A batch has all that ever had an edge to one of its members.
proof fn batch_takes_in_group(
  holdup: Holdup,
  reports: [Ranking],
  returning: [Application],
  later: [Ranking],
  batch: [Application],
  group: [Application],
) {
  require outlasts(holdup, reports, later), beats_the_rest(later, returning, [], batch)
  require group.size > 0, batch.has(group[0]), is_search_order(reports, returning, :backward, group)
  claim every member in group { batch.has(member) }

  compare_edges(holdup, reports, returning, later)
  if group.find_where(member => not batch.has(member)) is some(at) {
    search_crosses(reports, returning, :backward, group, batch, at)
  }
}

proof fn group_holds_up(
  holdup: Holdup,
  reports: [Ranking],
  returning: [Application],
  waiting: [Application],
  group: [Application],
) {
  require is_group(reports, returning, waiting, group)
  require every member in group {
    holdup.has(member) and every other in waiting {
      holdup.has(other) or beats(reports, returning, member, other)
    }
  }

  claim holds_up(holdup, reports, returning)

  prove every later: List<Ranking>, batch: List<Application> {
    if is_up_to_date(reports, returning, []) and outlasts(holdup, reports, later) {
      not comes_next(later, returning, [], batch)
    }
  } by {
    if comes_next(later, returning, [], batch) {
      compare_edges(holdup, reports, returning, later)
      winners_have_no_edge_back(later, returning)
      prove every member: Application, other: Application {
        if group.has(member) and is_known_to_most(reports, member) and not holdup.has(other) {
          beats(reports, returning, member, other)
        }
      } by {
        if not waiting.has(other) { known_beat_unreported(reports, returning, member, other) }
      }

      some_member_is_added(holdup, reports, returning, later, batch)
      if batch.first_where(member => not holdup.has(member)) is some(added) {
        prove beats(reports, returning, group[0], added)
        prove has_edge(reports, returning, group[0], added)
      }

      batch_takes_in_group(holdup, reports, returning, later, batch, group)
      prove every member in group { is_known_to_most(reports, member) }
      prove splits(batch, group)
      prove not overrules(later, returning, batch, group)
    }
  }
}

// Nothing gets ahead of a search's start if it was found by that search, or wasn't yet reported.
proof fn batch_takes_in_start(
  holdup: Holdup,
  reports: [Ranking],
  returning: [Application],
  later: [Ranking],
  batch: [Application],
  onward: [Application],
  added: Application,
) {
  require outlasts(holdup, reports, later), beats_the_rest(later, returning, [], batch)
  require onward.size > 0, is_known_to_most(reports, onward[0])
  require is_search_order(reports, returning, :forward, onward), batch.has(added)
  require onward.has(added) or not reports.any(report => report.listed.has(added))
  claim batch.has(onward[0])

  if onward.find(added) is some(at) {
    if not batch.has(onward[0]) {
      search_crosses(reports, returning, :forward, onward, batch, at)
    }
  } else {
    known_beat_unreported(reports, returning, onward[0], added)
  }

  compare_edges(holdup, reports, returning, later)
}

proof fn dead_end_holds_up(
  holdup: Holdup,
  reports: [Ranking],
  returning: [Application],
  waiting: [Application],
  group: [Application],
  onward: [Application],
  blocking: Holdup,
) {
  require is_group(reports, returning, waiting, group)
  require onward.size > 0,
    onward[0] == group[0],
    is_search_order(reports, returning, :forward, onward)
  require every other in waiting { onward.has(other) or holdup.has(other) }
  require blocks(blocking, reports, returning, group)
  require every other: Application {
    if blocking.has(other) { holdup.has(other) }
  }

  claim holds_up(holdup, reports, returning)

  prove every later: List<Ranking>, batch: List<Application> {
    if is_up_to_date(reports, returning, []) and outlasts(holdup, reports, later) {
      not comes_next(later, returning, [], batch)
    }
  } by {
    if comes_next(later, returning, [], batch) {
      some_member_is_added(holdup, reports, returning, later, batch)
      if batch.first_where(member => not holdup.has(member)) is some(added) {
        batch_takes_in_start(holdup, reports, returning, later, batch, onward, added)
      }

      batch_takes_in_group(holdup, reports, returning, later, batch, group)
    }
  }
}

// While the holdup lasts, a batch that has the start of the path has its end too.
proof fn batch_takes_in_path(
  holdup: Holdup,
  reports: [Ranking],
  returning: [Application],
  later: [Ranking],
  batch: [Application],
  path: [Application],
  at: Int,
) {
  require outlasts(holdup, reports, later), beats_the_rest(later, returning, [], batch)
  require is_path(reports, returning, path), every step in path { holdup.has(step) }
  require batch.has(path[0]), 0 <= at < path.size
  claim batch.has(path[at])
  decreases at

  if at > 0 {
    batch_takes_in_path(holdup, reports, returning, later, batch, path, at - 1)
    holdup_keeps_counts(holdup, reports, later, path[at - 1], path[at])
  }
}

proof fn scarce_end_blocks(
  holdup: Holdup,
  reports: [Ranking],
  returning: [Application],
  group: [Application],
  path: [Application],
) {
  require is_path(reports, returning, path), every step in path { holdup.has(step) }
  require group.has(path[0]), not is_known_to_most(reports, path[path.size - 1])
  claim blocks(holdup, reports, returning, group)

  end = path[path.size - 1]
  prove every later: List<Ranking>, batch: List<Application> {
    if outlasts(holdup, reports, later) and comes_next(later, returning, [], batch) {
      not batch.has(path[0])
    }
  } by {
    if batch.has(path[0]) {
      batch_takes_in_path(holdup, reports, returning, later, batch, path, path.size - 1)
      holdup_keeps_counts(holdup, reports, later, end, end)
    }
  }
}

proof fn no_edge_joins_the_group(
  reports: [Ranking],
  returning: [Application],
  waiting: [Application],
  group: [Application],
  outside: [Application],
  beyond: [Application],
) {
  require is_explored(reports, returning, :backward, waiting, group, group)
  require every other: Application {
    outside.has(other) == (waiting.has(other) and not group.has(other))
  }

  require is_explored(reports, returning, :forward, outside, beyond, beyond)
  require every other in beyond { outside.has(other) }
  claim is_explored(reports, returning, :forward, waiting, beyond, beyond)
}

proof fn one_way_end_blocks(
  holdup: Holdup,
  reports: [Ranking],
  returning: [Application],
  waiting: [Application],
  group: [Application],
  path: [Application],
  beyond: [Application],
) {
  require is_group(reports, returning, waiting, group)
  require is_path(reports, returning, path), every step in path { holdup.has(step) }
  require group.has(path[0]), beyond.has(path[path.size - 1]), not beyond.has(group[0])
  require is_explored(reports, returning, :forward, waiting, beyond, beyond)
  require every other in beyond { holdup.has(other) }
  require every other in waiting { holdup.has(other) or is_known_to_most(reports, other) }
  claim blocks(holdup, reports, returning, group)

  prove every later: List<Ranking>, batch: List<Application> {
    if outlasts(holdup, reports, later) and comes_next(later, returning, [], batch) {
      not (batch.has(path[0]) and batch.has(group[0]))
    }
  } by {
    if batch.has(path[0]) and batch.has(group[0]) {
      batch_takes_in_path(holdup, reports, returning, later, batch, path, path.size - 1)
      compare_edges(holdup, reports, returning, later)
      front = batch.filter(member => waiting.has(member) and not beyond.has(member))
      prove every ahead: Application, behind: Application {
        if front.has(ahead) and batch.has(behind) and not front.has(behind) {
          not has_edge(later, returning, behind, ahead)
        }
      } by {
        if not waiting.has(behind) { known_beat_unreported(reports, returning, ahead, behind) }
      }

      prove splits(batch, front)
    }
  }
}
