// What a settled queue means for the galleries. These are the spec's promises, proved from the
// definition of `is_settled`, which every published queue meets.
import ./batches {
  Batch, beats, comes_next, has_edge, is_known_to_most, is_placed, is_preferred, is_up_to_date,
  is_settled, overrules, splits,
}
import ./counts {
  Ranking, Application, count_before, count_listing, count_with_say, counts_share_the_reports,
  puts_before,
}

// `later` is what `reports` could become, as the nodes report more and reports are closed.
pub spec fn can_become(reports: [Ranking], later: [Ranking]) -> Bool {
  reports.size == later.size and every node, report in reports {
    if report.is_closed {
      later[node] == report
    } else {
      report.listed.is_prefix_of(later[node].listed)
    }
  }
}

pub spec fn have_same_members(one: [Application], other: [Application]) -> Bool {
  every application: Application { one.has(application) == other.has(application) }
}

// If more reports put `first` before `second` than after, and `second` has a batch,
// then `first` is in that batch or an earlier one.
pub proof fn majority_is_never_later(
  reports: [Ranking],
  returning: [Application],
  queue: [Batch],
  first: Application,
  second: Application,
  at: Int,
) {
  require is_settled(reports, returning, queue), 0 <= at < queue.size, queue[at].has(second)
  require count_before(reports, first, second) > count_before(reports, second, first)
  claim is_placed(queue[..at], first) or queue[at].has(first)

  counts_share_the_reports(reports, first, second)
}

// In an even split, only a newcomer can be the later one, and only behind a returning gallery. So
// two returning galleries are tied, and so are two newcomers.
pub proof fn only_newcomers_lose_even_splits(
  reports: [Ranking],
  returning: [Application],
  queue: [Batch],
  first: Application,
  second: Application,
  at: Int,
) {
  require is_settled(reports, returning, queue), 0 <= at < queue.size, queue[at].has(second)
  require count_before(reports, first, second) == count_before(reports, second, first)
  require returning.has(first) or not returning.has(second)
  claim is_placed(queue[..at], first) or queue[at].has(first)

  counts_share_the_reports(reports, first, second)
}

// If `second` has a batch, then `first` is in an earlier one.
pub spec fn is_ahead(queue: [Batch], first: Application, second: Application) -> Bool {
  every at in 0..queue.size {
    if queue[at].has(second) { is_placed(queue[..at], first) }
  }
}

// `plain` is the queue with nobody returning, or any start of that. Whoever is in it stays ahead of
// whoever isn't.
pub proof fn untied_keep_their_order(
  reports: [Ranking],
  returning: [Application],
  queue: [Batch],
  plain: [Batch],
  first: Application,
  second: Application,
) {
  require is_settled(reports, returning, queue), is_settled(reports, [], plain)
  require is_placed(plain, first), not is_placed(plain, second)
  claim is_ahead(queue, first, second)

  no_edge_leads_back(reports, returning, plain, plain.size)
  prove every at in 0..queue.size {
    if queue[at].has(second) { is_placed(queue[..at], first) }
  } by {
    front = queue[at].filter(member => is_placed(plain, member))
    prove not overrules(reports, returning, queue[at], front)
    prove not has_edge(reports, returning, second, first)
  }
}

// A returning gallery goes ahead of a newcomer that it's tied with when nobody is returning, unless
// some newcomer in that tie has a majority over some returning gallery in it.
pub proof fn returning_go_first_in_a_tie(
  reports: [Ranking],
  returning: [Application],
  queue: [Batch],
  plain: [Batch],
  tie: Int,
  first: Application,
  second: Application,
) {
  require is_settled(reports, returning, queue), is_settled(reports, [], plain)
  require 0 <= tie < plain.size, plain[tie].has(first), plain[tie].has(second)
  require returning.has(first), not returning.has(second)
  require every member in plain[tie] {
    every newcomer in plain[tie] {
      if returning.has(member) and not returning.has(newcomer) {
        2 * count_before(reports, newcomer, member) <= count_with_say(reports, newcomer, member)
      }
    }
  }

  claim is_ahead(queue, first, second)

  no_edge_leads_back(reports, returning, plain, tie)
  no_edge_leads_back(reports, returning, plain, tie + 1)
  prove every at in 0..queue.size {
    if queue[at].has(second) { is_placed(queue[..at], first) }
  } by {
    front = queue[at].filter(
      member => is_placed(plain[..tie], member)
        or (plain[tie].has(member) and returning.has(member))
    )
    prove not overrules(reports, returning, queue[at], front)
    prove not has_edge(reports, returning, second, first)
  }
}

// Those in the first batches of `plain` beat the rest by majorities, which no preference can undo.
proof fn no_edge_leads_back(
  reports: [Ranking],
  returning: [Application],
  plain: [Batch],
  end: Int,
) {
  require is_settled(reports, [], plain), 0 <= end <= plain.size
  claim every ahead: Application, behind: Application {
    if is_placed(plain[..end], ahead) and not is_placed(plain[..end], behind) {
      not has_edge(reports, returning, behind, ahead)
    }
  } by {
    counts_share_the_reports(reports, ahead, behind)
    prove beats(reports, [], ahead, behind)
  }
}

pub proof fn placed_only_once(
  reports: [Ranking],
  returning: [Application],
  queue: [Batch],
  application: Application,
  at: Int,
  other: Int,
) {
  require is_settled(reports, returning, queue),
    0 <= at < other < queue.size,
    queue[at].has(application)
  claim not queue[other].has(application)
}

// No later report or closing takes away the grounds for a batch.
pub proof fn stays_settled(
  reports: [Ranking],
  returning: [Application],
  later: [Ranking],
  queue: [Batch],
) {
  require is_settled(reports, returning, queue), can_become(reports, later)
  claim is_settled(later, returning, queue)

  prove every at in 0..queue.size { comes_next(later, returning, queue[..at], queue[at]) } by {
    still_comes_next(reports, returning, later, queue[..at], queue[at])
  }
}

// Whatever the open reports go on to say, and whichever are closed, a queue that's then worked out
// from scratch has the same batches in the same places.
pub proof fn missing_reports_change_nothing(
  reports: [Ranking],
  returning: [Application],
  queue: [Batch],
  later: [Ranking],
  later_queue: [Batch],
) {
  require is_settled(reports, returning, queue),
    can_become(reports, later),
    is_settled(later, returning, later_queue)
  require is_up_to_date(later, returning, later_queue)
  claim queue.size <= later_queue.size
  claim every at in 0..queue.size { have_same_members(queue[at], later_queue[at]) }

  stays_settled(reports, returning, later, queue)
  queues_match(later, returning, queue, later_queue, min(queue.size, later_queue.size))
  if queue.size > later_queue.size {
    at = later_queue.size
    prove every application: Application {
      is_placed(queue[..at], application) == is_placed(later_queue, application)
    }

    prove comes_next(later, returning, queue[..at], queue[at])
  }
}

// Every open report has every application that any report has.
pub spec fn is_complete(reports: [Ranking]) -> Bool {
  every report in reports {
    every application in report.listed {
      every other in reports { other.is_closed or other.listed.has(application) }
    }
  }
}

// When no report is missing anything, nobody is left waiting.
pub proof fn complete_reports_place_everyone(
  reports: [Ranking],
  returning: [Application],
  queue: [Batch],
  waiting: [Application],
) {
  require is_complete(reports),
    is_up_to_date(reports, returning, queue),
    batches.is_waiting_list(reports, queue, waiting)
  claim waiting.size == 0

  if waiting.size > 0 {
    prove every member in waiting {
      every other: Application {
        is_placed(queue, other) or waiting.has(other) or beats(reports, returning, member, other)
      }
    } by {
      listed_pairs_are_decided(reports, member, other)
    }

    some_batch_comes_next(reports, returning, queue, waiting)
  }
}

proof fn listed_pairs_are_decided(reports: [Ranking], first: Application, second: Application) {
  require every report in reports { report.is_closed or report.listed.has(first) }
  claim count_listing(reports, first) == count_with_say(reports, first, first)
  claim if first != second {
    count_before(reports, first, second) + count_before(reports, second, first)
      == count_with_say(reports, first, second)
  }

  claim if every report in reports { not report.listed.has(second) } {
    count_before(reports, first, second) == count_listing(reports, first)
      and count_with_say(reports, first, second) == count_listing(reports, first)
  }
}

// A group that beats the rest is the next batch, or else it has a smaller part that beats the rest.
proof fn some_batch_comes_next(
  reports: [Ranking],
  returning: [Application],
  queue: [Batch],
  group: [Application],
) {
  require group.size > 0, batches.beats_the_rest(reports, returning, queue, group)
  require every member in group {
    not is_placed(queue, member)
      and count_listing(reports, member) > 0
      and every report in reports { report.is_closed or report.listed.has(member) }
  }

  claim not is_up_to_date(reports, returning, queue)
  decreases group.size

  prove every front: List<Application> {
    if splits(group, front) and not overrules(reports, returning, group, front) {
      not is_up_to_date(reports, returning, queue)
    }
  } by {
    smaller = group.filter(member => front.has(member))
    prove every member in smaller {
      every other in group {
        smaller.has(other) or beats(reports, returning, member, other)
      }
    } by {
      listed_pairs_are_decided(reports, member, other)
      counts_share_the_reports(reports, member, other)
    }

    some_batch_comes_next(reports, returning, queue, smaller)
  }
}

pub proof fn counts_grow(
  reports: [Ranking],
  later: [Ranking],
  first: Application,
  second: Application,
) {
  require can_become(reports, later)
  claim count_before(reports, first, second) <= count_before(later, first, second)
  claim count_listing(reports, first) <= count_listing(later, first)
  claim count_with_say(reports, first, second) >= count_with_say(later, first, second)
  decreases reports.size

  if reports.size > 0 {
    last = reports.size - 1
    counts_grow(reports[..last], later[..last], first, second)
    prove if puts_before(reports[last].listed, first, second) {
      puts_before(later[last].listed, first, second)
    }
  }
}

proof fn still_comes_next(
  reports: [Ranking],
  returning: [Application],
  later: [Ranking],
  earlier: [Batch],
  batch: [Application],
) {
  require comes_next(reports, returning, earlier, batch), can_become(reports, later)
  claim comes_next(later, returning, earlier, batch)

  prove every member in batch { is_known_to_most(later, member) } by {
    counts_grow(reports, later, member, member)
  }

  prove every first: Application, second: Application {
    count_before(reports, first, second) <= count_before(later, first, second)
      and count_with_say(reports, first, second) >= count_with_say(later, first, second)
  } by {
    counts_grow(reports, later, first, second)
  }
}

// If two batches could both come next, neither has a member that the other lacks.
proof fn next_is_unique(
  reports: [Ranking],
  returning: [Application],
  earlier: [Batch],
  batch: [Application],
  other_earlier: [Batch],
  other: [Application],
) {
  require comes_next(reports, returning, earlier, batch),
    comes_next(reports, returning, other_earlier, other)
  require every application: Application {
    is_placed(earlier, application) == is_placed(other_earlier, application)
  }

  claim every member in batch { other.has(member) }

  batches.winners_have_no_edge_back(reports, returning)

  // `other` beats the rest, so it would be a fair way to split `batch`, which has none.
  prove not overrules(reports, returning, batch, other)

  // Nor can they be disjoint, since each would beat the other.
  prove batch.has(other[0]) or beats(reports, returning, batch[0], other[0])
}

proof fn queues_match(
  reports: [Ranking],
  returning: [Application],
  queue: [Batch],
  other: [Batch],
  size: Int,
) {
  require is_settled(reports, returning, queue),
    is_settled(reports, returning, other),
    0 <= size <= min(queue.size, other.size)
  claim every at in 0..size { have_same_members(queue[at], other[at]) }
  decreases size

  if size > 0 {
    at = size - 1
    queues_match(reports, returning, queue, other, at)
    next_is_unique(reports, returning, queue[..at], queue[at], other[..at], other[at])
    next_is_unique(reports, returning, other[..at], other[at], queue[..at], queue[at])
  }
}
