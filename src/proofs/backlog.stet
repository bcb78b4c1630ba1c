part of backlog

proof fn unplaced_keep_their_order(
  report: [Application],
  queue: [Batch],
  first: Application,
  second: Application,
) {
  require not is_placed(queue, first), not is_placed(queue, second)
  claim puts_before(unplaced(report, queue), first, second) == puts_before(report, first, second)

  // Split the report at `first`. Leaving out what's placed moves nothing across that split.
  if report.find(first) is some(at) {
    before = unplaced(report[..at], queue)
    after = unplaced(report[at + 1..], queue)
    prove report == report[..at] + [first] + report[at + 1..]
    prove unplaced(report, queue) == before + [first] + after
    prove not before.has(first)
    prove unplaced(report, queue).find(first) == before.size
  }
}

pub proof fn unplaced_keep_their_counts(
  rest: [UnplacedPart],
  agreed: [AgreedReport],
  queue: [Batch],
  first: Application,
  second: Application,
) {
  require is_rest_of(rest, agreed, queue), not is_placed(queue, first), not is_placed(queue, second)
  claim count_before(rest, first, second) == count_before(agreed, first, second)
  claim count_listing(rest, first) == count_listing(agreed, first)
  claim count_with_say(rest, first, second) == count_with_say(agreed, first, second)
  decreases agreed.size

  if agreed.size > 0 {
    last = agreed.size - 1
    unplaced_keep_their_counts(rest[..last], agreed[..last], queue, first, second)
    unplaced_keep_their_order(agreed[last].listed, queue, first, second)
  }
}

proof fn same_batch_comes_next(
  rest: [UnplacedPart],
  agreed: [AgreedReport],
  returning: [Application],
  queue: [Batch],
  more: [Batch],
  batch: [Application],
) {
  require is_rest_of(rest, agreed, queue)
  claim comes_next(rest, returning, more, batch)
    == comes_next(agreed, returning, queue + more, batch)

  placed_in_either(queue, more)
  prove every first: Application, second: Application {
    if not is_placed(queue, first) and not is_placed(queue, second) {
      beats(rest, returning, first, second) == beats(agreed, returning, first, second)
        and has_edge(rest, returning, first, second) == has_edge(agreed, returning, first, second)
    }
  } by {
    unplaced_keep_their_counts(rest, agreed, queue, first, second)
  }

  prove every member: Application {
    is_known_to_most(rest, member)
      == (is_known_to_most(agreed, member) and not is_placed(queue, member))
  } by {
    if is_placed(queue, member) {
      prove count_listing(rest, member) == 0
    } else {
      unplaced_keep_their_counts(rest, agreed, queue, member, member)
    }
  }

  prove every member: Application, other: Application {
    if is_known_to_most(rest, member) and is_placed(queue, other) {
      beats(rest, returning, member, other)
    }
  } by {
    batches.known_beat_unreported(rest, returning, member, other)
  }
}

proof fn placed_in_either(queue: [Batch], more: [Batch]) {
  claim every application: Application {
    is_placed(queue + more, application)
      == (is_placed(queue, application) or is_placed(more, application))
  }
}

// The batches that the backlog gives are the ones that the whole reports would add to the queue.
proof fn rest_gives_the_queue(
  rest: [UnplacedPart],
  agreed: [AgreedReport],
  returning: [Application],
  queue: [Batch],
  more: [Batch],
) {
  require is_rest_of(rest, agreed, queue), is_settled(agreed, returning, queue)
  require is_settled(rest, returning, more), is_up_to_date(rest, returning, more)
  claim is_settled(agreed, returning, queue + more)
    and is_up_to_date(agreed, returning, queue + more)

  whole = queue + more
  prove every at in 0..whole.size { comes_next(agreed, returning, whole[..at], whole[at]) } by {
    if at >= queue.size {
      same_batch_comes_next(rest, agreed, returning, queue, more[..at - queue.size], whole[at])
    }
  }

  prove every batch: List<Application> { not comes_next(agreed, returning, whole, batch) } by {
    same_batch_comes_next(rest, agreed, returning, queue, more, batch)
  }
}

proof fn rest_is_up_to_date(
  rest: [UnplacedPart],
  agreed: [AgreedReport],
  returning: [Application],
  queue: [Batch],
) {
  require is_rest_of(rest, agreed, queue), is_up_to_date(agreed, returning, queue)
  claim is_up_to_date(rest, returning, [])

  prove every batch: List<Application> { not comes_next(rest, returning, [], batch) } by {
    same_batch_comes_next(rest, agreed, returning, queue, [], batch)
  }
}

proof fn still_hold_up(
  holdups: [Holdup],
  parts: [UnplacedPart],
  returning: [Application],
  next: [UnplacedPart],
) {
  claim every holdup in holdups {
    if is_up_to_date(parts, returning, [])
        and holds_up(holdup, parts, returning)
        and outlasts(holdup, parts, next) {
      holds_up(holdup, next, returning)
    }
  }
}

proof fn unplaced_twice(report: [Application], queue: [Batch], more: [Batch]) {
  claim unplaced(unplaced(report, queue), more) == unplaced(report, queue + more)
  decreases report.size

  if report.size > 0 { unplaced_twice(report[..report.size - 1], queue, more) }
}

proof fn rest_of_the_rest(
  shorter: [UnplacedPart],
  rest: [UnplacedPart],
  agreed: [AgreedReport],
  queue: [Batch],
  more: [Batch],
) {
  require is_rest_of(rest, agreed, queue), is_rest_of(shorter, rest, more)
  claim is_rest_of(shorter, agreed, queue + more)

  prove every node, report in agreed {
    shorter[node].listed == unplaced(report.listed, queue + more)
  } by {
    unplaced_twice(report.listed, queue, more)
  }
}
