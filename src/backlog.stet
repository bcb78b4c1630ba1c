// The agreed reports without the applications that are placed. The next batches follow from these
// alone, so working them out takes no longer as the queue grows.
part proofs/backlog

import ./batches {
  Batch, Holdup, beats, beats_the_rest, comes_next, has_edge, holds_up, is_honest_tie,
  is_known_to_most, is_placed, is_settled, is_up_to_date, outlasts, overrules,
}
import ./changes { Change, are_newer, changed }
import ./counts {
  AgreedReport, Application, Ranking, Tally, count_before, count_listing, count_with_say,
  puts_before,
}

// One agreed report, without the applications that are placed.
pub type UnplacedPart = Ranking

pub type Backlog {
  pub readonly parts: List<UnplacedPart>,
  placed: Set<Application> = Set(),
  holdups: List<Holdup> = [],
}

// `rest` is `agreed` without the applications in the queue.
pub spec fn is_rest_of(rest: [UnplacedPart], agreed: [AgreedReport], queue: [Batch]) -> Bool {
  rest.size == agreed.size and every node, report in agreed {
    rest[node].is_closed == report.is_closed and rest[node].listed == unplaced(report.listed, queue)
  }
}

spec fn unplaced(applications: [Application], queue: [Batch]) -> [Application] {
  applications.filter(application => not is_placed(queue, application))
}

spec fn are_placed_in(placed: Set<Application>, queue: [Batch]) -> Bool {
  every application: Application { placed.has(application) == is_placed(queue, application) }
}

pub spec fn Backlog.is_of(
  self,
  agreed: [AgreedReport],
  returning: [Application],
  queue: [Batch],
) -> Bool {
  is_rest_of(@parts, agreed, queue)
    and are_placed_in(@placed, queue)
    and every holdup in @holdups { holds_up(holdup, @parts, returning) }
}

pub spec fn Backlog.is_new(self, nodes: Size) -> Bool {
  Backlog(nodes) returns _ and identical(self, Backlog(nodes))
}

pub fn Backlog.new(nodes: Size) -> Backlog {
  Backlog { parts: List.filled(nodes, UnplacedPart {}) }
}

// The batches that this change to the agreed reports would settle.
pub fn Backlog.batches_for(
  self,
  agreed: [AgreedReport],
  change: Change,
  returning: [Application],
) -> List<Batch> {
  claim every queue: List<Batch> {
    if @is_of(agreed, returning, queue)
        and are_newer(change.updates, agreed)
        and is_up_to_date(agreed, returning, queue)
        and is_settled(changed(agreed, change), returning, queue) {
      is_settled(changed(agreed, change), returning, queue + result)
        and is_up_to_date(changed(agreed, change), returning, queue + result)
    }
  } by {
    rest_is_up_to_date(@parts, agreed, returning, queue)
    rest_gives_the_queue(
      @parts_after(agreed, change),
      changed(agreed, change),
      returning,
      queue,
      result,
    )
  }

  parts = @parts_after(agreed, change)
  if @holdups.any(holdup => spares(change, holdup, agreed)) { return [] }
  batches.extended(Tally(parts, returning), [])
}

// The backlog after a round that makes this change and publishes these batches.
pub fn Backlog.after(
  take self,
  agreed: [AgreedReport],
  change: Change,
  published: [Batch],
  returning: [Application],
) -> Backlog {
  claim every queue: List<Batch> {
    if (old self).is_of(agreed, returning, queue)
        and are_newer(change.updates, agreed)
        and is_up_to_date(agreed, returning, queue) {
      result.is_of(changed(agreed, change), returning, queue + published)
    }
  } by {
    rest_is_up_to_date(old @parts, agreed, returning, queue)
  }

  parts = @parts_after(agreed, change)
  holdups = @holdups.filter(holdup => spares(change, holdup, agreed))
  if published.is_empty() and not holdups.is_empty() {
    proof still_hold_up(holdups, @parts, returning, parts)
    return Backlog { ..self, parts, holdups }
  }

  var placed = take @placed
  placed.add_all(batches.placed_in(published))
  rest = without_placed(parts, published)
  prove every queue: List<Batch> {
    if (old self).is_of(agreed, returning, queue) and are_newer(change.updates, agreed) {
      is_rest_of(rest, changed(agreed, change), queue + published)
    }
  } by {
    prove is_rest_of(parts, changed(agreed, change), queue)
  }

  Backlog { holdups: batches.holdups(Tally(rest, returning)), parts: rest, placed }
}

fn without_placed(parts: [UnplacedPart], published: [Batch]) -> List<UnplacedPart> {
  claim every agreed: List<AgreedReport>, queue: List<Batch> {
    if is_rest_of(parts, agreed, queue) { is_rest_of(result, agreed, queue + published) }
  } by {
    rest_of_the_rest(result, parts, agreed, queue, published)
  }

  placed = batches.placed_in(published)
  parts.map(rest => UnplacedPart { ..rest, listed: not_in(placed, rest.listed) })
}

fn not_in(placed: Set<Application>, applications: [Application]) -> List<Application> {
  claim every queue: List<Batch> {
    if are_placed_in(placed, queue) { result == unplaced(applications, queue) }
  }

  applications.filter(application => not placed.has(application))
}

fn spares(change: Change, holdup: Holdup, agreed: [AgreedReport]) -> Bool {
  claim if are_newer(change.updates, agreed) { result == is_spared(holdup, change, agreed) }

  if not change.to_close.is_empty() { return false }
  for node in 0..agreed.size {
    if change.added_to(agreed, node).any(application => holdup.has(application)) { return false }
  }

  true
}

// The change closes no report, and adds none of the holdup.
spec fn is_spared(holdup: Holdup, change: Change, agreed: [AgreedReport]) -> Bool {
  are_newer(change.updates, agreed) and change.to_close.size == 0 and every node in 0..agreed.size {
    every application in change.added_to(agreed, node) { not holdup.has(application) }
  }
}

fn Backlog.parts_after(self, agreed: [AgreedReport], change: Change) -> List<UnplacedPart> {
  require agreed.size == @parts.size
  claim every queue: List<Batch> {
    if is_rest_of(@parts, agreed, queue)
        and are_placed_in(@placed, queue)
        and are_newer(change.updates, agreed) {
      is_rest_of(result, changed(agreed, change), queue) and every holdup in @holdups {
        if is_spared(holdup, change, agreed) { outlasts(holdup, @parts, result) }
      }
    }
  }

  List.filled_by(@parts.size, node => UnplacedPart {
    listed: @parts[node].listed + not_in(@placed, change.added_to(agreed, node)),
    is_closed: @parts[node].is_closed or change.to_close.has(node),
  })
}
