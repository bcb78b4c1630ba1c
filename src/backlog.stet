// The agreed reports without the applications that are placed. The next batches follow from these
// alone, so working them out takes no longer as the queue grows.
part proofs/backlog

import ./batches {
  Batch, Holdup, beats, beats_the_rest, comes_next, has_edge, holds_up, is_honest_tie,
  is_known_to_most, is_placed, is_settled, is_up_to_date, outlasts, overrules,
}
import ./counts {
  AgreedReport, Application, Tally, count_before, count_listing, count_with_say, puts_before,
}

// For each report, what a round adds to its end, and whether it's then closed.
pub type Additions = List<AgreedReport>

pub type Backlog {
  pub readonly reports: List<AgreedReport>,
  placed: Set<Application> = Set(),
  holdups: List<Holdup> = [],
}

// `rest` is `agreed` without the applications in the queue.
pub spec fn is_rest_of(rest: [AgreedReport], agreed: [AgreedReport], queue: [Batch]) -> Bool {
  rest.size == agreed.size and every node, report in agreed {
    rest[node].is_closed == report.is_closed and rest[node].listed == unplaced(report.listed, queue)
  }
}

spec fn unplaced(applications: [Application], queue: [Batch]) -> [Application] {
  applications.filter(application => not is_placed(queue, application))
}

spec fn are_placed_in(placed: Set<Application>, queue: [Batch]) -> Bool {
  every application: Application { placed.has(application) == is_placed(queue, application) }
}

pub spec fn Backlog.is_of(
  self,
  agreed: [AgreedReport],
  returning: [Application],
  queue: [Batch],
) -> Bool {
  is_rest_of(@reports, agreed, queue)
    and are_placed_in(@placed, queue)
    and every holdup in @holdups { holds_up(holdup, @reports, returning) }
}

// `later` is `earlier` with the additions.
pub spec fn is_joined(
  later: [AgreedReport],
  earlier: [AgreedReport],
  additions: [AgreedReport],
) -> Bool {
  later.size == earlier.size and additions.size == earlier.size and every node, added in additions {
    later[node].is_closed == added.is_closed
      and later[node].listed == earlier[node].listed + added.listed
      and if earlier[node].is_closed { added.is_closed and added.listed.size == 0 }
  }
}

pub spec fn Backlog.is_new(self, nodes: Size) -> Bool {
  Backlog(nodes) returns _ and identical(self, Backlog(nodes))
}

pub fn Backlog.new(nodes: Size) -> Backlog {
  Backlog { reports: List.filled(nodes, AgreedReport {}) }
}

// The batches that these additions would settle.
pub fn Backlog.batches_for(self, additions: Additions, returning: [Application]) -> List<Batch> {
  claim every agreed: List<AgreedReport>, later: List<AgreedReport>, queue: List<Batch> {
    if @is_of(agreed, returning, queue)
        and is_joined(later, agreed, additions)
        and is_up_to_date(agreed, returning, queue)
        and is_settled(later, returning, queue) {
      is_settled(later, returning, queue + result)
        and is_up_to_date(later, returning, queue + result)
    }
  } by {
    rest_is_up_to_date(@reports, agreed, returning, queue)
    rest_gives_the_queue(@reports_with(additions), later, returning, queue, result)
  }

  reports = @reports_with(additions)
  if @holdups.any(holdup => @keeps(holdup, additions)) { return [] }
  batches.extended(Tally(reports, returning), [])
}

// The backlog after a round that makes these additions and publishes these batches.
pub fn Backlog.after(
  take self,
  additions: Additions,
  published: [Batch],
  returning: [Application],
) -> Backlog {
  claim every agreed: List<AgreedReport>, later: List<AgreedReport>, queue: List<Batch> {
    if (old self).is_of(agreed, returning, queue)
        and is_joined(later, agreed, additions)
        and is_up_to_date(agreed, returning, queue) {
      result.is_of(later, returning, queue + published)
    }
  } by {
    placed_in_either(queue, published)
    rest_is_up_to_date(old @reports, agreed, returning, queue)
  }

  reports = @reports_with(additions)
  holdups = @holdups.filter(holdup => @keeps(holdup, additions))
  if published.is_empty() and not holdups.is_empty() {
    proof still_hold_up(holdups, @reports, returning, reports)
    return Backlog { ..self, reports, holdups }
  }

  var placed = take @placed
  placed.add_all(batches.placed_in(published))
  rest = without_placed(reports, published)
  prove every agreed: List<AgreedReport>, later: List<AgreedReport>, queue: List<Batch> {
    if (old self).is_of(agreed, returning, queue) and is_joined(later, agreed, additions) {
      is_rest_of(rest, later, queue + published)
    }
  } by {
    prove is_rest_of(reports, later, queue)
  }

  Backlog { holdups: batches.holdups(Tally(rest, returning)), reports: rest, placed }
}

fn without_placed(reports: [AgreedReport], published: [Batch]) -> List<AgreedReport> {
  claim every agreed: List<AgreedReport>, queue: List<Batch> {
    if is_rest_of(reports, agreed, queue) { is_rest_of(result, agreed, queue + published) }
  } by {
    rest_of_the_rest(result, reports, agreed, queue, published)
  }

  placed = batches.placed_in(published)
  reports.map(report => AgreedReport { ..report, listed: not_in(placed, report.listed) })
}

fn not_in(placed: Set<Application>, applications: [Application]) -> List<Application> {
  claim every queue: List<Batch> {
    if are_placed_in(placed, queue) { result == unplaced(applications, queue) }
  }

  applications.filter(application => not placed.has(application))
}

fn Backlog.keeps(self, holdup: Holdup, additions: Additions) -> Bool {
  require additions.size == @reports.size
  claim result == leaves(holdup, @reports, additions)

  for node, added in additions {
    if added.is_closed != @reports[node].is_closed { return false }
    if added.listed.any(application => holdup.has(application)) { return false }
  }

  true
}

// The additions close no report, and have none of the holdup.
spec fn leaves(holdup: Holdup, reports: [AgreedReport], additions: [AgreedReport]) -> Bool {
  additions.size == reports.size and every node, added in additions {
    added.is_closed == reports[node].is_closed
      and every application in added.listed { not holdup.has(application) }
  }
}

fn Backlog.reports_with(self, additions: Additions) -> List<AgreedReport> {
  require additions.size == @reports.size
  claim every agreed: List<AgreedReport>, later: List<AgreedReport>, queue: List<Batch> {
    if is_rest_of(@reports, agreed, queue)
        and are_placed_in(@placed, queue)
        and is_joined(later, agreed, additions) {
      is_rest_of(result, later, queue) and every holdup in @holdups {
        if leaves(holdup, @reports, additions) { outlasts(holdup, @reports, result) }
      }
    }
  }

  List.filled_by(@reports.size, node => AgreedReport {
    listed: @reports[node].listed + not_in(@placed, additions[node].listed),
    is_closed: additions[node].is_closed,
  })
}
