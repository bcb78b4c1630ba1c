// The agreed reports without the applications that are placed. The next batches follow from these
// alone, so working them out takes no longer as the queue grows.
import ./batches { Batch, Holdup, is_placed }
import ./counts { AgreedReport, Application, Tally }

// For each report, what a round adds to its end, and whether it's then closed.
pub type Additions = List<AgreedReport>

pub type Backlog {
  pub readonly reports: List<AgreedReport>,
  pub readonly placed: Set<Application> = Set(),
  holdups: List<Holdup> = [],
}

// `rest` is `agreed` without the applications in the queue.
pub spec fn is_rest_of(rest: [AgreedReport], agreed: [AgreedReport], queue: [Batch]) -> Bool {
  rest.size == agreed.size and every node, report in agreed {
    rest[node].is_closed == report.is_closed and rest[node].listed == unplaced(report.listed, queue)
  }
}

spec fn unplaced(applications: [Application], queue: [Batch]) -> [Application] {
  applications.filter(application => not is_placed(queue, application))
}

pub spec fn Backlog.is_of(self, agreed: [AgreedReport], queue: [Batch]) -> Bool {
  is_rest_of(@reports, agreed, queue)
    and every application: Application { @placed.has(application) == is_placed(queue, application) }
}

// `later` is `earlier` with the additions.
pub spec fn is_joined(
  later: [AgreedReport],
  earlier: [AgreedReport],
  additions: [AgreedReport],
) -> Bool {
  later.size == earlier.size and additions.size == earlier.size and every node, added in additions {
    later[node].is_closed == added.is_closed
      and later[node].listed == earlier[node].listed + added.listed
  }
}

pub fn Backlog.new(nodes: Size) -> Backlog {
  Backlog { reports: List.filled(nodes, AgreedReport {}) }
}

// The batches that these additions would settle.
pub fn Backlog.batches_for(self, additions: Additions, returning: [Application]) -> List<Batch> {
  if @holdups.any(holdup => @outlasts(holdup, additions)) { return [] }
  batches.extended(Tally(@reports_with(additions), returning), [])
}

// The backlog after a round that makes these additions and publishes these batches.
pub fn Backlog.after(
  take self,
  additions: Additions,
  published: [Batch],
  returning: [Application],
) -> Backlog {
  var reports = @reports_with(additions)
  holdups = @holdups.filter(holdup => @outlasts(holdup, additions))
  if published.is_empty() and not holdups.is_empty() { return Backlog { ..self, reports, holdups } }

  var placed = take @placed
  placed.add_all(batches.placed_in(published))
  for edit report in reports {
    report.listed.retain(application => not placed.has(application))
  }

  Backlog { holdups: batches.holdups(Tally(reports, returning)), reports, placed }
}

fn Backlog.outlasts(self, holdup: Holdup, additions: Additions) -> Bool {
  for node, added in additions {
    if added.is_closed != @reports[node].is_closed { return false }
    if added.listed.any(application => holdup.has(application)) { return false }
  }

  true
}

fn Backlog.reports_with(self, additions: Additions) -> List<AgreedReport> {
  require additions.size == @reports.size

  List.filled_by(@reports.size, node => AgreedReport {
    listed: @reports[node].listed
      + additions[node].listed.filter(application => not @placed.has(application)),
    is_closed: additions[node].is_closed,
  })
}
