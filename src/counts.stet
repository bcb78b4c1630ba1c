// Pairwise counts: how many nodes saw one application before another.

pub type Application = Int

// The applications that one node has received, earliest first. A node only ever adds to the end of
// its report, and a report that's missing is empty.
pub type Report = List<Application>

// A report that lists only `first` also counts, since `second` can only be added after it.
pub spec fn puts_before(report: [Application], first: Application, second: Application) -> Bool {
  report.find(first) is some(at) and not report[..=at].has(second)
}

pub spec fn count_before(reports: [Report], first: Application, second: Application) -> Int {
  reports.count(report => puts_before(report, first, second))
}

pub spec fn count_listing(reports: [Report], application: Application) -> Int {
  reports.count(report => report.has(application))
}

// No report counts for both sides of a pair, and a missing one counts for neither.
pub proof fn counts_share_the_reports(reports: [Report], first: Application, second: Application) {
  claim count_before(reports, first, second) + count_before(reports, second, first)
    <= reports.count(report => report.size > 0)
}

// One report from each node, indexed so that a count takes no search.
pub type Tally { pub readonly reports: List<Report>, positions: List<Map<Application, Int>> }
  claim @positions.size == @reports.size
  claim every node, report in @reports {
    every application: Application {
      @positions[node].get(application) == report.find(application)
    }
  }

pub fn Tally.new(take reports: List<Report>) -> Tally {
  claim result.reports == old reports

  positions = reports.map(report => first_positions(report))
  Tally { reports, positions }
}

// A dishonest node may list an application twice. Only the first time counts.
fn first_positions(report: [Application]) -> Map<Application, Int> {
  claim every application: Application { result.get(application) == report.find(application) }

  var positions = Map<Application, Int>()
  for at, application in report {
    if not positions.has(application) { positions[application] = at }
  }

  positions
}

// The number of reports that put `first` before `second`.
pub fn Tally.before(self, first: Application, second: Application) -> Size {
  claim result == count_before(@reports, first, second)

  var count = 0
  for node, positions in @positions {
    invariant count == count_before(@reports[..node], first, second)

    at = positions.get(first) else continue
    if positions.get(second) is some(other) and other <= at { continue }
    count += 1
  }

  count
}

// The number of reports that have the application.
pub fn Tally.listing(self, application: Application) -> Size {
  claim result == count_listing(@reports, application)

  @positions.count(positions => positions.has(application))
}

// Every application that some report has, once each.
pub fn Tally.applications(self) -> List<Application> {
  claim every application: Application {
    result.has(application) == @reports.any(report => report.has(application))
  }

  var listed = Set<Application>()
  for report in @reports { listed.extend(report) }
  listed.keys()
}
