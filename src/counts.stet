// Pairwise counts: how many nodes saw one application before another.

pub type Application = Int

// The applications that one node has received, earliest first. A node only ever adds to the end of
// its report, and a report that's missing is empty.
pub type Report = List<Application>

// A report that lists only `first` also counts, since `second` can only be added after it.
pub spec fn puts_before(report: [Application], first: Application, second: Application) -> Bool {
  report.find(first) is some(at) and not report[..=at].has(second)
}

pub spec fn count_before(reports: [Report], first: Application, second: Application) -> Int {
  reports.count(report => puts_before(report, first, second))
}

pub spec fn count_listing(reports: [Report], application: Application) -> Int {
  reports.count(report => report.has(application))
}

// No report counts for both sides of a pair, and a missing one counts for neither.
pub proof fn counts_share_the_reports(reports: [Report], first: Application, second: Application) {
  claim count_before(reports, first, second) + count_before(reports, second, first)
    <= reports.count(report => report.size > 0)
}

// An application that a report lacks comes after all that it has.
const unlisted = Int.max_value()

// A dishonest node may list an application twice. Only the first time counts.
pub spec fn position_in(report: [Application], application: Application) -> Int {
  report.find(application) else unlisted
}

pub spec fn locates(positions: [Int], reports: [Report], application: Application) -> Bool {
  positions.size == reports.size
    and every node, at in positions { at == position_in(reports[node], application) }
}

// Each reported application's position in each node's report.
type Positions = Map<Application, List<Int>>

spec fn indexed_at(listed: Positions, application: Application, node: Int) -> Int {
  listed.get(application)?.get(node) else unlisted
}

// One report from each node, indexed so that a count takes no search.
pub type Tally {
  pub readonly reports: List<Report>,
  listed: Positions,
  // The positions of an application that no report has.
  nowhere: List<Int>,
}
  claim @nowhere.size == @reports.size and every at in @nowhere { at == unlisted }
  claim every _, positions in @listed { positions.size == @reports.size }
  claim every node, report in @reports {
    every application: Application {
      indexed_at(@listed, application, node) == position_in(report, application)
    }
  }

pub fn Tally.new(take reports: List<Report>) -> Tally {
  claim result.reports == old reports

  var listed = Positions()
  for node, report in reports {
    invariant every _, positions in listed { positions.size == reports.size }
    invariant every other in 0..reports.size {
      every application: Application {
        indexed_at(listed, application, other)
          == if other < node { position_in(reports[other], application) } else { unlisted }
      }
    }

    for at, application in report {
      invariant every _, positions in listed { positions.size == reports.size }
      invariant every other in 0..reports.size {
        every seen: Application {
          indexed_at(listed, seen, other)
            == if other < node {
              position_in(reports[other], seen)
            } else if other == node {
              position_in(report[..at], seen)
            } else {
              unlisted
            }
        }
      }

      edit positions =
        listed.get_or_insert_by(application, () => List.filled(reports.size, unlisted))
      positions[node] = min(positions[node], at)
    }
  }

  Tally { listed, nowhere: List.filled(reports.size, unlisted), reports }
}

// Where each node's report has the application.
pub fn Tally.positions(self, application: Application) -> [Int] {
  claim locates(result, @reports, application)

  @listed.get(application) else @nowhere
}

// The number of reports that put `first` before `second`.
pub fn Tally.before(self, first: Application, second: Application) -> Size {
  claim result == count_before(@reports, first, second)

  proof positions_give_the_count(
    @reports,
    first,
    second,
    @positions(first),
    @positions(second),
    @reports.size,
  )
  count_earlier(@positions(first), @positions(second))
}

pub proof fn positions_give_the_count(
  reports: [Report],
  first: Application,
  second: Application,
  positions: [Int],
  others: [Int],
  end: Int,
) {
  require locates(positions, reports, first),
    locates(others, reports, second),
    0 <= end <= reports.size
  claim earlier_below(positions, others, end) == count_before(reports[..end], first, second)
  decreases end

  if end > 0 {
    positions_give_the_count(reports, first, second, positions, others, end - 1)
    prove puts_before(reports[end - 1], first, second) == (positions[end - 1] < others[end - 1])
  }
}

pub spec fn earlier_below(positions: [Int], others: [Int], end: Int) -> Int {
  range_list(0, end).count(node => (positions.get(node) else 0) < (others.get(node) else 0))
}

// The number of nodes for which `positions` has an earlier position than `others`.
pub fn count_earlier(positions: [Int], others: [Int]) -> Size {
  require positions.size == others.size
  claim result == earlier_below(positions, others, positions.size)

  var count = 0
  for node, at in positions {
    if at < others[node] { count += 1 }
  }

  count
}

// The number of reports that have the application.
pub fn Tally.listing(self, application: Application) -> Size {
  claim result == count_listing(@reports, application)

  @positions(application).count(at => at != unlisted)
}

// Every application that some report has, once each.
pub fn Tally.applications(self) -> List<Application> {
  claim every application: Application {
    result.has(application) == @reports.any(report => report.has(application))
  }

  var listed = Set<Application>()
  for report in @reports { listed.extend(report) }
  listed.keys()
}
