// Pairwise counts: how many nodes saw one application before another.

pub type Application = Int

// The applications that one node has received, earliest first. A node only ever adds to the end of
// its report, and a report that's missing is empty.
pub type Report = List<Application>

// The part of one node's report that's counted, which is either an AgreedReport or a backlog's
// UnplacedPart. An open one may still grow, and a closed one is final.
pub data Ranking { listed: List<Application> = [], is_closed: Bool = false }

// All that's agreed of one node's report.
pub type AgreedReport = Ranking

// A report that lists only `first` also counts, since `second` can only be added after it.
pub spec fn puts_before(report: [Application], first: Application, second: Application) -> Bool {
  report.find(first) is some(at) and not report[..=at].has(second)
}

pub spec fn count_before(reports: [Ranking], first: Application, second: Application) -> Int {
  reports.count(report => puts_before(report.listed, first, second))
}

pub spec fn count_listing(reports: [Ranking], application: Application) -> Int {
  reports.count(report => report.listed.has(application))
}

// An open report has a say on every pair, since it may yet list them.
pub spec fn has_say(report: Ranking, first: Application, second: Application) -> Bool {
  not report.is_closed or report.listed.has(first) or report.listed.has(second)
}

pub spec fn count_with_say(reports: [Ranking], first: Application, second: Application) -> Int {
  reports.count(report => has_say(report, first, second))
}

// How far `first` is ahead, even if all who have a say and haven't used it go against it.
pub spec fn margin(reports: [Ranking], first: Application, second: Application) -> Int {
  2 * count_before(reports, first, second) - count_with_say(reports, first, second)
}

// It's 1 for a returning gallery, and 0 for a newcomer.
pub type Preference = Int where 0 <= it <= 1

pub spec fn preference(returning: [Application], application: Application) -> Int {
  if returning.has(application) { 1 } else { 0 }
}

// The margin, but with an even split going to a returning gallery over a newcomer.
pub spec fn advantage(
  reports: [Ranking],
  returning: [Application],
  first: Application,
  second: Application,
) -> Int {
  counted = margin(reports, first, second)
  if counted != 0 { counted } else { preference(returning, first) - preference(returning, second) }
}

// No report counts for both sides of a pair, and a missing one counts for neither.
pub proof fn counts_share_the_reports(reports: [Ranking], first: Application, second: Application) {
  claim count_before(reports, first, second) + count_before(reports, second, first)
    <= reports.count(report => report.listed.size > 0)
  claim count_before(reports, first, second) + count_before(reports, second, first)
    <= count_with_say(reports, first, second)
  claim count_with_say(reports, first, second) == count_with_say(reports, second, first)
}

// An application that a report lacks comes after all that it has.
const unlisted = Int.max_value()

// A dishonest node may list an application twice. Only the first time counts.
pub spec fn position_in(report: [Application], application: Application) -> Int {
  report.find(application) else unlisted
}

pub spec fn locates(positions: [Int], reports: [Ranking], application: Application) -> Bool {
  positions.size == reports.size
    and every node, at in positions { at == position_in(reports[node].listed, application) }
}

// Each reported application's position in each node's report.
type Positions = Map<Application, List<Int>>

spec fn indexed_at(listed: Positions, application: Application, node: Int) -> Int {
  listed.get(application)?.get(node) else unlisted
}

spec fn are_reported(listed: Positions, reports: [Ranking]) -> Bool {
  every application, _ in listed { reports.any(report => report.listed.has(application)) }
}

// One report from each node, indexed so that a count takes no search.
pub type Tally {
  pub readonly reports: List<Ranking>,
  // Last year's exhibitors. Every other gallery is a newcomer.
  pub readonly returning: List<Application>,
  returning_set: Set<Application>,
  listed: Positions,
  // The positions of an application that no report has.
  nowhere: List<Int>,
  // While no report is closed, every node has a say, and margins are quicker to count.
  has_closed: Bool,
}
  claim every application: Application {
    @returning_set.has(application) == @returning.has(application)
  }

  claim @has_closed == @reports.any(report => report.is_closed)
  claim @nowhere.size == @reports.size and every at in @nowhere { at == unlisted }
  claim every _, positions in @listed { positions.size == @reports.size }
  claim are_reported(@listed, @reports)
  claim every node, report in @reports {
    every application: Application {
      indexed_at(@listed, application, node) == position_in(report.listed, application)
    }
  }

pub fn Tally.new(take reports: List<Ranking>, take returning: List<Application>) -> Tally {
  claim result.reports == old reports and result.returning == old returning

  var listed = Positions()
  for node, report in reports {
    invariant are_reported(listed, reports)
    invariant every _, positions in listed { positions.size == reports.size }
    invariant every other in 0..reports.size {
      every application: Application {
        indexed_at(listed, application, other)
          == if other < node { position_in(reports[other].listed, application) } else { unlisted }
      }
    }

    for at, application in report.listed {
      invariant are_reported(listed, reports)
      invariant every _, positions in listed { positions.size == reports.size }
      invariant every other in 0..reports.size {
        every seen: Application {
          indexed_at(listed, seen, other)
            == if other < node {
              position_in(reports[other].listed, seen)
            } else if other == node {
              position_in(report.listed[..at], seen)
            } else {
              unlisted
            }
        }
      }

      edit positions =
        listed.get_or_insert_by(application, () => List.filled(reports.size, unlisted))
      positions[node] = min(positions[node], at)
    }
  }

  has_closed = reports.any(report => report.is_closed)
  nowhere = List.filled(reports.size, unlisted)
  Tally { listed, nowhere, has_closed, reports, returning_set: Set.of(returning), returning }
}

// Where each node's report has the application.
pub fn Tally.positions(self, application: Application) -> [Int] {
  claim locates(result, @reports, application)

  @listed.get(application) else @nowhere
}

// The number of reports that put `first` before `second`.
pub fn Tally.before(self, first: Application, second: Application) -> Size {
  claim result == count_before(@reports, first, second)

  proof positions_give_the_count(
    @reports,
    first,
    second,
    @positions(first),
    @positions(second),
    @reports.size,
  )
  count_earlier(@positions(first), @positions(second))
}

pub proof fn positions_give_the_count(
  reports: [Ranking],
  first: Application,
  second: Application,
  positions: [Int],
  others: [Int],
  end: Int,
) {
  require locates(positions, reports, first),
    locates(others, reports, second),
    0 <= end <= reports.size
  claim earlier_below(positions, others, end) == count_before(reports[..end], first, second)
  decreases end

  if end > 0 {
    positions_give_the_count(reports, first, second, positions, others, end - 1)
  }
}

pub spec fn earlier_below(positions: [Int], others: [Int], end: Int) -> Int {
  range_list(0, end).count(node => (positions.get(node) else 0) < (others.get(node) else 0))
}

// The number of nodes for which `positions` has an earlier position than `others`.
fn count_earlier(positions: [Int], others: [Int]) -> Size {
  require positions.size == others.size
  claim result == earlier_below(positions, others, positions.size)

  var count = 0
  for node, at in positions {
    if at < others[node] { count += 1 }
  }

  count
}

pub fn Tally.preference(self, application: Application) -> Preference {
  claim result == preference(@returning, application)

  // This is in the hottest loops, where even a lookup in an empty set shows.
  if not @returning.is_empty() and @returning_set.has(application) { 1 } else { 0 }
}

// It's above 0 if `first` is sure to win, and 0 if it's sure of a draw.
pub fn Tally.advantage(self, first: Application, second: Application) -> Int {
  claim result == advantage(@reports, @returning, first, second)

  counted = @margin(first, second)
  if counted != 0 { counted } else { @preference(first) - @preference(second) }
}

pub fn Tally.margin(self, first: Application, second: Application) -> Int {
  claim result == margin(@reports, first, second)

  @margin_between(@positions(first), @positions(second))
}

// What one report adds to the margin of the application at `at` over the one at `other`.
pub spec fn share_of_margin(report: Ranking, at: Int, other: Int) -> Int {
  if at < other {
    1
  } else if at == unlisted and other == unlisted and report.is_closed {
    0
  } else {
    -1
  }
}

pub spec fn margin_below(reports: [Ranking], positions: [Int], others: [Int], end: Int) -> Int {
  range_list(0, end).sum(
    node => share_of_margin(
      reports.get(node) else Ranking {},
      positions.get(node) else 0,
      others.get(node) else 0,
    )
  )
}

// The margin that an application at `positions` would have over one at `others`.
pub fn Tally.margin_between(self, positions: [Int], others: [Int]) -> Int {
  require positions.size == @reports.size, others.size == @reports.size
  claim result == margin_below(@reports, positions, others, @reports.size)

  proof shares_add_up(@reports, positions, others, @reports.size)
  without_say = if @has_closed { @count_without_say(positions, others) } else { 0 }
  2 * count_earlier(positions, others) - (positions.size - without_say)
}

spec fn without_say_below(reports: [Ranking], positions: [Int], others: [Int], end: Int) -> Int {
  range_list(0, end).count(
    node => reports.get(node) is some(report)
      and report.is_closed
      and positions.get(node) == unlisted
      and others.get(node) == unlisted
  )
}

proof fn shares_add_up(reports: [Ranking], positions: [Int], others: [Int], end: Int) {
  require positions.size == reports.size, others.size == reports.size, 0 <= end <= reports.size
  claim margin_below(reports, positions, others, end)
    == 2 * earlier_below(positions, others, end)
      - (end - without_say_below(reports, positions, others, end))
  claim without_say_below(reports, positions, others, end) == 0
    or reports.any(report => report.is_closed)
  decreases end

  if end > 0 { shares_add_up(reports, positions, others, end - 1) }
}

fn Tally.count_without_say(self, positions: [Int], others: [Int]) -> Size {
  require positions.size == @reports.size, others.size == @reports.size
  claim result == without_say_below(@reports, positions, others, @reports.size)

  var count = 0
  for node, report in @reports {
    if report.is_closed and positions[node] == unlisted and others[node] == unlisted { count += 1 }
  }

  count
}

// The application's margin over one that nobody has reported.
pub fn Tally.margin_over_unreported(self, application: Application) -> Int {
  claim result
    == 2 * count_listing(@reports, application) - count_with_say(@reports, application, application)

  @margin_between(@positions(application), @nowhere)
}

// The number of reports that have the application.
pub fn Tally.listing(self, application: Application) -> Size {
  claim result == count_listing(@reports, application)

  @positions(application).count(at => at != unlisted)
}

// Every application that some report has, once each.
pub fn Tally.applications(self) -> List<Application> {
  claim every application: Application {
    result.has(application) == @reports.any(report => report.listed.has(application))
  }

  @listed.keys()
}
