// The stretch of each report that a group of applications covers. It puts limits on another
// application's counts against all of the group at once, with no need to compare each pair.
import ./counts { Application, Report, Tally, count_before, count_earlier, position_in }

// The group's first and last position in each node's report.
pub type Span { first: List<Int>, last: List<Int> }

pub spec fn Span.covers(self, reports: [Report], member: Application) -> Bool {
  @first.size == reports.size
    and @last.size == reports.size
    and every node, report in reports { @first[node] <= position_in(report, member) <= @last[node] }
}

pub fn Span.new(tally: Tally, group: [Application]) -> Span {
  claim every member in group { result.covers(tally.reports, member) }

  nodes = tally.reports.size
  var first = List.filled(nodes, Int.max_value()), last = List.filled(nodes, 0)
  for member in group {
    for node, at in tally.positions(member) {
      first[node] = min(first[node], at)
      last[node] = max(last[node], at)
    }
  }

  Span { first, last }
}

// At most this many reports put `other` before any one member.
pub fn Span.most_for(self, tally: Tally, other: Application) -> Size {
  claim every member: Application {
    if @covers(tally.reports, member) { count_before(tally.reports, other, member) <= result }
  }

  count_earlier(tally.positions(other), @last)
}

// At most this many reports put any one member before `other`.
pub fn Span.most_against(self, tally: Tally, other: Application) -> Size {
  claim every member: Application {
    if @covers(tally.reports, member) { count_before(tally.reports, member, other) <= result }
  }

  count_earlier(@first, tally.positions(other))
}

// At least this many reports put each member before `other`.
pub fn Span.fewest_against(self, tally: Tally, other: Application) -> Size {
  claim every member: Application {
    if @covers(tally.reports, member) { count_before(tally.reports, member, other) >= result }
  }

  count_earlier(@last, tally.positions(other))
}
