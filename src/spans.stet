// The stretch of each report that a group of applications covers. It puts limits on another
// application's margins against all of the group at once, with no need to compare each pair.
import ./counts { AgreedReport, Application, Tally, margin, position_in }

// The group's first and last position in each node's report.
pub type Span { first: List<Int>, last: List<Int> }

pub spec fn Span.covers(self, reports: [AgreedReport], member: Application) -> Bool {
  @first.size == reports.size and @last.size == reports.size and every node, report in reports {
    @first[node] <= position_in(report.listed, member) <= @last[node]
  }
}

pub fn Span.new(tally: Tally, group: [Application]) -> Span {
  claim every member in group { result.covers(tally.reports, member) }

  nodes = tally.reports.size
  var first = List.filled(nodes, Int.max_value()), last = List.filled(nodes, 0)
  for member in group {
    for node, at in tally.positions(member) {
      first[node] = min(first[node], at)
      last[node] = max(last[node], at)
    }
  }

  Span { first, last }
}

// The margin of `other` over any one member is at most this.
pub fn Span.most_for(self, tally: Tally, other: Application) -> Int {
  claim every member: Application {
    if @covers(tally.reports, member) { margin(tally.reports, other, member) <= result }
  }

  tally.margin_between(tally.positions(other), @last)
}

// Any one member's margin over `other` is at most this.
pub fn Span.most_against(self, tally: Tally, other: Application) -> Int {
  claim every member: Application {
    if @covers(tally.reports, member) { margin(tally.reports, member, other) <= result }
  }

  tally.margin_between(@first, tally.positions(other))
}

// Each member's margin over `other` is at least this.
pub fn Span.least_against(self, tally: Tally, other: Application) -> Int {
  claim every member: Application {
    if @covers(tally.reports, member) { margin(tally.reports, member, other) >= result }
  }

  tally.margin_between(@last, tally.positions(other))
}
