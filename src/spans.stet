// The stretch of each report that a group of applications covers. It puts limits on another
// application's advantage over all of the group at once, with no need to compare each pair.
import ./counts {
  Ranking, Application, Preference, Tally, advantage, margin, position_in, preference,
}

// The group's first and last position in each node's report, and the range of its preferences.
pub type Span {
  first: List<Int>,
  last: List<Int>,
  least_preference: Preference,
  most_preference: Preference,
}

pub spec fn Span.covers(self, tally: Tally, member: Application) -> Bool {
  @least_preference <= preference(tally.returning, member) <= @most_preference
    and @first.size == tally.reports.size
    and @last.size == tally.reports.size
    and every node, report in tally.reports {
      @first[node] <= position_in(report.listed, member) <= @last[node]
    }
}

pub fn Span.new(tally: Tally, group: [Application]) -> Span {
  claim every member in group { result.covers(tally, member) }

  nodes = tally.reports.size
  var first = List.filled(nodes, Int.max_value()), last = List.filled(nodes, 0)
  var least_preference: Preference = 1, most_preference: Preference = 0
  for member in group {
    preferred = tally.preference(member)
    least_preference = min(least_preference, preferred)
    most_preference = max(most_preference, preferred)
    for node, at in tally.positions(member) {
      first[node] = min(first[node], at)
      last[node] = max(last[node], at)
    }
  }

  Span { first, last, least_preference, most_preference }
}

// The advantage of `other` over any one member is at most this.
pub fn Span.most_for(self, tally: Tally, other: Application) -> Int {
  claim every member: Application {
    if @covers(tally, member) {
      advantage(tally.reports, tally.returning, other, member) <= result
    }
  }

  limit = tally.margin_between(tally.positions(other), @last)
  prove every member: Application {
    if @covers(tally, member) { margin(tally.reports, other, member) <= limit }
  }

  if limit != 0 { limit } else { tally.preference(other) - @least_preference }
}

// Any one member's advantage over `other` is at most this.
pub fn Span.most_against(self, tally: Tally, other: Application) -> Int {
  claim every member: Application {
    if @covers(tally, member) {
      advantage(tally.reports, tally.returning, member, other) <= result
    }
  }

  limit = tally.margin_between(@first, tally.positions(other))
  prove every member: Application {
    if @covers(tally, member) { margin(tally.reports, member, other) <= limit }
  }

  if limit != 0 { limit } else { @most_preference - tally.preference(other) }
}

// Each member's advantage over `other` is at least this.
pub fn Span.least_against(self, tally: Tally, other: Application) -> Int {
  claim every member: Application {
    if @covers(tally, member) {
      advantage(tally.reports, tally.returning, member, other) >= result
    }
  }

  limit = tally.margin_between(@last, tally.positions(other))
  prove every member: Application {
    if @covers(tally, member) { margin(tally.reports, member, other) >= limit }
  }

  if limit != 0 { limit } else { @least_preference - tally.preference(other) }
}
