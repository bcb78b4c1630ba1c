// What a queue is waiting for. A large tie can wait through thousands of rounds, and it needn't be
// searched again while something is known to hold it up.
part of batches

// No first batch can become ready until a report adds one of these applications, or is closed.
pub type Holdup = Set<Application>

// No report has been closed, or has added any of the holdup.
pub spec fn outlasts(holdup: Holdup, reports: [AgreedReport], later: [AgreedReport]) -> Bool {
  can_become(reports, later) and every node, report in reports {
    later[node].is_closed == report.is_closed and every application: Application {
      if holdup.has(application) and later[node].listed.has(application) {
        report.listed.has(application)
      }
    }
  }
}

pub spec fn holds_up(holdup: Holdup, reports: [AgreedReport], returning: [Application]) -> Bool {
  every later: List<AgreedReport> {
    if is_up_to_date(reports, returning, []) and outlasts(holdup, reports, later) {
      is_up_to_date(later, returning, [])
    }
  }
}

// This only affects speed. With more, it's likelier that one lasts, but each takes time to find.
const max_rivals = 16

// Each of these is enough by itself. There may be none.
pub fn holdups(tally: Tally) -> List<Holdup> {
  claim every holdup in result { holds_up(holdup, tally.reports, tally.returning) }

  waiting = tally.applications()
  start = front_runner(tally, waiting) else return []
  if is_scarce(tally, start) { return [] }

  // `start` can never get ahead of its group, and only a rival could join that.
  group = reach(tally, start, waiting, :backward)
  rivals = rivals_of(tally, waiting, group)
  var found: List<Holdup> = [Set.of(group + rivals)]
  proof rivals_hold_up(found[0], tally.reports, tally.returning, waiting, group)

  // The group can't be placed without a rival, so each of those may be a holdup too, unless a
  // challenger gets ahead of `start`. The latest rivals are likely to be in the way for longest.
  onward = reach(tally, start, waiting, :forward)
  challengers = without(waiting, onward)
  scarce = rivals.filter(rival => is_scarce(tally, rival))
  latest = if scarce.is_empty() { rivals.last_items(1) } else { scarce.last_items(max_rivals) }
  for rival in latest {
    invariant every holdup in found { holds_up(holdup, tally.reports, tally.returning) }

    var holdup = dead_end(tally, waiting, group, rival)
    spec blocking = holdup
    holdup.extend(challengers)
    proof dead_end_holds_up(
      holdup, tally.reports, tally.returning, waiting, group, onward, blocking,
    )
    found.push(holdup)
  }

  found
}

// Those outside the group that some member doesn't beat yet.
fn rivals_of(tally: Tally, waiting: [Application], group: [Application]) -> List<Application> {
  claim every rival in result { waiting.has(rival) and not group.has(rival) }
  claim every member in group {
    every other in waiting {
      group.has(other) or result.has(other) or beats(tally.reports, tally.returning, member, other)
    }
  }

  span = Span(tally, group)
  without(waiting, group).filter(other => not all_beat(tally, group, span, other))
}

// Too few have reported the application for it to be placed.
fn is_scarce(tally: Tally, application: Application) -> Bool {
  claim result == not is_known_to_most(tally.reports, application)

  tally.margin_over_unreported(application) <= 0
}

// While the holdup lasts, no batch that has the whole group comes next.
spec fn blocks(
  holdup: Holdup,
  reports: [AgreedReport],
  returning: [Application],
  group: [Application],
) -> Bool {
  every later: List<AgreedReport>, batch: List<Application> {
    if outlasts(holdup, reports, later) and comes_next(later, returning, [], batch) {
      any member in group { not batch.has(member) }
    }
  }
}

// A batch has to take in all that its members don't beat. This follows such steps from the group,
// through `rival`, to an application that's scarce, or else that has no edges leading back.
fn dead_end(
  tally: Tally,
  waiting: [Application],
  group: [Application],
  rival: Application,
) -> Holdup {
  proved require is_group(tally.reports, tally.returning, waiting, group)
  proved require waiting.has(rival) and not group.has(rival)
  claim blocks(result, tally.reports, tally.returning, group)

  member = group.last_where(other => can_step(tally, :unbeaten, other, rival))
    else panic("some member doesn't beat a rival")
  if is_scarce(tally, rival) {
    pair = Set.of([member, rival])
    proof scarce_end_blocks(pair, tally.reports, tally.returning, group, [member, rival])
    return pair
  }

  outside = without(waiting, group)
  found = reach(tally, rival, outside, :unbeaten)
  end = found.find_where(other => is_scarce(tally, other)) else (found.size - 1)
  var path = path_to(tally, found, end)
  path.insert(0, member)
  var holdup = Set.of(path)
  if is_scarce(tally, found[end]) {
    proof scarce_end_blocks(holdup, tally.reports, tally.returning, group, path)
    return holdup
  }

  // An application that's yet to be reported could lead back, but only through a scarce one.
  beyond = reach(tally, found[end], outside, :forward)
  proof no_edge_joins_the_group(tally.reports, tally.returning, waiting, group, outside, beyond)
  holdup.extend(beyond)
  holdup.extend(waiting.filter(other => is_scarce(tally, other)))
  proof one_way_end_blocks(holdup, tally.reports, tally.returning, waiting, group, path, beyond)
  holdup
}

spec fn is_path(reports: [AgreedReport], returning: [Application], path: [Application]) -> Bool {
  path.size > 0 and every i in 1..path.size { not beats(reports, returning, path[i - 1], path[i]) }
}

// The steps by which a search got to `found[end]`.
fn path_to(tally: Tally, found: [Application], end: Size) -> List<Application> {
  require end < found.size
  claim is_path(tally.reports, tally.returning, result)
  claim result[0] == found[0] and result[result.size - 1] == found[end]

  var path: List<Application> = [found[end]], at = end
  while at > 0 {
    invariant at <= end and path[0] == found[at] and path[path.size - 1] == found[end]

    at = found[..at].find_where(earlier => can_step(tally, :unbeaten, earlier, found[at]))
      else panic("a search finds each application from an earlier one")
    path.insert(0, found[at])
  }

  path
}
