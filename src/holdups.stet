// What a queue is waiting for. A large tie can wait through thousands of rounds, and it needn't be
// searched again while something is known to hold it up. Holdups only save time, and never change
// a batch. The reports here leave out what's placed, so the next batch is the first.
//
// Besides the edges of batches.stet, this file uses these terms:
// - An application is *scarce* if too few reports list it for it to be placed.
// - The *front runner* is in the first batch, if one is ready.
// - The *group* is the front runner and all that have a chain of edges to it. A batch that has the
//   front runner has the whole group.
// - A *rival* is outside the group, but some member doesn't beat it yet. The group can't be placed
//   until each rival has been beaten or has joined it.
// - A *challenger* is one that no chain of edges leads to from the front runner. It could yet be
//   placed ahead of the group.
//
// For example, three nodes have reported `A B`, `B D C` and `C A`. A beats B, B beats C and C beats
// A, so those three are the group. C and D are level until the first node lists one, so D is a
// rival. It's also scarce. A and B beat it, so there's no challenger. That gives two holdups:
// - {A, B, C, D}, since the group waits until the counts change for a member or a rival.
// - {C, D}, since C can't be placed without D, and D can't be placed yet. This one lasts even if
//   the second node goes on to report A, and the third B.
part of batches

// No first batch can become ready until a report adds one of these applications, or is closed.
pub type Holdup = Set<Application>

// No report has been closed, or has added any of the holdup.
pub spec fn outlasts(holdup: Holdup, reports: [Ranking], later: [Ranking]) -> Bool {
  can_become(reports, later) and every node, report in reports {
    later[node].is_closed == report.is_closed and every application: Application {
      if holdup.has(application) and later[node].listed.has(application) {
        report.listed.has(application)
      }
    }
  }
}

pub spec fn holds_up(holdup: Holdup, reports: [Ranking], returning: [Application]) -> Bool {
  every later: List<Ranking> {
    if is_up_to_date(reports, returning, []) and outlasts(holdup, reports, later) {
      is_up_to_date(later, returning, [])
    }
  }
}

// `group[0]` is the front runner, which isn't scarce. The rest are all with edges leading to it.
// it.
spec fn is_group(
  reports: [Ranking],
  returning: [Application],
  waiting: [Application],
  group: [Application],
) -> Bool {
  is_waiting_list(reports, [], waiting)
    and group.size > 0
    and waiting.has(group[0])
    and is_known_to_most(reports, group[0])
    and is_search_order(reports, returning, :backward, group)
    and is_explored(reports, returning, :backward, waiting, group, group)
}

spec fn is_rival(
  tally: Tally,
  waiting: [Application],
  group: [Application],
  other: Application,
) -> Bool {
  waiting.has(other)
    and not group.has(other)
    and any member in group { not beats(tally.reports, tally.returning, member, other) }
}

fn is_scarce(tally: Tally, application: Application) -> Bool {
  claim result == not is_known_to_most(tally.reports, application)

  tally.margin_over_unreported(application) <= 0
}

// Each of these is enough by itself. There may be none.
pub fn holdups(tally: Tally) -> List<Holdup> {
  claim every holdup in result { holds_up(holdup, tally.reports, tally.returning) }

  waiting = tally.applications()
  start = front_runner(tally, waiting) else return []
  if is_scarce(tally, start) { return [] }

  group = reach(tally, start, waiting, :backward)
  rivals = rivals_of(tally, waiting, group)
  var found: List<Holdup> = [group_holdup(group, rivals)]
  proof group_holds_up(found[0], tally.reports, tally.returning, waiting, group)
  found.append(rival_holdups(tally, waiting, group, likeliest_to_last(tally, rivals)))
  found
}

fn rivals_of(tally: Tally, waiting: [Application], group: [Application]) -> List<Application> {
  claim every other: Application { result.has(other) == is_rival(tally, waiting, group, other) }

  span = Span(tally, group)
  without(waiting, group).filter(other => not all_beat(tally, group, span, other))
}

// The first kind of holdup. No batch can become ready while the counts stay the same for the whole
// group and all of its rivals.
fn group_holdup(group: [Application], rivals: [Application]) -> Holdup { Set.of(group + rivals) }

// The second kind, with one for each of these rivals. It has just what keeps that rival in the
// group's way, and the challengers. So it can last while the reports go on adding the group.
fn rival_holdups(
  tally: Tally,
  waiting: [Application],
  group: [Application],
  rivals: [Application],
) -> List<Holdup> {
  proved require is_group(tally.reports, tally.returning, waiting, group)
  proved require every rival in rivals { is_rival(tally, waiting, group, rival) }
  claim every holdup in result { holds_up(holdup, tally.reports, tally.returning) }

  onward = reach(tally, group[0], waiting, :forward)
  challengers = without(waiting, onward)
  var found = List<Holdup>()
  for rival in rivals {
    var holdup = dead_end(tally, waiting, group, rival)
    spec blocking = holdup
    holdup.extend(challengers)
    proof dead_end_holds_up(
      holdup, tally.reports, tally.returning, waiting, group, onward, blocking,
    )
    found.push(holdup)
  }

  found
}

// This only affects speed. With more, it's likelier that one lasts, but each takes time to find.
const max_rivals = 16

// The latest rivals, and above all the scarce ones, are likely to be in the way for longest.
fn likeliest_to_last(tally: Tally, rivals: [Application]) -> List<Application> {
  claim every rival in result { rivals.has(rival) }

  scarce = rivals.filter(rival => is_scarce(tally, rival))
  if scarce.is_empty() { rivals.last_items(1) } else { scarce.last_items(max_rivals) }
}

// While the holdup lasts, no batch that has the whole group comes next.
spec fn blocks(
  holdup: Holdup,
  reports: [Ranking],
  returning: [Application],
  group: [Application],
) -> Bool {
  every later: List<Ranking>, batch: List<Application> {
    if outlasts(holdup, reports, later) and comes_next(later, returning, [], batch) {
      any member in group { not batch.has(member) }
    }
  }
}

// A batch that has the group would have to take in a whole path through `rival`. This returns that
// path, and whatever keeps its end out of the batch. Either the end is scarce, or else it can't be
// tied with the group, since no edges lead back there.
fn dead_end(
  tally: Tally,
  waiting: [Application],
  group: [Application],
  rival: Application,
) -> Holdup {
  proved require is_group(tally.reports, tally.returning, waiting, group)
  proved require is_rival(tally, waiting, group, rival)
  claim blocks(result, tally.reports, tally.returning, group)

  path = path_through(tally, waiting, group, rival)
  end = path[path.size - 1]
  var holdup = Set.of(path)
  if is_scarce(tally, end) {
    proof scarce_end_blocks(holdup, tally.reports, tally.returning, group, path)
    return holdup
  }

  // A new edge back would have to start at something that the end leads to.
  outside = without(waiting, group)
  beyond = reach(tally, end, outside, :forward)
  proof no_edge_joins_the_group(tally.reports, tally.returning, waiting, group, outside, beyond)
  holdup.extend(beyond)

  // An application that's yet to be reported could lead back too, but only through a scarce one.
  holdup.extend(waiting.filter(other => is_scarce(tally, other)))
  proof one_way_end_blocks(holdup, tally.reports, tally.returning, waiting, group, path, beyond)
  holdup
}

// No application on a path beats the next. So a batch that has the first has them all.
spec fn is_path(reports: [Ranking], returning: [Application], path: [Application]) -> Bool {
  path.size > 0 and every i in 1..path.size { not beats(reports, returning, path[i - 1], path[i]) }
}

// A path from a member of the group, through `rival`, to the nearest scarce application. If there's
// none, it goes as far as it can.
fn path_through(
  tally: Tally,
  waiting: [Application],
  group: [Application],
  rival: Application,
) -> List<Application> {
  proved require is_rival(tally, waiting, group, rival)
  claim is_path(tally.reports, tally.returning, result) and group.has(result[0])
  claim waiting.has(result[result.size - 1]) and not group.has(result[result.size - 1])

  member = group.last_where(other => can_step(tally, :unbeaten, other, rival))
    else panic("some member doesn't beat a rival")

  // The search below would give this same path, but only after going through all that's waiting,
  // and it would do that for each of up to `max_rivals`.
  if is_scarce(tally, rival) { return [member, rival] }

  found = reach(tally, rival, without(waiting, group), :unbeaten)
  end = found.find_where(other => is_scarce(tally, other)) else (found.size - 1)
  var path = path_to(tally, found, end)
  path.insert(0, member)
  path
}

// The steps by which a search got to `found[end]`.
fn path_to(tally: Tally, found: [Application], end: Size) -> List<Application> {
  require end < found.size
  proved require is_search_order(tally.reports, tally.returning, :unbeaten, found)
  claim is_path(tally.reports, tally.returning, result)
  claim result[0] == found[0] and result[result.size - 1] == found[end]

  var path: List<Application> = [found[end]], at = end
  while at > 0 {
    invariant at <= end and path[0] == found[at] and path[path.size - 1] == found[end]

    at = found[..at].find_where(earlier => can_step(tally, :unbeaten, earlier, found[at]))
      else panic("a search finds each application from an earlier one")
    path.insert(0, found[at])
  }

  path
}
