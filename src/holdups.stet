// What a queue is waiting for. A large tie can wait through thousands of rounds, and it needn't be
// searched again while something is known to hold it up.
part of batches

// No first batch can become ready until a report adds one of these applications, or is closed.
pub type Holdup = Set<Application>

// This only affects speed. With more, it's likelier that one lasts, but each takes time to find.
const max_rivals = 16

pub fn holdups(tally: Tally) -> List<Holdup> {
  waiting = tally.applications()
  start = front_runner(tally, waiting) else return []
  if is_scarce(tally, start) { return [] }

  // Only a challenger could get ahead of `start`, which can never get ahead of the group.
  challengers = without(waiting, reach(tally, start, waiting, :forward))
  group = reach(tally, start, waiting, :backward)
  outside = without(waiting, group)
  span = Span(tally, group)
  rivals = outside.filter(other => not all_beat(tally, group, span, other))

  // Only a rival could join the group, so the counts of the rest don't matter.
  var found: List<Holdup> = [Set.of(group + rivals)]

  // The latest rivals are likely to be in the way for longest.
  scarce = rivals.filter(rival => is_scarce(tally, rival))
  latest = if scarce.is_empty() { rivals.last_items(1) } else { scarce.last_items(max_rivals) }
  for rival in latest {
    member = group.last_where(other => can_step(tally, :unbeaten, other, rival))
      else panic("some member doesn't beat a rival")
    var holdup = Set.of(dead_end(tally, rival, outside) + [member])
    holdup.extend(challengers)
    found.push(holdup)
  }

  found
}

// Too few have reported the application for it to be placed.
fn is_scarce(tally: Tally, application: Application) -> Bool {
  tally.margin_over_unreported(application) <= 0
}

// A batch has to take in all that its members don't beat. This follows such steps from `rival` to
// an application that's scarce, or else whose edges lead to few others, and returns all of those.
fn dead_end(tally: Tally, rival: Application, outside: [Application]) -> List<Application> {
  if is_scarce(tally, rival) { return [rival] }
  found = reach(tally, rival, outside, :unbeaten)
  if found.find_where(other => is_scarce(tally, other)) is some(at) {
    return path_to(tally, found, at)
  }

  last = found.size - 1
  path_to(tally, found, last) + reach(tally, found[last], outside, :forward)
}

// The steps by which a search got to `found[end]`, last first.
fn path_to(tally: Tally, found: [Application], end: Size) -> List<Application> {
  var path: List<Application> = [found[end]], at = end
  while at > 0 {
    at = found[..at].find_where(earlier => can_step(tally, :unbeaten, earlier, found[at]))
      else panic("a search finds each application from an earlier one")
    path.push(found[at])
  }

  path
}
