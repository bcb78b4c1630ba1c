// What a queue is waiting for. A large tie can wait through thousands of rounds, and it needn't be
// searched again until a report adds one of the applications that hold it up.
part of batches

// No first batch can become ready until a report adds one of these, or is closed. It's none if
// adding any application might do.
pub fn holdups(tally: Tally) -> Set<Application>? {
  waiting = tally.applications()
  start = try front_runner(tally, waiting)
  if tally.margin_over_unreported(start) <= 0 { return none }

  // `start` can never be placed ahead of any of this group.
  group = reach(tally, start, waiting, :backward)
  rivals = unbeaten_by(tally, group, waiting)

  // While a member doesn't beat a rival that too few have reported, the group can't be placed, and
  // a batch would have to get ahead of `start`. The latest such pair is likely to last longest.
  if rivals.last_where(rival => tally.margin_over_unreported(rival) <= 0) is some(rival)
      and group.last_where(member => tally.advantage(member, rival) <= 0) is some(member) {
    return Set.of(unbeaten_by(tally, [start], waiting) + [start, member, rival])
  }

  Set.of(group + rivals)
}

// Those of `among` that are outside the group, and that some member doesn't beat yet.
fn unbeaten_by(tally: Tally, group: [Application], among: [Application]) -> List<Application> {
  span = Span(tally, group)
  without(among, group).filter(other => not all_beat(tally, group, span, other))
}
