// Turns reports into a queue of batches.
//
// The graph has an edge from one application to another if at least half of the nodes with a say
// on that pair saw it first, though a newcomer needs more than half against a returning gallery.
// Its strongly connected components are the batches, so a cycle becomes a tie. Returning galleries
// can't simply be moved to the front of that tie, since that would overrule a majority.
//
// A node whose report is open has a say, whether or not it has reported. Counts only grow as
// reports come in, and the number with a say only falls as reports close, so nothing that's
// concluded here is ever taken back.
part holdups, proofs/batches, proofs/holdups

import ./counts {
  Ranking, Application, Tally, count_before, count_listing, count_with_say,
  counts_share_the_reports, puts_before,
}
import ./fairness { can_become }
import ./spans { Span }

// Applications that share a place in the queue. Their order in the list means nothing.
pub type Batch = List<Application>

// An even split goes to a returning gallery over a newcomer.
pub spec fn is_preferred(
  returning: [Application],
  first: Application,
  second: Application,
) -> Bool {
  returning.has(first) and not returning.has(second)
}

// `first` wins, whatever the missing reports say.
pub spec fn beats(
  reports: [Ranking],
  returning: [Application],
  first: Application,
  second: Application,
) -> Bool {
  if is_preferred(returning, first, second) {
    2 * count_before(reports, first, second) >= count_with_say(reports, first, second)
  } else {
    2 * count_before(reports, first, second) > count_with_say(reports, first, second)
  }
}

// `first` wins or draws, whatever the missing reports say.
pub spec fn has_edge(
  reports: [Ranking],
  returning: [Application],
  first: Application,
  second: Application,
) -> Bool {
  if is_preferred(returning, second, first) {
    2 * count_before(reports, first, second) > count_with_say(reports, first, second)
  } else {
    2 * count_before(reports, first, second) >= count_with_say(reports, first, second)
  }
}

pub spec fn is_known_to_most(reports: [Ranking], application: Application) -> Bool {
  2 * count_listing(reports, application) > count_with_say(reports, application, application)
}

pub spec fn is_placed(queue: [Batch], application: Application) -> Bool {
  any batch in queue { batch.has(application) }
}

// The batch beats all that isn't placed yet, even applications that nobody has reported.
pub spec fn beats_the_rest(
  reports: [Ranking],
  returning: [Application],
  earlier: [Batch],
  batch: [Application],
) -> Bool {
  every member in batch {
    every other: Application {
      is_placed(earlier, other) or batch.has(other) or beats(reports, returning, member, other)
    }
  }
}

// Putting `front` ahead of the rest of the batch would overrule a win or a draw.
pub spec fn overrules(
  reports: [Ranking],
  returning: [Application],
  batch: [Application],
  front: [Application],
) -> Bool {
  any behind in batch {
    any ahead in batch {
      front.has(ahead) and not front.has(behind) and has_edge(reports, returning, behind, ahead)
    }
  }
}

pub spec fn splits(batch: [Application], front: [Application]) -> Bool {
  (any member in batch { front.has(member) }) and (any member in batch { not front.has(member) })
}

// There's no fair way to split the batch in two.
pub spec fn is_honest_tie(
  reports: [Ranking],
  returning: [Application],
  batch: [Application],
) -> Bool {
  every front: List<Application> {
    if splits(batch, front) { overrules(reports, returning, batch, front) }
  }
}

pub spec fn has_no_repeats(applications: [Application]) -> Bool {
  every i in 0..applications.size {
    every j in 0..i { applications[j] != applications[i] }
  }
}

pub spec fn comes_next(
  reports: [Ranking],
  returning: [Application],
  earlier: [Batch],
  batch: [Application],
) -> Bool {
  batch.size > 0
    and (every member in batch {
      is_known_to_most(reports, member) and not is_placed(earlier, member)
    })
    and beats_the_rest(reports, returning, earlier, batch)
    and is_honest_tie(reports, returning, batch)
}

pub spec fn is_settled(reports: [Ranking], returning: [Application], queue: [Batch]) -> Bool {
  every at in 0..queue.size {
    comes_next(reports, returning, queue[..at], queue[at]) and has_no_repeats(queue[at])
  }
}

// No batch is being held back.
pub spec fn is_up_to_date(reports: [Ranking], returning: [Application], queue: [Batch]) -> Bool {
  every batch: List<Application> { not comes_next(reports, returning, queue, batch) }
}

// `waiting` is all that's been reported and isn't in the queue.
pub spec fn is_waiting_list(reports: [Ranking], queue: [Batch], waiting: [Application]) -> Bool {
  every application: Application {
    waiting.has(application)
      == (reports.any(report => report.listed.has(application))
        and not is_placed(queue, application))
  }
}

pub fn waiting_list(tally: Tally, queue: [Batch]) -> List<Application> {
  claim is_waiting_list(tally.reports, queue, result)

  placed = placed_in(queue)
  tally.applications().filter(application => not placed.has(application))
}

pub fn placed_in(queue: [Batch]) -> Set<Application> {
  claim every application: Application { result.has(application) == is_placed(queue, application) }

  var placed = Set<Application>()
  for batch in queue { placed.extend(batch) }

  placed
}

// Adds to the queue all the batches that the missing reports can't change.
pub fn extended(tally: Tally, take queue: List<Batch>) -> List<Batch> {
  claim (old queue).is_prefix_of(result)
  claim if is_settled(tally.reports, tally.returning, old queue) {
    is_settled(tally.reports, tally.returning, result)
  }

  claim is_up_to_date(tally.reports, tally.returning, result)

  var waiting = waiting_list(tally, queue)
  loop {
    decreases waiting.size

    proof ready_comes_next(tally.reports, tally.returning, queue, waiting)
    batch = next_batch(tally, waiting) else return queue
    waiting = without(waiting, batch)
    queue.push(batch)
  }
}

// This is `beats_the_rest`, in a form that code can test.
spec fn leads(
  reports: [Ranking],
  returning: [Application],
  waiting: [Application],
  batch: [Application],
) -> Bool {
  every member in batch {
    is_known_to_most(reports, member)
      and every other in waiting { batch.has(other) or beats(reports, returning, member, other) }
  }
}

spec fn is_ready(
  reports: [Ranking],
  returning: [Application],
  waiting: [Application],
  batch: [Application],
) -> Bool {
  batch.size > 0
    and (every member in batch { waiting.has(member) })
    and leads(reports, returning, waiting, batch)
    and is_honest_tie(reports, returning, batch)
}

// Returns none if the missing reports could still change what comes next.
fn next_batch(tally: Tally, waiting: [Application]) -> Batch? {
  claim if result is some(batch) {
    is_ready(tally.reports, tally.returning, waiting, batch) and has_no_repeats(batch)
  } else {
    every batch: List<Application> { not is_ready(tally.reports, tally.returning, waiting, batch) }
  }

  start = try front_runner(tally, waiting)

  // Every member has a path to `start`. They're tied only if there are paths back too.
  batch = reach(tally, start, waiting, :backward)
  onward = reach(tally, start, batch, :forward)
  if not (without(batch, onward).is_empty() and is_leading(tally, waiting, batch)) {
    prove every ready: List<Application> {
      not is_ready(tally.reports, tally.returning, waiting, ready)
    } by {
      if is_ready(tally.reports, tally.returning, waiting, ready) {
        ready_is_found(tally.reports, tally.returning, waiting, ready, batch, onward)
      }
    }

    return none
  }

  proof cycles_are_ties(tally.reports, tally.returning, batch, onward)
  batch
}

// If there's a next batch, this is one of its members, since they beat everyone else.
fn front_runner(tally: Tally, waiting: [Application]) -> Application? {
  claim if result is some(best) { waiting.has(best) } else { waiting.is_empty() }
  claim every batch: List<Application> {
    if is_ready(tally.reports, tally.returning, waiting, batch) {
      result is some(best) and batch.has(best)
    }
  }

  proof winners_have_no_edge_back(tally.reports, tally.returning)
  var best = try waiting.first()
  for at, other in waiting {
    invariant waiting.has(best)
    invariant every batch: List<Application> {
      if leads(tally.reports, tally.returning, waiting, batch)
          and any seen in waiting[..at] { batch.has(seen) } {
        batch.has(best)
      }
    }

    if tally.advantage(other, best) > 0 { best = other }
  }

  best
}

fn is_leading(tally: Tally, waiting: [Application], batch: [Application]) -> Bool {
  claim result == leads(tally.reports, tally.returning, waiting, batch)

  span = Span(tally, batch)
  batch.all(member => tally.margin_over_unreported(member) > 0)
    and without(waiting, batch).all(other => all_beat(tally, batch, span, other))
}

// `span` is the group's, and usually settles this without comparing each member.
fn all_beat(tally: Tally, group: [Application], span: Span, other: Application) -> Bool {
  claim if every member in group { span.covers(tally, member) } {
    result == every member in group { beats(tally.reports, tally.returning, member, other) }
  }

  span.least_against(tally, other) > 0 or group.all(member => tally.advantage(member, other) > 0)
}

// Where a search may step from an application.
type Direction =
  | forward   // to one that it has an edge to
  | backward  // to one that has an edge to it
  | unbeaten  // to one that it doesn't beat yet, even if there's no edge between them

spec fn is_step(
  reports: [Ranking],
  returning: [Application],
  direction: Direction,
  from: Application,
  to: Application,
) -> Bool {
  match direction {
    :forward => has_edge(reports, returning, from, to)
    :backward => has_edge(reports, returning, to, from)
    :unbeaten => not beats(reports, returning, from, to)
  }
}

// Each application but the first is one step from an earlier one.
spec fn is_search_order(
  reports: [Ranking],
  returning: [Application],
  direction: Direction,
  found: [Application],
) -> Bool {
  every i in 1..found.size {
    any j in 0..i { is_step(reports, returning, direction, found[j], found[i]) }
  }
}

// No step leads from one of `done` to a part of `among` that hasn't been found.
spec fn is_explored(
  reports: [Ranking],
  returning: [Application],
  direction: Direction,
  among: [Application],
  done: [Application],
  found: [Application],
) -> Bool {
  every from in done {
    every to in among {
      found.has(to) or not is_step(reports, returning, direction, from, to)
    }
  }
}

// Returns `start`, and all of `among` that steps in this direction lead to from there.
fn reach(
  tally: Tally,
  start: Application,
  among: [Application],
  direction: Direction,
) -> List<Application> {
  claim result.size > 0 and result[0] == start and has_no_repeats(result)
  claim every application in result { application == start or among.has(application) }
  claim is_search_order(tally.reports, tally.returning, direction, result)
  claim is_explored(tally.reports, tally.returning, direction, among, result, result)

  var found: List<Application> = [start], rest = without(among, [start]), done = 0
  while done < found.size {
    invariant found.size > 0 and found[0] == start and has_no_repeats(found)
    invariant every application: Application {
      rest.has(application) == (among.has(application) and not found.has(application))
    }

    invariant every application in found { application == start or among.has(application) }
    invariant is_search_order(tally.reports, tally.returning, direction, found)

    invariant done <= found.size
      and is_explored(tally.reports, tally.returning, direction, among, found[..done], found)

    decreases (rest.size, found.size - done)

    next = one_step(tally, direction, found[done..], rest)
    done = found.size
    found.append(next.keys())
    spec unfound = rest
    rest.retain(application => not next.has(application))
    prove if done < found.size { rest.size < unfound.size } by {
      prove next.has(found[done]) and unfound.has(found[done])
    }
  }

  found
}

// Returns all of `among` that are one step in this direction from some member of `group`. A tie
// that waits is searched again and again, so comparing each pair would be too slow. This drops what
// the group's span rules out, and tries the rest on each half of the group.
fn one_step(
  tally: Tally,
  direction: Direction,
  group: [Application],
  among: [Application],
) -> Set<Application> {
  claim every to: Application {
    result.has(to)
      == (among.has(to)
        and any from in group { is_step(tally.reports, tally.returning, direction, from, to) })
  }

  decreases group.size

  if group.size <= 1 or among.size <= 1 {
    return Set.of(among.filter(to => group.any(from => can_step(tally, direction, from, to))))
  }

  span = Span(tally, group)
  near = among.filter(to => might_step(tally, direction, span, to))
  half = group.size / 2
  var found = one_step(tally, direction, group[..half], near)
  found.add_all(one_step(tally, direction, group[half..], near.filter(to => not found.has(to))))
  found
}

fn might_step(tally: Tally, direction: Direction, from: Span, to: Application) -> Bool {
  most = match direction {
    :forward => from.most_against(tally, to)
    :backward => from.most_for(tally, to)
    :unbeaten => -from.least_against(tally, to)
  }

  most >= 0
}

fn can_step(tally: Tally, direction: Direction, from: Application, to: Application) -> Bool {
  claim result == is_step(tally.reports, tally.returning, direction, from, to)

  advantage = match direction {
    :forward => tally.advantage(from, to)
    :backward => tally.advantage(to, from)
    :unbeaten => -tally.advantage(from, to)
  }

  advantage >= 0
}

fn without(applications: [Application], removed: [Application]) -> List<Application> {
  claim every application: Application {
    result.has(application) == (applications.has(application) and not removed.has(application))
  }

  is_removed = Set.of(removed)
  applications.filter(application => not is_removed.has(application))
}
