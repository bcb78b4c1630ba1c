// When one node asks to close a report. An application is overdue there if it's still unplaced some
// time after the node first saw it in the agreed reports of more than two thirds of all the nodes.
import ./backlog
import ./batches { is_placed }
import ./changes { SignedReport, are_newer }
import ./closing { Asks }
import ./counts { AgreedReport, Application, Tally, count_listing }
import ./ledger { Ledger }
import ./quorum { is_quorum }

pub type Watch {
  pub readonly close_after: Duration,
  // When each application is overdue, unless it's placed first.
  pub readonly deadlines: Map<Application, Duration> = Map(),
  // When the node next has to work out its asks.
  pub readonly review_due: Duration? = none,
}

pub fn Watch.new(close_after: Duration) -> Watch {
  require close_after > 0s
  claim result.close_after == close_after and result.deadlines.size == 0

  Watch { close_after }
}

// The application is unplaced, though more than two thirds of all the agreed reports have it.
pub spec fn can_be_overdue(agreed: Ledger, application: Application) -> Bool {
  not is_placed(agreed.queue, application)
    and 3 * count_listing(agreed.reports, application) > 2 * agreed.reports.size
}

// Takes in the ledger after a round. Once no more reports can be closed, there's nothing to watch.
pub fn Watch.note_round(edit self, agreed: Ledger, now: Duration) {
  claim @close_after == old @close_after

  // An application's time starts when a quorum first has it, and later rounds don't put it off.
  claim every application: Application {
    @deadlines.get(application)
      == if closing.has_room(agreed.reports, 1) and can_be_overdue(agreed, application) {
        some((old @deadlines).get(application) else now + @close_after)
      } else {
        none
      }
  }

  var deadlines = Map<Application, Duration>()
  if closing.room(agreed.reports) > 0 {
    for application in to_watch(agreed) {
      deadlines[application] = @deadlines.get(application) else now + @close_after
    }
  }

  @deadlines = deadlines
  @review_due = @deadlines.values().min()
}

fn to_watch(agreed: Ledger) -> List<Application> {
  claim every application: Application {
    result.has(application) == can_be_overdue(agreed, application)
  } by {
    if not is_placed(agreed.queue, application) {
      backlog.unplaced_keep_their_counts(
        agreed.backlog.parts, agreed.reports, agreed.queue, application, application,
      )
    }
  }

  tally = Tally(agreed.backlog.parts, [])
  tally.applications()
    .filter(application => is_quorum(tally.listing(application), agreed.reports.size))
}

// Returns all that's overdue, and sets the next review for when something else will be.
pub fn Watch.review(edit self, now: Duration) -> List<Application> {
  claim identical(self, Watch { ..old self, review_due: @review_due })
  claim every application: Application {
    result.has(application) == (@deadlines.get(application) is some(deadline) and deadline <= now)
  }

  @review_due = @deadlines.values().filter(deadline => deadline > now).min()
  @deadlines.filter_map((application, deadline) => if deadline <= now {
    some(application)
  } else {
    none
  })
}

// The report is open and lacks the application, and so does any newer version that the node holds.
pub spec fn is_lacking(
  report: AgreedReport,
  newer: SignedReport?,
  application: Application,
) -> Bool {
  not report.is_closed
    and not report.listed.has(application)
    and not (newer is some(signed) and signed.content.value.has(application))
}

// What a node asks, if `updates` has the newer reports that it holds.
pub fn asks_for(overdue: [Application], agreed: [AgreedReport], updates: [SignedReport?]) -> Asks {
  require updates.size == agreed.size
  claim result.size == agreed.size
  claim every node, asked in result {
    every application: Application {
      asked.has(application)
        == (overdue.has(application) and is_lacking(agreed[node], updates[node], application))
    }
  }

  List.filled_by(agreed.size, node => lacking(overdue, agreed[node], updates[node]))
}

fn lacking(
  overdue: [Application],
  report: AgreedReport,
  newer: SignedReport?,
) -> List<Application> {
  if report.is_closed { return [] }
  var listed = Set.of(report.listed)
  if newer is some(signed) { listed.extend(signed.content.value) }
  overdue.filter(application => not listed.has(application))
}

// The newer reports that add something overdue. A node passes these on in place of asking, since
// their node may have gone silent before it told the leader.
pub fn to_pass_on(
  overdue: [Application],
  agreed: [AgreedReport],
  updates: [SignedReport?],
) -> List<SignedReport> {
  proved require are_newer(updates, agreed)
  claim every signed in result { updates.has(some(signed)) }

  is_overdue = Set.of(overdue)
  updates.filter_map(update => update).filter(signed => {
    added = signed.content.value[agreed[signed.signer].listed.size..]
    added.any(application => is_overdue.has(application))
  })
}
