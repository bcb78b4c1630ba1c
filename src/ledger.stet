// What the nodes have agreed so far, and the check of a leader's proposal against it.
import ./batches { Batch, is_settled, is_up_to_date }
import ./counts { Report, Tally }
import ./fairness { can_become }
import ./quorum { is_quorum }
import ./signing { Signed }

// Reports are copied into many messages, so they're shared.
pub type SignedReport = Signed<Frozen<Report>>

// A newer report for each node, or none to keep the one that's agreed.
pub type Updates = List<SignedReport?>

// The leader's choice of reports, and the batches that it says they add to the queue.
pub data Proposal { updates: Updates, batches: List<Batch> }

pub table Objection | reason: Str {
  wrong_size        | "it doesn't have one place for each node's report"
  forged_report     | "a report isn't signed by its node"
  changed_report    | "a report doesn't add to the one that's agreed"
  nothing_new       | "it has no new report"
  too_few_reports   | "too few nodes have a report in it"
  wrong_batches     | "its batches don't follow from its reports"
}

pub type Ledger { pub readonly reports: List<Report>, pub readonly queue: List<Batch> }
  claim is_settled(@reports, @queue) and is_up_to_date(@reports, @queue)
  claim every method { @continues(old self) }

pub fn Ledger.new(nodes: Size) -> Ledger {
  claim result.reports.size == nodes and result.queue.size == 0

  Ledger { reports: List.filled(nodes, Report()), queue: [] }
}

// Nothing that was agreed or published in `earlier` has changed.
pub spec fn Ledger.continues(self, earlier: Ledger) -> Bool {
  earlier.queue.is_prefix_of(@queue) and can_become(earlier.reports, @reports)
}

// Whether `report` is `earlier` with more at its end.
pub fn adds_to(report: Report, earlier: Report) -> Bool {
  claim result == (earlier.is_prefix_of(report) and report.size > earlier.size)

  report.size > earlier.size and report.starts_with(earlier)
}

// What an honest leader proposes for these reports.
pub fn Ledger.propose(self, take updates: Updates) -> Proposal {
  next = @after(updates)
  Proposal { updates, batches: next.queue[@queue.size..] }
}

// Works out the batches again, so the leader is trusted with nothing.
pub fn Ledger.objection(self, proposal: Proposal) -> Objection? {
  _ = @checked(proposal) catch objection { return objection }
  none
}

pub fn Ledger.publish(edit self, proposal: Proposal) {
  claim if fails { self == old self }
  claim if succeeds { @queue == old @queue + proposal.batches }
  claim if succeeds { is_updated(old @reports, proposal.updates, @reports) }

  self = @checked(proposal)
}

// Each node's report is the agreed one, or else one that the node itself has signed.
spec fn is_updated(agreed: [Report], updates: [SignedReport?], reports: [Report]) -> Bool {
  updates.size == agreed.size and reports.size == agreed.size and every node, update in updates {
    match update {
      some(signed) => signed.signer == node and reports[node] == signed.content.value
      none => reports[node] == agreed[node]
    }
  }
}

fn Ledger.checked(self, proposal: Proposal) -> Ledger {
  claim if succeeds {
    result.continues(self) and result.queue == @queue + proposal.batches
  }

  claim if succeeds { is_updated(@reports, proposal.updates, result.reports) }

  next = @after(proposal.updates)
  if next.queue[@queue.size..] != proposal.batches { fail Objection.wrong_batches }
  next
}

fn Ledger.after(self, updates: Updates) -> Ledger {
  claim if succeeds {
    result.continues(self) and is_updated(@reports, updates, result.reports)
  }

  if @objection_to_reports(updates) is some(objection) { fail objection }
  reports = List.filled_by(@reports.size, node => if updates[node] is some(signed) {
    signed.content.value
  } else {
    @reports[node]
  })

  proof fairness.stays_settled(@reports, reports, @queue)
  queue = batches.extended(Tally(reports), copy @queue)
  Ledger { reports, queue }
}

// A leader may leave out a few reports, since nobody can tell that it has received them.
pub fn Ledger.objection_to_reports(self, updates: Updates) -> Objection? {
  claim if result is none {
    updates.size == @reports.size and every node, update in updates {
      if update is some(signed) {
        signed.signer == node and @reports[node].is_prefix_of(signed.content.value)
      }
    }
  }

  if updates.size != @reports.size { return :wrong_size }
  var reporting = 0
  for node, update in updates {
    if update is some(signed) {
      if signed.signer != node { return :forged_report }
      if not adds_to(signed.content.value, @reports[node]) { return :changed_report }
    }

    if update is not none or not @reports[node].is_empty() { reporting += 1 }
  }

  if updates.all(update => update is none) { return :nothing_new }
  if not is_quorum(reporting, @reports.size) { return :too_few_reports }
  none
}
