// What the nodes have agreed so far, and the check of a leader's proposal against it.
part proofs/ledger

import ./backlog { Backlog }
import ./batches { Batch, is_settled, is_up_to_date }
import ./changes { Change, SignedReport, Updates, adds_to, are_newer, changed }
import ./closing { Closings, SignedAsks, are_allowed, count_closed }
import ./counts { AgreedReport, Application }
import ./fairness { can_become }
import ./quorum { is_quorum }

// The leader's choice of reports and closings, and the batches that it says they add to the queue.
pub data Proposal { updates: Updates, closings: Closings = Closings {}, batches: List<Batch> }

pub fn Proposal.change(self) -> Change {
  claim result.updates == @updates and result.to_close == @closings.nodes

  Change { updates: @updates, to_close: @closings.nodes }
}

pub table Objection | reason: Str {
  wrong_size        | "it doesn't have one place for each node's report"
  forged_report     | "a report isn't signed by its node"
  changed_report    | "a report doesn't add to the one that's agreed"
  closed_report     | "it adds to a report that's closed"
  nothing_new       | "it has no new report"
  too_few_reports   | "too few nodes have a report in it"
  too_few_asks      | "it closes a report without enough asks"
  too_many_closed   | "it would close a third of the reports or more"
  wrong_batches     | "its batches don't follow from its reports"
}

pub type Ledger {
  pub readonly reports: List<AgreedReport>,
  // The returning galleries are known from the start, and are no part of any proposal.
  pub readonly returning: List<Application>,
  pub readonly queue: List<Batch>,
  pub readonly backlog: Backlog,
}
  claim @backlog.is_of(@reports, @returning, @queue)
  claim is_settled(@reports, @returning, @queue) and is_up_to_date(@reports, @returning, @queue)
  // Nothing is agreed, and so nothing is published, until more than two thirds have reported.
  claim are_from_enough(@reports) or (are_all_missing(@reports) and @queue.size == 0)
  // Fewer than a third of the reports are ever closed.
  claim count_closed(@reports) == 0 or 3 * count_closed(@reports) < @reports.size
  claim every method { @continues(old self) }

pub spec fn are_from_enough(reports: [AgreedReport]) -> Bool {
  3 * reports.count(report => report.listed.size > 0) > 2 * reports.size
}

pub spec fn are_all_missing(reports: [AgreedReport]) -> Bool {
  every report in reports { report == AgreedReport {} }
}

pub fn Ledger.new(nodes: Size, take returning: List<Application> = []) -> Ledger {
  claim result.reports.size == nodes and are_all_missing(result.reports) and result.queue.size == 0
  claim result.returning == old returning and result.backlog.is_new(nodes)

  Ledger {
    reports: List.filled(nodes, AgreedReport {}),
    returning,
    queue: [],
    backlog: Backlog(nodes),
  }
}

// Nothing that was agreed or published in `earlier` has changed, and nor has who is returning.
pub spec fn Ledger.continues(self, earlier: Ledger) -> Bool {
  earlier.queue.is_prefix_of(@queue)
    and can_become(earlier.reports, @reports)
    and @returning == earlier.returning
}

// The reports that a round's closings are judged on. They have its updates, so an ask doesn't count
// if the same proposal adds its application to the report.
pub spec fn Ledger.before_closing(self, updates: Updates) -> [AgreedReport] {
  changed(@reports, Change { updates })
}

// What an honest leader closes, given the reports and the asks that it holds.
pub fn Ledger.closings_for(self, updates: Updates, asks: [SignedAsks]) -> Closings {
  claim are_allowed(result, @before_closing(updates), @queue)

  // An idle node tries this on every input, so it's cheap unless there may be something to close.
  if asks.is_empty()
      or closing.room(@reports) == 0
      or not closing.are_from_quorum(asks, @reports.size) {
    return Closings {}
  }

  closing.chosen(asks, Change { updates }.applied_to(@reports), @queue)
}

// What an honest leader proposes for these reports and closings.
pub fn Ledger.propose(
  self,
  take updates: Updates,
  take closings: Closings = Closings {},
) -> Proposal {
  claim succeeds == @allows(old updates, old closings)
  claim if succeeds {
    result.updates == old updates and result.closings == old closings
  }

  // An honest leader is never refused by a node that has the same ledger.
  claim if succeeds { @accepts(result) }

  Proposal { batches: @batches_for(updates, closings), updates, closings }
}

// Works out the batches again, so the leader is trusted with nothing.
pub fn Ledger.objection(self, proposal: Proposal) -> Objection? {
  claim if result is none { @is_fair(proposal) }

  // No proposal can hang a node or crash it. The only recursion halves a list at each level.
  claim terminates
  claim never panics except ["deep recursion"]

  expected = @batches_for(proposal.updates, proposal.closings) catch objection { return objection }
  if proposal.batches != expected { return :wrong_batches }
  none
}

pub spec fn Ledger.accepts(self, proposal: Proposal) -> Bool {
  @objection(proposal) returns _ and @objection(proposal) is none
}

// The reports are the nodes' own, the closings are asked for, and the batches are all that they
// settle and no more.
pub spec fn Ledger.is_fair(self, proposal: Proposal) -> Bool {
  reports = changed(@reports, proposal.change())
  @allows(proposal.updates, proposal.closings)
    and is_settled(reports, @returning, @queue + proposal.batches)
    and is_up_to_date(reports, @returning, @queue + proposal.batches)
}

pub fn Ledger.publish(edit self, proposal: Proposal) {
  // The check before a vote and the check at publication never disagree.
  claim succeeds == (old self).accepts(proposal)
  claim if fails { self == old self }
  claim if succeeds { @is_after_publishing(old self, proposal) }

  // As with the check, no proposal can hang a node or crash it here.
  claim terminates
  claim never panics except ["deep recursion"]

  if @objection(proposal) is some(objection) { fail objection }
  change = proposal.change()
  proof same_are_closed(@reports, @before_closing(proposal.updates), @reports.size)
  proof reporting_nodes_have_reports(@reports, change, @reports.size)
  @backlog = backlog_after(@backlog, @reports, @returning, proposal)
  @reports = change.applied_to(@reports)
  @queue.extend(proposal.batches)
}

pub spec fn Ledger.is_after_publishing(self, earlier: Ledger, proposal: Proposal) -> Bool {
  @queue == earlier.queue + proposal.batches
    and @reports == changed(earlier.reports, proposal.change())
    and are_newer(proposal.updates, earlier.reports)
    and are_allowed(proposal.closings, earlier.before_closing(proposal.updates), earlier.queue)
    and backlog_after(earlier.backlog, earlier.reports, earlier.returning, proposal) returns _
    and identical(
      @backlog,
      backlog_after(earlier.backlog, earlier.reports, earlier.returning, proposal),
    )
}

fn Ledger.batches_for(self, updates: Updates, closings: Closings) -> List<Batch> {
  claim succeeds == @allows(updates, closings)
  claim if succeeds {
    reports = changed(@reports, Change { updates, to_close: closings.nodes })
    is_settled(reports, @returning, @queue + result)
      and is_up_to_date(reports, @returning, @queue + result)
  }

  if @objection_to_changes(updates, closings) is some(objection) { fail objection }
  change = Change { updates, to_close: closings.nodes }
  proof fairness.stays_settled(@reports, @returning, changed(@reports, change), @queue)
  @backlog.batches_for(@reports, change, @returning)
}

fn backlog_after(
  take before: Backlog,
  agreed: [AgreedReport],
  returning: [Application],
  proposal: Proposal,
) -> Backlog {
  before.after(agreed, proposal.change(), proposal.batches, returning)
}

// A leader may leave out a few reports or asks, since nobody can tell that it has received them.
pub spec fn Ledger.allows(self, updates: Updates, closings: Closings) -> Bool {
  are_newer(updates, @reports)
    and (closings.nodes.size > 0 or any update in updates { update is not none })
    and 3 * count_reporting(updates, @reports, @reports.size) > 2 * @reports.size
    and are_allowed(closings, @before_closing(updates), @queue)
}

// How many of the nodes below `end` have an agreed report or a new one.
spec fn count_reporting(updates: [SignedReport?], agreed: [AgreedReport], end: Int) -> Int {
  range_list(0, end).count(
    node => updates.get(node) is some(some(_))
      or (agreed.get(node) is some(report) and report.listed.size > 0)
  )
}

pub fn Ledger.objection_to_changes(self, updates: Updates, closings: Closings) -> Objection? {
  claim (result is none) == @allows(updates, closings)

  if updates.size != @reports.size { return :wrong_size }
  var reporting = 0
  for node, update in updates {
    if update is some(signed) {
      if signed.signer != node { return :forged_report }
      if @reports[node].is_closed { return :closed_report }
      if not adds_to(signed.content.value, @reports[node].listed) { return :changed_report }
    }

    if update is not none or not @reports[node].listed.is_empty() { reporting += 1 }
  }

  if closings.nodes.is_empty() and updates.all(update => update is none) { return :nothing_new }
  if not is_quorum(reporting, @reports.size) { return :too_few_reports }
  if closings.nodes.is_empty() { return none }

  reports = Change { updates }.applied_to(@reports)
  if not closings.are_asked(reports, @queue) { return :too_few_asks }
  if closings.nodes.size > closing.room(reports) { return :too_many_closed }
  none
}
