// The rules that each node follows. A node reports its arrivals, and in each round the nodes agree
// on one leader's set of reports and publish the batches that follow from it.
//
// A node uses no ports. It's given each input with the time on its own clock, which only decides
// when it speaks and how long it waits, and never the order of applications.
import ./batches { Batch, has_no_repeats }
import ./changes { SignedReport, Updates, adds_to, are_newer }
import ./closing { Asks, Closings, SignedAsks }
import ./counts { AgreedReport, Application, Report }
import ./ledger { Objection, Proposal }
import ./overdue { Watch, can_be_overdue, is_lacking }
import ./owed { Owed }
import ./replica { Replica }
import ./signing { Key, NodeId, Signed, node_ids }
import ./voting { Vote, Votes, has_signature }

pub data Offer { round: Size, view: Size, proposal: Frozen<Proposal> }

pub type Message =
  | report(SignedReport)
  | passed_on(SignedReport)
  | asks(SignedAsks)
  | offer(Signed<Offer>)
  | votes(Votes)

pub type Input = application(Application) | message(Message) | alarm

// A faulty proposal fails the check that's the same at every node. Whether one drops a version
// that's owed depends on what this node holds.
pub type Refusal = faulty(Objection) | dropped_version

pub fn Refusal.reason(self) -> Str {
  match self {
    :faulty(objection) => objection.reason
    :dropped_version => "it closes a report without its newer version"
  }
}

// What a node made of a leader's turn.
pub type Outcome = refused(Refusal) | timed_out | agreed(Addition)

// Whose new reports a round added to the ledger, whose it closed, and the batches that it
// published.
pub data Addition { reporters: List<NodeId>, closed: List<NodeId>, batches: List<Batch> }

pub data Event { round: Size, leader: NodeId, outcome: Outcome }

// Each message is for every node, including the sender.
pub data Output { messages: List<Message> = [], events: List<Event> = [] }

// The first proposal from each view's leader, in one round.
type Offers = Map<Size, Frozen<Proposal>>

// One leader's turn. Its clock starts when there's something to agree on, so idle nodes stay quiet.
type Turn {
  view: Size = 0,
  started: Duration? = none,
  has_offered: Bool = false,
  has_refused: Bool = false,
}

pub type Node {
  key: Key,
  // How long a message is expected to take at most. A wrong guess only slows the nodes down.
  pace: Duration,
  pub readonly replica: Replica,
  pub readonly arrivals: Report = [],
  report_due: Duration? = none,
  // Each node's longest report, if it's newer than the agreed one.
  updates: Updates,
  owed: Owed = Owed(),
  // If it's none, the node never asks to close a report.
  watch: Watch?,
  // The asks to close a report that haven't lapsed.
  asks: List<SignedAsks> = [],
  // The offers for this round, and for later ones from nodes that are ahead.
  offers: Map<Size, Offers> = Map(),
  turn: Turn = Turn {},
}
  claim has_no_repeats(@arrivals)

  // No bad report gets in to spoil what this node proposes.
  claim are_newer(@updates, @replica.ledger.reports)

  // An application has a deadline only while it's unplaced, and a quorum's reports have it.
  claim if @watch is some(watch) {
    every application, _ in watch.deadlines { can_be_overdue(@replica.ledger, application) }
  }

  // A leader is refused only for an offer that fails the check, or drops a version that's owed.
  claim if @turn.has_refused { has_bad_offer(@offers, @turn.view, @replica, @owed) }

  // The node backs no closing that drops what's owed, unless a quorum did so first.
  claim every vote in @replica.voter.cast {
    if vote.choice is :prepare(proposal) {
      @owed.allows_backing(proposal, vote.view, @replica.voter.certificates)
    }
  }

  // Published batches never change.
  claim every method {
    (old self).replica.ledger.queue.is_prefix_of(@replica.ledger.queue)
  }

pub spec fn Node.id(self) -> NodeId { @key.node }

spec fn has_bad_offer(by_round: Map<Size, Offers>, view: Size, at: Replica, due: Owed) -> Bool {
  by_round.get(at.voter.round) is some(offers)
    and offers.get(view) is some(proposal)
    and (not at.ledger.accepts(proposal.value) or due.is_dropped_by(proposal.value))
}

// What an honest node may say, in the state that it's in once it has said it.
pub spec fn Node.stands_by(self, message: Message) -> Bool {
  match message {
    :report(report) => report.signer == @key.node and report.content.value == @arrivals
    :passed_on(report) => @updates.has(some(report))
    :asks(asks) => asks.signer == @key.node and @has_grounds_for(asks.content.value)
    :offer(offer) => offer.signer == @key.node and @can_defend(offer.content)
    :votes(votes) => @can_vouch_for(votes)
  }
}

// Each ask is for an application that can be overdue, and that's in no version of the report that
// the node holds.
pub spec fn Node.has_grounds_for(self, asks: Asks) -> Bool {
  @watch is not none and asks.size == @updates.size and every node, asked in asks {
    every application in asked {
      can_be_overdue(@replica.ledger, application)
        and is_lacking(@replica.ledger.reports[node], @updates[node], application)
    }
  }
}

// The proposal passes the node's own check, or else a quorum has already prepared it.
pub spec fn Node.can_defend(self, offer: Offer) -> Bool {
  offer.round == @replica.voter.round
    and (@replica.ledger.accepts(offer.proposal.value) or any votes in @replica.voter.certificates {
      votes.content.choice == :prepare(offer.proposal)
    })
}

// Each signature is one that the node was given, or its own on a vote that its voter cast.
pub spec fn Node.can_vouch_for(self, votes: Votes) -> Bool {
  every signer in votes.signers {
    @replica.holds(signer, votes.content)
      or (signer == @key.node and @replica.has_cast(votes.content))
  }
}

// Each signature that the node has come to count since `earlier` is in the input, on that same
// vote.
pub spec fn Node.counts_only_what_it_was_given(self, earlier: Node, input: Input) -> Bool {
  every signer: NodeId, vote: Vote {
    if @replica.holds(signer, vote) and not earlier.replica.holds(signer, vote) {
      input is :message(:votes(votes)) and has_signature(votes, signer, vote)
    }
  }
}

// If the node holds a sound offer for this view, it has prepared it, or the voting rules forbid
// that.
pub spec fn Node.has_answered_offer(self) -> Bool {
  if @offers.get(@replica.voter.round) is some(offers)
      and offers.get(@replica.voter.view) is some(proposal)
      and @replica.ledger.accepts(proposal.value)
      and not @owed.is_dropped_by(proposal.value) {
    not @replica.voter.may_prepare(proposal)
  }
}

pub spec fn Node.stands_by_all(self, output: Output) -> Bool {
  every message in output.messages { @stands_by(message) }
}

spec fn has_report(output: Output) -> Bool {
  any message in output.messages { message is :report(_) }
}

// The node has learned nothing since `earlier`, and anything that it has added to the output is
// honest.
spec fn Node.has_only_spoken(self, earlier: Node, before: Output, after: Output) -> Bool {
  @key == earlier.key
    and @arrivals == earlier.arrivals
    and @report_due == earlier.report_due
    and @replica.continues(earlier.replica)
    and @replica.holds_no_more_than(earlier.replica)
    and (if earlier.stands_by_all(before) { @stands_by_all(after) })
    and if has_report(before) { has_report(after) }
}

pub fn Node.new(
  take key: Key,
  nodes: Size,
  pace: Duration,
  close_after: Duration? = none,
  returning: [Application] = [],
) -> Node {
  require key.node < nodes, pace > 0s
  claim result.id() == (old key).node
    and result.arrivals.size == 0
    and result.replica.voter.nodes == nodes
    and result.replica.ledger.returning == returning
  claim every signer: NodeId, vote: Vote { not result.replica.holds(signer, vote) }

  watch = close_after.map(time => Watch(time))
  Node { key, pace, watch, replica: Replica(nodes, returning), updates: List.filled(nodes, none) }
}

pub fn Node.handle(edit self, input: Input, now: Duration) -> Output {
  claim @id() == (old self).id() and @replica.continues(old @replica)
  claim @stands_by_all(result)

  // The arrivals are the applications that the node was given, in that order, once each.
  claim @arrivals
    == if input is :application(application) and not (old @arrivals).has(application) {
      old @arrivals + [application]
    } else {
      old @arrivals
    }

  // No arrival goes unreported: its report is sent now, or else is due later and isn't put off.
  claim if old @report_due is not none or @arrivals != old @arrivals {
    has_report(result)
      or (@report_due is some(due) and now < due and due == (old @report_due else now + @pace))
  }

  // If the leader's offer is sound and the voting rules allow, the node has backed it.
  claim @has_answered_offer()

  claim @counts_only_what_it_was_given(old self, input)

  var output = Output {}
  match input {
    :application(application) => @note_arrival(application, now)
    :message(:report(report) | :passed_on(report)) => @note_report(report)
    :message(:asks(asks)) => @note_asks(asks)
    :message(:offer(offer)) => @note_offer(offer)
    :message(:votes(votes)) => @note_votes(votes, edit output)
    :alarm => {}
  }

  spec informed = self
  while @publish(now, edit output) {
    invariant @replica.continues(informed.replica) and @replica.holds_no_more_than(informed.replica)
  }

  @send_report(now, edit output)
  @update_turn(now)
  @lead(now, edit output)
  @check_offer(edit output)
  @commit(edit output)
  @give_up_if_late(now, edit output)
  @review_overdue(now, edit output)
  output
}

// When the node next needs an `:alarm`, if nothing else comes first.
pub fn Node.next_alarm(self) -> Duration? {
  claim if @report_due is some(due) { result is some(alarm) and alarm <= due }

  [@report_due, @offer_due(), @deadline(), @watch?.review_due].filter_map(time => time).min()
}

// Arrivals that come close together share a report.
fn Node.note_arrival(edit self, application: Application, now: Duration) {
  if @arrivals.has(application) { return }
  @arrivals.push(application)
  if @report_due is none { @report_due = now + @pace }
}

fn Node.send_report(edit self, now: Duration, edit output: Output) {
  if not is_due(@report_due, now) { return }
  @report_due = none
  output.messages.push(:report(@key.sign(Frozen.of(@arrivals))))
}

fn Node.note_report(edit self, report: SignedReport) {
  if report.signer >= @updates.size or @replica.ledger.reports[report.signer].is_closed { return }
  known = if @updates[report.signer] is some(update) {
    update.content.value
  } else {
    @replica.ledger.reports[report.signer].listed
  }

  if adds_to(report.content.value, known) { @updates[report.signer] = report }
}

fn Node.note_asks(edit self, asks: SignedAsks) {
  if not @asks.has(asks) { @asks.append(@unlapsed([asks])) }
}

fn Node.unlapsed(self, asks: [SignedAsks]) -> List<SignedAsks> {
  closing.unlapsed(asks, @replica.ledger.reports, @replica.ledger.queue)
}

fn Node.note_offer(edit self, signed: Signed<Offer>) {
  offer = signed.content
  if signed.signer != @leader(offer.round, offer.view) { return }
  if offer.round < @round() { return }
  edit offers = @offers.get_or_insert(offer.round, Map())
  if not offers.has(offer.view) { offers[offer.view] = offer.proposal }
}

// A new certificate is passed on, since a cheat may have sent its part of it to this node alone.
fn Node.note_votes(edit self, votes: Votes, edit output: Output) {
  if @replica.hear(votes) is some(certificate) { output.messages.push(:votes(certificate)) }
}

fn Node.round(self) -> Size { @replica.voter.round }

fn Node.leader(self, round: Size, view: Size) -> NodeId { (round + view) % @updates.size }

// Publishes this round if it's decided, and returns whether it was.
fn Node.publish(edit self, now: Duration, edit output: Output) -> Bool {
  claim @key == old @key and @arrivals == old @arrivals and @report_due == old @report_due
  claim @replica.continues(old @replica) and @replica.holds_no_more_than(old @replica)
  claim identical(output.messages, old output.messages)

  round = @round()
  decision = @replica.publish() else return false
  drop_stale(edit @updates, @replica.ledger.reports)
  _ = @offers.swap_remove(round)
  @turn = Turn {}
  @owed = Owed()
  if edit @watch is some(watch) { watch.note_round(@replica.ledger, now) }
  @asks = @unlapsed(@asks)

  reporters = decision.proposal.updates.filter_map(update => update?.signer)
  closed = node_ids(@updates.size).filter(node => decision.proposal.closings.nodes.has(node))
  addition = Addition { reporters, closed, batches: decision.proposal.batches }
  @record(round, decision.view, :agreed(addition), edit output)
  true
}

fn drop_stale(edit updates: Updates, agreed: [AgreedReport]) {
  proved require updates.size == agreed.size and every node, update in updates {
    if update is some(report) { report.signer == node }
  }

  claim are_newer(updates, agreed)

  for node, edit update in updates {
    if update is some(report)
        and (agreed[node].is_closed or not adds_to(report.content.value, agreed[node].listed)) {
      update = none
    }
  }
}

fn Node.update_turn(edit self, now: Duration) {
  claim identical(self, Node { ..old self, turn: @turn }) and @turn.view == @replica.voter.view

  if @turn.view != @replica.voter.view { @turn = Turn { view: @replica.voter.view } }
  if @turn.started is none and @can_propose() { @turn.started = now }
}

fn Node.can_propose(self) -> Bool {
  @replica.voter.last_prepared() is not none
    or @replica.ledger.objection_to_changes(@updates, @closings()) is none
}

fn Node.closings(self) -> Closings { @replica.ledger.closings_for(@updates, @asks) }

// A leader waits a little for the slower reports.
fn Node.offer_due(self) -> Duration? {
  if @turn.has_offered or @leader(@round(), @turn.view) != @key.node { return none }
  (try @turn.started) + @pace * 2
}

fn Node.lead(edit self, now: Duration, edit output: Output) {
  claim identical(@replica, old @replica) and @turn.view == old @turn.view
  claim @has_only_spoken(old self, old output, output)

  if not is_due(@offer_due(), now) { return }
  proposal = @replica.voter.last_prepared()
    else Frozen.of(@replica.ledger.propose(@updates, @closings()) catch _ {
      panic("a turn starts only when there's something to propose")
    })

  @turn.has_offered = true
  output.messages.push(:offer(@key.sign(Offer { round: @round(), view: @turn.view, proposal })))
}

fn Node.check_offer(edit self, edit output: Output) {
  claim if old @turn.view == old @replica.voter.view { @has_answered_offer() }
  claim @has_only_spoken(old self, old output, output)

  proposal = @offers.get(@round())?.get(@turn.view) else return
  if @turn.has_refused or not @replica.voter.may_prepare(proposal) { return }

  if owed.applies_to(proposal, @replica) {
    @owed.note(proposal.closings.nodes, @updates)
    dropped = @owed.dropped_by(proposal.value)
    if not dropped.is_empty() {
      @pass_on(dropped, edit output)
      @refuse(:dropped_version, edit output)
      return
    }
  }

  vote = @replica.prepare(proposal) catch objection {
    @refuse(:faulty(objection), edit output)
    return
  }

  @send_vote(vote, edit output)
}

// Sends the newest versions of these nodes' reports, so that the next leader has them.
fn Node.pass_on(self, nodes: [NodeId], edit output: Output) {
  claim @has_only_spoken(self, old output, output)

  for node in nodes {
    if @updates[node] is some(newest) { output.messages.push(:passed_on(newest)) }
  }
}

fn Node.refuse(edit self, refusal: Refusal, edit output: Output) {
  proved require has_bad_offer(@offers, @turn.view, @replica, @owed)
  claim if old @turn.view == old @replica.voter.view { @has_answered_offer() }
  claim @has_only_spoken(old self, old output, output)

  @turn.has_refused = true
  @record(@round(), @turn.view, :refused(refusal), edit output)
  @send_vote(@replica.replace_leader(), edit output)
}

fn Node.commit(edit self, edit output: Output) {
  claim if (old self).has_answered_offer() { @has_answered_offer() }
  claim @has_only_spoken(old self, old output, output)

  @send_vote(@replica.commit(), edit output)
}

// A turn needs six paces. Each leader of a round gets longer, in case the network is slower than
// that.
fn Node.deadline(self) -> Duration? {
  if @replica.voter.has_given_up() { return none }
  (try @turn.started) + @pace * 8 * (@turn.view + 1)
}

fn Node.give_up_if_late(edit self, now: Duration, edit output: Output) {
  claim if (old self).has_answered_offer() { @has_answered_offer() }
  claim @has_only_spoken(old self, old output, output)

  if not is_due(@deadline(), now) { return }
  @record(@round(), @turn.view, :timed_out, edit output)
  @send_vote(@replica.replace_leader(), edit output)
}

// Passes on the newer versions that list something overdue, and asks to close the reports that lack
// it. This is done again after each round, which may have ruled out a version that the node held.
fn Node.review_overdue(edit self, now: Duration, edit output: Output) {
  claim identical(@replica, old @replica)
  claim if (old self).has_answered_offer() { @has_answered_offer() }
  claim @has_only_spoken(old self, old output, output)

  edit watch = @watch else return
  if not is_due(watch.review_due, now) { return }
  applications = watch.review(now)
  for report in overdue.to_pass_on(applications, @replica.ledger.reports, @updates) {
    output.messages.push(:passed_on(report))
  }

  asks = overdue.asks_for(applications, @replica.ledger.reports, @updates)
  if asks.any(asked => not asked.is_empty()) {
    output.messages.push(:asks(@key.sign(Frozen.of(asks))))
  }
}

fn Node.send_vote(self, take vote: Vote?, edit output: Output) {
  if vote is some(cast) { output.messages.push(:votes(@key.cosign(cast))) }
}

fn Node.record(self, round: Size, view: Size, take outcome: Outcome, edit output: Output) {
  output.events.push(Event { round, leader: @leader(round, view), outcome })
}

fn is_due(time: Duration?, now: Duration) -> Bool { time is some(due) and due <= now }
