// The proof that the nodes agree in every run, by induction over its steps. A Run is what an
// attacker could make of the real nodes. It chooses which honest node gets which input, and at what
// time, so it can lose, repeat, delay and invent messages. All that it can't do is forge an honest
// node's signature. The command doesn't use this module.
import ./agreement { are_few }
import ./batches { Batch }
import ./changes { SignedReport }
import ./counts { AgreedReport, Application }
import ./closing { SignedAsks, still_asks }
import ./node { Input, Message, Node, Output }
import ./one_queue { are_sound, is_honest }
import ./replica { Replica }
import ./signing { Key, NodeId }
import ./voting { Vote, has_signature }

pub type Run {
  // The entries for the cheats are never used. The attacker speaks for them.
  pub readonly nodes: List<Node>,
  pub readonly cheats: Set<NodeId>,
  pub readonly returning: List<Application>,
  // All that the honest nodes have sent.
  pub readonly sent: ProofOnly<List<Message>> = proof_only([]),
}
  claim every at, member in @nodes { member.id() == at }
  claim are_sound(replicas(@nodes), @cheats)
  claim every message in @sent { is_true(@nodes, @cheats, message) }

  // Whatever a leader does, each node's queue goes by the returning galleries that it began with.
  claim every member in @nodes { member.replica.ledger.returning == @returning }
  claim every method { @returning == old @returning }

  // No honest node counts a vote to commit to a false report of an honest node's arrivals.
  claim every at, holder in @nodes {
    every signer: NodeId, vote: Vote {
      if not @cheats.has(at) and holder.replica.holds(signer, vote) {
        has_true_reports(@nodes, @cheats, vote)
      }
    }
  }

  // Nor one to commit to an ask that an honest node hasn't sent.
  claim every at, holder in @nodes {
    every signer: NodeId, vote: Vote {
      if not @cheats.has(at) and holder.replica.holds(signer, vote) {
        has_sent_asks(@sent, @nodes.size, @cheats, vote)
      }
    }
  }

spec fn replicas(nodes: [Node]) -> [Replica] { nodes.map(member => member.replica) }

// The honest nodes did what their signatures say.
spec fn is_true(nodes: [Node], cheats: Set<NodeId>, message: Message) -> Bool {
  match message {
    :report(report) => is_true_report(nodes, cheats, report)
    :passed_on(_) | :asks(_) | :offer(_) => true
    :votes(votes) => every signer in votes.signers {
      if is_honest(signer, nodes.size, cheats) { nodes[signer].replica.has_cast(votes.content) }
    }
  }
}

spec fn is_true_report(nodes: [Node], cheats: Set<NodeId>, report: SignedReport) -> Bool {
  if is_honest(report.signer, nodes.size, cheats) {
    report.content.value.is_prefix_of(nodes[report.signer].arrivals)
  }
}

spec fn has_true_reports(nodes: [Node], cheats: Set<NodeId>, vote: Vote) -> Bool {
  if vote.choice is :commit(proposal) {
    every update in proposal.updates {
      if update is some(report) { is_true_report(nodes, cheats, report) }
    }
  }
}

spec fn has_sent_asks(sent: [Message], nodes: Int, cheats: Set<NodeId>, vote: Vote) -> Bool {
  if vote.choice is :commit(proposal) {
    every asks in proposal.closings.asks {
      if is_honest(asks.signer, nodes, cheats) { was_sent(sent, asks) }
    }
  }
}

spec fn was_sent(sent: [Message], asks: SignedAsks) -> Bool {
  any message in sent { message is :asks(seen) and seen == asks }
}

pub fn Run.new(
  keys: [Key],
  take cheats: Set<NodeId>,
  pace: Duration,
  close_after: Duration? = none,
  returning: [Application] = [],
) -> Run {
  proved require every at, key in keys { key.node == at }
  proved require are_few(cheats, keys.size)
  claim result.returning == returning

  Run {
    nodes: keys.map(key => Node(key, keys.size, pace, close_after, returning)),
    cheats,
    returning,
  }
}

// The honest nodes' signatures on a vote, and on the reports and asks that it commits to, are
// copied from messages that have been sent. Agreement doesn't depend on any other signature.
pub spec fn Run.is_unforged(self, input: Input) -> Bool {
  if input is :message(:votes(votes)) {
    (every signer in votes.signers {
      if is_honest(signer, @nodes.size, @cheats) {
        any message in @sent {
          message is :votes(seen) and has_signature(seen, signer, votes.content)
        }
      }
    })
      and has_sent_asks(@sent, @nodes.size, @cheats, votes.content)
      and if votes.content.choice is :commit(proposal) {
        every update in proposal.updates {
          if update is some(report) and is_honest(report.signer, @nodes.size, @cheats) {
            any message in @sent { message is :report(seen) and seen == report }
          }
        }
      }
  }
}

pub fn Run.step(edit self, to: NodeId, input: Input, now: Duration) -> Output {
  proved require is_honest(to, @nodes.size, @cheats) and @is_unforged(input)

  spec before = @nodes
  prove if input is :message(:votes(votes)) {
    is_true(before, @cheats, :votes(votes)) and has_true_reports(before, @cheats, votes.content)
  }

  output = @nodes[to].handle(input, now)
  proof stays_sound(before, @nodes, @cheats, to, input)

  // Arrivals only grow, so a report that was true stays true.
  prove every report: SignedReport {
    if is_true_report(before, @cheats, report) { is_true_report(@nodes, @cheats, report) }
  }

  prove every vote: Vote {
    if has_true_reports(before, @cheats, vote) { has_true_reports(@nodes, @cheats, vote) }
  }

  prove every vote: Vote {
    if has_sent_asks(@sent, @nodes.size, @cheats, vote) {
      has_sent_asks(@sent + output.messages, @nodes.size, @cheats, vote)
    }
  }

  @sent = proof_only(@sent + output.messages)
  output
}

// Of any two honest nodes, one has the other's queue and reports, perhaps with more at their ends.
pub proof fn honest_nodes_agree(run: Run, one: NodeId, other: NodeId) {
  require is_honest(one, run.nodes.size, run.cheats), is_honest(other, run.nodes.size, run.cheats)
  claim run.nodes[one].replica.ledger.continues(run.nodes[other].replica.ledger)
    or run.nodes[other].replica.ledger.continues(run.nodes[one].replica.ledger)

  if run.nodes[one].replica.voter.round <= run.nodes[other].replica.voter.round {
    one_queue.ledgers_agree(replicas(run.nodes), run.cheats, one, other)
  } else {
    one_queue.ledgers_agree(replicas(run.nodes), run.cheats, other, one)
  }
}

// No leader can misreport an honest node: its agreed report is the start of its real arrivals.
pub proof fn agreed_reports_are_true(run: Run, holder: NodeId, reporter: NodeId) {
  require is_honest(holder, run.nodes.size, run.cheats),
    is_honest(reporter, run.nodes.size, run.cheats)
  claim run.nodes[holder].replica.ledger.reports.get(reporter) is some(report)
    and report.listed.is_prefix_of(run.nodes[reporter].arrivals)

  reports_stay_true(run, holder, reporter, run.nodes[holder].replica.voter.round)
}

proof fn reports_stay_true(run: Run, holder: NodeId, reporter: NodeId, round: Size) {
  require is_honest(holder, run.nodes.size, run.cheats),
    is_honest(reporter, run.nodes.size, run.cheats)
  require round <= run.nodes[holder].replica.voter.round
  claim run.nodes[holder].replica.ledger_in(round).reports.get(reporter) is some(report)
    and report.listed.is_prefix_of(run.nodes[reporter].arrivals)
  decreases round

  held = run.nodes[holder].replica
  if round > 0 and held.published_in(round - 1) is some(proposal) {
    reports_stay_true(run, holder, reporter, round - 1)
    if held.voter_in(round - 1).certificates
          .first_where(votes => votes.content.choice == :commit(proposal))
        is some(votes) {
      prove any signer in 0..run.nodes.size { votes.signers.has(signer) }
      prove any signer in 0..run.nodes.size { held.holds(signer, votes.content) }
      prove has_true_reports(run.nodes, run.cheats, votes.content)
    }
  }
}

// The asker is a cheat, or else it has really sent an ask to close the reporter's report.
pub spec fn Run.may_have_asked(self, asker: Int, reporter: NodeId) -> Bool {
  not is_honest(asker, @nodes.size, @cheats) or any message in @sent {
    message is :asks(asks)
      and asks.signer == asker
      and asks.content.value.get(reporter) is some(overdue)
      and overdue.size > 0
  }
}

// No report is closed unless more than two thirds of the nodes asked for it.
pub proof fn closings_were_asked_for(run: Run, holder: NodeId, reporter: NodeId) {
  require is_honest(holder, run.nodes.size, run.cheats)
  require run.nodes[holder].replica.ledger.reports.get(reporter) is some(report)
    and report.is_closed
  claim 3 * range_list(0, run.nodes.size).count(asker => run.may_have_asked(asker, reporter))
    > 2 * run.nodes.size

  asked_by_round(run, holder, reporter, run.nodes[holder].replica.voter.round)
}

proof fn asked_by_round(run: Run, holder: NodeId, reporter: NodeId, round: Size) {
  require is_honest(holder, run.nodes.size, run.cheats),
    round <= run.nodes[holder].replica.voter.round
  require run.nodes[holder].replica.ledger_in(round).reports.get(reporter) is some(report)
    and report.is_closed
  claim 3 * range_list(0, run.nodes.size).count(asker => run.may_have_asked(asker, reporter))
    > 2 * run.nodes.size
  decreases round

  held = run.nodes[holder].replica
  prove identical(replicas(run.nodes)[holder], held) and held.voter.nodes == run.nodes.size
  earlier = held.ledger_in(round - 1)
  if earlier.reports[reporter].is_closed {
    asked_by_round(run, holder, reporter, round - 1)
  } else if held.published_in(round - 1) is some(proposal)
      and held.voter_in(round - 1).certificates
          .first_where(votes => votes.content.choice == :commit(proposal))
        is some(votes) {
    prove any signer in 0..run.nodes.size { votes.signers.has(signer) }
    prove any signer in 0..run.nodes.size { held.holds(signer, votes.content) }
    sent_asks_count(
      run,
      proposal.closings.asks,
      reporter,
      earlier.before_closing(proposal.updates),
      earlier.queue,
    )
  }
}

proof fn sent_asks_count(
  run: Run,
  asks: [SignedAsks],
  reporter: NodeId,
  reports: [AgreedReport],
  queue: [Batch],
) {
  require reports.size == run.nodes.size, closing.is_asked(asks, reporter, reports, queue)
  require every signed in asks {
    if is_honest(signed.signer, run.nodes.size, run.cheats) { was_sent(run.sent, signed) }
  }

  claim 3 * range_list(0, run.nodes.size).count(asker => run.may_have_asked(asker, reporter))
    > 2 * run.nodes.size
}

proof fn stays_sound(before: [Node], after: [Node], cheats: Set<NodeId>, to: NodeId, input: Input) {
  require to < before.size, after.size == before.size, are_sound(replicas(before), cheats)
  require every at in 0..before.size { at == to or identical(after[at], before[at]) }
  require after[to].replica.continues(before[to].replica)
  require after[to].counts_only_what_it_was_given(before[to], input)
  require if input is :message(:votes(votes)) { is_true(before, cheats, :votes(votes)) }
  claim are_sound(replicas(after), cheats)

  prove every at, holder in after {
    every signer: NodeId, vote: Vote {
      if not cheats.has(at)
          and holder.replica.holds(signer, vote)
          and is_honest(signer, after.size, cheats) {
        after[signer].replica.has_cast(vote)
      }
    }
  } by {
    prove if before[at].replica.holds(signer, vote) { replicas(before)[at].holds(signer, vote) }
    prove before[signer].replica.has_cast(vote)
  }
}
