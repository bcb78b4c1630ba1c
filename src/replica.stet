// The part of a node that agreement rests on: its ledger, and its voter for each round. The node
// can't vote or publish but through these methods, whatever its timers and messages say.
import ./ledger { Ledger, Proposal }
import ./voting { Decision, Vote, Voter, Votes }

pub type Replica {
  pub readonly ledger: Ledger,
  // The voter for the first round that isn't published.
  pub readonly voter: Voter,
  // The votes that have come early, from nodes that are ahead of this one.
  later_voters: Map<Size, Voter> = Map(),
}
  claim every method { @ledger.continues((old self).ledger) }

pub fn Replica.new(nodes: Size) -> Replica {
  Replica { ledger: Ledger(nodes), voter: Voter(nodes, 0) }
}

// Returns a certificate if these votes complete a new one. Votes for a round that's over are
// ignored.
pub fn Replica.hear(edit self, votes: Votes) -> Votes? {
  round = votes.content.round
  if round < @voter.round { return none }
  if round == @voter.round { return @voter.hear(votes) }
  @later_voters.get_or_insert(round, Voter(@voter.nodes, round)).hear(votes)
}

// This and the next two return the vote to send, or none if the node mustn't cast it now. This one
// fails with an Objection if the node could have voted, but the proposal is faulty.
pub fn Replica.prepare(edit self, proposal: Frozen<Proposal>) -> Vote? {
  if not @voter.may_prepare(proposal) { return none }
  if @ledger.objection(proposal.value) is some(objection) { fail objection }
  @voter.prepare(proposal)
}

pub fn Replica.commit(edit self) -> Vote? { @voter.commit() }

pub fn Replica.replace_leader(edit self) -> Vote? { @voter.replace_leader() }

// If this round is decided, publishes its proposal and goes on to the next.
pub fn Replica.publish(edit self) -> Decision? {
  decision = try @voter.decision()
  @ledger.publish(decision.proposal.value) catch _ {
    panic("a quorum chose a faulty proposal, so a third of the nodes or more are cheating")
  }

  next = @voter.round + 1
  @voter = @later_voters.swap_remove(next) else Voter(@voter.nodes, next)
  decision
}
