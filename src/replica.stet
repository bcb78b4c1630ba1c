// The part of a node that agreement rests on: its ledger, and its voter for each round. The node
// can't vote or publish but through these methods, whatever its timers and messages say.
import ./counts { Application }
import ./ledger { Ledger, Proposal, are_all_missing }
import ./signing { NodeId }
import ./voting { Decision, Vote, Voter, Votes, has_signature }

pub type Replica {
  pub readonly ledger: Ledger,
  // The voter for the first round that isn't published.
  pub readonly voter: Voter,
  // The votes that have come early, from nodes that are ahead of this one.
  later_voters: Map<Size, Voter> = Map(),
  // The voter as each earlier round ended.
  past_voters: ProofOnly<List<Voter>> = proof_only([]),
  // The ledger as each round began, up to this one.
  ledgers: ProofOnly<List<Ledger>>,
}
  claim @past_voters.size == @voter.round and @ledgers.size == @voter.round + 1
  claim are_all_missing(@ledgers[0].reports) and @ledgers[0].queue.size == 0
  claim @ledgers[0].backlog.is_new(@voter.nodes)
  claim identical(@ledgers[@voter.round], @ledger)
  claim every earlier in @ledgers {
    earlier.reports.size == @voter.nodes and @ledger.continues(earlier)
  }

  claim backs_only_accepted(@voter, @ledger)
  claim every round, past in @past_voters {
    past.round == round
      and past.nodes == @voter.nodes
      and backs_only_accepted(past, @ledgers[round])
      and publishes_decision(past, @ledgers[round], @ledgers[round + 1])
  }

  claim every round, later in @later_voters {
    later.round == round
      and round > @voter.round
      and later.nodes == @voter.nodes
      and later.cast.size == 0
  }

  claim every method { @continues(old self) }

// Each proposal that the voter has prepared passed the check.
pub spec fn backs_only_accepted(voter: Voter, ledger: Ledger) -> Bool {
  every vote in voter.cast {
    if vote.choice is :prepare(proposal) { ledger.accepts(proposal.value) }
  }
}

// The ledger changed by a proposal that a quorum committed to, and by nothing else.
pub spec fn publishes_decision(voter: Voter, before: Ledger, after: Ledger) -> Bool {
  any votes in voter.certificates {
    votes.content.choice is :commit(proposal) and after.is_after_publishing(before, proposal.value)
  }
}

pub spec fn Replica.voter_in(self, round: Size) -> Voter {
  claim result.round == round and result.nodes == @voter.nodes

  if round < @voter.round { return @past_voters[round] }
  if round == @voter.round { return @voter }
  @later_voters.get(round) else Voter(@voter.nodes, round)
}

pub spec fn Replica.ledger_in(self, round: Size) -> Ledger {
  claim result.reports.size == @voter.nodes and @ledger.continues(result)
  claim if round == 0 { are_all_missing(result.reports) and result.queue.size == 0 }
  claim if round == 0 { result.backlog.is_new(@voter.nodes) }
  claim if round >= @voter.round { identical(result, @ledger) }
  claim backs_only_accepted(@voter_in(round), result)

  @ledgers[min(round, @voter.round)]
}

// The proposal that was published in a round that's over.
pub spec fn Replica.published_in(self, round: Size) -> Frozen<Proposal>? {
  claim if round < @voter.round {
    result is some(proposal)
      and @voter_in(round).has_decided(proposal)
      and @ledger_in(round + 1).is_after_publishing(@ledger_in(round), proposal.value)
  }

  if round >= @voter.round { return none }
  certificate = try @past_voters[round].certificates.first_where(
    votes => votes.content.choice is :commit(proposal)
      and @ledgers[round + 1].is_after_publishing(@ledgers[round], proposal.value)
  )
  if certificate.content.choice is :commit(proposal) { proposal } else { none }
}

pub spec fn Replica.has_cast(self, vote: Vote) -> Bool { @voter_in(vote.round).cast.has(vote) }

pub spec fn Replica.holds(self, signer: NodeId, vote: Vote) -> Bool {
  @voter_in(vote.round).holds(signer, vote)
}

// Nothing that `earlier` had published, cast or counted is forgotten.
pub spec fn Replica.continues(self, earlier: Replica) -> Bool {
  @voter.nodes == earlier.voter.nodes
    and @ledger.continues(earlier.ledger)
    and (every vote: Vote {
      if earlier.has_cast(vote) { @has_cast(vote) }
    })
    and every signer: NodeId, vote: Vote {
      if earlier.holds(signer, vote) { @holds(signer, vote) }
    }
}

pub spec fn Replica.holds_no_more_than(self, earlier: Replica) -> Bool {
  every signer: NodeId, vote: Vote {
    if @holds(signer, vote) { earlier.holds(signer, vote) }
  }
}

pub fn Replica.new(nodes: Size, returning: [Application] = []) -> Replica {
  claim result.ledger.returning == returning
  claim result.voter.nodes == nodes and result.voter.round == 0
  claim every signer: NodeId, vote: Vote { not result.holds(signer, vote) }

  ledger = Ledger(nodes, returning)
  Replica { ledgers: proof_only([ledger]), ledger, voter: Voter(nodes, 0) }
}

// Returns a certificate if these votes complete a new one. Votes for a round that's over are
// ignored.
pub fn Replica.hear(edit self, votes: Votes) -> Votes? {
  claim identical(@ledger, old @ledger) and @voter.round == old @voter.round
  claim every signer: NodeId, vote: Vote {
    if @holds(signer, vote) {
      (old self).holds(signer, vote) or has_signature(votes, signer, vote)
    }
  }

  claim if result is some(certificate) {
    every signer in certificate.signers { @holds(signer, certificate.content) }
  }

  round = votes.content.round
  if round < @voter.round { return none }
  if round == @voter.round { return @voter.hear(votes) }
  @later_voters.get_or_insert(round, Voter(@voter.nodes, round)).hear(votes)
}

// This and the next two return the vote to send, or none if the node mustn't cast it now. This one
// fails with an Objection if the node could have voted, but the proposal is faulty.
pub fn Replica.prepare(edit self, proposal: Frozen<Proposal>) -> Vote? {
  claim fails == ((old @voter).may_prepare(proposal) and not @ledger.accepts(proposal.value))
  claim if fails { identical(self, old self) } else { @is_after_casting(old self, result) }
  claim if succeeds and (old @voter).may_prepare(proposal) {
    result is some(vote) and vote.choice == :prepare(proposal)
  }

  if not @voter.may_prepare(proposal) { return none }
  if @ledger.objection(proposal.value) is some(objection) { fail objection }
  @voter.prepare(proposal)
}

pub fn Replica.commit(edit self) -> Vote? {
  claim @is_after_casting(old self, result)

  @voter.commit()
}

pub fn Replica.replace_leader(edit self) -> Vote? {
  claim @is_after_casting(old self, result)

  @voter.replace_leader()
}

pub spec fn Replica.is_after_casting(self, earlier: Replica, vote: Vote?) -> Bool {
  identical(@ledger, earlier.ledger)
    and @voter.is_after_casting(earlier.voter, vote)
    and @holds_no_more_than(earlier)
    and if vote is some(new) { @has_cast(new) }
}

// If this round is decided, publishes its proposal and goes on to the next.
pub fn Replica.publish(edit self) -> Decision? {
  claim result == (old @voter).decision()
  claim @holds_no_more_than(old self)
  claim if result is some(decision) {
    @voter.round == old @voter.round + 1
      and @ledger.is_after_publishing(old @ledger, decision.proposal.value)
  } else {
    identical(self, old self)
  }

  decision = try @voter.decision()
  @ledger.publish(decision.proposal.value) catch _ {
    panic("a quorum chose a faulty proposal, so a third of the nodes or more are cheating")
  }

  @past_voters = proof_only(@past_voters + [@voter])
  @ledgers = proof_only(@ledgers + [@ledger])
  next = @voter.round + 1
  @voter = @later_voters.swap_remove(next) else Voter(@voter.nodes, next)
  decision
}
