// How one node votes in one round, in the manner of Tendermint. A round has a series of views, each
// with its own leader. A proposal is decided when a quorum prepares it and then commits to it in
// the same view. A node that has committed prepares nothing else later, unless a quorum has
// prepared that since.
import ./ledger { Proposal }
import ./quorum { is_quorum }
import ./signing { Cosigned, NodeId }

pub type Choice = prepare(Frozen<Proposal>) | commit(Frozen<Proposal>) | replace_leader

pub data Vote { round: Size, view: Size, choice: Choice }

// A vote with some of the nodes that cast it. If they're a quorum, it's a certificate.
pub type Votes = Cosigned<Vote>

pub spec fn has_signature(votes: Votes, signer: NodeId, vote: Vote) -> Bool {
  votes.content == vote and votes.signers.has(signer)
}

pub spec fn any_has_signature(gathered: [Votes], signer: NodeId, vote: Vote) -> Bool {
  any votes in gathered { has_signature(votes, signer, vote) }
}

pub spec fn has_quorum(votes: Votes, nodes: Int) -> Bool {
  3 * range_list(0, nodes).count(node => votes.signers.has(node)) > 2 * nodes
}

fn is_certificate(votes: Votes, nodes: Size) -> Bool {
  claim result == has_quorum(votes, nodes)

  var count = 0
  for node in 0..nodes {
    if votes.signers.has(node) { count += 1 }
  }

  is_quorum(count, nodes)
}

pub type Voter {
  pub readonly nodes: Size,
  pub readonly round: Size,
  pub readonly view: Size = 0,
  pub readonly cast: List<Vote> = [],
  pub readonly certificates: List<Votes> = [],
  // The votes that are still short of a quorum.
  piles: List<Votes> = [],
}
  claim every votes in @certificates { votes.content.round == @round and has_quorum(votes, @nodes) }
  claim every votes in @piles { votes.content.round == @round }
  claim every vote in @cast { vote.round == @round and vote.view <= @view }
  claim are_for_different_votes(@piles)
  claim prepares_once(@cast)
  claim commits_to_prepared(@cast, @certificates)
  claim keeps_commitments(@cast, @certificates)

// Whether the voter counts `signer` as having cast the vote.
pub spec fn Voter.holds(self, signer: NodeId, vote: Vote) -> Bool {
  any_has_signature(@certificates, signer, vote) or any_has_signature(@piles, signer, vote)
}

pub spec fn Voter.has_certified(self, vote: Vote) -> Bool {
  any votes in @certificates { votes.content == vote }
}

pub spec fn Voter.has_decided(self, proposal: Frozen<Proposal>) -> Bool {
  any votes in @certificates { votes.content.choice == :commit(proposal) }
}

// It's `earlier` with the vote cast, if there is one, and with no other change.
pub spec fn Voter.is_after_casting(self, earlier: Voter, vote: Vote?) -> Bool {
  @nodes == earlier.nodes
    and @round == earlier.round
    and @view == earlier.view
    and identical(@certificates, earlier.certificates)
    and identical(@piles, earlier.piles)
    and if vote is some(new) { @cast == earlier.cast + [new] } else { @cast == earlier.cast }
}

spec fn are_for_different_votes(piles: [Votes]) -> Bool {
  every i in 0..piles.size {
    every j in 0..i { piles[j].content != piles[i].content }
  }
}

pub spec fn prepares_once(cast: [Vote]) -> Bool {
  every one in cast {
    every other in cast {
      if one.view == other.view and one.choice is :prepare(_) and other.choice is :prepare(_) {
        one == other
      }
    }
  }
}

// A quorum prepared the proposal in one of the views `from..to`.
pub spec fn shows_prepared(
  certificates: [Votes],
  proposal: Frozen<Proposal>,
  from: Int,
  to: Int,
) -> Bool {
  any votes in certificates {
    from <= votes.content.view < to and votes.content.choice == :prepare(proposal)
  }
}

pub spec fn commits_to_prepared(cast: [Vote], certificates: [Votes]) -> Bool {
  every vote in cast {
    if vote.choice is :commit(proposal) {
      shows_prepared(certificates, proposal, vote.view, vote.view + 1)
    }
  }
}

pub spec fn keeps_commitments(cast: [Vote], certificates: [Votes]) -> Bool {
  every earlier in cast {
    every later in cast {
      if earlier.view < later.view
          and earlier.choice is :commit(_)
          and later.choice is :prepare(proposal) {
        shows_prepared(certificates, proposal, earlier.view, later.view)
      }
    }
  }
}

pub fn Voter.new(nodes: Size, round: Size) -> Voter {
  claim result.nodes == nodes and result.round == round and result.cast.size == 0
  claim every signer: NodeId, vote: Vote { not result.holds(signer, vote) }

  Voter { nodes, round }
}

// Returns a certificate if these votes complete a new one.
pub fn Voter.hear(edit self, votes: Votes) -> Votes? {
  require votes.content.round == @round
  claim @nodes == old @nodes and @round == old @round and @cast == old @cast

  // A signature counts only for the vote that it's on, and none is lost before there's a quorum.
  claim every signer: NodeId, vote: Vote {
    @holds(signer, vote)
      == ((old self).holds(signer, vote)
        or (has_signature(votes, signer, vote) and not (old self).has_certified(vote)))
  }

  // A quorum makes a certificate, however its signatures were split among messages.
  claim if 3 * range_list(0, @nodes).count(node => @holds(node, votes.content)) > 2 * @nodes {
    @has_certified(votes.content)
  }

  claim if result is some(certificate) {
    every signer in certificate.signers { @holds(signer, certificate.content) }
  }

  if @certificates.any(known => known.content == votes.content) { return none }
  at = add_to_pile(edit @piles, votes)
  if not is_certificate(@piles[at], @nodes) { return none }

  certificate = @piles.swap_remove(at)
  if certificate.content.choice is :replace_leader {
    @view = max(@view, certificate.content.view + 1)
  }

  @certificates.push(certificate)
  certificate
}

// Returns the pile's index.
fn add_to_pile(edit piles: List<Votes>, votes: Votes) -> Size {
  claim result < piles.size and piles[result].content == votes.content
  claim if are_for_different_votes(old piles) { are_for_different_votes(piles) }
  claim every signer: NodeId, vote: Vote {
    any_has_signature(piles, signer, vote)
      == (any_has_signature(old piles, signer, vote) or has_signature(votes, signer, vote))
  }

  if piles.find_where(pile => pile.content == votes.content) is some(at) {
    piles[at].add_signers(votes)
    return at
  }

  piles.push(votes)
  piles.size - 1
}

// A node prepares one proposal at most in each view.
pub fn Voter.may_prepare(self, proposal: Frozen<Proposal>) -> Bool {
  // It refuses only what the voting rules forbid.
  claim result or any vote in @cast {
    if vote.view == @view {
      vote.choice is :prepare(_)
    } else {
      vote.choice is :commit(_) and not shows_prepared(@certificates, proposal, vote.view, @view)
    }
  }

  @cast.all(vote => match vote.choice {
    :prepare(_) => vote.view != @view
    :commit(_) => vote.view == @view or @was_prepared(proposal, vote.view, @view)
    :replace_leader => true
  })
}

pub fn Voter.was_prepared(self, proposal: Frozen<Proposal>, from: Size, to: Size) -> Bool {
  claim result == shows_prepared(@certificates, proposal, from, to)

  @certificates.any(
    votes => from <= votes.content.view < to and votes.content.choice == :prepare(proposal)
  )
}

// This and the next two return the vote to send, or none if the node mustn't cast it now.
pub fn Voter.prepare(edit self, proposal: Frozen<Proposal>) -> Vote? {
  claim @is_after_casting(old self, result)
  claim (result is not none) == (old self).may_prepare(proposal)
  claim if result is some(vote) { vote.view == @view and vote.choice == :prepare(proposal) }

  if not @may_prepare(proposal) { return none }
  vote = @vote(:prepare(proposal))
  @cast.push(vote)
  vote
}

pub fn Voter.commit(edit self) -> Vote? {
  claim @is_after_casting(old self, result)
  claim if result is some(vote) { vote.choice is :commit(_) }

  if @cast.any(vote => vote.view == @view and vote.choice is :commit(_)) { return none }
  for votes in @certificates {
    if votes.content.view == @view and votes.content.choice is :prepare(proposal) {
      vote = @vote(:commit(proposal))
      @cast.push(vote)
      return vote
    }
  }

  none
}

pub fn Voter.replace_leader(edit self) -> Vote? {
  claim @is_after_casting(old self, result)
  claim if result is some(vote) { vote.choice is :replace_leader }

  if @has_given_up() { return none }
  vote = @vote(:replace_leader)
  @cast.push(vote)
  vote
}

// Whether the node has voted to replace the leader of this view.
pub fn Voter.has_given_up(self) -> Bool { @cast.has(@vote(:replace_leader)) }

fn Voter.vote(self, take choice: Choice) -> Vote { Vote { round: @round, view: @view, choice } }

// A new leader has to propose this again, since some nodes may have committed to it.
pub fn Voter.last_prepared(self) -> Frozen<Proposal>? {
  claim if result is some(proposal) {
    any latest in @certificates {
      latest.content.choice == :prepare(proposal) and every votes in @certificates {
        if votes.content.choice is :prepare(_) { votes.content.view <= latest.content.view }
      }
    }
  } else {
    every votes in @certificates { votes.content.choice is not :prepare(_) }
  }

  prepared = @certificates.filter_map(votes => if votes.content.choice is :prepare(proposal) {
    some((votes.content.view, proposal))
  } else {
    none
  })

  (try prepared.max_by(((view, _)) => view)).1
}

pub data Decision { view: Size, proposal: Frozen<Proposal> }

pub fn Voter.decision(self) -> Decision? {
  claim if result is some(decision) {
    @has_decided(decision.proposal)
  } else {
    every votes in @certificates { votes.content.choice is not :commit(_) }
  }

  for votes in @certificates {
    if votes.content.choice is :commit(proposal) {
      return Decision { view: votes.content.view, proposal }
    }
  }

  none
}
