// The proof that honest nodes hold one queue over any number of rounds. It applies the agreement on
// one round to each in turn. The replicas of the nodes in `cheats` are never looked at.
import ./agreement { are_few, is_possible }
import ./ledger { Proposal }
import ./replica { Replica }
import ./signing { NodeId }
import ./voting { Vote, Voter }

pub spec fn is_honest(node: Int, nodes: Int, cheats: Set<NodeId>) -> Bool {
  0 <= node < nodes and not cheats.has(node)
}

// An honest node's signature counts, at any honest node, only for a vote that it did cast.
pub spec fn are_sound(replicas: [Replica], cheats: Set<NodeId>) -> Bool {
  are_few(cheats, replicas.size) and every node, holder in replicas {
    if not cheats.has(node) {
      holder.voter.nodes == replicas.size and every signer: NodeId, vote: Vote {
        if holder.holds(signer, vote) and is_honest(signer, replicas.size, cheats) {
          replicas[signer].has_cast(vote)
        }
      }
    }
  }
}

// The honest nodes were all told of the same returning galleries.
pub spec fn have_same_returning(replicas: [Replica], cheats: Set<NodeId>) -> Bool {
  every one in 0..replicas.size {
    every other in 0..replicas.size {
      cheats.has(one)
        or cheats.has(other)
        or replicas[one].ledger.returning == replicas[other].ledger.returning
    }
  }
}

// A node that's behind another has the start of its queue and of its reports, and two that are in
// the same round have the same ledger.
pub proof fn ledgers_agree(
  replicas: [Replica],
  cheats: Set<NodeId>,
  behind: NodeId,
  ahead: NodeId,
) {
  require are_sound(replicas, cheats), have_same_returning(replicas, cheats)
  require is_honest(behind, replicas.size, cheats), is_honest(ahead, replicas.size, cheats)
  require replicas[behind].voter.round <= replicas[ahead].voter.round
  claim replicas[ahead].ledger.continues(replicas[behind].ledger)
  claim if replicas[behind].voter.round == replicas[ahead].voter.round {
    replicas[behind].ledger == replicas[ahead].ledger
  }

  rounds_begin_alike(replicas, cheats, behind, ahead, replicas[behind].voter.round)
}

// What a quorum has prepared or decided passes every honest node's check. So publishing it can't
// fail, and nor can a leader be refused for proposing it again.
pub proof fn certified_proposals_pass(
  replicas: [Replica],
  cheats: Set<NodeId>,
  node: NodeId,
  certificate: voting.Votes,
  proposal: Frozen<Proposal>,
) {
  require are_sound(replicas, cheats),
    have_same_returning(replicas, cheats),
    is_honest(node, replicas.size, cheats)
  require replicas[node].voter.certificates.has(certificate)
  require certificate.content.choice == :prepare(proposal)
    or certificate.content.choice == :commit(proposal)
  claim replicas[node].ledger.accepts(proposal.value)

  round = replicas[node].voter.round
  voters = voters_in(replicas, round)
  round_is_possible(replicas, cheats, round)
  prove agreement.is_valid(voters, cheats, certificate)
  backer = agreement.backer(voters, cheats, certificate, proposal)
  prove is_honest(backer, replicas.size, cheats)
  prove any vote in replicas[backer].voter_in(round).cast { vote.choice == :prepare(proposal) }
  prove round <= replicas[backer].voter.round
  prove replicas[backer].ledger_in(round).accepts(proposal.value)
  rounds_begin_alike(replicas, cheats, node, backer, round)
  prove identical(replicas[backer].ledger_in(round), replicas[node].ledger)
}

spec fn voters_in(replicas: [Replica], round: Size) -> [Voter] {
  replicas.map(each_replica => each_replica.voter_in(round))
}

proof fn round_is_possible(replicas: [Replica], cheats: Set<NodeId>, round: Size) {
  require are_sound(replicas, cheats)
  claim is_possible(voters_in(replicas, round), cheats)

  voters = voters_in(replicas, round)
  prove every node, voter in voters {
    every votes in voter.certificates {
      every signer, other in voters {
        if not cheats.has(node) and votes.signers.has(signer) and not cheats.has(signer) {
          other.cast.has(votes.content)
        }
      }
    }
  } by {
    prove votes.content.round == round
    prove replicas[node].holds(signer, votes.content)
  }
}

proof fn rounds_begin_alike(
  replicas: [Replica],
  cheats: Set<NodeId>,
  one: NodeId,
  other: NodeId,
  round: Size,
) {
  require are_sound(replicas, cheats), have_same_returning(replicas, cheats)
  require is_honest(one, replicas.size, cheats), is_honest(other, replicas.size, cheats)
  require round <= replicas[one].voter.round, round <= replicas[other].voter.round
  claim identical(replicas[one].ledger_in(round), replicas[other].ledger_in(round))
  decreases round

  if round > 0 {
    rounds_begin_alike(replicas, cheats, one, other, round - 1)
    round_is_possible(replicas, cheats, round - 1)
    agreement.decisions_agree(voters_in(replicas, round - 1), cheats, one, other)
    prove replicas[one].published_in(round - 1) == replicas[other].published_in(round - 1)

    // The same proposal, published on the same ledger, gives the same queue and the same reports.
    prove replicas[one].ledger_in(round).queue == replicas[other].ledger_in(round).queue
    prove replicas[one].ledger_in(round).reports == replicas[other].ledger_in(round).reports
  }
}
