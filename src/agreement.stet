// The proof that honest nodes never decide a round differently, however messages are delayed and
// whatever the others sign. `voters` has each node's state for one round. Those of the nodes in
// `cheats` are never looked at.
import ./ledger { Proposal }
import ./signing { NodeId }
import ./voting { Vote, Voter, Votes, has_quorum }

pub spec fn are_few(cheats: Set<NodeId>, nodes: Int) -> Bool {
  3 * range_list(0, nodes).count(node => cheats.has(node)) < nodes
}

// Every honest node whose signature is there did cast that vote.
pub spec fn is_genuine(voters: [Voter], cheats: Set<NodeId>, votes: Votes) -> Bool {
  every node, voter in voters {
    if votes.signers.has(node) and not cheats.has(node) { voter.cast.has(votes.content) }
  }
}

pub spec fn is_possible(voters: [Voter], cheats: Set<NodeId>) -> Bool {
  are_few(cheats, voters.size) and every node, voter in voters {
    if not cheats.has(node) {
      voter.nodes == voters.size
        and every votes in voter.certificates { is_genuine(voters, cheats, votes) }
    }
  }
}

pub proof fn decisions_agree(voters: [Voter], cheats: Set<NodeId>, one: NodeId, other: NodeId) {
  require is_possible(voters, cheats)
  require one < voters.size, other < voters.size, not cheats.has(one), not cheats.has(other)
  claim if voters[one].decision() is some(first) and voters[other].decision() is some(second) {
    first.proposal == second.proposal
  }

  // That holds whichever of its certificates a node goes by.
  claim every first: Frozen<Proposal>, second: Frozen<Proposal> {
    if voters[one].has_decided(first) and voters[other].has_decided(second) { first == second }
  }

  prove every first in voters[one].certificates {
    every second in voters[other].certificates {
      if first.content.choice is :commit(_) and second.content.choice is :commit(_) {
        first.content.choice == second.content.choice
      }
    }
  } by {
    if first.content.choice is :commit(a) and second.content.choice is :commit(b) {
      if first.content.view <= second.content.view {
        later_commit_matches(voters, cheats, first, a, second, b)
      } else {
        later_commit_matches(voters, cheats, second, b, first, a)
      }
    }
  }
}

pub spec fn is_valid(voters: [Voter], cheats: Set<NodeId>, votes: Votes) -> Bool {
  has_quorum(votes, voters.size) and is_genuine(voters, cheats, votes)
}

proof fn three_counts(nodes: [Int], one: Set<NodeId>, other: Set<NodeId>, cheats: Set<NodeId>) {
  claim nodes.count(node => one.has(node)) + nodes.count(node => other.has(node))
      <= nodes.size + nodes.count(node => cheats.has(node))
    or any node in nodes { one.has(node) and other.has(node) and not cheats.has(node) }
}

// Two quorums share an honest node, and this is one.
spec fn witness(voters: [Voter], cheats: Set<NodeId>, one: Votes, other: Votes) -> Int {
  claim if are_few(cheats, voters.size)
      and is_valid(voters, cheats, one)
      and is_valid(voters, cheats, other) {
    0 <= result < voters.size
      and not cheats.has(result)
      and voters[result].cast.has(one.content)
      and voters[result].cast.has(other.content)
  }

  proof three_counts(range_list(0, voters.size), one.signers, other.signers, cheats)

  range_list(0, voters.size).first_where(
    node => one.signers.has(node) and other.signers.has(node) and not cheats.has(node)
  ) else 0
}

// Some honest node prepared whatever a quorum has prepared or committed to, and this is one.
pub spec fn backer(
  voters: [Voter],
  cheats: Set<NodeId>,
  votes: Votes,
  proposal: Frozen<Proposal>,
) -> Int {
  claim if is_possible(voters, cheats)
      and is_valid(voters, cheats, votes)
      and (votes.content.choice == :prepare(proposal)
        or votes.content.choice == :commit(proposal)) {
    0 <= result < voters.size
      and not cheats.has(result)
      and any vote in voters[result].cast { vote.choice == :prepare(proposal) }
  }

  signer = witness(voters, cheats, votes, votes)
  if votes.content.choice is :prepare(_) { return signer }
  voter = voters.get(signer) else return 0
  grounds = voter.certificates.first_where(known => known.content.choice == :prepare(proposal))
    else return 0
  witness(voters, cheats, grounds, grounds)
}

// Once a quorum has committed to a proposal, no quorum prepares another in that view or a later
// one.
proof fn later_prepare_matches(
  voters: [Voter],
  cheats: Set<NodeId>,
  commit: Votes,
  decided: Frozen<Proposal>,
  prepare: Votes,
  prepared: Frozen<Proposal>,
) {
  require is_possible(voters, cheats),
    is_valid(voters, cheats, commit),
    is_valid(voters, cheats, prepare)
  require commit.content.choice == :commit(decided), prepare.content.choice == :prepare(prepared)
  require commit.content.view <= prepare.content.view
  claim prepared == decided
  decreases prepare.content.view

  view = commit.content.view
  voter = voters[witness(voters, cheats, commit, prepare)]
  if prepare.content.view == view {
    prove voting.shows_prepared(voter.certificates, decided, view, view + 1)
    if voter.certificates.first_where(
      votes => votes.content.view == view and votes.content.choice == :prepare(decided)
    ) is some(grounds) {
      both = voters[witness(voters, cheats, grounds, prepare)]
      prove both.cast.has(grounds.content) and both.cast.has(prepare.content)
      prove voting.prepares_once(both.cast)
    }
  } else {
    prove voting.shows_prepared(voter.certificates, prepared, view, prepare.content.view)
    if voter.certificates.first_where(
      votes => view <= votes.content.view < prepare.content.view
        and votes.content.choice == :prepare(prepared)
    ) is some(grounds) {
      later_prepare_matches(voters, cheats, commit, decided, grounds, prepared)
    }
  }
}

proof fn later_commit_matches(
  voters: [Voter],
  cheats: Set<NodeId>,
  commit: Votes,
  decided: Frozen<Proposal>,
  later: Votes,
  decided_later: Frozen<Proposal>,
) {
  require is_possible(voters, cheats),
    is_valid(voters, cheats, commit),
    is_valid(voters, cheats, later)
  require commit.content.choice == :commit(decided), later.content.choice == :commit(decided_later)
  require commit.content.view <= later.content.view
  claim decided_later == decided

  view = later.content.view
  voter = voters[witness(voters, cheats, later, later)]
  if voter.certificates.first_where(
    votes => votes.content.view == view and votes.content.choice == :prepare(decided_later)
  ) is some(grounds) {
    later_prepare_matches(voters, cheats, commit, decided, grounds, decided_later)
  }
}
