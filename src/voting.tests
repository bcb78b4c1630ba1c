fn proposal(application: Int) -> Frozen<Proposal> {
  Frozen.of(Proposal { updates: [], batches: [[application]] })
}

// Returns whether the votes completed a certificate.
fn Voter.hear_from(edit self, signers: [Size], view: Size, choice: Choice) -> Bool {
  keys = signing.issue_keys(9)
  var completed = false
  for signer in signers {
    if @hear(keys[signer].cosign(Vote { round: 0, view, choice })) is not none { completed = true }
  }

  completed
}

test "a proposal is prepared, committed to and then decided" {
  var voter = Voter(4, 0)
  expect voter.prepare(proposal(1)) is not none and voter.commit() is none
  expect voter.hear_from([0, 1, 2], 0, :prepare(proposal(1)))
  expect voter.commit() == Vote { round: 0, view: 0, choice: :commit(proposal(1)) }
  expect voter.commit() is none and voter.decision() is none
  expect voter.hear_from([1, 2, 3], 0, :commit(proposal(1)))
  expect voter.decision() == Decision { view: 0, proposal: proposal(1) }
}

test "repeats, strangers and votes for something else don't make a quorum" {
  var voter = Voter(4, 0)
  expect not voter.hear_from([0, 1, 1, 1, 7, 8], 0, :commit(proposal(1)))
  expect not voter.hear_from([2], 0, :commit(proposal(2)))
  expect not voter.hear_from([2], 1, :commit(proposal(1)))
  expect voter.decision() is none
}

test "a node prepares only one of a leader's two proposals" {
  var voter = Voter(4, 0)
  expect voter.prepare(proposal(1)) is not none
  expect voter.prepare(proposal(2)) is none
}

test "it takes a quorum to replace the leader, and the view never goes back" {
  var voter = Voter(4, 0)
  expect voter.replace_leader() is not none and voter.replace_leader() is none
  expect not voter.hear_from([0, 1], 2, :replace_leader) and voter.view == 0
  expect voter.hear_from([2], 2, :replace_leader) and voter.view == 3
  expect voter.hear_from([0, 1, 2], 0, :replace_leader) and voter.view == 3
  expect not voter.has_given_up()
}

test "a node that has committed holds to it, until a quorum prepares something later" {
  var voter = Voter(4, 0)
  expect voter.hear_from([1, 2, 3], 0, :replace_leader)
  expect voter.hear_from([1, 2, 3], 1, :prepare(proposal(1))) and voter.commit() is not none
  expect voter.hear_from([1, 2, 3], 2, :replace_leader)
  expect voter.may_prepare(proposal(1)) and not voter.may_prepare(proposal(2))

  expect voter.hear_from([1, 2, 3], 0, :prepare(proposal(2)))
  expect not voter.may_prepare(proposal(2)) and voter.last_prepared() == proposal(1)

  expect voter.hear_from([1, 2, 3], 2, :prepare(proposal(2)))
  expect voter.may_prepare(proposal(2)) and voter.last_prepared() == proposal(2)
  expect voter.commit() is none
}
