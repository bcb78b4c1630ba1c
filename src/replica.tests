const keys: List<signing.Key> = signing.issue_keys(4)

// Three of the four nodes report `arrivals`.
fn proposal(arrivals: List<Int>, take batches: List<List<Int>>) -> Frozen<Proposal> {
  updates = keys.map(key => if key.node < 3 { some(key.sign(Frozen.of(arrivals))) } else { none })
  Frozen.of(Proposal { updates, batches })
}

// Returns whether the votes completed a certificate.
fn Replica.hear_commits(
  edit self,
  signers: [Size],
  round: Size,
  decided: Frozen<Proposal>,
) -> Bool {
  var completed = false
  for signer in signers {
    vote = Vote { round, view: 0, choice: :commit(decided) }
    if @hear(keys[signer].cosign(vote)) is not none { completed = true }
  }

  completed
}

test "votes for different rounds don't add up, and early ones are kept for their round" {
  var replica = Replica(4)
  first = proposal([7], [[7]])
  second = proposal([7, 8], [[8]])
  expect not replica.hear_commits([0, 1], 1, second)
  expect not replica.hear_commits([2], 0, second) and replica.publish() is none

  expect replica.hear_commits([0, 1, 2], 0, first)
  expect replica.publish()?.proposal == first and replica.publish() is none
  expect replica.hear_commits([3], 1, second)
  expect replica.publish()?.proposal == second and replica.ledger.queue == [[7], [8]]
}

test "a round that's over can't be played again" {
  var replica = Replica(4)
  first = proposal([7], [[7]])
  expect replica.hear_commits([0, 1, 2], 0, first) and replica.publish() is not none
  expect not replica.hear_commits([0, 1, 2], 0, first) and replica.publish() is none
  expect replica.prepare(first) fails :changed_report
}
