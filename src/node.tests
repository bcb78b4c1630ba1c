import ./ledger { asks_from }

const keys: List<Key> = signing.issue_keys(4)

fn report(signer: NodeId, take arrivals: Report) -> SignedReport {
  keys[signer].sign(Frozen.of(arrivals))
}

// It's signed by the leader of that round and view, unless another signer is given.
fn offer(round: Size, view: Size, take proposal: Proposal, signer: NodeId? = none) -> Message {
  key = keys[signer else ((round + view) % 4)]
  :offer(key.sign(Offer { round, view, proposal: Frozen.of(proposal) }))
}

fn fair_proposal() -> Proposal {
  Proposal {
    updates: [report(0, [7, 8]), report(1, [7, 8]), report(2, [7, 8]), none],
    batches: [[7], [8]],
  }
}

fn choices(output: Output) -> List<voting.Choice> {
  output.messages.filter_map(message => if message is :votes(votes) {
    some(votes.content.choice)
  } else {
    none
  })
}

fn Node.hear_reports(edit self, now: Duration) {
  for signer in 0..3 { _ = @handle(:message(:report(report(signer, [7, 8]))), now) }
}

fn Node.hear_quorum(edit self, take vote: Vote, now: Duration = 0s) {
  for signer in 0..3 {
    _ = @handle(:message(:votes(keys[signer].cosign(vote))), now)
  }
}

fn commit_vote(round: Size, take proposal: Proposal) -> Vote {
  Vote { round, view: 0, choice: :commit(Frozen.of(proposal)) }
}

test "a node reports its arrivals in order, once each" {
  var node = Node(keys[3], 4, 1s)
  for application in [8, 7, 8] {
    expect node.handle(:application(application), 0s) == Output {}
  }

  expect node.next_alarm() == 1s
  expect node.handle(:alarm, 1s).messages == [:report(report(3, [8, 7]))]
  expect node.next_alarm() is none
}

test "the leader offers the reports that it has, with their batches" {
  var node = Node(keys[0], 4, 1s)
  node.hear_reports(5s)
  expect node.next_alarm() == 7s
  expect node.handle(:alarm, 7s).messages == [offer(0, 0, fair_proposal())]
}

test "a node prepares a fair offer from the leader, and ignores anyone else's" {
  var node = Node(keys[3], 4, 1s)
  expect node.handle(:message(offer(0, 0, fair_proposal(), signer: 1)), 0s) == Output {}
  expect choices(node.handle(:message(offer(0, 0, fair_proposal())), 0s))
    == [:prepare(Frozen.of(fair_proposal()))]
}

test "a node votes out a leader that changes the order" {
  var node = Node(keys[3], 4, 1s)
  reordered = Proposal { ..fair_proposal(), batches: [[8], [7]] }
  output = node.handle(:message(offer(0, 0, reordered)), 0s)
  expect output.events
    == [Event { round: 0, leader: 0, outcome: :refused(:faulty(:wrong_batches)) }]
  expect choices(output) == [:replace_leader]
}

test "a node votes out a leader that's silent, but only if there's work to do" {
  var node = Node(keys[3], 4, 1s)
  expect node.handle(:alarm, 60s) == Output {}
  node.hear_reports(60s)
  expect node.next_alarm() == 68s
  expect choices(node.handle(:alarm, 68s)) == [:replace_leader]
}

test "a node that hears of a later round first publishes the rounds in order" {
  var node = Node(keys[3], 4, 1s)
  longer: Report = [7, 8, 9]
  second = Proposal {
    updates: [report(0, longer), report(1, longer), report(2, longer), none],
    batches: [[9]],
  }

  node.hear_quorum(commit_vote(1, second))
  expect node.replica.ledger.queue == []
  node.hear_quorum(commit_vote(0, fair_proposal()))
  expect node.replica.ledger.queue == [[7], [8], [9]]
}

test "a later arrival joins a report that's due, and doesn't put it off" {
  var node = Node(keys[3], 4, 1s)
  _ = node.handle(:application(9), 0s)
  expect node.handle(:application(7), 999ms) == Output {} and node.next_alarm() == 1s
  expect node.handle(:application(8), 1s).messages == [:report(report(3, [9, 7, 8]))]
}

test "a stranger's report, or one that rewrites an earlier one, stays out of the leader's offer" {
  var node = Node(keys[0], 4, 1s)
  node.hear_reports(0s)
  stranger = signing.issue_keys(5)[4].sign(Frozen.of(Report()))
  for bad in [stranger, report(1, [8, 7, 9]), report(2, [7]), report(3, [])] {
    expect node.handle(:message(:report(bad)), 0s) == Output {}
  }

  expect node.handle(:alarm, 2s).messages == [offer(0, 0, fair_proposal())]
}

test "each leader of a round gets longer than the last" {
  var node = Node(keys[3], 4, 1s)
  node.hear_reports(0s)
  for view in 0..2 {
    node.hear_quorum(Vote { round: 0, view, choice: :replace_leader })
    expect node.next_alarm() == 8s * (view + 2)
  }
}

test "a new leader offers what a quorum has prepared, even if it has other reports or none" {
  var node = Node(keys[1], 4, 1s)
  if each(false, true) {
    for signer in 0..4 {
      _ = node.handle(:message(:report(report(signer, [7, 8, 9]))), 0s)
    }
  }

  node.hear_quorum(Vote { round: 0, view: 0, choice: :prepare(Frozen.of(fair_proposal())) })
  node.hear_quorum(Vote { round: 0, view: 0, choice: :replace_leader })
  expect node.handle(:alarm, 2s).messages == [offer(0, 1, fair_proposal())]
}

test "the first offer for a later round is kept, and backed when that round comes" {
  var node = Node(keys[3], 4, 1s)
  next = Proposal { updates: [none, none, none, report(3, [8, 7])], batches: [] }
  expect node.handle(:message(offer(1, 0, next)), 0s) == Output {}
  expect node.handle(:message(offer(1, 0, fair_proposal())), 0s) == Output {}

  node.hear_quorum(commit_vote(0, fair_proposal()))
  expect node.replica.voter.cast == [Vote { round: 1, view: 0, choice: :prepare(Frozen.of(next)) }]
}

// Applications 7 and 8 wait for the last node's report.
fn split_proposal() -> Proposal {
  Proposal { updates: [report(0, [7, 8]), report(1, [7, 8]), report(2, [8, 7]), none], batches: [] }
}

fn Node.hear_asks(edit self, askers: [NodeId], application: Application) {
  for asks in asks_from(askers, [3], application) { _ = @handle(:message(:asks(asks)), 0s) }
}

fn closing_proposal() -> Proposal {
  Proposal {
    updates: List.filled(4, none),
    closings: Closings { nodes: [3], asks: asks_from([0, 1, 2], [3], 7) },
    batches: [[7], [8]],
  }
}

test "a quorum's asks start a round, even if nothing else is new" {
  var node = Node(keys[1], 4, 1s)
  node.hear_quorum(commit_vote(0, split_proposal()))
  node.hear_asks([0, 1, 1], 7)
  expect node.next_alarm() is none
  node.hear_asks([2], 7)
  expect node.handle(:alarm, 2s).messages == [offer(1, 0, closing_proposal())]
}

test "asks that come before their round are kept, and those that have lapsed start nothing" {
  var node = Node(keys[1], 4, 1s), placing = copy node
  node.hear_asks([0, 1, 2], 7)
  expect node.next_alarm() is none
  node.hear_quorum(commit_vote(0, split_proposal()))
  expect node.next_alarm() == 2s

  placing.hear_asks([0, 1, 2], 7)
  placing.hear_quorum(commit_vote(0, fair_proposal()))
  expect placing.next_alarm() is none and placing.asks == []
}

test "a leader that gets the report in time offers that, and closes nothing" {
  var node = Node(keys[1], 4, 1s)
  node.hear_quorum(commit_vote(0, split_proposal()))
  node.hear_asks([0, 1, 2], 7)
  _ = node.handle(:message(:report(report(3, [7]))), 1s)
  next = Proposal { updates: [none, none, none, report(3, [7])], batches: [[7], [8]] }
  expect node.handle(:alarm, 2s).messages == [offer(1, 0, next)]
}

test "a node drops what it holds of a report that's closed, and ignores later versions" {
  var node = Node(keys[2], 4, 1s)
  node.hear_quorum(commit_vote(0, split_proposal()))
  _ = node.handle(:message(:report(report(3, [8]))), 0s)
  node.hear_quorum(commit_vote(1, closing_proposal()))
  _ = node.handle(:message(:report(report(3, [8, 7]))), 0s)
  expect node.replica.ledger.queue == [[7], [8]] and node.next_alarm() is none
}

fn asks_in(output: Output) -> List<Asks> {
  output.messages.filter_map(message => if message is :asks(asks) {
    some(asks.content.value)
  } else {
    none
  })
}

// At 10s, the node sees a round that leaves 7 and 8 waiting. They're overdue at 110s.
fn watching_node() -> Node {
  var node = Node(keys[2], 4, 1s, close_after: 100s)
  node.hear_quorum(commit_vote(0, split_proposal()), 10s)
  node
}

fn Node.hear_second_round(edit self, take updates: Updates, now: Duration) -> Output {
  vote = commit_vote(1, @replica.ledger.propose(updates))
  var votes = keys[0].cosign(vote)
  for signer in 1..3 { votes.add_signers(keys[signer].cosign(vote)) }
  @handle(:message(:votes(votes)), now)
}

test "a node asks to close a report that lacks an overdue application, and no sooner" {
  var node = watching_node()
  expect node.next_alarm() == 110s
  expect node.handle(:alarm, 110s - 1us) == Output {}
  expect asks_in(node.handle(:alarm, 110s)) == [[[], [], [], [7, 8]]]
  expect node.next_alarm() is none
}

test "a node that isn't told to close reports never asks" {
  var node = Node(keys[2], 4, 1s)
  node.hear_quorum(commit_vote(0, split_proposal()))
  expect node.next_alarm() is none and node.handle(:alarm, 24h) == Output {}
}

test "an application's time starts once a quorum's agreed reports have it, and isn't put off" {
  var node = watching_node()
  _ = node.hear_second_round(
    [report(0, [7, 8, 9, 6]), report(1, [7, 8, 9, 6]), report(2, [8, 7, 9]), none],
    50s,
  )
  expect asks_in(node.handle(:alarm, 110s)) == [[[], [], [], [7, 8]]]
  expect node.next_alarm() == 150s
  expect asks_in(node.handle(:alarm, 150s)) == [[[], [], [], [7, 8, 9]]]
  expect node.next_alarm() is none
}

test "an application that's placed in time is never overdue" {
  var node = watching_node()
  _ = node.hear_second_round([none, none, none, report(3, [7])], 109s)
  expect node.next_alarm() is none and node.handle(:alarm, 110s) == Output {}
}

test "a node doesn't ask for what a newer version lists, even one that a leader left out" {
  var node = watching_node()
  _ = node.handle(:message(:report(report(3, [7]))), 20s)
  _ = node.hear_second_round([report(0, [7, 8, 9]), none, none, none], 21s)
  expect asks_in(node.handle(:alarm, 110s)) == [[[], [], [], [8]]]
}

test "a node passes on the newer version that it holds, and asks once a round rules that out" {
  var node = watching_node()
  _ = node.handle(:message(:report(report(3, [7, 8]))), 109s)
  expect node.handle(:alarm, 110s).messages == [:passed_on(report(3, [7, 8]))]
  expect asks_in(node.hear_second_round([none, none, none, report(3, [9])], 111s))
    == [[[], [], [], [7, 8]]]
}

// The node is in the second round, and holds a version of the last report that lacks 7.
fn node_with_newer_version() -> Node {
  var node = Node(keys[0], 4, 1s)
  node.hear_quorum(commit_vote(0, split_proposal()))
  _ = node.handle(:message(:report(report(3, [8, 9]))), 0s)
  node
}

fn Node.closing_with(self, take version: Report) -> Proposal {
  update = if version.is_empty() { none } else { some(report(3, version)) }
  @replica.ledger.propose([none, none, none, update], closing_proposal().closings)
}

fn Node.backs(edit self, view: Size, proposal: Proposal) -> Bool {
  choices(@handle(:message(offer(1, view, proposal)), 0s)) == [:prepare(Frozen.of(proposal))]
}

test "a node refuses a closing that drops the version that it holds, and passes that on" {
  var node = node_with_newer_version()
  output = node.handle(:message(offer(1, 0, node.closing_with(each([], [8])))), 0s)
  expect output.events == [Event { round: 1, leader: 1, outcome: :refused(:dropped_version) }]
  expect choices(output) == [:replace_leader] and output.messages.has(:passed_on(report(3, [8, 9])))
}

test "a node backs a closing with its own version, a longer one, or one that contradicts it" {
  var node = node_with_newer_version()
  expect node.backs(0, node.closing_with(each([8, 9], [8, 9, 6], [9])))
}

test "a node backs a closing that a quorum has prepared, even if it drops a version" {
  var node = node_with_newer_version()
  node.hear_quorum(Vote { round: 1, view: 0, choice: :prepare(Frozen.of(closing_proposal())) })
  node.hear_quorum(Vote { round: 1, view: 0, choice: :replace_leader })
  version: Report = each([], [8])
  expect node.backs(1, node.closing_with(version)) == version.is_empty()
}

test "a node can't put off its closing with a version that comes after that's duly proposed" {
  var node = node_with_newer_version(), first = closing_proposal()
  has_enough_asks = each(true, false)
  if not has_enough_asks { first.closings.asks.truncate(1) }
  expect not node.backs(0, first)

  _ = node.handle(:message(:report(report(3, [8, 9, 6]))), 0s)
  node.hear_quorum(Vote { round: 1, view: 0, choice: :replace_leader })
  expect not node.backs(1, closing_proposal())
  node.hear_quorum(Vote { round: 1, view: 1, choice: :replace_leader })
  expect node.backs(2, node.closing_with([8, 9])) == has_enough_asks
}

test "a closing that came to nothing in one round excuses nothing in the next" {
  var node = node_with_newer_version()
  expect not node.backs(0, closing_proposal())
  _ = node.hear_second_round([none, none, none, report(3, [9])], 0s)
  _ = node.handle(:message(:report(report(3, [9, 6, 5]))), 0s)
  output = node.handle(:message(offer(2, 0, node.closing_with([9, 6]))), 0s)
  expect choices(output) == [:replace_leader]
}
