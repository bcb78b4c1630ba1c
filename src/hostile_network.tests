// Runs the nodes together under a hostile schedule. Messages come in any order, nodes are cut off
// for a while, and clocks jump. Each cheat is two nodes with one key, so it signs conflicting
// reports and offers, votes for every offer that's made, asks to close every report, and leaves out
// the newer versions of those that it closes.
import random
import ./changes { SignedReport, adds_to }
import ./draws { FourToSeven }
import ./ledger { listed }
import ./model
import ./node { Event, Input, Message, Node, Offer, Output }
import ./signing
import ./voting { Choice, Vote }

const applications: List<Int> = [0, 1, 2, 3, 4]

type Member {
  node: Node,
  is_honest: Bool,
  unreceived: List<Int>,
  clock: Duration = 0s,
  // The size of the longest report that each node has delivered to this one.
  delivered: Map<Int, Int> = Map(),
}

type World {
  members: List<Member>,
  cheats: List<signing.Key>,
  rng: random.Rng,
  in_flight: List<(Int, Message)> = [],
  // Messages that won't arrive until the network calms down.
  held: List<(Int, Message)> = [],
  hostility: Int = 0,
  last_reports: Map<Int, SignedReport> = Map(),
  // Who has asked to close whose report.
  asked: Set<(Int, Int)> = Set(),
  // For a round and a node, how much of its report all the honest nodes had received when its
  // closing was first proposed.
  owed: Map<(Int, Int), Int> = Map(),
}

fn World.new(nodes: Size, seed: u32, returning: [Int], close_after: Duration? = none) -> World {
  var rng = random.new(seed), members = List<Member>()
  keys = signing.issue_keys(nodes)
  cheats = rng.sample(keys, (nodes - 1) / 3)
  for key in keys + cheats {
    unreceived = draws.order(applications.size, edit rng)
    members.push(Member {
      node: Node(key, nodes, 1s, close_after, returning),
      is_honest: not cheats.has(key),
      unreceived,
    })
  }

  var world = World { members, cheats, rng }
  for key in cheats {
    world.send(:asks(key.sign(Frozen.of(List.filled(nodes, applications)))), false)
  }

  world
}

// Every input goes through here, so that the rules are checked after each.
fn World.step(edit self, at: Int, input: Input) {
  output = @members[at].receive(input)
  for message in output.messages {
    @send(message, @members[at].is_honest)
    if message is :offer(offer) { @note_closings(offer.content) }
    @play_cheats(at, message)
  }

  @expect_closings_were_asked_for(at)
  @expect_closings_keep_what_was_delivered(at, output.events)
  if @members[at].is_honest { @expect_one_queue(at) }
}

fn Member.receive(edit self, input: Input) -> Output {
  if input is :message(:report(report)) {
    edit size = @delivered.get_or_insert(report.signer, 0)
    size = max(size, report.content.value.size)
  }

  @node.handle(input, @clock)
}

fn World.expect_closings_were_asked_for(self, at: Int) {
  reports = @members[at].node.replica.ledger.reports
  for node, report in reports {
    if report.is_closed {
      expect 3 * @asked.count(((_, asked)) => asked == node) > 2 * reports.size
    }
  }
}

fn World.expect_closings_keep_what_was_delivered(self, at: Int, events: [Event]) {
  reports = @members[at].node.replica.ledger.reports
  for event in events {
    :agreed(addition) = event.outcome else continue
    for node in addition.closed.filter(node => not @cheats.any(cheat => cheat.node == node)) {
      expect @owed.get((event.round, node)) is some(size) and reports[node].listed.size >= size
    }
  }
}

fn World.expect_one_queue(self, at: Int) {
  queue = @members[at].node.replica.ledger.queue
  for other in @honest() {
    expect queue.starts_with(other.replica.ledger.queue)
      or other.replica.ledger.queue.starts_with(queue)
  }
}

fn World.note_closings(edit self, offer: Offer) {
  for node in offer.proposal.closings.nodes {
    sizes = @members.filter_map(member => if member.is_honest {
      some(member.delivered.get(node) else 0)
    } else {
      none
    })

    _ = @owed.get_or_insert((offer.round, node), sizes.min() else panic("some node is honest"))
  }
}

fn World.send(edit self, message: Message, is_from_honest: Bool) {
  if message is :asks(asks) {
    for node, overdue in asks.content.value {
      if not overdue.is_empty() { @asked.add((asks.signer, node)) }
    }
  }

  // The worst case is that one node sees a decision, while the rest go on to another leader.
  is_commit = message is :votes(votes) and votes.content.choice is :commit(_)
  is_held = @rng.below(if is_commit { 30 } else { 300 }) < @hostility
  for to in 0..@members.size {
    if not is_from_honest and @rng.below(4) == 0 { continue }
    if is_held and to != 0 { @held.push((to, message)) } else { @in_flight.push((to, message)) }
  }
}

// What the cheats do on seeing a message from the member `at`.
fn World.play_cheats(edit self, at: Int, message: Message) {
  if message is :report(report) { @last_reports[report.signer] = report }
  :offer(offer) = message else return
  @back_blindly(offer.content)
  if not @members[at].is_honest {
    @offer_afresh(at, offer)
    @close_short(at, offer)
  }
}

// A cheat that leads also makes a new offer, even if an earlier one may have been decided.
fn World.offer_afresh(edit self, at: Int, first: signing.Signed<Offer>) {
  agreed = @members[at].node.replica.ledger
  updates = List.filled_by(
    agreed.reports.size,
    node => if @last_reports.get(node) is some(report)
        and adds_to(report.content.value, agreed.reports[node].listed) {
      some(report)
    } else {
      none
    },
  )
  @offer_too(first, agreed.propose(updates) catch _ { return })
}

// It also offers to close the same reports without their newer versions.
fn World.close_short(edit self, at: Int, first: signing.Signed<Offer>) {
  closings = first.content.proposal.closings
  if closings.nodes.is_empty() { return }
  var updates = first.content.proposal.updates
  for node in closings.nodes { updates[node] = none }
  proposal = @members[at].node.replica.ledger.propose(updates, closings) catch _ { return }
  @offer_too(first, proposal)
}

fn World.offer_too(edit self, first: signing.Signed<Offer>, take proposal: ledger.Proposal) {
  key = @cheats.first_where(cheat => cheat.node == first.signer)
    else panic("only a cheat does this")
  second = Offer { ..first.content, proposal: Frozen.of(proposal) }
  @send(:offer(key.sign(second)), false)
  @back_blindly(second)
}

fn World.back_blindly(edit self, offer: Offer) {
  for key in copy @cheats {
    for choice in [Choice.prepare(offer.proposal), Choice.commit(offer.proposal)] {
      @send(:votes(key.cosign(Vote { round: offer.round, view: offer.view, choice })), false)
    }
  }
}

fn World.honest(self) -> List<Node> {
  @members.filter(member => member.is_honest).map(member => member.node)
}

fn World.deliver_any(edit self) {
  if @in_flight.is_empty() { return }
  (to, message) = @in_flight.swap_remove(@rng.below(@in_flight.size))
  @step(to, :message(message))
}

fn World.ring_alarm(edit self, at: Int) {
  alarm = @members[at].node.next_alarm() else return
  @members[at].clock = alarm
  @step(at, :alarm)
}

fn World.misbehave(edit self) {
  // Some runs time out all the time, and others seldom.
  patience = @rng.between(5, 60)
  @hostility = @rng.below(40)
  for _ in 0..3000 {
    at = @rng.below(@members.size)
    if @rng.below(100) == 0 and @members[at].unreceived.pop() is some(application) {
      @step(at, :application(application))
    } else if @in_flight.is_empty() or @rng.below(patience) == 0 {
      @ring_alarm(at)
    } else if @rng.below(100) == 0 and not @held.is_empty() {
      @in_flight.push(@held.swap_remove(@rng.below(@held.size)))
    } else {
      @deliver_any()
    }
  }
}

// From here on, messages are prompt, clocks run at one speed, and the cheats keep no time.
fn World.calm_down(edit self, until: Duration? = none) {
  @hostility = 0
  @in_flight.append(replace(edit @held, []))
  honest = List.filled_by(@members.size, at => at).filter(at => @members[at].is_honest)
  for at in honest {
    while @members[at].unreceived.pop() is some(application) {
      @step(at, :application(application))
    }
  }

  loop {
    while not @in_flight.is_empty() { @deliver_any() }
    wait = honest.filter_map(at => (try @members[at].node.next_alarm()) - @members[at].clock).min()
      else return
    if until is some(end) and @members[honest[0]].clock + wait > end { return }
    for at in honest {
      @members[at].clock += wait
      @step(at, :alarm)
    }
  }
}

test "honest nodes publish one fair queue, whatever the network and the cheats do" (
  nodes: FourToSeven,
  seed: u32,
) {
  set_time_limit(120s)
  returning: List<Int> = each([], [1, 3])
  var world = World(nodes, seed, returning)
  world.misbehave()
  world.calm_down()

  agreed = world.honest()[0].replica.ledger
  expect world.honest().all(
    other => other.replica.ledger.queue == agreed.queue
      and other.replica.ledger.reports == agreed.reports
  )
  for at in 0..nodes {
    if world.members[at].is_honest {
      expect agreed.reports[at].listed == world.members[at].node.arrivals
    }
  }

  // Whatever the cheats go on to report, the published batches stand.
  completed = listed(agreed).map(
    report => report + draws.order(applications.size, edit world.rng)
      .filter(application => not report.has(application))
  )
  expect model.final_queue(completed, applications.size, returning)
    .starts_with(model.sorted_batches(agreed.queue))
}

test "closing keeps one fair queue, and nobody waits while another report could be closed" (
  nodes: FourToSeven,
  seed: u32,
) {
  set_time_limit(120s)
  returning: List<Int> = each([], [1, 3])
  var world = World(nodes, seed, returning, close_after: 1s * (1 + seed % 40))
  world.misbehave()
  world.calm_down()

  agreed = world.honest()[0].replica.ledger
  expect world.honest().all(other => other.replica.ledger == agreed)
  closed = signing.node_ids(nodes).filter(node => agreed.reports[node].is_closed)
  expect 3 * closed.size < nodes
  expect model.sorted_batches(agreed.queue)
    == model.settled_queue(listed(agreed), applications.size, closed, returning)
  expect agreed.queue.sum(batch => batch.size) == applications.size
    or 3 * (closed.size + 1) >= nodes
}

test "a node that dies as it sends its report holds up nobody, whoever received that" {
  keys = signing.issue_keys(5)
  members = keys[..4].map(key => Member {
    node: Node(key, 5, 1s, close_after: 1m),
    is_honest: true,
    unreceived: if key.node < 2 { [0, 1] } else { [1, 0] },
  })

  var world = World { members, cheats: [], rng: random.new(1) }
  world.calm_down(until: 30s)
  receivers = each(0..16)
  for to in 0..4 {
    if (receivers >> to) % 2 == 1 {
      world.step(to, :message(:report(keys[4].sign(Frozen.of([1, 0])))))
    }
  }

  world.calm_down()
  expected: List<List<Int>> = if receivers == 0 { [[0, 1]] } else { [[1], [0]] }
  expect world.honest().all(node => model.sorted_batches(node.replica.ledger.queue) == expected)
}

// Nodes 6 and 7 die as they send reports that don't list what's overdue. All the others are needed
// for a quorum, and no leader need hold both reports.
test "nodes that die as they send their reports are closed with those, whoever received them" {
  keys = signing.issue_keys(7)
  members = keys[..5].map(key => Member {
    node: Node(key, 7, 1s, close_after: 1m),
    is_honest: true,
    unreceived: if key.node < 2 { [0, 1, 2] } else { [1, 0, 2] },
  })

  var world = World { members, cheats: [], rng: random.new(1) }
  world.calm_down(until: 30s)
  world.step(each(0..5), :message(:report(keys[5].sign(Frozen.of([2])))))
  world.step(each(0..5), :message(:report(keys[6].sign(Frozen.of([2])))))
  world.calm_down(until: 1h)
  expect world.honest().all(node => node.replica.ledger.queue == [[2], [0], [1]])
  expect listed(world.honest()[0].replica.ledger)[5..] == [[2], [2]]
}
