// Runs the nodes together under a hostile schedule. Messages come in any order, clocks jump, and
// each cheat is two nodes with one key, so it signs conflicting reports, offers and votes.
import random
import ./model
import ./node { Input, Message, Node }
import ./signing

const applications: List<Int> = [0, 1, 2, 3, 4]

type Member { node: Node, is_honest: Bool, unreceived: List<Int>, clock: Duration = 0s }

type World { members: List<Member>, in_flight: List<(Int, Message)> = [], rng: random.Rng }

fn World.new(nodes: Size, seed: u32) -> World {
  var rng = random.new(seed), members = List<Member>()
  keys = signing.issue_keys(nodes)
  cheats = rng.sample(keys, (nodes - 1) / 3)
  for key in keys + cheats {
    unreceived = rng.sample(applications, applications.size)
    members.push(Member { node: Node(key, nodes, 1s), is_honest: not cheats.has(key), unreceived })
  }

  World { members, rng }
}

fn World.give(edit self, at: Int, input: Input) {
  edit member = @members[at]
  for message in member.node.handle(input, member.clock).messages {
    for to in 0..@members.size {
      if @members[at].is_honest or @rng.below(4) > 0 { @in_flight.push((to, message)) }
    }
  }

  queue = @members[at].node.ledger.queue
  for other in @honest() {
    if @members[at].is_honest {
      expect queue.starts_with(other.ledger.queue) or other.ledger.queue.starts_with(queue)
    }
  }
}

fn World.honest(self) -> List<Node> {
  @members.filter(member => member.is_honest).map(member => member.node)
}

fn World.deliver_any(edit self) {
  if @in_flight.is_empty() { return }
  (to, message) = @in_flight.swap_remove(@rng.below(@in_flight.size))
  @give(to, :message(message))
}

fn World.ring_alarm(edit self, at: Int) {
  alarm = @members[at].node.next_alarm() else return
  @members[at].clock = alarm
  @give(at, :alarm)
}

fn World.misbehave(edit self) {
  // Some runs time out all the time, and others seldom.
  patience = @rng.between(5, 60)
  for _ in 0..1500 {
    at = @rng.below(@members.size)
    if @rng.below(100) == 0 and @members[at].unreceived.pop() is some(application) {
      @give(at, :application(application))
    } else if @in_flight.is_empty() or @rng.below(patience) == 0 {
      @ring_alarm(at)
    } else {
      @deliver_any()
    }
  }
}

// From here on, messages are prompt, clocks run at one speed, and the cheats keep no time.
fn World.calm_down(edit self) {
  honest = List.filled_by(@members.size, at => at).filter(at => @members[at].is_honest)
  for at in honest {
    while @members[at].unreceived.pop() is some(application) {
      @give(at, :application(application))
    }
  }

  loop {
    while not @in_flight.is_empty() { @deliver_any() }
    wait = honest.filter_map(at => (try @members[at].node.next_alarm()) - @members[at].clock).min()
      else return
    for at in honest {
      @members[at].clock += wait
      @give(at, :alarm)
    }
  }
}

type Nodes = Int where 4 <= it <= 7

test "honest nodes publish one fair queue, whatever the network and the cheats do" (
  nodes: Nodes,
  seed: u32,
) {
  set_time_limit(120s)
  var world = World(nodes, seed)
  world.misbehave()
  world.calm_down()

  ledger = world.honest()[0].ledger
  expect world.honest()
    .all(other => other.ledger.queue == ledger.queue and other.ledger.reports == ledger.reports)
  for at in 0..nodes {
    if world.members[at].is_honest { expect ledger.reports[at] == world.members[at].node.arrivals }
  }

  // Whatever the cheats go on to report, the published batches stand.
  completed = ledger.reports.map(
    report => report + world.rng.sample(applications, applications.size)
      .filter(application => not report.has(application))
  )
  expect model.final_queue(completed, applications.size)
    .starts_with(model.sorted_batches(ledger.queue))
}
