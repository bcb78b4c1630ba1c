// Runs the nodes on a simulated network, until none has anything left to do. Each message takes a
// random time, so they overtake each other, but none is lost. The same seed gives the same run.
import random
import ./bias { Bias, Cheat }
import ./counts { Application }
import ./ledger { Ledger }
import ./node { Event, Input, Message, Node }
import ./signing { NodeId }

// When a gallery sends its application to all the nodes, or exactly when each node receives it.
pub type Timing = sent(Duration) | arrives(List<Duration>)

pub data Settings {
  nodes: Size,
  seed: Int = 1,
  max_delay: Duration = 100ms,
  // What the nodes take the longest delay to be. If it's none, they know it.
  pace: Duration? = none,
  // These still receive applications, but can't talk to other nodes until `back_at`, if ever.
  offline: List<NodeId> = [],
  back_at: Duration? = none,
  bias: Bias? = none,
  // How long an application may wait before the nodes ask to close the reports that lack it.
  close_after: Duration? = none,
  // Last year's exhibitors, which every node knows from the start.
  returning: List<Application> = [],
}
  where nodes > 0,
    max_delay >= 0s,
    bias is none or nodes > 1,
    not (close_after is some(time) and time <= 0s)

// The first node is the one that may be biased, since it's the first to lead.
pub fn Settings.is_biased(self, node: NodeId) -> Bool { node == 0 and @bias is not none }

// The node whose account of the run is the most useful.
pub fn Settings.witness(self) -> NodeId {
  for node in 0..@nodes {
    if not @offline.has(node) and not @is_biased(node) { return node }
  }

  @nodes - 1
}

pub data TimedEvent { time: Duration, event: Event }

// What one node ended with, and what it saw on the way.
pub data History { ledger: Ledger, events: List<TimedEvent> }

pub type OutOfTime {}

// A Duration stops growing soon after this, and then every timeout would be due at once.
const end_of_time = 24h * 365 * 36_000

// Deliveries that are due at the same time are made in the order of their `serial`. Those of one
// broadcast share their input, since a certificate grows with the number of nodes.
type Delivery { time: Duration, serial: Int, to: NodeId, input: Frozen<Input> }

type Host { node: Node, cheat: Cheat?, alarm: Duration? = none, events: List<TimedEvent> = [] }

type Network { settings: Settings, rng: random.Rng, due: Heap<Delivery> = Heap(), sent: Int = 0 }

// An application is known by its index in `timings`. Returns each node's history.
pub fn run(settings: Settings, timings: [Timing]) -> List<History> {
  require timings.all(timing => if timing is :arrives(times) {
    times.size == settings.nodes
  } else {
    true
  })

  pace = settings.pace else max(settings.max_delay, 1ms)
  var hosts = signing.issue_keys(settings.nodes).map(key => Host {
    node: Node(key, settings.nodes, pace, settings.close_after, settings.returning),
    cheat: if settings.is_biased(key.node) {
      settings.bias.map(bias => Cheat(key, bias))
    } else {
      none
    },
  })

  var network = Network { settings, rng: random.new(settings.seed) }
  for to in 0..settings.nodes { network.send_applications(to, timings) }

  while network.due.pop(is_earlier) is some(delivery) {
    if delivery.time >= end_of_time {
      // A very long `close_after` leaves alarms behind for applications that were placed in time.
      if settings.close_after is not none and hosts[delivery.to].has_no_use_for(delivery) {
        continue
      }

      fail OutOfTime {}
    }

    hosts[delivery.to].receive(delivery, edit network)
  }

  hosts.map(host => History { ledger: host.node.replica.ledger, events: host.events })
}

fn is_earlier(one: Delivery, other: Delivery) -> Bool {
  (one.time, one.serial) < (other.time, other.serial)
}

fn Host.has_no_use_for(self, delivery: Delivery) -> Bool {
  delivery.input.value is :alarm and @alarm is none
}

fn Host.receive(edit self, delivery: Delivery, edit network: Network) {
  now = delivery.time
  output = @node.handle(delivery.input.value, now)
  for event in output.events { @events.push(TimedEvent { time: now, event }) }
  for message in output.messages { @broadcast(delivery.to, message, now, edit network) }

  // An alarm that's no longer needed is left to ring, which does no harm.
  alarm = @node.next_alarm()
  if alarm != @alarm and alarm is some(time) {
    network.schedule(time, delivery.to, Frozen.of(:alarm))
  }

  @alarm = alarm
}

fn Host.broadcast(self, from: NodeId, message: Message, now: Duration, edit network: Network) {
  honest = Frozen.of(Input.message(message))
  for to in 0..network.settings.nodes {
    if @cheat is some(cheat) {
      for tampered in cheat.tamper(message, to, @node.replica.ledger) {
        network.send(from, to, Frozen.of(:message(tampered)), now)
      }
    } else {
      network.send(from, to, honest, now)
    }
  }
}

// They're shuffled so that a place in the list doesn't favor one of two that arrive together.
fn Network.send_applications(edit self, to: NodeId, timings: [Timing]) {
  var applications: List<Application> = List.filled_by(timings.size, application => application)
  @rng.shuffle(edit applications)
  for application in applications {
    time = match timings[application] {
      :sent(sent) => sent + @delay()
      :arrives(times) => times[to]
    }

    @schedule(time, to, Frozen.of(:application(application)))
  }
}

fn Network.send(edit self, from: NodeId, to: NodeId, message: Frozen<Input>, now: Duration) {
  if from == to {
    @schedule(now, to, message)
    return
  }

  var leaves = now
  if @settings.offline.has(from) or @settings.offline.has(to) {
    leaves = max(now, @settings.back_at else return)
  }

  @schedule(leaves + @delay(), to, message)
}

fn Network.delay(edit self) -> Duration { 1us * @rng.between(0, @settings.max_delay.micros()) }

fn Network.schedule(edit self, time: Duration, to: NodeId, take input: Frozen<Input>) {
  @due.push(Delivery { time, serial: @sent, to, input }, is_earlier)
  @sent += 1
}
