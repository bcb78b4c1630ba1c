// When a report may be closed. It takes signed asks from more than two thirds of the nodes, so a
// leader can't do it alone, and an ask lapses once its reason has gone, so it can't save them up.
import ./batches { Batch, is_placed, placed_in }
import ./counts { AgreedReport, Application }
import ./quorum { is_quorum }
import ./signing { NodeId, Signed, node_ids }

// For each node's report, the overdue applications for which the signer asks to close it.
pub type Asks = List<List<Application>>

pub type SignedAsks = Signed<Frozen<Asks>>

// The nodes whose reports a proposal closes, and the asks that allow it.
pub data Closings { nodes: List<NodeId> = [], asks: List<SignedAsks> = [] }

// An ask counts only while its application is unplaced and the report lacks it.
pub spec fn still_asks(
  signed: SignedAsks,
  node: Int,
  reports: [AgreedReport],
  queue: [Batch],
) -> Bool {
  reports.get(node) is some(report)
    and not report.is_closed
    and signed.content.value.get(node) is some(overdue)
    and any application in overdue {
      not is_placed(queue, application) and not report.listed.has(application)
    }
}

// More than two thirds of all the nodes ask to close this node's report.
pub spec fn is_asked(
  asks: [SignedAsks],
  node: Int,
  reports: [AgreedReport],
  queue: [Batch],
) -> Bool {
  3 * range_list(0, reports.size).count(asker => any signed in asks {
    signed.signer == asker and still_asks(signed, node, reports, queue)
  }) > 2 * reports.size
}

pub spec fn count_closed(reports: [AgreedReport]) -> Int {
  reports.count(report => report.is_closed)
}

// Closing `more` reports would leave fewer than a third closed.
pub spec fn has_room(reports: [AgreedReport], more: Int) -> Bool {
  more == 0 or 3 * (count_closed(reports) + more) < reports.size
}

pub spec fn are_allowed(closings: Closings, reports: [AgreedReport], queue: [Batch]) -> Bool {
  has_room(reports, closings.nodes.size)
    and every node in closings.nodes { is_asked(closings.asks, node, reports, queue) }
}

// How many more reports may be closed.
pub fn room(reports: [AgreedReport]) -> Int {
  claim result >= 0
  claim every more: Size { has_room(reports, more) == (more <= result) }

  max((reports.size - 1) / 3 - reports.count(report => report.is_closed), 0)
}

pub fn Closings.are_asked(self, reports: [AgreedReport], queue: [Batch]) -> Bool {
  claim result == every node in @nodes { is_asked(@asks, node, reports, queue) }

  asked = asked_among(@nodes, @asks, reports, queue)
  @nodes.all(node => asked.has(node))
}

// What an honest leader closes. If there isn't room for all, the shortest reports go first, so that
// a slow node doesn't use up the room that's needed for a silent one.
pub fn chosen(asks: [SignedAsks], reports: [AgreedReport], queue: [Batch]) -> Closings {
  claim are_allowed(result, reports, queue)

  // It closes all that are asked for, unless that would be too many.
  claim every node in 0..reports.size {
    if is_asked(asks, node, reports, queue) {
      result.nodes.has(node) or not has_room(reports, result.nodes.size + 1)
    }
  }

  var nodes = asked_among(node_ids(reports.size), asks, reports, queue)
  nodes.sort_by(node => reports[node].listed.size)
  nodes.truncate(room(reports))
  if nodes.is_empty() { Closings {} } else { Closings { nodes, asks } }
}

// Leaves out the messages whose asks have all lapsed. No ask that has lapsed can count again.
pub fn unlapsed(asks: [SignedAsks], reports: [AgreedReport], queue: [Batch]) -> List<SignedAsks> {
  claim every signed in asks {
    if any node in 0..reports.size { still_asks(signed, node, reports, queue) } {
      result.has(signed)
    }
  }

  if asks.is_empty() { return [] }
  placed = placed_in(queue)
  everyone = node_ids(reports.size)
  asks.filter(signed => everyone.any(node => has_unlapsed_ask(signed, node, reports, placed)))
}

// Those of `nodes` whose reports more than two thirds of all the nodes ask to close.
fn asked_among(
  nodes: [NodeId],
  asks: [SignedAsks],
  reports: [AgreedReport],
  queue: [Batch],
) -> List<NodeId> {
  claim every node: NodeId {
    result.has(node) == (nodes.has(node) and is_asked(asks, node, reports, queue))
  }

  placed = placed_in(queue)
  var asked = List<NodeId>()
  for at, node in nodes {
    invariant every other: NodeId {
      asked.has(other) == (nodes[..at].has(other) and is_asked(asks, other, reports, queue))
    }

    counted = asks.filter(signed => has_unlapsed_ask(signed, node, reports, placed))
    prove every signed in asks {
      counted.has(signed) == still_asks(signed, node, reports, queue)
    }

    proof count_same(
      range_list(0, reports.size),
      asker => any signed in counted { signed.signer == asker },
      asker => any signed in asks {
        signed.signer == asker and still_asks(signed, node, reports, queue)
      },
    )
    if are_from_quorum(counted, reports.size) { asked.push(node) }
  }

  asked
}

pub fn are_from_quorum(asks: [SignedAsks], nodes: Size) -> Bool {
  claim result
    == (3 * range_list(0, nodes).count(asker => any signed in asks { signed.signer == asker })
      > 2 * nodes)

  signers = Set.of(asks.map(signed => signed.signer))
  var count = 0
  for node in 0..nodes {
    if signers.has(node) { count += 1 }
  }

  is_quorum(count, nodes)
}

fn has_unlapsed_ask(
  signed: SignedAsks,
  node: NodeId,
  reports: [AgreedReport],
  placed: Set<Application>,
) -> Bool {
  reports.get(node) is some(report)
    and not report.is_closed
    and signed.content.value.get(node) is some(overdue)
    and overdue.any(
      application => not placed.has(application) and not report.listed.has(application)
    )
}
