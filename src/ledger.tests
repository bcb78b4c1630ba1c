import ./counts { Report }
import ./model
import ./signing { NodeId }

pub fn listed(agreed: Ledger) -> List<Report> { agreed.reports.map(report => report.listed) }

// Each node signs its own report. An empty one is left out.
fn signed(reports: [Report]) -> Updates {
  keys = signing.issue_keys(reports.size)
  List.filled_by(reports.size, node => if reports[node].is_empty() {
    none
  } else {
    keys[node].sign(Frozen.of(reports[node]))
  })
}

fn Ledger.agree(edit self, reports: [Report]) { @publish(@propose(signed(reports))) }

test "a pair that waits for a report is placed in a later round" {
  var ledger = Ledger(4)
  ledger.agree([[0, 1, 2], [0, 1, 2], [0, 2, 1], []])
  expect ledger.queue == [[0]]
  ledger.agree([[], [], [], [2, 1, 0]])
  expect model.sorted_batches(ledger.queue) == [[0], [1, 2]]
  expect listed(ledger) == [[0, 1, 2], [0, 1, 2], [0, 2, 1], [2, 1, 0]]
}

test "a leader can't reorder, merge, hold back or add batches" {
  var ledger = Ledger(4)
  honest = ledger.propose(signed([[1, 2], [1, 2], [1, 2], [2, 1]]))
  expect honest.batches == [[1], [2]] and ledger.objection(honest) is none

  wrong: List<List<Batch>> = [[[2], [1]], [[1, 2]], [[1]], [], [[1], [2], [3]], [[1], [], [2]]]
  for claimed in wrong {
    expect ledger.objection(Proposal { ..honest, batches: claimed }) == :wrong_batches
    expect ledger.publish(Proposal { ..honest, batches: claimed }) fails :wrong_batches
  }
}

test "a leader can't give a gallery the preference, or take it away" {
  updates = signed([[1, 2], [1, 2], [2, 1], [2, 1]])
  choices: List<List<Application>> = [[], [1], [2], [1, 2]]
  ledger = Ledger(4, choices[each(0..4)])
  proposal = Ledger(4, choices[each(1, 2)]).propose(updates)
  is_right = proposal.batches[0] == ledger.returning
  expect ledger.objection(proposal) == if is_right { none } else { some(Objection.wrong_batches) }
  expect Ledger(4, [2]).objection(Ledger(4).propose(updates)) == :wrong_batches
}

test "a leader can't pass off its own report as another's" {
  var updates = signed([[2, 1], [1, 2], [1, 2], [1, 2]])
  updates[1] = updates[0]
  expect Ledger(4).propose(updates) fails :forged_report
}

test "a node can't change, shorten or repeat a report that's agreed" {
  var ledger = Ledger(3)
  ledger.agree([[1, 2], [1, 2], [1, 2]])
  expect ledger.agree([[2, 1, 3], [], []]) fails :changed_report
  expect ledger.agree([[1], [], []]) fails :changed_report
  expect ledger.agree([[1, 2], [], []]) fails :changed_report
  expect ledger.agree([[], [], []]) fails :nothing_new
}

test "the agreed reports come from more than two thirds of the nodes" {
  expect Ledger(4).propose(signed([[1], [1], [], []])) fails :too_few_reports
  expect Ledger(4).propose(signed([[1], [1], [1]])) fails :wrong_size
  expect Ledger(4).propose(signed([[1], [1], [1], [1], [1]])) fails :wrong_size
}

test "exactly two thirds isn't enough, but the reports that are already agreed count" {
  var ledger = Ledger(6)
  expect ledger.agree([[1], [1], [1], [1], [], []]) fails :too_few_reports
  ledger.agree([[1], [1], [1], [1], [1], []])
  ledger.agree([[], [], [], [], [], [1]])
  expect listed(ledger) == List.filled(6, [1])
}

// Each of the askers asks to close all of these nodes' reports, for one application.
pub fn asks_from(askers: [NodeId], nodes: [NodeId], application: Int) -> List<SignedAsks> {
  keys = signing.issue_keys(12)
  asks: closing.Asks = List.filled_by(12, node => if nodes.has(node) { [application] } else { [] })
  askers.map(asker => keys[asker].sign(Frozen.of(asks)))
}

fn Ledger.close(
  edit self,
  take nodes: List<NodeId>,
  take asks: List<SignedAsks>,
  reports: [Report] = [],
) {
  updates: Updates = if reports.is_empty() {
    List.filled(@reports.size, none)
  } else {
    signed(reports)
  }

  @publish(@propose(updates, Closings { nodes, asks }))
}

// Application 0 is placed, and 1 and 2 wait for the last node.
fn split_ledger() -> Ledger {
  var ledger = Ledger(5)
  ledger.agree([[0, 1, 2], [0, 1, 2], [0, 2, 1], [0, 2, 1], []])
  ledger
}

test "a quorum's asks close a report with nothing else new, even if their applications differ" {
  var ledger = split_ledger()
  ledger.close([4], asks_from([0, 1], [4], 1) + asks_from([2, 3], [4], 2))
  expect ledger.reports[4] == AgreedReport { is_closed: true }
  expect model.sorted_batches(ledger.queue) == [[0], [1, 2]]
}

test "asks that are too few, repeated, from strangers or for another report close nothing" {
  var ledger = split_ledger()
  extra = each([], asks_from([2], [4], 2), asks_from([5], [4], 1), asks_from([3], [3], 9))
  expect ledger.close([4], asks_from([0, 1, 2], [4], 1) + extra) fails :too_few_asks
  expect ledger.close([5], asks_from([0, 1, 2, 3], [5], 1)) fails :too_few_asks
}

test "an ask lapses once its application is placed, or the report has it" {
  var ledger = split_ledger()
  expect ledger.close([4], asks_from([0, 1, 2, 3], [4], 0)) fails :too_few_asks
  expect ledger.close([3], asks_from([0, 1, 2, 3], [3], 1)) fails :too_few_asks

  asks = asks_from([0, 1, 2, 3], [4], 1)
  expect ledger.close([4], asks, [[], [], [], [], [1]]) fails :too_few_asks
  ledger.close([4], asks, [[], [], [], [], [0]])
  expect ledger.reports[4] == AgreedReport { listed: [0], is_closed: true }
}

test "a closed report never grows, and isn't closed again" {
  var ledger = split_ledger()
  ledger.close([4], asks_from([0, 1, 2, 3], [4], 1))
  expect ledger.agree([[], [], [], [], [2, 1]]) fails :closed_report
  expect ledger.close([4], asks_from([0, 1, 2, 3], [4], 9)) fails :too_few_asks
}

test "fewer than a third of the reports can be closed" {
  (nodes, most) = each((3, 0), (4, 1), (5, 1), (6, 1), (7, 2))
  everyone: List<NodeId> = List.filled_by(nodes, node => node)
  asks = asks_from(everyone, everyone, 9)
  var ledger = Ledger(nodes)
  ledger.agree(List.filled(nodes, [0]))
  expect ledger.close(everyone[..=most], asks) fails :too_many_closed
  for node in 0..most { ledger.close([node], asks) }
  expect ledger.close([most], asks) fails :too_many_closed
}

test "an honest leader closes the shortest of the reports that there's room for" {
  var ledger = Ledger(5)
  ledger.agree([[0, 1], [0, 1], [0, 1], [0], []])
  asks = asks_from([0, 1, 2, 3], [3, 4], 9)
  expect ledger.closings_for(List.filled(5, none), asks).nodes == [4]
  expect ledger.closings_for(signed([[], [], [], [], [9]]), asks).nodes == [3]
  expect ledger.closings_for(List.filled(5, none), asks[1..]) == Closings {}
}
