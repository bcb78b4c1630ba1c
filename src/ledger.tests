import ./model

pub fn listed(agreed: Ledger) -> List<Report> { agreed.reports.map(report => report.listed) }

// Each node signs its own report. An empty one is left out.
fn signed(reports: [Report]) -> Updates {
  keys = signing.issue_keys(reports.size)
  List.filled_by(reports.size, node => if reports[node].is_empty() {
    none
  } else {
    keys[node].sign(Frozen.of(reports[node]))
  })
}

fn Ledger.agree(edit self, reports: [Report]) { @publish(@propose(signed(reports))) }

test "a pair that waits for a report is placed in a later round" {
  var ledger = Ledger(4)
  ledger.agree([[0, 1, 2], [0, 1, 2], [0, 2, 1], []])
  expect ledger.queue == [[0]]
  ledger.agree([[], [], [], [2, 1, 0]])
  expect model.sorted_batches(ledger.queue) == [[0], [1, 2]]
  expect listed(ledger) == [[0, 1, 2], [0, 1, 2], [0, 2, 1], [2, 1, 0]]
}

test "a leader can't reorder, merge, hold back or add batches" {
  var ledger = Ledger(4)
  honest = ledger.propose(signed([[1, 2], [1, 2], [1, 2], [2, 1]]))
  expect honest.batches == [[1], [2]] and ledger.objection(honest) is none

  wrong: List<List<Batch>> = [[[2], [1]], [[1, 2]], [[1]], [], [[1], [2], [3]], [[1], [], [2]]]
  for claimed in wrong {
    expect ledger.objection(Proposal { ..honest, batches: claimed }) == :wrong_batches
    expect ledger.publish(Proposal { ..honest, batches: claimed }) fails :wrong_batches
  }
}

test "a leader can't pass off its own report as another's" {
  var updates = signed([[2, 1], [1, 2], [1, 2], [1, 2]])
  updates[1] = updates[0]
  expect Ledger(4).propose(updates) fails :forged_report
}

test "a node can't change, shorten or repeat a report that's agreed" {
  var ledger = Ledger(3)
  ledger.agree([[1, 2], [1, 2], [1, 2]])
  expect ledger.agree([[2, 1, 3], [], []]) fails :changed_report
  expect ledger.agree([[1], [], []]) fails :changed_report
  expect ledger.agree([[1, 2], [], []]) fails :changed_report
  expect ledger.agree([[], [], []]) fails :nothing_new
}

test "the agreed reports come from more than two thirds of the nodes" {
  expect Ledger(4).propose(signed([[1], [1], [], []])) fails :too_few_reports
  expect Ledger(4).propose(signed([[1], [1], [1]])) fails :wrong_size
  expect Ledger(4).propose(signed([[1], [1], [1], [1], [1]])) fails :wrong_size
}

test "exactly two thirds isn't enough, but the reports that are already agreed count" {
  var ledger = Ledger(6)
  expect ledger.agree([[1], [1], [1], [1], [], []]) fails :too_few_reports
  ledger.agree([[1], [1], [1], [1], [1], []])
  ledger.agree([[], [], [], [], [], [1]])
  expect listed(ledger) == List.filled(6, [1])
}
