// At each of these times, the alarms ring, and all that the three honest nodes send is delivered.
fn Run.deliver_at(edit self, times: [Duration]) {
  for now in times {
    var inputs: List<Input> = [:alarm]
    while inputs.pop() is some(input) {
      for to in 0..3 {
        for message in @step(to, input, now).messages { inputs.push(:message(message)) }
      }
    }
  }
}

// The proof would say little if no Run ever got anywhere.
test "a run in which the honest nodes' messages are delivered publishes their queue" {
  var run = Run(signing.issue_keys(4), Set.of([3]), 1s)
  for to in 0..3 {
    for application in [8, 7] { _ = run.step(to, :application(application), 0s) }
  }

  run.deliver_at([1s, 3s])
  expect run.nodes[..3].all(member => member.replica.ledger.queue == [[8], [7]])
}

test "a run in which a cheat stays silent closes its report" {
  var run = Run(signing.issue_keys(4), Set.of([3]), 1s, close_after: 10s)
  for to in 0..3 {
    for application in if to == 0 { [7, 8] } else { [8, 7] } {
      _ = run.step(to, :application(application), 0s)
    }
  }

  run.deliver_at([1s, 3s, 13s, 15s])
  expect run.nodes[..3].all(
    member => member.replica.ledger.reports[3].is_closed
      and member.replica.ledger.queue == [[8], [7]]
  )
}
