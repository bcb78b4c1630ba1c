// The proof would say little if no Run ever got anywhere.
test "a run in which the honest nodes' messages are delivered publishes their queue" {
  var run = Run(signing.issue_keys(4), Set.of([3]), 1s)
  for to in 0..3 {
    for application in [8, 7] { _ = run.step(to, :application(application), 0s) }
  }

  for now in [1s, 3s] {
    var inputs: List<Input> = [:alarm]
    while inputs.pop() is some(input) {
      for to in 0..3 {
        for message in run.step(to, input, now).messages { inputs.push(:message(message)) }
      }
    }
  }

  expect run.nodes[..3].all(member => member.replica.ledger.queue == [[8], [7]])
}
