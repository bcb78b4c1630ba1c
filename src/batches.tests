import random
import ./model

fn queue_of(take reports: List<Report>) -> List<Batch> {
  model.sorted_batches(extended(Tally(reports), []))
}

test "the majority's order is the queue" {
  expect queue_of([[1, 2, 3], [2, 1, 3], [1, 3, 2]]) == [[1], [2], [3]]
}

test "a cycle is one batch, with the others on either side of it" {
  expect queue_of([[0, 1, 2, 3, 4], [0, 2, 3, 1, 4], [0, 3, 1, 2, 4]]) == [[0], [1, 2, 3], [4]]
}

test "an even split is a tie" {
  expect queue_of([[1, 2], [1, 2], [2, 1], [2, 1]]) == [[1, 2]]
}

test "a pair waits if the missing report decides it, and holds up what's behind it" {
  expect queue_of([[0, 1, 2, 3], [0, 2, 1, 3], []]) == [[0]]
  expect queue_of([[1, 2], [1, 2], [2, 1], []]) == []
}

test "an application waits while one that nobody has reported could be ahead of it" {
  expect queue_of([[1], [], []]) == []
  expect queue_of([[1], [1], []]) == [[1]]
}

test "a cycle waits if a missing report could break it" {
  expect queue_of([[1, 2, 3], [1, 2, 3], [2, 3, 1], [3, 1, 2], []]) == []
}

test "an application that one node made up holds up nobody" {
  expect queue_of([[9, 1, 2], [1, 2], [1, 2]]) == [[1], [2]]
}

test "no reports give no queue" { expect queue_of([]) == [] and queue_of([[], []]) == [] }

type Few = Int where 1 <= it <= 8

test "as reports come in, the queue only grows, into the model's" (
  nodes: Few,
  size: Few,
  seed: u32,
) {
  var rng = random.new(seed)
  complete = List.filled_by(nodes, _ => rng.sample(List.filled_by(size, a => a), size))
  expected = model.final_queue(complete, size)

  var reports = List.filled(nodes, List<Application>()), queue = List<Batch>()
  while reports != complete {
    node = rng.below(nodes)
    next = complete[node].get(reports[node].size) else continue
    reports[node].push(next)
    queue = extended(Tally(reports), queue)
    expect expected.starts_with(model.sorted_batches(queue))
    expect model.sorted_batches(queue) == model.settled_queue(reports, size)
  }

  expect model.sorted_batches(queue) == expected
}
