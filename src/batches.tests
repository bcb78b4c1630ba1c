import random
import ./counts { Report, tally_of }
import ./draws { OneToEight }
import ./model

fn queue_of(reports: [Report], closed: [Int] = [], returning: [Int] = []) -> List<Batch> {
  model.sorted_batches(extended(tally_of(reports, closed, returning), []))
}

test "the majority's order is the queue" {
  expect queue_of([[1, 2, 3], [2, 1, 3], [1, 3, 2]]) == [[1], [2], [3]]
}

test "a cycle is one batch, with the others on either side of it" {
  expect queue_of([[0, 1, 2, 3, 4], [0, 2, 3, 1, 4], [0, 3, 1, 2, 4]]) == [[0], [1, 2, 3], [4]]
}

test "an even split is a tie" {
  expect queue_of([[1, 2], [1, 2], [2, 1], [2, 1]]) == [[1, 2]]
}

test "a pair waits if the missing report decides it, and holds up what's behind it" {
  expect queue_of([[0, 1, 2, 3], [0, 2, 1, 3], []]) == [[0]]
  expect queue_of([[1, 2], [1, 2], [2, 1], []]) == []
}

test "an application waits while one that nobody has reported could be ahead of it" {
  expect queue_of([[1], [], []]) == []
  expect queue_of([[1], [1], []]) == [[1]]
}

test "a cycle waits if a missing report could break it" {
  expect queue_of([[1, 2, 3], [1, 2, 3], [2, 3, 1], [3, 1, 2], []]) == []
}

test "an application that one node made up holds up nobody" {
  expect queue_of([[9, 1, 2], [1, 2], [1, 2]]) == [[1], [2]]
}

test "no reports give no queue" { expect queue_of([]) == [] and queue_of([[], []]) == [] }

test "with one of five closed and empty, 3 to 1 wins and 2 to 2 ties" {
  expect queue_of([[1, 2], [1, 2], [1, 2], [2, 1], []], closed: [4]) == [[1], [2]]
  expect queue_of([[1, 2], [1, 2], [2, 1], [2, 1], []], closed: [4]) == [[1, 2]]
}

test "with two of seven closed, 3 to 2 wins, but not while one of them is open" {
  reports: List<Report> = [[1, 2], [1, 2], [1, 2], [2, 1], [2, 1], [], []]
  expect queue_of(reports, closed: [5, 6]) == [[1], [2]]
  expect queue_of(reports, closed: [6]) == []
}

test "a closed report still decides the pairs of which it lists one" {
  expect queue_of([[1, 2], [1, 2], [2, 1], [2, 1], [2]], closed: [4]) == [[2], [1]]
}

test "an even split goes to a returning gallery, unless both are returning" {
  reports: List<Report> = [[1, 2], [1, 2], [2, 1], [2, 1]]
  expect queue_of(reports, returning: [1]) == [[1], [2]]
  expect queue_of(reports, returning: [2]) == [[2], [1]]
  expect queue_of(reports, returning: [1, 2]) == [[1, 2]]
}

test "a cycle of majorities stays tied, whoever is returning" {
  expect queue_of([[1, 2, 3], [2, 3, 1], [3, 1, 2]], returning: [each(1..=3), each(1..=3)])
    == [[1, 2, 3]]
}

test "a cycle through an even split is broken only if that goes the way of the majorities" {
  // 1 beats 2, which beats 3, which is evenly split with 1.
  reports: List<Report> = [[1, 2, 3], [1, 2, 3], [2, 3, 1], [3, 1, 2]]
  expect queue_of(reports, returning: [1]) == [[1], [2], [3]]
  expect queue_of(reports, returning: [each(2, 3)]) == [[1, 2, 3]]
}

test "a returning gallery waits for a missing report only if that could make it lose or tie" {
  reports: List<Report> = [[1, 2], [1, 2], [2, 1], []]
  expect queue_of(reports, returning: [1]) == [[1], [2]]
  expect queue_of(reports, returning: [2]) == []
  expect queue_of(reports, returning: [1, 2]) == []
  expect queue_of([[1, 2], [1, 2], [2, 1], [2, 1], []], returning: [1]) == []
}

test "a returning gallery waits while another that nobody has reported could tie with it" {
  expect queue_of([[1], [1], [], []], returning: [1, 2]) == []
}

fn holdups_of(reports: [Report]) -> List<List<Application>> {
  holdups(tally_of(reports)).map(holdup => holdup.keys().sorted())
}

// This is the example at the top of holdups.stet.
test "a scarce rival holds up a cycle, even once the rest of that is reported" {
  expect holdups_of([[1, 2], [2, 4, 3], [3, 1]]) == [[1, 2, 3, 4], [3, 4]]
  expect queue_of([[1, 2], [2, 4, 3, 1], [3, 1, 2]]) == []
  expect queue_of([[1, 2, 3], [2, 4, 3], [3, 1]]) == [[1, 2, 3]]
}

test "as reports come in, the queue only grows, into the model's" (
  nodes: OneToEight,
  size: OneToEight,
  seed: u32,
) {
  var rng = random.new(seed)
  complete = draws.orders(nodes, size, edit rng)
  returning = draws.some_of(size, each(0, rng.between(1, size)), edit rng)
  expected = model.final_queue(complete, size, returning)

  var reports = List.filled(nodes, List<Application>()), queue = List<Batch>()
  while reports != complete {
    node = rng.below(nodes)
    next = complete[node].get(reports[node].size) else continue
    reports[node].push(next)
    queue = extended(tally_of(reports, [], returning), queue)
    expect expected.starts_with(model.sorted_batches(queue))
    expect model.sorted_batches(queue) == model.settled_queue(reports, size, [], returning)
  }

  expect model.sorted_batches(queue) == expected
}

test "whenever reports are closed, the queue only grows, and ends with everyone placed" (
  nodes: OneToEight,
  size: OneToEight,
  seed: u32,
) {
  var rng = random.new(seed)
  var complete = draws.orders(nodes, size, edit rng)
  to_close = draws.some_of(nodes, rng.below(nodes), edit rng)
  for node in to_close { complete[node].truncate(rng.below(size + 1)) }
  returning = draws.some_of(size, each(0, rng.between(1, size)), edit rng)
  expected = model.final_queue(complete, size, returning)

  var reports = List.filled(nodes, Report()), closed = List<Int>(), queue = List<Batch>()
  while reports != complete or closed.size < to_close.size {
    node = rng.below(nodes)
    if complete[node].get(reports[node].size) is some(next) {
      reports[node].push(next)
    } else if to_close.has(node) {
      closed.push_unique(node)
    }

    queue = extended(tally_of(reports, closed, returning), queue)
    expect expected.starts_with(model.sorted_batches(queue))
    expect model.sorted_batches(queue) == model.settled_queue(reports, size, closed, returning)
  }

  expect model.sorted_batches(queue) == expected
}

fn batch_of(queue: [Batch], application: Application) -> Int {
  queue.find_where(batch => batch.has(application)) else panic("complete reports place everyone")
}

test "returning galleries go first in a tie, but never against a majority" (
  nodes: OneToEight,
  size: OneToEight,
  seed: u32,
) {
  var rng = random.new(seed)
  everyone: List<Application> = List.filled_by(size, a => a)
  reports = draws.orders(nodes, size, edit rng)
  returning = rng.sample(everyone, rng.between(1, size))
  queue = queue_of(reports, returning: returning)
  plain = queue_of(reports)

  for a in everyone {
    tie = plain[batch_of(plain, a)]
    newcomers = tie.filter(member => not returning.has(member))
    has_clash = tie.any(
      member => returning.has(member)
        and newcomers.any(newcomer => 2 * model.votes(reports, newcomer, member) > nodes)
    )
    for b in everyone {
      lead = batch_of(queue, b) - batch_of(queue, a)
      margin = model.votes(reports, a, b) - model.votes(reports, b, a)
      if margin > 0 { expect lead >= 0 }
      if margin == 0 and (returning.has(a) or not returning.has(b)) { expect lead >= 0 }
      if batch_of(plain, a) < batch_of(plain, b) { expect lead > 0 }
      if returning.has(a) and newcomers.has(b) and not has_clash { expect lead > 0 }
    }
  }
}
