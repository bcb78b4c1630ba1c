// A slow, plain version of the spec's ordering, which calls none of the program's code.

// Whether the node saw `first` before `second`, going by its report.
fn saw_first(report: [Int], first: Int, second: Int) -> Bool {
  for application in report {
    if application == second { return false }
    if application == first { return true }
  }

  false
}

pub fn votes(reports: [List<Int>], first: Int, second: Int) -> Int {
  reports.count(report => saw_first(report, first, second))
}

// A closed report has no say on a pair of which it lists neither.
fn with_say(reports: [List<Int>], closed: [Int], first: Int, second: Int) -> Int {
  List
    .filled_by(reports.size, node => node)
    .count(node => not closed.has(node) or reports[node].has(first) or reports[node].has(second))
}

// An even split goes to a returning gallery over a newcomer.
fn wins(first: Int, second: Int, in_favor: Int, against: Int, returning: [Int]) -> Bool {
  in_favor > against or (in_favor == against and returning.has(first) and not returning.has(second))
}

// The most nodes that could end up putting `second` first.
fn most_against(reports: [List<Int>], closed: [Int], first: Int, second: Int) -> Int {
  with_say(reports, closed, first, second) - votes(reports, first, second)
}

// One application can't come later than another that it doesn't lose to, directly or by a chain.
fn chains(size: Size, does_not_lose: fn(Int, Int) -> Bool) -> List<List<Bool>> {
  var not_later =
    List.filled_by(size, a => List.filled_by(size, b => a == b or does_not_lose(a, b)))
  for via in 0..size {
    for a in 0..size {
      for b in 0..size {
        if not_later[a][via] and not_later[via][b] { not_later[a][b] = true }
      }
    }
  }

  not_later
}

// The queue for complete reports of the applications in `0..size`, with each batch sorted.
pub fn final_queue(reports: [List<Int>], size: Size, returning: [Int] = []) -> List<List<Int>> {
  not_later =
    chains(size, (a, b) => not wins(b, a, votes(reports, b, a), votes(reports, a, b), returning))
  applications = List.filled_by(size, a => a)
  var queue = List<List<Int>>()
  for ahead in 0..size {
    batch = applications.filter(a => not_later[a].count(is_so => not is_so) == ahead)
    if not batch.is_empty() { queue.push(batch) }
  }

  queue
}

// The queue for reports that may be missing or cut short. A tie is placed once it's sure to win
// against everything that's left, including an application that nobody has reported, which is
// taken to be returning. `closed` has the nodes whose reports are closed.
pub fn settled_queue(
  reports: [List<Int>],
  size: Size,
  closed: [Int] = [],
  returning: [Int] = [],
) -> List<List<Int>> {
  not_later = chains(
    size,
    (a, b) => not wins(b, a, most_against(reports, closed, a, b), votes(reports, a, b), returning),
  )
  unreported = size
  preferred = returning + [unreported]
  var queue = List<List<Int>>(), left = List.filled_by(size, a => a)
  loop {
    ties = left.map(a => left.filter(b => not_later[a][b] and not_later[b][a]))
    batch = ties.first_where(
      tie => tie.all(
        a => (left + [unreported]).all(
          b => tie.has(b)
            or wins(a, b, votes(reports, a, b), most_against(reports, closed, a, b), preferred)
        )
      )
    ) else return queue
    left.retain(a => not batch.has(a))
    queue.push(batch)
  }
}

pub fn sorted_batches(queue: [List<Int>]) -> List<List<Int>> { queue.map(batch => batch.sorted()) }
