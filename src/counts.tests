// The reports of the nodes in `closed` are closed.
pub fn agreed_reports(reports: [Report], closed: [Int]) -> List<AgreedReport> {
  List.filled_by(reports.size, node => AgreedReport {
    listed: reports[node],
    is_closed: closed.has(node),
  })
}

pub fn tally_of(reports: [Report], closed: [Int] = [], returning: [Int] = []) -> Tally {
  Tally(agreed_reports(reports, closed), returning)
}

test "a report counts for the application that it lists first" {
  tally = tally_of([[1, 2], [2, 1], [1, 2]])
  expect tally.before(1, 2) == 2 and tally.before(2, 1) == 1
  expect tally.before(1, 1) == 0
}

test "a report with one of a pair counts for that one, and a report with neither doesn't count" {
  tally = tally_of([[1], [3], []])
  expect tally.before(1, 2) == 1 and tally.before(2, 1) == 0
  expect tally.listing(1) == 1 and tally.listing(2) == 0
  expect tally.applications() == [1, 3]
}

test "listing an application twice gains nothing" {
  tally = tally_of([[1, 2, 1]])
  expect tally.before(1, 2) == 1 and tally.before(2, 1) == 0
  expect tally.listing(1) == 1 and tally.applications() == [1, 2]
}

test "a closed report has a say only on pairs of which it lists one or both" {
  reports: List<Report> = [[1, 2, 3], [1, 3, 2], [1]]
  expect tally_of(reports).margin(2, 3) == -1
  closed = tally_of(reports, closed: [2])
  expect closed.margin(2, 3) == 0 and closed.margin(3, 2) == 0
  expect closed.margin(1, 2) == 3 and closed.margin(2, 1) == -3
}
