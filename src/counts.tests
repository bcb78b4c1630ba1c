test "a report counts for the application that it lists first" {
  tally = Tally([[1, 2], [2, 1], [1, 2]])
  expect tally.before(1, 2) == 2 and tally.before(2, 1) == 1
  expect tally.before(1, 1) == 0
}

test "a report with one of a pair counts for that one, and a report with neither doesn't count" {
  tally = Tally([[1], [3], []])
  expect tally.before(1, 2) == 1 and tally.before(2, 1) == 0
  expect tally.listing(1) == 1 and tally.listing(2) == 0
  expect tally.applications() == [1, 3]
}

test "listing an application twice gains nothing" {
  tally = Tally([[1, 2, 1]])
  expect tally.before(1, 2) == 1 and tally.before(2, 1) == 0
  expect tally.listing(1) == 1 and tally.applications() == [1, 2]
}
