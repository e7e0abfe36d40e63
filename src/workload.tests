import ./helpers { plan }

fn average(workload: Workload) -> F64? { workload.ballots.divide_to_float(workload.over) }

test "a sample that doesn't stop costs the whole pile" {
  // Half of the samples miss the loser's one ballot and stop at 3. The others go on to all 6.
  expect average(expected(plan(5, 1, "3", "5%"))) == 4.5
  expect average(expected(plan(5, 1, "2", "5%"))) == 6.0
}

test "a later round only costs the samples that get that far" {
  // Half stop at 3, and the others have four votes out of five.
  expect average(expected(plan(5, 1, "3,2", "10%"))) == 4.0
}

test "the blanks that are set aside are part of the work" {
  // Seven blanks put one before each vote, on average. Half stop at 3 votes, and the others count
  // all 13.
  expect average(expected(plan(5, 1, "3", "10%", other: 7))) == 9.5
}
