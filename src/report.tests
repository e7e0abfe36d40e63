import ./helpers { plan }

expect exact_risk(plan(5, 1, "3", "5%")).ends_with(": 6/120\n")

test "the exact risk counts sequences of the tie's votes, however far the rounds go" {
  expect exact_risk(plan(6, 1, "3,4", "10%")).ends_with(": 36/720\n")
  expect exact_risk(plan(1, 0, "1", "10%")).ends_with(": 0/1\n")
}
