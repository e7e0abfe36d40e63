test "a table that will take long says so first" {
  contest = Contest { winner: 600_000, loser: 400_000 }
  warn_if_slow(RoundSizes { sizes: [5000, 5000] }, contest)
  warn_if_slow(RoundSizes { sizes: [1_000_001] }, contest)  // This is about to be refused.
  warn_if_slow(RoundSizes { sizes: [1_000_001] }, Contest { ..contest, other: 1 })  // So is this.
  expect Log.line.calls.size == 0
  warn_if_slow(RoundSizes { sizes: [10_000, 10_000] }, contest)
  expect Log.line.calls.size == 1
}
