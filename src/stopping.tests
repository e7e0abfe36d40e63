import ./helpers { plan }

fn Table.thresholds(self) -> List<Int> { @rounds.map(round => round.needed) }

fn Table.tie_risk(self) -> Text {
  chance = @chances[@chances.size - 1].if_tied
  "{chance.sequences}/{chance.out_of}"
}

test "the risk may be met exactly, but not passed" {
  // Three votes out of three is one sequence in twenty, from a tie of six ballots.
  expect plan(5, 1, "3", "5%").thresholds() == [3]
  expect plan(5, 1, "3", "5%").tie_risk() == "6/120"
  expect plan(5, 1, "3", "4.9999999999999999%").thresholds() == [4]
}

test "a share that one round can't use passes to the next" {
  expect plan(5, 1, "1,2", "5%").thresholds() == [2, 3]
}

test "a round that draws the whole pile asks for a majority, at no risk" {
  expect plan(6, 4, "10", "5%").thresholds() == [6]
  expect plan(6, 5, "11", "5%").thresholds() == [6]
  expect plan(6, 4, "10", "5%").tie_risk() == "0/3628800"
}

test "however high the risk, the winner needs a clear lead in the sample" {
  expect plan(60, 40, "10,11", "99%").thresholds() == [7, 13]
  expect plan(60, 40, "99", "99%").thresholds() == [50]  // Both sides of the limit are 99.
  expect plan(1, 0, "1", "99%").thresholds() == [1]
  expect plan(1 << 56, 1 << 55, "400", "99%").thresholds() == [210]
}

test "a contest that no sample can confirm is refused" {
  expect plan(50, 50, "10", "5%") fails Unplannable.not_ahead
  expect plan(0, 0, "1", "5%") fails Unplannable.not_ahead
  expect plan(60, 40, "50,51", "5%") fails Unplannable.too_few_ballots
  expect plan(60, 40, "50,51", "5%", other: 500) fails Unplannable.too_few_votes
}

test "blanks never stand in the way of a table, and the tie doesn't rely on their number" {
  expect plan(50, 45, "10", "5%", other: 5).thresholds() == plan(55, 45, "10", "5%").thresholds()
  expect plan(1, 0, "1", "5%", other: 1 << 56).thresholds() == [2]
}
