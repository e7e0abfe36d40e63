fn Paths.draw_to(edit self, drawn: Int) {
  while @drawn < drawn { @draw() }
}

test "with no round ended, the counts are a row of Pascal's triangle" {
  var paths = Paths.new()
  paths.draw_to(4)
  expect "{paths.by_votes}" == "[1, 4, 6, 4, 1]"
  paths.draw_to(100)
  expect "{paths.by_votes[50]}" == "100891344545564193334812497256"
}

test "a path that has stopped isn't extended" {
  var paths = Paths.new()
  paths.draw_to(2)
  paths.end_round(2)
  paths.draw_to(4)

  // The four paths that begin with two votes for the winner are gone.
  expect "{paths.by_votes}" == "[1, 4, 5, 2]"
}

fn shown(tail: Tail) -> Text { "{tail.sequences} with {tail.votes} or more" }

test "each path stands for every sequence of ballots that follows it" {
  var paths = Paths.new()
  paths.draw_to(3)

  // Of the 6 * 5 * 4 sequences, 6 have three votes, 54 have two, 54 have one and 6 have none.
  tie = VotePool { winner: 3, rest: 3 }
  expect shown(paths.tail(tie, 0, none)) == "120 with 0 or more"
  expect shown(paths.tail(tie, 2, none)) == "60 with 2 or more"
  expect shown(paths.tail(tie, 4, none)) == "0 with 4 or more"
}

test "a limit may be met, but not passed" {
  var paths = Paths.new()
  paths.draw_to(3)
  tie = VotePool { winner: 3, rest: 3 }
  expect shown(paths.tail(tie, 0, Integer.from_int(60))) == "60 with 2 or more"
  expect shown(paths.tail(tie, 0, Integer.from_int(59))) == "6 with 3 or more"
  expect shown(paths.tail(tie, 0, Integer.from_int(5))) == "0 with 4 or more"
}

test "every sequence is counted, even if one side runs out of ballots" {
  pool = VotePool { winner: each(0..5), rest: each(0..5) }
  ballots = pool.winner + pool.rest
  var paths = Paths.new()
  for drawn in 1..=ballots {
    paths.draw()
    expect paths.tail(pool, 0, none).sequences == count_orders(ballots, drawn)
  }
}
