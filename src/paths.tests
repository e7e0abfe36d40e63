fn Paths.draw_to(edit self, drawn: Int) {
  while @drawn < drawn { @draw() }
}

test "with no round ended, the counts are a row of Pascal's triangle" {
  var paths = Paths.new()
  paths.draw_to(4)
  expect "{paths.by_votes}" == "[1, 4, 6, 4, 1]"
  paths.draw_to(100)
  expect "{paths.by_votes[50]}" == "100891344545564193334812497256"
}

test "a path that has stopped isn't extended" {
  var paths = Paths.new()
  paths.draw_to(2)
  paths.end_round(2)
  paths.draw_to(4)

  // The four paths that begin with two votes for the winner are gone.
  expect "{paths.by_votes}" == "[1, 4, 5, 2]"
}
