import ./helpers { numbered, plan, sample_of }
import ./sample { Vote }

table vote_for(letter: u8) -> Vote {
  'W'  => :winner
  'L'  => :loser
  '?'  => :missing
  else => :other
}

// The table can't stop at 2 votes, and needs 4 votes out of 4, or 5 out of 7.
fn judged(letters: Str, waiting: Size = 0) -> Verdict {
  ballots = numbered(letters.bytes.map(letter => vote_for(letter)))
  judge(plan(8, 2, "2,2,3", "10%"), sample_of(10, ballots), waiting)
}

expect judged("") == :unfinished(0)
expect judged("WW") == :unfinished(1)
expect judged("WWWW") == :confirmed(1)
expect judged("WWWL") == :unfinished(2)
expect judged("WWWLWLW") == :confirmed(2)
expect judged("WWWLWLL") == :hand_count(3)

test "a threshold only counts once its round is complete" {
  expect judged("WWWLWW") == :unfinished(2)
}

test "a blank ballot takes no place in a round" {
  expect judged("WWW-") == :unfinished(1)
  expect judged("WWW-W") == :confirmed(1)
  expect judged("-WWWL-WL-W") == :confirmed(2)
}

test "a round that the ballots left can't finish leads to a full hand count" {
  expect judged("WWWL---") == :unfinished(2)
  expect judged("WWWL----") == :hand_count(2)
  expect judged("WWWLWW----") == :hand_count(2)
  expect judged("--------") == :unfinished(0)
  expect judged("---------") == :hand_count(0)
}

test "a missing ballot takes a place in its round, and doesn't help the winner" {
  expect judged("WWW?W") == :unfinished(2)
  expect judged("WWW?W??") == :hand_count(3)
}

test "ballots that come after the verdict don't change it" {
  expect judged("WWWWLLLLLL") == :confirmed(1)
  expect judged("WWWLWLLWWW") == :hand_count(3)
}

test "a vote that waits behind a gap finishes no round, but isn't lost to it" {
  expect judged("WWWW", waiting: 1) == :unfinished(1)
  expect judged("WWWWL", waiting: 1) == :confirmed(1)
  expect judged("WWWL---WWW", waiting: 3) == :unfinished(2)
  expect judged("WWWL----WW", waiting: 2) == :hand_count(2)
}
