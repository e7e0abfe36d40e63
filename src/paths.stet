// Counts sample paths. A *path* says of each draw only whether it was a vote for the winner, so the
// counts don't depend on what's in the pile, and one set of them serves for any pile.
import big { Integer }
import ./draws { Pile, Round, count_orders, orders, reaching, running, stops }

// The number of paths of `drawn` draws with `votes` for the winner that no round has stopped.
pub spec fn path_count(rounds: [Round], drawn: Int, votes: Int) -> Int {
  claim result >= 0
  decreases drawn

  if votes < 0 or votes > drawn or stops(rounds, drawn, votes) { return 0 }
  if drawn == 0 { return 1 }
  path_count(rounds, drawn - 1, votes - 1) + path_count(rounds, drawn - 1, votes)
}

// The paths that are still going: a row of Pascal's triangle, less what the rounds have removed.
pub type Paths {
  pub readonly rounds: List<Round>,
  pub readonly drawn: Int,
  by_votes: List<Integer>,
}
  claim 0 <= @drawn and @by_votes.size <= @drawn + 1
  claim every round in @rounds { round.drawn <= @drawn }
  claim every votes, count in @by_votes { count.value() == path_count(@rounds, @drawn, votes) }
  claim every votes in @by_votes.size..=@drawn { path_count(@rounds, @drawn, votes) == 0 }

pub fn Paths.new() -> Paths {
  claim result.rounds.is_empty() and result.drawn == 0

  Paths { rounds: [], drawn: 0, by_votes: [Integer.from_int(1)] }
}

// Extends every path by one draw, in both ways.
pub fn Paths.draw(edit self) {
  claim @drawn == old @drawn + 1 and @rounds == old @rounds

  @by_votes.push(Integer.from_int(0))
  spec before = @by_votes
  for votes in reverse 1..@by_votes.size {
    invariant every k in 0..votes { @by_votes[k].value() == path_count(@rounds, @drawn, k) }
    invariant every k in votes..before.size {
      @by_votes[k].value() == path_count(@rounds, @drawn + 1, k)
    }

    @by_votes[votes] = @by_votes[votes].add(@by_votes[votes - 1])
  }

  @drawn += 1
}

// Ends a round here, and removes the paths that it stops.
pub fn Paths.end_round(edit self, needed: Int) {
  require needed >= 0
  claim @drawn == old @drawn and @rounds == old @rounds + [Round { drawn: @drawn, needed }]

  @rounds.push(Round { drawn: @drawn, needed })
  @by_votes.truncate(needed)
}

// The sequences that are still going and hold at least `votes` for the winner.
pub data Tail { votes: Int, sequences: Integer }

// Counts the sequences from this pile, from the most votes down to `lowest`. With a `limit`, it
// ends early rather than count more than that.
pub fn Paths.tail(self, pile: Pile, lowest: Int, limit: Integer?) -> Tail {
  require 0 <= lowest <= @drawn + 1
  claim lowest <= result.votes <= @drawn + 1 and result.votes <= max(lowest, pile.winner + 1)
  claim result.sequences.value() == reaching(@rounds, pile, @drawn, result.votes)
  claim if limit is some(most) and most.value() >= 0 { result.sequences.value() <= most.value() }
  claim result.votes == lowest
    or (limit is some(most) and reaching(@rounds, pile, @drawn, result.votes - 1) > most.value())

  // No sequence holds more votes than the longest path, or than the pile.
  var votes = max(lowest, min(@by_votes.size - 1, pile.winner) + 1)
  proof none_reach(@rounds, pile, @drawn, votes)
  var sequences = Integer.from_int(0)
  if votes == lowest { return Tail { votes, sequences } }

  var per_path =
    count_orders(pile.winner, votes - 1).mul(count_orders(pile.rest, @drawn - (votes - 1)))
  while votes > lowest {
    // The total so far is that of every sequence with `votes` or more.
    invariant sequences.value() == reaching(@rounds, pile, @drawn, votes)
    invariant if votes > lowest { per_path.value() == weight(pile, @drawn, votes - 1) }

    proof paths_give_sequences(@rounds, pile, @drawn, votes - 1)
    with_next = sequences.add(@by_votes[votes - 1].mul(per_path))
    if limit is some(most) and with_next.compare(most) > 0 { break }
    sequences = with_next
    votes -= 1
    if votes > lowest {
      per_path = with_one_vote_fewer(per_path, pile, @drawn, votes)
    }
  }

  Tail { votes, sequences }
}

// The number of sequences that follow any one path with this many votes.
spec fn weight(pile: Pile, drawn: Int, votes: Int) -> Int {
  orders(pile.winner, votes) * orders(pile.rest, drawn - votes)
}

// Gets a weight from its neighbor, which is far quicker than multiplying it out again.
fn with_one_vote_fewer(per_path: Integer, pile: Pile, drawn: Int, votes: Int) -> Integer {
  require 1 <= votes <= drawn, votes <= pile.winner
  proved require per_path.value() == weight(pile, drawn, votes)
  claim result.value() == weight(pile, drawn, votes - 1)

  rest_left = pile.rest - (drawn - votes)
  winner_left = pile.winner - (votes - 1)
  prove per_path.value() * rest_left == weight(pile, drawn, votes - 1) * winner_left
  division = per_path.mul_int(rest_left).div_rem_floor(Integer.from_int(winner_left))
    else panic("the pile holds this many votes for the winner")
  division.quotient
}

pub proof fn paths_give_sequences(rounds: [Round], pile: Pile, drawn: Int, votes: Int) {
  claim running(rounds, pile, drawn, votes)
    == path_count(rounds, drawn, votes) * weight(pile, drawn, votes)
  decreases drawn

  if drawn > 0 and 0 <= votes <= drawn {
    paths_give_sequences(rounds, pile, drawn - 1, votes - 1)
    paths_give_sequences(rounds, pile, drawn - 1, votes)
    prove if votes > 0 {
      weight(pile, drawn, votes) == weight(pile, drawn - 1, votes - 1) * (pile.winner - (votes - 1))
    }

    prove if votes < drawn {
      weight(pile, drawn, votes)
        == weight(pile, drawn - 1, votes) * (pile.rest - (drawn - 1 - votes))
    }
  }
}

proof fn none_reach(rounds: [Round], pile: Pile, drawn: Int, votes: Int) {
  require votes > pile.winner
    or every more in votes..=drawn { path_count(rounds, drawn, more) == 0 }
  claim reaching(rounds, pile, drawn, votes) == 0
  decreases drawn + 1 - votes

  if votes <= drawn {
    paths_give_sequences(rounds, pile, drawn, votes)
    none_reach(rounds, pile, drawn, votes + 1)
  }
}

pub proof fn too_few_to_draw(ballots: Int, count: Int) {
  require 0 <= ballots < count
  claim orders(ballots, count) == 0
}
