// Counts sample paths. A *path* says of each draw only whether it was a vote for the winner, so the
// counts don't depend on what's in the pool, and one set of them serves for any pool.
import big { Integer }
import ./draws { VotePool, Round, count_orders, orders, reaching, running, stops }

// The number of paths of `drawn` draws with `votes` for the winner that no round has stopped.
pub spec fn path_count(rounds: [Round], drawn: Int, votes: Int) -> Int {
  claim result >= 0
  decreases drawn

  if votes < 0 or votes > drawn or stops(rounds, drawn, votes) { return 0 }
  if drawn == 0 { return 1 }
  path_count(rounds, drawn - 1, votes - 1) + path_count(rounds, drawn - 1, votes)
}

// The paths that are still going: a row of Pascal's triangle, less what the rounds have removed.
pub type Paths {
  pub readonly rounds: List<Round>,
  pub readonly drawn: Int,
  by_votes: List<Integer>,
}
  claim 0 <= @drawn and @by_votes.size <= @drawn + 1
  claim every round in @rounds { round.drawn <= @drawn }
  claim every votes, count in @by_votes { count.value() == path_count(@rounds, @drawn, votes) }
  claim every votes in @by_votes.size..=@drawn { path_count(@rounds, @drawn, votes) == 0 }

pub fn Paths.new() -> Paths {
  claim result.rounds.is_empty() and result.drawn == 0

  Paths { rounds: [], drawn: 0, by_votes: [Integer.from_int(1)] }
}

// Extends every path by one draw, in both ways.
pub fn Paths.draw(edit self) {
  claim @drawn == old @drawn + 1 and @rounds == old @rounds

  @by_votes.push(Integer.from_int(0))
  spec before = @by_votes
  for votes in reverse 1..@by_votes.size {
    invariant every k in 0..votes { @by_votes[k].value() == path_count(@rounds, @drawn, k) }
    invariant every k in votes..before.size {
      @by_votes[k].value() == path_count(@rounds, @drawn + 1, k)
    }

    @by_votes[votes] = @by_votes[votes].add(@by_votes[votes - 1])
  }

  @drawn += 1
}

// Ends a round here, and removes the paths that it stops.
pub fn Paths.end_round(edit self, needed: Int) {
  require needed >= 0
  claim @drawn == old @drawn and @rounds == old @rounds + [Round { drawn: @drawn, needed }]

  @rounds.push(Round { drawn: @drawn, needed })
  @by_votes.truncate(needed)
}

// The sequences that are still going and hold at least `votes` for the winner.
pub data Tail { votes: Int, sequences: Integer }

// Counts the sequences from this pool, from the most votes down to `lowest`. With a `limit`, it
// ends early rather than count more than that.
pub fn Paths.tail(self, pool: VotePool, lowest: Int, limit: Integer?) -> Tail {
  require 0 <= lowest <= @drawn + 1
  claim lowest <= result.votes <= @drawn + 1 and result.votes <= max(lowest, pool.winner + 1)
  claim result.sequences.value() == reaching(@rounds, pool, @drawn, result.votes)
  claim if limit is some(most) and most.value() >= 0 { result.sequences.value() <= most.value() }
  claim result.votes == lowest
    or (limit is some(most) and reaching(@rounds, pool, @drawn, result.votes - 1) > most.value())

  // No sequence holds more votes than the longest path, or than the pool.
  var votes = max(lowest, min(@by_votes.size - 1, pool.winner) + 1)
  proof none_reach(@rounds, pool, @drawn, votes)
  var sequences = Integer.from_int(0)
  if votes == lowest { return Tail { votes, sequences } }

  var per_path =
    count_orders(pool.winner, votes - 1).mul(count_orders(pool.rest, @drawn - (votes - 1)))
  while votes > lowest {
    // The total so far is that of every sequence with `votes` or more.
    invariant sequences.value() == reaching(@rounds, pool, @drawn, votes)
    invariant if votes > lowest { per_path.value() == weight(pool, @drawn, votes - 1) }

    proof paths_give_sequences(@rounds, pool, @drawn, votes - 1)
    with_next = sequences.add(@by_votes[votes - 1].mul(per_path))
    if limit is some(most) and with_next.compare(most) > 0 { break }
    sequences = with_next
    votes -= 1
    if votes > lowest {
      per_path = with_one_vote_fewer(per_path, pool, @drawn, votes)
    }
  }

  Tail { votes, sequences }
}

// The number of sequences that follow any one path with this many votes.
spec fn weight(pool: VotePool, drawn: Int, votes: Int) -> Int {
  orders(pool.winner, votes) * orders(pool.rest, drawn - votes)
}

// Gets a weight from its neighbor, which is far quicker than multiplying it out again.
fn with_one_vote_fewer(per_path: Integer, pool: VotePool, drawn: Int, votes: Int) -> Integer {
  require 1 <= votes <= drawn, votes <= pool.winner
  proved require per_path.value() == weight(pool, drawn, votes)
  claim result.value() == weight(pool, drawn, votes - 1)

  rest_left = pool.rest - (drawn - votes)
  winner_left = pool.winner - (votes - 1)
  prove per_path.value() * rest_left == weight(pool, drawn, votes - 1) * winner_left
  division = per_path.mul_int(rest_left).div_rem_floor(Integer.from_int(winner_left))
    else panic("the pool holds this many votes for the winner")
  division.quotient
}

pub proof fn paths_give_sequences(rounds: [Round], pool: VotePool, drawn: Int, votes: Int) {
  claim running(rounds, pool, drawn, votes)
    == path_count(rounds, drawn, votes) * weight(pool, drawn, votes)
  decreases drawn

  if drawn > 0 and 0 <= votes <= drawn {
    paths_give_sequences(rounds, pool, drawn - 1, votes - 1)
    paths_give_sequences(rounds, pool, drawn - 1, votes)
    prove if votes > 0 {
      weight(pool, drawn, votes) == weight(pool, drawn - 1, votes - 1) * (pool.winner - (votes - 1))
    }

    prove if votes < drawn {
      weight(pool, drawn, votes)
        == weight(pool, drawn - 1, votes) * (pool.rest - (drawn - 1 - votes))
    }
  }
}

proof fn none_reach(rounds: [Round], pool: VotePool, drawn: Int, votes: Int) {
  require votes > pool.winner
    or every more in votes..=drawn { path_count(rounds, drawn, more) == 0 }
  claim reaching(rounds, pool, drawn, votes) == 0
  decreases drawn + 1 - votes

  if votes <= drawn {
    paths_give_sequences(rounds, pool, drawn, votes)
    none_reach(rounds, pool, drawn, votes + 1)
  }
}

pub proof fn too_few_to_draw(ballots: Int, count: Int) {
  require 0 <= ballots < count
  claim orders(ballots, count) == 0
}
