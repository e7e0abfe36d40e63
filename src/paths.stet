// Counts sample paths. A *path* says of each draw only whether it was a vote for the winner, so the
// counts don't depend on what's in the pile, and one set of them serves for any pile.
import big { Integer }
import ./draws { Round, stops }

// The number of paths of `drawn` draws with `votes` for the winner that no round has stopped.
pub spec fn path_count(rounds: [Round], drawn: Int, votes: Int) -> Int {
  decreases drawn

  if votes < 0 or votes > drawn or stops(rounds, drawn, votes) { return 0 }
  if drawn == 0 { return 1 }
  path_count(rounds, drawn - 1, votes - 1) + path_count(rounds, drawn - 1, votes)
}

// The paths that are still going: a row of Pascal's triangle, less what the rounds have removed.
pub type Paths {
  pub readonly rounds: List<Round>,
  pub readonly drawn: Int,
  by_votes: List<Integer>,
}
  claim 0 <= @drawn and @by_votes.size <= @drawn + 1
  claim every round in @rounds { round.drawn <= @drawn }
  claim every votes, count in @by_votes { count.value() == path_count(@rounds, @drawn, votes) }
  claim every votes in @by_votes.size..=@drawn { path_count(@rounds, @drawn, votes) == 0 }

pub fn Paths.new() -> Paths {
  claim result.rounds.is_empty() and result.drawn == 0

  Paths { rounds: [], drawn: 0, by_votes: [Integer.from_int(1)] }
}

// Extends every path by one draw, in both ways.
pub fn Paths.draw(edit self) {
  claim @drawn == old @drawn + 1 and @rounds == old @rounds

  @by_votes.push(Integer.from_int(0))
  spec before = @by_votes
  for votes in reverse 1..@by_votes.size {
    invariant @by_votes.size == before.size
    invariant every k in 0..votes { @by_votes[k].value() == path_count(@rounds, @drawn, k) }
    invariant every k in votes..before.size {
      @by_votes[k].value() == path_count(@rounds, @drawn + 1, k)
    }

    @by_votes[votes] = @by_votes[votes].add(@by_votes[votes - 1])
  }

  @drawn += 1
}

// Ends a round here, and removes the paths that it stops.
pub fn Paths.end_round(edit self, needed: Int) {
  require needed >= 0
  claim @drawn == old @drawn and @rounds == old @rounds + [Round { drawn: @drawn, needed }]

  round = Round { drawn: @drawn, needed }
  prove every votes in 0..=@drawn {
    path_count(@rounds + [round], @drawn, votes)
      == if votes >= needed { 0 } else { path_count(@rounds, @drawn, votes) }
  } by {
    one_more_round(@rounds, round, @drawn, votes)
  }

  @rounds.push(round)
  @by_votes.truncate(needed)
}

// A round changes nothing before its own end.
proof fn one_more_round(rounds: [Round], round: Round, drawn: Int, votes: Int) {
  require drawn <= round.drawn
  claim path_count(rounds + [round], drawn, votes)
    == if drawn == round.drawn and votes >= round.needed {
      0
    } else {
      path_count(rounds, drawn, votes)
    }

  decreases drawn

  prove stops(rounds + [round], drawn, votes)
    == (stops(rounds, drawn, votes) or (drawn == round.drawn and votes >= round.needed))

  if drawn > 0 {
    one_more_round(rounds, round, drawn - 1, votes - 1)
    one_more_round(rounds, round, drawn - 1, votes)
  }
}
