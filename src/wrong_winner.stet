// Shows that no wrong result is confirmed more often than the tie that's shown, so a table that's
// safe for that tie is safe for a winner who really tied or lost, with any number of blanks.
//
// A path only stops once the winner has a clear lead. Such a path gets no less likely if the
// loser's surplus votes are taken out, which leaves a tie, nor if that tie then grows by a vote for
// each.
import ./draws {
  VotePool, Round, all_sequences, continuations, continuations_split, drawn_by, orders, reaching,
  running, stopped,
}
import ./paths { path_count, paths_give_sequences, too_few_to_draw }

// Whether `votes` out of `drawn` is more than half, and far enough ahead that no smaller tie is
// likelier to draw it than one of `size` ballots. A tie is smaller if more ballots are blank.
pub spec fn is_clear_lead(votes: Int, drawn: Int, size: Int) -> Bool {
  lead = 2 * votes - drawn
  lead > 0 and lead * lead * (size - 1) >= drawn * (size - drawn)
}

// Whether these rounds stop no greater a share of the sequences from `real` than of those from
// `tie`.
pub spec fn stops_no_more(rounds: [Round], real: VotePool, tie: VotePool) -> Bool {
  stopped(rounds, real) * all_sequences(rounds, tie)
    <= stopped(rounds, tie) * all_sequences(rounds, real)
}

// Whether the winner isn't ahead in `real`, and has no more votes there than in this tie.
pub spec fn is_wrong_within(real: VotePool, tie: VotePool) -> Bool {
  real.winner <= real.rest and real.winner <= tie.winner and tie.winner == tie.rest
}

pub proof fn wrong_winner_stops_less(rounds: [Round], real: VotePool, tie: VotePool) {
  require is_wrong_within(real, tie)
  require every at in 1..rounds.size { rounds[at - 1].drawn < rounds[at].drawn }
  require every round in rounds {
    round.drawn > 0 and is_clear_lead(round.needed, round.drawn, 2 * tie.winner)
  }

  claim stops_no_more(rounds, real, tie)
  decreases rounds.size

  if rounds.last() is some(last) {
    earlier = rounds[..rounds.size - 1]
    start = drawn_by(earlier)
    wrong_winner_stops_less(earlier, real, tie)
    wrong_winner_reaches_less(earlier, real, tie, last, last.needed)
    continuations_split(real, start, last.drawn)
    continuations_split(tie, start, last.drawn)
    products_keep_order(
      stopped(earlier, real) * all_sequences(earlier, tie),
      stopped(earlier, tie) * all_sequences(earlier, real),
      continuations(real, start, last.drawn) * continuations(tie, start, last.drawn),
    )
  }
}

proof fn wrong_winner_reaches_less(
  earlier: [Round],
  real: VotePool,
  tie: VotePool,
  last: Round,
  votes: Int,
) {
  spec drawn = last.drawn

  require is_wrong_within(real, tie), drawn > 0, votes >= last.needed
  require is_clear_lead(last.needed, drawn, 2 * tie.winner)

  claim reaching(earlier, real, drawn, votes) * continuations(tie, 0, drawn)
    <= reaching(earlier, tie, drawn, votes) * continuations(real, 0, drawn)

  decreases drawn + 1 - votes

  if votes <= drawn {
    wrong_winner_reaches_less(earlier, real, tie, last, votes + 1)
    paths_give_sequences(earlier, real, drawn, votes)
    paths_give_sequences(earlier, tie, drawn, votes)
    if votes > real.winner {
      // The winner doesn't have that many votes, so no sequence follows the path.
      too_few_to_draw(real.winner, votes)
    } else {
      more_is_clear_too(last.needed, votes, drawn, 2 * tie.winner)
      surplus_makes_it_rarer(real.winner, real.rest, votes, drawn - votes)
      blanks_make_it_rarer(real.winner, tie.winner, votes, drawn - votes)
      from_real = odds(real.winner, real.rest, votes, drawn - votes)
      from_tie = odds(tie.winner, tie.rest, votes, drawn - votes)
      paths = path_count(earlier, drawn, votes)
      prove from_real.out_of == continuations(real, 0, drawn)
      prove from_tie.out_of == continuations(tie, 0, drawn)
      products_keep_order(
        from_real.following * from_tie.out_of,
        from_tie.following * from_real.out_of,
        paths,
      )
    }

    prove running(earlier, real, drawn, votes) * continuations(tie, 0, drawn)
      <= running(earlier, tie, drawn, votes) * continuations(real, 0, drawn)
  }
}

// The chance of any one path, with these votes for each side, from a pool that can be drawn so far.
spec data Odds { following: Int, out_of: Int }

spec fn odds(winner: Int, rest: Int, won: Int, lost: Int) -> Odds {
  Odds {
    following: orders(winner, won) * orders(rest, lost),
    out_of: orders(winner + rest, won + lost),
  }
}

spec fn is_at_most(low: Odds, high: Odds) -> Bool {
  low.out_of > 0 and high.out_of > 0 and low.following * high.out_of <= high.following * low.out_of
}

// If `high` is `low` times `up / down`, and that's at least 1, it's no smaller.
proof fn scaled_up(low: Odds, high: Odds, up: Int, down: Int) {
  require low.following >= 0, low.out_of > 0, high.out_of > 0, 0 < down <= up
  require high.following * low.out_of * down == low.following * high.out_of * up
  claim is_at_most(low, high)
}

proof fn surplus_makes_it_rarer(winner: Int, rest: Int, won: Int, lost: Int) {
  require 0 <= lost < won <= winner <= rest
  claim is_at_most(odds(winner, rest, won, lost), odds(winner, winner, won, lost))
  decreases rest

  size = winner + rest
  drawn = won + lost
  if rest > winner {
    surplus_makes_it_rarer(winner, rest - 1, won, lost)

    // Taking out one of the loser's votes changes both counts by a known factor.
    one_ballot_fewer(rest, lost)
    one_ballot_fewer(size, drawn)
    more = odds(winner, rest, won, lost)
    fewer = odds(winner, rest - 1, won, lost)
    scaled_up(more, fewer, (rest - lost) * size, rest * (size - drawn))
  }
}

// Compares two ties, by the votes for each side.
proof fn blanks_make_it_rarer(small: Int, large: Int, won: Int, lost: Int) {
  require 0 <= lost < won <= small <= large, is_clear_lead(won, won + lost, 2 * large)
  claim is_at_most(odds(small, small, won, lost), odds(large, large, won, lost))
  decreases large

  size = 2 * large
  drawn = won + lost
  if large > small {
    still_clear(won, drawn, size)
    blanks_make_it_rarer(small, large - 1, won, lost)
    one_ballot_fewer(large, won)
    one_ballot_fewer(large, lost)
    one_ballot_fewer(size, drawn)
    one_ballot_fewer(size - 1, drawn)
    fewer = odds(large - 1, large - 1, won, lost)
    more = odds(large, large, won, lost)

    up = large * large * (size - drawn) * (size - 1 - drawn)
    down = (large - won) * (large - lost) * size * (size - 1)

    // The difference between these is a multiple of what a clear lead has to spare.
    prove 2 * (up - down)
      == large * ((won - lost) * (won - lost) * (size - 1) - drawn * (size - drawn))
    scaled_up(fewer, more, up, down)
  }
}

proof fn one_ballot_fewer(ballots: Int, count: Int) {
  require count >= 0
  claim orders(ballots - 1, count) * ballots == orders(ballots, count) * (ballots - count)
}

pub proof fn more_is_clear_too(votes: Int, more: Int, drawn: Int, size: Int) {
  require is_clear_lead(votes, drawn, size), votes == more or (votes < more and size > 0)
  claim is_clear_lead(more, drawn, size)
}

proof fn still_clear(votes: Int, drawn: Int, size: Int) {
  require is_clear_lead(votes, drawn, size), 0 < drawn <= size - 2
  claim is_clear_lead(votes, drawn, size - 2)
}

proof fn products_keep_order(low: Int, high: Int, factor: Int) {
  require low <= high, factor >= 0
  claim low * factor <= high * factor
}
