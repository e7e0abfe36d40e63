// Shows that no wrong result is confirmed more often than a tie, so a table that's safe for a tie
// is safe for a winner who really lost.
//
// A path only stops once most of its draws are votes for the winner. The further behind the winner
// really is, the fewer sequences follow such a path.
import ./draws { Pile, Round, all_sequences, orders, reaching, stopped }
import ./paths { paths_give_sequences, too_few_to_draw }

// Whether `votes` out of `drawn` is more than half, and far enough ahead that no smaller tie is
// likelier to draw it than one of `size` ballots. A tie is smaller if more ballots are blank.
pub spec fn is_clear_lead(votes: Int, drawn: Int, size: Int) -> Bool {
  lead = 2 * votes - drawn
  lead > 0 and lead * lead * (size - 1) >= drawn * (size - drawn)
}

// Whether these rounds stop no greater a share of the sequences from `real` than of those from
// `tie`.
pub spec fn stops_no_more(rounds: [Round], real: Pile, tie: Pile) -> Bool {
  stopped(rounds, real) * all_sequences(rounds, tie)
    <= stopped(rounds, tie) * all_sequences(rounds, real)
}

// Whether these piles are of one size, and the winner is at least as far behind in the first.
pub spec fn is_further_behind(behind: Pile, closer: Pile) -> Bool {
  behind.winner + behind.rest == closer.winner + closer.rest
    and behind.winner <= closer.winner <= closer.rest
}

pub proof fn further_behind_stops_less(rounds: [Round], behind: Pile, closer: Pile) {
  require is_further_behind(behind, closer)
  require every round in rounds {
    0 < round.drawn <= closer.winner + closer.rest and round.drawn < 2 * round.needed
  }

  claim stopped(rounds, behind) <= stopped(rounds, closer)
  decreases rounds.size

  if rounds.last() is some(last) {
    earlier = rounds[..rounds.size - 1]
    further_behind_stops_less(earlier, behind, closer)
    further_behind_reaches_less(earlier, behind, closer, last.drawn, last.needed)
  }
}

proof fn further_behind_reaches_less(
  rounds: [Round],
  behind: Pile,
  closer: Pile,
  drawn: Int,
  votes: Int,
) {
  require is_further_behind(behind, closer), drawn < 2 * votes
  claim reaching(rounds, behind, drawn, votes) <= reaching(rounds, closer, drawn, votes)
  decreases drawn + 1 - votes

  if votes <= drawn {
    further_behind_reaches_less(rounds, behind, closer, drawn, votes + 1)
    paths_give_sequences(rounds, behind, drawn, votes)
    paths_give_sequences(rounds, closer, drawn, votes)
    further_behind_weighs_less(behind, closer, votes, drawn - votes)
  }
}

// Each draw of another ballot is paired with a vote for the winner. A pair can be drawn in more
// ways from the closer pile, and so can each vote that's left over.
proof fn further_behind_weighs_less(behind: Pile, closer: Pile, votes: Int, others: Int) {
  require is_further_behind(behind, closer), 0 <= others <= votes
  claim orders(behind.winner, votes) * orders(behind.rest, others)
    <= orders(closer.winner, votes) * orders(closer.rest, others)
  decreases votes

  taken = votes - 1
  if votes > behind.winner {
    // The winner doesn't have that many votes, so no sequence follows the path.
    too_few_to_draw(behind.winner, votes)
  } else if votes > others {
    further_behind_weighs_less(behind, closer, taken, others)
    products_keep_order(
      orders(behind.winner, taken) * orders(behind.rest, others),
      orders(closer.winner, taken) * orders(closer.rest, others),
      behind.winner - taken,
      closer.winner - taken,
    )
  } else if votes > 0 {
    further_behind_weighs_less(behind, closer, taken, taken)
    products_keep_order(
      orders(behind.winner, taken) * orders(behind.rest, taken),
      orders(closer.winner, taken) * orders(closer.rest, taken),
      (behind.winner - taken) * (behind.rest - taken),
      (closer.winner - taken) * (closer.rest - taken),
    )
  }
}

proof fn products_keep_order(low: Int, high: Int, low_factor: Int, high_factor: Int) {
  require 0 <= low <= high, 0 <= low_factor <= high_factor
  claim low * low_factor <= high * high_factor
}
