// Shows that every sequence is counted once, as either stopped or not. So the chance of a full hand
// count is what the chance of stopping leaves over.
import ./draws {
  Pile, Round, continuations, drawn_by, orders, orders_split, reaching, running, stopped, stops,
  unstopped,
}
import ./paths { paths_give_sequences }

pub proof fn every_sequence_counts_once(rounds: [Round], pile: Pile) {
  require every later in 0..rounds.size {
    every earlier in 0..later { rounds[earlier].drawn < rounds[later].drawn }
  }

  require every round in rounds {
    0 < round.drawn <= pile.winner + pile.rest and round.needed >= 0
  }

  claim stopped(rounds, pile) + unstopped(rounds, pile)
    == orders(pile.winner + pile.rest, drawn_by(rounds))
  claim stopped(rounds, pile) >= 0 and unstopped(rounds, pile) >= 0
  decreases rounds.size

  reaching_is_a_count(rounds, pile, drawn_by(rounds), 0)
  if rounds.last() is some(last) {
    earlier = rounds[..rounds.size - 1]
    start = drawn_by(earlier)
    every_sequence_counts_once(earlier, pile)
    none_lost_between_rounds(earlier, pile, start, last.drawn)
    round_removes_its_tail(earlier, last, pile, 0)
    orders_split(pile.winner + pile.rest, start, last.drawn - start)
  }
}

pub proof fn stopped_is_a_count(rounds: [Round], pile: Pile) {
  claim stopped(rounds, pile) >= 0
  decreases rounds.size

  if rounds.last() is some(last) {
    stopped_is_a_count(rounds[..rounds.size - 1], pile)
    reaching_is_a_count(rounds[..rounds.size - 1], pile, last.drawn, last.needed)
  }
}

pub proof fn reaching_is_a_count(rounds: [Round], pile: Pile, drawn: Int, votes: Int) {
  claim reaching(rounds, pile, drawn, votes) >= 0
  decreases drawn + 1 - votes

  if votes <= drawn {
    paths_give_sequences(rounds, pile, drawn, votes)
    reaching_is_a_count(rounds, pile, drawn, votes + 1)
  }
}

proof fn none_lost_between_rounds(rounds: [Round], pile: Pile, start: Int, drawn: Int) {
  require 0 <= start <= drawn <= pile.winner + pile.rest,
    every round in rounds { round.drawn <= start }
  claim reaching(rounds, pile, drawn, 0)
    == reaching(rounds, pile, start, 0) * continuations(pile, start, drawn)
  decreases drawn

  if drawn > start {
    none_lost_between_rounds(rounds, pile, start, drawn - 1)
    one_more_draw(rounds, pile, drawn - 1, 0)
  }
}

// A sequence has `votes` after one more draw if it had them already, or was one short and got one.
proof fn one_more_draw(rounds: [Round], pile: Pile, drawn: Int, votes: Int) {
  require drawn >= 0, votes >= 0, every round in rounds { round.drawn <= drawn }
  claim reaching(rounds, pile, drawn + 1, votes)
    == reaching(rounds, pile, drawn, votes) * (pile.winner + pile.rest - drawn)
      + running(rounds, pile, drawn, votes - 1) * (pile.winner - (votes - 1))
  decreases drawn + 2 - votes

  if votes <= drawn + 1 { one_more_draw(rounds, pile, drawn, votes + 1) }
}

proof fn round_removes_its_tail(earlier: [Round], last: Round, pile: Pile, votes: Int) {
  claim reaching(earlier + [last], pile, last.drawn, votes)
    == reaching(earlier, pile, last.drawn, votes)
      - reaching(earlier, pile, last.drawn, max(votes, last.needed))
  decreases last.drawn + 1 - votes

  if votes <= last.drawn {
    round_removes_its_tail(earlier, last, pile, votes + 1)
    round_changes_nothing_else(earlier, last, pile, last.drawn, votes)
  }
}

proof fn round_changes_nothing_else(
  earlier: [Round],
  last: Round,
  pile: Pile,
  drawn: Int,
  votes: Int,
) {
  require drawn <= last.drawn
  claim running(earlier + [last], pile, drawn, votes)
    == if drawn == last.drawn and votes >= last.needed {
      0
    } else {
      running(earlier, pile, drawn, votes)
    }

  decreases drawn

  prove stops(earlier + [last], drawn, votes)
    == (stops(earlier, drawn, votes) or (drawn == last.drawn and votes >= last.needed))

  if drawn > 0 {
    round_changes_nothing_else(earlier, last, pile, drawn - 1, votes - 1)
    round_changes_nothing_else(earlier, last, pile, drawn - 1, votes)
  }
}
