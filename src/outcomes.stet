// Shows that every sequence is counted once, as either stopped or not. So the chance of a full hand
// count is what the chance of stopping leaves over.
import ./draws {
  VotePool, Round, continuations, drawn_by, orders, orders_split, reaching, running, stopped, stops,
  unstopped,
}
import ./paths { paths_give_sequences }

pub proof fn every_sequence_counts_once(rounds: [Round], pool: VotePool) {
  require every later in 0..rounds.size {
    every earlier in 0..later { rounds[earlier].drawn < rounds[later].drawn }
  }

  require every round in rounds {
    0 < round.drawn <= pool.winner + pool.rest and round.needed >= 0
  }

  claim stopped(rounds, pool) + unstopped(rounds, pool)
    == orders(pool.winner + pool.rest, drawn_by(rounds))
  claim stopped(rounds, pool) >= 0 and unstopped(rounds, pool) >= 0
  decreases rounds.size

  reaching_is_a_count(rounds, pool, drawn_by(rounds), 0)
  if rounds.last() is some(last) {
    earlier = rounds[..rounds.size - 1]
    start = drawn_by(earlier)
    every_sequence_counts_once(earlier, pool)
    none_lost_between_rounds(earlier, pool, start, last.drawn)
    round_removes_its_tail(earlier, last, pool, 0)
    orders_split(pool.winner + pool.rest, start, last.drawn - start)
  }
}

pub proof fn stopped_is_a_count(rounds: [Round], pool: VotePool) {
  claim stopped(rounds, pool) >= 0
  decreases rounds.size

  if rounds.last() is some(last) {
    stopped_is_a_count(rounds[..rounds.size - 1], pool)
    reaching_is_a_count(rounds[..rounds.size - 1], pool, last.drawn, last.needed)
  }
}

pub proof fn reaching_is_a_count(rounds: [Round], pool: VotePool, drawn: Int, votes: Int) {
  claim reaching(rounds, pool, drawn, votes) >= 0
  decreases drawn + 1 - votes

  if votes <= drawn {
    paths_give_sequences(rounds, pool, drawn, votes)
    reaching_is_a_count(rounds, pool, drawn, votes + 1)
  }
}

proof fn none_lost_between_rounds(rounds: [Round], pool: VotePool, start: Int, drawn: Int) {
  require 0 <= start <= drawn <= pool.winner + pool.rest,
    every round in rounds { round.drawn <= start }
  claim reaching(rounds, pool, drawn, 0)
    == reaching(rounds, pool, start, 0) * continuations(pool, start, drawn)
  decreases drawn

  if drawn > start {
    none_lost_between_rounds(rounds, pool, start, drawn - 1)
    one_more_draw(rounds, pool, drawn - 1, 0)
  }
}

// A sequence has `votes` after one more draw if it had them already, or was one short and got one.
proof fn one_more_draw(rounds: [Round], pool: VotePool, drawn: Int, votes: Int) {
  require drawn >= 0, votes >= 0, every round in rounds { round.drawn <= drawn }
  claim reaching(rounds, pool, drawn + 1, votes)
    == reaching(rounds, pool, drawn, votes) * (pool.winner + pool.rest - drawn)
      + running(rounds, pool, drawn, votes - 1) * (pool.winner - (votes - 1))
  decreases drawn + 2 - votes

  if votes <= drawn + 1 { one_more_draw(rounds, pool, drawn, votes + 1) }
}

proof fn round_removes_its_tail(earlier: [Round], last: Round, pool: VotePool, votes: Int) {
  claim reaching(earlier + [last], pool, last.drawn, votes)
    == reaching(earlier, pool, last.drawn, votes)
      - reaching(earlier, pool, last.drawn, max(votes, last.needed))
  decreases last.drawn + 1 - votes

  if votes <= last.drawn {
    round_removes_its_tail(earlier, last, pool, votes + 1)
    round_changes_nothing_else(earlier, last, pool, last.drawn, votes)
  }
}

proof fn round_changes_nothing_else(
  earlier: [Round],
  last: Round,
  pool: VotePool,
  drawn: Int,
  votes: Int,
) {
  require drawn <= last.drawn
  claim running(earlier + [last], pool, drawn, votes)
    == if drawn == last.drawn and votes >= last.needed {
      0
    } else {
      running(earlier, pool, drawn, votes)
    }

  decreases drawn

  prove stops(earlier + [last], drawn, votes)
    == (stops(earlier, drawn, votes) or (drawn == last.drawn and votes >= last.needed))

  if drawn > 0 {
    round_changes_nothing_else(earlier, last, pool, drawn - 1, votes - 1)
    round_changes_nothing_else(earlier, last, pool, drawn - 1, votes)
  }
}
