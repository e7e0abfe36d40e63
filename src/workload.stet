// How many ballots the team can expect to look at.
import big { Integer }
import ./draws {
  VotePool, Round, all_sequences, continuations, drawn_by, orders, orders_split, reaching, stopped,
  unstopped,
}
import ./outcomes { every_sequence_counts_once, reaching_is_a_count }
import ./stopping { Table }

// An exact average, as a fraction.
pub data Workload { ballots: Integer, over: Integer }

// The votes that are drawn, added up over the sequences of `length` that these rounds stop. Each
// costs the votes up to the first round that stops it.
pub spec fn drawn_until_stopped(rounds: [Round], pool: VotePool, length: Int) -> Int {
  last = rounds.last() else return 0
  earlier = rounds[..rounds.size - 1]
  stopped_here =
    reaching(earlier, pool, last.drawn, last.needed) * continuations(pool, last.drawn, length)
  drawn_until_stopped(earlier, pool, length) + stopped_here * last.drawn
}

// The ballots that are looked at in order to find `wanted` votes, blanks included, added up over
// every order of the pile. The first ballot is always looked at, and is either a vote or a blank.
spec fn looked_at(votes: Int, blanks: Int, wanted: Int) -> Int {
  decreases votes + blanks

  if wanted <= 0 or votes <= 0 or blanks < 0 { return 0 }
  orders(votes + blanks, votes + blanks)
    + votes * looked_at(votes - 1, blanks, wanted - 1)
    + blanks * looked_at(votes, blanks - 1, wanted)
}

// On average, each vote costs (ballots + 1) / (votes + 1) ballots.
pub proof fn cost_of_a_vote(votes: Int, blanks: Int, wanted: Int) {
  spec ballots = votes + blanks

  require 0 <= wanted <= votes, blanks >= 0

  claim looked_at(votes, blanks, wanted) * (votes + 1)
    == wanted * (ballots + 1) * orders(ballots, ballots)

  decreases ballots

  if wanted > 0 {
    orders_split(ballots, 1, ballots - 1)
    cost_of_a_vote(votes - 1, blanks, wanted - 1)
    if blanks > 0 { cost_of_a_vote(votes, blanks - 1, wanted) }
  }
}

// The workload if the reported totals are right, as a fraction over `shares(plan)`. A sequence that
// stops costs its votes, each at the cost above, and any other costs the whole pile.
pub spec fn total_cost(plan: Table) -> Int {
  pool = plan.contest.reported()
  ballots = plan.contest.winner + plan.contest.loser + plan.contest.other
  drawn_until_stopped(plan.rounds, pool, drawn_by(plan.rounds)) * (ballots + 1)
    + unstopped(plan.rounds, pool) * ballots * (plan.contest.votes() + 1)
}

pub spec fn shares(plan: Table) -> Int {
  all_sequences(plan.rounds, plan.contest.reported()) * (plan.contest.votes() + 1)
}

// The average number of ballots looked at, including those that are set aside.
pub fn expected(plan: Table) -> Workload {
  spec pool = plan.contest.reported()
  spec length = drawn_by(plan.rounds)
  claim result.ballots.value() == total_cost(plan) and result.over.value() == shares(plan)

  // The team is never told to expect less than the first round, or more than the whole pile.
  claim result.over.value() > 0
  claim plan.rounds[0].drawn * result.over.value()
    <= result.ballots.value()
    <= plan.contest.ballots() * result.over.value()

  proof every_sequence_counts_once(plan.rounds, pool)
  sequences = plan.chances[plan.chances.size - 1].if_as_reported.out_of
  var votes = Integer.from_int(0), stopped_earlier = Integer.from_int(0)
  for index, round in plan.rounds {
    invariant stopped_earlier.value() == stopped_within(plan.rounds[..index], pool, length)
    invariant votes.value() == drawn_until_stopped(plan.rounds[..index], pool, length)

    chance = plan.chances[index].if_as_reported
    extensions = sequences.div_rem_floor(chance.out_of) else panic("every round can be drawn")
    proof quotient_extends(
      pool,
      round.drawn,
      length,
      extensions.quotient.value(),
      extensions.remainder.value(),
    )
    proof round_adds_its_tail(plan.rounds[..index + 1], pool, length)

    stopped_by_now = chance.sequences.mul(extensions.quotient)
    prove stopped_by_now.value() == stopped_within(plan.rounds[..index + 1], pool, length)
    votes = votes.add(stopped_by_now.sub(stopped_earlier).mul_int(round.drawn))
    stopped_earlier = stopped_by_now
  }

  proof cost_lies_between(plan)
  prove stopped_earlier.value() == stopped(plan.rounds, pool)
  prove sequences.value() - stopped_earlier.value() == unstopped(plan.rounds, pool)
  ballots = plan.contest.ballots()

  // The blanks fall evenly among the gaps before, between and after the votes.
  gaps = plan.contest.votes() + 1
  hand_counted = sequences.sub(stopped_earlier).mul_int(ballots)
  Workload {
    ballots: votes.mul_int(ballots + 1).add(hand_counted.mul_int(gaps)),
    over: sequences.mul_int(gaps),
  }
}

// The number of sequences of `length` that these first rounds stop.
spec fn stopped_within(rounds: [Round], pool: VotePool, length: Int) -> Int {
  stopped(rounds, pool) * continuations(pool, drawn_by(rounds), length)
}

proof fn round_adds_its_tail(rounds: [Round], pool: VotePool, length: Int) {
  require rounds.size > 0

  spec earlier = rounds[..rounds.size - 1]

  require drawn_by(earlier) <= drawn_by(rounds) <= length <= pool.winner + pool.rest

  spec added = stopped_within(rounds, pool, length) - stopped_within(earlier, pool, length)
  claim added >= 0
  claim drawn_until_stopped(rounds, pool, length)
    == drawn_until_stopped(earlier, pool, length) + added * drawn_by(rounds)

  last = rounds[rounds.size - 1]
  start = drawn_by(earlier)
  tail = reaching(earlier, pool, last.drawn, last.needed)
  orders_split(pool.winner + pool.rest - start, last.drawn - start, length - last.drawn)
  reaching_is_a_count(earlier, pool, last.drawn, last.needed)

  // What the round adds is the sequences that it's the first to stop, each extended to `length`.
  prove added == tail * continuations(pool, last.drawn, length)
}

proof fn drawn_lies_between(rounds: [Round], pool: VotePool, length: Int, fewest: Int) {
  spec ballots = pool.winner + pool.rest

  require length <= ballots, every round in rounds { 0 < fewest <= round.drawn <= length }
  require every at in 1..rounds.size { rounds[at - 1].drawn < rounds[at].drawn }

  claim fewest * stopped_within(rounds, pool, length)
    <= drawn_until_stopped(rounds, pool, length)
    <= ballots * stopped_within(rounds, pool, length)

  decreases rounds.size

  if rounds.size > 0 {
    earlier = rounds[..rounds.size - 1]
    drawn_lies_between(earlier, pool, length, fewest)
    round_adds_its_tail(rounds, pool, length)
  }
}

proof fn cost_lies_between(plan: Table) {
  claim plan.rounds[0].drawn * shares(plan)
    <= total_cost(plan)
    <= plan.contest.ballots() * shares(plan)

  pool = plan.contest.reported()
  length = drawn_by(plan.rounds)
  every_sequence_counts_once(plan.rounds, pool)
  drawn_lies_between(plan.rounds, pool, length, plan.rounds[0].drawn)
  prove all_sequences(plan.rounds, pool)
    == stopped(plan.rounds, pool) + unstopped(plan.rounds, pool)
  blanks_keep_the_bounds(
    drawn_until_stopped(plan.rounds, pool, length),
    stopped(plan.rounds, pool),
    unstopped(plan.rounds, pool),
    plan.rounds[0].drawn,
    plan.contest.votes(),
    plan.contest.ballots(),
  )
}

proof fn blanks_keep_the_bounds(
  drawn: Int,
  stops: Int,
  others: Int,
  fewest: Int,
  votes: Int,
  ballots: Int,
) {
  require stops >= 0, others >= 0, 0 < fewest <= votes <= ballots
  require fewest * stops <= drawn <= votes * stops

  spec over = (stops + others) * (votes + 1)
  claim fewest * over <= drawn * (ballots + 1) + others * ballots * (votes + 1) <= ballots * over
}

// Dividing the longer sequences by the shorter ones gives the ways to extend one, exactly.
proof fn quotient_extends(pool: VotePool, drawn: Int, length: Int, quotient: Int, remainder: Int) {
  spec ballots = pool.winner + pool.rest

  require 0 <= drawn <= length <= ballots, 0 <= remainder < orders(ballots, drawn)
  require quotient * orders(ballots, drawn) + remainder == orders(ballots, length)

  claim quotient == continuations(pool, drawn, length)

  orders_split(ballots, drawn, length - drawn)
}
