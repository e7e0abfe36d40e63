// How many ballots the team can expect to look at.
import big { Integer }
import ./draws {
  Pile, Round, continuations, drawn_by, orders, orders_are_positive, orders_split, reaching,
  stopped, unstopped,
}
import ./outcomes { every_sequence_counts_once, reaching_is_a_count }
import ./stopping { Table }

// An exact average, over `sequences` equally likely draw sequences.
pub data Workload { ballots: Integer, sequences: Integer }

// The ballots that are drawn, added up over the sequences of `length` that these rounds stop. Each
// costs the ballots up to the first round that stops it.
pub spec fn drawn_until_stopped(rounds: [Round], pile: Pile, length: Int) -> Int {
  last = rounds.last() else return 0
  earlier = rounds[..rounds.size - 1]
  stopped_here =
    reaching(earlier, pile, last.drawn, last.needed) * continuations(pile, last.drawn, length)
  drawn_until_stopped(earlier, pile, length) + stopped_here * last.drawn
}

// The average if the reported totals are right. A sequence that stops costs the ballots drawn up to
// there, and any other costs the whole pile.
pub fn expected(plan: Table) -> Workload {
  spec pile = plan.contest.reported()
  spec length = drawn_by(plan.rounds)
  claim result.sequences.value() == orders(plan.contest.ballots(), length)
  claim result.ballots.value()
    == drawn_until_stopped(plan.rounds, pile, length)
      + unstopped(plan.rounds, pile) * plan.contest.ballots()

  // The team is never told to expect less than the first round, or more than the whole pile.
  claim result.sequences.value() > 0
  claim plan.rounds[0].drawn * result.sequences.value()
    <= result.ballots.value()
    <= plan.contest.ballots() * result.sequences.value()

  proof orders_are_positive(plan.contest.ballots(), length)
  proof every_sequence_counts_once(plan.rounds, pile)
  sequences = plan.chances[plan.chances.size - 1].if_as_reported.out_of
  var ballots = Integer.from_int(0), stopped_earlier = Integer.from_int(0)
  for index, round in plan.rounds {
    invariant stopped_earlier.value() == stopped_within(plan.rounds[..index], pile, length)
    invariant ballots.value() == drawn_until_stopped(plan.rounds[..index], pile, length)

    chance = plan.chances[index].if_as_reported
    extensions = sequences.div_rem_floor(chance.out_of) else panic("every round can be drawn")
    proof quotient_extends(
      pile,
      round.drawn,
      length,
      extensions.quotient.value(),
      extensions.remainder.value(),
    )
    proof round_adds_its_tail(plan.rounds[..index + 1], pile, length)

    stopped_by_now = chance.stopped.mul(extensions.quotient)
    prove stopped_by_now.value() == stopped_within(plan.rounds[..index + 1], pile, length)
    ballots = ballots.add(stopped_by_now.sub(stopped_earlier).mul_int(round.drawn))
    stopped_earlier = stopped_by_now
  }

  proof drawn_lies_between(plan.rounds, pile, length, plan.rounds[0].drawn)
  prove stopped_earlier.value() == stopped(plan.rounds, pile)
  prove plan.rounds[0].drawn * unstopped(plan.rounds, pile)
    <= plan.contest.ballots() * unstopped(plan.rounds, pile)
  hand_counted = sequences.sub(stopped_earlier).mul_int(plan.contest.ballots())
  Workload { ballots: ballots.add(hand_counted), sequences }
}

// The number of sequences of `length` that these first rounds stop.
spec fn stopped_within(rounds: [Round], pile: Pile, length: Int) -> Int {
  stopped(rounds, pile) * continuations(pile, drawn_by(rounds), length)
}

proof fn round_adds_its_tail(rounds: [Round], pile: Pile, length: Int) {
  require rounds.size > 0

  spec earlier = rounds[..rounds.size - 1]

  require drawn_by(earlier) <= drawn_by(rounds) <= length <= pile.winner + pile.rest

  spec added = stopped_within(rounds, pile, length) - stopped_within(earlier, pile, length)
  claim added >= 0
  claim drawn_until_stopped(rounds, pile, length)
    == drawn_until_stopped(earlier, pile, length) + added * drawn_by(rounds)

  last = rounds[rounds.size - 1]
  start = drawn_by(earlier)
  tail = reaching(earlier, pile, last.drawn, last.needed)
  orders_split(pile.winner + pile.rest - start, last.drawn - start, length - last.drawn)
  reaching_is_a_count(earlier, pile, last.drawn, last.needed)
  prove stopped(rounds, pile)
    == stopped(earlier, pile) * continuations(pile, start, last.drawn) + tail

  // What the round adds is the sequences that it's the first to stop, each extended to `length`.
  prove added == tail * continuations(pile, last.drawn, length)
}

proof fn drawn_lies_between(rounds: [Round], pile: Pile, length: Int, fewest: Int) {
  spec ballots = pile.winner + pile.rest

  require length <= ballots, every round in rounds { 0 < fewest <= round.drawn <= length }
  require every at in 1..rounds.size { rounds[at - 1].drawn < rounds[at].drawn }

  claim fewest * stopped_within(rounds, pile, length)
    <= drawn_until_stopped(rounds, pile, length)
    <= ballots * stopped_within(rounds, pile, length)

  decreases rounds.size

  if rounds.size > 0 {
    earlier = rounds[..rounds.size - 1]
    drawn_lies_between(earlier, pile, length, fewest)
    round_adds_its_tail(rounds, pile, length)
  }
}

// Dividing the longer sequences by the shorter ones gives the ways to extend one, exactly.
proof fn quotient_extends(pile: Pile, drawn: Int, length: Int, quotient: Int, remainder: Int) {
  spec ballots = pile.winner + pile.rest

  require 0 <= drawn <= length <= ballots, 0 <= remainder < orders(ballots, drawn)
  require quotient * orders(ballots, drawn) + remainder == orders(ballots, length)

  claim quotient == continuations(pile, drawn, length)

  orders_split(ballots, drawn, length - drawn)
}
