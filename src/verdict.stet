// Judges a sample against the stopping table.
import ./checks { Check, first_stops_at, some_check_stops_at, stops_at }
import ./draws { drawn_by }
import ./entries { counted_among }
import ./sample { Ballot, Sample }
import ./stopping { Table }

// A `round` is a position in the table, from 0.
pub type Verdict =
  | confirmed(round: Int)
  | unfinished(round: Int)  // This round needs more votes.
  | hand_count(rounds_finished: Int)

pub fn winner_votes(ballots: [Ballot]) -> Int { ballots.count(ballot => ballot.vote == :winner) }

// The sample's last `waiting` votes come after a gap in the draw, so they count as not yet entered.
pub fn judge(plan: Table, sample: Sample, waiting: Size = 0) -> Verdict {
  proved require waiting <= counted_among(sample.ballots).size

  spec entered = counted_among(sample.ballots)
  spec votes = entered[..entered.size - waiting]
  spec left = sample.pile_size - sample.ballots.size + waiting

  // The first round that reaches its threshold confirms the winner, and nothing else does.
  claim (result is :confirmed(_)) == any round in plan.rounds { stops_at(plan, votes, round.drawn) }
  claim if result is :confirmed(index) {
    0 <= index < plan.rounds.size
      and stops_at(plan, votes, plan.rounds[index].drawn)
      and every earlier in 0..index { not stops_at(plan, votes, plan.rounds[earlier].drawn) }
  }

  // Any other sample leads to a full hand count, unless the ballots that are left could finish
  // another round.
  claim (result is :hand_count(_))
    == (result is not :confirmed(_)
      and not any round in plan.rounds { votes.size < round.drawn <= votes.size + left })
  claim if result is :hand_count(finished) {
    0 <= finished <= plan.rounds.size
      and every index, round in plan.rounds { (index < finished) == (round.drawn <= votes.size) }
  }

  // The team is only asked to go on with the round under way, and never for more than is left.
  claim if result is :unfinished(index) {
    0 <= index < plan.rounds.size
      and drawn_by(plan.rounds[..index]) <= votes.size
      and 0 < plan.rounds[index].drawn - votes.size <= left
  }

  // Whatever the table says, a winner who isn't ahead in the sample is never confirmed.
  claim if result is :confirmed(index) {
    2 * votes[..plan.rounds[index].drawn].count(ballot => ballot.vote is :winner)
      > plan.rounds[index].drawn
  }

  // Nor is one confirmed in a round that the table shows as unable to stop.
  claim if result is :confirmed(index) { some_check_stops_at(plan, index) }

  counted = sample.counted()
  not_entered = sample.pile_size - sample.ballots.size + waiting
  for index, round in plan.rounds {
    invariant every earlier in 0..index {
      plan.rounds[earlier].drawn <= votes.size
        and not stops_at(plan, votes, plan.rounds[earlier].drawn)
    }

    lacking = round.drawn - (counted.size - waiting)
    if lacking > 0 {
      return if lacking <= not_entered { :unfinished(index) } else { :hand_count(index) }
    }

    if winner_votes(counted[..round.drawn]) >= round.needed {
      spec example = Check { votes }
      prove first_stops_at(plan, example.votes, index)
      return :confirmed(index)
    }
  }

  :hand_count(plan.rounds.size)
}

// A blank, wherever it's entered, changes no round's votes, nor which round confirms the winner.
pub proof fn a_blank_changes_nothing(plan: Table, without: Sample, with_blank: Sample, at: Int) {
  require 0 <= at < with_blank.ballots.size, with_blank.ballots[at].vote is :other
  require without.ballots == with_blank.ballots[..at] + with_blank.ballots[at + 1..]
  claim with_blank.counted() == without.counted()
  claim every index in 0..plan.rounds.size {
    (judge(plan, with_blank) == :confirmed(index)) == (judge(plan, without) == :confirmed(index))
  }
}
