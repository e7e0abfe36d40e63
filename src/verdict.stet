// Judges a sample against the stopping table.
import ./draws { drawn_by, stops }
import ./sample { Ballot, Sample }
import ./stopping { Table }

// A `round` is a position in the table, from 0.
pub type Verdict =
  | confirmed(round: Int)
  | unfinished(round: Int)  // This round needs more ballots.
  | hand_count

pub fn winner_votes(ballots: [Ballot]) -> Int { ballots.count(ballot => ballot.vote == :winner) }

// Whether the first `drawn` ballots stop the check, by the same rule that the risk is counted with.
pub spec fn stops_at(plan: Table, sample: Sample, drawn: Int) -> Bool {
  0 <= drawn <= sample.ballots.size
    and stops(plan.rounds, drawn, sample.ballots[..drawn].count(ballot => ballot.vote is :winner))
}

pub fn judge(plan: Table, sample: Sample) -> Verdict {
  // The first round that reaches its threshold confirms the winner, and nothing else does.
  claim (result is :confirmed(_))
    == any round in plan.rounds { stops_at(plan, sample, round.drawn) }
  claim if result is :confirmed(index) {
    0 <= index < plan.rounds.size
      and stops_at(plan, sample, plan.rounds[index].drawn)
      and every earlier in 0..index { not stops_at(plan, sample, plan.rounds[earlier].drawn) }
  }

  // Any other sample that has finished its rounds leads to a full hand count.
  claim (result is :hand_count)
    == (result is not :confirmed(_) and sample.ballots.size >= drawn_by(plan.rounds))
  claim if result is :unfinished(index) {
    0 <= index < plan.rounds.size
      and drawn_by(plan.rounds[..index]) <= sample.ballots.size < plan.rounds[index].drawn
  }

  // Whatever the table says, a winner who isn't ahead in the sample is never confirmed.
  claim if result is :confirmed(index) {
    2 * sample.ballots[..plan.rounds[index].drawn].count(ballot => ballot.vote is :winner)
      > plan.rounds[index].drawn
  }

  for index, round in plan.rounds {
    invariant every earlier in 0..index {
      plan.rounds[earlier].drawn <= sample.ballots.size
        and not stops_at(plan, sample, plan.rounds[earlier].drawn)
    }

    if sample.ballots.size < round.drawn { return :unfinished(index) }
    if winner_votes(sample.ballots[..round.drawn]) >= round.needed { return :confirmed(index) }
  }

  :hand_count
}
