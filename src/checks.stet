// Where a sequence of votes stops a check. The claims of `Table.can_stop` and `verdict.judge` are
// stated in these terms.
import ./draws { stops }
import ./sample { Ballot }
import ./stopping { Table }

// Whether the first `drawn` votes stop the check, by the same rule that the risk is counted with.
pub spec fn stops_at(plan: Table, votes: [Ballot], drawn: Int) -> Bool {
  0 <= drawn <= votes.size
    and stops(plan.rounds, drawn, votes[..drawn].count(ballot => ballot.vote is :winner))
}

// Whether these votes stop the check at this round, having passed the earlier ones.
pub spec fn first_stops_at(plan: Table, votes: [Ballot], index: Int) -> Bool {
  0 <= index < plan.rounds.size
    and stops_at(plan, votes, plan.rounds[index].drawn)
    and every earlier in 0..index { not stops_at(plan, votes, plan.rounds[earlier].drawn) }
}

// Any sequence of votes, however long.
pub spec data Check { votes: List<Ballot> }

pub spec fn some_check_stops_at(plan: Table, index: Int) -> Bool {
  any check: Check { first_stops_at(plan, check.votes, index) }
}

// `size` votes, of which just the first `against` are the loser's.
pub spec fn losers_first(against: Int, size: Int) -> [Ballot] {
  claim result.size == max(size, 0)
  claim every drawn in 0..=size {
    result[..drawn].count(ballot => ballot.vote is :winner) == max(drawn - max(against, 0), 0)
  }

  if size <= 0 { return [] }
  losers_first(against, size - 1)
    + [Ballot { number: 1, vote: if size <= against { :loser } else { :winner } }]
}
