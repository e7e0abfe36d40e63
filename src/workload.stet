// How many ballots the team can expect to look at.
import big { Integer }
import ./stopping { Table }

// An exact average, over `sequences` equally likely draw sequences.
pub data Workload { ballots: Integer, sequences: Integer }

// The average if the reported totals are right. A sequence that stops costs the ballots drawn up to
// there, and any other costs the whole pile.
pub fn expected(plan: Table) -> Workload {
  sequences = plan.chances[plan.chances.size - 1].if_as_reported.out_of
  var ballots = Integer.from_int(0), stopped_earlier = Integer.from_int(0)
  for index, round in plan.rounds {
    chance = plan.chances[index].if_as_reported
    extensions = sequences.div_rem_floor(chance.out_of) else panic("every round can be drawn")
    stopped = chance.stopped.mul(extensions.quotient)
    ballots = ballots.add(stopped.sub(stopped_earlier).mul_int(round.drawn))
    stopped_earlier = stopped
  }

  hand_counted = sequences.sub(stopped_earlier).mul_int(plan.contest.ballots())
  Workload { ballots: ballots.add(hand_counted), sequences }
}
