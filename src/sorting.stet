// Guesses whether a sample was sorted by number, and so isn't in the order that it was drawn.
import ./entries { counted_among }
import ./sample { Sample }

// A true draw can rise too, but seldom for this many ballots.
const telling_rise = 8

// The order only matters once there are more votes than the first round draws.
pub fn looks_sorted(entered: Sample, first_round: Int) -> Bool {
  claim result
    == (entered.ballots.size >= 8
      and counted_among(entered.ballots).size > first_round
      and every at in 1..entered.ballots.size {
        entered.ballots[at - 1].number < entered.ballots[at].number
      })

  entered.ballots.size >= telling_rise
    and entered.ballots.map(ballot => ballot.number).is_sorted()
    and entered.counted().size > first_round
}
