// Works out which ballots a seed's rounds call for, judges a sample by those, and finds the ones
// that the team still has to pull.
import ./sample { Sample }
import ./seed { Seed }
import ./stopping { Table }
import ./verdict { Verdict }

// Where a check stands.
pub data Standing {
  sample: Sample,  // This is in the order of the draw.
  outcome: Verdict,
  pull_list: List<Int>?,  // There's one if a seed's round is under way.
}

pub fn judge(plan: Table, seed: Seed, entered: Sample) -> Standing {
  // The last round calls for its votes, and at most every blank that's been entered.
  most_votes = plan.rounds[plan.rounds.size - 1].drawn
  votes_entered = entered.counted().size
  blanks = entered.ballots.size - votes_entered
  draw = seed.draw(entered.pile_size, min(most_votes + blanks, entered.pile_size))
  sample = entered.in_order_of(called_for(draw, entered, most_votes))

  // A vote was entered early if it comes after a ballot that hasn't been entered.
  gap = draw.find_where(number => entered.vote_on(number) is none) else draw.size
  in_turn = draw[..gap].count(number => takes_a_place(entered, number))
  outcome = verdict.judge(plan, sample, early: votes_entered - in_turn)

  :unfinished(index) = outcome else return Standing { sample, outcome, pull_list: none }
  called = called_for(draw, entered, plan.rounds[index].drawn)
  pull_list = called.filter(number => entered.vote_on(number) is none).sorted()
  Standing { sample, outcome, pull_list }
}

// Until a ballot has been entered, it's taken to be a vote.
fn takes_a_place(entered: Sample, number: Int) -> Bool { entered.vote_on(number) != some(:other) }

// The draw's ballots from the first, until they fill this many places or run out.
fn called_for(draw: [Int], entered: Sample, places: Int) -> [Int] {
  var filled = 0
  for at, number in draw {
    if filled == places { return draw[..at] }
    if takes_a_place(entered, number) { filled += 1 }
  }

  draw
}
