// What the tests of several modules share.
import ./contest { Contest, Risk, RoundSizes }
import ./sample { Ballot, Line, Sample, Vote }
import ./seed { Seed }
import ./stopping { Table }

pub const rolled = Seed { digits: "03141592653589793238" }

pub type WholePercent = Int where 1 <= it <= 99

pub fn plan(winner: Size, loser: Size, sizes: Str, risk: Str, other: Size = 0) -> Table {
  Table.new(
    Contest { winner, loser, other },
    RoundSizes.read(sizes) else panic("those are sizes"),
    Risk.read(risk) else panic("that's a risk"),
  )
}

// Enters these ballots, on a line each.
pub fn sample_of(pile_size: Int, ballots: [Ballot]) -> Sample {
  var entered = Sample.new(pile_size)
  for index, ballot in ballots { entered.enter(ballot, Line { file: 0, number: index + 1 }) }

  entered
}

// Ballots 1, 2, 3 and so on, with these votes.
pub fn numbered(votes: [Vote]) -> List<Ballot> {
  List.filled_by(votes.size, at => Ballot { number: at + 1, vote: votes[at] })
}
