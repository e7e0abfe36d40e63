import ./helpers { WholePercent, numbered, plan, sample_of }
import ./sample { Vote }

expect exact_risk(plan(5, 1, "3", "5%")).ends_with(": 6/120\n")

test "the exact risk counts sequences of the tie's votes, however far the rounds go" {
  expect exact_risk(plan(6, 1, "3,4", "10%")).ends_with(": 36/720\n")
  expect exact_risk(plan(1, 0, "1", "10%")).ends_with(": 0/1\n")
}

type RoundSize = Int where 1 <= it <= 2
type LaterRounds = List<RoundSize> where it.size <= 4
type FirstRound = Int where 1 <= it <= 4

// A vote is the winner's if its bit is set.
fn judge_bits(built: Table, bits: Int) -> Standing {
  drawn = built.rounds[built.rounds.size - 1].drawn
  votes =
    List.filled_by(drawn, at => if ((bits >> at) & 1) == 1 { Vote.winner } else { Vote.loser })
  Standing.new(built, none, sample_of(built.contest.ballots(), numbered(votes)))
}

test "a round shows the votes that it needs exactly when some sequence of votes stops there" (
  first: FirstRound,
  later: LaterRounds,
  loser: u8,
  percent: WholePercent,
) {
  sizes = "{first}" + later.map(size => ",{size}").join("")
  built = plan(Int(loser) + 12, loser, sizes, "{percent}%")
  stages = List.filled_by(1 << (first + later.sum()), bits => judge_bits(built, bits).stage)
  all_lost = judgment(built, judge_bits(built, 0), []).lines()
  for index, round in built.rounds {
    (cell, words) = if stages.has(:confirmed(index)) {
      ("{round.needed}", "{round.needed} needed")
    } else {
      ("can't stop", "too few drawn to stop")
    }

    expect row(built, index)[3] == cell
    expect all_lost[1 + index] == "Round {index + 1}: 0 of {round.drawn} for the winner, {words}."
  }
}
