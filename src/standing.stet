// Where a check stands, with a seed or without one.
import ./call_rules { is_all_called_for }
import ./calls { follows_draw }
import ./sample { Sample }
import ./seed { Seed }
import ./stopping { Table }
import ./verdict { Verdict }

pub data Standing {
  sample: Sample,  // This is in the order of the draw.
  stage: Stage,
}

// The verdict, with what the team needs if a round is under way. A `round` is a position in the
// table, from 0.
pub type Stage =
  | confirmed(round: Int)
  // There's no seed, so the team draws the rest of this round itself.
  | drawing(round: Int)
  // A seed's round is under way. `early` has the entered ballots that it doesn't call for, in their
  // lines' order.
  | pulling(round: Int, pull_list: List<Int>, early: List<Int>)
  | hand_count(rounds_finished: Int)

pub spec fn verdict_of(stage: Stage) -> Verdict {
  match stage {
    :confirmed(round) => :confirmed(round)
    :drawing(round) | :pulling(round, _, _) => :unfinished(round)
    :hand_count(finished) => :hand_count(finished)
  }
}

// Without a seed, the lines are taken to be in the order of the draw.
pub fn Standing.new(plan: Table, seed: Seed?, take entered: Sample) -> Standing {
  claim if succeeds { result.sample.tallies == entered.tallies }
  claim if seed is some(digits) {
    draw = calls.draw_for(plan, digits, entered)
    succeeds == is_all_called_for(plan.rounds, draw, entered.ballots)
      and if succeeds { follows_draw(result, plan.rounds, draw, entered.ballots) }
  } else {
    succeeds
      and verdict_of(result.stage) == verdict.judge(plan, entered)
      and result.stage is not :pulling(_, _, _)
      and result.sample.ballots == entered.ballots
  }

  if seed is some(digits) { return calls.standing_by_seed(plan, digits, entered) }
  stage: Stage = match verdict.judge(plan, entered) {
    :confirmed(round) => :confirmed(round)
    :unfinished(round) => :drawing(round)
    :hand_count(finished) => :hand_count(finished)
  }

  Standing { sample: entered, stage }
}
