// Where a check stands, with a seed or without one.
import ./call_rules { is_all_called_for }
import ./calls { follows_draw }
import ./sample { Sample }
import ./seed { Seed }
import ./stopping { Table }
import ./verdict { Verdict }

pub data Standing {
  sample: Sample,  // This is in the order of the draw.
  outcome: Verdict,
  pull_list: List<Int>?,  // There's one if a seed's round is under way.
  // The entered ballots that the round under way doesn't call for, in their lines' order.
  early: List<Int> = [],
}

// Without a seed, the lines are taken to be in the order of the draw.
pub fn Standing.new(plan: Table, seed: Seed?, take entered: Sample) -> Standing {
  claim if succeeds { result.sample.tallies == entered.tallies }
  claim if seed is some(digits) {
    draw = calls.draw_for(plan, digits, entered)
    succeeds == is_all_called_for(plan.rounds, draw, entered.ballots)
      and if succeeds { follows_draw(result, plan.rounds, draw, entered.ballots) }
  } else {
    succeeds
      and result.outcome == verdict.judge(plan, entered)
      and result.sample.ballots == entered.ballots
      and result.pull_list is none
      and result.early.is_empty()
  }

  if seed is some(digits) { return calls.standing_by_seed(plan, digits, entered) }
  Standing { outcome: verdict.judge(plan, entered), sample: entered, pull_list: none }
}
