// Words the results for people.
import unicode
import ./figures { percent, ratio, risk_shown }
import ./sample { Sample }
import ./stopping { Table, chances_are_counts }
import ./verdict { Verdict, winner_votes }
import ./workload

pub fn stopping_table(plan: Table) -> Text {
  contest = plan.contest
  other = if contest.other > 0 { ", {contest.other.with_commas()} blank or spoiled" } else { "" }
  overall = plan.chances[plan.chances.size - 1]
  proof chances_are_counts(plan, plan.chances.size - 1)
  work = workload.expected(plan)
  average = ratio(work.ballots, work.sequences, 1, :half_up)

  """
    Reported: {contest.winner.with_commas()} for the winner, {contest.loser.with_commas()} for the loser{other}.
    Draw at random from {ballots(contest.ballots())}, numbered from 1, and put none back.

    {rows(plan)}
    Risk of confirming a tie: {risk_shown(overall.if_tied, plan.risk)} (accepted: {plan.risk})
    Expected workload if the report is right: {average} ballots
    Chance of a full hand count if the report is right: {percent(plan.hand_count_chance(), 1, :up)}

    """
}

// The counts behind the risk of confirming a tie. They can run to thousands of digits.
pub fn exact_risk(plan: Table) -> Text {
  chance = plan.chances[plan.chances.size - 1].if_tied
  "Exact risk, as draw sequences of a tie that stop over all of them: {chance.stopped}/{chance.out_of}\n"
}

// A line for each round that was judged, and then what the team has to do.
pub fn judgment(plan: Table, entered: Sample, outcome: Verdict) -> Text {
  judged = match outcome {
    :confirmed(index) => plan.rounds[..index + 1]
    :unfinished(index) => plan.rounds[..index]
    :hand_count => plan.rounds[..]
  }

  var text = "Sample: {ballots(entered.ballots.size)} entered.\n"
  for index, round in judged {
    votes = winner_votes(entered.ballots[..round.drawn])
    needed = if round.needed > round.drawn {
      "too few drawn to stop"
    } else {
      "{round.needed.with_commas()} needed"
    }

    text += "Round {index + 1}: {votes.with_commas()} of {round.drawn.with_commas()} for the winner, {needed}.\n"
  }

  if outcome is not :unfinished(_) {
    surplus = entered.ballots.size - judged[judged.size - 1].drawn
    if surplus > 0 {
      text += "Not used: {ballots(surplus)} entered after round {judged.size}.\n"
    }
  }

  text + match outcome {
    :confirmed(index) =>
      "CONFIRMED: round {index + 1} reached its threshold, so the check can stop.\n"
    :unfinished(index) => {
      missing = ballots(plan.rounds[index].drawn - entered.ballots.size)
      "NOT CONFIRMED: draw another {missing} to finish round {index + 1}, or else do a full hand count.\n"
    }
    :hand_count =>
      "FULL HAND COUNT: no round reached its threshold, so count every ballot by hand.\n"
  }
}

fn rows(plan: Table) -> Text {
  var cells: List<List<Text>> = [
    ["", "", "Drawn", "Winner's", "Stopped by now", "Stopped by now"],
    ["Round", "Draw", "in all", "votes needed", "if tied", "if as reported"],
  ]
  var drawn_before = 0
  for index, round in plan.rounds {
    chances = plan.chances[index]
    proof chances_are_counts(plan, index)
    cells.push([
      "{index + 1}",
      (round.drawn - drawn_before).with_commas(),
      round.drawn.with_commas(),
      if round.needed > round.drawn { "can't stop" } else { round.needed.with_commas() },
      risk_shown(chances.if_tied, plan.risk),
      percent(chances.if_as_reported, 1, :down),
    ])
    drawn_before = round.drawn
  }

  unicode.format_table(cells, [unicode.Align.right; 6])
}

fn ballots(count: Int) -> Text {
  "{count.with_commas()} {if count == 1 { "ballot" } else { "ballots" }}"
}
