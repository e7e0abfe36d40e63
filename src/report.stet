// Words the results for people.
import big { Integer }
import unicode
import ./contest { Risk }
import ./sample { Sample }
import ./stopping { Chance, Table }
import ./verdict { Verdict, winner_votes }
import ./workload

pub fn stopping_table(plan: Table) -> Text {
  contest = plan.contest
  other = if contest.other > 0 { ", {contest.other.with_commas()} blank or spoiled" } else { "" }
  overall = plan.chances[plan.chances.size - 1]
  work = workload.expected(plan)
  average = with_places(rounded(work.ballots.mul_int(10), work.sequences, :half_up), 1)

  """
    Reported: {contest.winner.with_commas()} for the winner, {contest.loser.with_commas()} for the loser{other}.
    Draw at random from {ballots(contest.ballots())}, numbered from 1, and put none back.

    {rows(plan)}
    Risk of confirming a tie: {risk_shown(overall.if_tied, plan.risk)} (accepted: {plan.risk})
    Expected workload if the report is right: {average} ballots
    Chance of a full hand count if the report is right: {percent(plan.hand_count_chance(), 1, :up)}

    """
}

// The counts behind the risk of confirming a tie. They can run to thousands of digits.
pub fn exact_risk(plan: Table) -> Text {
  chance = plan.chances[plan.chances.size - 1].if_tied
  "Exact risk, as draw sequences of a tie that stop over all of them: {chance.stopped}/{chance.out_of}\n"
}

// A line for each round that was judged, and then what the team has to do.
pub fn judgment(plan: Table, entered: Sample, outcome: Verdict) -> Text {
  judged = match outcome {
    :confirmed(index) => plan.rounds[..index + 1]
    :unfinished(index) => plan.rounds[..index]
    :hand_count => plan.rounds[..]
  }

  var text = "Sample: {ballots(entered.ballots.size)} entered.\n"
  for index, round in judged {
    votes = winner_votes(entered.ballots[..round.drawn])
    needed = if round.needed > round.drawn {
      "too few drawn to stop"
    } else {
      "{round.needed.with_commas()} needed"
    }

    text += "Round {index + 1}: {votes.with_commas()} of {round.drawn.with_commas()} for the winner, {needed}.\n"
  }

  if outcome is not :unfinished(_) {
    surplus = entered.ballots.size - judged[judged.size - 1].drawn
    if surplus > 0 {
      text += "Not used: {ballots(surplus)} entered after round {judged.size}.\n"
    }
  }

  text + match outcome {
    :confirmed(index) =>
      "CONFIRMED: round {index + 1} reached its threshold, so the check can stop.\n"
    :unfinished(index) => {
      missing = ballots(plan.rounds[index].drawn - entered.ballots.size)
      "NOT CONFIRMED: draw another {missing} to finish round {index + 1}, or else do a full hand count.\n"
    }
    :hand_count =>
      "FULL HAND COUNT: no round reached its threshold, so count every ballot by hand.\n"
  }
}

fn rows(plan: Table) -> Text {
  var cells: List<List<Text>> = [
    ["", "", "Drawn", "Winner's", "Stopped by now", "Stopped by now"],
    ["Round", "Draw", "in all", "votes needed", "if tied", "if as reported"],
  ]
  var drawn_before = 0
  for index, round in plan.rounds {
    chances = plan.chances[index]
    cells.push([
      "{index + 1}",
      (round.drawn - drawn_before).with_commas(),
      round.drawn.with_commas(),
      if round.needed > round.drawn { "can't stop" } else { round.needed.with_commas() },
      risk_shown(chances.if_tied, plan.risk),
      percent(chances.if_as_reported, 1, :down),
    ])
    drawn_before = round.drawn
  }

  unicode.format_table(cells, [unicode.Align.right; 6])
}

fn ballots(count: Int) -> Text {
  "{count.with_commas()} {if count == 1 { "ballot" } else { "ballots" }}"
}

// Rounds up, so that the risk never looks smaller than it is. With more places than the accepted
// risk has, that can't make it look larger than the accepted one either.
fn risk_shown(chance: Chance, accepted: Risk) -> Text {
  (_, fraction) = accepted.percent.text().without_trailing_zeros().cut('.')
  percent(chance, (fraction else "").size + 3, :up)
}

fn percent(chance: Chance, places: Size, rounding: Round) -> Text {
  scaled = chance.stopped.mul(Integer.from_int(10).pow(places + 2))
  "{with_places(rounded(scaled, chance.out_of, rounding), places)}%"
}

fn rounded(total: Integer, sequences: Integer, rounding: Round) -> Integer {
  total.div_rounded(sequences, rounding) else panic("there's at least one draw sequence")
}

// Writes 12345 with one place as 1,234.5.
fn with_places(units: Integer, places: Size) -> Text {
  digits = units.decimal().pad_start(places + 1, '0')
  point = digits.size - places
  "{digits[..point]}.{digits[point..]}".with_commas()
}
