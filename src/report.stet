// Words the results, the warnings and a sample's refusal for people.
//
// `names` has one for each of the sample's files, or is empty if the files aren't to be named.
import system
import unicode
import ./boxes { Boxes }
import ./checks { some_check_stops_at }
import ./draws { all_sequences, drawn_by, stopped, unstopped }
import ./figures {
  is_nearest, is_rounded_down, is_rounded_up, is_within, percent, places_in, ratio, risk_shown,
}
import ./sample { Line, RefusedLine, Sample }
import ./seed { Seed }
import ./standing { Standing }
import ./stopping { Table, chances_are_counts }
import ./verdict { winner_votes }
import ./workload { shares, total_cost }

pub fn stopping_table(plan: Table, seed: Seed?) -> Text {
  // The team is told to draw from all the ballots, blanks included.
  spec all_ballots = plan.contest.winner + plan.contest.loser + plan.contest.other
  claim result.contains(" from {ballots(all_ballots)}, numbered from 1")

  // Each figure stands after its own words.
  claim result.ends_with(
    "Risk of confirming a tie: {tie_risk(plan)} (accepted: {plan.risk})\n"
      + "Expected workload if the report is right: {average_workload(plan)} ballots\n"
      + "Chance of a full hand count if the report is right: {hand_count_chance(plan)}\n"
  )

  contest = plan.contest
  other = if contest.other > 0 { ", {contest.other.with_commas()} blank or spoiled" } else { "" }
  method = if seed is some(digits) { "by seed {digits}" } else { "at random" }
  rows = """
    Reported: {contest.winner.with_commas()} for the winner, {contest.loser.with_commas()} for the loser{other}.
    Draw {method} from {ballots(contest.ballots())}, numbered from 1, and put none back.
    Set aside a blank or spoiled ballot, and draw another in its place.

    {unicode.format_table(cells(plan), [unicode.Align.right; 6])}

    """
  rows + summary(plan)
}

fn summary(plan: Table) -> Text {
  """
    Risk of confirming a tie: {tie_risk(plan)} (accepted: {plan.risk})
    Expected workload if the report is right: {average_workload(plan)} ballots
    Chance of a full hand count if the report is right: {hand_count_chance(plan)}

    """
}

fn tie_risk(plan: Table) -> Text {
  spec tie = plan.contest.tied()
  claim is_rounded_up(result, 100 * stopped(plan.rounds, tie), all_sequences(plan.rounds, tie))
  claim places_in(result) >= 3 and is_within(result, plan.risk)

  proof chances_are_counts(plan, plan.chances.size - 1)
  risk_shown(plan.chances[plan.chances.size - 1].if_tied, plan.risk)
}

fn average_workload(plan: Table) -> Text {
  claim is_nearest(result, total_cost(plan), shares(plan)) and places_in(result) == 1

  work = workload.expected(plan)
  ratio(work.ballots, work.over, 1, :half_up)
}

fn hand_count_chance(plan: Table) -> Text {
  spec pool = plan.contest.reported()
  claim is_rounded_up(result, 100 * unstopped(plan.rounds, pool), all_sequences(plan.rounds, pool))
  claim places_in(result) == 1

  percent(plan.hand_count_chance(), 1, :up)
}

// The counts behind the risk of confirming a tie. They can run to thousands of digits.
pub fn exact_risk(plan: Table) -> Text {
  spec top = signed_decimal(stopped(plan.rounds, plan.contest.tied()))
  spec bottom = signed_decimal(all_sequences(plan.rounds, plan.contest.tied()))
  claim result.bytes.ends_with(": " + top + "/" + bottom + "\n")

  chance = plan.chances[plan.chances.size - 1].if_tied
  "Exact risk, as draw sequences of a tie that stop over all of them: {chance.sequences}/{chance.out_of}\n"
}

// A line for each round that was judged, and then what the team has to do.
pub fn judgment(plan: Table, standing: Standing, names: [Text]) -> Text {
  claim result.ends_with(instruction(plan, standing))

  entered = standing.sample
  judged = match standing.stage {
    :confirmed(index) => plan.rounds[..index + 1]
    :drawing(finished) | :pulling(finished, _, _) | :hand_count(finished) => plan.rounds[..finished]
  }

  counted = entered.counted()
  blanks = entered.ballots.size - counted.size
  set_aside = if blanks > 0 { ", {blanks.with_commas()} set aside" } else { "" }
  var text = "Sample: {ballots(entered.ballots.size)} entered{set_aside}.\n"
  for file, name in names { text += tally_line(name, entered.tallies[file]) }

  for index, round in judged {
    votes = winner_votes(counted[..round.drawn])
    text += "Round {index + 1}: {votes.with_commas()} of {round.drawn.with_commas()} for the winner, {needed(plan, index)}.\n"
  }

  // Ballots of a round that's under way aren't left over, even if it can't be finished.
  if standing.stage is :confirmed(_) or judged.size == plan.rounds.size {
    surplus = entered.entered_after(judged[judged.size - 1].drawn)
    if surplus > 0 {
      text += "Not used: {ballots(surplus)} entered after round {judged.size}.\n"
    }
  }

  text + instruction(plan, standing)
}

fn needed(plan: Table, index: Int) -> Text {
  require 0 <= index < plan.rounds.size
  claim if some_check_stops_at(plan, index) {
    result == decimal_with_commas(plan.rounds[index].needed) + " needed"
  } else {
    result == "too few drawn to stop"
  }

  if not plan.can_stop(index) { return "too few drawn to stop" }
  "{plan.rounds[index].needed.with_commas()} needed"
}

// A line break in a name is escaped, or what follows it could pass for a verdict.
fn tally_line(name: Str, tally: Int) -> Text {
  "{system.unquoted_line("  {name}: {ballots(tally)}")}\n"
}

fn instruction(plan: Table, standing: Standing) -> Text {
  claim result.starts_with("CONFIRMED") == (standing.stage is :confirmed(_))
  claim result.starts_with("FULL HAND COUNT") == (standing.stage is :hand_count(_))

  match standing.stage {
    :confirmed(index) =>
      "CONFIRMED: round {index + 1} reached its threshold, so the check can stop.\n"
    :drawing(index) =>
      not_confirmed(index, plan.rounds[index].drawn - standing.sample.counted().size)
    :pulling(index, numbers, _) => not_confirmed(index, numbers.size)
    :hand_count(_) =>
      "FULL HAND COUNT: no round reached its threshold, so count every ballot by hand.\n"
  }
}

fn not_confirmed(index: Int, lacking: Int) -> Text {
  "NOT CONFIRMED: draw another {ballots(lacking)} to finish round {index + 1}, or else do a full hand count.\n"
}

// The pull list under its heading, if there is one.
pub fn pull_list(standing: Standing, stored: Boxes?) -> Text {
  :pulling(index, _, _) = standing.stage else return ""
  "\nPull list for round {index + 1}:\n{pull_lines(standing, stored)}"
}

// These are lines of a sample, once each ? has been replaced.
pub fn pull_lines(standing: Standing, stored: Boxes?) -> Text {
  :pulling(_, numbers, _) = standing.stage else return ""
  numbers.map(number => pull_line(number, stored)).join("")
}

fn pull_line(number: Int, stored: Boxes?) -> Text {
  in_boxes = stored else return "{number} ?\n"
  place = in_boxes.place_of(number)
  "{number} ? # {in_boxes.boxes[place.box].name}, ballot {place.ballot}\n"
}

// Two lines of headings, and then a row for each round.
fn cells(plan: Table) -> List<List<Text>> {
  claim result.size == 2 + plan.rounds.size
  claim every index in 0..plan.rounds.size { describes_round(result[2 + index], plan, index) }

  var rows: List<List<Text>> = [
    ["", "", "Drawn", "Winner's", "Stopped by now", "Stopped by now"],
    ["Round", "Draw", "in all", "votes needed", "if tied", "if as reported"],
  ]
  for index in 0..plan.rounds.size { rows.push(row(plan, index)) }

  rows
}

spec fn describes_round(row: [Text], plan: Table, index: Int) -> Bool {
  opaque
  if row.size != 6 or not (0 <= index < plan.rounds.size) { return false }
  round = plan.rounds[index]
  so_far = plan.rounds[..index + 1]
  tie = plan.contest.tied()
  reported = plan.contest.reported()
  row[0] == signed_decimal(index + 1)
    and row[1] == decimal_with_commas(round.drawn - drawn_by(plan.rounds[..index]))
    and row[2] == decimal_with_commas(round.drawn)
    and (if some_check_stops_at(plan, index) {
      row[3] == decimal_with_commas(round.needed)
    } else {
      row[3] == "can't stop"
    })
    and is_rounded_up(row[4], 100 * stopped(so_far, tie), all_sequences(so_far, tie))
    and places_in(row[4]) >= 3
    and is_rounded_down(row[5], 100 * stopped(so_far, reported), all_sequences(so_far, reported))
    and places_in(row[5]) == 1
}

fn row(plan: Table, index: Int) -> List<Text> {
  require 0 <= index < plan.rounds.size
  claim describes_round(result, plan, index)

  round = plan.rounds[index]
  drawn_before = if index == 0 { 0 } else { plan.rounds[index - 1].drawn }
  chances = plan.chances[index]
  proof chances_are_counts(plan, index)
  [
    "{index + 1}",
    (round.drawn - drawn_before).with_commas(),
    round.drawn.with_commas(),
    if plan.can_stop(index) { round.needed.with_commas() } else { "can't stop" },
    risk_shown(chances.if_tied, plan.risk),
    percent(chances.if_as_reported, 1, :down),
  ]
}

fn ballots(count: Int) -> Text {
  "{count.with_commas()} {if count == 1 { "ballot" } else { "ballots" }}"
}

// The rest of this file words what goes to standard error, a line at a time.

pub const only_rising =
  "the numbers only rise, so they may not be in the order drawn. If a seed drew them, give --seed"

pub fn early_ballot(entered: Sample, number: Int, names: [Text]) -> Text {
  "{line_label(entered.line_of(number), names)}: ballot {number} isn't called for yet. Check its number"
}

pub fn slow_table(draws: i128) -> Text {
  "counting the paths of {draws} draws. 20000 take about a minute, and twice as many take eight times as long"
}

pub const not_judged = "the sample wasn't judged. Correct it and run this again"

pub fn refused_line(refused: RefusedLine, names: [Text]) -> Text {
  reason = match refused.mistake {
    :unreadable => "expected a ballot's number, and then winner, loser or other, or missing if it can't be found or agreed on"
    :comment_runs_on =>
      "its comment holds a line break or a control character. End each line with LF or CR LF"
    :comment_or_ballot => "write a ballot's number without a #, or put a space after a comment's #"
    :not_in_pile(number, pile_size) =>
      "there's no ballot {number}, since they're numbered from 1 to {pile_size}"
    :entered_twice(number, first_line) =>
      "ballot {number} was already entered on {line_label(first_line, names)}"
    :not_called_for(number) =>
      "no round calls for ballot {number}. Check its number, the seed and the options"
  }

  "{line_label(refused.line, names)}: {reason}"
}

fn line_label(line: Line, names: [Text]) -> Text {
  if names.get(line.file) is some(name) {
    "{name}: line {line.number}"
  } else {
    "line {line.number}"
  }
}
