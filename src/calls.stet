// Works out which ballots a seed's rounds call for, judges a sample by those, and finds the ones
// that the team still has to pull.
import ./call_rules {
  arranged_counts, blanks_are_entered, call, early_for, in_turn_decides, is_all_called_for,
  is_pull_list, is_verdict, places, reaches,
}
import ./checks { stops_at }
import ./draws { Round, drawn_by }
import ./entries { arranged, counted_among, vote_among }
import ./sample { Ballot, Refused, RefusedLine, Sample }
import ./seed { Seed, begins_draw }
import ./standing { Stage, Standing, verdict_of }
import ./stopping { Table }
import ./verdict

// Whether the verdict, the pull list and the early ballots are the ones that these ballots give,
// for this draw.
pub spec fn follows_draw(
  standing: Standing,
  rounds: [Round],
  draw: [Int],
  entered: [Ballot],
) -> Bool {
  is_verdict(verdict_of(standing.stage), rounds, draw, entered)
    and standing.sample.ballots == arranged(entered, call(draw, entered, drawn_by(rounds)))
    and match standing.stage {
      :pulling(index, numbers, early) => is_pull_list(numbers, rounds[index], draw, entered)
        and early == early_for(rounds[index], draw, entered)
      :drawing(_) => false
      :confirmed(_) | :hand_count(_) => true
    }
}

pub fn standing_by_seed(plan: Table, seed: Seed, entered: Sample) -> Standing {
  spec draw = draw_for(plan, seed, entered)
  claim succeeds == is_all_called_for(plan.rounds, draw, entered.ballots)
  claim if succeeds { follows_draw(result, plan.rounds, draw, entered.ballots) }
  claim if succeeds { result.sample.tallies == entered.tallies }

  standing_by_draw(plan, draw_for(plan, seed, entered), entered)
}

// Draws far enough for the last round, which calls for its votes and at most every entered blank.
pub fn draw_for(plan: Table, seed: Seed, entered: Sample) -> List<Int> {
  claim begins_draw(result, seed, entered.pile_size)
  claim result.all_distinct(number => number)
  claim every number in result { 1 <= number <= entered.pile_size }
  claim reaches(result, entered.ballots, drawn_by(plan.rounds), entered.pile_size)
  claim result.size <= entered.pile_size

  blanks = entered.ballots.count(ballot => ballot.vote == :other)
  most_votes = plan.rounds[plan.rounds.size - 1].drawn
  draw = seed.draw(entered.pile_size, min(most_votes + blanks, entered.pile_size))
  proof blanks_are_entered(draw, entered.ballots)
  draw
}

fn standing_by_draw(plan: Table, draw: [Int], entered: Sample) -> Standing {
  proved require draw.all_distinct(number => number), draw.size <= entered.pile_size
  proved require reaches(draw, entered.ballots, drawn_by(plan.rounds), entered.pile_size)
  claim succeeds == is_all_called_for(plan.rounds, draw, entered.ballots)
  claim if succeeds { follows_draw(result, plan.rounds, draw, entered.ballots) }
  claim if succeeds { result.sample.tallies == entered.tallies }

  called = called_for(draw, entered, plan.rounds[plan.rounds.size - 1].drawn)
  refuse_any_not_called_for(entered, called)
  sample = entered.in_order_of(called)

  // A vote has to wait if it comes after a ballot that hasn't been entered, even in its own round.
  gap = called.find_where(number => entered.vote_on(number) is none) else called.size
  in_turn = called[..gap].count(number => takes_a_place(entered, number))
  prove in_turn == places(draw[..gap], entered.ballots)
  proof arranged_counts(called, gap, entered.ballots)
  spec votes = counted_among(sample.ballots)
  outcome = verdict.judge(plan, sample, waiting: sample.counted().size - in_turn)
  prove votes[..in_turn] == counted_among(arranged(entered.ballots, draw[..gap]))
  prove every round in plan.rounds {
    call_rules.is_finished(round, draw, entered.ballots) == (round.drawn <= in_turn)
      and call_rules.confirms(round, draw, entered.ballots)
        == stops_at(plan, votes[..in_turn], round.drawn)
  } by {
    in_turn_decides(round, draw, gap, entered.ballots)
  }

  stage: Stage = match outcome {
    :confirmed(index) => :confirmed(index)
    :unfinished(index) => {
      round = plan.rounds[index]
      :pulling(index, to_pull(draw, entered, round), entered_early(draw, entered, round))
    }
    :hand_count(finished) => :hand_count(finished)
  }

  Standing { sample, stage }
}

fn refuse_any_not_called_for(entered: Sample, called: [Int]) {
  claim succeeds == every ballot in entered.ballots { called.has(ballot.number) }

  is_called = Set.of(called)
  var lines = List<RefusedLine>()
  for number, entry in entered.entry_by_number {
    if not is_called.has(number) {
      lines.push(RefusedLine { line: entry.line, mistake: :not_called_for(number) })
    }
  }

  if not lines.is_empty() { fail Refused { lines } }
}

fn to_pull(draw: [Int], entered: Sample, round: Round) -> List<Int> {
  proved require draw.all_distinct(number => number), round.drawn >= 0
  claim is_pull_list(result, round, draw, entered.ballots)

  called_for(draw, entered, round.drawn).filter(number => entered.vote_on(number) is none).sorted()
}

fn entered_early(draw: [Int], entered: Sample, round: Round) -> List<Int> {
  proved require round.drawn >= 0
  claim result == early_for(round, draw, entered.ballots)

  is_called = Set.of(called_for(draw, entered, round.drawn))
  entered.ballots.map(ballot => ballot.number).filter(number => not is_called.has(number))
}

// Until a ballot has been entered, it's taken to be a vote.
fn takes_a_place(entered: Sample, number: Int) -> Bool { entered.vote_on(number) != some(:other) }

// The draw's ballots from the first, until they fill this many places or run out.
fn called_for(draw: [Int], entered: Sample, drawn: Int) -> [Int] {
  require drawn >= 0
  claim result == call(draw, entered.ballots, drawn)

  var filled = 0
  for at, number in draw {
    invariant filled == places(draw[..at], entered.ballots)
      and at <= call(draw, entered.ballots, drawn).size

    if filled == drawn { return draw[..at] }
    if takes_a_place(entered, number) { filled += 1 }
  }

  draw
}
