// What the team can rely on when it changes a seeded sample and has it judged again.
import ./call_rules { call, confirms, is_all_called_for, is_finished, places }
import ./calls { draw_for, follows_draw, standing_by_seed }
import ./draws { Round, drawn_by }
import ./entries { ballots_on, is_acceptable, lines_in, vote_among }
import ./sample { Ballot, Sample }
import ./sample_text
import ./seed { Seed, draws_agree }
import ./standing { Standing, verdict_of }
import ./stopping { Table }

spec fn has_all(more: [Ballot], fewer: [Ballot]) -> Bool {
  every ballot in fewer { more.has(ballot) }
}

// `standing_by_seed` claims to refuse just the samples for which this is false.
spec fn is_accepted(plan: Table, seed: Seed, entered: Sample) -> Bool {
  is_all_called_for(plan.rounds, draw_for(plan, seed, entered), entered.ballots)
}

// Whether these have the same verdict and the same pull list. Their early ballots are in their
// lines' order, so those may differ.
spec fn agree(first: Standing, second: Standing) -> Bool {
  if first.stage is :pulling(round, numbers, _) {
    second.stage is :pulling(other_round, other_numbers, _)
      and round == other_round
      and numbers == other_numbers
  } else {
    first.stage == second.stage
  }
}

// This carries the next two claims from a sample's ballots to its lines.
pub proof fn lines_give_their_ballots(more: [Str], fewer: [Str]) {
  require every line in fewer { more.has(line) }
  claim has_all(ballots_on(more), ballots_on(fewer))
}

pub proof fn order_changes_nothing(plan: Table, seed: Seed, one: Sample, other: Sample) {
  require draw_for(plan, seed, one) returns _, draw_for(plan, seed, other) returns _
  require one.pile_size == other.pile_size
  require has_all(one.ballots, other.ballots), has_all(other.ballots, one.ballots)
  claim is_accepted(plan, seed, one) == is_accepted(plan, seed, other)
  claim if standing_by_seed(plan, seed, one) returns first {
    if standing_by_seed(plan, seed, other) returns second { agree(first, second) }
  }

  spec draw = draw_for(plan, seed, one)
  spec other_draw = draw_for(plan, seed, other)
  prove every number: Int {
    vote_among(one.ballots, number) == vote_among(other.ballots, number)
  }

  prove every round in plan.rounds { 0 < round.drawn <= drawn_by(plan.rounds) }
  prove every round in plan.rounds {
    call(draw, one.ballots, round.drawn) == call(other_draw, other.ballots, round.drawn)
      and (places(draw, one.ballots) >= round.drawn)
        == (places(other_draw, other.ballots) >= round.drawn)
      and is_finished(round, draw, one.ballots) == is_finished(round, other_draw, other.ballots)
      and confirms(round, draw, one.ballots) == confirms(round, other_draw, other.ballots)
  } by {
    same_call(round.drawn, plan, seed, one, other)
  }

  if standing_by_seed(plan, seed, one) returns first {
    if standing_by_seed(plan, seed, other) returns second {
      prove verdict_of(first.stage) == verdict_of(second.stage)
      if first.stage is :pulling(_, numbers, _) and second.stage is :pulling(_, other_numbers, _) {
        prove every number in numbers { other_numbers.has(number) }
        prove every number in other_numbers { numbers.has(number) }
        same_members_sorted(numbers, other_numbers, (a, b) => a < b)
      }
    }
  }
}

// However the same lines are shared among files, and in whatever order those are given, the sample
// is accepted or refused alike, and has the same verdict and pull list.
pub proof fn sharing_changes_nothing(
  plan: Table,
  seed: Seed,
  pile_size: Int,
  texts: [Text],
  other_texts: [Text],
) {
  require is_permutation(lines_in(texts), lines_in(other_texts))

  // `parse` claims to refuse just the lines for which this is false.
  claim is_acceptable(lines_in(texts), pile_size) == is_acceptable(lines_in(other_texts), pile_size)
  claim if sample_text.parse(texts, pile_size) returns one
      and sample_text.parse(other_texts, pile_size) returns other {
    if draw_for(plan, seed, one) returns _ and draw_for(plan, seed, other) returns _ {
      is_accepted(plan, seed, one) == is_accepted(plan, seed, other)
        and if standing_by_seed(plan, seed, one) returns first
            and standing_by_seed(plan, seed, other) returns second {
              agree(first, second)
            }
    }
  }

  spec lines = lines_in(texts)
  spec other_lines = lines_in(other_texts)
  stays_acceptable(lines, other_lines, pile_size)
  stays_acceptable(other_lines, lines, pile_size)
  lines_give_their_ballots(lines, other_lines)
  lines_give_their_ballots(other_lines, lines)
  if sample_text.parse(texts, pile_size) returns one
      and sample_text.parse(other_texts, pile_size) returns other {
    if draw_for(plan, seed, one) returns _ and draw_for(plan, seed, other) returns _ {
      order_changes_nothing(plan, seed, one, other)
    }
  }
}

proof fn stays_acceptable(lines: [Str], reordered: [Str], pile_size: Int) {
  require is_permutation(lines, reordered)
  claim if is_acceptable(lines, pile_size) { is_acceptable(reordered, pile_size) }
}

pub proof fn leaving_out_gains_nothing(plan: Table, seed: Seed, whole: Sample, part: Sample) {
  require draw_for(plan, seed, whole) returns _, draw_for(plan, seed, part) returns _
  require whole.pile_size == part.pile_size, has_all(whole.ballots, part.ballots)
  claim if standing_by_seed(plan, seed, whole) returns of_whole {
    if standing_by_seed(plan, seed, part) returns of_part {
      if of_part.stage is :confirmed(_) { of_whole.stage == of_part.stage }
    }
  }

  spec draw = draw_for(plan, seed, whole)
  spec part_draw = draw_for(plan, seed, part)
  prove every round in plan.rounds {
    if is_finished(round, part_draw, part.ballots) {
      is_finished(round, draw, whole.ballots)
        and confirms(round, draw, whole.ballots) == confirms(round, part_draw, part.ballots)
    }
  } by {
    finished_round_stands(round, plan, seed, whole, part)
  }
}

pub proof fn a_pull_list_is_sound(plan: Table, seed: Seed, entered: Sample) {
  claim if standing_by_seed(plan, seed, entered) returns standing {
    if standing.stage is :pulling(_, numbers, _) {
      numbers.size > 0 and numbers.all_distinct(number => number) and every number in numbers {
        1 <= number <= entered.pile_size
          and every ballot in entered.ballots { ballot.number != number }
      }
    }
  }
}

// Whether `after` is `before` with these ballots entered as votes, and nothing else.
spec fn adds_votes(after: Sample, before: Sample, numbers: [Int]) -> Bool {
  after.pile_size == before.pile_size
    and has_all(after.ballots, before.ballots)
    and (every number in numbers {
      any ballot in after.ballots { ballot.number == number }
    })
    and every ballot in after.ballots {
      before.ballots.has(ballot) or (numbers.has(ballot.number) and ballot.vote is not :other)
    }
}

// The sample is still accepted, and its verdict is past the round that was under way. Of
// `standing`, this asks only what `standing_by_seed` claims of its result.
pub proof fn pulling_finishes_the_round(
  plan: Table,
  seed: Seed,
  before: Sample,
  standing: Standing,
  after: Sample,
) {
  spec draw = draw_for(plan, seed, before)

  require draw_for(plan, seed, before) returns _, draw_for(plan, seed, after) returns _
  require is_accepted(plan, seed, before), follows_draw(standing, plan.rounds, draw, before.ballots)
  require standing.stage is :pulling(_, numbers, _) and adds_votes(after, before, numbers)

  claim is_accepted(plan, seed, after)
  claim standing.stage is :pulling(index, _, _)
    and is_finished(plan.rounds[index], draw_for(plan, seed, after), after.ballots)
    and if standing_by_seed(plan, seed, after) returns next {
      match verdict_of(next.stage) {
        :confirmed(later) => later >= index
        :unfinished(later) | :hand_count(later) => later > index
      }
    }

  spec later_draw = draw_for(plan, seed, after)
  votes_are_kept(after, before)

  prove every round in plan.rounds {
    if is_finished(round, draw, before.ballots) {
      is_finished(round, later_draw, after.ballots)
        and confirms(round, later_draw, after.ballots) == confirms(round, draw, before.ballots)
    }
  } by {
    finished_round_stands(round, plan, seed, after, before)
  }

  if standing.stage is :pulling(index, _, _) {
    spec called = call(draw, before.ballots, plan.rounds[index].drawn)
    same_call(plan.rounds[index].drawn, plan, seed, after, before)
    same_call(drawn_by(plan.rounds), plan, seed, after, before)
    prove every ballot in after.ballots { before.ballots.has(ballot) or called.has(ballot.number) }
    prove is_finished(plan.rounds[index], later_draw, after.ballots)
  }
}

proof fn votes_are_kept(more: Sample, fewer: Sample) {
  require has_all(more.ballots, fewer.ballots)
  claim every number: Int {
    vote_among(fewer.ballots, number) is none
      or vote_among(more.ballots, number) == vote_among(fewer.ballots, number)
  }
}

// A round calls for the same ballots in two samples, if they agree on which of those are blank.
proof fn same_call(drawn: Int, plan: Table, seed: Seed, one: Sample, other: Sample) {
  require draw_for(plan, seed, one) returns _, draw_for(plan, seed, other) returns _

  spec draw = draw_for(plan, seed, one)
  spec other_draw = draw_for(plan, seed, other)
  spec called = call(other_draw, other.ballots, drawn)

  require one.pile_size == other.pile_size, 0 < drawn <= drawn_by(plan.rounds)
  require every number in called {
    (vote_among(one.ballots, number) is some(:other))
      == (vote_among(other.ballots, number) is some(:other))
  }

  claim call(draw, one.ballots, drawn) == called
  claim (places(draw, one.ballots) >= drawn) == (places(other_draw, other.ballots) >= drawn)

  if draw.size <= other_draw.size {
    draws_agree(draw, other_draw, seed, one.pile_size)
  } else {
    draws_agree(other_draw, draw, seed, one.pile_size)
  }

  spec size = min(called.size, call(draw, one.ballots, drawn).size)
  prove places(draw[..size], one.ballots) == places(other_draw[..size], other.ballots)
}

// Entering more ballots changes nothing about a round that's finished.
proof fn finished_round_stands(round: Round, plan: Table, seed: Seed, more: Sample, fewer: Sample) {
  require draw_for(plan, seed, more) returns _, draw_for(plan, seed, fewer) returns _

  spec draw = draw_for(plan, seed, more)
  spec fewer_draw = draw_for(plan, seed, fewer)

  require plan.rounds.has(round),
    more.pile_size == fewer.pile_size,
    has_all(more.ballots, fewer.ballots)

  claim if is_finished(round, fewer_draw, fewer.ballots) {
    is_finished(round, draw, more.ballots)
      and confirms(round, draw, more.ballots) == confirms(round, fewer_draw, fewer.ballots)
  }

  if is_finished(round, fewer_draw, fewer.ballots) {
    votes_are_kept(more, fewer)
    same_call(round.drawn, plan, seed, more, fewer)
  }
}
