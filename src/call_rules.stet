// What a seed's rounds call for, and what follows from that. The claims of `calls` are stated in
// these terms. A `draw` is the ballots' numbers in the order drawn, and `entered` is in any order.
import ./draws { Round, drawn_by }
import ./entries { arranged, counted_among, vote_among }
import ./sample { Ballot }
import ./verdict { Verdict }

// How many of these ballots aren't entered as `other`.
pub spec fn places(numbers: [Int], entered: [Ballot]) -> Int {
  numbers.count(number => vote_among(entered, number) is not some(:other))
}

pub spec fn wins(numbers: [Int], entered: [Ballot]) -> Int {
  numbers.count(number => vote_among(entered, number) is some(:winner))
}

// A round calls for the draw's ballots from the first, until they fill `drawn` places or run out.
pub spec fn call(draw: [Int], entered: [Ballot], drawn: Int) -> [Int] {
  opaque

  claim result.size <= draw.size and result == draw[..result.size]
  claim if drawn >= 0 { places(result, entered) == min(drawn, places(draw, entered)) }
  claim every size in 0..=draw.size {
    (size < result.size) == (size < draw.size and places(draw[..size], entered) < drawn)
  }

  if draw.size == 0 or places(draw[..draw.size - 1], entered) < drawn { return draw }
  call(draw[..draw.size - 1], entered, drawn)
}

// Whether the draw goes as far as this round can call for.
pub spec fn reaches(draw: [Int], entered: [Ballot], drawn: Int, pile_size: Int) -> Bool {
  draw.size == pile_size or places(draw, entered) >= drawn
}

// The last round calls for all that the others do.
pub spec fn is_all_called_for(rounds: [Round], draw: [Int], entered: [Ballot]) -> Bool {
  every ballot in entered { call(draw, entered, drawn_by(rounds)).has(ballot.number) }
}

pub spec fn is_finished(round: Round, draw: [Int], entered: [Ballot]) -> Bool {
  places(draw, entered) >= round.drawn
    and every number in call(draw, entered, round.drawn) { vote_among(entered, number) is not none }
}

pub spec fn confirms(round: Round, draw: [Int], entered: [Ballot]) -> Bool {
  is_finished(round, draw, entered)
    and wins(call(draw, entered, round.drawn), entered) >= round.needed
}

// Whether the first `count` rounds are all finished, and none of them confirms the winner.
pub spec fn goes_past(count: Int, rounds: [Round], draw: [Int], entered: [Ballot]) -> Bool {
  0 <= count <= rounds.size and every index in 0..count {
    is_finished(rounds[index], draw, entered) and not confirms(rounds[index], draw, entered)
  }
}

pub spec fn is_verdict(outcome: Verdict, rounds: [Round], draw: [Int], entered: [Ballot]) -> Bool {
  match outcome {
    :confirmed(index) => goes_past(index, rounds, draw, entered)
      and index < rounds.size
      and confirms(rounds[index], draw, entered)
    :unfinished(index) => goes_past(index, rounds, draw, entered)
      and index < rounds.size
      and not is_finished(rounds[index], draw, entered)
      and places(draw, entered) >= rounds[index].drawn
    :hand_count(index) => goes_past(index, rounds, draw, entered)
      and (index == rounds.size or places(draw, entered) < rounds[index].drawn)
  }
}

// The ballots that this round calls for and that aren't entered, once each and lowest first.
pub spec fn is_pull_list(numbers: [Int], round: Round, draw: [Int], entered: [Ballot]) -> Bool {
  called = call(draw, entered, round.drawn)
  (every later in 0..numbers.size {
    every earlier in 0..later { numbers[earlier] < numbers[later] }
  })
    and (every number in numbers { called.has(number) and vote_among(entered, number) is none })
    and every number in called {
      vote_among(entered, number) is not none or numbers.has(number)
    }
}

// The entered ballots that this round doesn't call for, in the order that they were entered.
pub spec fn early_for(round: Round, draw: [Int], entered: [Ballot]) -> [Int] {
  called = call(draw, entered, round.drawn)
  entered.map(ballot => ballot.number).filter(number => not called.has(number))
}

// A draw passes over no more blanks than were entered.
pub proof fn blanks_are_entered(draw: [Int], entered: [Ballot]) {
  require draw.all_distinct(number => number)
  claim places(draw, entered) >= draw.size - entered.count(ballot => ballot.vote is :other)

  spec blanks = draw.filter(number => vote_among(entered, number) is some(:other))
  spec numbers = entered.filter(ballot => ballot.vote is :other).map(ballot => ballot.number)
  pigeonhole(blanks, number => number, numbers)
}

proof fn counts_of(numbers: [Int], entered: [Ballot]) {
  spec ballots = arranged(entered, numbers)
  claim ballots.size - counted_among(ballots).size == numbers.size - places(numbers, entered)
  claim counted_among(ballots).count(ballot => ballot.vote is :winner) == wins(numbers, entered)
  claim if every number in numbers { vote_among(entered, number) is not none } {
    ballots.size == numbers.size
  }

  if numbers.size > 0 {
    counts_of(numbers[..numbers.size - 1], entered)
    votes_split(numbers, numbers.size - 1, entered)
  }
}

proof fn votes_split(numbers: [Int], at: Int, entered: [Ballot]) {
  require 0 <= at <= numbers.size
  claim arranged(entered, numbers)
    == arranged(entered, numbers[..at]) + arranged(entered, numbers[at..])
  claim counted_among(arranged(entered, numbers))
    == counted_among(arranged(entered, numbers[..at]))
      + counted_among(arranged(entered, numbers[at..]))
}

// If the first `size` ballots are all entered, the sample's first votes are theirs.
pub proof fn arranged_counts(numbers: [Int], size: Int, entered: [Ballot]) {
  require 0 <= size <= numbers.size
  require every number in numbers[..size] { vote_among(entered, number) is not none }

  spec votes = counted_among(arranged(entered, numbers))
  spec first = places(numbers[..size], entered)
  claim first <= votes.size and votes[..first] == counted_among(arranged(entered, numbers[..size]))
  claim votes[..first].count(ballot => ballot.vote is :winner) == wins(numbers[..size], entered)
  claim arranged(entered, numbers).size - votes.size == numbers.size - places(numbers, entered)

  counts_of(numbers, entered)
  counts_of(numbers[..size], entered)
}

// The votes before the first ballot that isn't entered are all that a round can be judged on.
pub proof fn in_turn_decides(round: Round, draw: [Int], gap: Int, entered: [Ballot]) {
  require round.drawn > 0, 0 <= gap <= draw.size
  require every number in draw[..gap] { vote_among(entered, number) is not none }
  require gap == draw.size or vote_among(entered, draw[gap]) is none

  spec votes = counted_among(arranged(entered, draw[..gap]))
  claim is_finished(round, draw, entered) == (round.drawn <= places(draw[..gap], entered))
  claim if is_finished(round, draw, entered) {
    round.drawn <= votes.size
      and votes[..round.drawn].count(ballot => ballot.vote is :winner)
        == wins(call(draw, entered, round.drawn), entered)
  }

  spec size = call(draw, entered, round.drawn).size
  if size <= gap { arranged_counts(draw[..gap], size, entered) }
}
