// The ballots that the team has entered.
import ./entries { arranged, counted_among, vote_among }

// What the team saw on a ballot. `other` is one that's in hand, and is blank or spoiled. `missing`
// is one that can't be found or agreed on. It may be the loser's, so that's how it counts.
pub type Vote = winner | loser | other | missing

pub data Ballot { number: Int, vote: Vote }

// A `file` is a position among the sample's files, from 0. A line's `number` is counted from 1
// within it.
pub data Line { file: Int, number: Int }

pub data Entry { line: Line, vote: Vote }

pub type Sample {
  pub readonly pile_size: Int,
  // These are in the order that they were entered, or the one that `in_order_of` was given.
  pub readonly ballots: List<Ballot>,
  pub readonly tallies: List<Int>,                // How many ballots each file holds.
  pub readonly entry_by_number: Map<Int, Entry>,  // These stay in the order of the lines.
}
  // No ballot counts twice.
  claim every later in 0..@ballots.size {
    every earlier in 0..later { @ballots[earlier].number != @ballots[later].number }
  }
  claim every ballot in @ballots { 1 <= ballot.number <= @pile_size }
  claim every ballot in @ballots {
    @entry_by_number.get(ballot.number)?.vote == some(ballot.vote)
  }
  claim every number, _ in @entry_by_number {
    any ballot in @ballots { ballot.number == number }
  }

pub type Mistake =
  | unreadable
  | comment_runs_on
  | comment_or_ballot
  | not_in_pile(number: Int, pile_size: Int)
  | entered_twice(number: Int, first_line: Line)
  | not_called_for(number: Int)

pub data RefusedLine { line: Line, mistake: Mistake }
pub data Refused { lines: List<RefusedLine> }

pub fn Sample.new(pile_size: Int) -> Sample {
  claim result.pile_size == pile_size and result.ballots.is_empty()

  Sample { pile_size, ballots: [], tallies: [], entry_by_number: Map() }
}

pub fn Sample.enter(edit self, ballot: Ballot, line: Line) {
  claim fails
    == (not (1 <= ballot.number <= @pile_size)
      or (old @ballots).any(earlier => earlier.number == ballot.number))
  claim @ballots == if succeeds { old @ballots + [ballot] } else { old @ballots }
  claim @pile_size == old @pile_size and @tallies == old @tallies

  number = ballot.number
  if number < 1 or number > @pile_size { fail Mistake.not_in_pile(number, @pile_size) }
  if @entry_by_number.get(number) is some(first) { fail Mistake.entered_twice(number, first.line) }

  @entry_by_number[number] = Entry { line, vote: ballot.vote }
  @ballots.push(ballot)
}

pub fn Sample.add_tally(edit self, tally: Int) { @tallies.push(tally) }

// What was entered for this ballot, if anything was.
pub fn Sample.vote_on(self, number: Int) -> Vote? {
  claim result == vote_among(@ballots, number)

  @entry_by_number.get(number)?.vote
}

// Where one of the sample's ballots was entered.
pub fn Sample.line_of(self, number: Int) -> Line {
  @entry_by_number.get(number)?.line else panic("this ballot has been entered")
}

// The same ballots, in the order of these numbers, which have to include them all.
pub fn Sample.in_order_of(self, numbers: [Int]) -> Sample {
  proved require numbers.all_distinct(number => number)
  proved require every ballot in @ballots { numbers.has(ballot.number) }
  claim result.ballots == arranged(@ballots, numbers)
    and result.pile_size == @pile_size
    and result.tallies == @tallies

  // No ballot is dropped, added or changed.
  claim (every ballot in @ballots { result.ballots.has(ballot) })
    and every ballot in result.ballots { @ballots.has(ballot) }

  ballots = numbers.filter_map(number => Ballot { number, vote: try @vote_on(number) })
  prove ballots.all_distinct(ballot => ballot.number)
  Sample { ..self, ballots }
}

// The ballots that take a place in a round. The blank and spoiled ones are set aside.
pub fn Sample.counted(self) -> List<Ballot> {
  claim result == counted_among(@ballots)

  @ballots.filter(ballot => ballot.vote != :other)
}

// How many ballots, of any kind, were entered after the last of the first `votes` that count.
pub fn Sample.entered_after(self, votes: Int) -> Int {
  require 0 < votes <= @counted().size
  claim 0 <= result < @ballots.size
    and counted_among(@ballots[..@ballots.size - result]).size == votes
    and @ballots[@ballots.size - result - 1].vote is not :other

  var end = 0, lacking = votes
  while lacking > 0 {
    invariant 0 <= end <= @ballots.size and counted_among(@ballots[..end]).size == votes - lacking

    if @ballots[end].vote != :other { lacking -= 1 }
    end += 1
  }

  @ballots.size - end
}
