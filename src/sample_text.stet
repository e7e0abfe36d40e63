// Reads a sample from the text that the team has typed.
import ./entries { ballot_on, ballots_on, is_acceptable, is_well_formed, lines_in, lines_of }
import ./plain_text { runs_on, text_lines }
import ./sample { Ballot, Line, Mistake, Refused, RefusedLine, Sample, Vote }

// Reads a line such as "4711 winner" for each ballot, from each file's text in turn. If any line is
// refused, the whole sample is, since skipping it could drop a ballot that was really drawn.
pub fn parse(texts: [Text], pile_size: Int) -> Sample {
  spec lines = lines_in(texts)
  claim succeeds == is_acceptable(lines, pile_size)

  // No ballot is dropped, added, changed or moved.
  claim if succeeds {
    result.ballots == ballots_on(lines) and result.pile_size == pile_size
  }

  // Each file's tally is of its own ballots.
  claim if succeeds {
    result.tallies.size == texts.size
      and every file, text in texts { result.tallies[file] == ballots_on(lines_of(text)).size }
  }

  // Two lines with the same number have the sample refused, whatever else is in it.
  claim every later in 0..lines.size {
    every earlier in 0..later {
      if ballot_on(lines[earlier]) is some(first) and ballot_on(lines[later]) is some(second) {
        if first.number == second.number { fails }
      }
    }
  }

  var entered = Sample.new(pile_size), refused = List<RefusedLine>()
  for file, text in texts {
    invariant refused.is_empty() == is_acceptable(lines_in(texts[..file]), pile_size)
    invariant if refused.is_empty() { entered.ballots == ballots_on(lines_in(texts[..file])) }
    invariant entered.tallies.size == file
      and if refused.is_empty() {
        every done in 0..file {
          entered.tallies[done] == ballots_on(lines_of(texts[done])).size
        }
      }

    spec earlier = lines_in(texts[..file])
    before = entered.ballots.size
    for index, written in text_lines(text) {
      invariant refused.is_empty() == is_acceptable(earlier + lines_of(text)[..index], pile_size)
      invariant if refused.is_empty() {
        entered.ballots == ballots_on(earlier + lines_of(text)[..index])
      }

      line = Line { file, number: index + 1 }
      enter_line(edit entered, written, line) catch mistake {
        refused.push(RefusedLine { line, mistake })
      }
    }

    entered.add_tally(entered.ballots.size - before)
  }

  if not refused.is_empty() { fail Refused { lines: refused } }
  entered
}

fn enter_line(edit entered: Sample, written: Str, line: Line) {
  claim succeeds
    == (is_well_formed(written)
      and if ballot_on(written) is some(ballot) {
        1 <= ballot.number <= entered.pile_size
          and not (old entered.ballots).any(earlier => earlier.number == ballot.number)
      })

  claim entered.ballots
    == if succeeds and ballot_on(written) is some(ballot) {
      old entered.ballots + [ballot]
    } else {
      old entered.ballots
    }

  claim entered.pile_size == old entered.pile_size and entered.tallies == old entered.tallies

  (entry, comment) = written.cut('#')
  if comment is some(text) {
    if runs_on(text) { fail Mistake.comment_runs_on }
    if entry.is_blank() and text.get(0) is some('0'..='9') { fail Mistake.comment_or_ballot }
  }

  if not entry.is_blank() { entered.enter(parse_ballot(entry), line) }
}

fn parse_ballot(entry: Str) -> Ballot {
  [digits, word] = entry.words().list() else fail Mistake.unreadable
  number = digits.parse_digits(10) else fail Mistake.unreadable
  vote = Vote.from_name(word.lower_ascii()) else fail Mistake.unreadable
  Ballot { number, vote }
}
