// What the lines of an entered sample mean. The claims of `sample_text.parse` are stated in these
// terms.
import ./sample { Ballot, Vote }

// Each file has its own last line, and up to two byte-order marks, of which `lines` drops the
// second.
pub spec fn lines_of(text: Str) -> [Str] { text.trim_prefix("\u{feff}").lines() }

pub spec fn lines_in(texts: [Text]) -> [Str] { texts.flat_map(text => lines_of(text)) }

spec fn is_blank(line: [u8]) -> Bool {
  every char in utf8_chars(line.cut('#').0) { is_blank_char(char) }
}

spec fn vote_named(word: [u8]) -> Vote? {
  if word == "winner" { return :winner }
  if word == "loser" { return :loser }
  if word == "other" { return :other }
  if word == "missing" { return :missing }
  none
}

// The ballot on a line such as "4711 winner  # torn".
pub spec fn ballot_on(line: [u8]) -> Ballot? {
  words = line.cut('#').0.word_list()
  if is_blank(line) or words.size != 2 { return none }
  number = words[0].parse_digits(10) else return none
  vote = vote_named(words[1].lower_ascii()) else return none
  Ballot { number, vote }
}

pub spec fn ballots_on(lines: [Str]) -> [Ballot] { lines.filter_map(line => ballot_on(line)) }

pub spec fn counted_among(ballots: [Ballot]) -> [Ballot] {
  ballots.filter(ballot => ballot.vote is :winner | :loser | :missing)
}

// What these ballots have for this number, if it's among them.
pub spec fn vote_among(ballots: [Ballot], number: Int) -> Vote? {
  opaque

  claim (result is none) == every ballot in ballots { ballot.number != number }
  claim if result is some(vote) {
    any ballot in ballots { ballot.number == number and ballot.vote == vote }
  }

  ballots.first_where(ballot => ballot.number == number)?.vote
}

// The ballots that have these numbers, in the numbers' order.
pub spec fn arranged(ballots: [Ballot], numbers: [Int]) -> [Ballot] {
  numbers.filter_map(number => ballots.first_where(ballot => ballot.number == number))
}

// Whether this character stays on its line, however it's shown: a tab, or anything but a control
// character and Unicode's two separators.
spec fn stays_on_line(char: Int) -> Bool {
  char == 0x09 or 0x20 <= char <= 0x7e or (char >= 0xa0 and char != 0x2028 and char != 0x2029)
}

spec fn hides_a_line(line: [u8]) -> Bool {
  comment = line.cut('#').1 else return false
  any char in utf8_chars(comment.trim_end()) { not stays_on_line(char) }
}

// Whether this line is all comment, but may be meant as a ballot, as "#4711 winner" is.
spec fn may_be_a_ballot(line: [u8]) -> Bool {
  comment = line.cut('#').1 else return false
  is_blank(line) and comment.size > 0 and comment[0].is_digit()
}

pub spec fn is_well_formed(line: [u8]) -> Bool {
  not hides_a_line(line)
    and not may_be_a_ballot(line)
    and (is_blank(line) or ballot_on(line) is not none)
}

// Whether every line can be read, and its ballot is in the pile and on no other line.
pub spec fn is_acceptable(lines: [Str], pile_size: Int) -> Bool {
  every at, line in lines {
    is_well_formed(line)
      and if ballot_on(line) is some(ballot) {
        1 <= ballot.number <= pile_size
          and every earlier in 0..at { ballot_on(lines[earlier])?.number != some(ballot.number) }
      }
  }
}
