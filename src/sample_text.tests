import unicode
import ./report

fn refusals(text: Str) -> List<Text> {
  _ = parse([text], 100) catch e { return e.lines.map(line => report.refused_line(line, [])) }

  []
}

test "ballots keep the order that they were drawn in" {
  text = "\u{feff}# Round 1\r\n100 winner\r\n\r\n  1\tLoser  # torn\n042 other\n9 MISSING"
  expect parse([text], 100).ballots == [
    Ballot { number: 100, vote: :winner },
    Ballot { number: 1, vote: :loser },
    Ballot { number: 42, vote: :other },
    Ballot { number: 9, vote: :missing },
  ]
}

expect parse([""], 100).ballots.is_empty()

test "a ballot entered twice is refused, however it's written and whatever its vote" {
  again = each("7 winner", "7 loser", "007 other", "7 missing")
  expect refusals("7 winner\n8 loser\n{again}\n")
    == ["line 3: ballot 7 was already entered on line 1"]
}

test "a line that isn't a number and a vote is refused" {
  line = each(
    "7",
    "winner",
    "7 winer",
    "7 winner loser",
    "-7 winner",
    "1,000 winner",
    "99999999999999999999 winner",
  )
  expect refusals(line) == [
    "line 1: expected a ballot's number, and then winner, loser or other, or missing if it can't be found or agreed on",
  ]
}

test "a ballot can't be lost in a comment that only looks as if it has ended" {
  line_break = each("\r", "\u{85}", "\u{2028}", "\u{2029}")
  before = each("1 winner # torn", "# Round 1")
  expect refusals("{before}{line_break}2 loser\n3 winner\n") == [
    "line 1: its comment holds a line break or a control character. End each line with LF or CR LF",
  ]
}

// Unicode's own tables decide, so that no list of ours can leave a line break out.
fn may_begin_a_line(char: Char) -> Bool {
  char != '\t' and unicode.category(char) is :control | :line_separator | :paragraph_separator
}

test "a comment can hold any character but one that may begin a line" {
  var misjudged = List<Text>()
  for point in 0..=0x10ffff {
    char = Char.of(u32(point)) else continue
    if char == '\n' { continue }
    is_refused = not refusals("1 winner # torn{char}2 loser").is_empty()
    if is_refused != may_begin_a_line(char) { misjudged.push(point.hex(4)) }
  }

  expect misjudged == []
}

test "a carriage return at the end of a comment hides nothing" {
  expect parse(["1 winner # torn\r\r\n2 loser # folded\r"], 100).ballots.size == 2
}

test "a line that begins with # and a digit is refused, but other comments aren't" {
  expect refusals(each("#7 loser", " #007 loser # torn", "#7: loser"))
    == ["line 1: write a ballot's number without a #, or put a space after a comment's #"]
  expect refusals("#\n#Round 1\n# 1st round\n7 loser #2 in its box\n") == []
}

type InPile = Int where 1 <= it <= 100

test "a stray key anywhere on a ballot's line never makes it vanish" (number: InPile, vote: Vote) {
  line = "{each("", "  ")}{number} {vote.name}{each("", " # torn")}"
  for at in line.skip(0, " ")..=line.size {
    for key in 0..128 {
      typed = "{line[..at]}{Char(u8(key))}{line[at..]}"
      entered = parse([typed], 1000) catch _ { continue }
      expect (typed, entered.ballots.map(ballot => ballot.vote)) == (typed, [vote])
    }
  }
}

test "every refused line is reported" {
  expect refusals("0 winner\n\n5 loser\n101 winner\n5 loser\n") == [
    "line 1: there's no ballot 0, since they're numbered from 1 to 100",
    "line 4: there's no ballot 101, since they're numbered from 1 to 100",
    "line 5: ballot 5 was already entered on line 3",
  ]
}

type Number = Int where 1 <= it <= 20

test "a sample is read in full, unless a number is repeated" (entries: List<(Number, Vote)>) {
  text = entries.map(((number, vote)) => "{number} {vote.name}").join("\n")
  if Set.of(entries.map(entry => entry.0)).size == entries.size {
    expect parse([text], 20).ballots == entries.map(((number, vote)) => Ballot { number, vote })
  } else {
    expect parse([text], 20) fails Refused { .. }
  }
}

// The pile has 8 ballots, so 0 and 9 aren't in it.
type Typed = Int where 0 <= it <= 9
type Typing = plain(Typed, Vote) | untidy(Typed, Vote) | misspelled(Typed) | comment(Typed) | empty

fn Typing.written(self) -> Text {
  match self {
    :plain(number, vote) => "{number} {vote.name}\n"
    :untidy(number, vote) => " 00{number}\t{vote.name.upper_ascii()}# 8 winner\r\n"
    :misspelled(number) => "{number} winer\n"
    :comment(number) => "# {number} winner\n"
    :empty => " \r\n"
  }
}

// `texts` are the `files` as they were saved.
fn expect_read_as_typed(files: [List<Typing>], texts: [Text]) {
  var ballots = List<Ballot>(), wrong = List<Line>()
  for file, lines in files {
    for index, line in lines {
      match line {
        :plain(number, vote) | :untidy(number, vote) => if 1 <= number <= 8
            and ballots.all(ballot => ballot.number != number) {
          ballots.push(Ballot { number, vote })
        } else {
          wrong.push(Line { file, number: index + 1 })
        }
        :misspelled(_) => wrong.push(Line { file, number: index + 1 })
        :comment(_) | :empty => {}
      }
    }
  }

  entered = parse(texts, 8) catch e {
    expect wrong.size > 0 and e.lines.map(refused => refused.line) == wrong
    return
  }

  expect wrong.is_empty() and entered.ballots == ballots
}

fn text_of(lines: [Typing]) -> Text { lines.map(line => line.written()).join("") }

test "a refusal names just the lines that are wrong" (lines: List<Typing>) {
  expect_read_as_typed([lines], [text_of(lines)])
}

test "a refusal names the wrong lines of all the files, in order" (files: List<List<Typing>>) {
  expect_read_as_typed(files, files.map(lines => "\u{feff}{text_of(lines).trim_end()}"))
}

test "any text is either read or refused" (text: Text) { _ = refusals(text) }

test "each file has its own byte-order mark and its own last line, and may be empty" {
  texts: List<Text> = ["\u{feff}1 winner # torn", "", "\u{feff}2 loser\r\n3 other", "4 missing"]
  expect parse(texts, 100).ballots == [
    Ballot { number: 1, vote: :winner },
    Ballot { number: 2, vote: :loser },
    Ballot { number: 3, vote: :other },
    Ballot { number: 4, vote: :missing },
  ]
  expect parse(texts, 100).tallies == [1, 0, 2, 1]
}

expect parse([], 100).ballots.is_empty()
expect parse(["7", " winner"], 100) fails Refused { .. }

test "a ballot that's in two files is refused, even if the first has another mistake" {
  expect parse(["8 ?\n7 winner\n", "", "007 winner\n"], 10) fails Refused {
    lines: [
      RefusedLine { line: Line { file: 0, number: 1 }, mistake: :unreadable },
      RefusedLine {
        line: Line { file: 2, number: 1 },
        mistake: :entered_twice(7, Line { file: 0, number: 2 }),
      },
    ],
  }
}
