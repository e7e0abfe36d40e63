fn refusals(text: [u8]) -> List<Text> {
  _ = parse(text, 20) catch e { return e.problems.map(problem => "{problem}") }
  []
}

test "a name is the rest of its line, and blank lines are skipped as in a sample" {
  text = "\u{feff}3 Box A\n011 North #2\r\n\n\u{a0}\n  5\tLate \t post \n1 # 7"
  expect parse(text, 20).boxes.map(box => (box.count, box.name))
    == [(3, "Box A"), (11, "North #2"), (5, "Late \t post"), (1, "# 7")]
}

test "a count has to be a whole number above 0, and there are no comments" {
  line = each("0 A", "-3 A", "+3 A", "1.5 A", "1,000 A", "3A", "A 3", "# 3 A", "{"9".repeat(20)} A")
  expect refusals("20 Full\n{line}\n") == [
    "line 2: expected a box's number of ballots, from 1 to 20 in digits alone, and then its name",
  ]
}

test "a box needs a name that can be seen" {
  expect refusals(each("20", "20 \t\r\n", "20 \u{a0}"))
    == ["line 1: the box needs a name after its number of ballots"]
}

test "a name can't hold what a comment may not" {
  char = each("\r", "\u{0}", "\u{b}", "\u{c}", "\u{1b}", "\u{7f}", "\u{85}", "\u{2028}", "\u{2029}")
  expect refusals("20 A{char}7 winner") == [
    "line 1: the box's name holds a line break or a control character. End each line with LF or CR LF",
  ]
}

test "every wrong line is named, and only the very same name is a repeat" {
  expect refusals("5 A\n\n5 a\n5\n5  A \n") == [
    "line 4: the box needs a name after its number of ballots",
    "line 5: the box on line 1 already has this name",
  ]
}

test "a line that isn't UTF-8 is named among the other wrong ones, wherever its byte is" {
  line = each(concat(["5 Caf", [0xe9]]), concat([[0xa0], "5 B"]), concat([[0xa0]]))
  expect refusals(concat(["\u{feff}5\r\n\r\n", line, "\r\n5 A\r\n5 A"])) == [
    "line 1: the box needs a name after its number of ballots",
    "line 3: this isn't valid UTF-8, so save the file as UTF-8",
    "line 5: the box on line 4 already has this name",
  ]
}

expect parse("\u{feff}\u{feff}20 \u{fffd}", 20).boxes[0].name == "\u{fffd}"

test "counts that don't add up are refused with both numbers" {
  most = Int.max_value()
  (text, total) = each(
    ("", "0"),
    ("19 A", "19"),
    ("20 A\n1 B", "21"),
    ("{most} A\n{most} B\n22 C", "18446744073709551636"),  // This is 20 more than 2^64.
  )
  expect refusals(text)
    == ["the boxes' counts add up to {total}, but the number of all ballots is 20"]
}

type Count = Int where 1 <= it <= 5

test "ballots are numbered through the boxes in order" (counts: List<Count>) {
  text = List.filled_by(counts.size, box => "{counts[box]} Box {box}\n").join("")
  read = parse(text, counts.sum())
  var number = 0
  for box, count in counts {
    for ballot in 1..=count {
      number += 1
      expect read.place_of(number) == Place { box, ballot }
    }
  }
}

test "any text is either read or refused" (text: Text) { _ = refusals(text) }
test "so are any bytes" (contents: List<u8>) { _ = refusals(contents) }
