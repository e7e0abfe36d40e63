// A sample that's shared among several files.
import server/scenarios { CommandResult, run_command, write_file }
import ./common {
  judged, not_called_for, not_judged, refusal, seeded, seeded_table, three_boxes, too_early,
  unreadable, warned, with_tool,
}

test "each desk's file is read by itself, and gets a tally" with scenarios {
  with_tool(() => {
    write_file("north.txt", "3 winner\n14 other\n8 winner\n10 winner # North #2, ballot 7")
    write_file(
      "south.txt",
      "\u{feff}15 winner\r\n18 loser\r\n16 winner\r\n17 winner\r\n19 winner\r\n",
    )
    expect run_command("{seeded} north.txt south.txt") == judged(
      0,
      [
        "Sample: 9 ballots entered, 1 set aside.",
        "  north.txt: 4 ballots",
        "  south.txt: 5 ballots",
        "Round 1: 3 of 4 for the winner, 4 needed.",
        "Round 2: 7 of 8 for the winner, 7 needed.",
        "CONFIRMED: round 2 reached its threshold, so the check can stop.",
      ],
      seeded_table,
    )
  })
}

test "standard input and an empty file get their tallies too" with scenarios {
  with_tool(() => {
    write_file("boxes.txt", three_boxes)
    write_file("south.txt", "# Desk two\n18 winner\n\n15 winner\n10 loser\n")
    write_file("desks/late.txt", "")
    command = "{seeded} --boxes boxes.txt south.txt - desks/late.txt"
    output = judged(
      3,
      [
        "Sample: 4 ballots entered, 1 set aside.",
        "  south.txt: 3 ballots",
        "  standard input: 1 ballot",
        "  desks/late.txt: 0 ballots",
        "NOT CONFIRMED: draw another 2 ballots to finish round 1, or else do a full hand count.",
        "",
        "Pull list for round 1:",
        "3 ? # Box A, ballot 3",
        "8 ? # North #2, ballot 5",
      ],
      seeded_table,
    )
    expect run_command(command, input: "14 other\n")
      == warned(too_early("south.txt: line 5", 10), output)
  })
}

test "the tallies are in the order that the files were given" with scenarios {
  with_tool(() => {
    write_file("c.txt", "19 winner\n17 loser\n")
    write_file("a.txt", "3 winner\n8 winner\n14 missing\n")
    write_file("b.txt", "15 winner\n16 winner\n18 winner")
    expect run_command("{seeded} c.txt a.txt b.txt") == judged(
      4,
      [
        "Sample: 8 ballots entered.",
        "  c.txt: 2 ballots",
        "  a.txt: 3 ballots",
        "  b.txt: 3 ballots",
        "Round 1: 3 of 4 for the winner, 4 needed.",
        "Round 2: 6 of 8 for the winner, 7 needed.",
        "FULL HAND COUNT: no round reached its threshold, so count every ballot by hand.",
      ],
      seeded_table,
    )
  })
}

test "a blank at one desk calls for a ballot at another" with scenarios {
  with_tool(() => {
    write_file("boxes.txt", three_boxes)
    write_file("north.txt", "3 winner\n14 missing\n")
    write_file("south.txt", "15 winner\n18 winner\n16 other\n17 winner\n")
    files = each("north.txt south.txt", "south.txt north.txt")
    expect run_command("{seeded} --boxes boxes.txt --list {files}") == CommandResult {
      exit_code: 3,
      stdout: "8 ? # North #2, ballot 5\n10 ? # North #2, ballot 7\n19 ? # Late post, ballot 5\n",
    }
  })
}

test "a refusal names the lines of all the files, in the order given" with scenarios {
  with_tool(() => {
    write_file("north.txt", "3 winner\n14 ?\n8 winner\n")
    write_file("south.txt", "15 winner\n18 wnner\n")
    north = "north.txt: line 2: {unreadable}"
    south = "south.txt: line 2: {unreadable}"
    expect run_command("{seeded} north.txt south.txt") == not_judged([north, south])
    expect run_command("{seeded} south.txt north.txt") == not_judged([south, north])
    expect run_command("{seeded} north.txt") == not_judged(["line 2: {unreadable}"])
  })
}

test "a ballot entered twice is refused, with the file of each of its lines" with scenarios {
  with_tool(() => {
    write_file("north desk.txt", "14 other\n3 winner\n")
    input = "003 winner\n8 loser\n8 loser\n"
    expect run_command("{seeded} 'north desk.txt' -", input: input) == not_judged([
      "standard input: line 1: ballot 3 was already entered on north desk.txt: line 2",
      "standard input: line 3: ballot 8 was already entered on standard input: line 2",
    ])

    write_file("south.txt", "15 winner\n")
    expect run_command("{seeded} south.txt ./south.txt")
      == not_judged(["./south.txt: line 1: ballot 15 was already entered on south.txt: line 1"])
  })
}

test "a ballot that no round calls for is named with its file" with scenarios {
  with_tool(() => {
    write_file("north.txt", "3 winner\n14 winner\n")
    write_file("late.txt", "5 winner\n")
    input = "15 winner\n18 winner\n10 loser\n"
    ten = not_called_for("standard input: line 3", 10)
    five = not_called_for("late.txt: line 1", 5)
    expect run_command("{seeded} north.txt -", input: input) == not_judged([ten])
    expect run_command("{seeded} north.txt - late.txt", input: input) == not_judged([ten, five])
  })
}

test "a file that can't be read is reported, whatever the others hold" with scenarios {
  with_tool(() => {
    write_file("north.txt", each("3 winner\n14 ?\n", "3 winner\n14 winner\n15 winner\n18 winner\n"))
    expect run_command("{seeded} {each("north.txt absent.txt", "absent.txt north.txt")}")
      == refusal("\"absent.txt\": no such file or folder")
  })
}

test "a file's name is shown as typed, but can't add a line of its own" with scenarios {
  with_tool(() => {
    write_file("Süd \"2\".txt", "3 winner\n")
    write_file("a\nCONFIRMED", "")
    command = "{seeded} './Süd \"2\".txt' 'a\nCONFIRMED'"
    expect run_command(command).stdout.contains(
      "entered.\n  ./Süd \"2\".txt: 1 ballot\n  a\\x0aCONFIRMED: 0 ballots\nNOT CONFIRMED"
    )

    write_file("a\nCONFIRMED", "3 loser\n")
    expect run_command(command) == not_judged([
      "a\\x0aCONFIRMED: line 1: ballot 3 was already entered on ./Süd \"2\".txt: line 1",
    ])

    write_file("a\nCONFIRMED", "8 loser\n")
    expect run_command(command).stderr == too_early("a\\x0aCONFIRMED: line 1", 8)
  })
}
