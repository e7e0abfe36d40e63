// Reading a sample's file, and the lines that have it refused.
import server/scenarios { run_command, write_file }
import ./common { not_judged, refusal, seeded, small, with_blanks, with_tool }

test "the file that's named is the one that's judged, with or without --exact" with scenarios {
  with_tool(() => {
    write_file("drawn.txt", "1 loser\n")
    winning = "1 winner\n2 winner\n3 winner\n4 winner\n"
    done = run_command("{small}{each("", " --exact")} drawn.txt", input: winning)
    expect done.exit_code == 3 and done.stdout.contains("\nSample: 1 ballot entered.\n")
  })
}

test "a missing sample isn't taken for an empty one" with scenarios {
  with_tool(() => {
    expect run_command("{small} drawn.txt") == refusal("\"drawn.txt\": no such file or folder")
  })
}

test "a ballot entered twice leaves the sample unjudged, even after a threshold" with scenarios {
  with_tool(() => {
    write_file("drawn.txt", "3 winner\n9 winner\n1 winner\n4 winner\n9 winner\n")
    expect run_command("{small} drawn.txt")
      == not_judged(["line 5: ballot 9 was already entered on line 2"])
  })
}

test "a blank ballot can't be entered again as missing" with scenarios {
  with_tool(() => {
    done = run_command("{with_blanks} -", input: "7 other\n12 winner\n007 missing\n")
    expect done.exit_code == 1 and done.stdout == ""
    expect done.stderr.starts_with("ballots-enough: line 3: ballot 7 was already entered on line 1")
  })
}

test "a ballot's number is checked against the whole pile, blanks included" with scenarios {
  with_tool(() => {
    expect run_command("{small} --other 1 -", input: "11 other\n").exit_code == 3
    expect run_command("{small} --other 1 -", input: "12 other\n")
      == not_judged(["line 1: there's no ballot 12, since they're numbered from 1 to 11"])
  })
}

test "a ballot after a vertical tab or a form feed isn't lost in a comment" with scenarios {
  with_tool(() => {
    line_break = each("\u{b}", "\u{c}")
    input = "1 winner\n2 winner # torn{line_break}5 loser\n3 winner\n4 winner\n"
    done = run_command("{small} -", input: input)
    expect done.exit_code == 1 and done.stdout == ""
    expect done.stderr.starts_with("ballots-enough: line 2: its comment")
  })
}

test "a ballot whose number is written with a # isn't taken for a comment" with scenarios {
  with_tool(() => {
    done = run_command("{small} -", input: "1 winner\n2 winner\n#5 loser\n3 winner\n4 winner\n")
    expect done.exit_code == 1 and done.stdout == ""
    expect done.stderr.starts_with("ballots-enough: line 3: ")
  })
}

test "a ? that's left in has the sample refused" with scenarios {
  with_tool(() => {
    done = run_command("{seeded} -", input: "3 winner\n14 ?\n")
    expect done.exit_code == 1 and done.stdout == ""
    expect done.stderr.starts_with("ballots-enough: line 2: expected a ballot's number")
  })
}

test "a byte that isn't UTF-8 only matters outside a comment" with scenarios {
  with_tool(() => {
    expect run_command("{small} -", input: concat(["1 winner # ", [0xe9], "\n"])).exit_code == 3
    expect run_command("{small} -", input: concat(["1", [0xe9], " winner\n"])).exit_code == 1
  })
}

test "a wrong line is refused before options that allow no table are" with scenarios {
  with_tool(() => {
    expect run_command(
      "--winner 5 --loser 5 --rounds 2 --risk 10% -",
      input: "1 winner\n#5 loser\n",
    )
      == not_judged([
        "line 2: write a ballot's number without a #, or put a space after a comment's #",
      ])
  })
}
