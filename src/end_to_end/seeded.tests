// A seed's rounds and their pull lists.
import server/scenarios { CommandResult, run_command, write_file }
import ../helpers { rolled }
import ./common {
  judged, not_called_for, not_judged, seeded, seeded_table, three_boxes, too_early, warned,
  with_blanks, with_blanks_table, with_tool,
}

test "a seed and no sample give the first round's pull list, last of all" with scenarios {
  with_tool(() => {
    list = "\nPull list for round 1:\n3 ?\n14 ?\n15 ?\n18 ?\n"
    expect run_command(seeded) == CommandResult { stdout: "{seeded_table}{list}" }
    exact = run_command("{with_blanks} --exact").stdout.trim_prefix(with_blanks_table)
    expect run_command("{seeded} --exact")
      == CommandResult { stdout: "{seeded_table}{exact}{list}" }
  })
}

test "the exact risk comes before the judgment, and the pull list after it" with scenarios {
  with_tool(() => {
    exact =
      "Exact risk, as draw sequences of a tie that stop over all of them: 244339200/5079110400\n"
    lines = [
      "Sample: 3 ballots entered.",
      "NOT CONFIRMED: draw another 1 ballot to finish round 1, or else do a full hand count.",
      "",
      "Pull list for round 1:",
      "18 ?",
    ]
    expect run_command("{seeded} --exact -", input: "3 winner\n14 winner\n15 winner\n")
      == judged(3, lines, "{seeded_table}{exact}")
  })
}

test "a round waits for its own ballots, however many others are entered" with scenarios {
  with_tool(() => {
    input = "3 winner\n14 other\n15 winner\n8 winner\n17 winner\n"
    output = judged(
      3,
      [
        "Sample: 5 ballots entered, 1 set aside.",
        "NOT CONFIRMED: draw another 1 ballot to finish round 1, or else do a full hand count.",
        "",
        "Pull list for round 1:",
        "18 ?",
      ],
      seeded_table,
    )
    expect run_command("{seeded} -", input: input) == warned(too_early("line 5", 17), output)
  })
}

test "a seeded sample is judged in the draw's order, and so is what's not used" with scenarios {
  with_tool(() => {
    input = "17 loser\n3 winner # Box A, ballot 3\n8 winner\n14 other # North #2, ballot 11\n15 winner\n10 loser\n18 winner\n"
    write_file("boxes.txt", three_boxes)
    expect run_command("{seeded}{each("", " --boxes boxes.txt")} -", input: input) == judged(
      0,
      [
        "Sample: 7 ballots entered, 1 set aside.",
        "Round 1: 4 of 4 for the winner, 4 needed.",
        "Not used: 2 ballots entered after round 1.",
        "CONFIRMED: round 1 reached its threshold, so the check can stop.",
      ],
      seeded_table,
    )
  })
}

test "a ballot that no round calls for has the sample refused" with scenarios {
  with_tool(() => {
    input = "3 winner\n14 winner\n10 loser\n15 winner\n18 winner\n"
    expect run_command("{seeded} -", input: input) == not_judged([not_called_for("line 3", 10)])
  })
}

test "a round that the pile can't fill gets a full hand count, and no pull list" with scenarios {
  with_tool(() => {
    options = "--winner 5 --loser 1 --other 0 --rounds 5 --risk 10% --seed {rolled}"
    expect run_command("{options} -", input: "3 other\n4 other\n5 winner\n") == CommandResult {
      exit_code: 4,
      stdout: """
        Reported: 5 for the winner, 1 for the loser.
        Draw by seed {rolled} from 6 ballots, numbered from 1, and put none back.
        Set aside a blank or spoiled ballot, and draw another in its place.

                      Drawn      Winner's  Stopped by now  Stopped by now
        Round  Draw  in all  votes needed         if tied  if as reported
            1     5       5             4          0.000%          100.0%

        Risk of confirming a tie: 0.000% (accepted: 10%)
        Expected workload if the report is right: 5.0 ballots
        Chance of a full hand count if the report is right: 0.0%

        Sample: 3 ballots entered, 2 set aside.
        FULL HAND COUNT: no round reached its threshold, so count every ballot by hand.

        """,
    }
  })
}

test "blanks that leave too few votes for a later round lead to a full hand count" with scenarios {
  with_tool(() => {
    command = "--winner 5 --loser 1 --rounds 3,2 --risk 10% --seed {rolled} -"
    input = "1 loser\n2 other\n3 winner\n4 winner\n5 other\n6 winner\n"
    expect run_command(command, input: input) == CommandResult {
      exit_code: 4,
      stdout: """
        Reported: 5 for the winner, 1 for the loser.
        Draw by seed {rolled} from 6 ballots, numbered from 1, and put none back.
        Set aside a blank or spoiled ballot, and draw another in its place.

                      Drawn      Winner's  Stopped by now  Stopped by now
        Round  Draw  in all  votes needed         if tied  if as reported
            1     3       3             3          5.000%           50.0%
            2     2       5             4          5.000%          100.0%

        Risk of confirming a tie: 5.000% (accepted: 10%)
        Expected workload if the report is right: 4.0 ballots
        Chance of a full hand count if the report is right: 0.0%

        Sample: 6 ballots entered, 2 set aside.
        Round 1: 2 of 3 for the winner, 3 needed.
        FULL HAND COUNT: no round reached its threshold, so count every ballot by hand.

        """,
    }
  })
}

test "--list prints only the pull list's lines, and changes no exit code" with scenarios {
  with_tool(() => {
    listing = "{seeded} --list{each("", " --exact")}"
    expect run_command(listing) == CommandResult { stdout: "3 ?\n14 ?\n15 ?\n18 ?\n" }
    expect run_command("{listing} -", input: "3 winner\n14 other\n")
      == CommandResult { exit_code: 3, stdout: "8 ?\n15 ?\n18 ?\n" }
    expect run_command("{listing} -", input: "3 winner\n14 winner\n15 winner\n18 winner\n")
      == CommandResult {}

    losing = [18, 3, 14, 15, 8, 17, 16, 19].map(number => "{number} loser\n").join("")
    expect run_command("{listing} -", input: losing) == CommandResult { exit_code: 4 }
    expect run_command("{listing} -", input: "10 loser\n")
      == run_command("{seeded} -", input: "10 loser\n")
  })
}

test "a small draw from a huge pile is listed without commas" with scenarios {
  with_tool(() => {
    options = "--winner 700000000000 --loser 300000000000 --other 39 --rounds 6,10 --risk 5%"
    expect run_command("{options} --seed {rolled} --list") == CommandResult {
      stdout: "169707652457 ?\n200970992925 ?\n657871384004 ?\n974271181179 ?\n980199886689 ?\n980811947954 ?\n",
    }
  })
}
