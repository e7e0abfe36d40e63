// Judging a sample without a seed.
import server/scenarios { CommandResult, run_command, start_command, write_file }
import ./common { judged, only_rise, small, warned, with_blanks, with_blanks_table, with_tool }

// Enters ballots 1, 2, 3 and so on, with these votes.
fn judge_votes(votes: Str) -> CommandResult {
  var input = ""
  for index, vote in votes.words().list() { input += "{index + 1} {vote}\n" }
  run_command("{small} -", input: input)
}

test "a sample that reaches a threshold confirms the winner" with scenarios {
  with_tool(() => {
    expect judge_votes("winner winner winner winner loser") == judged(0, [
      "Sample: 5 ballots entered.",
      "Round 1: 2 of 2 for the winner, too few drawn to stop.",
      "Round 2: 4 of 4 for the winner, 4 needed.",
      "Not used: 1 ballot entered after round 2.",
      "CONFIRMED: round 2 reached its threshold, so the check can stop.",
    ])
  })
}

test "a sample that ends early confirms nothing" with scenarios {
  with_tool(() => {
    expect judge_votes("") == judged(3, [
      "Sample: 0 ballots entered.",
      "NOT CONFIRMED: draw another 2 ballots to finish round 1, or else do a full hand count.",
    ])
    expect judge_votes("winner winner winner") == judged(3, [
      "Sample: 3 ballots entered.",
      "Round 1: 2 of 2 for the winner, too few drawn to stop.",
      "NOT CONFIRMED: draw another 1 ballot to finish round 2, or else do a full hand count.",
    ])
  })
}

test "a sample that never reaches a threshold leads to a full hand count" with scenarios {
  with_tool(() => {
    expect judge_votes("winner loser winner winner missing loser winner winner winner")
      == warned(only_rise, judged(4, [
        "Sample: 9 ballots entered.",
        "Round 1: 1 of 2 for the winner, too few drawn to stop.",
        "Round 2: 3 of 4 for the winner, 4 needed.",
        "Round 3: 4 of 7 for the winner, 5 needed.",
        "Not used: 2 ballots entered after round 3.",
        "FULL HAND COUNT: no round reached its threshold, so count every ballot by hand.",
      ]))
  })
}

test "a round ends at its last vote, and all that's entered later isn't used" with scenarios {
  with_tool(() => {
    expect judge_votes("other winner winner winner winner other") == judged(0, [
      "Sample: 6 ballots entered, 2 set aside.",
      "Round 1: 2 of 2 for the winner, too few drawn to stop.",
      "Round 2: 4 of 4 for the winner, 4 needed.",
      "Not used: 1 ballot entered after round 2.",
      "CONFIRMED: round 2 reached its threshold, so the check can stop.",
    ])
    expect judge_votes("loser loser loser other winner winner winner winner other winner")
      == warned(only_rise, judged(4, [
        "Sample: 10 ballots entered, 2 set aside.",
        "Round 1: 0 of 2 for the winner, too few drawn to stop.",
        "Round 2: 1 of 4 for the winner, 4 needed.",
        "Round 3: 4 of 7 for the winner, 5 needed.",
        "Not used: 2 ballots entered after round 3.",
        "FULL HAND COUNT: no round reached its threshold, so count every ballot by hand.",
      ]))
  })
}

test "the team is asked for the votes that a round lacks, if that many are left" with scenarios {
  with_tool(() => {
    expect judge_votes("other ".repeat(8)) == judged(3, [
      "Sample: 8 ballots entered, 8 set aside.",
      "NOT CONFIRMED: draw another 2 ballots to finish round 1, or else do a full hand count.",
    ])
    expect judge_votes("other ".repeat(9)) == judged(4, [
      "Sample: 9 ballots entered, 9 set aside.",
      "FULL HAND COUNT: no round reached its threshold, so count every ballot by hand.",
    ])
    expect run_command(
      "--winner 5 --loser 1 --rounds 3,2 --risk 10% -",
      input: "1 winner\n2 other\n3 loser\n4 winner\n5 other\n",
    )
      == CommandResult {
        exit_code: 4,
        stdout: """
          Reported: 5 for the winner, 1 for the loser.
          Draw at random from 6 ballots, numbered from 1, and put none back.
          Set aside a blank or spoiled ballot, and draw another in its place.

                        Drawn      Winner's  Stopped by now  Stopped by now
          Round  Draw  in all  votes needed         if tied  if as reported
              1     3       3             3          5.000%           50.0%
              2     2       5             4          5.000%          100.0%

          Risk of confirming a tie: 5.000% (accepted: 10%)
          Expected workload if the report is right: 4.0 ballots
          Chance of a full hand count if the report is right: 0.0%

          Sample: 5 ballots entered, 2 set aside.
          Round 1: 2 of 3 for the winner, 3 needed.
          FULL HAND COUNT: no round reached its threshold, so count every ballot by hand.

          """,
      }
  })
}

test "a missing ballot counts exactly as one for the loser" with scenarios {
  with_tool(() => {
    votes = each("winner winner winner loser", "winner loser winner winner loser winner winner")
    expect judge_votes(votes.replace("loser", "missing")) == judge_votes(votes)
  })
}

test "a blank ballot is set aside, but a missing one counts against the winner" with scenarios {
  with_tool(() => {
    write_file(
      "sample.txt",
      "7 winner\n12 other\n3 winner\n18 OTHER\n9 winner\n1 winner\n20 other\n5 loser\n",
    )
    expect run_command("{with_blanks} sample.txt") == judged(
      0,
      [
        "Sample: 8 ballots entered, 3 set aside.",
        "Round 1: 4 of 4 for the winner, 4 needed.",
        "Not used: 2 ballots entered after round 1.",
        "CONFIRMED: round 1 reached its threshold, so the check can stop.",
      ],
      with_blanks_table,
    )

    input = "7 winner\n12 missing\n3 winner\n18 other\n9 winner\n1 winner\n20 other\n"
    expect run_command("{with_blanks} -", input: input) == judged(
      3,
      [
        "Sample: 7 ballots entered, 2 set aside.",
        "Round 1: 3 of 4 for the winner, 4 needed.",
        "NOT CONFIRMED: draw another 3 ballots to finish round 2, or else do a full hand count.",
      ],
      with_blanks_table,
    )
  })
}

test "a comment takes no place in a round, even if it reads as a ballot" with scenarios {
  with_tool(() => {
    input = "9 winner\n# 5 winner\n2 loser\n7 winner\n4 missing\n1 winner\n10 loser\n3 winner\n6 other\n8 winner\n"
    expect run_command("{small} -", input: input) == judged(4, [
      "Sample: 9 ballots entered, 1 set aside.",
      "Round 1: 1 of 2 for the winner, too few drawn to stop.",
      "Round 2: 2 of 4 for the winner, 4 needed.",
      "Round 3: 4 of 7 for the winner, 5 needed.",
      "Not used: 2 ballots entered after round 3.",
      "FULL HAND COUNT: no round reached its threshold, so count every ballot by hand.",
    ])
  })
}

test "a verdict that couldn't be written doesn't exit as confirmed" with scenarios {
  with_tool(() => {
    write_file("drawn.txt", "1 winner\n2 winner\n3 winner\n4 winner\n")
    expect run_command("{small} drawn.txt").exit_code == 0
    process = start_command("{small} drawn.txt", has_piped_output: true)
    process.close_output()
    expect process.wait_for_exit(10s) == 2
  })
}
