// README.md's examples.
import server/scenarios { CommandResult, run_command, write_file }
import ./common { judged, seeded, seeded_table, with_tool }

const example: [u8] = embed "../../example/sample.txt"

test "the example prints what README.md shows" with scenarios {
  with_tool(() => {
    options = "--winner 850 --loser 338 --other 12 --rounds 20,20,40 --risk 5%"
    expect run_command("{options} -", input: example) == CommandResult {
      stdout: """
        Reported: 850 for the winner, 338 for the loser, 12 blank or spoiled.
        Draw at random from 1,200 ballots, numbered from 1, and put none back.
        Set aside a blank or spoiled ballot, and draw another in its place.

                      Drawn      Winner's  Stopped by now  Stopped by now
        Round  Draw  in all  votes needed         if tied  if as reported
            1    20      20            16          0.558%           28.4%
            2    20      40            27          2.080%           78.4%
            3    40      80            49          3.831%           98.7%

        Risk of confirming a tie: 3.831% (accepted: 5%)
        Expected workload if the report is right: 57.6 ballots
        Chance of a full hand count if the report is right: 1.3%

        Sample: 41 ballots entered, 1 set aside.
        Round 1: 15 of 20 for the winner, 16 needed.
        Round 2: 28 of 40 for the winner, 27 needed.
        CONFIRMED: round 2 reached its threshold, so the check can stop.

        """,
    }
  })
}

const example_boxes: [u8] = embed "../../example/boxes.txt"

test "the whole check goes as README.md shows" with scenarios {
  with_tool(() => {
    write_file("boxes.txt", example_boxes)
    check = "{seeded} --boxes boxes.txt"
    var input = "3 winner\n14 other\n15 winner\n18 loser\n"
    expect run_command("{check} -", input: input) == judged(
      3,
      [
        "Sample: 4 ballots entered, 1 set aside.",
        "NOT CONFIRMED: draw another 1 ballot to finish round 1, or else do a full hand count.",
        "",
        "Pull list for round 1:",
        "8 ? # North #2, ballot 5",
      ],
      seeded_table,
    )

    input += "8 winner\n"
    expect run_command("{seeded} -", input: input).stdout.ends_with(
      "draw another 4 ballots to finish round 2, or else do a full hand count.\n\nPull list for round 2:\n10 ?\n16 ?\n17 ?\n19 ?\n"
    )

    input += run_command("{check} --list -", input: input).stdout.replace("?", "winner")
    expect run_command("{check} -", input: input) == judged(
      0,
      [
        "Sample: 9 ballots entered, 1 set aside.",
        "Round 1: 3 of 4 for the winner, 4 needed.",
        "Round 2: 7 of 8 for the winner, 7 needed.",
        "CONFIRMED: round 2 reached its threshold, so the check can stop.",
      ],
      seeded_table,
    )
  })
}
