// The stopping table, as it is printed.
import server/scenarios { CommandResult, run_command }
import ./common { judged, small, small_table, with_tool }

test "it prints the table, and the exact risk if it's asked for" with scenarios {
  with_tool(() => {
    expect run_command(small) == CommandResult { stdout: small_table }
    exact = "Exact risk, as draw sequences of a tie that stop over all of them: 57600/604800\n"
    expect run_command("{small} --exact") == CommandResult { stdout: "{small_table}{exact}" }
  })
}

test "blank ballots are part of the pile" with scenarios {
  with_tool(() => {
    expect run_command("{small} --other 1").stdout.lines()[..2] == [
      "Reported: 8 for the winner, 2 for the loser, 1 blank or spoiled.",
      "Draw at random from 11 ballots, numbered from 1, and put none back.",
    ]
  })
}

test "blanks don't count against the winner" with scenarios {
  with_tool(() => {
    expect run_command("--winner 450 --loser 50 --other 500 --rounds 10,10 --risk 5%")
      == CommandResult {
        stdout: """
          Reported: 450 for the winner, 50 for the loser, 500 blank or spoiled.
          Draw at random from 1,000 ballots, numbered from 1, and put none back.
          Set aside a blank or spoiled ballot, and draw another in its place.

                        Drawn      Winner's  Stopped by now  Stopped by now
          Round  Draw  in all  votes needed         if tied  if as reported
              1    10      10             9          1.044%           73.6%
              2    10      20            15          2.609%           99.0%

          Risk of confirming a tie: 2.609% (accepted: 5%)
          Expected workload if the report is right: 33.9 ballots
          Chance of a full hand count if the report is right: 1.0%

          """,
      }
  })
}

test "blanks only add the work of setting them aside" with scenarios {
  with_tool(() => {
    done = run_command("--winner 5100 --loser 4100 --other 800 --rounds 200,200,400 --risk 5%")
    expect done.stdout.contains("\nExpected workload if the report is right: 1,370.6 ballots\n")
  })
}

test "a round that goes past the tie's votes adds no risk" with scenarios {
  with_tool(() => {
    expect run_command("--winner 6 --loser 1 --rounds 3,4 --risk 10% --exact") == CommandResult {
      stdout: """
        Reported: 6 for the winner, 1 for the loser.
        Draw at random from 7 ballots, numbered from 1, and put none back.
        Set aside a blank or spoiled ballot, and draw another in its place.

                      Drawn      Winner's  Stopped by now  Stopped by now
        Round  Draw  in all  votes needed         if tied  if as reported
            1     3       3             3          5.000%           57.1%
            2     4       7             4          5.000%          100.0%

        Risk of confirming a tie: 5.000% (accepted: 10%)
        Expected workload if the report is right: 4.7 ballots
        Chance of a full hand count if the report is right: 0.0%
        Exact risk, as draw sequences of a tie that stop over all of them: 36/720

        """,
    }
  })
}

test "a high risk still asks for a clear lead" with scenarios {
  with_tool(() => {
    expect run_command("--winner 10 --loser 2 --other 1 --rounds 2,2,2,3 --risk 60%")
      == CommandResult {
        stdout: """
          Reported: 10 for the winner, 2 for the loser, 1 blank or spoiled.
          Draw at random from 13 ballots, numbered from 1, and put none back.
          Set aside a blank or spoiled ballot, and draw another in its place.

                        Drawn      Winner's  Stopped by now  Stopped by now
          Round  Draw  in all  votes needed         if tied  if as reported
              1     2       2    can't stop          0.000%            0.0%
              2     2       4             3         27.273%           90.9%
              3     2       6             4         37.013%          100.0%
              4     3       9             6         38.745%          100.0%

          Risk of confirming a tie: 38.745% (accepted: 60%)
          Expected workload if the report is right: 4.5 ballots
          Chance of a full hand count if the report is right: 0.0%

          """,
      }
  })
}

const unreachable = "--winner 850 --loser 338 --rounds 8,2 --risk 1%"

// Round 1 stops at 8 of 8, so a check that goes on has at most 9 of 10, and round 2 would need 10.
const unreachable_table = """
  Reported: 850 for the winner, 338 for the loser.
  Draw at random from 1,188 ballots, numbered from 1, and put none back.
  Set aside a blank or spoiled ballot, and draw another in its place.

                Drawn      Winner's  Stopped by now  Stopped by now
  Round  Draw  in all  votes needed         if tied  if as reported
      1     8       8             8          0.382%            6.8%
      2     2      10    can't stop          0.382%            6.8%

  Risk of confirming a tie: 0.382% (accepted: 1%)
  Expected workload if the report is right: 1,107.7 ballots
  Chance of a full hand count if the report is right: 93.2%

  """

const one_loser_first =
  "417 loser\n88 winner\n1102 winner\n5 winner\n960 winner\n233 winner\n671 winner\n19 winner\n"

test "a round whose threshold no check can reach is shown as one that can't stop" with scenarios {
  with_tool(() => {
    expect run_command(unreachable) == CommandResult { stdout: unreachable_table }
    lines = [
      "Sample: 10 ballots entered.",
      "Round 1: 7 of 8 for the winner, 8 needed.",
      "Round 2: 9 of 10 for the winner, too few drawn to stop.",
      "FULL HAND COUNT: no round reached its threshold, so count every ballot by hand.",
    ]
    expect run_command("{unreachable} -", input: "{one_loser_first}804 winner\n350 winner\n")
      == judged(4, lines, unreachable_table)
  })
}

test "rounds that can't stop may lie between those that can" with scenarios {
  with_tool(() => {
    command = "--winner 850 --loser 338 --rounds 5,1,1,1,1,1,1 --risk 25% -"
    expect run_command(command, input: one_loser_first) == CommandResult {
      stdout: """
        Reported: 850 for the winner, 338 for the loser.
        Draw at random from 1,188 ballots, numbered from 1, and put none back.
        Set aside a blank or spoiled ballot, and draw another in its place.

                      Drawn      Winner's  Stopped by now  Stopped by now
        Round  Draw  in all  votes needed         if tied  if as reported
            1     5       5             5          3.099%           18.6%
            2     1       6    can't stop          3.099%           18.6%
            3     1       7             6          6.976%           37.7%
            4     1       8    can't stop          6.976%           37.7%
            5     1       9             7         10.856%           53.3%
            6     1      10             7         18.161%           70.0%
            7     1      11    can't stop         18.161%           70.0%

        Risk of confirming a tie: 18.161% (accepted: 25%)
        Expected workload if the report is right: 361.7 ballots
        Chance of a full hand count if the report is right: 30.0%

        Sample: 8 ballots entered.
        Round 1: 4 of 5 for the winner, 5 needed.
        Round 2: 5 of 6 for the winner, too few drawn to stop.
        Round 3: 6 of 7 for the winner, 6 needed.
        Not used: 1 ballot entered after round 3.
        CONFIRMED: round 3 reached its threshold, so the check can stop.

        """,
    }
  })
}
