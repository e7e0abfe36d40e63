// The warnings about a sorted sample, and about a ballot that was entered early.
import server/scenarios { CommandResult, run_command, write_file }
import ../helpers { rolled }
import ../sample { Vote }
import ./common {
  judged, only_rise, seeded, seeded_table, three_boxes, too_early, warned, with_blanks,
  with_blanks_table, with_tool,
}

test "a sorted sample gets a warning if its seed is left off" with scenarios {
  with_tool(() => {
    write_file(
      "sample.txt",
      "3 winner\n8 winner\n10 winner\n14 other\n15 winner\n16 loser\n17 loser\n18 loser\n19 loser\n",
    )
    with_seed = run_command("{seeded} sample.txt")
    expect with_seed.exit_code == 4 and with_seed.stderr == ""

    lines = [
      "Sample: 9 ballots entered, 1 set aside.",
      "Round 1: 4 of 4 for the winner, 4 needed.",
      "Not used: 4 ballots entered after round 1.",
      "CONFIRMED: round 1 reached its threshold, so the check can stop.",
    ]
    expect run_command("{with_blanks} sample.txt")
      == warned(only_rise, judged(0, lines, with_blanks_table))
  })
}

test "blanks count toward the 8 rising numbers, and a missing ballot is a vote" with scenarios {
  with_tool(() => {
    input = "2 winner\n003 other\n5 loser\n9 winner\n10 winner\n11 other\n14 missing\n20 other\n"
    lines = [
      "Sample: 8 ballots entered, 3 set aside.",
      "Round 1: 3 of 4 for the winner, 4 needed.",
      "NOT CONFIRMED: draw another 3 ballots to finish round 2, or else do a full hand count.",
    ]
    expect run_command("{with_blanks} -", input: input)
      == warned(only_rise, judged(3, lines, with_blanks_table))
  })
}

type Votes = List<Vote> where 6 <= it.size <= 11
type FirstRound = Int where 1 <= it <= 10

fn lines_for(numbers: [Int], votes: [Vote]) -> Text {
  List.filled_by(votes.size, at => "{numbers[at]} {votes[at].name}\n").join("")
}

test "just the samples that look sorted get that warning, and it changes nothing else" (
  votes: Votes,
  first_round: FirstRound,
  dip: u8,
) with scenarios {
  with_tool(() => {
    command = "--winner 15 --loser 2 --other 3 --rounds {first_round},4 --risk 10% -"
    var numbers = List.filled_by(votes.size, at => 5 + at)
    falling = run_command(command, input: lines_for(numbers.reversed(), votes))
    expect falling.stderr == ""

    is_long = votes.size >= 8 and votes.count(vote => vote != :other) > first_round
    expect run_command(command, input: lines_for(numbers, votes))
      == CommandResult { ..falling, stderr: if is_long { only_rise } else { "" } }

    // One number that's out of line is enough, wherever it is and whatever its ballot.
    at = Int(dip) % (votes.size - 1)
    numbers.swap(at, at + 1)
    expect run_command(command, input: lines_for(numbers, votes)) == falling
  })
}

test "a number that's mistyped as a later round's ballot gets a warning" with scenarios {
  with_tool(() => {
    write_file("boxes.txt", three_boxes)
    input = "3 winner\n14 other\n15 winner\n18 loser\n10 winner # North #2, ballot 5\n"
    lines = [
      "Sample: 5 ballots entered, 1 set aside.",
      "NOT CONFIRMED: draw another 1 ballot to finish round 1, or else do a full hand count.",
      "",
      "Pull list for round 1:",
      "8 ? # North #2, ballot 5",
    ]
    expect run_command("{seeded} --boxes boxes.txt -", input: input)
      == warned(too_early("line 5", 10), judged(3, lines, seeded_table))
  })
}

test "a ballot of the round under way gets no warning, even after a gap" with scenarios {
  with_tool(() => {
    command = "--winner 15 --loser 2 --other 3 --rounds 4,3,3 --risk 10% --seed {rolled} -"
    input = "5 winner\n3 winner\n14 loser\n15 winner\n18 winner\n16 winner\n"
    expect run_command(command, input: input) == CommandResult {
      exit_code: 3,
      stdout: """
        Reported: 15 for the winner, 2 for the loser, 3 blank or spoiled.
        Draw by seed {rolled} from 20 ballots, numbered from 1, and put none back.
        Set aside a blank or spoiled ballot, and draw another in its place.

                      Drawn      Winner's  Stopped by now  Stopped by now
        Round  Draw  in all  votes needed         if tied  if as reported
            1     4       4    can't stop          0.000%            0.0%
            2     3       7             6          2.864%           84.5%
            3     3      10             7          9.741%          100.0%

        Risk of confirming a tie: 9.741% (accepted: 10%)
        Expected workload if the report is right: 8.7 ballots
        Chance of a full hand count if the report is right: 0.0%

        Sample: 6 ballots entered.
        Round 1: 3 of 4 for the winner, too few drawn to stop.
        NOT CONFIRMED: draw another 2 ballots to finish round 2, or else do a full hand count.

        Pull list for round 2:
        8 ?
        17 ?

        """,
      stderr: too_early("line 1", 5),
    }
  })
}

test "an early blank gets that warning too, with its file's name and with --list" with scenarios {
  with_tool(() => {
    write_file("north.txt", "3 winner\n14 winner\n")
    write_file("south.txt", "# Desk two\n15 loser\n017 other\n")
    expect run_command("{seeded} --list north.txt south.txt") == CommandResult {
      exit_code: 3,
      stdout: "18 ?\n",
      stderr: too_early("south.txt: line 3", 17),
    }
  })
}

const first_drawn = [18, 3, 14, 15, 8, 17, 16, 19, 10]

type Turn = Int where 0 <= it < 9

// What's entered for the ballot that has this turn in the draw.
data Typed { turn: Turn, vote: Vote, is_north: Bool }

// Whether a round of this many votes in all calls for the ballot that has this turn.
fn is_called_for(turn: Int, votes: Int, entered: [Typed]) -> Bool {
  turn - entered.count(typed => typed.turn < turn and typed.vote == :other) < votes
}

test "each ballot that the round under way doesn't call for is named, and no other" (
  attempts: List<Typed>,
) with scenarios {
  with_tool(() => {
    var entered = List<Typed>()
    for typed in attempts {
      if entered.all(earlier => earlier.turn != typed.turn) { entered.push(typed) }
    }

    desks = [
      ("south.txt", entered.filter(typed => not typed.is_north)),
      ("north.txt", entered.filter(typed => typed.is_north)),
    ]
    for (name, lines) in desks {
      numbers = lines.map(typed => first_drawn[typed.turn])
      write_file("./{name}", lines_for(numbers, lines.map(typed => typed.vote)))
    }

    done = run_command("{seeded} south.txt north.txt")
    expect run_command("{seeded} --list south.txt north.txt").stderr == done.stderr
    if done.exit_code == 1 {
      expect not done.stderr.contains("warning")
      return
    }

    var expected = ""
    if done.stdout.contains("\nNOT CONFIRMED") {
      expect done.exit_code == 3
      votes = if done.stdout.contains("to finish round 1") { 4 } else { 8 }
      for (name, lines) in desks {
        for index, typed in lines {
          if not is_called_for(typed.turn, votes, entered) {
            expected += too_early("{name}: line {index + 1}", first_drawn[typed.turn])
          }
        }
      }
    }

    expect done.stderr == expected
  })
}
