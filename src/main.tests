// These tests run the real main on a simulated machine.
import server/scenarios { CommandResult, run_command, write_file }
import ./sample { Vote }
import ./end_to_end/common {
  judged, not_called_for, not_judged, only_rise, refusal, seeded, seeded_table, three_boxes,
  too_early, unreadable, warned, with_blanks, with_blanks_table, with_tool,
}

const example: [u8] = embed "../example/sample.txt"

test "the example prints what README.md shows" with scenarios {
  with_tool(() => {
    options = "--winner 850 --loser 338 --other 12 --rounds 20,20,40 --risk 5%"
    expect run_command("{options} -", input: example) == CommandResult {
      stdout: """
        Reported: 850 for the winner, 338 for the loser, 12 blank or spoiled.
        Draw at random from 1,200 ballots, numbered from 1, and put none back.
        Set aside a blank or spoiled ballot, and draw another in its place.

                      Drawn      Winner's  Stopped by now  Stopped by now
        Round  Draw  in all  votes needed         if tied  if as reported
            1    20      20            16          0.558%           28.4%
            2    20      40            27          2.080%           78.4%
            3    40      80            49          3.831%           98.7%

        Risk of confirming a tie: 3.831% (accepted: 5%)
        Expected workload if the report is right: 57.6 ballots
        Chance of a full hand count if the report is right: 1.3%

        Sample: 41 ballots entered, 1 set aside.
        Round 1: 15 of 20 for the winner, 16 needed.
        Round 2: 28 of 40 for the winner, 27 needed.
        CONFIRMED: round 2 reached its threshold, so the check can stop.

        """,
    }
  })
}

test "a table that will take long says so first" {
  contest = Contest { winner: 600_000, loser: 400_000 }
  warn_if_slow(RoundSizes { sizes: [5000, 5000] }, contest)
  warn_if_slow(RoundSizes { sizes: [1_000_001] }, contest)  // This is about to be refused.
  warn_if_slow(RoundSizes { sizes: [1_000_001] }, Contest { ..contest, other: 1 })  // So is this.
  expect Log.line.calls.size == 0
  warn_if_slow(RoundSizes { sizes: [10_000, 10_000] }, contest)
  expect Log.line.calls.size == 1
}

const example_boxes: [u8] = embed "../example/boxes.txt"

test "the whole check goes as README.md shows" with scenarios {
  with_tool(() => {
    write_file("boxes.txt", example_boxes)
    check = "{seeded} --boxes boxes.txt"
    var input = "3 winner\n14 other\n15 winner\n18 loser\n"
    expect run_command("{check} -", input: input) == judged(
      3,
      [
        "Sample: 4 ballots entered, 1 set aside.",
        "NOT CONFIRMED: draw another 1 ballot to finish round 1, or else do a full hand count.",
        "",
        "Pull list for round 1:",
        "8 ? # North #2, ballot 5",
      ],
      seeded_table,
    )

    input += "8 winner\n"
    expect run_command("{seeded} -", input: input).stdout.ends_with(
      "draw another 4 ballots to finish round 2, or else do a full hand count.\n\nPull list for round 2:\n10 ?\n16 ?\n17 ?\n19 ?\n"
    )

    input += run_command("{check} --list -", input: input).stdout.replace("?", "winner")
    expect run_command("{check} -", input: input) == judged(
      0,
      [
        "Sample: 9 ballots entered, 1 set aside.",
        "Round 1: 3 of 4 for the winner, 4 needed.",
        "Round 2: 7 of 8 for the winner, 7 needed.",
        "CONFIRMED: round 2 reached its threshold, so the check can stop.",
      ],
      seeded_table,
    )
  })
}

test "a blank at one desk calls for a ballot at another" with scenarios {
  with_tool(() => {
    write_file("boxes.txt", three_boxes)
    write_file("north.txt", "3 winner\n14 missing\n")
    write_file("south.txt", "15 winner\n18 winner\n16 other\n17 winner\n")
    files = each("north.txt south.txt", "south.txt north.txt")
    expect run_command("{seeded} --boxes boxes.txt --list {files}") == CommandResult {
      exit_code: 3,
      stdout: "8 ? # North #2, ballot 5\n10 ? # North #2, ballot 7\n19 ? # Late post, ballot 5\n",
    }
  })
}

test "a refusal names the lines of all the files, in the order given" with scenarios {
  with_tool(() => {
    write_file("north.txt", "3 winner\n14 ?\n8 winner\n")
    write_file("south.txt", "15 winner\n18 wnner\n")
    north = "north.txt: line 2: {unreadable}"
    south = "south.txt: line 2: {unreadable}"
    expect run_command("{seeded} north.txt south.txt") == not_judged([north, south])
    expect run_command("{seeded} south.txt north.txt") == not_judged([south, north])
    expect run_command("{seeded} north.txt") == not_judged(["line 2: {unreadable}"])
  })
}

test "a ballot entered twice is refused, with the file of each of its lines" with scenarios {
  with_tool(() => {
    write_file("north desk.txt", "14 other\n3 winner\n")
    input = "003 winner\n8 loser\n8 loser\n"
    expect run_command("{seeded} 'north desk.txt' -", input: input) == not_judged([
      "standard input: line 1: ballot 3 was already entered on north desk.txt: line 2",
      "standard input: line 3: ballot 8 was already entered on standard input: line 2",
    ])

    write_file("south.txt", "15 winner\n")
    expect run_command("{seeded} south.txt ./south.txt")
      == not_judged(["./south.txt: line 1: ballot 15 was already entered on south.txt: line 1"])
  })
}

test "a ballot that no round calls for is named with its file" with scenarios {
  with_tool(() => {
    write_file("north.txt", "3 winner\n14 winner\n")
    write_file("late.txt", "5 winner\n")
    input = "15 winner\n18 winner\n10 loser\n"
    ten = not_called_for("standard input: line 3", 10)
    five = not_called_for("late.txt: line 1", 5)
    expect run_command("{seeded} north.txt -", input: input) == not_judged([ten])
    expect run_command("{seeded} north.txt - late.txt", input: input) == not_judged([ten, five])
  })
}

test "a file that can't be read is reported, whatever the others hold" with scenarios {
  with_tool(() => {
    write_file("north.txt", each("3 winner\n14 ?\n", "3 winner\n14 winner\n15 winner\n18 winner\n"))
    expect run_command("{seeded} {each("north.txt absent.txt", "absent.txt north.txt")}")
      == refusal("\"absent.txt\": no such file or folder")
  })
}

test "each desk's file is read by itself, and gets a tally" with scenarios {
  with_tool(() => {
    write_file("north.txt", "3 winner\n14 other\n8 winner\n10 winner # North #2, ballot 7")
    write_file(
      "south.txt",
      "\u{feff}15 winner\r\n18 loser\r\n16 winner\r\n17 winner\r\n19 winner\r\n",
    )
    expect run_command("{seeded} north.txt south.txt") == judged(
      0,
      [
        "Sample: 9 ballots entered, 1 set aside.",
        "  north.txt: 4 ballots",
        "  south.txt: 5 ballots",
        "Round 1: 3 of 4 for the winner, 4 needed.",
        "Round 2: 7 of 8 for the winner, 7 needed.",
        "CONFIRMED: round 2 reached its threshold, so the check can stop.",
      ],
      seeded_table,
    )
  })
}

test "standard input and an empty file get their tallies too" with scenarios {
  with_tool(() => {
    write_file("boxes.txt", three_boxes)
    write_file("south.txt", "# Desk two\n18 winner\n\n15 winner\n10 loser\n")
    write_file("desks/late.txt", "")
    command = "{seeded} --boxes boxes.txt south.txt - desks/late.txt"
    output = judged(
      3,
      [
        "Sample: 4 ballots entered, 1 set aside.",
        "  south.txt: 3 ballots",
        "  standard input: 1 ballot",
        "  desks/late.txt: 0 ballots",
        "NOT CONFIRMED: draw another 2 ballots to finish round 1, or else do a full hand count.",
        "",
        "Pull list for round 1:",
        "3 ? # Box A, ballot 3",
        "8 ? # North #2, ballot 5",
      ],
      seeded_table,
    )
    expect run_command(command, input: "14 other\n")
      == warned(too_early("south.txt: line 5", 10), output)
  })
}

test "the tallies are in the order that the files were given" with scenarios {
  with_tool(() => {
    write_file("c.txt", "19 winner\n17 loser\n")
    write_file("a.txt", "3 winner\n8 winner\n14 missing\n")
    write_file("b.txt", "15 winner\n16 winner\n18 winner")
    expect run_command("{seeded} c.txt a.txt b.txt") == judged(
      4,
      [
        "Sample: 8 ballots entered.",
        "  c.txt: 2 ballots",
        "  a.txt: 3 ballots",
        "  b.txt: 3 ballots",
        "Round 1: 3 of 4 for the winner, 4 needed.",
        "Round 2: 6 of 8 for the winner, 7 needed.",
        "FULL HAND COUNT: no round reached its threshold, so count every ballot by hand.",
      ],
      seeded_table,
    )
  })
}

test "a file's name is shown as typed, but can't add a line of its own" with scenarios {
  with_tool(() => {
    write_file("Süd \"2\".txt", "3 winner\n")
    write_file("a\nCONFIRMED", "")
    command = "{seeded} './Süd \"2\".txt' 'a\nCONFIRMED'"
    expect run_command(command).stdout.contains(
      "entered.\n  ./Süd \"2\".txt: 1 ballot\n  a\\x0aCONFIRMED: 0 ballots\nNOT CONFIRMED"
    )

    write_file("a\nCONFIRMED", "3 loser\n")
    expect run_command(command) == not_judged([
      "a\\x0aCONFIRMED: line 1: ballot 3 was already entered on ./Süd \"2\".txt: line 1",
    ])

    write_file("a\nCONFIRMED", "8 loser\n")
    expect run_command(command).stderr == too_early("a\\x0aCONFIRMED: line 1", 8)
  })
}

test "a sorted sample gets a warning if its seed is left off" with scenarios {
  with_tool(() => {
    write_file(
      "sample.txt",
      "3 winner\n8 winner\n10 winner\n14 other\n15 winner\n16 loser\n17 loser\n18 loser\n19 loser\n",
    )
    with_seed = run_command("{seeded} sample.txt")
    expect with_seed.exit_code == 4 and with_seed.stderr == ""

    lines = [
      "Sample: 9 ballots entered, 1 set aside.",
      "Round 1: 4 of 4 for the winner, 4 needed.",
      "Not used: 4 ballots entered after round 1.",
      "CONFIRMED: round 1 reached its threshold, so the check can stop.",
    ]
    expect run_command("{with_blanks} sample.txt")
      == warned(only_rise, judged(0, lines, with_blanks_table))
  })
}

test "blanks count toward the 8 rising numbers, and a missing ballot is a vote" with scenarios {
  with_tool(() => {
    input = "2 winner\n003 other\n5 loser\n9 winner\n10 winner\n11 other\n14 missing\n20 other\n"
    lines = [
      "Sample: 8 ballots entered, 3 set aside.",
      "Round 1: 3 of 4 for the winner, 4 needed.",
      "NOT CONFIRMED: draw another 3 ballots to finish round 2, or else do a full hand count.",
    ]
    expect run_command("{with_blanks} -", input: input)
      == warned(only_rise, judged(3, lines, with_blanks_table))
  })
}

type Votes = List<Vote> where 6 <= it.size <= 11
type FirstRound = Int where 1 <= it <= 10

fn sample_of(numbers: [Int], votes: [Vote]) -> Text {
  List.filled_by(votes.size, at => "{numbers[at]} {votes[at].name}\n").join("")
}

test "just the samples that look sorted get that warning, and it changes nothing else" (
  votes: Votes,
  first_round: FirstRound,
  dip: u8,
) with scenarios {
  with_tool(() => {
    command = "--winner 15 --loser 2 --other 3 --rounds {first_round},4 --risk 10% -"
    var numbers = List.filled_by(votes.size, at => 5 + at)
    falling = run_command(command, input: sample_of(numbers.reversed(), votes))
    expect falling.stderr == ""

    is_long = votes.size >= 8 and votes.count(vote => vote != :other) > first_round
    expect run_command(command, input: sample_of(numbers, votes))
      == CommandResult { ..falling, stderr: if is_long { only_rise } else { "" } }

    // One number that's out of line is enough, wherever it is and whatever its ballot.
    at = Int(dip) % (votes.size - 1)
    numbers.swap(at, at + 1)
    expect run_command(command, input: sample_of(numbers, votes)) == falling
  })
}

test "a number that's mistyped as a later round's ballot gets a warning" with scenarios {
  with_tool(() => {
    write_file("boxes.txt", three_boxes)
    input = "3 winner\n14 other\n15 winner\n18 loser\n10 winner # North #2, ballot 5\n"
    lines = [
      "Sample: 5 ballots entered, 1 set aside.",
      "NOT CONFIRMED: draw another 1 ballot to finish round 1, or else do a full hand count.",
      "",
      "Pull list for round 1:",
      "8 ? # North #2, ballot 5",
    ]
    expect run_command("{seeded} --boxes boxes.txt -", input: input)
      == warned(too_early("line 5", 10), judged(3, lines, seeded_table))
  })
}

test "an early blank gets that warning too, with its file's name and with --list" with scenarios {
  with_tool(() => {
    write_file("north.txt", "3 winner\n14 winner\n")
    write_file("south.txt", "# Desk two\n15 loser\n017 other\n")
    expect run_command("{seeded} --list north.txt south.txt") == CommandResult {
      exit_code: 3,
      stdout: "18 ?\n",
      stderr: too_early("south.txt: line 3", 17),
    }
  })
}

const first_drawn = [18, 3, 14, 15, 8, 17, 16, 19, 10]

type Turn = Int where 0 <= it < 9

// What's entered for the ballot that has this turn in the draw.
data Typed { turn: Turn, vote: Vote, is_north: Bool }

// Whether a round of this many votes in all calls for the ballot that has this turn.
fn is_called_for(turn: Int, votes: Int, entered: [Typed]) -> Bool {
  turn - entered.count(typed => typed.turn < turn and typed.vote == :other) < votes
}

test "each ballot that the round under way doesn't call for is named, and no other" (
  attempts: List<Typed>,
) with scenarios {
  with_tool(() => {
    var entered = List<Typed>()
    for typed in attempts {
      if entered.all(earlier => earlier.turn != typed.turn) { entered.push(typed) }
    }

    desks = [
      ("south.txt", entered.filter(typed => not typed.is_north)),
      ("north.txt", entered.filter(typed => typed.is_north)),
    ]
    for (name, lines) in desks {
      numbers = lines.map(typed => first_drawn[typed.turn])
      write_file("./{name}", sample_of(numbers, lines.map(typed => typed.vote)))
    }

    done = run_command("{seeded} south.txt north.txt")
    expect run_command("{seeded} --list south.txt north.txt").stderr == done.stderr
    if done.exit_code == 1 {
      expect not done.stderr.contains("warning")
      return
    }

    var expected = ""
    if done.stdout.contains("\nNOT CONFIRMED") {
      expect done.exit_code == 3
      votes = if done.stdout.contains("to finish round 1") { 4 } else { 8 }
      for (name, lines) in desks {
        for index, typed in lines {
          if not is_called_for(typed.turn, votes, entered) {
            expected += too_early("{name}: line {index + 1}", first_drawn[typed.turn])
          }
        }
      }
    }

    expect done.stderr == expected
  })
}
