// Options that are refused, and the help.
import server/scenarios { run_command, write_file }
import ../helpers { rolled }
import ./common { refusal, seeded, small, three_boxes, with_blanks, with_tool }

test "options that allow no table are refused" with scenarios {
  with_tool(() => {
    expect run_command("--winner 5 --loser 5 --rounds 2 --risk 5%")
      == refusal("--winner has to be more than --loser")
    expect run_command("--winner 6 --loser 2 --other 12 --rounds 5,4 --risk 10%") == refusal(
      "the rounds add up to more ballots than there are, once the blank or spoiled ones are set aside"
    )
    expect run_command("--winner 8 --loser 2 --rounds 6,5 --risk 5%")
      == refusal("the rounds add up to more ballots than there are")
    expect run_command("--winner 8 --loser 2 --rounds 2 --risk 0.05") == refusal(
      "--risk must be a percentage above 0% and below 100%, such as 5% or 0.1% (see --help)"
    )
    expect run_command("{small} --risk 50%") == refusal("--risk was given twice (see --help)")
  })
}

test "a bad seed is refused, and nothing is drawn for rounds that allow no table" with scenarios {
  with_tool(() => {
    expect run_command("{with_blanks} --seed {rolled.digits[1..]}")
      == refusal("--seed must be 20 or more digits, and nothing else (see --help)")
    expect run_command(
      "--winner 9000000000 --loser 1 --rounds 9000000002 --risk 5% --seed {rolled}"
    ) == refusal("the rounds add up to more ballots than there are")
  })
}

test "--list needs a seed" with scenarios {
  with_tool(() => {
    expect run_command("{with_blanks} --list") == refusal("--list needs --seed (see --help)")
  })
}

test "--boxes needs a seed" with scenarios {
  with_tool(() => {
    write_file("boxes.txt", three_boxes)
    expect run_command("{with_blanks} --boxes boxes.txt")
      == refusal("--boxes needs --seed (see --help)")
  })
}

test "several files need a seed, and - can only be one of them" with scenarios {
  with_tool(() => {
    write_file("north.txt", each("3 winner\n14 winner\n", "3 ?\n"))
    write_file("south.txt", "15 winner\n18 winner\n")
    expect run_command("{with_blanks} north.txt south.txt") == refusal(
      "several sample files need --seed, since the order of the draw would be unknown (see --help)"
    )
    expect run_command("{seeded} - north.txt -") == refusal("- was given twice (see --help)")
  })
}

test "the help says that --rounds counts votes" with scenarios {
  with_tool(() => {
    expect run_command("--help").stdout.contains("how many more votes each round draws")
  })
}

test "the help shows several sample files" with scenarios {
  with_tool(() => {
    help = run_command("--help").stdout
    expect help.contains("[SAMPLE...]") and help.contains("north.txt south.txt")
  })
}
