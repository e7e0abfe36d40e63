import cli
import io
import ./contest { Contest, Risk, RoundSizes }
import ./report
import ./stopping { Table }

// Builds a stopping table for hand-checking randomly drawn ballots.
data Options {
  winner: Size,        // the reported winner's votes
  loser: Size,         // the reported loser's votes
  other: Size = 0,     // blank and spoiled ballots
  rounds: RoundSizes,  // how many more ballots each round draws, as in 100,200,400
  risk: Risk,          // the accepted risk of confirming a wrong result, as in 5%
  exact: Bool,         // also print the risk as an exact fraction
}

Options is cli.Cli { rounds as "--rounds SIZES", risk as "--risk PERCENT" }

fn main() -> u8 {
  options = cli.read<Options>("ballots-enough", reject_repeats: true) catch e {
    return cli.report(e)
  }

  contest = Contest { winner: options.winner, loser: options.loser, other: options.other }
  plan = Table.new(contest, options.rounds, options.risk) catch e {
    return io.report(2, "ballots-enough: {e.message}")
  }

  var output = report.stopping_table(plan)
  if options.exact { output += report.exact_risk(plan) }
  io.write_stdout(output) catch e { return io.report(2, "ballots-enough: output was lost: {e}") }
  0
}
