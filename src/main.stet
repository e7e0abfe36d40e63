import cli
import io
import system
import ./boxes { Boxes }
import ./contest { Contest, Risk, RoundSizes }
import ./report
import ./sample
import ./sample_text
import ./seed { Seed }
import ./sorting { looks_sorted }
import ./standing { Stage, Standing }
import ./stopping { Table }

// Builds a stopping table for hand-checking randomly drawn ballots, and judges a sample against it.
data Options {
  // a line such as "4711 winner" for each ballot, in the order drawn. With --seed, in any order,
  // and in one file or several, as in north.txt south.txt. One may be -, for standard input
  samples: List<cli.FileOrDash>,
  winner: Size,     // the reported winner's votes
  loser: Size,      // the reported loser's votes
  other: Size = 0,  // blank and spoiled ballots
  // how many more votes each round draws, not counting blanks, as in 100,200,400
  rounds: RoundSizes,
  risk: Risk,        // the accepted risk of confirming a wrong result, as in 5%
  seed: Seed?,       // draw the ballots from these 20 or more digits, rolled with dice in public
  boxes: cli.File?,  // a line such as "250 North" for each box, to say where each ballot to pull is
  exact: Bool,       // also print the risk as an exact fraction
  list: Bool,        // print only the pull list's lines, to copy into the sample
}
  where seed is not none or not list, "--list needs --seed",
    seed is not none or boxes is none, "--boxes needs --seed",
    seed is not none or samples.size <= 1,
    "several sample files need --seed, since the order of the draw would be unknown",
    samples.count(file => file.file() is none) <= 1, "- was given twice"

Options is cli.Cli {
  samples as "SAMPLE",
  rounds as "--rounds SIZES",
  risk as "--risk PERCENT",
  seed as "--seed DIGITS",
  boxes as "--boxes FILE"
}

// A name for each of the sample's files, or none at all if there aren't several to tell apart.
fn Options.names_to_show(self) -> List<Text> {
  if @samples.size <= 1 { return [] }
  @samples.map(sample => sample.file()?.text() else "standard input")
}

const program = "ballots-enough"

const sample_refused: u8 = 1
const trouble: u8 = 2

const slow_draws = 15_000

table exit_code(stage: Stage) -> u8 {
  :confirmed(_)     => 0
  :drawing(_)       => 3
  :pulling(_, _, _) => 3
  :hand_count(_)    => 4
}

fn main() -> u8 {
  // No failure can be taken for a verdict, and no verdict is changed on its way out.
  claim if run failed { result == 1 or result == 2 }
  claim every run(_) returned code { result == code }

  options = cli.read<Options>(program, reject_repeats: true) catch e { return cli.report(e) }

  run(options) catch e {
    match e {
      sample.Refused(refused) => {
        names = options.names_to_show()
        for line in refused.lines { say(report.refused_line(line, names)) }
        say(report.not_judged)
        return sample_refused
      }
      boxes.Refused(refused) => for problem in refused.problems { say("--boxes: {problem}") }
      stopping.Unplannable(reason) => say("{reason.message}")
      io.Error(reason) => say("{reason}")
    }

    trouble
  }
}

fn run(options: Options) -> u8 {
  // The table is the one that was asked for.
  claim before Table.new(totals, sizes, risk) {
    totals.winner == options.winner
      and totals.loser == options.loser
      and totals.other == options.other
      and sizes == options.rounds
      and risk == options.risk
  }

  // Blanks are part of the pile that's numbered, drawn from and kept in the boxes. These claims add
  // up the options themselves, so that they can't share a slip with `Contest.ballots`.
  spec all_ballots = options.winner + options.loser + options.other
  claim before sample_text.parse(_, pile_size) { pile_size == all_ballots }
  claim before Seed.draw(_, pile_size, _) { pile_size == all_ballots }
  claim before boxes.parse(_, pile_size) { pile_size == all_ballots }

  // What's judged is the sample as it was read, from the pile that the table is for.
  claim before sample_text.parse(texts, _) {
    texts.size == options.samples.size and every index, text in texts {
      any read_sample(file) returned contents {
        identical(file, options.samples[index]) and contents == text
      }
    }
  }

  claim before sample_text.parse(texts, _) { texts.size <= 1 or options.seed is not none }

  // The boxes are taken from their file's very bytes.
  claim before boxes.parse(given, _) {
    any io.read(_, _) returned contents { contents == given }
  }

  claim before Standing.new(judged_by, seed, judged) {
    (any Table.new(_, _, _) returned built { built == judged_by })
      and seed == options.seed
      and judged.pile_size == judged_by.contest.ballots()
      and any sample_text.parse(_, _) returned parsed {
        parsed.ballots == judged.ballots and parsed.tallies == judged.tallies
      }
  }

  // A sample or list of boxes that's refused, or a file that can't be read, gets no table and no
  // verdict.
  claim if read_sample failed
      or sample_text.parse failed
      or Standing.new failed
      or boxes.parse failed {
    fails and io.write_stdout never called
  }

  // The verdict is the one that's reported, and it decides the exit code.
  claim before report.judgment(_, reported, _) {
    any Standing.new(_, _, _) returned found { identical(found, reported) }
  }

  claim if succeeds and not options.samples.is_empty() {
    any Standing.new(_, _, _) returned found {
      (result == 0) == (found.stage is :confirmed(_))
        and (result == 4) == (found.stage is :hand_count(_))
    }
  }

  // The warnings are about that verdict. They come after all the output, and a refusal gets none.
  claim succeeds == (warn_of_slips called)
  claim before io.write_stdout(_) { not warn_of_slips called }
  claim before warn_of_slips(judged_by, given, warned_of) {
    identical(given, options)
      and any Standing.new(by, _, _) returned found {
        by == judged_by and identical(found, warned_of)
      }
  }

  contest = Contest { winner: options.winner, loser: options.loser, other: options.other }

  // The files come first, so that nobody waits for a large table only to hear of a typing mistake.
  stored: Boxes? = if options.boxes is some(file) {
    boxes.parse(io.read(file.path()), contest.ballots())
  } else {
    none
  }

  // A file that can't be read is reported whatever the others hold, so they're all read first.
  texts = options.samples.map(file => read_sample(file))
  entered = sample_text.parse(texts, contest.ballots())

  warn_if_slow(options.rounds, contest)
  plan = Table.new(contest, options.rounds, options.risk)
  standing = Standing.new(plan, options.seed, entered)
  if options.list {
    io.write_stdout(report.pull_lines(standing, stored))
  } else {
    io.write_stdout(report.stopping_table(plan, options.seed))
    if options.exact { io.write_stdout(report.exact_risk(plan)) }
    if not options.samples.is_empty() {
      io.write_stdout("\n{report.judgment(plan, standing, options.names_to_show())}")
    }

    io.write_stdout(report.pull_list(standing, stored))
  }

  warn_of_slips(plan, options, standing)
  if options.samples.is_empty() { 0 } else { exit_code(standing.stage) }
}

fn read_sample(file: cli.FileOrDash) -> Text {
  claim before io.reader_or_stdin(path) { identical(path, file.path()) }
  claim if succeeds {
    any io.Reader.read_all returned contents { result == contents.utf8_lossy() }
  }

  io.reader_or_stdin(file.path()).read_all().utf8_lossy()
}

// This can reach nothing but standard error, so a warning changes no output and no verdict.
fn warn_of_slips(plan: Table, options: Options, standing: Standing) uses Log {
  spec is_sorted = options.seed is none and looks_sorted(standing.sample, plan.rounds[0].drawn)
  spec early_count = if standing.stage is :pulling(_, _, early) { early.size } else { 0 }
  claim warn.calls.size == early_count + if is_sorted { 1 } else { 0 }

  if options.seed is none and looks_sorted(standing.sample, plan.rounds[0].drawn) {
    warn(report.only_rising)
  }

  :pulling(_, _, early) = standing.stage else return
  names = options.names_to_show()
  for number in early { warn(report.early_ballot(standing.sample, number, names)) }
}

fn warn(message: Str) { say("warning: {message}") }

// The time grows with the cube of the number of draws, so one digit too many would look like a
// hang.
fn warn_if_slow(rounds: RoundSizes, contest: Contest) {
  draws = rounds.sizes.sum(size => i128(size))
  if slow_draws <= draws <= contest.votes() { say(report.slow_table(draws)) }
}

// Writes one line to standard error. A line break in a file's name is escaped.
fn say(message: Str) { Log.line(system.unquoted_line("{program}: {message}")) }
