import cli
import io
import system
import ./boxes { Boxes }
import ./contest { Contest, Risk, RoundSizes }
import ./report
import ./sample { Sample }
import ./sample_text
import ./seed { Seed }
import ./sorting { looks_sorted }
import ./standing { Stage, Standing }
import ./stopping { Table }

// Builds a stopping table for hand-checking randomly drawn ballots, and judges a sample against it.
data Options {
  // a line such as "4711 winner" for each ballot, in the order drawn. With --seed, in any order,
  // and in one file or several, as in north.txt south.txt. One may be -, for standard input
  samples: List<cli.FileOrDash>,
  winner: Size,     // the reported winner's votes
  loser: Size,      // the reported loser's votes
  other: Size = 0,  // blank and spoiled ballots
  // how many more votes each round draws, not counting blanks, as in 100,200,400
  rounds: RoundSizes,
  risk: Risk,        // the accepted risk of confirming a wrong result, as in 5%
  seed: Seed?,       // draw the ballots from these 20 or more digits, rolled with dice in public
  boxes: cli.File?,  // a line such as "250 North" for each box, to say where each ballot to pull is
  exact: Bool,       // also print the risk as an exact fraction
  list: Bool,        // print only the pull list's lines, to copy into the sample
}
  where seed is not none or not list, "--list needs --seed",
    seed is not none or boxes is none, "--boxes needs --seed",
    seed is not none or samples.size <= 1,
    "several sample files need --seed, since the order of the draw would be unknown",
    samples.count(file => file.file() is none) <= 1, "- was given twice"

Options is cli.Cli {
  samples as "SAMPLE",
  rounds as "--rounds SIZES",
  risk as "--risk PERCENT",
  seed as "--seed DIGITS",
  boxes as "--boxes FILE"
}

fn Options.contest(self) -> Contest { Contest { winner: @winner, loser: @loser, other: @other } }

// A name for each of the sample's files, or none at all if there aren't several to tell apart.
fn Options.names_to_show(self) -> List<Text> {
  if @samples.size <= 1 { return [] }
  @samples.map(sample => sample.file()?.text() else "standard input")
}

const program = "ballots-enough"

const sample_refused: u8 = 1
const trouble: u8 = 2

const slow_draws = 15_000

table exit_code(stage: Stage) -> u8 {
  :confirmed(_)     => 0
  :drawing(_)       => 3
  :pulling(_, _, _) => 3
  :hand_count(_)    => 4
}

fn main() -> u8 {
  // No failure can be taken for a verdict, and no verdict is changed on its way out.
  claim if run failed { result == 1 or result == 2 }
  claim every run(_) returned code { result == code }

  options = cli.read<Options>(program, reject_repeats: true) catch e { return cli.report(e) }

  run(options) catch e {
    match e {
      sample.Refused(refused) => {
        names = options.names_to_show()
        for line in refused.lines { say(report.refused_line(line, names)) }
        say(report.not_judged)
        return sample_refused
      }
      boxes.Refused(refused) => for problem in refused.problems { say("--boxes: {problem}") }
      stopping.Unplannable(reason) => say("{reason.message}")
      io.Error(reason) => say("{reason}")
    }

    trouble
  }
}

// Each step has its own claims. These say that it's handed what the steps before it found.
fn run(options: Options) -> u8 {
  // What's judged is the sample as it was read, by the table and the seed that were asked for.
  claim before Standing.new(plan, seed, entered) {
    (any build_table(given) returned built { identical(given, options) and built == plan })
      and (any read_sample(given) returned parsed {
        identical(given, options) and identical(parsed, entered)
      })
      and seed == options.seed
      and entered.pile_size == plan.contest.ballots()
  }

  claim before Seed.draw(_, pile_size, _) { pile_size == all_ballots(options) }

  // That's the verdict that's announced, along with the boxes as they were read.
  claim before announce(given, plan, announced, stored) {
    identical(given, options)
      and (any Standing.new(by, _, _) returned found { by == plan and identical(found, announced) })
      and any read_boxes(from) returned read { identical(from, options) and read == stored }
  }

  // Nothing else writes the output, warns of slips or chooses the exit code.
  claim never uses Stdout except [announce]
  claim never uses warn_of_slips except [announce]
  claim if succeeds {
    any announce returned code { result == code }
  }

  // A sample or list of boxes that's refused, or a file that can't be read, gets no table, no
  // verdict and no warning.
  claim if read_boxes failed or read_sample failed or Standing.new failed {
    fails and io.write_stdout never called
  }

  claim succeeds == (warn_of_slips called)

  // The files come first, so that nobody waits for a large table only to hear of a typing mistake.
  stored = read_boxes(options)
  entered = read_sample(options)
  plan = build_table(options)
  announce(options, plan, Standing.new(plan, options.seed, entered), stored)
}

// Blanks are part of the pile that's numbered, drawn from and kept in the boxes. This adds up the
// options itself, so that the claims can't share a slip with `Contest.ballots`.
spec fn all_ballots(options: Options) -> Int { options.winner + options.loser + options.other }

fn read_boxes(options: Options) -> Boxes? {
  // The boxes are taken from their file's very bytes.
  claim before boxes.parse(given, pile_size) {
    pile_size == all_ballots(options) and any io.read(_, _) returned contents { contents == given }
  }

  claim if boxes.parse failed { fails }

  file = options.boxes else return none
  boxes.parse(io.read(file.path()), options.contest().ballots())
}

fn read_sample(options: Options) -> Sample {
  // The sample is what's in all the files that were given, and there are several only with a seed.
  claim before sample_text.parse(texts, _) {
    texts.size == options.samples.size and every index, text in texts {
      any read_file(file) returned contents {
        identical(file, options.samples[index]) and contents == text
      }
    }
  }

  claim before sample_text.parse(texts, pile_size) {
    pile_size == all_ballots(options) and (texts.size <= 1 or options.seed is not none)
  }

  claim if succeeds {
    any sample_text.parse returned parsed { identical(result, parsed) }
  }

  claim if read_file failed or sample_text.parse failed { fails }

  // A file that can't be read is reported whatever the others hold, so they're all read first.
  texts = options.samples.map(file => read_file(file))
  sample_text.parse(texts, options.contest().ballots())
}

fn read_file(file: cli.FileOrDash) -> Text {
  claim before io.reader_or_stdin(path) { identical(path, file.path()) }
  claim if succeeds {
    any io.Reader.read_all returned contents { result == contents.utf8_lossy() }
  }

  io.reader_or_stdin(file.path()).read_all().utf8_lossy()
}

fn build_table(options: Options) -> Table {
  // The table is the one that was asked for.
  claim before Table.new(totals, sizes, risk) {
    totals.winner == options.winner
      and totals.loser == options.loser
      and totals.other == options.other
      and sizes == options.rounds
      and risk == options.risk
  }

  claim if succeeds {
    any Table.new returned built { result == built }
  }

  warn_if_slow(options.rounds, options.contest())
  Table.new(options.contest(), options.rounds, options.risk)
}

// The time grows with the cube of the number of draws, so one digit too many would look like a
// hang.
fn warn_if_slow(rounds: RoundSizes, contest: Contest) {
  draws = rounds.sizes.sum(size => i128(size))
  if slow_draws <= draws <= contest.votes() { say(report.slow_table(draws)) }
}

// Writes the output and then the warnings, and returns the exit code.
fn announce(options: Options, plan: Table, standing: Standing, stored: Boxes?) -> u8 {
  // The verdict is the one that's reported, and it decides the exit code.
  claim before report.judgment(_, reported, _) { identical(reported, standing) }
  claim if succeeds and not options.samples.is_empty() {
    (result == 0) == (standing.stage is :confirmed(_))
      and (result == 4) == (standing.stage is :hand_count(_))
  }

  // The warnings are about that verdict, and come after all the output.
  claim before io.write_stdout(_) { not warn_of_slips called }
  claim before warn_of_slips(judged_by, given, warned_of) {
    judged_by == plan and identical(given, options) and identical(warned_of, standing)
  }

  write_output(options, plan, standing, stored)
  warn_of_slips(plan, options, standing)
  if options.samples.is_empty() { 0 } else { exit_code(standing.stage) }
}

fn write_output(options: Options, plan: Table, standing: Standing, stored: Boxes?) {
  if options.list {
    io.write_stdout(report.pull_lines(standing, stored))
    return
  }

  io.write_stdout(report.stopping_table(plan, options.seed))
  if options.exact { io.write_stdout(report.exact_risk(plan)) }
  if not options.samples.is_empty() {
    io.write_stdout("\n{report.judgment(plan, standing, options.names_to_show())}")
  }

  io.write_stdout(report.pull_list(standing, stored))
}

// This can reach nothing but standard error, so a warning changes no output and no verdict.
fn warn_of_slips(plan: Table, options: Options, standing: Standing) uses Log {
  spec is_sorted = options.seed is none and looks_sorted(standing.sample, plan.rounds[0].drawn)
  spec early_count = if standing.stage is :pulling(_, _, early) { early.size } else { 0 }
  claim warn.calls.size == early_count + if is_sorted { 1 } else { 0 }

  if options.seed is none and looks_sorted(standing.sample, plan.rounds[0].drawn) {
    warn(report.only_rising)
  }

  :pulling(_, _, early) = standing.stage else return
  names = options.names_to_show()
  for number in early { warn(report.early_ballot(standing.sample, number, names)) }
}

fn warn(message: Str) { say("warning: {message}") }

// Writes one line to standard error. A line break in a file's name is escaped.
fn say(message: Str) { Log.line(system.unquoted_line("{program}: {message}")) }
