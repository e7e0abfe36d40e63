// What the tests in this folder share. They run the real main on a simulated machine.
import server/scenarios { CommandResult }
import ../helpers { rolled }
import ../main

pub fn with_tool(scene: fn()) { scenarios.run(main.main, autostart: false, scene) }

pub const small = "--winner 8 --loser 2 --rounds 2,2,3 --risk 10%"

// From a tie, 4 of 4 has the chance 5/210, and 5 of 7 has 1/12, of which 1/84 has stopped already.
pub const small_table = """
  Reported: 8 for the winner, 2 for the loser.
  Draw at random from 10 ballots, numbered from 1, and put none back.
  Set aside a blank or spoiled ballot, and draw another in its place.

                Drawn      Winner's  Stopped by now  Stopped by now
  Round  Draw  in all  votes needed         if tied  if as reported
      1     2       2    can't stop          0.000%            0.0%
      2     2       4             4          2.381%           33.3%
      3     3       7             5          9.524%          100.0%

  Risk of confirming a tie: 9.524% (accepted: 10%)
  Expected workload if the report is right: 6.0 ballots
  Chance of a full hand count if the report is right: 0.0%

  """

pub const with_blanks = "--winner 15 --loser 2 --other 3 --rounds 4,4 --risk 10%"

pub const with_blanks_table = """
  Reported: 15 for the winner, 2 for the loser, 3 blank or spoiled.
  Draw at random from 20 ballots, numbered from 1, and put none back.
  Set aside a blank or spoiled ballot, and draw another in its place.

                Drawn      Winner's  Stopped by now  Stopped by now
  Round  Draw  in all  votes needed         if tied  if as reported
      1     4       4             4          4.335%           57.3%
      2     4       8             7          4.811%           83.8%

  Risk of confirming a tie: 4.811% (accepted: 10%)
  Expected workload if the report is right: 8.4 ballots
  Chance of a full hand count if the report is right: 16.2%

  """

// The draw begins 18, 3, 14, 15, 8, 17, 16, 19, 10, 5.
pub const seeded = "{with_blanks} --seed {rolled}"

pub const seeded_table =
  with_blanks_table.replace("Draw at random from", "Draw by seed {rolled} from")

pub const three_boxes = "3 Box A\n11 North #2\r\n\n  6\tLate post \n"

// The table, and then these lines.
pub fn judged(exit_code: u8, lines: [Str], heading: Str = small_table) -> CommandResult {
  CommandResult { exit_code, stdout: "{heading}\n{lines.join("\n")}\n" }
}

fn on_stderr(messages: [Text]) -> Text {
  messages.map(message => "ballots-enough: {message}\n").join("")
}

// The options or the boxes were refused, or a file couldn't be read.
pub fn refusals(messages: [Text]) -> CommandResult {
  CommandResult { exit_code: 2, stderr: on_stderr(messages) }
}

pub fn refusal(message: Str) -> CommandResult { refusals([message]) }

// The sample was refused for these lines.
pub fn not_judged(lines: [Text]) -> CommandResult {
  CommandResult {
    exit_code: 1,
    stderr: on_stderr(lines + ["the sample wasn't judged. Correct it and run this again"]),
  }
}

pub const unreadable = "expected a ballot's number, and then winner, loser or other, or missing if it can't be found or agreed on"

pub fn not_called_for(line: Str, number: Int) -> Text {
  "{line}: no round calls for ballot {number}. Check its number, the seed and the options"
}

pub fn warned(warnings: Str, otherwise: CommandResult) -> CommandResult {
  CommandResult { ..otherwise, stderr: warnings }
}

fn warning(message: Str) -> Text { on_stderr(["warning: {message}"]) }

pub const only_rise = warning(
  "the numbers only rise, so they may not be in the order drawn. If a seed drew them, give --seed"
)

pub fn too_early(line: Str, number: Int) -> Text {
  warning("{line}: ballot {number} isn't called for yet. Check its number")
}
