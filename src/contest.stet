// What the team supplies: the reported totals, the sizes of the rounds and the accepted risk.
import ./draws { VotePool }

// The reported totals. `other` counts the blank and spoiled ballots.
pub data Contest { winner: Size, loser: Size, other: Size = 0 }

pub fn Contest.ballots(self) -> Int { @winner + @loser + @other }

pub fn Contest.votes(self) -> Int { @winner + @loser }

// The votes if the first count was right.
pub fn Contest.reported(self) -> VotePool {
  claim result.winner == @winner and result.rest == @loser
  claim result.winner + result.rest == @votes()

  VotePool { winner: @winner, rest: @loser }
}

// The pool that's hardest to tell from a win. It doesn't trust the reported number of blanks,
// so it has all the ballots, but for one if their number is odd.
pub fn Contest.tied(self) -> VotePool {
  spec all_ballots = @winner + @loser + @other
  claim result.winner == result.rest and all_ballots - 1 <= 2 * result.winner <= all_ballots

  // A reported winner who didn't really win has no more votes than in this pool.
  claim every won: Size, lost: Size {
    if won <= lost and won + lost <= all_ballots { won <= result.winner }
  }

  half = @ballots() / 2
  VotePool { winner: half, rest: half }
}

// How many more votes each round draws.
pub data RoundSizes { sizes: List<Size> } where sizes.size > 0, every size in sizes { size > 0 }

pub RoundSizes is Shown {
  fn text(self) -> Text { @sizes.map(size => "{size}").join(",") }
}

pub RoundSizes is FromText {
  misfit = "must be numbers above 0 with commas between them, such as 100,200,400"

  fn read(text: Str) -> RoundSizes? {
    spec parts = text.bytes.parts(',')
    claim if result is some(rounds) {
      rounds.sizes.size == parts.size
        and every index, part in parts { part.trim().parse_digits(10) == some(rounds.sizes[index]) }
    }

    var sizes = List<Size>()
    for part in text.split(',') {
      size = try Size.of(try part.trim().parse_digits(10))
      if size == 0 { return none }
      sizes.push(size)
    }

    RoundSizes { sizes }
  }
}

pub type Percent = Decimal(16)

// A certainty, in the units of a Percent.
pub const certain = 1_000_000_000_000_000_000

// The table's code and its claims both use `certain`, so they wouldn't notice if it were wrong.
pub proof fn certain_is_100_percent(percent: Percent) {
  claim (percent == 100) == (percent.units == certain)
}

// The accepted chance of confirming a wrong result.
pub data Risk { percent: Percent } where 0 < percent < 100

pub Risk is Shown {
  fn text(self) -> Text { "{@percent.text().without_trailing_zeros()}%" }
}

pub Risk is FromText {
  misfit = "must be a percentage above 0% and below 100%, such as 5% or 0.1%"

  // The sign is required, since 0.5 could mean either a half or half of one percent.
  fn read(text: Str) -> Risk? {
    percent = try Percent.read(try text.strip_suffix("%"))
    if 0 < percent < 100 { Risk { percent } } else { none }
  }
}
