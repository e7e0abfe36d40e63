import ./contest { Contest, Risk, RoundSizes }
import ./seed { Seed }
import ./stopping { Table }

pub const rolled = Seed { digits: "03141592653589793238" }

pub fn plan(winner: Size, loser: Size, sizes: Str, risk: Str, other: Size = 0) -> Table {
  Table.new(
    Contest { winner, loser, other },
    RoundSizes.read(sizes) else panic("those are sizes"),
    Risk.read(risk) else panic("that's a risk"),
  )
}
