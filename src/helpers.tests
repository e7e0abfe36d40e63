import ./contest { Contest, Risk, RoundSizes }
import ./stopping { Table }

pub fn plan(winner: Size, loser: Size, sizes: Str, risk: Str, other: Size = 0) -> Table {
  Table.new(
    Contest { winner, loser, other },
    RoundSizes.read(sizes) else panic("those are sizes"),
    Risk.read(risk) else panic("that's a risk"),
  )
}
