expect Contest { winner: 60, loser: 40 }.tied() == VotePool { winner: 50, rest: 50 }
expect Contest { winner: 60, loser: 40, other: 5 }.tied() == VotePool { winner: 52, rest: 52 }
expect Contest { winner: 60, loser: 40, other: 5 }.reported() == VotePool { winner: 60, rest: 40 }

expect RoundSizes.read("100") == RoundSizes { sizes: [100] }
expect RoundSizes.read("200, 50,400") == RoundSizes { sizes: [200, 50, 400] }

test "every round needs a size above 0" {
  expect RoundSizes.read(each("", "0", "5,0", "5,", ",5", "-5", "1.5", "99999999999999999999"))
    is none
}

expect Risk.read("5%")?.percent.units == certain / 20
expect Risk.read("0.1%")?.percent.units == certain / 1000

test "a risk prints as it was given" {
  text = each("5%", "10%", "0.25%", "0.0000000000000001%")
  expect Risk.read(text).map(risk => "{risk}") == text
}

test "a risk is never guessed at or rounded" {
  expect Risk.read(each("5", "0.05", "%", "0%", "100%", "-5%", "5,5%", "0.00000000000000019%"))
    is none
}

type Whole = Int where 0 <= it <= 120
type Digit = Int where 0 <= it <= 9
type Fraction = List<Digit> where it.size <= 16

test "a risk is read to its last digit" (whole: Whole, fraction: Fraction) {
  var text = "{whole}", units = whole * 10_000_000_000_000_000
  if not fraction.is_empty() { text += "." }
  for index, digit in fraction {
    text += "{digit}"
    units += digit * 10.pow(15 - index)
  }

  expect Risk.read("{text}%")?.percent.units == if units > 0 and whole < 100 { units } else { none }
}

test "any round sizes are read back as they're printed" (rounds: RoundSizes) {
  expect RoundSizes.read("{rounds}") == rounds
}
