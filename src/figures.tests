fn chance(sequences: Int, out_of: Int) -> Chance {
  Chance { sequences: Integer.from_int(sequences), out_of: Integer.from_int(out_of) }
}

fn accepted(text: Str) -> Risk { Risk.read(text) else panic("that's a risk") }

expect with_places(Integer.from_int(12345), 1) == "1,234.5"
expect with_places(Integer.from_int(7), 5) == "0.00007"

test "a risk is rounded up, but never past the accepted one" {
  expect risk_shown(chance(0, 30), accepted("5%")) == "0.000%"
  expect risk_shown(chance(1, 30), accepted("5%")) == "3.334%"
  expect risk_shown(chance(1, 20), accepted("5%")) == "5.000%"
  expect risk_shown(chance(1, 1_000_000_000_000), accepted("5%")) == "0.001%"
  expect risk_shown(chance(1, 300_000_000), accepted("0.000001%")) == "0.000000334%"
}

test "a risk has three more places than the accepted one" {
  expect risk_shown(chance(1, 30), accepted("10%")) == "3.334%"
  expect risk_shown(chance(1, 30), accepted("5.50%")) == "3.3334%"
  expect risk_shown(chance(1, 3), accepted("99.9999999999999999%")) == "33.3333333333333333334%"
}

test "a chance that's nearly certain, or nearly none, doesn't look as if it were" {
  expect percent(chance(999_999, 1_000_000), 1, :down) == "99.9%"
  expect percent(chance(1, 1_000_000), 1, :up) == "0.1%"
}

test "an average is rounded to the nearest tenth, and a half goes up" {
  average = ratio(Integer.from_int(each(19_999, 20_000)), Integer.from_int(20), 1, :half_up)
  expect average == "1,000.0"
  expect ratio(Integer.from_int(99_994), Integer.from_int(100), 1, :half_up) == "999.9"
}
