import ./helpers { plan }

fn chance(stopped: Int, out_of: Int) -> Chance {
  Chance { stopped: Integer.from_int(stopped), out_of: Integer.from_int(out_of) }
}

fn accepted(text: Str) -> Risk { Risk.read(text) else panic("that's a risk") }

expect with_places(Integer.from_int(12345), 1) == "1,234.5"
expect with_places(Integer.from_int(7), 5) == "0.00007"

test "a risk is rounded up, but never past the accepted one" {
  expect risk_shown(chance(0, 30), accepted("5%")) == "0.000%"
  expect risk_shown(chance(1, 30), accepted("5%")) == "3.334%"
  expect risk_shown(chance(1, 20), accepted("5%")) == "5.000%"
  expect risk_shown(chance(1, 1_000_000_000_000), accepted("5%")) == "0.001%"
  expect risk_shown(chance(1, 300_000_000), accepted("0.000001%")) == "0.000000334%"
}

expect exact_risk(plan(5, 1, "3", "5%")).ends_with(": 6/120\n")
