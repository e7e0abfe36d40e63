import big { Integer, Nat }
import ./helpers { rolled }

test "a seed is 20 or more digits, and keeps its leading zeros" {
  digits = each(rolled.digits, "0".repeat(20), "9".repeat(500))
  expect Seed.read(digits) == Seed { digits }
}

test "anything else isn't a seed" {
  twenty = rolled.digits
  text = each("", twenty[1..], "+{twenty}", " {twenty}", "{twenty}\n", "{twenty}a", "٣".repeat(20))
  expect Seed.read(text) is none
}

// These were worked out with Python's hashlib.
test "the draw skips a ballot that it has already drawn" {
  expect rolled.draw(20, 20)
    == [18, 3, 14, 15, 8, 17, 16, 19, 10, 5, 11, 13, 6, 20, 12, 9, 4, 1, 2, 7]
  expect rolled.draw(1, 1) == [1]
  expect rolled.draw(0, 0) == []
}

test "a small draw from the largest pile is quick" {
  expect rolled.draw(3 << 56, 2) == [103343972463967790, 166424963511415703]
}

test "a seed without its leading zero is another seed" {
  expect Seed { digits: "0{rolled}" }.draw(1000, 5) != rolled.draw(1000, 5)
}

type Divisor = Int where it > 0

test "a digest's remainder matches long division" (digest: [u8; 32], divisor: Divisor) {
  division = Nat.from_bytes(digest).to_integer().div_rem_floor(Integer.from_int(divisor))
  expect division?.remainder.to_int() == remainder(digest, divisor)
}
