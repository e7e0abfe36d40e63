// Draws ballots from a public seed, in a way that anyone can repeat.
import sha256

// Digits that were rolled with dice in public. They stay as they were typed, leading zeros and all.
pub data Seed { digits: Text }

pub Seed is Shown {
  fn text(self) -> Text { @digits }
}

pub Seed is FromText {
  misfit = "must be 20 or more digits, and nothing else"

  fn read(text: Str) -> Seed? {
    claim (result is not none)
      == (text.size >= 20 and every byte in text.bytes { '0' <= byte <= '9' })
    claim if result is some(seed) { seed.digits == text }

    if text.size >= 20 and text.bytes.all(byte => byte.is_digit()) {
      Seed { digits: text }
    } else {
      none
    }
  }
}

// The ballot that this try picks, whether or not it's been drawn already.
spec fn picked(seed: Seed, pile_size: Int, attempt: Int) -> Int {
  opaque

  claim if pile_size > 0 { 1 <= result <= pile_size }

  if pile_size <= 0 { return 0 }
  big_endian(sha256.sha256_of(seed.digits.bytes + "," + signed_decimal(attempt))) % pile_size + 1
}

pub spec fn drawn_in(seed: Seed, pile_size: Int, tries: Int) -> [Int] {
  if tries <= 0 { return [] }
  earlier = drawn_in(seed, pile_size, tries - 1)
  number = picked(seed, pile_size, tries)
  if earlier.has(number) { earlier } else { earlier + [number] }
}

pub spec fn begins_draw(numbers: [Int], seed: Seed, pile_size: Int) -> Bool {
  any tries: Int { numbers == drawn_in(seed, pile_size, tries) }
}

// The first `count` ballots of the draw. Only those are kept, so a huge pile costs nothing.
pub fn Seed.draw(self, pile_size: Int, count: Int) -> List<Int> {
  require 0 <= count <= pile_size
  claim result.size == count and begins_draw(result, self, pile_size)
  claim result.all_distinct(number => number)
  claim every number in result { 1 <= number <= pile_size }

  var numbers = List<Int>(), drawn = Set<Int>(), tries = 0
  while numbers.size < count {
    invariant tries >= 0 and numbers == drawn_in(self, pile_size, tries)
    invariant every number: Int { drawn.has(number) == numbers.has(number) }

    tries += 1
    number = remainder(sha256.sha256("{@digits},{tries}"), pile_size) + 1
    prove number == picked(self, pile_size, tries)
    if not drawn.has(number) {
      drawn.add(number)
      numbers.push(number)
    }
  }

  numbers
}

// Divides a digest, read as a big-endian number, eight bytes at a time.
fn remainder(digest: [u8; 32], divisor: Int) -> Int {
  require divisor > 0
  claim result == big_endian(digest) % divisor

  var left = 0
  for word in 0..4 {
    invariant left == big_endian(digest[..8 * word]) % divisor

    next = digest.be64(8 * word) else panic("a digest has four words")
    left = Int(((i128(left) << 64) + next) % divisor)
  }

  left
}

// Drawing further never changes the ballots that came before.
pub proof fn draws_agree(shorter: [Int], longer: [Int], seed: Seed, pile_size: Int) {
  require begins_draw(shorter, seed, pile_size), begins_draw(longer, seed, pile_size)
  require shorter.size <= longer.size
  claim shorter == longer[..shorter.size]

  prove every first: Int {
    every second: Int {
      if first <= second {
        drawn_in(seed, pile_size, first).is_prefix_of(drawn_in(seed, pile_size, second))
      }
    }
  }
}
