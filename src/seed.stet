// Draws ballots from a public seed, in a way that anyone can repeat.
import sha256

// Digits that were rolled with dice in public. They stay as they were typed, leading zeros and all.
pub data Seed { digits: Text }

pub Seed is Shown {
  fn text(self) -> Text { @digits }
}

pub Seed is FromText {
  misfit = "must be 20 or more digits, and nothing else"

  fn read(text: Str) -> Seed? {
    if text.size >= 20 and text.bytes.all(byte => byte.is_digit()) {
      Seed { digits: text }
    } else {
      none
    }
  }
}

// The first `count` ballots of the draw. Only those are kept, so a huge pile costs nothing.
pub fn Seed.draw(self, pile_size: Int, count: Int) -> List<Int> {
  require 0 <= count <= pile_size

  var numbers = List<Int>(), drawn = Set<Int>(), tries = 0
  while numbers.size < count {
    tries += 1
    number = remainder(sha256.sha256("{@digits},{tries}"), pile_size) + 1
    if not drawn.has(number) {
      drawn.add(number)
      numbers.push(number)
    }
  }

  numbers
}

// Divides a digest, read as a big-endian number, eight bytes at a time.
fn remainder(digest: [u8; 32], divisor: Int) -> Int {
  require divisor > 0

  var left = 0
  for word in 0..4 {
    next = digest.be64(8 * word) else panic("a digest has four words")
    left = Int(((i128(left) << 64) + next) % divisor)
  }

  left
}
