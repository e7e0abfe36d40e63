// What it means to draw ballots at random without putting them back. The claims of the other
// modules are stated in these terms.
//
// A *sequence* is an ordered choice of different votes from a pool. All sequences of one length
// are equally likely, so a chance is one count of sequences divided by another.
import big { Integer }

// The votes that can be drawn: those for the reported winner, and the rest, which are the loser's
// or missing. Blanks are set aside as they're drawn, so they're no part of a pool or a sequence.
// Throughout the program, the *pile* is all the ballots, blanks included.
pub data VotePool { winner: Int, rest: Int } where winner >= 0, rest >= 0

// Once `drawn` votes have been drawn in all, the check stops if the winner has `needed` of them.
// Blanks that are set aside don't count.
pub data Round { drawn: Int, needed: Int }

pub spec fn stops(rounds: [Round], drawn: Int, votes: Int) -> Bool {
  any round in rounds { round.drawn == drawn and votes >= round.needed }
}

// The number of ways to draw `count` of these ballots, one after another.
pub spec fn orders(ballots: Int, count: Int) -> Int {
  claim if ballots >= 0 { result >= 0 }
  claim if count <= max(ballots, 0) { result > 0 }

  if count <= 0 { 1 } else { orders(ballots, count - 1) * (ballots - (count - 1)) }
}

// The number of sequences of length `drawn` that hold `votes` for the winner, and that none of
// these rounds has stopped. Each is a shorter one, followed by one of the ballots that were left.
pub spec fn running(rounds: [Round], pool: VotePool, drawn: Int, votes: Int) -> Int {
  decreases drawn

  if votes < 0 or votes > drawn or stops(rounds, drawn, votes) { return 0 }
  if drawn == 0 { return 1 }

  running(rounds, pool, drawn - 1, votes - 1) * (pool.winner - (votes - 1))
    + running(rounds, pool, drawn - 1, votes) * (pool.rest - (drawn - 1 - votes))
}

// The same, for `votes` or more.
pub spec fn reaching(rounds: [Round], pool: VotePool, drawn: Int, votes: Int) -> Int {
  decreases drawn + 1 - votes

  if votes > drawn { return 0 }
  running(rounds, pool, drawn, votes) + reaching(rounds, pool, drawn, votes + 1)
}

pub spec fn drawn_by(rounds: [Round]) -> Int {
  if rounds.last() is some(last) { last.drawn } else { 0 }
}

// The number of sequences that are as long as all the rounds together, or else use up the pool.
pub spec fn all_sequences(rounds: [Round], pool: VotePool) -> Int {
  continuations(pool, 0, drawn_by(rounds))
}

// The number of those that one of the rounds stops. A round that goes past the pool stops none.
pub spec fn stopped(rounds: [Round], pool: VotePool) -> Int {
  last = rounds.last() else return 0
  earlier = rounds[..rounds.size - 1]
  stopped(earlier, pool) * continuations(pool, drawn_by(earlier), last.drawn)
    + reaching(earlier, pool, last.drawn, last.needed)
}

// The number of sequences of that length that no round stops. They lead to a full hand count.
pub spec fn unstopped(rounds: [Round], pool: VotePool) -> Int {
  reaching(rounds, pool, drawn_by(rounds), 0)
}

// The number of ways to extend one sequence of `drawn` votes until it has `length`, or the pool
// is used up.
pub spec fn continuations(pool: VotePool, drawn: Int, length: Int) -> Int {
  claim result > 0

  orders(pool.winner + pool.rest - drawn, min(length, pool.winner + pool.rest) - drawn)
}

pub proof fn orders_split(ballots: Int, first: Int, more: Int) {
  require first >= 0, more >= 0
  claim orders(ballots, first + more) == orders(ballots, first) * orders(ballots - first, more)
}

pub proof fn continuations_split(pool: VotePool, drawn: Int, length: Int) {
  require 0 <= drawn <= length
  claim continuations(pool, 0, length)
    == continuations(pool, 0, drawn) * continuations(pool, drawn, length)

  size = pool.winner + pool.rest
  if drawn <= size { orders_split(size, drawn, min(length, size) - drawn) }
}

pub fn count_orders(ballots: Int, count: Int) -> Integer {
  require ballots >= 0, count >= 0
  claim result.value() == orders(ballots, count)

  var product = Integer.from_int(1)
  for taken in 0..count { product = product.mul_int(ballots - taken) }

  product
}

pub fn count_continuations(pool: VotePool, drawn: Int, length: Int) -> Integer {
  require 0 <= drawn <= length, drawn <= pool.winner + pool.rest
  claim result.value() == continuations(pool, drawn, length)

  left = pool.winner + pool.rest - drawn
  count_orders(left, min(length - drawn, left))
}

expect "{count_orders(5, 0)} {count_orders(5, 3)} {count_orders(5, 6)}" == "1 60 0"
expect "{count_orders(25, 25)}" == "15511210043330985984000000"
