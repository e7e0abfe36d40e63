// Checks small contests by going through every way that the pile could be shuffled. Nothing here
// counts paths, so it also checks the definitions that the proofs rest on.
import big { Integer }
import ./helpers { WholePercent, numbered, plan, sample_of }
import ./sample { Vote }
import ./stopping { Chance, Table }
import ./verdict
import ./workload

type Ballots = Int where 1 <= it <= 10

// Every order of a pile. All are equally likely.
fn shuffles(winner: Int, loser: Int, other: Int = 0) -> List<List<Vote>> {
  if winner < 0 or loser < 0 or other < 0 { return [] }
  if winner + loser + other == 0 { return [[]] }
  shuffles(winner - 1, loser, other).map(order => order + [Vote.winner])
    + shuffles(winner, loser - 1, other).map(order => order + [Vote.loser])
    + shuffles(winner, loser, other - 1).map(order => order + [Vote.other])
}

// How many ballots have been looked at when this order stops, if it does. A row is (drawn, needed).
fn stopping_point(order: [Vote], rows: [(Int, Int)]) -> Int? {
  var votes = 0, for_winner = 0
  for index, vote in order {
    if vote == :other { continue }
    votes += 1
    if vote == :winner { for_winner += 1 }
    if rows.any(((drawn, needed)) => drawn == votes and for_winner >= needed) { return index + 1 }
  }

  none
}

fn count_stopped(orders: [List<Vote>], rows: [(Int, Int)]) -> Int {
  orders.count(order => stopping_point(order, rows) is not none)
}

fn model_rows(ballots: Ballots, ends: [Int], percent: Int) -> List<(Int, Int)> {
  even = ballots - ballots % 2
  ties = shuffles(even / 2, even / 2)
  var rows = List<(Int, Int)>()
  for index, drawn in ends {
    rows.push((drawn, drawn / 2 + 1))
    while count_stopped(ties, rows) * 100 * ends.size > percent * (index + 1) * ties.size
        or (2 * rows[index].1 - drawn).pow(2) * (even - 1) < drawn * (even - drawn) {
      rows[index].1 += 1
    }
  }

  rows
}

fn is_same_ratio(top: Integer, bottom: Integer, model_top: Int, model_bottom: Int) -> Bool {
  not bottom.is_zero() and top.mul_int(model_bottom) == bottom.mul_int(model_top)
}

fn is_share_stopped(chance: Chance, orders: [List<Vote>], rows: [(Int, Int)]) -> Bool {
  is_same_ratio(chance.sequences, chance.out_of, count_stopped(orders, rows), orders.size)
}

// Any values give a contest that has a table.
data Setup { ballots: Ballots, lead: u8, blanks: u8, round_ends: u16, percent: WholePercent }

fn Setup.other(self) -> Int { Int(@blanks) % @ballots }
fn Setup.votes(self) -> Int { @ballots - @other() }
fn Setup.winner(self) -> Int { @votes() - Int(@lead) % ((@votes() + 1) / 2) }

// A round ends after each vote whose bit is set.
fn Setup.ends(self) -> List<Int> {
  var ends = List<Int>()
  for drawn in 1..=@votes() {
    if ((Int(@round_ends) >> (drawn - 1)) & 1) == 1 { ends.push(drawn) }
  }

  if ends.is_empty() { [@votes()] } else { ends }
}

fn Setup.plan(self) -> Table {
  ends = @ends()
  sizes = List.filled_by(ends.size, at => "{ends[at] - if at == 0 { 0 } else { ends[at - 1] }}")
  plan(@winner(), @votes() - @winner(), sizes.join(","), "{@percent}%", @other())
}

test "the thresholds, the chances and the workload match every shuffle" (setup: Setup) {
  built = setup.plan()
  rows = model_rows(setup.ballots, setup.ends(), setup.percent)
  expect built.rounds.map(round => (round.drawn, round.needed)) == rows

  tied = shuffles(setup.ballots / 2, setup.ballots / 2)
  reported = shuffles(setup.winner(), setup.votes() - setup.winner(), setup.other())
  for index, chances in built.chances {
    expect is_share_stopped(chances.if_tied, tied, rows[..index + 1])
    expect is_share_stopped(chances.if_as_reported, reported, rows[..index + 1])
  }

  hand_count = built.hand_count_chance()
  never_stopped = reported.count(order => stopping_point(order, rows) is none)
  expect is_same_ratio(hand_count.sequences, hand_count.out_of, never_stopped, reported.size)

  work = workload.expected(built)
  looked_at = reported.sum(order => stopping_point(order, rows) else setup.ballots)
  expect is_same_ratio(work.ballots, work.over, looked_at, reported.size)
}

test "a winner who really tied or lost is confirmed within the risk, or else hand counted" (
  setup: Setup,
) {
  built = setup.plan()
  shown = built.chances[built.chances.size - 1].if_tied
  for won in 0..=setup.ballots / 2 {
    for lost in won..=setup.ballots - won {
      orders = shuffles(won, lost, setup.ballots - won - lost)
      verdicts = orders.map(order => verdict.judge(built, sample_of(order.size, numbered(order))))
      confirmed = verdicts.count(outcome => outcome is :confirmed(_))
      expect confirmed * 100 <= setup.percent * verdicts.size
      expect shown.out_of.mul_int(confirmed).compare(shown.sequences.mul_int(verdicts.size)) <= 0
      expect verdicts.count(outcome => outcome is :hand_count(_)) == verdicts.size - confirmed
    }
  }
}
