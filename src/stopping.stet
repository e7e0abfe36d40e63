// Builds the stopping table.
//
// The risk is shared equally among the rounds, and what one can't use passes to the next: after
// round r of n, the chance that a tie has been confirmed is at most r/n of the risk. Each round
// asks for the fewest votes that keep to that, and always for a clear lead in the sample.
import big { Integer }
import ./checks { Check, first_stops_at, losers_first, some_check_stops_at }
import ./contest { Contest, Risk, RoundSizes, certain }
import ./draws {
  VotePool, Round, all_sequences, continuations, continuations_split, count_continuations, drawn_by,
  reaching, stopped, unstopped,
}
import ./outcomes { every_sequence_counts_once, stopped_is_a_count }
import ./paths { Paths }
import ./wrong_winner { is_clear_lead, more_is_clear_too, stops_no_more, wrong_winner_stops_less }

// An exact chance: the draw sequences in which something happens, out of all of them.
pub data Chance { sequences: Integer, out_of: Integer }

// The chances of having stopped by the end of a round.
pub data Chances { if_tied: Chance, if_as_reported: Chance }

pub type Table {
  pub readonly contest: Contest,
  pub readonly risk: Risk,
  pub readonly rounds: List<Round>,
  pub readonly chances: List<Chances>,
}
  // If the contest was really tied, the chance of stopping never exceeds the risk.
  claim stopped(@rounds, @contest.tied()) * certain
    <= @risk.percent.units * all_sequences(@rounds, @contest.tied())

  // If the reported winner really tied or lost, with any number of blanks, the chance of stopping
  // is no more than that tie's, and so no more than the risk. Any ballot may really be a vote, even
  // one that was reported as blank.
  claim every real: VotePool {
    if real.winner + real.rest <= @contest.winner + @contest.loser + @contest.other
        and real.winner <= real.rest {
      stops_no_more(@rounds, real, @contest.tied())
        and stopped(@rounds, real) * certain <= @risk.percent.units * all_sequences(@rounds, real)
    }
  }

  claim @chances.size == @rounds.size > 0
  claim every later in 0..@rounds.size {
    every earlier in 0..later { @rounds[earlier].drawn < @rounds[later].drawn }
  }
  claim every index, chances in @chances { are_exact(chances, @rounds[..index + 1], @contest) }
  claim every round in @rounds {
    0 < round.drawn <= @contest.votes() and round.drawn < 2 * round.needed
  }

pub spec fn is_exact(chance: Chance, rounds: [Round], pool: VotePool) -> Bool {
  chance.sequences.value() == stopped(rounds, pool)
    and chance.out_of.value() == all_sequences(rounds, pool)
}

pub spec fn are_exact(chances: Chances, rounds: [Round], contest: Contest) -> Bool {
  is_exact(chances.if_tied, rounds, contest.tied())
    and is_exact(chances.if_as_reported, rounds, contest.reported())
}

// Whether these first rounds, out of `planned`, keep to their shares of the risk.
pub spec fn fits_share(rounds: [Round], planned: Int, contest: Contest, risk: Risk) -> Bool {
  stopped(rounds, contest.tied()) * certain * planned
    <= risk.percent.units * rounds.size * all_sequences(rounds, contest.tied())
}

// Whether the last of these rounds asks for the fewest votes that it may.
pub spec fn asks_fewest(rounds: [Round], planned: Int, contest: Contest, risk: Risk) -> Bool {
  last = rounds.last() else return true
  if not fits_share(rounds, planned, contest, risk) { return false }
  tie_size = 2 * contest.tied().winner
  if not is_clear_lead(last.needed, last.drawn, tie_size) { return false }
  if not is_clear_lead(last.needed - 1, last.drawn, tie_size) { return true }
  lowered = rounds[..rounds.size - 1] + [Round { ..last, needed: last.needed - 1 }]
  not fits_share(lowered, planned, contest, risk)
}

pub table Unplannable | message: LogLine {
  not_ahead           | "--winner has to be more than --loser"
  too_few_ballots     | "the rounds add up to more ballots than there are"
  too_few_votes       | "the rounds add up to more ballots than there are, once the blank or spoiled ones are set aside"
}

pub fn Table.new(contest: Contest, sizes: RoundSizes, risk: Risk) -> Table {
  claim fails
    == (contest.winner <= contest.loser or sizes.sizes.sum() > contest.winner + contest.loser)
  claim if succeeds {
    result.contest == contest and result.risk == risk and result.rounds.size == sizes.sizes.size
  }

  claim if succeeds {
    every index, round in result.rounds {
      round.drawn == sizes.sizes[..index + 1].sum()
        and asks_fewest(result.rounds[..index + 1], sizes.sizes.size, contest, risk)
    }
  }

  if contest.winner <= contest.loser { fail Unplannable.not_ahead }
  if not fit_in(sizes.sizes, contest.ballots()) { fail Unplannable.too_few_ballots }
  if not fit_in(sizes.sizes, contest.votes()) { fail Unplannable.too_few_votes }

  spec planned = sizes.sizes.size
  no_chance = Chance { sequences: Integer.from_int(0), out_of: Integer.from_int(1) }
  var paths = Paths.new(), chances = List<Chances>()
  var so_far = Chances { if_tied: no_chance, if_as_reported: no_chance }
  for index, size in sizes.sizes {
    invariant paths.rounds.size == index and chances.size == index
    invariant paths.drawn == drawn_by(paths.rounds) and paths.drawn == sizes.sizes[..index].sum()

    // Each round starts from the exact chances of those before it, which kept to their shares.
    invariant are_exact(so_far, paths.rounds, contest)
    invariant fits_share(paths.rounds, planned, contest, risk)

    // This is what makes the table safe however many ballots are really blank.
    invariant every round in paths.rounds {
      0 < round.drawn <= contest.votes()
        and is_clear_lead(round.needed, round.drawn, 2 * contest.tied().winner)
    }

    so_far = add_round(edit paths, so_far, size, sizes.sizes.size, contest, risk)
    chances.push(so_far)
  }

  // The thresholds were set for a tie, and no wrong result stops more often than that.
  prove every real: VotePool {
    if real.winner + real.rest <= contest.ballots() and real.winner <= real.rest {
      stops_no_more(paths.rounds, real, contest.tied())
        and stopped(paths.rounds, real) * certain
          <= risk.percent.units * all_sequences(paths.rounds, real)
    }
  } by {
    wrong_winner_stops_less(paths.rounds, real, contest.tied())
    within_risk_too(
      stopped(paths.rounds, real),
      all_sequences(paths.rounds, real),
      stopped(paths.rounds, contest.tied()),
      all_sequences(paths.rounds, contest.tied()),
      risk.percent.units,
    )
  }

  Table { contest, risk, rounds: paths.rounds, chances }
}

// The chance that no round stops, if the reported totals are right.
pub fn Table.hand_count_chance(self) -> Chance {
  claim result.sequences.value() == unstopped(@rounds, @contest.reported())
  claim result.out_of.value() == all_sequences(@rounds, @contest.reported())
  claim 0 <= result.sequences.value() <= result.out_of.value()

  proof every_sequence_counts_once(@rounds, @contest.reported())
  overall = @chances[@chances.size - 1].if_as_reported
  Chance { sequences: overall.out_of.sub(overall.sequences), out_of: overall.out_of }
}

// A check only gets past a round with more votes against the winner than that round's leeway, so a
// later round can only stop if it has more leeway than all those before it.
pub fn Table.can_stop(self, index: Int) -> Bool {
  require 0 <= index < @rounds.size
  claim result == some_check_stops_at(self, index)

  round = @rounds[index]
  has_most_leeway =
    leeway(round) >= 0 and @rounds[..index].all(earlier => leeway(earlier) < leeway(round))

  // One check that stops there uses up the leeway at once, and then has only the winner's votes.
  spec example = Check { votes: losers_first(leeway(round), round.drawn) }
  prove if has_most_leeway { first_stops_at(self, example.votes, index) }

  has_most_leeway
}

// How many of a round's votes may go against the winner, if it's to stop.
fn leeway(round: Round) -> Int { round.drawn - round.needed }

// What the report needs in order to divide one count by another.
pub proof fn chances_are_counts(plan: Table, index: Int) {
  require 0 <= index < plan.chances.size

  spec chances = plan.chances[index]
  claim chances.if_tied.sequences.value() >= 0 and chances.if_tied.out_of.value() > 0
  claim chances.if_as_reported.sequences.value() >= 0 and chances.if_as_reported.out_of.value() > 0

  stopped_is_a_count(plan.rounds[..index + 1], plan.contest.tied())
}

fn fit_in(sizes: [Size], ballots: Int) -> Bool {
  require ballots >= 0
  claim result == (sizes.sum() <= ballots)

  var left = ballots
  for size in sizes {
    if size > left { return false }
    left -= size
  }

  true
}

// Draws one more round and sets its threshold. Returns the chances of having stopped by its end.
fn add_round(
  edit paths: Paths,
  before: Chances,
  size: Size,
  planned: Size,
  contest: Contest,
  risk: Risk,
) -> Chances {
  proved require size > 0, paths.rounds.size < planned, paths.drawn + size <= contest.votes()
  proved require paths.drawn == drawn_by(paths.rounds)
  proved require are_exact(before, paths.rounds, contest)
  proved require fits_share(paths.rounds, planned, contest, risk)
  claim paths.drawn == old paths.drawn + size
  claim paths.rounds.last() is some(round)
    and paths.rounds == old paths.rounds + [round]
    and round.drawn == paths.drawn
    and is_clear_lead(round.needed, round.drawn, 2 * contest.tied().winner)
  claim are_exact(result, paths.rounds, contest)
  claim asks_fewest(paths.rounds, planned, contest, risk)

  spec earlier = paths.rounds
  spec start = paths.drawn
  tied_before = extended(before.if_tied, contest.tied(), paths.drawn, size)
  reported_before = extended(before.if_as_reported, contest.reported(), paths.drawn, size)
  for done in 0..size {
    invariant paths.drawn == start + done and paths.rounds == earlier

    paths.draw()
  }

  out_of = tied_before.out_of
  spent = tied_before.sequences
  allowed = allowance(out_of, risk, paths.rounds.size + 1, planned)

  proof shares_grow(
    before.if_tied.sequences.value(),
    before.if_tied.out_of.value(),
    continuations(contest.tied(), start, paths.drawn),
    risk.percent.units,
    earlier.size,
    planned,
  )
  spec share = risk.percent.units * (earlier.size + 1) * out_of.value()
  proof at_most_quotient(spent.value(), allowed.value(), share, planned)
  prove spent.value() <= allowed.value()

  // The tie sets the threshold, and the reported pool is then counted down to the same one.
  lowest = least_clear_lead(paths.drawn, 2 * contest.tied().winner)
  tied = paths.tail(contest.tied(), lowest, allowed.sub(spent))
  reported = paths.tail(contest.reported(), tied.votes, none)
  paths.end_round(tied.votes)
  proof more_is_clear_too(lowest, tied.votes, paths.drawn, 2 * contest.tied().winner)

  // This threshold keeps to the share, and one vote fewer wouldn't.
  prove paths.rounds[..earlier.size] == earlier
  prove stopped(paths.rounds, contest.tied()) == spent.value() + tied.sequences.value()
  spec lowered = earlier + [Round { drawn: paths.drawn, needed: tied.votes - 1 }]
  prove out_of.value() == all_sequences(paths.rounds, contest.tied())
  proof at_most_quotient(stopped(paths.rounds, contest.tied()), allowed.value(), share, planned)
  proof at_most_quotient(stopped(lowered, contest.tied()), allowed.value(), share, planned)
  prove tied.votes == lowest or not fits_share(lowered, planned, contest, risk)

  Chances {
    if_tied: Chance { sequences: spent.add(tied.sequences), out_of },
    if_as_reported: Chance {
      sequences: reported_before.sequences.add(reported.sequences),
      out_of: reported_before.out_of,
    },
  }
}

// The fewest votes, out of `drawn`, that are a clear lead for a tie of `size` ballots.
fn least_clear_lead(drawn: Int, size: Int) -> Int {
  require 0 < drawn <= size + 1
  claim result <= drawn and is_clear_lead(result, drawn, size)
  claim every fewer in 0..result { not is_clear_lead(fewer, drawn, size) }

  var votes = drawn / 2 + 1
  loop {
    lead = i128(2 * votes - drawn)
    if lead * lead * (size - 1) >= i128(drawn) * (size - drawn) { return votes }
    votes += 1
  }
}

// Scales a chance that counts sequences of `drawn` votes up to those that have `more`.
fn extended(chance: Chance, pool: VotePool, drawn: Int, more: Size) -> Chance {
  require 0 <= drawn <= pool.winner + pool.rest
  proved require chance.out_of.value() == continuations(pool, 0, drawn)
  claim result.sequences.value()
    == chance.sequences.value() * continuations(pool, drawn, drawn + more)
  claim result.out_of.value() == chance.out_of.value() * continuations(pool, drawn, drawn + more)
  claim result.out_of.value() == continuations(pool, 0, drawn + more)

  proof continuations_split(pool, drawn, drawn + more)
  extensions = count_continuations(pool, drawn, drawn + more)
  Chance { sequences: chance.sequences.mul(extensions), out_of: chance.out_of.mul(extensions) }
}

// The most sequences, out of these, that a tie may stop in `rounds` of the `planned` rounds.
fn allowance(out_of: Integer, risk: Risk, rounds: Int, planned: Int) -> Integer {
  require planned > 0
  claim result.value() * certain * planned <= risk.percent.units * rounds * out_of.value()
  claim (result.value() + 1) * certain * planned > risk.percent.units * rounds * out_of.value()

  share = out_of.mul_int(risk.percent.units).mul_int(rounds)
  division = share.div_rem_floor(Integer.from_int(certain).mul_int(planned))
    else panic("at least one round is planned")
  division.quotient
}

// What fits the shares of some rounds still fits once the sequences are longer, and a share is
// added.
proof fn shares_grow(
  spent: Int,
  out_of: Int,
  extensions: Int,
  risk: Int,
  rounds: Int,
  planned: Int,
) {
  require out_of > 0, extensions > 0, risk > 0
  require spent * certain * planned <= risk * rounds * out_of
  claim spent * extensions * certain * planned <= risk * (rounds + 1) * (out_of * extensions)
}

proof fn within_risk_too(stops: Int, out_of: Int, tie_stops: Int, tie_out_of: Int, risk: Int) {
  require out_of > 0, tie_out_of > 0, stops * tie_out_of <= tie_stops * out_of
  require tie_stops * certain <= risk * tie_out_of
  claim stops * certain <= risk * out_of
}

proof fn at_most_quotient(count: Int, quotient: Int, share: Int, planned: Int) {
  require planned > 0
  require quotient * certain * planned <= share < (quotient + 1) * certain * planned
  claim (count <= quotient) == (count * certain * planned <= share)
}
