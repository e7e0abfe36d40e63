import ./helpers { plan, rolled, sample_of }
import ./sample { Line, Vote }
import ./sample_text
import ./verdict { Verdict }

fn verdict_and_pull_list(found: Standing) -> (Verdict, List<Int>?) {
  match found.stage {
    :confirmed(round) => (:confirmed(round), none)
    :drawing(_) => panic("with a seed, the team draws nothing itself")
    :pulling(round, numbers, _) => (:unfinished(round), numbers)
    :hand_count(finished) => (:hand_count(finished), none)
  }
}

// The draw begins 18, 3, 14, 15, 8, 17, 16, 19, 10, 5. The table needs 4 votes of 4, or 7 of 8.
fn standing(lines: Str) -> (Verdict, List<Int>?) {
  found = standing_by_seed(
    plan(15, 2, "4,4", "10%", 3),
    rolled,
    sample_text.parse([lines.replace(",", "\n")], 20),
  )
  verdict_and_pull_list(found)
}

expect standing("") == (:unfinished(0), [3, 14, 15, 18])
expect standing("3 winner, 14 winner, 15 winner, 18 winner") == (:confirmed(0), none)

test "a blank has the next ballot called for, but a missing one doesn't" {
  expect standing("14 other") == (:unfinished(0), [3, 8, 15, 18])
  expect standing("14 other, 8 other") == (:unfinished(0), [3, 15, 17, 18])
  expect standing("14 missing") == (:unfinished(0), [3, 15, 18])
}

test "a ballot that's entered early can't stand in for one that was left out" {
  expect standing("3 winner, 14 winner, 15 winner, 8 winner, 17 winner") == (:unfinished(0), [18])
  expect standing("3 winner, 14 winner, 15 winner, 8 winner, 17 winner, 18 loser")
    == (:unfinished(1), [16, 19])
}

test "a ballot past the last round is refused, unless a blank has made room for it" {
  expect standing("10 winner") fails Refused { .. }
  expect standing("10 other") fails Refused { .. }
  expect standing("10 winner, 19 other") == (:unfinished(0), [3, 14, 15, 18])
}

test "each ballot that isn't called for is named, in the order of the lines" {
  entered = sample_text.parse(["9 other\n\n2 winner\n5 loser\n"], 10)
  expect refuse_any_not_called_for(entered, [7, 2]) fails Refused {
    lines: [
      RefusedLine { line: Line { file: 0, number: 1 }, mistake: :not_called_for(9) },
      RefusedLine { line: Line { file: 0, number: 4 }, mistake: :not_called_for(5) },
    ],
  }
}

// A slow model of README.md's rules for a seed's rounds, on the draw of the whole pile. `marks` has
// what's entered for each ballot, in the order of that draw. The result is none if the sample is
// refused.
fn model(built: Table, draw: [Int], marks: [Vote?]) -> (Verdict, List<Int>?)? {
  all_called = model_call(marks, built.rounds[built.rounds.size - 1].drawn) else marks.size
  if marks[all_called..].any(mark => mark is not none) { return none }
  for index, round in built.rounds {
    size = model_call(marks, round.drawn) else return (Verdict.hand_count(index), none)
    var absent = List<Int>()
    for number in 1..=draw.size {
      if draw[..size].find(number) is some(at) and marks[at] is none { absent.push(number) }
    }

    if not absent.is_empty() { return (Verdict.unfinished(index), some(absent)) }
    if marks[..size].count(mark => mark is some(:winner)) >= round.needed {
      return (Verdict.confirmed(index), none)
    }
  }

  (Verdict.hand_count(built.rounds.size), none)
}

fn model_call(marks: [Vote?], drawn: Int) -> Int? {
  for size in 0..=marks.size {
    if marks[..size].count(mark => mark is not some(:other)) == drawn { return size }
  }

  none
}

fn judge_marks(
  built: Table,
  draw: [Int],
  marks: [Vote?],
  is_reversed: Bool = false,
) -> (Verdict, List<Int>?)? {
  ballots = List
    .filled_by(marks.size, at => at)
    .filter_map(at => Ballot { number: draw[at], vote: try marks[at] })
  entered = sample_of(draw.size, if is_reversed { ballots.reversed() } else { ballots })
  found = standing_by_seed(built, rolled, entered) catch Refused(_) { return none }
  verdict_and_pull_list(found)
}

// Every way to enter some of this many ballots. A missing ballot is like the loser's.
fn all_marks(ballots: Int) -> List<List<Vote?>> {
  if ballots == 0 { return [[]] }
  choices: List<Vote?> = [none, :winner, :loser, :other]
  all_marks(ballots - 1).flat_map(marks => choices.map(mark => marks + [mark]))
}

fn small_table(sizes: Str) -> Table { plan(5, 1, sizes, "60%") }

test "every sample of a small pile is judged as the model does, in either order" {
  built = small_table(each("1", "3", "2,2", "3,2", "1,2,3"))
  draw = rolled.draw(6, 6)
  for marks in all_marks(6) {
    expected = model(built, draw, marks)
    expect (marks, judge_marks(built, draw, marks)) == (marks, expected)
    expect (marks, judge_marks(built, draw, marks, is_reversed: true)) == (marks, expected)
  }
}

test "leaving lines out of an accepted sample never gains a confirmation" {
  built = small_table(each("3", "3,2"))
  draw = rolled.draw(6, 6)
  for marks in all_marks(6) {
    if judge_marks(built, draw, marks) is none | some((:confirmed(_), _)) { continue }
    for kept in 0..64 {
      fewer = List.filled_by(6, at => if ((kept >> at) & 1) == 1 { marks[at] } else { none })
      if fewer != marks {
        expect judge_marks(built, draw, fewer) is not some((:confirmed(_), _))
      }
    }
  }
}

test "entering a pull list's ballots as votes finishes the round" {
  built = small_table(each("2,2", "3,2", "1,2,3"))
  vote = each(Vote.winner, Vote.loser, Vote.missing)
  draw = rolled.draw(6, 6)
  for marks in all_marks(6) {
    some((:unfinished(round), some(pulled))) = judge_marks(built, draw, marks) else continue
    more = List.filled_by(6, at => if pulled.has(draw[at]) { some(vote) } else { marks[at] })
    (outcome, _) = judge_marks(built, draw, more) else panic("the sample was refused")
    expect match outcome {
      :confirmed(later) => later >= round
      :unfinished(later) | :hand_count(later) => later > round
    }
  }
}
