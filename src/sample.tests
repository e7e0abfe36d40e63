import ./sample_text { parse }

test "a sample is put in the order that it's called for, whatever is still to be entered" {
  expect parse(["5 loser\n9 other\n2 winner\n"], 10).in_order_of([2, 7, 5, 9, 1]).ballots == [
    Ballot { number: 2, vote: :winner },
    Ballot { number: 5, vote: :loser },
    Ballot { number: 9, vote: :other },
  ]
}
