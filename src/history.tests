import ./builders { flock, stay, wormer }

fn reds() -> History {
  stays: List<Stay> = [stay("a", 22), stay("b", 5, 21), stay("a", 0, 5)]
  History.of(flock("reds", stays, [wormer(20, 20, 4), wormer(3, 3, 4)]))
}

test "only the days on which the flock was restricted count, wherever it was" {
  all_days = Span { first: 0, last: 30 }
  expect reds().first_restricted_day(:house("a"), all_days) == 3
  expect reds().first_restricted_day(:house("a"), Span { first: 6, last: 30 }) == 22
  expect reds().first_restricted_day(:house("b"), Span { first: 8, last: 19 }) is none
  expect reds().first_restricted_day(:house("c"), all_days) is none
  expect reds().first_restricted_day(:anywhere, all_days) == 21
}

test "treatments are found in the flock's order, and not by their dates" {
  expect reds().treatments_during(Span { first: 7, last: 20 }) == [0, 1]
  expect reds().treatments_during(Span { first: 8, last: 19 }).is_empty()
}
