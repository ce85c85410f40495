import ./farm { Name, Treatment }

fn stay(house: Str, moved_in: Day, moved_out: Day?) -> Stay {
  Stay { house: Name { written: house, key: house }, moved_in, moved_out, line: 0 }
}

// It restricts its flock for four days after the first.
fn dose(first_dose: Day) -> Treatment {
  Treatment { medicine: "wormer", first_dose, last_dose: first_dose, withdrawal_days: 4, line: 0 }
}

fn reds() -> History {
  History.of(Flock {
    name: "reds",
    stays: [stay("a", 22, none), stay("b", 5, 21), stay("a", 0, 5)],
    treatments: [dose(20), dose(3)],
  })
}

test "only the days on which the flock was restricted count, wherever it was" {
  all_days = Span { first: 0, last: 30 }
  expect reds().first_restricted_day(:house("a"), all_days) == 3
  expect reds().first_restricted_day(:house("a"), Span { first: 6, last: 30 }) == 22
  expect reds().first_restricted_day(:house("b"), Span { first: 8, last: 19 }) is none
  expect reds().first_restricted_day(:house("c"), all_days) is none
  expect reds().first_restricted_day(:anywhere, all_days) == 21
}

test "treatments are found in the flock's order, and not by their dates" {
  expect reds().treatments_during(Span { first: 7, last: 20 }) == [0, 1]
  expect reds().treatments_during(Span { first: 8, last: 19 }).is_empty()
}
