import ./farm { Name, Stay, Treatment }

// They're dosed on day 10, and each of their stays ends on the day that it begins.
fn reds_moved_in_on(days: [Day]) -> List<Flock> {
  house = Name { written: "North", key: "north" }
  stays = days.map(moved_in => Stay { house, moved_in, moved_out: moved_in, line: 3 })
  treatment = Treatment {
    medicine: "m",
    first_dose: 10,
    last_dose: 10,
    withdrawal_days: 5,
    line: 4,
  }

  [Flock { name: "Reds", stays, treatments: [treatment] }]
}

test "a first dose after today is pointed out" {
  expect possible_typos(reds_moved_in_on([0]), [], 10).is_empty()
  expect possible_typos(reds_moved_in_on([0]), [], 9)
    == ["treatments line 4: first_dose is after today. Check the date"]
}

const too_early = "treatments line 4: flock Reds has no stay that begins on or before first_dose. "
  + "Check the date and the flock"

test "a first dose is pointed out unless some stay has begun by then, even one that's over" {
  expect possible_typos(reds_moved_in_on([10]), [], 99).is_empty()
  expect possible_typos(reds_moved_in_on([20, 3, 11]), [], 99).is_empty()
  expect possible_typos(reds_moved_in_on([20, 11]), [], 99) == [too_early]
  expect possible_typos(reds_moved_in_on([]), [], 99) == [too_early]
}

test "one treatment can get both warnings" {
  expect possible_typos(reds_moved_in_on([]), [], 9)
    == [too_early, "treatments line 4: first_dose is after today. Check the date"]
}

test "a transfer after today is pointed out" {
  transfer = Transfer { giver: 0, receiver: 1, date: 10, is_all: false, line: 7 }
  expect possible_typos([], [transfer], 10).is_empty()
  expect possible_typos([], [transfer], 9)
    == ["transfers line 7: date is after today. Check the date"]
}
