import ./builders { flock, stay, wormer }

// They're dosed on day 10, and each of their stays ends on the day that it begins.
fn reds_moved_in_on(days: [Day]) -> List<Flock> {
  [flock("Reds", days.map(day => stay("North", day, day)), [wormer(10, 10, 5, line: 4)])]
}

test "a first dose after today is pointed out" {
  expect possible_typos(reds_moved_in_on([0]), [], 10).is_empty()
  expect possible_typos(reds_moved_in_on([0]), [], 9)
    == ["treatments line 4: first_dose is after today. Check the date"]
}

const too_early = "treatments line 4: flock Reds has no stay that begins on or before first_dose. "
  + "Check the date and the flock"

test "a first dose is pointed out unless some stay has begun by then, even one that's over" {
  expect possible_typos(reds_moved_in_on([10]), [], 99).is_empty()
  expect possible_typos(reds_moved_in_on([20, 3, 11]), [], 99).is_empty()
  expect possible_typos(reds_moved_in_on([20, 11]), [], 99) == [too_early]
  expect possible_typos(reds_moved_in_on([]), [], 99) == [too_early]
}

test "one treatment can get both warnings" {
  expect possible_typos(reds_moved_in_on([]), [], 9)
    == [too_early, "treatments line 4: first_dose is after today. Check the date"]
}

test "a transfer after today is pointed out" {
  transfer = Transfer { giver: 0, receiver: 1, date: 10, is_all: false, line: 7 }
  expect possible_typos([], [transfer], 10).is_empty()
  expect possible_typos([], [transfer], 9)
    == ["transfers line 7: date is after today. Check the date"]
}
