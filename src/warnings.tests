import ./farm { Name, Treatment }

fn named(name: Str) -> Name { Name { written: name, key: name } }

// They're restricted from day 10 through day 15.
fn reds_in(house: Str) -> List<Flock> {
  stay = Stay { house: named(house), moved_in: 0, moved_out: none, line: 3 }
  treatment = Treatment {
    medicine: "m",
    first_dose: 10,
    last_dose: 10,
    withdrawal_days: 5,
    line: 4,
  }

  [Flock { name: "Reds", stays: [stay], treatments: [treatment] }]
}

fn north_batch(day: Day) -> List<Batch> {
  [Batch { house: named("North"), laid_from: day, collected: day }]
}

test "a restricted flock in a house with no batches is pointed out" {
  expect possible_typos(reds_in("Nroth"), north_batch(each(10, 15)), 99) == [
    "stays line 3: restricted flock Reds is in Nroth, which has no batches. "
      + "Check that the house is spelled correctly",
  ]
}

test "a house isn't questioned if it has batches, or if no verdict could depend on it" {
  expect possible_typos(reds_in("North"), north_batch(12), 99).is_empty()
  expect possible_typos(reds_in("Nroth"), north_batch(each(9, 16)), 99).is_empty()
  expect possible_typos(reds_in("Nroth"), [], 99).is_empty()
}

test "a first dose after today is pointed out" {
  expect possible_typos(reds_in("North"), [], 10).is_empty()
  expect possible_typos(reds_in("North"), [], 9)
    == ["treatments line 4: first_dose is after today. Check the date"]
}

type Soon = Int where 0 <= it <= 20

test "a house is questioned exactly when a restricted flock is there within the batches' dates" (
  moved_in: Soon,
  nights: Soon?,
  collections: List<Soon>,
) {
  var flocks = reds_in("Nroth")
  flocks[0].stays[0].moved_in = moved_in
  if nights is some(count) { flocks[0].stays[0].moved_out = moved_in + count }
  batches =
    collections.map(day => Batch { house: named("North"), laid_from: day - 1, collected: day })

  is_doubtful = [10, 11, 12, 13, 14, 15].any(day => {
    moved_in <= day <= moved_in + (nights else 99)
      and collections.any(collected => collected - 1 <= day)
      and collections.any(collected => collected >= day)
  })

  expect possible_typos(flocks, batches, 99).size == if is_doubtful { 1 } else { 0 }
}
