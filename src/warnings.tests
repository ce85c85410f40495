import ./farm { Name, Stay, Treatment }

fn named(name: Str) -> Name { Name { written: name, key: name } }

// They're restricted from day 10 through day 15.
fn reds_in(house: Str) -> List<Flock> {
  stay = Stay { house: named(house), moved_in: 0, moved_out: none, line: 3 }
  treatment = Treatment {
    medicine: "m",
    first_dose: 10,
    last_dose: 10,
    withdrawal_days: 5,
    line: 4,
  }

  [Flock { name: "Reds", stays: [stay], treatments: [treatment] }]
}

test "a first dose after today is pointed out" {
  expect possible_typos(reds_in("North"), 10).is_empty()
  expect possible_typos(reds_in("North"), 9)
    == ["treatments line 4: first_dose is after today. Check the date"]
}
