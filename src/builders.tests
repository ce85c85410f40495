// Makes the records that the unit tests need. Day 0 is 1970-01-01.
import ./farm { Day, Flock, Name, Stay, Treatment, WithdrawalDays }

pub fn named(name: Str) -> Name { Name { written: name, key: name } }

pub fn stay(house: Str, moved_in: Day, moved_out: Day? = none) -> Stay {
  Stay { house: named(house), moved_in, moved_out, line: 2 }
}

pub fn wormer(
  first_dose: Day,
  last_dose: Day?,
  withdrawal_days: WithdrawalDays,
  line: Int = 2,
) -> Treatment {
  Treatment { medicine: "Wormer", first_dose, last_dose, withdrawal_days, line }
}

pub fn flock(name: Str, take stays: List<Stay>, take treatments: List<Treatment> = []) -> Flock {
  Flock { name, stays, treatments }
}
