// Reads the treatments' rows, and gives each to its flock. The spec functions at the end
// deliberately call none of the code above them.
import ../farm { Flock, Treatment }
import ../sheet { BadRow, Row, key_of }
import ./flocks { Flocks, flock_named }
import ./medicines { Medicines, listed_days, lists_medicines }
import ./tables { Tables }

pub fn read_treatments(tables: Tables, medicines: Medicines, edit flocks: Flocks) -> List<Text> {
  proved require lists_medicines(medicines, tables.medicines.rows), flocks.is_empty()
  claim result.is_empty()
    == (tables.treatments.is_whole()
      and every row in tables.treatments.rows { is_valid_treatment(row, tables) })
  claim every key, flock in flocks {
    key_of(flock.name) == key and flock.stays.is_empty() and has_only_own_treatments(flock, tables)
  }

  claim if result.is_empty() { are_treatments_filed(flocks, tables) }

  table = tables.treatments
  problems = table.each_row(row => {
    invariant every key, flock in flocks { key_of(flock.name) == key and flock.stays.is_empty() }
    invariant every _, flock in flocks { has_only_own_treatments(flock, tables) }

    name = row.name("flock")
    treatment = treatment_in(row, medicines)
    prove days_due(row, tables.medicines.rows) == treatment.withdrawal_days
    prove is_valid_treatment(row, tables)
    prove spells_treatment(row, treatment, tables)
    flock_named(edit flocks, name).treatments.push(treatment)
    prove flocks.get(row.key("flock")) is some(flock) and has_treatment(flock, row, tables)
  })

  prove if problems.is_empty() { table.is_whole() }
  prove if problems.is_empty() {
    every row in table.rows { is_valid_treatment(row, tables) }
  }

  prove if table.is_whole() and every row in table.rows { is_valid_treatment(row, tables) } {
    problems.is_empty()
  }

  prove if problems.is_empty() {
    every row in table.rows {
      flocks.get(row.key("flock")) is some(flock) and has_treatment(flock, row, tables)
    }
  }

  problems
}

fn treatment_in(row: Row, medicines: Medicines) -> Treatment {
  claim succeeds
    == (row.has_name("medicine")
      and medicines.has(row.key("medicine"))
      and row.has_day_range("first_dose", "last_dose")
      and row.has_count_or_blank("withdrawal_days"))
  claim if succeeds {
    medicines.get(row.key("medicine")) is some(listed)
      and longer_days(row, listed) == result.withdrawal_days
  }

  medicine = row.name("medicine")
  medicine_days = medicines.get(medicine.key)
    else fail BadRow { message: "{medicine.written} isn't in the medicines file" }
  (first_dose, last_dose) = row.day_range("first_dose", "last_dose")

  // A vet can lengthen the medicine's period, but nothing cuts it short (NOTES.md, rule 1).
  written_days = row.day_count_or_blank("withdrawal_days") else medicine_days
  withdrawal_days = max(written_days, medicine_days)
  Treatment { medicine: medicine.written, first_dose, last_dose, withdrawal_days, line: row.line }
}

pub spec fn is_valid_treatment(row: Row, tables: Tables) -> Bool {
  row.has_name("flock")
    and row.has_name("medicine")
    and row.has_day_range("first_dose", "last_dose")
    and row.has_count_or_blank("withdrawal_days")
    and listed_days(tables.medicines.rows, row.key("medicine")) is not none
}

// Every treatment is under its flock's key, and no other is.
pub spec fn are_treatments_filed(flocks: Flocks, tables: Tables) -> Bool {
  has_nothing_else = every key, flock in flocks {
    key_of(flock.name) == key and has_only_own_treatments(flock, tables)
  }

  has_nothing_else and every row in tables.treatments.rows {
    flocks.get(row.key("flock")) is some(flock) and has_treatment(flock, row, tables)
  }
}

pub spec fn has_treatment(flock: Flock, row: Row, tables: Tables) -> Bool {
  key_of(flock.name) == row.key("flock")
    and any treatment in flock.treatments { spells_treatment(row, treatment, tables) }
}

pub spec fn has_only_own_treatments(flock: Flock, tables: Tables) -> Bool {
  every treatment in flock.treatments {
    any row in tables.treatments.rows {
      row.key("flock") == key_of(flock.name) and spells_treatment(row, treatment, tables)
    }
  }
}

pub spec fn spells_treatment(row: Row, treatment: Treatment, tables: Tables) -> Bool {
  opaque
  treatment.line == row.line
    and treatment.carried is none
    and treatment.medicine == row.text("medicine")
    and row.date("first_dose") == treatment.first_dose
    and row.date("last_dose") == treatment.last_dose
    and days_due(row, tables.medicines.rows) == treatment.withdrawal_days
}

// A treatment's withdrawal days come from its own row and its medicine's, and from no other.
pub spec fn days_due(row: Row, medicines: [Row]) -> Int? {
  listed = listed_days(medicines, row.key("medicine")) else return none
  longer_days(row, listed)
}

spec fn longer_days(row: Row, listed: Int) -> Int {
  if row.count("withdrawal_days") is some(written) and written > listed { written } else { listed }
}
