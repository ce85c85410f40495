// Turns the manager's four files into flocks and batches, or refuses all of them. The spec
// functions at the end say what the rows mean, and deliberately call none of the code above them.
import ./farm { Batch, Day, Flock, Name, Stay, Treatment, WithdrawalDays }
import ./sheet { BadRow, Row, Sheet, Table }

pub data Sheets { medicines: Sheet, treatments: Sheet, stays: Sheet, batches: Sheet }
pub data Records { flocks: List<Flock>, batches: List<Batch> }
pub data BadRecords { problems: List<Text> }

// These are looked up by a name's key.
type Medicines = Map<Text, WithdrawalDays>
type Flocks = Map<Text, Flock>

data Tables { medicines: Table, treatments: Table, stays: Table, batches: Table }

fn tables_in(sheets: Sheets) -> Tables {
  Tables {
    medicines: sheets.medicines.table(["medicine", "withdrawal_days"]),
    treatments: sheets.treatments.table(["flock", "medicine", "first_dose", "last_dose"]),
    stays: sheets.stays.table(["flock", "house", "moved_in", "moved_out"]),
    batches: sheets.batches.table(["house", "collected", "laid_from"]),
  }
}

pub fn read_records(sheets: Sheets) -> Records {
  tables = tables_in(sheets)
  var medicines: Medicines = Map(), flocks: Flocks = Map(), batches = List<Batch>()
  var problems = read_medicines(tables.medicines, edit medicines)

  // A medicine that couldn't be read would be reported again for each treatment that uses it.
  if problems.is_empty() {
    problems += read_treatments(tables.treatments, medicines, edit flocks)
  }

  problems += read_stays(tables.stays, edit flocks)
  problems += read_batches(tables.batches, edit batches)
  if not problems.is_empty() { fail BadRecords { problems } }

  Records { flocks: flocks.values(), batches }
}

fn read_medicines(table: Table, edit medicines: Medicines) -> List<Text> {
  proved require medicines.is_empty()
  claim result.is_empty() == (table.is_whole() and are_valid_medicines(table.rows))
  claim if result.is_empty() { lists_medicines(medicines, table.rows) }

  table.each_row(row => {
    name = row.name("medicine")
    days = row.day_count("withdrawal_days")
    if medicines.get_or_insert(name.key, days) != days {
      fail BadRow { message: "{name.written} is listed above with different withdrawal_days" }
    }
  })
}

fn read_treatments(table: Table, medicines: Medicines, edit flocks: Flocks) -> List<Text> {
  table.each_row(row => {
    edit flock = flock_named(edit flocks, row.name("flock"))
    medicine = row.name("medicine")
    withdrawal_days = medicines.get(medicine.key)
      else fail BadRow { message: "{medicine.written} isn't in the medicines file" }
    (first_dose, last_dose) = day_range(row, "first_dose", "last_dose")
    flock.treatments.push(Treatment {
      medicine: medicine.written,
      first_dose,
      last_dose,
      withdrawal_days,
      line: row.line,
    })
  })
}

fn read_stays(table: Table, edit flocks: Flocks) -> List<Text> {
  table.each_row(row => {
    edit flock = flock_named(edit flocks, row.name("flock"))
    house = row.name("house")
    (moved_in, moved_out) = day_range(row, "moved_in", "moved_out")
    flock.stays.push(Stay { house, moved_in, moved_out, line: row.line })
  })
}

fn read_batches(table: Table, edit batches: List<Batch>) -> List<Text> {
  proved require batches.is_empty()
  claim result.is_empty() == (table.is_whole() and are_valid_batches(table.rows))
  claim if result.is_empty() { lists_batches(batches, table.rows) }

  var laid_from_by_label = Map<(Text, Day), Day>()
  problems = table.each_row(row => {
    invariant every label, laid_from in laid_from_by_label {
      any seen in table.rows {
        seen.key("house") == label.0
          and seen.date("collected") == label.1
          and first_laying_day(seen) == laid_from
      }
    }

    batch = batch_in(row)

    // Batches with one label can't be told apart, so they mustn't get different verdicts.
    label = (copy batch.house.key, batch.collected)
    if laid_from_by_label.get_or_insert(label, batch.laid_from) != batch.laid_from {
      fail BadRow { message: "this house and date are listed above with a different laid_from" }
    }

    batches.push(batch)
  })

  prove if problems.is_empty() { table.is_whole() }
  prove if problems.is_empty() {
    every row in table.rows { is_valid_batch(row) }
  }

  prove if problems.is_empty() {
    every batch in batches {
      laid_from_by_label.get((batch.house.key, batch.collected)) == batch.laid_from
    }
  }

  prove if problems.is_empty() { lists_batches(batches, table.rows) }
  prove if problems.is_empty() { are_valid_batches(table.rows) }
  prove if table.is_whole() and are_valid_batches(table.rows) { problems.is_empty() }
  problems
}

fn batch_in(row: Row) -> Batch {
  claim succeeds == is_valid_batch(row)
  claim if succeeds { spells_batch(row, result) }

  house = row.name("house")
  collected = row.day("collected")

  // Hens go on laying after a day's collection, so the next day's batch holds those eggs.
  laid_from = row.day_or_blank("laid_from")
    else Day.of(collected - 1)
    else fail BadRow { message: "collected has no day before it" }
  if laid_from > collected { fail BadRow { message: "collected is before laid_from" } }

  Batch { house, laid_from, collected }
}

fn flock_named(edit flocks: Flocks, name: Name) -> edit Flock {
  flocks.get_or_insert(name.key, Flock { name: name.written, stays: [], treatments: [] })
}

// The last day is none if it hasn't come yet.
fn day_range(row: Row, first_column: Str, last_column: Str) -> (Day, Day?) {
  first = row.day(first_column)
  last = row.day_or_blank(last_column)
  if last is some(day) and day < first {
    fail BadRow { message: "{last_column} is before {first_column}" }
  }

  (first, last)
}

spec fn are_valid_medicines(rows: [Row]) -> Bool {
  every row in rows {
    row.has_name("medicine") and row.count("withdrawal_days") is not none and every other in rows {
      if other.key("medicine") == row.key("medicine") {
        other.count("withdrawal_days") == row.count("withdrawal_days")
      }
    }
  }
}

spec fn lists_medicines(medicines: Medicines, rows: [Row]) -> Bool {
  (every row in rows {
    medicines.get(row.key("medicine")) is some(days) and row.count("withdrawal_days") == days
  })
    and every key, _ in medicines {
      any row in rows { row.key("medicine") == key }
    }
}

spec fn are_valid_batches(rows: [Row]) -> Bool {
  every row in rows {
    is_valid_batch(row) and every other in rows {
      if other.key("house") == row.key("house")
          and other.date("collected") == row.date("collected") {
        first_laying_day(other) == first_laying_day(row)
      }
    }
  }
}

const earliest_day = -719_528  // This is 0000-01-01.

spec fn is_valid_batch(row: Row) -> Bool {
  opaque
  row.has_name("house")
    and row.has_date_or_blank("laid_from")
    and row.date("collected") is some(collected)
    and earliest_day <= first_laying_day(row) <= collected
}

spec fn first_laying_day(row: Row) -> Int {
  row.date("laid_from") else ((row.date("collected") else 0) - 1)
}

spec fn lists_batches(batches: [Batch], rows: [Row]) -> Bool {
  batches.size == rows.size and every at, row in rows { spells_batch(row, batches[at]) }
}

spec fn spells_batch(row: Row, batch: Batch) -> Bool {
  row.spells("house", batch.house)
    and row.date("collected") == batch.collected
    and first_laying_day(row) == batch.laid_from
}
