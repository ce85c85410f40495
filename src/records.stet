// Turns the manager's four files into flocks and batches, or refuses all of them.
import ./farm { Batch, Day, Flock, Name, Stay, Treatment, WithdrawalDays }
import ./sheet { BadRow, Row, Sheet, Table }

pub data Sheets { medicines: Sheet, treatments: Sheet, stays: Sheet, batches: Sheet }
pub data Records { flocks: List<Flock>, batches: List<Batch> }
pub data BadRecords { problems: List<Text> }

// These are looked up by a name's key.
type Medicines = Map<Text, WithdrawalDays>
type Flocks = Map<Text, Flock>

data Tables { medicines: Table, treatments: Table, stays: Table, batches: Table }

fn tables_in(sheets: Sheets) -> Tables {
  Tables {
    medicines: sheets.medicines.table(["medicine", "withdrawal_days"]),
    treatments: sheets.treatments.table(["flock", "medicine", "first_dose", "last_dose"]),
    stays: sheets.stays.table(["flock", "house", "moved_in", "moved_out"]),
    batches: sheets.batches.table(["house", "collected", "laid_from"]),
  }
}

pub fn read_records(sheets: Sheets) -> Records {
  tables = tables_in(sheets)
  var medicines: Medicines = Map(), flocks: Flocks = Map(), batches = List<Batch>()
  var problems = read_medicines(tables.medicines, edit medicines)

  // A medicine that couldn't be read would be reported again for each treatment that uses it.
  if problems.is_empty() {
    problems += read_treatments(tables.treatments, medicines, edit flocks)
  }

  problems += read_stays(tables.stays, edit flocks)
  problems += read_batches(tables.batches, edit batches)
  if not problems.is_empty() { fail BadRecords { problems } }

  Records { flocks: flocks.values(), batches }
}

fn read_medicines(table: Table, edit medicines: Medicines) -> List<Text> {
  table.each_row(row => {
    name = row.name("medicine")
    days = row.day_count("withdrawal_days")
    if medicines.get_or_insert(name.key, days) != days {
      fail BadRow { message: "{name.written} is listed above with different withdrawal_days" }
    }
  })
}

fn read_treatments(table: Table, medicines: Medicines, edit flocks: Flocks) -> List<Text> {
  table.each_row(row => {
    edit flock = flock_named(edit flocks, row.name("flock"))
    medicine = row.name("medicine")
    withdrawal_days = medicines.get(medicine.key)
      else fail BadRow { message: "{medicine.written} isn't in the medicines file" }
    (first_dose, last_dose) = day_range(row, "first_dose", "last_dose")
    flock.treatments.push(Treatment {
      medicine: medicine.written,
      first_dose,
      last_dose,
      withdrawal_days,
      line: row.line,
    })
  })
}

fn read_stays(table: Table, edit flocks: Flocks) -> List<Text> {
  table.each_row(row => {
    edit flock = flock_named(edit flocks, row.name("flock"))
    house = row.name("house")
    (moved_in, moved_out) = day_range(row, "moved_in", "moved_out")
    flock.stays.push(Stay { house, moved_in, moved_out, line: row.line })
  })
}

fn read_batches(table: Table, edit batches: List<Batch>) -> List<Text> {
  var laid_from_by_label = Map<(Text, Day), Day>()
  table.each_row(row => {
    batch = batch_in(row)

    // Batches with one label can't be told apart, so they mustn't get different verdicts.
    label = (copy batch.house.key, batch.collected)
    if laid_from_by_label.get_or_insert(label, batch.laid_from) != batch.laid_from {
      fail BadRow { message: "this house and date are listed above with a different laid_from" }
    }

    batches.push(batch)
  })
}

fn batch_in(row: Row) -> Batch {
  house = row.name("house")
  collected = row.day("collected")

  // Hens go on laying after a day's collection, so the next day's batch holds those eggs.
  laid_from = row.day_or_blank("laid_from")
    else Day.of(collected - 1)
    else fail BadRow { message: "collected has no day before it" }
  if laid_from > collected { fail BadRow { message: "collected is before laid_from" } }

  Batch { house, laid_from, collected }
}

fn flock_named(edit flocks: Flocks, name: Name) -> edit Flock {
  flocks.get_or_insert(name.key, Flock { name: name.written, stays: [], treatments: [] })
}

// The last day is none if it hasn't come yet.
fn day_range(row: Row, first_column: Str, last_column: Str) -> (Day, Day?) {
  first = row.day(first_column)
  last = row.day_or_blank(last_column)
  if last is some(day) and day < first {
    fail BadRow { message: "{last_column} is before {first_column}" }
  }

  (first, last)
}
