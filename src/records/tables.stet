// The manager's files, and the columns that are read from each.
import ../sheet { Sheet, Table }

pub data Sheets {
  medicines: Sheet,
  treatments: Sheet,
  stays: Sheet,
  batches: Sheet,
  houses: Sheet,
  transfers: Sheet? = none,
}

// A reader that takes all of these reads only one. The rest are for its claims to name.
pub data Tables {
  medicines: Table,
  treatments: Table,
  stays: Table,
  batches: Table,
  houses: Table,
  transfers: Table,
}

// This lists every column that's read.
pub fn tables_in(sheets: Sheets) -> Tables {
  Tables {
    medicines: sheets.medicines.table(["medicine", "withdrawal_days"]),
    treatments: sheets.treatments.table(
      ["flock", "medicine", "first_dose", "last_dose"],
      optional: ["withdrawal_days"],
    ),
    stays: sheets.stays.table(["flock", "house", "moved_in", "moved_out"]),
    batches: sheets.batches.table(["house", "collected", "laid_from"]),
    houses: sheets.houses.table(["house"]),
    transfers: sheets.transfers?.table(["from_flock", "to_flock", "date", "birds"])
      else Table.empty(),
  }
}
