// Turns the manager's files into flocks, transfers and batches, or refuses all of them. The spec
// functions at the end say what the rows mean, and deliberately call none of the code above them.
import ./birds
import ./farm { Batch, Flock, Transfer }
import ./records/batches { are_valid_batches, lists_batches, read_batches }
import ./records/flocks { Flocks }
import ./records/houses { Houses, are_valid_houses, is_listed, read_houses }
import ./records/medicines { Medicines, are_valid_medicines, read_medicines }
import ./records/stays {
  are_valid_stays, has_one_house_a_night, has_only_own_stays, has_stay, read_stays,
  valid_stays_agree,
}
import ./records/tables { Sheets, Tables, tables_in }
import ./records/transfers {
  are_valid_transfers, flocks_stand_for_rows, lists_transfers, read_transfers,
}
import ./records/treatments {
  are_treatments_filed, has_only_own_treatments, has_treatment, is_valid_treatment, read_treatments,
}
import ./sheet { Row, key_of }

// Each flock has only the treatments that were given to it. `birds.follow` adds the rest.
pub data Records { flocks: List<Flock>, transfers: List<Transfer>, batches: List<Batch> }
pub data BadRecords { problems: List<Text> }

pub fn read_records(sheets: Sheets) -> Records {
  claim succeeds == are_valid(tables_in(sheets))
  claim if succeeds { is_faithful(result, tables_in(sheets)) }
  claim if succeeds { birds.are_sound(result.transfers, result.flocks) }

  // No verdict rests on a house that the manager didn't list, whichever row names it.
  claim if succeeds {
    has_only_listed_houses(result, tables_in(sheets).houses.rows)
  }

  // Nor is there any verdict while the rows put a flock in two houses at once.
  claim if succeeds { has_one_house_a_night(tables_in(sheets).stays.rows) }

  tables = tables_in(sheets)
  var medicines: Medicines = Map(), houses: Houses = Set()
  var flocks: Flocks = Map(), transfers = List<Transfer>(), batches = List<Batch>()
  var problems = read_medicines(tables.medicines, edit medicines)

  // A medicine that couldn't be read would be reported again for each treatment that uses it.
  if problems.is_empty() { problems += read_treatments(tables, medicines, edit flocks) }

  // So would a house, for each stay and batch in it.
  house_problems = read_houses(tables.houses, edit houses)
  if not house_problems.is_empty() { fail BadRecords { problems: problems + house_problems } }

  stay_problems = read_stays(tables, houses, edit flocks)
  problems += stay_problems
  problems += read_batches(tables, houses, edit batches)

  // And so would a stay, for each transfer on one of its days.
  if stay_problems.is_empty() {
    prove if problems.is_empty() { are_treatments_filed(flocks, tables) }
    proof if problems.is_empty() { flocks_stand_for_rows(flocks, tables) }
    problems += read_transfers(tables.transfers, flocks, edit transfers)
  }

  if not problems.is_empty() { fail BadRecords { problems } }

  prove every row in tables.treatments.rows {
    flocks.get(row.key("flock")) is some(flock) and has_treatment(flock, row, tables)
  }

  proof valid_stays_agree(tables)
  prove every _, flock in flocks { flocks.values().has(flock) }
  Records { flocks: flocks.values(), transfers, batches }
}

pub spec fn are_valid(tables: Tables) -> Bool {
  tables.medicines.is_whole()
    and tables.treatments.is_whole()
    and tables.stays.is_whole()
    and tables.batches.is_whole()
    and tables.houses.is_whole()
    and are_valid_medicines(tables.medicines.rows)
    and are_valid_houses(tables.houses.rows)
    and (every row in tables.treatments.rows { is_valid_treatment(row, tables) })
    and are_valid_stays(tables)
    and are_valid_batches(tables)
    and are_valid_transfers(tables)
}

// Each row reaches the one flock that has its name, and no flock has anything else.
pub spec fn is_faithful(records: Records, tables: Tables) -> Bool {
  flocks = records.flocks
  has_unique_names = every at, flock in flocks {
    every other in flocks[..at] { key_of(other.name) != key_of(flock.name) }
  }

  has_every_treatment = every row in tables.treatments.rows {
    any flock in flocks { has_treatment(flock, row, tables) }
  }

  has_every_stay = every row in tables.stays.rows {
    any flock in flocks { has_stay(flock, row) }
  }

  has_nothing_else = every flock in flocks {
    has_only_own_treatments(flock, tables) and has_only_own_stays(flock, tables)
  }

  has_unique_names
    and has_every_treatment
    and has_every_stay
    and has_nothing_else
    and lists_batches(records.batches, tables.batches.rows)
    and lists_transfers(records.transfers, flocks, tables.transfers.rows)
}

spec fn has_only_listed_houses(records: Records, rows: [Row]) -> Bool {
  (every batch in records.batches { is_listed(rows, batch.house.key) })
    and every flock in records.flocks {
      every stay in flock.stays { is_listed(rows, stay.house.key) }
    }
}
