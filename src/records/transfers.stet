// Reads the transfers' rows, and checks them against the flocks' stays and treatments. The spec
// functions at the end deliberately call none of the code above them.
import ../birds { are_sound, has_nothing_after }
import ../days { Days }
import ../farm { Day, Flock, FlockId, Name, Transfer }
import ../rules { has_stay_on }
import ../sheet { BadRow, Row, Table, key_of }
import ./flocks { Flocks }
import ./stays { are_stays_filed, are_valid_stays }
import ./tables { Tables }
import ./treatments { are_treatments_filed }

// The flocks that receive birds, by their names' keys, with the days on which they do.
type Receipts = Set<(Text, Day)>

// Returns a message for each mistake.
pub fn read_transfers(table: Table, flocks: Flocks, edit transfers: List<Transfer>) -> List<Text> {
  proved require transfers.is_empty()
  claim result.is_empty()
    == (table.is_whole() and every row in table.rows { fits(row, table.rows, flocks) })
  claim if result.is_empty() { are_spelled(transfers, table.rows, flocks) }
  claim if result.is_empty() { are_sound(transfers, flocks.values()) }

  receipts = receipts_in(table.rows)
  housed = days_housed_by_flock(flocks)
  problems = table.each_row(row => {
    transfer = transfer_in(row, flocks, housed, receipts)
    prove fits(row, table.rows, flocks)
    transfers.push(transfer)
  })

  // This saves a long search.
  prove if problems.is_empty() { are_spelled(transfers, table.rows, flocks) }
  proof if problems.is_empty() { fitting_rows_are_sound(table.rows, flocks, transfers) }
  problems
}

// A row with a bad receiver or date is left out, and refused later.
fn receipts_in(rows: [Row]) -> Receipts {
  claim lists_receipts(result, rows)

  var receipts: Receipts = Set()
  for row in rows {
    receiver = row.name("to_flock") catch _ { continue }
    date = row.day("date") catch _ { continue }
    receipts.add((copy receiver.key, date))
  }

  receipts
}

// The days that each flock's stays cover, by its position.
fn days_housed_by_flock(flocks: Flocks) -> List<Days> {
  claim lists_days_housed(result, flocks)

  List.filled_by(flocks.size, id => flocks.value_at(id).days_housed())
}

fn transfer_in(row: Row, flocks: Flocks, housed: [Days], receipts: Receipts) -> Transfer {
  proved require lists_days_housed(housed, flocks)
  claim succeeds
    == (has_valid_cells(row)
      and row.date("date") is some(date)
      and is_housed(flocks, row.key("from_flock"), date)
      and is_housed(flocks, row.key("to_flock"), date)
      and if row.key("birds") == "all" {
        is_done_by(flocks, row.key("from_flock"), date)
          and not receipts.has((row.key("from_flock"), Day(date)))
      })

  claim if succeeds { spells(row, result, flocks) }

  from = row.name("from_flock")
  to = row.name("to_flock")
  date = row.day("date")
  is_all = gives_all(row)
  if from.key == to.key {
    fail BadRow { message: "from_flock and to_flock are the same flock" }
  }

  ids = (housed_flock(flocks, housed, from, date), housed_flock(flocks, housed, to, date))
  (giver, receiver) = match ids {
    (some(giver), some(receiver)) => (giver, receiver)
    (none, some(_)) => fail no_stay(from.written)
    (some(_), none) => fail no_stay(to.written)
    (none, none) => fail no_stay("{from.written} or flock {to.written}")
  }

  if is_all
      and sign_of_life(flocks.value_at(giver), date, receipts.has((from.key, date))) is some(sign) {
    fail BadRow { message: "birds is all, but flock {from.written} {sign}" }
  }

  Transfer { giver, receiver, date, is_all, line: row.line }
}

fn gives_all(row: Row) -> Bool {
  birds = row.name("birds")
  if birds.key != "some" and birds.key != "all" {
    fail BadRow { message: "birds has to be some or all, not \"{birds.written}\"" }
  }

  birds.key == "all"
}

fn housed_flock(flocks: Flocks, housed: [Days], name: Name, day: Day) -> FlockId? {
  proved require lists_days_housed(housed, flocks)
  claim (result is not none) == is_housed(flocks, name.key, day)
  claim if result is some(id) { id < flocks.size and flocks.key_at(id) == name.key }

  id = try flocks.position(name.key)
  if housed[id].has(day) { id } else { none }
}

fn no_stay(flock: Str) -> BadRow {
  BadRow { message: "no stay of flock {flock} covers the date" }
}

// Says why the flock may still have birds when the day is over.
fn sign_of_life(flock: Flock, day: Day, receives_birds: Bool) -> Text? {
  claim (result is none) == (has_nothing_after(flock, day) and not receives_birds)

  if flock.stays.first_where(stay => not stay.ends_by(day)) is some(stay) {
    return "has a stay that's open or ends later (stays line {stay.line})"
  }

  if flock.treatments.first_where(treatment => treatment.first_dose > day) is some(treatment) {
    return "has a later first_dose (treatments line {treatment.line})"
  }

  if receives_birds { "receives birds that day" } else { none }
}

proof fn fitting_rows_are_sound(rows: [Row], flocks: Flocks, transfers: [Transfer]) {
  require are_spelled(transfers, rows, flocks), every row in rows { fits(row, rows, flocks) }
  claim are_sound(transfers, flocks.values())
}

// A transfer fits the flocks just when it fits the rows that they were read from.
pub proof fn flocks_stand_for_rows(flocks: Flocks, tables: Tables) {
  require are_treatments_filed(flocks, tables)
  require are_stays_filed(flocks, tables), are_valid_stays(tables)
  claim are_valid_transfers(tables)
    == (tables.transfers.is_whole()
      and every row in tables.transfers.rows { fits(row, tables.transfers.rows, flocks) })

  prove every row in tables.transfers.rows {
    fits(row, tables.transfers.rows, flocks) == is_valid_transfer(row, tables)
  } by {
    if row.date("date") is some(date) {
      flock_stands_for_rows(flocks, tables, row.key("from_flock"), date)
      flock_stands_for_rows(flocks, tables, row.key("to_flock"), date)
    }
  }
}

proof fn flock_stands_for_rows(flocks: Flocks, tables: Tables, key: Text, day: Int) {
  require are_treatments_filed(flocks, tables)
  require are_stays_filed(flocks, tables), are_valid_stays(tables)
  claim is_housed(flocks, key, day) == has_stay_row(tables.stays.rows, key, day)
  claim is_done_by(flocks, key, day) == has_no_row_after(tables, key, day)
}

pub spec fn are_valid_transfers(tables: Tables) -> Bool {
  tables.transfers.is_whole()
    and every row in tables.transfers.rows { is_valid_transfer(row, tables) }
}

spec fn is_valid_transfer(row: Row, tables: Tables) -> Bool {
  giver = row.key("from_flock")
  has_valid_cells(row)
    and row.date("date") is some(date)
    and has_stay_row(tables.stays.rows, giver, date)
    and has_stay_row(tables.stays.rows, row.key("to_flock"), date)
    and if row.key("birds") == "all" {
      has_no_row_after(tables, giver, date) and not receives(tables.transfers.rows, giver, date)
    }
}

spec fn has_stay_row(rows: [Row], flock_key: Text, day: Int) -> Bool {
  any row in rows {
    row.key("flock") == flock_key
      and row.date("moved_in") is some(moved_in)
      and moved_in <= day <= (row.date("moved_out") else day)
  }
}

spec fn has_no_row_after(tables: Tables, flock_key: Text, day: Int) -> Bool {
  has_no_later_stay = every row in tables.stays.rows {
    if row.key("flock") == flock_key {
      row.date("moved_out") is some(moved_out) and moved_out <= day
    }
  }

  has_no_later_stay and every row in tables.treatments.rows {
    if row.key("flock") == flock_key {
      row.date("first_dose") is some(first_dose) and first_dose <= day
    }
  }
}

pub spec fn lists_transfers(transfers: [Transfer], flocks: [Flock], rows: [Row]) -> Bool {
  opaque
  transfers.size == rows.size
    and every at, row in rows { spells_transfer(row, transfers[at], flocks) }
}

spec fn spells_transfer(row: Row, transfer: Transfer, flocks: [Flock]) -> Bool {
  transfer.giver < flocks.size
    and transfer.receiver < flocks.size
    and key_of(flocks[transfer.giver].name) == row.key("from_flock")
    and key_of(flocks[transfer.receiver].name) == row.key("to_flock")
    and row.date("date") == transfer.date
    and transfer.is_all == (row.key("birds") == "all")
    and transfer.line == row.line
}

spec fn has_valid_cells(row: Row) -> Bool {
  row.has_name("from_flock")
    and row.has_name("to_flock")
    and row.key("from_flock") != row.key("to_flock")
    and row.has_name("birds")
    and (row.key("birds") == "some" or row.key("birds") == "all")
}

// The same rule as `is_valid_transfer`, of the flocks as they were read. It's needed because the
// transfers are checked even if a treatment's row couldn't be read.
spec fn fits(row: Row, rows: [Row], flocks: Flocks) -> Bool {
  giver = row.key("from_flock")
  has_valid_cells(row)
    and row.date("date") is some(date)
    and is_housed(flocks, giver, date)
    and is_housed(flocks, row.key("to_flock"), date)
    and if row.key("birds") == "all" {
      is_done_by(flocks, giver, date) and not receives(rows, giver, date)
    }
}

spec fn are_spelled(transfers: [Transfer], rows: [Row], flocks: Flocks) -> Bool {
  transfers.size == rows.size and every at, row in rows { spells(row, transfers[at], flocks) }
}

spec fn spells(row: Row, transfer: Transfer, flocks: Flocks) -> Bool {
  transfer.giver < flocks.size
    and transfer.receiver < flocks.size
    and flocks.key_at(transfer.giver) == row.key("from_flock")
    and flocks.key_at(transfer.receiver) == row.key("to_flock")
    and row.date("date") == transfer.date
    and transfer.is_all == (row.key("birds") == "all")
    and transfer.line == row.line
}

spec fn is_housed(flocks: Flocks, key: Text, day: Int) -> Bool {
  flocks.get(key) is some(flock) and has_stay_on(flock, day)
}

spec fn is_done_by(flocks: Flocks, key: Text, day: Int) -> Bool {
  if flocks.get(key) is some(flock) { has_nothing_after(flock, day) }
}

spec fn receives(rows: [Row], key: Text, day: Int) -> Bool {
  any row in rows {
    row.has_name("to_flock") and row.key("to_flock") == key and row.date("date") == day
  }
}

spec fn lists_receipts(receipts: Receipts, rows: [Row]) -> Bool {
  every receipt: (Text, Day) {
    receipts.has(receipt) == receives(rows, receipt.0, receipt.1)
  }
}

spec fn lists_days_housed(housed: [Days], flocks: Flocks) -> Bool {
  opaque
  housed.size == flocks.size and every id, days in housed {
    every day: Day { days.holds(day) == has_stay_on(flocks.value_at(id), day) }
  }
}
