// Reads the transfers' rows, and checks them against the flocks' stays and treatments. The spec
// functions at the end deliberately call none of the code above them.
import ../birds { are_sound, has_nothing_after }
import ../days { Days }
import ../farm { Day, Flock, FlockId, Name, Transfer }
import ../rules { has_stay_on }
import ../sheet { BadRow, Row, Table }

// The flocks that receive birds, by their names' keys, with the days on which they do.
type Receipts = Set<(Text, Day)>

// `flocks` are looked up by a name's key. Returns a message for each mistake.
pub fn read_transfers(
  table: Table,
  flocks: Map<Text, Flock>,
  edit transfers: List<Transfer>,
) -> List<Text> {
  proved require transfers.is_empty()
  claim result.is_empty()
    == (table.is_whole() and every row in table.rows { fits(row, table.rows, flocks) })
  claim if result.is_empty() { are_spelled(transfers, table.rows, flocks) }
  claim if result.is_empty() { are_sound(transfers, flocks.values()) }

  receipts = receipts_in(table.rows)
  housed = days_housed_by_flock(flocks)
  problems = table.each_row(row => {
    transfer = transfer_in(row, flocks, housed, receipts)
    prove fits(row, table.rows, flocks)
    transfers.push(transfer)
  })

  // This saves a long search.
  prove if problems.is_empty() { are_spelled(transfers, table.rows, flocks) }
  proof if problems.is_empty() { fitting_rows_are_sound(table.rows, flocks, transfers) }
  problems
}

// A row with a bad receiver or date is left out, and refused later.
fn receipts_in(rows: [Row]) -> Receipts {
  claim lists_receipts(result, rows)

  var receipts: Receipts = Set()
  for row in rows {
    receiver = row.name("to_flock") catch _ { continue }
    date = row.day("date") catch _ { continue }
    receipts.add((copy receiver.key, date))
  }

  receipts
}

// The days that each flock's stays cover, by its position.
fn days_housed_by_flock(flocks: Map<Text, Flock>) -> List<Days> {
  claim lists_days_housed(result, flocks)

  List.filled_by(flocks.size, id => flocks.value_at(id).days_housed())
}

fn transfer_in(row: Row, flocks: Map<Text, Flock>, housed: [Days], receipts: Receipts) -> Transfer {
  proved require lists_days_housed(housed, flocks)
  claim succeeds
    == (has_valid_cells(row)
      and row.date("date") is some(date)
      and is_housed(flocks, row.key("from_flock"), date)
      and is_housed(flocks, row.key("to_flock"), date)
      and if row.key("birds") == "all" {
        is_done_by(flocks, row.key("from_flock"), date)
          and not receipts.has((row.key("from_flock"), Day(date)))
      })

  claim if succeeds { spells(row, result, flocks) }

  from = row.name("from_flock")
  to = row.name("to_flock")
  date = row.day("date")
  is_all = gives_all(row)
  if from.key == to.key {
    fail BadRow { message: "from_flock and to_flock are the same flock" }
  }

  ids = (housed_flock(flocks, housed, from, date), housed_flock(flocks, housed, to, date))
  (giver, receiver) = match ids {
    (some(giver), some(receiver)) => (giver, receiver)
    (none, some(_)) => fail no_stay(from.written)
    (some(_), none) => fail no_stay(to.written)
    (none, none) => fail no_stay("{from.written} or flock {to.written}")
  }

  if is_all
      and sign_of_life(flocks.value_at(giver), date, receipts.has((from.key, date))) is some(sign) {
    fail BadRow { message: "birds is all, but flock {from.written} {sign}" }
  }

  Transfer { giver, receiver, date, is_all, line: row.line }
}

fn gives_all(row: Row) -> Bool {
  birds = row.name("birds")
  if birds.key != "some" and birds.key != "all" {
    fail BadRow { message: "birds has to be some or all, not \"{birds.written}\"" }
  }

  birds.key == "all"
}

fn housed_flock(flocks: Map<Text, Flock>, housed: [Days], name: Name, day: Day) -> FlockId? {
  proved require lists_days_housed(housed, flocks)
  claim (result is not none) == is_housed(flocks, name.key, day)
  claim if result is some(id) { id < flocks.size and flocks.key_at(id) == name.key }

  id = try flocks.position(name.key)
  if housed[id].has(day) { id } else { none }
}

fn no_stay(flock: Str) -> BadRow {
  BadRow { message: "no stay of flock {flock} covers the date" }
}

// Says why the flock may still have birds when the day is over.
fn sign_of_life(flock: Flock, day: Day, receives_birds: Bool) -> Text? {
  claim (result is none) == (has_nothing_after(flock, day) and not receives_birds)

  if flock.stays.first_where(stay => not stay.ends_by(day)) is some(stay) {
    return "has a stay that's open or ends later (stays line {stay.line})"
  }

  if flock.treatments.first_where(treatment => treatment.first_dose > day) is some(treatment) {
    return "has a later first_dose (treatments line {treatment.line})"
  }

  if receives_birds { "receives birds that day" } else { none }
}

proof fn fitting_rows_are_sound(rows: [Row], flocks: Map<Text, Flock>, transfers: [Transfer]) {
  require are_spelled(transfers, rows, flocks), every row in rows { fits(row, rows, flocks) }
  claim are_sound(transfers, flocks.values())
}

pub spec fn has_valid_cells(row: Row) -> Bool {
  row.has_name("from_flock")
    and row.has_name("to_flock")
    and row.key("from_flock") != row.key("to_flock")
    and row.has_name("birds")
    and (row.key("birds") == "some" or row.key("birds") == "all")
}

pub spec fn fits(row: Row, rows: [Row], flocks: Map<Text, Flock>) -> Bool {
  giver = row.key("from_flock")
  has_valid_cells(row)
    and row.date("date") is some(date)
    and is_housed(flocks, giver, date)
    and is_housed(flocks, row.key("to_flock"), date)
    and if row.key("birds") == "all" {
      is_done_by(flocks, giver, date) and not receives(rows, giver, date)
    }
}

pub spec fn are_spelled(transfers: [Transfer], rows: [Row], flocks: Map<Text, Flock>) -> Bool {
  transfers.size == rows.size and every at, row in rows { spells(row, transfers[at], flocks) }
}

pub spec fn spells(row: Row, transfer: Transfer, flocks: Map<Text, Flock>) -> Bool {
  transfer.giver < flocks.size
    and transfer.receiver < flocks.size
    and flocks.key_at(transfer.giver) == row.key("from_flock")
    and flocks.key_at(transfer.receiver) == row.key("to_flock")
    and row.date("date") == transfer.date
    and transfer.is_all == (row.key("birds") == "all")
    and transfer.line == row.line
}

pub spec fn is_housed(flocks: Map<Text, Flock>, key: Text, day: Int) -> Bool {
  flocks.get(key) is some(flock) and has_stay_on(flock, day)
}

pub spec fn is_done_by(flocks: Map<Text, Flock>, key: Text, day: Int) -> Bool {
  if flocks.get(key) is some(flock) { has_nothing_after(flock, day) }
}

pub spec fn receives(rows: [Row], key: Text, day: Int) -> Bool {
  any row in rows {
    row.has_name("to_flock") and row.key("to_flock") == key and row.date("date") == day
  }
}

spec fn lists_receipts(receipts: Receipts, rows: [Row]) -> Bool {
  every receipt: (Text, Day) {
    receipts.has(receipt) == receives(rows, receipt.0, receipt.1)
  }
}

spec fn lists_days_housed(housed: [Days], flocks: Map<Text, Flock>) -> Bool {
  opaque
  housed.size == flocks.size and every id, days in housed {
    every day: Day { days.holds(day) == has_stay_on(flocks.value_at(id), day) }
  }
}
