// Reads the transfers' rows, and checks them against the flocks' stays and treatments.
import ./farm { Day, Flock, FlockId, Name, Transfer }
import ./sheet { BadRow, Row, Table }

// The flocks that receive birds, by their names' keys, with the days on which they do.
type Receipts = Set<(Text, Day)>

// `flocks` are looked up by a name's key. Returns a message for each mistake.
pub fn read_transfers(
  table: Table,
  flocks: Map<Text, Flock>,
  edit transfers: List<Transfer>,
) -> List<Text> {
  receipts = receipts_in(table.rows)
  table.each_row(row => transfers.push(transfer_in(row, flocks, receipts)))
}

// A row with a bad receiver or date is left out, and refused later.
fn receipts_in(rows: [Row]) -> Receipts {
  var receipts: Receipts = Set()
  for row in rows {
    receiver = row.name("to_flock") catch _ { continue }
    date = row.day("date") catch _ { continue }
    receipts.add((copy receiver.key, date))
  }

  receipts
}

fn transfer_in(row: Row, flocks: Map<Text, Flock>, receipts: Receipts) -> Transfer {
  from = row.name("from_flock")
  to = row.name("to_flock")
  date = row.day("date")
  is_all = gives_all(row)
  if from.key == to.key {
    fail BadRow { message: "from_flock and to_flock are the same flock" }
  }

  (giver, receiver) = match (housed_flock(flocks, from, date), housed_flock(flocks, to, date)) {
    (some(giver), some(receiver)) => (giver, receiver)
    (none, some(_)) => fail no_stay(from.written)
    (some(_), none) => fail no_stay(to.written)
    (none, none) => fail no_stay("{from.written} or flock {to.written}")
  }

  if is_all
      and sign_of_life(flocks.value_at(giver), date, receipts.has((from.key, date))) is some(sign) {
    fail BadRow { message: "birds is all, but flock {from.written} {sign}" }
  }

  Transfer { giver, receiver, date, is_all, line: row.line }
}

fn gives_all(row: Row) -> Bool {
  birds = row.name("birds")
  if birds.key != "some" and birds.key != "all" {
    fail BadRow { message: "birds has to be some or all, not \"{birds.written}\"" }
  }

  birds.key == "all"
}

fn housed_flock(flocks: Map<Text, Flock>, name: Name, day: Day) -> FlockId? {
  id = try flocks.position(name.key)
  if flocks.value_at(id).stays.any(stay => stay.covers(day)) { id } else { none }
}

fn no_stay(flock: Str) -> BadRow {
  BadRow { message: "no stay of flock {flock} covers the date" }
}

// Says why the flock may still have birds when the day is over.
fn sign_of_life(flock: Flock, day: Day, receives_birds: Bool) -> Text? {
  if flock.stays.first_where(stay => not stay.ends_by(day)) is some(stay) {
    return "has a stay that's open or ends later (stays line {stay.line})"
  }

  if flock.treatments.first_where(treatment => treatment.first_dose > day) is some(treatment) {
    return "has a later first_dose (treatments line {treatment.line})"
  }

  if receives_birds { "receives birds that day" } else { none }
}
