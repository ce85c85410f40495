// Reads the stays' rows, gives each to its flock, and refuses those that clash. The spec functions
// at the end deliberately call none of the code above them.
import ../farm { Day, Flock, Name, Stay }
import ../sheet { BadRow, Row, Table, key_of }
import ./clashes { Clashes, are_clashes_among, clash, clashes_among }
import ./flocks { Flocks, flock_named }
import ./houses { Houses, house_in, is_listed, lists_houses }
import ./tables { Tables }

// What came of reading one row. The flock is named as that row spells it.
type Reading = sound(flock: Name, stay: Stay) | bad(BadRow)

// Returns one message for each stay that's a bad row or is in a clash, in the file's order.
pub fn read_stays(tables: Tables, houses: Houses, edit flocks: Flocks) -> List<Text> {
  proved require lists_houses(houses, tables.houses.rows)
  proved require every key, flock in flocks { key_of(flock.name) == key and flock.stays.is_empty() }
  claim result.is_empty() == (tables.stays.is_whole() and are_valid_stays(tables))
  claim are_stays_filed(flocks, tables)
  claim keeps_treatments(flocks, old flocks)

  // A stay can clash with a later row's, so all of them are filed before any is judged.
  readings = tables.stays.rows.map(row => Reading.of(row, tables, houses))
  file_stays(readings, tables, edit flocks)
  mistakes = mistakes_in(readings, tables, flocks)
  problems_in(tables.stays, mistakes)
}

fn Reading.of(row: Row, tables: Tables, houses: Houses) -> Reading {
  proved require lists_houses(houses, tables.houses.rows)
  claim is_reading_of(result, row, tables)

  flock = row.name("flock") catch e { return :bad(e) }
  stay = stay_in(row, houses) catch e { return :bad(e) }
  :sound(flock, stay)
}

fn stay_in(row: Row, houses: Houses) -> Stay {
  claim succeeds
    == (row.has_name("house")
      and houses.has(row.key("house"))
      and row.has_day_range("moved_in", "moved_out"))
  claim if succeeds { spells_stay(row, result) }

  house = house_in(row, houses)
  (moved_in, moved_out) = row.day_range("moved_in", "moved_out")
  Stay { house, moved_in, moved_out, line: row.line }
}

fn file_stays(readings: [Reading], tables: Tables, edit flocks: Flocks) {
  proved require are_readings_of(readings, tables)
  proved require every key, flock in flocks { key_of(flock.name) == key and flock.stays.is_empty() }
  claim are_stays_filed(flocks, tables)
  claim keeps_treatments(flocks, old flocks)

  spec rows = tables.stays.rows
  for at, reading in readings {
    invariant every key, flock in flocks { key_of(flock.name) == key }
    invariant every _, flock in flocks { has_only_own_stays(flock, tables) }
    invariant every done in rows[..at] {
      if is_valid_stay(done, tables) {
        flocks.get(done.key("flock")) is some(flock) and has_stay(flock, done)
      }
    }

    prove is_reading_of(reading, rows[at], tables)
    :sound(name, stay) = reading else continue
    flock_named(edit flocks, name).stays.push(stay)
    prove flocks.get(rows[at].key("flock")) is some(flock) and has_stay(flock, rows[at])
  }
}

// What's wrong with each row, if anything.
fn mistakes_in(readings: [Reading], tables: Tables, flocks: Flocks) -> List<BadRow?> {
  proved require are_readings_of(readings, tables), are_stays_filed(flocks, tables)
  claim result.size == tables.stays.rows.size
  claim every at, row in tables.stays.rows {
    (result[at] is none) == (is_valid_stay(row, tables) and not is_in_clash(row, tables))
  }

  spec rows = tables.stays.rows
  clashes = List.filled_by(flocks.size, id => clashes_among(flocks.value_at(id).stays))

  var mistakes = List<BadRow?>()
  for at, reading in readings {
    invariant mistakes.size == at
    invariant every done, row in rows[..at] {
      (mistakes[done] is none) == (is_valid_stay(row, tables) and not is_in_clash(row, tables))
    }

    prove is_reading_of(reading, rows[at], tables)
    match reading {
      :bad(mistake) => mistakes.push(mistake)
      :sound(name, stay) => {
        proof stay_stands_for_row(flocks, tables, rows[at], stay)
        mistakes.push(clash_of(name, stay, flocks, clashes))
      }
    }
  }

  mistakes
}

// `clashes` has each flock's, by its position.
fn clash_of(name: Name, stay: Stay, flocks: Flocks, clashes: [Clashes]) -> BadRow? {
  proved require lists_clashes(clashes, flocks)
  proved require flocks.get(name.key) is some(flock) and flock.stays.has(stay)
  claim flocks.get(name.key) is some(flock)
    and (result is not none) == any other in flock.stays { clash(stay, other) }

  id = flocks.position(name.key) else panic("every stay that could be read has its flock")
  other = try clashes[id].get(stay)
  BadRow {
    message: "flock {name.written} can't be in both {stay.house.written} and "
      + "{other.house.written} (stays line {other.line}) at once",
  }
}

fn problems_in(table: Table, mistakes: [BadRow?]) -> List<Text> {
  proved require mistakes.size == table.rows.size
  claim result.is_empty() == (table.is_whole() and every mistake in mistakes { mistake is none })

  table.each_position(at => {
    if mistakes[at] is some(mistake) { fail mistake }
  })
}

pub proof fn valid_stays_agree(tables: Tables) {
  require are_valid_stays(tables)
  claim has_one_house_a_night(tables.stays.rows)
}

// A stay clashes with another of its flock's just when its row clashes with another row.
proof fn stay_stands_for_row(flocks: Flocks, tables: Tables, row: Row, stay: Stay) {
  require are_stays_filed(flocks, tables), tables.stays.rows.has(row)
  require is_valid_stay(row, tables), spells_stay(row, stay)
  claim flocks.get(row.key("flock")) is some(flock)
    and flock.stays.has(stay)
    and is_in_clash(row, tables) == any other in flock.stays { clash(stay, other) }

  if flocks.get(row.key("flock")) is some(flock) {
    prove every other in flock.stays {
      every other_row in tables.stays.rows {
        if other_row.key("flock") == row.key("flock") and spells_stay(other_row, other) {
          rows_clash(row, other_row) == clash(stay, other)
        }
      }
    }
  }
}

// Wherever a row has a flock spend a night, every other row that covers that night agrees.
pub spec fn has_one_house_a_night(rows: [Row]) -> Bool {
  opaque
  every row in rows {
    every other in rows {
      every night: Day {
        if row.key("flock") == other.key("flock")
            and covers_night(row, night)
            and covers_night(other, night) {
          row.key("house") == other.key("house")
        }
      }
    }
  }
}

spec fn covers_night(stay: Row, night: Int) -> Bool {
  stay.date("moved_in") is some(moved_in)
    and moved_in <= night < (stay.date("moved_out") else (night + 1))
}

pub spec fn are_valid_stays(tables: Tables) -> Bool {
  every row in tables.stays.rows { is_valid_stay(row, tables) and not is_in_clash(row, tables) }
}

pub spec fn is_valid_stay(row: Row, tables: Tables) -> Bool {
  row.has_name("flock")
    and row.has_name("house")
    and is_listed(tables.houses.rows, row.key("house"))
    and row.has_day_range("moved_in", "moved_out")
}

spec fn is_in_clash(row: Row, tables: Tables) -> Bool {
  any other in tables.stays.rows { is_valid_stay(other, tables) and rows_clash(row, other) }
}

spec fn rows_clash(a: Row, b: Row) -> Bool {
  a.key("flock") == b.key("flock")
    and a.key("house") != b.key("house")
    and begins_before_end(a, b)
    and begins_before_end(b, a)
}

spec fn begins_before_end(stay: Row, other: Row) -> Bool {
  stay.date("moved_in") is some(moved_in)
    and if other.date("moved_out") is some(moved_out) { moved_in < moved_out }
}

spec fn are_readings_of(readings: [Reading], tables: Tables) -> Bool {
  readings.size == tables.stays.rows.size
    and every at, row in tables.stays.rows { is_reading_of(readings[at], row, tables) }
}

spec fn is_reading_of(reading: Reading, row: Row, tables: Tables) -> Bool {
  match reading {
    :sound(name, stay) =>
      is_valid_stay(row, tables) and row.spells("flock", name) and spells_stay(row, stay)
    :bad(_) => not is_valid_stay(row, tables)
  }
}

// No flock is lost, and none loses or gains a treatment.
spec fn keeps_treatments(after: Flocks, before: Flocks) -> Bool {
  (every key, _ in before { after.has(key) }) and every key, flock in after {
    if before.get(key) is some(earlier) {
      flock.treatments == earlier.treatments
    } else {
      flock.treatments.is_empty()
    }
  }
}

spec fn lists_clashes(clashes: [Clashes], flocks: Flocks) -> Bool {
  opaque
  clashes.size == flocks.size
    and every id, found in clashes { are_clashes_among(found, flocks.value_at(id).stays) }
}

// Every valid stay is under its flock's key, and no other is.
pub spec fn are_stays_filed(flocks: Flocks, tables: Tables) -> Bool {
  has_nothing_else = every key, flock in flocks {
    key_of(flock.name) == key and has_only_own_stays(flock, tables)
  }

  has_nothing_else and every row in tables.stays.rows {
    if is_valid_stay(row, tables) {
      flocks.get(row.key("flock")) is some(flock) and has_stay(flock, row)
    }
  }
}

pub spec fn has_stay(flock: Flock, row: Row) -> Bool {
  key_of(flock.name) == row.key("flock") and any stay in flock.stays { spells_stay(row, stay) }
}

pub spec fn has_only_own_stays(flock: Flock, tables: Tables) -> Bool {
  every stay in flock.stays {
    any row in tables.stays.rows {
      row.key("flock") == key_of(flock.name)
        and is_valid_stay(row, tables)
        and spells_stay(row, stay)
    }
  }
}

spec fn spells_stay(row: Row, stay: Stay) -> Bool {
  opaque
  stay.line == row.line
    and row.spells("house", stay.house)
    and row.date("moved_in") == stay.moved_in
    and row.date("moved_out") == stay.moved_out
}
