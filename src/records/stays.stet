// Reads the stays' rows, gives each to its flock, and refuses those that clash. The spec functions
// at the end deliberately call none of the code above them.
import ../farm { Day, Flock, Stay }
import ../sheet { BadRow, Row, key_of }
import ./clashes { Clashes, are_clashes_among, clash, clashes_among }
import ./flocks { Flocks, flock_named }
import ./houses { Houses, house_in, is_listed, lists_houses }
import ./tables { Tables }

// A bad row is left out, for `check_stays` to refuse.
pub fn read_stays(tables: Tables, houses: Houses, edit flocks: Flocks) {
  proved require lists_houses(houses, tables.houses.rows)
  proved require every key, flock in flocks { key_of(flock.name) == key and flock.stays.is_empty() }
  claim are_stays_filed(flocks, tables)

  // The treatments are left alone.
  claim every key, _ in old flocks { flocks.has(key) }
  claim every key, flock in flocks {
    if (old flocks).get(key) is some(before) {
      flock.treatments == before.treatments
    } else {
      flock.treatments.is_empty()
    }
  }

  rows = tables.stays.rows
  for at, row in rows {
    invariant every key, flock in flocks { key_of(flock.name) == key }
    invariant every _, flock in flocks { has_only_own_stays(flock, tables) }
    invariant every done in rows[..at] {
      if is_valid_stay(done, tables) {
        flocks.get(done.key("flock")) is some(flock) and has_stay(flock, done)
      }
    }

    name = row.name("flock") catch _ { continue }
    stay = stay_in(row, houses) catch _ { continue }
    flock_named(edit flocks, name).stays.push(stay)
    prove flocks.get(row.key("flock")) is some(flock) and has_stay(flock, row)
  }
}

// Returns one message for each stay that's a bad row or is in a clash, in the file's order.
pub fn check_stays(tables: Tables, houses: Houses, flocks: Flocks) -> List<Text> {
  proved require lists_houses(houses, tables.houses.rows), are_stays_filed(flocks, tables)
  claim result.is_empty() == (tables.stays.is_whole() and are_valid_stays(tables))

  table = tables.stays
  clashes = List.filled_by(flocks.size, id => clashes_among(flocks.value_at(id).stays))
  prove lists_clashes(clashes, flocks)
  problems = table.each_row(row => check_stay(row, tables, houses, flocks, clashes))

  prove if problems.is_empty() { table.is_whole() }
  prove if problems.is_empty() { are_valid_stays(tables) }
  prove if table.is_whole() and are_valid_stays(tables) { problems.is_empty() }
  problems
}

// `clashes` has each flock's, by its position.
fn check_stay(row: Row, tables: Tables, houses: Houses, flocks: Flocks, clashes: [Clashes]) {
  proved require lists_houses(houses, tables.houses.rows), are_stays_filed(flocks, tables)
  proved require lists_clashes(clashes, flocks), tables.stays.rows.has(row)
  claim succeeds == (is_valid_stay(row, tables) and not is_in_clash(row, tables))

  name = row.name("flock")
  stay = stay_in(row, houses)
  id = flocks.position(name.key) else panic("every stay that could be read has its flock")
  proof stay_stands_for_row(flocks, tables, row, stay)
  if clashes[id].get(stay) is some(other) {
    fail BadRow {
      message: "flock {name.written} can't be in both {stay.house.written} and "
        + "{other.house.written} (stays line {other.line}) at once",
    }
  }
}

fn stay_in(row: Row, houses: Houses) -> Stay {
  claim succeeds
    == (row.has_name("house")
      and houses.has(row.key("house"))
      and row.has_day_range("moved_in", "moved_out"))
  claim if succeeds { spells_stay(row, result) }

  house = house_in(row, houses)
  (moved_in, moved_out) = row.day_range("moved_in", "moved_out")
  Stay { house, moved_in, moved_out, line: row.line }
}

pub proof fn valid_stays_agree(tables: Tables) {
  require are_valid_stays(tables)
  claim has_one_house_a_night(tables.stays.rows)
}

// A stay clashes with another of its flock's just when its row clashes with another row.
proof fn stay_stands_for_row(flocks: Flocks, tables: Tables, row: Row, stay: Stay) {
  require are_stays_filed(flocks, tables), tables.stays.rows.has(row)
  require is_valid_stay(row, tables), spells_stay(row, stay)
  claim flocks.get(row.key("flock")) is some(flock)
    and flock.stays.has(stay)
    and is_in_clash(row, tables) == any other in flock.stays { clash(stay, other) }

  if flocks.get(row.key("flock")) is some(flock) {
    prove every other in flock.stays {
      every other_row in tables.stays.rows {
        if other_row.key("flock") == row.key("flock") and spells_stay(other_row, other) {
          rows_clash(row, other_row) == clash(stay, other)
        }
      }
    }
  }
}

// Wherever a row has a flock spend a night, every other row that covers that night agrees.
pub spec fn has_one_house_a_night(rows: [Row]) -> Bool {
  opaque
  every row in rows {
    every other in rows {
      every night: Day {
        if row.key("flock") == other.key("flock")
            and covers_night(row, night)
            and covers_night(other, night) {
          row.key("house") == other.key("house")
        }
      }
    }
  }
}

spec fn covers_night(stay: Row, night: Int) -> Bool {
  stay.date("moved_in") is some(moved_in)
    and moved_in <= night < (stay.date("moved_out") else (night + 1))
}

pub spec fn are_valid_stays(tables: Tables) -> Bool {
  every row in tables.stays.rows { is_valid_stay(row, tables) and not is_in_clash(row, tables) }
}

pub spec fn is_valid_stay(row: Row, tables: Tables) -> Bool {
  row.has_name("flock")
    and row.has_name("house")
    and is_listed(tables.houses.rows, row.key("house"))
    and row.has_day_range("moved_in", "moved_out")
}

spec fn is_in_clash(row: Row, tables: Tables) -> Bool {
  any other in tables.stays.rows { is_valid_stay(other, tables) and rows_clash(row, other) }
}

spec fn rows_clash(a: Row, b: Row) -> Bool {
  a.key("flock") == b.key("flock")
    and a.key("house") != b.key("house")
    and begins_before_end(a, b)
    and begins_before_end(b, a)
}

spec fn begins_before_end(stay: Row, other: Row) -> Bool {
  stay.date("moved_in") is some(moved_in)
    and if other.date("moved_out") is some(moved_out) { moved_in < moved_out }
}

spec fn lists_clashes(clashes: [Clashes], flocks: Flocks) -> Bool {
  opaque
  clashes.size == flocks.size
    and every id, found in clashes { are_clashes_among(found, flocks.value_at(id).stays) }
}

// Every valid stay is under its flock's key, and no other is.
pub spec fn are_stays_filed(flocks: Flocks, tables: Tables) -> Bool {
  has_nothing_else = every key, flock in flocks {
    key_of(flock.name) == key and has_only_own_stays(flock, tables)
  }

  has_nothing_else and every row in tables.stays.rows {
    if is_valid_stay(row, tables) {
      flocks.get(row.key("flock")) is some(flock) and has_stay(flock, row)
    }
  }
}

pub spec fn has_stay(flock: Flock, row: Row) -> Bool {
  key_of(flock.name) == row.key("flock") and any stay in flock.stays { spells_stay(row, stay) }
}

pub spec fn has_only_own_stays(flock: Flock, tables: Tables) -> Bool {
  every stay in flock.stays {
    any row in tables.stays.rows {
      row.key("flock") == key_of(flock.name)
        and is_valid_stay(row, tables)
        and spells_stay(row, stay)
    }
  }
}

spec fn spells_stay(row: Row, stay: Stay) -> Bool {
  opaque
  stay.line == row.line
    and row.spells("house", stay.house)
    and row.date("moved_in") == stay.moved_in
    and row.date("moved_out") == stay.moved_out
}
