// Reads the houses' rows, and checks the other files' houses against them. The spec functions at
// the end deliberately call none of the code above them.
import ../farm { Name }
import ../sheet { BadRow, Row, Table }

// It holds their names' keys.
pub type Houses = Set<Text>

pub fn read_houses(table: Table, edit houses: Houses) -> List<Text> {
  proved require houses.is_empty()
  claim result.is_empty() == (table.is_whole() and are_valid_houses(table.rows))
  claim if result.is_empty() { lists_houses(houses, table.rows) }

  table.each_row(row => { houses.add(row.name("house").key) })
}

pub fn house_in(row: Row, houses: Houses) -> Name {
  claim succeeds == (row.has_name("house") and houses.has(row.key("house")))
  claim if succeeds { row.spells("house", result) }

  house = row.name("house")
  if not houses.has(house.key) {
    fail BadRow { message: "{house.written} isn't in the houses file" }
  }

  house
}

pub spec fn are_valid_houses(rows: [Row]) -> Bool {
  every row in rows { row.has_name("house") }
}

pub spec fn lists_houses(houses: Houses, rows: [Row]) -> Bool {
  every key: Text { houses.has(key) == is_listed(rows, key) }
}

pub spec fn is_listed(rows: [Row], house_key: Text) -> Bool {
  any row in rows { row.key("house") == house_key }
}
