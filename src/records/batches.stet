// Reads the batches' rows, and works out their laying days. The spec functions at the end
// deliberately call none of the code above them.
import ../farm { Batch, Day }
import ../sheet { BadRow, Row }
import ./collections { Collections, latest_before }
import ./houses { Houses, house_in, is_listed, lists_houses }
import ./tables { Tables }

pub fn read_batches(tables: Tables, houses: Houses, edit batches: List<Batch>) -> List<Text> {
  proved require lists_houses(houses, tables.houses.rows), batches.is_empty()
  claim result.is_empty() == (tables.batches.is_whole() and are_valid_batches(tables))
  claim if result.is_empty() { lists_batches(batches, tables.batches.rows) }

  table = tables.batches
  collections = Collections.of(table.rows)
  var laid_from_by_label = Map<(Text, Day), Day>()
  problems = table.each_row(row => {
    invariant every label, laid_from in laid_from_by_label {
      any seen in table.rows {
        seen.key("house") == label.0
          and seen.date("collected") == label.1
          and first_laying_day(seen, table.rows) == laid_from
      }
    }

    batch = batch_in(row, houses, collections)

    // Batches with one label can't be told apart, so they mustn't get different verdicts.
    label = (copy batch.house.key, batch.collected)
    if laid_from_by_label.get_or_insert(label, batch.laid_from) != batch.laid_from {
      fail BadRow { message: "this house and date are listed above with a different laid_from" }
    }

    batches.push(batch)
  })

  prove if problems.is_empty() { table.is_whole() }
  prove if problems.is_empty() {
    every row in table.rows {
      is_valid_batch(row) and is_listed(tables.houses.rows, row.key("house"))
    }
  }

  prove if problems.is_empty() {
    every batch in batches {
      laid_from_by_label.get((batch.house.key, batch.collected)) == batch.laid_from
    }
  }

  prove if problems.is_empty() { lists_batches(batches, table.rows) }
  problems
}

fn batch_in(row: Row, houses: Houses, collections: Collections) -> Batch {
  claim succeeds == (is_valid_batch(row) and houses.has(row.key("house")))
  claim if succeeds { spells_batch(row, result, collections.rows) }

  house = house_in(row, houses)
  collected = row.day("collected")

  // Hens go on laying after a day's collection, so the house's next batch holds those eggs.
  laid_from = row.day_or_blank("laid_from")
    else collections.previous(house, collected)
    else Day.of(collected - 1)
    else fail BadRow { message: "collected has no day before it" }
  if laid_from > collected { fail BadRow { message: "collected is before laid_from" } }

  Batch { house, laid_from, collected }
}

pub spec fn are_valid_batches(tables: Tables) -> Bool {
  rows = tables.batches.rows
  every row in rows {
    is_valid_batch(row)
      and is_listed(tables.houses.rows, row.key("house"))
      and every other in rows {
        if other.key("house") == row.key("house")
            and other.date("collected") == row.date("collected") {
          first_laying_day(other, rows) == first_laying_day(row, rows)
        }
      }
  }
}

const earliest_day = -719_528  // This is 0000-01-01.

spec fn is_valid_batch(row: Row) -> Bool {
  opaque
  row.has_name("house")
    and row.has_date_or_blank("laid_from")
    and row.date("collected") is some(collected)
    and earliest_day <= (row.date("laid_from") else (collected - 1)) <= collected
}

pub spec fn first_laying_day(row: Row, rows: [Row]) -> Int {
  collected = row.date("collected") else 0
  row.date("laid_from") else latest_before(rows, row.key("house"), collected) else (collected - 1)
}

pub spec fn lists_batches(batches: [Batch], rows: [Row]) -> Bool {
  batches.size == rows.size and every at, row in rows { spells_batch(row, batches[at], rows) }
}

spec fn spells_batch(row: Row, batch: Batch, rows: [Row]) -> Bool {
  row.spells("house", batch.house)
    and row.date("collected") == batch.collected
    and first_laying_day(row, rows) == batch.laid_from
}
