// Finds a house's previous collection among the batches' rows, which may be in any order.
import ../farm { Day, Name }
import ../sheet { Row }

// A house's dates are looked up by its name's key.
type Dates = Map<Text, List<Day>>

pub type Collections { dates: Dates, pub readonly rows: ProofOnly<List<Row>> }
  claim lists_dates(@dates, @rows)
  claim every _, days in @dates { days.is_sorted() }

// A row with a bad house or collection date is left out, for the reader of batches to refuse.
pub fn Collections.of(rows: [Row]) -> Collections {
  claim identical(result.rows, rows)

  var dates: Dates = Map()
  for at, row in rows {
    invariant lists_dates(dates, rows[..at])

    house = row.name("house") catch _ { continue }
    collected = row.day("collected") catch _ { continue }
    dates.get_or_insert(house.key, []).push(collected)
  }

  for _, edit days in dates { days.sort() }
  Collections { dates, rows: proof_only(rows) }
}

pub fn Collections.previous(self, house: Name, collected: Day) -> Day? {
  claim result == latest_before(@rows, house.key, collected)

  prove if latest_before(@rows, house.key, collected) is some(latest) {
    has_collection(@dates, house.key, latest)
  }

  days = try @dates.get(house.key)
  earlier = days[..days.partition_point(day => day < collected)]
  prove every day in days {
    if day < collected { earlier.last() is some(last) and day <= last }
  }

  prove if earlier.last() is some(last) {
    last < collected and was_collected(@rows, house.key, last)
  }

  earlier.last()
}

pub spec fn latest_before(rows: [Row], house_key: Text, day: Int) -> Int? {
  opaque

  claim if result is some(latest) { latest < day and was_collected(rows, house_key, latest) }
  claim every row in rows {
    if collection_date(row, house_key) is some(date) and date < day {
      result is some(latest) and date <= latest
    }
  }

  last = rows.last() else return none
  latest = latest_before(rows[..rows.size - 1], house_key, day)
  date = collection_date(last, house_key) else return latest
  if date < day { max(date, latest else date) } else { latest }
}

spec fn collection_date(row: Row, house_key: Text) -> Int? {
  if row.has_name("house") and row.key("house") == house_key { row.date("collected") } else { none }
}

spec fn was_collected(rows: [Row], house_key: Text, day: Int) -> Bool {
  any row in rows { collection_date(row, house_key) == day }
}

spec fn lists_dates(dates: Dates, rows: [Row]) -> Bool {
  has_every_row = every row in rows {
    if row.has_name("house") and row.date("collected") is some(day) {
      has_collection(dates, row.key("house"), day)
    }
  }

  has_every_row and every key, days in dates {
    every day in days { was_collected(rows, key, day) }
  }
}

spec fn has_collection(dates: Dates, house_key: Text, day: Int) -> Bool {
  dates.get(house_key) is some(days) and any listed in days { listed == day }
}
