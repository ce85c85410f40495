// Reads the medicines' rows. The spec functions at the end deliberately call none of the code above
// them.
import ../farm { WithdrawalDays }
import ../sheet { BadRow, Row, Table }

// These are looked up by a name's key.
pub type Medicines = Map<Text, WithdrawalDays>

pub fn read_medicines(table: Table, edit medicines: Medicines) -> List<Text> {
  proved require medicines.is_empty()
  claim result.is_empty() == (table.is_whole() and are_valid_medicines(table.rows))
  claim if result.is_empty() { lists_medicines(medicines, table.rows) }

  problems = table.each_row(row => {
    invariant every key, days in medicines {
      any seen in table.rows {
        seen.key("medicine") == key and seen.count("withdrawal_days") == days
      }
    }

    name = row.name("medicine")
    days = row.day_count("withdrawal_days")
    if medicines.get_or_insert(name.key, days) != days {
      fail BadRow { message: "{name.written} is listed above with different withdrawal_days" }
    }
  })

  prove if problems.is_empty() { table.is_whole() }
  prove if problems.is_empty() {
    every row in table.rows {
      row.has_name("medicine")
        and medicines.get(row.key("medicine")) is some(days)
        and row.count("withdrawal_days") == days
    }
  }

  prove if table.is_whole() and are_valid_medicines(table.rows) { problems.is_empty() }
  prove every key, _ in medicines {
    any row in table.rows { row.key("medicine") == key }
  }

  problems
}

pub proof fn any_listing_will_do(rows: [Row], medicine: Row) {
  require are_valid_medicines(rows), rows.has(medicine)
  claim listed_days(rows, medicine.key("medicine")) == medicine.count("withdrawal_days")
}

pub spec fn are_valid_medicines(rows: [Row]) -> Bool {
  every row in rows {
    row.has_name("medicine") and row.count("withdrawal_days") is not none and every other in rows {
      if other.key("medicine") == row.key("medicine") {
        other.count("withdrawal_days") == row.count("withdrawal_days")
      }
    }
  }
}

pub spec fn lists_medicines(medicines: Medicines, rows: [Row]) -> Bool {
  every key: Text { listed_days(rows, key) == medicines.get(key) }
}

pub spec fn listed_days(rows: [Row], medicine_key: Text) -> Int? {
  opaque
  row = rows.first_where(listed => listed.key("medicine") == medicine_key) else return none
  row.count("withdrawal_days")
}
