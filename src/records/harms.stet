// Proves the harms that must never happen, from the files' rows through to a batch's verdict.
import ../birds
import ../farm { Batch, Day, Flock, FlockId, Transfer, Treatment }
import ../records { Records, are_valid, is_faithful }
import ../rules
import ../sheet { Row }
import ./batches { are_valid_batches, first_laying_day }
import ./medicines { any_listing_will_do, are_valid_medicines }
import ./stays { has_stay }
import ./tables { Tables }
import ./treatments { days_due, has_treatment, spells_treatment }

// The harm that must never happen, in the files' own terms. Take any row from each file, such that
// a flock was in the batch's house on a day when it was laid, and between a first dose and the end
// of that medicine's withdrawal. Whatever the other rows say, that batch isn't cleared.
pub proof fn no_dosed_flock_is_missed(
  tables: Tables,
  known: Records,
  flocks: [Flock],
  today: Day,
  medicine: Row,
  treatment: Row,
  stay: Row,
  batch_at: Size,
  day: Day,
) {
  require are_valid(tables), is_faithful(known, tables)  // `read_records` claims both.
  require birds.is_followed(flocks, known.flocks, known.transfers)

  require tables.medicines.rows.has(medicine), tables.treatments.rows.has(treatment)
  require tables.stays.rows.has(stay), batch_at < tables.batches.rows.size

  spec batch = tables.batches.rows[batch_at]

  require medicine.key("medicine") == treatment.key("medicine")
  require treatment.key("flock") == stay.key("flock"), stay.key("house") == batch.key("house")
  require treatment.date("first_dose") is some(first_dose) and first_dose <= day
  require medicine.count("withdrawal_days") is some(days)
    and day <= (treatment.date("last_dose") else day) + days
  require stay.date("moved_in") is some(moved_in)
    and moved_in <= day <= (stay.date("moved_out") else day)
  require may_hold_eggs_from(batch, day, tables.batches.rows)

  claim not rules.may_be_sold(flocks, known.batches[batch_at], today)

  laid = known.batches[batch_at]
  first_laying_day_is_early_enough(tables, batch, day)
  prove laid.laid_from <= day <= laid.collected and laid.house.key == stay.key("house")
  prove stay.has_name("house") and treatment.has_name("medicine")
  rows_share_a_flock(tables, known, treatment, stay)
  prove every flock in known.flocks {
    every dosed in flock.treatments {
      if has_stay(flock, stay) and spells_treatment(treatment, dosed, tables) {
        not rules.may_be_sold(flocks, laid, today)
      }
    }
  } by {
    stay_row_houses_flock(flock, stay, laid, day)
    treatment_row_restricts(tables, medicine, treatment, dosed, day)
    birds.no_giver_is_let_off(flocks, known.flocks, known.transfers, laid, today, flock, dosed)
  }
}

// Nor are the vet's days missed. Take a hen that got the row's treatment in flock `dosed`, and that
// the transfers in `steps` took to flock `id` by a day within those days. No batch that may have
// been laid that day in that flock's house is cleared.
pub proof fn no_vets_day_is_missed(
  tables: Tables,
  known: Records,
  flocks: [Flock],
  batch: Batch,
  today: Day,
  row: Row,
  dosed: FlockId,
  treatment: Treatment,
  steps: [Transfer],
  id: FlockId,
  day: Day,
) {
  require birds.is_followed(flocks, known.flocks, known.transfers)

  // `read_records` claims that each row has such a treatment.
  require dosed < known.flocks.size, known.flocks[dosed].treatments.has(treatment)
  require spells_treatment(row, treatment, tables)

  require birds.leads_to(steps, id, day, known.transfers, dosed, treatment)
  require row.count("withdrawal_days") is some(days)
    and day <= (row.date("last_dose") else day) + days
  require id < known.flocks.size, rules.is_in_house(known.flocks[id], batch, day)
  require batch.laid_from <= day <= batch.collected

  claim not rules.may_be_sold(flocks, batch, today)

  if rules.may_be_sold(flocks, batch, today) {
    birds.no_hen_is_missed(
      flocks, known.flocks, known.transfers, batch, today, dosed, treatment, id, day,
    )
  }
}

// Whichever flock has a treatment, its final day is settled by the row that it cites and by the
// medicines. So the days that are written for another treatment can't change it.
pub proof fn no_other_row_moves_a_final_day(
  tables: Tables,
  known: Records,
  flocks: [Flock],
  id: FlockId,
  held: Treatment,
) {
  require is_faithful(known, tables), birds.is_followed(flocks, known.flocks, known.transfers)
  require id < flocks.size, flocks[id].treatments.has(held)

  spec as_given = Treatment { ..held, carried: none }
  claim any row in tables.treatments.rows { spells_treatment(row, as_given, tables) }
}

// Listing other collections can only count against a batch. If it's cleared, it would also be
// cleared by its own row alone, where a blank laid_from is the day before.
pub proof fn no_other_batch_clears_eggs(
  tables: Tables,
  known: Records,
  flocks: [Flock],
  today: Day,
  batch_at: Size,
  alone: Batch,
) {
  require are_valid(tables), is_faithful(known, tables), batch_at < tables.batches.rows.size

  spec batch = tables.batches.rows[batch_at]

  require batch.spells("house", alone.house), batch.date("collected") == alone.collected
  require alone.laid_from == (batch.date("laid_from") else (alone.collected - 1))

  claim if rules.may_be_sold(flocks, known.batches[batch_at], today) {
    rules.may_be_sold(flocks, alone, today)
  }

  rules.no_extra_day_clears_eggs(flocks, alone, known.batches[batch_at], today)
}

proof fn rows_share_a_flock(tables: Tables, known: Records, treatment: Row, stay: Row) {
  require is_faithful(known, tables), treatment.key("flock") == stay.key("flock")
  require tables.treatments.rows.has(treatment), tables.stays.rows.has(stay)
  claim any flock in known.flocks {
    has_treatment(flock, treatment, tables) and has_stay(flock, stay)
  }
}

proof fn stay_row_houses_flock(flock: Flock, stay: Row, laid: Batch, day: Day) {
  require has_stay(flock, stay), stay.has_name("house"), laid.house.key == stay.key("house")
  require stay.date("moved_in") is some(moved_in)
    and moved_in <= day <= (stay.date("moved_out") else day)
  claim rules.is_in_house(flock, laid, day)
}

proof fn treatment_row_restricts(
  tables: Tables,
  medicine: Row,
  row: Row,
  treatment: Treatment,
  day: Day,
) {
  require are_valid_medicines(tables.medicines.rows), tables.medicines.rows.has(medicine)
  require spells_treatment(row, treatment, tables), row.has_name("medicine")
  require medicine.key("medicine") == row.key("medicine")
  require row.date("first_dose") is some(first_dose) and first_dose <= day
  require medicine.count("withdrawal_days") is some(days)
    and day <= (row.date("last_dose") else day) + days
  claim rules.is_restricted(treatment, day)

  any_listing_will_do(tables.medicines.rows, medicine)

  // Spelling out the treatment's days saves a long search.
  prove days_due(row, tables.medicines.rows) == treatment.withdrawal_days
    and row.date("last_dose") == treatment.last_dose
}

proof fn first_laying_day_is_early_enough(tables: Tables, batch: Row, day: Day) {
  require are_valid_batches(tables), tables.batches.rows.has(batch)
  require may_hold_eggs_from(batch, day, tables.batches.rows)
  claim first_laying_day(batch, tables.batches.rows) <= day

  prove every row in tables.batches.rows { row.has_name("house") }
}

// An egg lies in its house until the next collection, unless the manager says otherwise.
spec fn may_hold_eggs_from(batch: Row, day: Int, rows: [Row]) -> Bool {
  collected = batch.date("collected") else return false
  if batch.date("laid_from") is some(laid_from) { return laid_from <= day <= collected }

  has_record_by_then = any row in rows {
    row.key("house") == batch.key("house") and row.date("collected") is some(date) and date <= day
  }

  was_collected_since = any row in rows {
    row.key("house") == batch.key("house")
      and row.date("collected") is some(date)
      and day < date < collected
  }

  day <= collected and (day >= collected - 1 or (has_record_by_then and not was_collected_since))
}
