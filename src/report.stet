// Words the verdicts for the farm manager.
import time
import ./farm { Batch, Day, Flock, Treatment }
import ./index { Index }
import ./rules
import ./verdict { Reason }

// `entries` is the part of the text that's about each batch.
pub data Report { text: Text, rejected: Int, entries: ProofOnly<List<Text>> }

pub fn check_batches(flocks: [Flock], batches: [Batch], today: Day) -> Report {
  claim is_report_on(result, flocks, batches, today)

  index = Index.of(flocks)
  var text = "", rejected = 0, entries: ProofOnly<List<Text>> = proof_only([])
  for at, batch in batches {
    invariant text == entries.flat_map(entry => entry.bytes)
    invariant are_entries_for(entries, flocks, batches[..at], today)
    invariant rejected == batches[..at].count(done => not rules.may_be_sold(flocks, done, today))

    reasons = verdict.reasons_to_reject(index, batch, today)
    if not reasons.is_empty() { rejected += 1 }
    entry = entry_for(batch, reasons)
    text.add(entry)
    entries = proof_only(entries + [entry])
  }

  text.add(summary(batches.size, rejected))
  Report { text, rejected, entries }
}

fn entry_for(batch: Batch, reasons: [Reason]) -> Text {
  claim if reasons.is_empty() { is_clearance(result, batch) } else { is_rejection(result, batch) }
  claim every reason in reasons { names_cause(result, reason) }

  if reasons.is_empty() { return "cleared   {label(batch)}\n" }

  var text = "REJECTED  {label(batch)} (laid {days(batch.laid_from, batch.collected)})\n"
  for reason in reasons { text.add("    {explain(reason)}\n") }
  text
}

fn summary(total: Size, rejected: Int) -> Text {
  checked = total.with_noun("batch", "batches")
  cleared = total - rejected
  "{checked}: {cleared.with_commas()} cleared, {rejected.with_commas()} rejected\n"
}

fn label(batch: Batch) -> Text { "{date(batch.collected)}  {batch.house.written}" }

fn explain(reason: Reason) -> Text {
  claim names_cause(result, reason)

  match reason {
    :restricted(flock, treatment) =>
      "flock {flock} was in this house while {restriction(treatment)}"
    :unaccounted_for(flock, treatment, day) =>
      "flock {flock} could have been in any house on {date(day)}, since its stays don't account "
        + "for it, while {restriction(treatment)}"
    :no_flock(day) => "no flock is recorded in this house on {date(day)}"
    :not_collected_yet => "the collection date is after today"
  }
}

fn restriction(treatment: Treatment) -> Text {
  claim result.contains(citation(treatment))

  cause = "{treatment.medicine} (treatments line {treatment.line})"
  period = "from {date(treatment.first_day())} {period_end(treatment)}"
  "restricted by {cause} {period}{origin(treatment)}"
}

fn origin(treatment: Treatment) -> Text {
  carried = treatment.carried else return ""
  ", given to flock {carried.given_to} and carried by transfers line {carried.line}"
}

fn period_end(treatment: Treatment) -> Text {
  last_dose = treatment.last_dose else return "with no last dose yet"
  final_day =
    date(last_dose).plus_days(treatment.withdrawal_days) else return "until after the year 9999"
  "through {final_day}"
}

fn days(first: Day, last: Day) -> Text {
  if first == last { "{date(first)}" } else { "{date(first)} to {date(last)}" }
}

fn date(day: Day) -> time.Date { time.Date.from_day_number(day) }

// The text is one entry for each batch, in order, and then the totals.
pub spec fn is_report_on(report: Report, flocks: [Flock], batches: [Batch], today: Day) -> Bool {
  are_entries_for(report.entries, flocks, batches, today)
    and report.rejected == batches.count(batch => not rules.may_be_sold(flocks, batch, today))
    and report.text
      == report.entries.flat_map(entry => entry.bytes) + totals(batches.size, report.rejected)
}

spec fn are_entries_for(entries: [Text], flocks: [Flock], batches: [Batch], today: Day) -> Bool {
  entries.size == batches.size and every at, batch in batches {
    if rules.may_be_sold(flocks, batch, today) {
      is_clearance(entries[at], batch)
    } else {
      is_rejection(entries[at], batch) and names_every_cause(entries[at], flocks, batch)
    }
  }
}

spec fn is_clearance(entry: [u8], batch: Batch) -> Bool {
  entry == "cleared   " + date_and_house(batch) + "\n"
}

spec fn is_rejection(entry: [u8], batch: Batch) -> Bool {
  ("REJECTED  " + date_and_house(batch) + " (laid ").is_prefix_of(entry)
}

spec fn names_every_cause(entry: [u8], flocks: [Flock], batch: Batch) -> Bool {
  every flock in flocks {
    every treatment in flock.treatments {
      if rules.taints(flock, treatment, batch) or not rules.is_tracked(flock, treatment, batch) {
        names(entry, flock.name, treatment)
      }
    }
  }
}

spec fn names_cause(text: [u8], reason: Reason) -> Bool {
  match reason {
    :restricted(flock, treatment) | :unaccounted_for(flock, treatment, _) =>
      names(text, flock, treatment)
    :no_flock(_) | :not_collected_yet => true
  }
}

spec fn names(text: [u8], flock: [u8], treatment: Treatment) -> Bool {
  text.contains("flock " + flock + " ") and text.contains(citation(treatment))
}

spec fn citation(treatment: Treatment) -> [u8] {
  "restricted by "
    + treatment.medicine
    + " (treatments line "
    + signed_decimal(treatment.line)
    + ")"
}

spec fn date_and_house(batch: Batch) -> [u8] {
  time.date_text(time.date_of_epoch_day(batch.collected)) + "  " + batch.house.written
}

spec fn totals(total: Int, rejected: Int) -> [u8] {
  decimal_with_commas(total)
    + (if total == 1 { " batch: " } else { " batches: " })
    + decimal_with_commas(total - rejected)
    + " cleared, "
    + decimal_with_commas(rejected)
    + " rejected\n"
}
