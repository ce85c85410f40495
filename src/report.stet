// Words the verdicts for the farm manager.
import time
import ./farm { Batch, Day, Flock, Stay, Treatment }
import ./verdict { Reason }

pub data Report { text: Text, rejected: Int }

pub fn check_batches(flocks: [Flock], batches: [Batch], today: Day) -> Report {
  var text = "", rejected = 0
  for batch in batches {
    reasons = verdict.reasons_to_reject(flocks, batch, today)
    if reasons.is_empty() {
      text.add("cleared   {label(batch)}\n")
      continue
    }

    rejected += 1
    text.add("REJECTED  {label(batch)} (laid {days(batch.laid_from, batch.collected)})\n")
    for reason in reasons { text.add("    {explain(reason)}\n") }
  }

  total = batches.size.with_noun("batch", "batches")
  text.add("{total}: {(batches.size - rejected).with_commas()} cleared, ")
  text.add("{rejected.with_commas()} rejected\n")
  Report { text, rejected }
}

fn label(batch: Batch) -> Text { "{date(batch.collected)}  {batch.house.written}" }

fn explain(reason: Reason) -> Text {
  match reason {
    :restricted(flock, treatment) =>
      "flock {flock} was in this house while {restriction(treatment)}"
    :unaccounted_for(flock, treatment, day) =>
      "flock {flock} could have been in any house on {date(day)}, since its stays don't account "
        + "for it, while {restriction(treatment)}"
    :in_two_houses(flock, here, there) =>
      "flock {flock} is recorded in two houses at once: {place(here)} and {place(there)}"
    :no_flock(day) => "no flock is recorded in this house on {date(day)}"
    :not_collected_yet => "the collection date is after today"
  }
}

fn restriction(treatment: Treatment) -> Text {
  cause = "{treatment.medicine} (treatments line {treatment.line})"
  "restricted by {cause} from {date(treatment.first_dose)} {period_end(treatment)}"
}

fn period_end(treatment: Treatment) -> Text {
  last_dose = treatment.last_dose else return "with no last dose yet"
  final_day =
    date(last_dose).plus_days(treatment.withdrawal_days) else return "until after the year 9999"
  "through {final_day}"
}

fn place(stay: Stay) -> Text { "{stay.house.written} (stays line {stay.line})" }

fn days(first: Day, last: Day) -> Text {
  if first == last { "{date(first)}" } else { "{date(first)} to {date(last)}" }
}

fn date(day: Day) -> time.Date { time.Date.from_day_number(day) }
