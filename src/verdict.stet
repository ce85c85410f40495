// Decides whether a batch may be sold. The spec functions at the end restate the rules a day at a
// time, and deliberately call none of the code that they check.
import ./farm { Batch, Day, Flock, Stay, Treatment }

pub type Reason = restricted(flock: Text, treatment: Treatment)

// Returns every reason to reject the batch. It's cleared if there are none.
pub fn reasons_to_reject(flocks: [Flock], batch: Batch) -> List<Reason> {
  claim result.is_empty() == every flock in flocks {
    every treatment in flock.treatments { not taints(flock, treatment, batch) }
  }

  flocks.flat_map(flock => restrictions(flock, batch))
}

fn restrictions(flock: Flock, batch: Batch) -> List<Reason> {
  flock.treatments
    .filter(treatment => laid_while_restricted(flock, treatment, batch))
    .map(treatment => Reason.restricted(flock.name, treatment))
}

fn laid_while_restricted(flock: Flock, treatment: Treatment, batch: Batch) -> Bool {
  claim result == taints(flock, treatment, batch)

  first = max(batch.laid_from, treatment.first_dose)
  if first > batch.collected or not treatment.restricts(first) { return false }

  for stay in flock.stays {
    // If ranges of days overlap at all, they do so on the latest of their first days.
    day = max(first, stay.moved_in)
    if day > batch.collected or not stay.covers(day) or not treatment.restricts(day) { continue }
    if stay.is_in(batch.house) {
      prove is_restricted(treatment, day) and is_in_house(flock, batch, day)
      return true
    }
  }

  false
}

spec fn is_restricted(treatment: Treatment, day: Int) -> Bool {
  treatment.first_dose <= day
    and if treatment.last_dose is some(last) {
      day <= last + treatment.withdrawal_days
    } else {
      true
    }
}

spec fn is_during(stay: Stay, day: Int) -> Bool {
  stay.moved_in <= day and if stay.moved_out is some(last) { day <= last } else { true }
}

spec fn is_in_house(flock: Flock, batch: Batch, day: Int) -> Bool {
  any stay in flock.stays { stay.house.key == batch.house.key and is_during(stay, day) }
}

spec fn taints(flock: Flock, treatment: Treatment, batch: Batch) -> Bool {
  any day in batch.laid_from..=batch.collected {
    is_restricted(treatment, day) and is_in_house(flock, batch, day)
  }
}
