// Decides whether a batch may be sold, by the rules in rules.stet. The spec functions at the end
// say when its reasons are right, and deliberately call none of the code that they check.
import ./farm { Batch, Day, Flock, Treatment }
import ./history { History, Place }
import ./index { Index }
import ./rules {
  is_harmless, is_lost, is_restricted, is_tracked, is_vacant, may_be_sold, start_of, taints,
}

pub type Reason =
  | restricted(flock: Text, treatment: Treatment)
  | unaccounted_for(flock: Text, treatment: Treatment, day: Day)
  | no_flock(day: Day)
  | not_collected_yet

// Returns every reason to reject the batch. It's cleared if there are none.
pub fn reasons_to_reject(index: Index, batch: Batch, today: Day) -> List<Reason> {
  spec flocks = index.flocks
  claim result.is_empty() == may_be_sold(flocks, batch, today)

  // Every flock and treatment behind a rejection is named, and nothing is blamed falsely.
  claim every flock in flocks {
    every treatment in flock.treatments { is_reported(result, flock, treatment, batch) }
  }

  claim every reason in result { is_true(reason, flocks, batch, today) }

  suspects = index.suspects(batch)
  prove every id, flock in flocks { suspects.has(id) or is_harmless(flock, batch) }

  var reasons = List<Reason>()
  for at, id in suspects {
    invariant reasons.is_empty()
      == every done in suspects[..at] { is_harmless(flocks[done], batch) }
    invariant every done in suspects[..at] {
      every treatment in flocks[done].treatments {
        is_reported(reasons, flocks[done], treatment, batch)
      }
    }

    reasons += restrictions(index.flocks[id], index.histories[id], batch)
  }

  if index.first_empty_day(batch) is some(day) { reasons.push(:no_flock(day)) }
  if batch.collected > today { reasons.push(:not_collected_yet) }
  reasons
}

fn restrictions(flock: Flock, history: History, batch: Batch) -> List<Reason> {
  proved require history.flock == flock
  claim result.is_empty() == every treatment in flock.treatments {
    is_tracked(flock, treatment, batch) and not taints(flock, treatment, batch)
  }

  claim every treatment in flock.treatments { is_reported(result, flock, treatment, batch) }
  claim every reason in result { is_true_of(flock, reason, batch) }

  here = Place.house(batch.house.key)
  current = history.treatments_during(batch.laying_days())

  // The flock's other treatments need no reason.
  prove every id, treatment in flock.treatments {
    current.has(id) or is_reported([], flock, treatment, batch)
  }

  var reasons = List<Reason>()
  for at, id in current {
    invariant every done in current[..at] {
      is_reported(reasons, flock, flock.treatments[done], batch)
    }

    treatment = flock.treatments[id]
    days = treatment.period().overlap(batch.laying_days())
    laid_here = history.first_restricted_day(here, days)
    prove (laid_here is not none) == taints(flock, treatment, batch)
    if laid_here is not none { reasons.push(:restricted(flock.name, treatment)) }

    // A restricted flock that the records have lost track of could be in any house.
    lost = history.first_restricted_day(:anywhere, days)
    prove (lost is none) == is_tracked(flock, treatment, batch)
    if lost is some(day) { reasons.push(:unaccounted_for(flock.name, treatment, day)) }
  }

  prove if reasons.first() is some(reason) { is_true_of(flock, reason, batch) }
  reasons
}

// The harm that must never happen, in the records' own terms. Take any hen on any day from her
// first dose to the end of its withdrawal. If a batch from that day is cleared, she's on record as
// living somewhere unless her flock has ended, and none of the places is the batch's house. Other
// treatments make no difference.
pub proof fn no_medicine_is_sold(
  index: Index,
  batch: Batch,
  today: Day,
  flock: Flock,
  treatment: Treatment,
  day: Day,
) {
  require index.flocks.has(flock), flock.treatments.has(treatment)
  require batch.laid_from <= day <= batch.collected
  require start_of(treatment) <= day <= (treatment.last_dose else day) + treatment.withdrawal_days

  claim if reasons_to_reject(index, batch, today).is_empty() and not flock.has_ended_by(day) {
    any stay in flock.stays { stay.moved_in <= day <= (stay.moved_out else day) }
  }

  claim if reasons_to_reject(index, batch, today).is_empty() {
    every stay in flock.stays {
      if stay.moved_in <= day <= (stay.moved_out else day) { stay.house.key != batch.house.key }
    }
  }
}

// Half of a move is never enough to clear her eggs. The records also say where she was the next
// day, and the day before, unless a transfer says that another flock had her then.
pub proof fn no_half_move_is_trusted(
  index: Index,
  batch: Batch,
  today: Day,
  flock: Flock,
  treatment: Treatment,
  day: Day,
) {
  require index.flocks.has(flock), flock.treatments.has(treatment)
  require batch.laid_from <= day <= batch.collected
  require start_of(treatment) <= day <= (treatment.last_dose else day) + treatment.withdrawal_days

  claim if reasons_to_reject(index, batch, today).is_empty() and not flock.has_ended_by(day) {
    any stay in flock.stays { stay.moved_in <= day + 1 <= (stay.moved_out else (day + 1)) }
  }

  claim if reasons_to_reject(index, batch, today).is_empty() {
    flock.formed == day
      or flock.has_ended_by(day - 1)
      or any stay in flock.stays { stay.moved_in <= day - 1 <= (stay.moved_out else day) }
  }
}

// Nor does leaving a stay out. Say that the records leave room for her to have lived in the batch's
// house from `arrived` until a later day, `left`, all within her flock's life. Then no egg that
// she'd have laid there while she was restricted is cleared.
pub proof fn no_missing_stay_clears_eggs(
  index: Index,
  batch: Batch,
  today: Day,
  flock: Flock,
  treatment: Treatment,
  day: Day,
  arrived: Day,
  left: Day,
) {
  require index.flocks.has(flock), flock.treatments.has(treatment)
  require batch.laid_from <= day <= batch.collected
  require start_of(treatment) <= day <= (treatment.last_dose else day) + treatment.withdrawal_days
  require arrived < left, arrived <= day <= left
  require (flock.formed else arrived) <= arrived, left <= (flock.ended else left)
  require every stay in flock.stays {
    left <= stay.moved_in or (stay.moved_out is some(moved_out) and moved_out <= arrived)
  }

  claim not reasons_to_reject(index, batch, today).is_empty()
}

// Nor is an egg sold that no known hen could have laid.
pub proof fn no_stranger_is_trusted(index: Index, batch: Batch, today: Day, day: Day) {
  require batch.laid_from <= day <= batch.collected

  claim if reasons_to_reject(index, batch, today).is_empty() {
    any flock in index.flocks {
      any stay in flock.stays {
        stay.house.key == batch.house.key and stay.moved_in <= day <= (stay.moved_out else day)
      }
    }
  }
}

spec fn is_reported(reasons: [Reason], flock: Flock, treatment: Treatment, batch: Batch) -> Bool {
  is_named = any reason in reasons {
    reason is :restricted(name, named) and name == flock.name and named == treatment
  }

  is_named_as_lost = any reason in reasons {
    reason is :unaccounted_for(name, named, _) and name == flock.name and named == treatment
  }

  (is_named or not taints(flock, treatment, batch))
    and (is_named_as_lost or is_tracked(flock, treatment, batch))
}

spec fn is_true(reason: Reason, flocks: [Flock], batch: Batch, today: Day) -> Bool {
  match reason {
    :no_flock(day) => is_vacant(flocks, batch, day)
    :not_collected_yet => batch.collected > today
    else => any flock in flocks { is_true_of(flock, reason, batch) }
  }
}

spec fn is_true_of(flock: Flock, reason: Reason, batch: Batch) -> Bool {
  match reason {
    :restricted(name, treatment) =>
      name == flock.name and flock.treatments.has(treatment) and taints(flock, treatment, batch)
    :unaccounted_for(name, treatment, day) => name == flock.name
      and flock.treatments.has(treatment)
      and is_lost_while_restricted(flock, treatment, batch, day)
    :no_flock(_) | :not_collected_yet => false
  }
}

spec fn is_lost_while_restricted(
  flock: Flock,
  treatment: Treatment,
  batch: Batch,
  day: Int,
) -> Bool {
  batch.laid_from <= day <= batch.collected
    and is_restricted(treatment, day)
    and is_lost(flock, day)
}
