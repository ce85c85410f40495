// The rules for selling eggs, stated a day at a time for the other modules' claims to use. They
// deliberately call none of the code that they check.
import ./farm { Batch, Day, Flock, Stay, Treatment }

pub spec fn may_be_sold(flocks: [Flock], batch: Batch, today: Day) -> Bool {
  batch.collected <= today
    and is_occupied(flocks, batch)
    and every flock in flocks { is_harmless(flock, batch) }
}

pub spec fn is_occupied(flocks: [Flock], batch: Batch) -> Bool {
  every day in batch.laid_from..=batch.collected {
    any flock in flocks { is_in_house(flock, batch, day) }
  }
}

pub spec fn is_vacant(flocks: [Flock], batch: Batch, day: Int) -> Bool {
  batch.laid_from <= day <= batch.collected
    and every flock in flocks { not is_in_house(flock, batch, day) }
}

pub spec fn is_harmless(flock: Flock, batch: Batch) -> Bool {
  every treatment in flock.treatments {
    is_tracked(flock, treatment, batch) and not taints(flock, treatment, batch)
  }
}

pub spec fn taints(flock: Flock, treatment: Treatment, batch: Batch) -> Bool {
  any day in batch.laid_from..=batch.collected {
    is_restricted(treatment, day) and is_in_house(flock, batch, day)
  }
}

pub spec fn is_tracked(flock: Flock, treatment: Treatment, batch: Batch) -> Bool {
  every day in batch.laid_from..=batch.collected {
    not (is_restricted(treatment, day) and is_lost(flock, day))
  }
}

pub spec fn is_restricted(treatment: Treatment, day: Int) -> Bool {
  start_of(treatment) <= day
    and if treatment.last_dose is some(last) {
      day <= last + treatment.withdrawal_days
    } else {
      true
    }
}

pub spec fn start_of(treatment: Treatment) -> Int {
  if treatment.carried is some(carried) { carried.arrived } else { treatment.first_dose }
}

pub spec fn is_lost(flock: Flock, day: Int) -> Bool {
  wakes_somewhere = any stay in flock.stays { is_during(stay, day) and stay.moved_in != day }
  roosts_somewhere = any stay in flock.stays { is_during(stay, day) and stay.moved_out != day }
  last_day = flock.ended else (day + 1)
  day <= last_day
    and ((not wakes_somewhere and flock.formed != day)
      or (not roosts_somewhere and day != last_day))
}

pub spec fn is_in_house(flock: Flock, batch: Batch, day: Int) -> Bool {
  any stay in flock.stays { stay.house.key == batch.house.key and is_during(stay, day) }
}

pub spec fn has_stay_in(stays: [Stay], house_key: Text, day: Int) -> Bool {
  any stay in stays { stay.house.key == house_key and is_during(stay, day) }
}

pub spec fn has_stay_on(flock: Flock, day: Int) -> Bool {
  any stay in flock.stays { is_during(stay, day) }
}

pub spec fn is_during(stay: Stay, day: Int) -> Bool {
  stay.moved_in <= day and if stay.moved_out is some(last) { day <= last } else { true }
}

// A rejected batch stays rejected if its eggs may have been laid even earlier.
pub proof fn no_extra_day_clears_eggs(flocks: [Flock], batch: Batch, longer: Batch, today: Day) {
  require longer.house == batch.house, longer.collected == batch.collected
  require longer.laid_from <= batch.laid_from

  claim if may_be_sold(flocks, longer, today) { may_be_sold(flocks, batch, today) }
}
