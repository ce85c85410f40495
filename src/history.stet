// Arranges one flock's records by date, so that a question about some days needn't read the rest.
import ./days { Days, Span, covers }
import ./farm { Day, Flock, Stay, all_time, end_of_time }
import ./rules { has_stay_in, is_lost, is_restricted }
import ./timeline { Entry, Timeline }

// A house goes by its name's key. A flock that its stays don't account for could be anywhere.
pub type Place = house(key: Text) | anywhere

// `days_by_place` has the days that the flock spent in each place while any treatment restricted
// it.
pub type History {
  pub readonly flock: ProofOnly<Flock>,
  pub readonly days_by_place: Map<Place, Days>,
  treatments: Timeline,
}
  claim lists_restricted_days(@days_by_place, @flock)
  claim @treatments.entries.size == @flock.treatments.size
    and every id, entry in @treatments.entries {
      entry.id == id and entry.span == @flock.treatments[id].period()
    }

pub fn History.of(flock: Flock) -> History {
  claim result.flock == flock

  entries =
    List.filled_by(flock.treatments.size, id => Entry { span: flock.treatments[id].period(), id })
  History {
    flock: proof_only(flock),
    days_by_place: restricted_days_by_place(flock),
    treatments: Timeline.of(entries),
  }
}

fn restricted_days_by_place(flock: Flock) -> Map<Place, Days> {
  claim lists_restricted_days(result, flock)

  restricted = restricted_days(flock)
  by_house = days_by_house(flock.stays)
  var by_place = Map<Place, Days>()
  for house, days in by_house {
    invariant every key: Text {
      every day: Day {
        has_day(by_place.get(:house(key)), day)
          == (not _rest.has(key) and has_day(by_house.get(key), day) and restricted.holds(day))
      }
    }

    by_place[:house(house)] = days.shared_with(restricted)
  }

  by_place[:anywhere] = unaccounted_days(flock).shared_with(restricted)
  by_place
}

fn restricted_days(flock: Flock) -> Days {
  claim every day: Day {
    result.holds(day) == any treatment in flock.treatments { is_restricted(treatment, day) }
  }

  Days.of(flock.treatments.map(treatment => treatment.period()))
}

// The days that the stays cover in each house, by its name's key.
pub fn days_by_house(stays: [Stay]) -> Map<Text, Days> {
  claim every key: Text {
    every day: Day {
      has_day(result.get(key), day) == has_stay_in(stays, key, day)
    }
  }

  var spans = Map<Text, List<Span>>()
  for at, stay in stays {
    invariant every done in stays[..at] {
      spans.get(done.house.key) is some(listed) and listed.has(done.days())
    }

    invariant every key, listed in spans {
      every span in listed {
        any each in stays { each.house.key == key and each.days() == span }
      }
    }

    spans.get_or_insert(stay.house.key, []).push(stay.days())
  }

  var by_house = Map<Text, Days>()
  for house, listed in spans {
    invariant every key, _ in spans { _rest.has(key) or by_house.has(key) }
    invariant every key, days in by_house {
      spans.get(key) is some(own) and every day: Int { days.holds(day) == covers(own, day) }
    }

    by_house[house] = Days.of(listed)
  }

  by_house
}

// The days on both sides of each night that no stay covers and no transfer excuses.
fn unaccounted_days(flock: Flock) -> Days {
  claim every day: Day { result.holds(day) == is_lost(flock, day) }

  // A night goes by the day before it, so a night that's accounted for covers that day's evening.
  var evenings = flock.stays.map(stay => stay.nights())
  if flock.ended is some(day) { evenings.push(Span { first: day, last: end_of_time }) }

  // It also covers the next day's morning. A day is accounted for only if both of its ends are.
  var mornings = evenings.map(span => Span { first: span.first + 1, last: span.last + 1 })
  if flock.formed is some(day) { mornings.push(Span { first: day, last: day }) }

  Days.of(Days.of(mornings).gaps_in(all_time) + Days.of(evenings).gaps_in(all_time))
}

// The positions of the treatments that restrict the flock during the span, in order.
pub fn History.treatments_during(self, span: Span) -> List<Size> {
  claim every at, treatment in @flock.treatments {
    if treatment.period().meets(span) { result.has(at) }
  }

  claim every at in result { at < @flock.treatments.size }

  @treatments.during(span).sorted()
}

pub fn History.first_restricted_day(self, place: Place, span: Span) -> Day? {
  claim if result is some(day) { span.has(day) and is_restricted_at(@flock, place, day) }
  claim if result is none {
    every day: Day { not (span.has(day) and is_restricted_at(@flock, place, day)) }
  }

  claim terminates

  Day(try @days_by_place.get(place)?.first_in(span))
}

pub spec fn has_day(days: Days?, day: Int) -> Bool { days is some(listed) and listed.holds(day) }

pub spec fn lists_restricted_days(days_by_place: Map<Place, Days>, flock: Flock) -> Bool {
  every place: Place {
    every day: Day {
      has_day(days_by_place.get(place), day) == is_restricted_at(flock, place, day)
    }
  }
}

pub spec fn is_restricted_at(flock: Flock, place: Place, day: Int) -> Bool {
  is_there = match place {
    :house(key) => has_stay_in(flock.stays, key, day)
    :anywhere => is_lost(flock, day)
  }

  is_there and any treatment in flock.treatments { is_restricted(treatment, day) }
}
