// Finds the few flocks that can bear on a batch, so that its time doesn't grow with the records.
import ./days { Days, Span }
import ./farm { Batch, Day, Flock, FlockId }
import ./history { History, Place, days_by_house, has_day, is_restricted_at }
import ./rules { has_stay_in, is_occupied, is_vacant }
import ./timeline { Entry, Timeline }

pub type Index {
  pub readonly flocks: [Flock],
  pub readonly histories: List<History>,
  flocks_by_place: Map<Place, Timeline>,  // When each flock was there while restricted.
  occupied: Map<Text, Days>,  // The days that each house had any flock, by its name's key.
}
  claim @histories.size == @flocks.size
    and every id, each in @histories { each.flock == @flocks[id] }
  claim lists_histories(@flocks_by_place, @histories)
  claim lists_occupied_days(@occupied, @flocks)

type Entries = Map<Place, List<Entry>>

pub fn Index.of(flocks: [Flock]) -> Index {
  claim identical(result.flocks, flocks)

  histories = flocks.map(flock => History.of(flock))
  flocks_by_place = timelines_by_place(histories)
  occupied = days_by_house(flocks.flat_map(flock => flock.stays))
  Index { flocks, histories, flocks_by_place, occupied }
}

fn timelines_by_place(histories: [History]) -> Map<Place, Timeline> {
  claim lists_histories(result, histories)

  var entries: Entries = Map()
  for id, each in histories {
    invariant every earlier, done in histories[..id] { has_entries_for(entries, done, earlier) }
    invariant every _, listed in entries {
      every entry in listed { entry.id < histories.size }
    }

    add_entries(edit entries, each, id)
  }

  var timelines = Map<Place, Timeline>()
  for place, listed in entries {
    invariant every done, _ in entries { _rest.has(done) or timelines.has(done) }
    invariant every done, built in timelines {
      entries.get(done) is some(own) and built.entries == own
    }

    timelines[place] = Timeline.of(listed)
  }

  timelines
}

fn add_entries(edit entries: Entries, history: History, id: FlockId) {
  claim has_entries_for(entries, history, id)
  claim every place, before in old entries {
    entries.get(place) is some(listed) and every entry in before { listed.has(entry) }
  }

  claim every place, listed in entries {
    every entry in listed {
      entry.id == id or ((old entries).get(place) is some(before) and before.has(entry))
    }
  }

  for place, days in history.days_by_place {
    invariant every done, own in history.days_by_place {
      _rest.has(done) or (entries.get(done) is some(listed) and lists_days(listed, own, id))
    }

    entries.get_or_insert(place, []) += days.spans.map(span => Entry { span, id })
  }
}

// The flocks that were in the batch's house or unaccounted for, on a laying day when they were
// restricted. They're in order.
pub fn Index.suspects(self, batch: Batch) -> List<FlockId> {
  claim every id in result { id < @flocks.size }
  claim every id, flock in @flocks {
    every day in batch.laid_from..=batch.collected {
      if is_restricted_at(flock, :house(batch.house.key), day)
          or is_restricted_at(flock, :anywhere, day) {
        result.has(id)
      }
    }
  }

  laying_days = batch.laying_days()
  var ids = @restricted_flocks(:house(batch.house.key), laying_days)
    + @restricted_flocks(:anywhere, laying_days)
  ids.sort()
  ids.dedup()
  ids
}

fn Index.restricted_flocks(self, place: Place, span: Span) -> List<FlockId> {
  claim every id in result { id < @flocks.size }
  claim every id, flock in @flocks {
    every day: Day {
      if span.has(day) and is_restricted_at(flock, place, day) { result.has(id) }
    }
  }

  @flocks_by_place.get(place)?.during(span) else []
}

pub fn Index.first_empty_day(self, batch: Batch) -> Day? {
  claim (result is none) == is_occupied(@flocks, batch)
  claim if result is some(day) { is_vacant(@flocks, batch, day) }
  claim terminates

  occupied = @occupied.get(batch.house.key) else return batch.laid_from
  Day(try occupied.first_missing_in(batch.laying_days()))
}

spec fn lists_histories(timelines: Map<Place, Timeline>, histories: [History]) -> Bool {
  has_only_flocks = every _, listed in timelines {
    every entry in listed.entries { entry.id < histories.size }
  }

  has_only_flocks and every id, each in histories {
    every place, days in each.days_by_place {
      timelines.get(place) is some(listed) and lists_days(listed.entries, days, id)
    }
  }
}

spec fn has_entries_for(entries: Entries, history: History, id: Int) -> Bool {
  every place, days in history.days_by_place {
    entries.get(place) is some(listed) and lists_days(listed, days, id)
  }
}

spec fn lists_days(entries: [Entry], days: Days, id: Int) -> Bool {
  every span in days.spans {
    any entry in entries { entry.span == span and entry.id == id }
  }
}

spec fn lists_occupied_days(occupied: Map<Text, Days>, flocks: [Flock]) -> Bool {
  every key: Text {
    every day: Day {
      has_day(occupied.get(key), day) == any flock in flocks { has_stay_in(flock.stays, key, day) }
    }
  }
}
