// Finds the few flocks that can bear on a batch, so that its time doesn't grow with the records.
import ./days { Days, Span }
import ./farm { Batch, Day, Flock, FlockId }
import ./history { History, Place, days_by_house, has_stay_in, is_restricted_at }
import ./timeline { Entry, Timeline }
import ./verdict { is_occupied, is_vacant }

pub type Index {
  pub readonly flocks: [Flock],
  pub readonly histories: List<History>,
  restricted_at: Map<Place, Timeline>,  // The flocks that were in each place while restricted.
  occupied: Map<Text, Days>,  // The days that each house had any flock, by its name's key.
}
  claim @histories.size == @flocks.size
    and every id, each in @histories { each.flock == @flocks[id] }
  claim every id, each in @histories { is_listed(each, id, @restricted_at) }
  claim lists_occupied_days(@occupied, @flocks)

pub fn Index.of(flocks: [Flock]) -> Index {
  claim identical(result.flocks, flocks)

  histories = flocks.map(flock => History.of(flock))
  restricted_at = timelines_by_place(histories)
  occupied = days_by_house(flocks.flat_map(flock => flock.stays))
  Index { flocks, histories, restricted_at, occupied }
}

fn timelines_by_place(histories: [History]) -> Map<Place, Timeline> {
  claim every id, each in histories { is_listed(each, id, result) }

  var entries = Map<Place, List<Entry>>()
  for id, each in histories {
    for place, days in each.restricted_at {
      entries.get_or_insert(place, []) += days.spans.map(span => Entry { span, id })
    }
  }

  var timelines = Map<Place, Timeline>()
  for place, listed in entries { timelines[place] = Timeline.of(listed) }
  timelines
}

// The flocks that were in the batch's house or unaccounted for, on a laying day when they were
// restricted. They're in order.
pub fn Index.suspects(self, batch: Batch) -> List<FlockId> {
  claim every id, flock in @flocks {
    every day in batch.laid_from..=batch.collected {
      if is_restricted_at(flock, :house(batch.house.key), day)
          or is_restricted_at(flock, :anywhere, day) {
        result.has(id)
      }
    }
  }

  laying_days = batch.laying_days()
  var ids = @restricted_flocks(:house(batch.house.key), laying_days)
    + @restricted_flocks(:anywhere, laying_days)
  ids.sort()
  ids.dedup()
  ids
}

fn Index.restricted_flocks(self, place: Place, span: Span) -> List<FlockId> {
  claim every id, flock in @flocks {
    every day: Day {
      if span.has(day) and is_restricted_at(flock, place, day) { result.has(id) }
    }
  }

  @restricted_at.get(place)?.during(span) else []
}

pub fn Index.first_empty_day(self, batch: Batch) -> Day? {
  claim (result is none) == is_occupied(@flocks, batch)
  claim if result is some(day) { is_vacant(@flocks, batch, day) }
  claim terminates

  occupied = @occupied.get(batch.house.key) else return batch.laid_from
  Day(try occupied.first_missing_in(batch.laying_days()))
}

spec fn is_listed(history: History, id: FlockId, timelines: Map<Place, Timeline>) -> Bool {
  every place, days in history.restricted_at {
    timelines.get(place) is some(listed)
      and every span in days.spans { listed.holds(Entry { span, id }) }
  }
}

spec fn lists_occupied_days(occupied: Map<Text, Days>, flocks: [Flock]) -> Bool {
  every key: Text {
    every day: Day {
      (occupied.get(key) is some(days) and days.holds(day))
        == any flock in flocks { has_stay_in(flock.stays, key, day) }
    }
  }
}
