// Finds the stays that put a flock in two houses at once, without comparing every pair of them.
import ../farm { Name, Stay }

// Of some stays, the one that ends last, and the one that ends last outside that one's house.
data Latest { overall: Stay, elsewhere: Stay? = none }

// Each stay that's in a clash, and one that it clashes with.
pub type Clashes = Map<Stay, Stay>

// `stays` are all one flock's.
pub fn clashes_among(stays: [Stay]) -> Clashes {
  claim are_clashes_among(result, stays)

  by_start = stays.sorted_by(stay => stay.moved_in)
  latest = running_latest(by_start)
  var clashes: Clashes = Map()
  for at, stay in stays {
    invariant every found, other in clashes { stays.has(other) and clash(found, other) }

    // No clash of the stays so far has been missed.
    invariant every done in stays[..at] {
      every other in stays {
        if clash(done, other) { clashes.has(done) }
      }
    }

    // Of the stays elsewhere that begin before this one ends, only the last to end need be tried.
    begun = by_start.partition_point(other => other.moved_in < stay.end())

    // A stay that begins any later can't clash with this one.
    prove every other in stays {
      if clash(stay, other) { by_start[..begun].has(other) }
    }

    prove if begun > 0 { is_latest_of(latest[begun - 1], by_start[..begun]) }
    if begun > 0
        and latest[begun - 1].outside(stay.house) is some(other)
        and stay.moved_in < other.end() {
      clashes[stay] = other
    }
  }

  clashes
}

// Each item is for the stay in the same position and those before it.
fn running_latest(stays: [Stay]) -> List<Latest> {
  claim result.size == stays.size
  claim every at, latest in result { is_latest_of(latest, stays[..at + 1]) }

  var running = List<Latest>()
  for stay in stays {
    running.push(running.last()?.including(stay) else Latest { overall: stay })
  }

  running
}

fn Latest.including(self, stay: Stay) -> Latest {
  if stay.end() > @overall.end() {
    return Latest { overall: stay, elsewhere: @outside(stay.house) }
  }

  is_outlasted = @elsewhere is some(other) and other.end() >= stay.end()
  if is_outlasted or stay.is_in(@overall.house) { self } else { Latest { ..self, elsewhere: stay } }
}

fn Latest.outside(self, house: Name) -> Stay? {
  if @overall.is_in(house) { @elsewhere } else { @overall }
}

pub spec fn are_clashes_among(clashes: Clashes, stays: [Stay]) -> Bool {
  are_real = every stay, other in clashes { stays.has(other) and clash(stay, other) }
  are_real and every stay in stays {
    every other in stays {
      if clash(stay, other) { clashes.has(stay) }
    }
  }
}

// Their houses differ, and each begins before the other ends.
pub spec fn clash(a: Stay, b: Stay) -> Bool {
  a.house.key != b.house.key
    and (if b.moved_out is some(moved_out) { a.moved_in < moved_out })
    and (if a.moved_out is some(moved_out) { b.moved_in < moved_out })
}

spec fn is_latest_of(latest: Latest, stays: [Stay]) -> Bool {
  house = latest.overall.house.key
  stays.has(latest.overall)
    and (if latest.elsewhere is some(other) { stays.has(other) and other.house.key != house })
    and every stay in stays {
      stay.end() <= latest.overall.end()
        and if stay.house.key != house {
          latest.elsewhere is some(other) and stay.end() <= other.end()
        }
    }
}
