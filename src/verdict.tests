import ./builders { flock, named, stay, wormer }
import ./farm { Carried, Stay }

const today = 100

// Judges a batch whose eggs were all laid on one day.
fn reasons_on(flocks: [Flock], house: Str, day: Day) -> List<Reason> {
  reasons_to_reject(
    Index.of(flocks),
    Batch { house: named(house), laid_from: day, collected: day },
    today,
  )
}

// Draws days 0 to 19, with an x for each one whose eggs are rejected.
fn calendar(flocks: [Flock], house: Str) -> Text {
  var marks = ""
  for day in 0..20 {
    marks.add(if reasons_on(flocks, house, day).is_empty() { "." } else { "x" })
  }

  marks
}

test "eggs are rejected from the first dose through the final withdrawal day" {
  expect calendar([flock("reds", [stay("a", 0)], [wormer(3, 5, 4)])], "a") == "...xxxxxxx.........."
}

test "a medicine with no withdrawal days still restricts the days of its doses" {
  expect calendar([flock("reds", [stay("a", 0)], [wormer(3, 4, 0)])], "a") == "...xx..............."
}

test "an unfinished course or an enormous period never runs out" {
  treatment = each(wormer(3, none, 0), wormer(3, 3, Int.max_value()))
  expect calendar([flock("reds", [stay("a", 0)], [treatment])], "a") == "...xxxxxxxxxxxxxxxxx"
}

test "a later treatment that ends sooner doesn't shorten an earlier one" {
  long = wormer(2, 3, 12)
  short = wormer(6, 6, 2)
  flocks = [
    flock("reds", [stay("a", 0)], if each(true, false) { [long, short] } else { [short, long] }),
  ]
  expect calendar(flocks, "a") == "..xxxxxxxxxxxxxx...."
  expect reasons_on(flocks, "a", 7).size == 2
  expect reasons_on(flocks, "a", 9) == [Reason.restricted("reds", long)]
}

test "the restriction moves with the birds, and spoils a shared house" {
  flocks = [
    flock("reds", [stay("a", 0, 6), stay("b", 6)], [wormer(3, 4, 8)]),
    flock("whites", [stay("a", 0)]),
    flock("browns", [stay("b", 0)]),
  ]
  expect calendar(flocks, "a") == "...xxxx............."
  expect calendar(flocks, "b") == "......xxxxxxx......."
  expect reasons_on(flocks, "b", 6) == [Reason.restricted("reds", wormer(3, 4, 8))]
}

test "a restriction in the middle of a batch's laying days rejects it" {
  flocks = [flock("reds", [stay("a", 0)], [wormer(5, 5, 1)])]
  batch = Batch { house: named("a"), laid_from: 2, collected: 9 }
  expect reasons_to_reject(Index.of(flocks), batch, today)
    == [Reason.restricted("reds", wormer(5, 5, 1))]
}

test "eggs from a house with no flock on record are rejected" {
  flocks = [flock("reds", [stay("a", 2, 5)]), flock("whites", [stay("a", 9, 15)])]
  expect calendar(flocks, "a") == "xx....xxx.......xxxx"
  expect reasons_on(flocks, "b", 3) == [Reason.no_flock(3)]
  expect reasons_on([], "a", 3) == [Reason.no_flock(3)]

  batch = Batch { house: named("a"), laid_from: 4, collected: 10 }
  expect reasons_to_reject(Index.of(flocks), batch, today) == [Reason.no_flock(6)]
}

test "a flock is in every house of a day's moves, and a stay that's written twice is harmless" {
  flocks = [flock("reds", [stay("a", 0, 5), stay("b", 5, 5), stay("a", 5), stay("a", 5)])]
  expect calendar(flocks, "a") == "...................."
  expect calendar(flocks, "b") == "xxxxx.xxxxxxxxxxxxxx"
}

test "a batch isn't cleared before it's collected" {
  flocks = [flock("reds", [stay("a", 0)])]
  expect reasons_on(flocks, "a", today).is_empty()
  expect reasons_on(flocks, "a", today + 1) == [Reason.not_collected_yet]
}

// Draws house b's calendar. Its own birds are untreated, and the reds are restricted on days 3
// to 14.
fn neighbors_calendar(take stays: List<Stay>) -> Text {
  calendar([flock("reds", stays, [wormer(3, 4, 10)]), flock("whites", [stay("b", 0)])], "b")
}

test "a restricted flock that the records lose track of could be in any house" {
  expect neighbors_calendar([]) == "...xxxxxxxxxxxx....."
  expect neighbors_calendar([stay("a", 0, 6)]) == "......xxxxxxxxx....."
  expect neighbors_calendar([stay("a", 0, 6), stay("c", 9)]) == "......xxxx.........."
  expect neighbors_calendar([stay("c", 7), stay("a", 0, 6)]) == "......xx............"
}

test "a flock that was dosed before its first stay could have come from any house" {
  expect neighbors_calendar([stay("a", 6)]) == "...xxxx............."
  expect neighbors_calendar([stay("a", 4)]) == "...xx..............."
}

test "a restricted flock that's accounted for doesn't affect other houses" {
  stays: List<Stay> = each(
    [stay("supplier", 0, 3), stay("a", 3)],
    [stay("a", 2)],
    [stay("a", 0, 6), stay("sold", 6)],
    [stay("c", 6), stay("a", 0, 6)],
    [stay("a", 0, 15)],
  )
  expect neighbors_calendar(stays) == "...................."
}

test "a restricted flock that moves out one day and in the next could spend the night anywhere" {
  flocks = [
    flock("reds", [stay("a", 0, 6), stay(each("a", "c"), 7)], [wormer(3, 4, 10)]),
    flock("whites", [stay("a", 0)]),
    flock("browns", [stay("b", 0)]),
    flock("greys", [stay("c", 0)]),
  ]
  day = each(6, 7)
  expect reasons_on(flocks, each("a", "b", "c"), day)
    .has(Reason.unaccounted_for("reds", wormer(3, 4, 10), day))
}

test "a flock that's dosed on the day of its first stay could have come from any house" {
  expect neighbors_calendar([stay("b", 0, 3), stay("a", 3)]) == "...x................"
  expect neighbors_calendar([stay("a", 3)]) == "...x................"
}

test "a carried treatment counts like the flock's own, from the day that it arrived" {
  carried = Treatment {
    ..wormer(3, 4, 10),
    carried: Carried { given_to: "reds", arrived: 6, line: 0 },
  }

  flocks = [flock("sick", [stay("a", 0, 9)], [carried]), flock("whites", [stay("b", 0)])]
  expect calendar(flocks, "a") == "......xxxxxxxxxxxxxx"
  expect calendar(flocks, "b") == ".........xxxxxx....."
}

test "an ended flock needs no stay for the night after its last day, but does for the one before" {
  reds = Flock { ..flock("reds", [stay("a", 0, 6)], [wormer(3, 4, 10)]), ended: 6 }
  whites = flock("whites", [stay("b", 0)])
  expect calendar([reds, whites], "b") == "...................."
  expect calendar([Flock { ..reds, stays: [stay("a", 0, 5), stay("a", 6, 6)] }, whites], "b")
    == ".....xx............."
}

test "a flock that's formed from another is excused only the night before" {
  sick = Flock { ..flock("sick", [stay("a", 6)], [wormer(6, 6, 8)]), formed: 6 }
  whites = flock("whites", [stay("b", 0)])
  expect calendar([sick, whites], "b") == "...................."
  expect calendar([Flock { ..sick, treatments: [wormer(4, 6, 8)] }, whites], "b")
    == "....xx.............."
  expect calendar([Flock { ..sick, stays: [stay("a", 6, 6), stay("a", 7)] }, whites], "b")
    == "......xx............"
}

// The next tests fail by running out of time.
const far_future = 2_900_000  // This is in the year 9909.

test "a batch with a mistyped year is rejected promptly" {
  flocks = List.filled(5000, flock("reds", [stay("a", 0)], [wormer(3, 4, 10)]))
  index = Index.of(flocks)
  for laid_from in 20..120 {
    batch = Batch { house: named("a"), laid_from, collected: far_future }
    expect reasons_to_reject(index, batch, today) == [Reason.not_collected_yet]
  }
}

test "the time that a batch takes doesn't depend on how many days anything spans" {
  first = each(0, -700_000)
  treatment = each(wormer(1, 2, 10), wormer(1, none, 0), wormer(1, 2, far_future))
  moved_out: Day? = each(none, far_future + 1)
  flocks = List.filled(1000, flock("reds", [stay("b", first, moved_out)], [treatment]))
    + [flock("whites", [stay("a", first, moved_out)])]
  index = Index.of(flocks)
  for laid_from in first..first + 100 {
    batch = Batch { house: named("a"), laid_from, collected: far_future }
    expect reasons_to_reject(index, batch, today) == [Reason.not_collected_yet]
  }
}
