import ./builders { flock, stay, wormer }

// Flock 0 is restricted from day 5 through day 15.
fn flocks_of(count: Size) -> List<Flock> {
  var flocks = List.filled_by(count, id => flock("{id}", []))
  flocks[0].treatments.push(wormer(5, 5, 10))
  flocks
}

// Each row is a giver, a receiver and a date. The first is on line 2.
fn transfers_of(rows: [(FlockId, FlockId, Day)]) -> List<Transfer> {
  List.filled_by(rows.size, at => {
    (giver, receiver, date) = rows[at]
    Transfer { giver, receiver, date, is_all: false, line: at + 2 }
  })
}

// Says how each of four flocks came by flock 0's treatment.
fn spread(rows: [(FlockId, FlockId, Day)]) -> List<Text> {
  follow(flocks_of(4), transfers_of(rows)).map(each => {
    each.treatments
      .map(treatment => {
        carried = treatment.carried else return "own"
        "day {carried.arrived} line {carried.line}"
      })
      .join(", ")
  })
}

expect follow(flocks_of(2), []) == flocks_of(2)

test "birds carry a treatment from its first dose through its final day" {
  expect spread([(0, 1, 4), (0, 2, 16)]) == ["own", "", "", ""]
  expect spread([(0, 1, 5), (0, 2, 15)]) == ["own", "day 5 line 2", "day 15 line 3", ""]
}

test "a giver gets nothing from its receiver, and a flock never carries its own treatment" {
  expect spread([(1, 0, 6)]) == ["own", "", "", ""]
  expect spread([(0, 1, 6), (1, 0, 7), (0, 1, 8)]) == ["own", "day 6 line 2", "", ""]
}

test "a treatment passes on from the day that it arrived, whatever the rows' order" {
  expect spread([(1, 2, 8), (1, 3, 7), (0, 1, 8)]) == ["own", "day 8 line 4", "day 8 line 2", ""]
}

test "the earliest transfer counts, even at the end of a longer way" {
  expect spread([(0, 1, 9), (1, 3, 8), (2, 1, 7), (0, 2, 6)])
    == ["own", "day 7 line 4", "day 6 line 5", "day 8 line 3"]
}

test "the lowest line of one day's transfers counts, even if its birds were going back" {
  expect spread([(0, 1, 7), (0, 1, 6), (0, 1, 6)]) == ["own", "day 6 line 3", "", ""]
  expect spread([(2, 1, 6), (1, 2, 6), (0, 1, 6)]) == ["own", "day 6 line 2", "day 6 line 3", ""]
}

test "flocks that swap birds don't make a treatment up" {
  expect spread([(1, 2, 6), (2, 1, 6), (0, 1, 7)]) == ["own", "day 7 line 4", "", ""]
}

test "a flock's treatments are in order of their lines, and name the flock that was dosed" {
  var flocks = flocks_of(3)
  flocks[0].treatments.push(wormer(5, 5, 10, line: 5))
  flocks[1].treatments.push(wormer(5, 5, 10, line: 4))
  flocks[2].treatments.push(wormer(9, 9, 10, line: 3))
  followed = follow(flocks, transfers_of([(0, 1, 6), (1, 2, 7)]))
  expect followed[2].treatments.map(each => (each.line, each.carried?.given_to else "own"))
    == [(2, "0"), (3, "own"), (4, "1"), (5, "0")]
}

fn housed(stays: [(Day, Day?)]) -> Flock {
  flock("reds", stays.map(((moved_in, moved_out)) => stay("North", moved_in, moved_out)))
}

test "a giver ends only if it gives all of its birds" {
  is_all = each(true, false)
  transfer = Transfer { giver: 0, receiver: 1, date: 6, is_all, line: 2 }
  followed = follow([housed([(0, 6)]), housed([(0, none)])], [transfer])
  expect followed[0].ended == if is_all { 6 } else { none }
  expect followed[1].ended is none
}

fn day_formed(giver: Flock, receiver: Flock) -> Day? {
  follow([giver, receiver], transfers_of([(0, 1, 6)]))[1].formed
}

test "a flock is formed on its first stay's first day, by a giver that was housed overnight" {
  expect day_formed(housed([(5, 6)]), housed([(9, none), (6, 9)])) == 6
  expect day_formed(housed([(0, none)]), housed([(5, none)])) is none
  expect day_formed(housed([(0, none)]), housed([(6, none), (1, 2)])) is none
  expect day_formed(housed([(0, 5), (6, none)]), housed([(6, none)])) is none
}

test "no transfer forms a flock that has an earlier dose of its own, even one that has worn off" {
  first_dose: Day = each(-99, 5, 6, 7)
  receiver = Flock {
    ..housed([(6, none)]),
    treatments: [wormer(8, 8, 10), wormer(first_dose, first_dose, 10, line: 3)],
  }

  expect day_formed(housed([(0, none)]), receiver) == if first_dose < 6 { none } else { 6 }
}

test "an earlier dose that a flock only carries doesn't stop it from being formed" {
  giver = Flock { ..housed([(0, none)]), treatments: [wormer(2, 2, 10)] }
  expect day_formed(giver, housed([(6, none)])) == 6
}

test "a long chain is followed promptly, even if it's listed backward" {
  count = 50_000
  rows = List.filled_by(count - 1, n => (FlockId(count - n - 2), FlockId(count - n - 1), Day(6)))
  expect follow(flocks_of(count), transfers_of(rows)).all(each => each.treatments.size == 1)
}
