import ./sheet { Sheet }

// Day 0 is 1970-01-01.
pub fn read_rows(
  medicines: Str = "Wormer,7\n",
  treatments: Str = "",
  stays: Str = "",
  batches: Str = "",
  houses: Str = "North\na\nb\nc\nd\n",
  transfers: Str = "",
) -> Records {
  read_records(Sheets {
    medicines: Sheet { source: "m", text: "medicine,withdrawal_days\n{medicines}" },
    treatments: Sheet { source: "t", text: "flock,medicine,first_dose,last_dose\n{treatments}" },
    stays: Sheet { source: "s", text: "flock,house,moved_in,moved_out\n{stays}" },
    batches: Sheet { source: "b", text: "house,collected,laid_from\n{batches}" },
    houses: Sheet { source: "h", text: "house\n{houses}" },
    transfers: Sheet { source: "x", text: "from_flock,to_flock,date,birds\n{transfers}" },
  })
}

pub fn problems_of(reading: fn() -> Records fails BadRecords) -> List<Text> {
  _ = reading() catch e { return e.problems }
  []
}

test "a flock's treatments and stays come together, however its name is capitalized" {
  records = read_rows(
    treatments: "Reds,WORMER,1970-01-03,1970-01-05\nreds,wormer,1970-01-09,\n",
    stays: "REDS,North,1970-01-01,1970-01-04\n",
  )
  north = farm.Name { written: "North", key: "north" }
  expect records.flocks == [
    Flock {
      name: "Reds",
      stays: [farm.Stay { house: north, moved_in: 0, moved_out: 3, line: 2 }],
      treatments: [
        Treatment { medicine: "WORMER", first_dose: 2, last_dose: 4, withdrawal_days: 7, line: 2 },
        Treatment {
          medicine: "wormer",
          first_dose: 8,
          last_dose: none,
          withdrawal_days: 7,
          line: 3,
        },
      ],
    },
  ]
}

test "dates that run backward are refused, and each file's mistakes are listed" {
  expect problems_of(
    () => read_rows(
      treatments: "reds,wormer,1970-01-03,1970-01-02\n",
      stays: "reds,a,1970-01-03,1970-01-02\n",
      batches: "a,1970-01-02,1970-01-03\na,0000-01-01,\n",
    )
  )
    == [
      "t, line 2: last_dose is before first_dose",
      "s, line 2: moved_out is before moved_in",
      "b, line 2: collected is before laid_from",
      "b, line 3: collected has no day before it",
    ]
}

test "each row reaches its own flock, with its own medicine's withdrawal days" {
  records = read_rows(
    medicines: "Wormer,7\nTonic,2\n",
    treatments: "reds,tonic,1970-01-03,\nwhites,wormer,1970-01-03,\nreds,wormer,1970-01-03,\n",
    stays: "browns,a,1970-01-01,\nwhites,b,1970-01-01,1970-01-02\nreds,c,1970-01-01,\n"
      + "whites,d,1970-01-02,\n",
  )
  expect records.flocks.map(flock => flock.name) == ["reds", "whites", "browns"]
  expect records.flocks.map(flock => flock.treatments.map(treatment => treatment.withdrawal_days))
    == [[2, 7], [7], []]
  expect records.flocks.map(flock => flock.stays.map(stay => stay.line)) == [[4], [3, 5], [2]]
}

test "a house that can't be read is reported once, and hides no bad treatment" {
  expect problems_of(
    () => read_rows(
      treatments: "reds,tonic,1970-01-03,\n",
      stays: "reds,a,1970-01-01,\n",
      batches: "a,1970-01-10,\n",
      houses: "a\u{1b}\n",
    )
  )
    == [
      "t, line 2: tonic isn't in the medicines file",
      "h, line 2: house has a control character in it",
    ]
}

// The reds' last stay ends on January 6, and the others' are open.
fn read_transfer_rows(transfers: Str, treatments: Str = "") -> Records {
  stays = "reds,a,1970-01-02,1970-01-06\nsick,b,1970-01-04,\nwhites,c,1970-01-01,\n"
  read_rows(treatments: treatments, stays: stays, transfers: transfers)
}

fn transfer_problems(transfers: Str, treatments: Str = "") -> List<Text> {
  problems_of(() => read_transfer_rows(transfers, treatments))
}

test "each transfer reaches its own two flocks, whatever its capitals" {
  rows = "Whites,SICK,1970-01-04,Some\nREDS,whites,1970-01-06, ALL \n"
  expect read_transfer_rows(rows).transfers == [
    Transfer { giver: 2, receiver: 1, date: 3, is_all: false, line: 2 },
    Transfer { giver: 0, receiver: 2, date: 5, is_all: true, line: 3 },
  ]
}

test "a transfer with a blank or invalid cell, or with one flock, is refused" {
  (row, message) = each(
    (",sick,1970-01-05,some", "from_flock is blank"),
    ("reds,,1970-01-05,some", "to_flock is blank"),
    ("reds,sick,,some", "date is blank"),
    ("reds,sick,1970-01-05,", "birds is blank"),
    ("reds,sick,1970-02-30,some", "date has to be a real date as YYYY-MM-DD, not \"1970-02-30\""),
    ("reds,sick,1970-01-05,12", "birds has to be some or all, not \"12\""),
    ("reds,REDS,1970-01-05,some", "from_flock and to_flock are the same flock"),
  )
  expect transfer_problems(row) == ["x, line 2: {message}"]
}

test "a transfer names each flock that has no stay on its date" {
  (row, flock) = each(
    ("Rdes,sick,1970-01-05,some", "Rdes"),
    ("reds,sick,1970-01-07,some", "reds"),
    ("reds,sick,1970-01-03,some", "sick"),
    ("reds,sick,1970-01-01,some", "reds or flock sick"),
  )
  expect transfer_problems(row) == ["x, line 2: no stay of flock {flock} covers the date"]
}

test "a flock that goes on can't have given all of its birds" {
  refusal = "x, line 2: birds is all, but flock"
  expect transfer_problems("sick,reds,1970-01-05,all")
    == ["{refusal} sick has a stay that's open or ends later (stays line 3)"]
  expect transfer_problems("reds,sick,1970-01-05,all")
    == ["{refusal} reds has a stay that's open or ends later (stays line 2)"]
  expect transfer_problems("reds,sick,1970-01-06,all", treatments: "reds,wormer,1970-01-07,")
    == ["{refusal} reds has a later first_dose (treatments line 2)"]
  expect transfer_problems("reds,sick,1970-01-06,all\nwhites,REDS,1970-01-06,some")
    == ["{refusal} reds receives birds that day"]
}

test "several rows may end a flock, even on the day of a first dose" {
  expect transfer_problems(
    "reds,sick,1970-01-06,all\nreds,sick,1970-01-06,all\nreds,whites,1970-01-06,all\n"
      + "reds,whites,1970-01-06,some\nwhites,reds,1970-01-05,some\n",
    treatments: "reds,wormer,1970-01-06,1970-01-09",
  ).is_empty()
}

test "a bad stay is reported once, and a bad treatment hides no bad transfer" {
  expect problems_of(
    () => read_rows(stays: "reds,a,,\nsick,b,1970-01-01,\n", transfers: "reds,sick,1970-01-05,some")
  ) == ["s, line 2: moved_in is blank"]
  expect transfer_problems("reds,sick,1970-01-05,", treatments: "reds,tonic,1970-01-03,")
    == ["t, line 2: tonic isn't in the medicines file", "x, line 2: birds is blank"]
}
