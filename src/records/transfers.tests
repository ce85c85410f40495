import ../records { Records, problems_of, read_rows }

// The reds' last stay ends on January 6, and the others' are open.
fn read_transfer_rows(transfers: Str, treatments: Str = "") -> Records {
  stays = "reds,a,1970-01-02,1970-01-06\nsick,b,1970-01-04,\nwhites,c,1970-01-01,\n"
  read_rows(treatments: treatments, stays: stays, transfers: transfers)
}

fn transfer_problems(transfers: Str, treatments: Str = "") -> List<Text> {
  problems_of(() => read_transfer_rows(transfers, treatments))
}

test "each transfer reaches its own two flocks, whatever its capitals" {
  rows = "Whites,SICK,1970-01-04,Some\nREDS,whites,1970-01-06, ALL \n"
  expect read_transfer_rows(rows).transfers == [
    Transfer { giver: 2, receiver: 1, date: 3, is_all: false, line: 2 },
    Transfer { giver: 0, receiver: 2, date: 5, is_all: true, line: 3 },
  ]
}

test "a transfer with a blank or invalid cell, or with one flock, is refused" {
  (row, message) = each(
    (",sick,1970-01-05,some", "from_flock is blank"),
    ("reds,,1970-01-05,some", "to_flock is blank"),
    ("reds,sick,,some", "date is blank"),
    ("reds,sick,1970-01-05,", "birds is blank"),
    ("reds,sick,1970-02-30,some", "date has to be a real date as YYYY-MM-DD, not \"1970-02-30\""),
    ("reds,sick,1970-01-05,12", "birds has to be some or all, not \"12\""),
    ("reds,REDS,1970-01-05,some", "from_flock and to_flock are the same flock"),
  )
  expect transfer_problems(row) == ["x, line 2: {message}"]
}

test "a transfer names each flock that has no stay on its date" {
  (row, flock) = each(
    ("Rdes,sick,1970-01-05,some", "Rdes"),
    ("reds,sick,1970-01-07,some", "reds"),
    ("reds,sick,1970-01-03,some", "sick"),
    ("reds,sick,1970-01-01,some", "reds or flock sick"),
  )
  expect transfer_problems(row) == ["x, line 2: no stay of flock {flock} covers the date"]
}

test "a flock that goes on can't have given all of its birds" {
  refusal = "x, line 2: birds is all, but flock"
  expect transfer_problems("sick,reds,1970-01-05,all")
    == ["{refusal} sick has a stay that's open or ends later (stays line 3)"]
  expect transfer_problems("reds,sick,1970-01-05,all")
    == ["{refusal} reds has a stay that's open or ends later (stays line 2)"]
  expect transfer_problems("reds,sick,1970-01-06,all", treatments: "reds,wormer,1970-01-07,")
    == ["{refusal} reds has a later first_dose (treatments line 2)"]
  expect transfer_problems("reds,sick,1970-01-06,all\nwhites,REDS,1970-01-06,some")
    == ["{refusal} reds receives birds that day"]
}

test "several rows may end a flock, even on the day of a first dose" {
  expect transfer_problems(
    "reds,sick,1970-01-06,all\nreds,sick,1970-01-06,all\nreds,whites,1970-01-06,all\n"
      + "reds,whites,1970-01-06,some\nwhites,reds,1970-01-05,some\n",
    treatments: "reds,wormer,1970-01-06,1970-01-09",
  ).is_empty()
}

test "a bad stay is reported once, and a bad treatment hides no bad transfer" {
  expect problems_of(
    () => read_rows(stays: "reds,a,,\nsick,b,1970-01-01,\n", transfers: "reds,sick,1970-01-05,some")
  ) == ["s, line 2: moved_in is blank"]
  expect transfer_problems("reds,sick,1970-01-05,", treatments: "reds,tonic,1970-01-03,")
    == ["t, line 2: tonic isn't in the medicines file", "x, line 2: birds is blank"]
}
