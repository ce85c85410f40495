import ./farm { Name, Stay, Treatment }
import ./sheet { Sheet }

// Day 0 is 1970-01-01.
pub fn read_rows(
  medicines: Str = "Wormer,7\n",
  treatments: Str = "",
  stays: Str = "",
  batches: Str = "",
  houses: Str = "North\na\nb\nc\nd\n",
  transfers: Str = "",
) -> Records {
  read_records(Sheets {
    medicines: Sheet { source: "m", text: "medicine,withdrawal_days\n{medicines}" },
    treatments: Sheet { source: "t", text: "flock,medicine,first_dose,last_dose\n{treatments}" },
    stays: Sheet { source: "s", text: "flock,house,moved_in,moved_out\n{stays}" },
    batches: Sheet { source: "b", text: "house,collected,laid_from\n{batches}" },
    houses: Sheet { source: "h", text: "house\n{houses}" },
    transfers: Sheet { source: "x", text: "from_flock,to_flock,date,birds\n{transfers}" },
  })
}

pub fn problems_of(reading: fn() -> Records fails BadRecords) -> List<Text> {
  _ = reading() catch e { return e.problems }
  []
}

test "a flock's treatments and stays come together, however its name is capitalized" {
  records = read_rows(
    treatments: "Reds,WORMER,1970-01-03,1970-01-05\nreds,wormer,1970-01-09,\n",
    stays: "REDS,North,1970-01-01,1970-01-04\n",
  )
  north = Name { written: "North", key: "north" }
  expect records.flocks == [
    Flock {
      name: "Reds",
      stays: [Stay { house: north, moved_in: 0, moved_out: 3, line: 2 }],
      treatments: [
        Treatment { medicine: "WORMER", first_dose: 2, last_dose: 4, withdrawal_days: 7, line: 2 },
        Treatment {
          medicine: "wormer",
          first_dose: 8,
          last_dose: none,
          withdrawal_days: 7,
          line: 3,
        },
      ],
    },
  ]
}

test "dates that run backward are refused, and each file's mistakes are listed" {
  expect problems_of(
    () => read_rows(
      treatments: "reds,wormer,1970-01-03,1970-01-02\n",
      stays: "reds,a,1970-01-03,1970-01-02\n",
      batches: "a,1970-01-02,1970-01-03\na,0000-01-01,\n",
    )
  )
    == [
      "t, line 2: last_dose is before first_dose",
      "s, line 2: moved_out is before moved_in",
      "b, line 2: collected is before laid_from",
      "b, line 3: collected has no day before it",
    ]
}

test "each row reaches its own flock, with its own medicine's withdrawal days" {
  records = read_rows(
    medicines: "Wormer,7\nTonic,2\n",
    treatments: "reds,tonic,1970-01-03,\nwhites,wormer,1970-01-03,\nreds,wormer,1970-01-03,\n",
    stays: "browns,a,1970-01-01,\nwhites,b,1970-01-01,1970-01-02\nreds,c,1970-01-01,\n"
      + "whites,d,1970-01-02,\n",
  )
  expect records.flocks.map(flock => flock.name) == ["reds", "whites", "browns"]
  expect records.flocks.map(flock => flock.treatments.map(treatment => treatment.withdrawal_days))
    == [[2, 7], [7], []]
  expect records.flocks.map(flock => flock.stays.map(stay => stay.line)) == [[4], [3, 5], [2]]
}

test "a house that can't be read is reported once, and hides no bad treatment" {
  expect problems_of(
    () => read_rows(
      treatments: "reds,tonic,1970-01-03,\n",
      stays: "reds,a,1970-01-01,\n",
      batches: "a,1970-01-10,\n",
      houses: "a\u{1b}\n",
    )
  )
    == [
      "t, line 2: tonic isn't in the medicines file",
      "h, line 2: house has a control character in it",
    ]
}
