import ../records { problems_of, read_rows }

test "a house's first batch was laid from the day before, unless its row says otherwise" {
  records = read_rows(batches: "a,1970-01-10,\nb,1970-01-10,1970-01-07\nc,1970-01-10,1970-01-10\n")
  expect records.batches.map(batch => (batch.laid_from, batch.collected))
    == [(8, 9), (6, 9), (9, 9)]
}

test "a blank laid_from is the latest earlier collection, however old and wherever its row is" {
  records = read_rows(
    batches: "a,1970-01-10,\nb,1970-01-09,\nA,1970-01-10,\na,1960-01-01,\na,1970-01-04,1970-01-04\n"
      + "a,1970-01-02,\n"
  )
  expect records.batches.map(batch => batch.laid_from) == [3, 7, 3, -3654, 3, -3653]
}

test "a label may be repeated, but only for the same laying days" {
  expect read_rows(batches: "a,1970-01-10,\nA,1970-01-10,1970-01-09\n").batches.size == 2
  expect problems_of(() => read_rows(batches: "a,1970-01-10,\nA,1970-01-10,1970-01-05\n"))
    == ["b, line 3: this house and date are listed above with a different laid_from"]
}

test "a written laid_from agrees with a blank one only if it's the previous collection" {
  day = each(1..=9)
  (first, second) = each(("", "1970-01-0{day}"), ("1970-01-0{day}", ""))
  problems = problems_of(
    () => read_rows(batches: "a,1970-01-10,{first}\nA,1970-01-10,{second}\na,1970-01-05,\n")
  )
  if day == 5 {
    expect problems.is_empty()
  } else {
    expect problems
      == ["b, line 3: this house and date are listed above with a different laid_from"]
  }
}

test "a collection with a bad laid_from doesn't make the rows after it disagree" {
  expect problems_of(
    () => read_rows(batches: "a,1970-01-05,?\na,1970-01-10,\na,1970-01-10,1970-01-05\n")
  ) == ["b, line 2: laid_from has to be a real date as YYYY-MM-DD, not \"?\""]
}
