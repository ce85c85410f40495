import ../records { problems_of, read_rows }

test "a house may be listed twice, but a bad name is refused" {
  expect problems_of(() => read_rows(houses: "North\n\n \nNORTH\nNorth\n")).is_empty()
  expect problems_of(() => read_rows(houses: "North\n\u{200b}\nSouth\u{1b}\n"))
    == ["h, line 3: house is blank", "h, line 4: house has a control character in it"]
}

test "every stay and batch in an unlisted house is refused, in its own spelling" {
  expect problems_of(
    () => read_rows(
      stays: "reds,NORTH,1970-01-01,\nreds,Off Farm,1970-01-01,\nwhites,off farm,1970-01-01,\n",
      batches: "Barn-2,1970-01-10,\nbarn 2,1970-01-10,\n",
      houses: "North\nBarn 2\n",
    )
  )
    == [
      "s, line 3: Off Farm isn't in the houses file",
      "s, line 4: off farm isn't in the houses file",
      "b, line 2: Barn-2 isn't in the houses file",
    ]
}

test "an empty list of houses allows none" {
  expect problems_of(() => read_rows(batches: "a,1970-01-10,\n", houses: ""))
    == ["b, line 2: a isn't in the houses file"]
}
