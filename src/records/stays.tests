import ../records { problems_of, read_rows }

// A small world, in which stays often touch or overlap. A length of none is a blank moved_out.
type FlockName = reds | whites
type HouseName = a | b | c | unlisted
type Few = Int where 0 <= it <= 4
data StayRow { flock: FlockName, house: HouseName, start: Few, length: Few? }

fn StayRow.end(self) -> Int { @start + (@length else 99) }

fn StayRow.text(self) -> Text {
  moved_out = if @length is none { "" } else { "1970-01-0{@end() + 1}" }
  "{@flock.name},{@house.name},1970-01-0{@start + 1},{moved_out}\n"
}

// The messages of which the row has to get just one, or none if there are none.
fn StayRow.complaints(self, stays: [StayRow]) -> List<Text> {
  if @house == :unlisted { return ["unlisted isn't in the houses file"] }

  var complaints = List<Text>()
  for at, other in stays {
    if other.flock != @flock or other.house == @house or other.house == :unlisted { continue }
    if @start < other.end() and other.start < @end() {
      complaints.push(
        "flock {@flock.name} can't be in both {@house.name} and {other.house.name} "
          + "(stays line {at + 2}) at once"
      )
    }
  }

  complaints
}

test "each stay in a clash is listed once, in order among the other bad rows" (
  stays: List<StayRow>,
) {
  problems = problems_of(() => read_rows(stays: stays.map(stay => stay.text()).join("")))
  var listed = 0
  for at, stay in stays {
    complaints = stay.complaints(stays).map(complaint => "s, line {at + 2}: {complaint}")
    if complaints.is_empty() { continue }
    expect problems.get(listed) is some(problem) and complaints.has(problem)
    listed += 1
  }

  expect problems.size == listed
}

test "a stay that's refused for a line break is still in a clash, under each row's own spelling" {
  expect problems_of(() => read_rows(stays: "reds,\"a\n\",1970-01-01,\nREDS,b,1970-01-01,\n")) == [
    "s, line 2: a quoted cell runs on to the next line",
    "s, line 4: flock REDS can't be in both b and a (stays line 2) at once",
  ]
}
