fn sheet(text: Str) -> Sheet { Sheet { source: "f.csv", text } }

fn row(cell: Str) -> Row {
  Row { line: 2, layout: Frozen.of(Layout { headings: ["c"], left_out: [] }), cells: [cell] }
}

fn problems_in(text: Str) -> List<Text> {
  sheet(text).table(["house", "moved_in"]).each_row(row => {
    _ = row.name("house")
    _ = row.day("moved_in")
  })
}

test "a spreadsheet's export is read, whatever its spacing, capitals and extra columns" {
  text = "\u{feff}Note, Moved In ,HOUSE\r\n\"a, b\", 1970-01-03 , Big \u{a0} BARN \r\n,,\r\n\r\n"
  var seen = List<(Int, Name, Day)>()
  problems = sheet(text).table(["house", "moved_in"]).each_row(row => {
    seen.push((row.line, row.name("house"), row.day("moved_in")))
  })

  expect problems.is_empty()
  expect seen == [(2, Name { written: "Big BARN", key: "big barn" }, 2)]
}

test "every bad row is reported with its line" {
  expect problems_in("house,moved_in\n,2026-01-01\na,2026-01-01\na,\na\u{1b}[2K,2026-01-01\n") == [
    "f.csv, line 2: house is blank",
    "f.csv, line 4: moved_in is blank",
    "f.csv, line 5: house has a control character in it",
  ]
}

test "a missing heading is reported, even in an empty file" {
  expect problems_in("house,moved\n") == ["f.csv: the first line lacks these headings: moved_in"]
  expect problems_in("") == ["f.csv: the first line lacks these headings: house, moved_in"]
}

test "an optional column is read if it's there, and is blank if it's left out" {
  (text, days): (Str, Int?) =
    each(("house,days\na,28\n", 28), ("house,days\na,\n", none), ("house,weeks\na,4\n", none))
  table = sheet(text).table(["house"], optional: ["days"])
  expect table.damage is none and table.rows[0].day_count_or_blank("days") == days
}

test "broken CSV is reported" {
  (text, line) = each(
    ("house,moved_in\na\n", 2),
    ("house,moved_in\na,2026-01-01,b\n", 2),
    ("house,moved_in\n\"a,2026-01-01\n", 2),
    ("house,moved_in,House\n", 1),
  )
  problems = problems_in(text)
  expect problems.size == 1 and problems[0].starts_with("f.csv, line {line}: ")
}

test "ditto marks can't hide a row" {
  line_end = each("\n", "\r\n", "\r")
  expect problems_in("house,moved_in,note\na,2026-01-01,\"{line_end}b,2026-01-02,\"\n")
    == ["f.csv, line 2: a quoted cell runs on to the next line"]
  expect problems_in("house,moved_in,\"{line_end}b,2026-01-02,\"\n")
    == ["f.csv, line 1: a quoted cell runs on to the next line"]
}

test "a mistake in the headings is reported on their line, even below empty ones" {
  problems = problems_in("\n\nhouse,moved_in,{each("House", "\"a\nb\"")}\n")
  expect problems.size == 1 and problems[0].starts_with("f.csv, line 3: ")
}

test "an impossible or ambiguous date is refused, and isn't taken for a blank" {
  cell = each("2026-02-29", "03/04/2026", "26-03-04", "2026-3-4", "2026-03-04 10:00", "?")
  expect row(cell).day_or_blank("c") fails BadRow { .. }
}

expect row("").day_or_blank("c") is none
expect row("0").day_count("c") == 0

test "withdrawal days are never guessed" {
  expect row(each("", "-1", "1.5", "7 days", "99999999999999999999")).day_count("c") fails BadRow {
    ..,
  }
}

// The claims take `single_spaced` and `visible_key` on trust.
test "tidying a cell changes nothing but its spaces" (letters: List<u8>) {
  written = letters.map(n => ["a", "É", "7", " ", "\t", "\u{a0}"][Int(n) % 6]).join("")
  expect single_spaced(written) == written.replace("\u{a0}", " ").words().list().join(" ")
}

test "names match across capitals, spaces and ways to type an accent, and nothing else" {
  key = row("Étable 2").name("c").key
  expect row(each("étable 2", " ÉTABLE \t 2 ", "E\u{301}table 2")).name("c").key == key
  expect row(each("Etable 2", "Étable-2", "Étable2", "Étable 02", "Étable 3")).name("c").key != key
}

// Those that change the text's direction are left out, since they're refused as control characters.
fn invisible_chars() -> List<Char> {
  var chars = List<Char>()
  for code in 0..=0x10ffff {
    char = Char.of(u32(code)) else continue
    if unicode.is_default_ignorable(char) and not char.is_unsafe_to_print() { chars.push(char) }
  }

  chars
}

test "no invisible character makes another name, wherever it is" {
  pattern = each("*Étable 2", "* Étable 2 *", "Éta**ble 2*", "Étable * 2", "E*\u{301}table 2")
  for char in invisible_chars() {
    expect row(pattern.replace("*", "{char}")).name("c").key == row("Étable 2").name("c").key
  }
}

test "a name with nothing visible in it is blank" {
  pattern = each("*", "* *")
  for char in invisible_chars() {
    expect row(pattern.replace("*", "{char}")).name("c") fails BadRow { message: "c is blank" }
  }
}

test "no name can start a line of its own in the report" {
  expect row("a{each("\n", "\r", "\u{85}", "\u{2028}")}cleared").name("c").written == "a cleared"
}

test "a cell is found under its own heading, and blank rows count as lines" {
  (headings, cells) = each(
    ("house,moved_in,,", "a,1970-01-03,b,1970-01-09"),
    ("moved_in,house,old house,moved", "1970-01-03,a,b,1970-01-09"),
    ("house 2,moved_in_by,Moved  In,house", "b,1970-01-09,1970-01-03,a"),
  )
  table = sheet("{headings}\n\n , ,,\n{cells}").table(["house", "moved_in"])
  expect table.damage is none and table.rows.size == 1

  found = table.rows[0]
  expect (found.line, found.name("house").key, found.day("moved_in")) == (4, "a", 2)
}

test "a file's mistakes are listed in order, up to the point where it's no longer CSV" {
  expect problems_in("house,moved_in\n,2026-01-01\n\"a\nb\",2026-01-01\na,\n \n,\n") == [
    "f.csv, line 2: house is blank",
    "f.csv, line 3: a quoted cell runs on to the next line",
    "f.csv, line 5: moved_in is blank",
    "f.csv, line 6: a row has a different number of cells than the header",
  ]
}

test "a heading is refused for any date, wherever it is" (day: Day, before: u8, after: u8) {
  texts = ["", "notes", "7", "-", "2026-", "é ", "-04"]
  heading =
    "{texts[before % texts.size]}{time.Date.from_day_number(day)}{texts[after % texts.size]}"
  for line in [
    "{heading},house,moved_in",
    "house,moved_in,{heading},{heading}",
    "house,{heading}",
  ] {
    problems = problems_in(line)
    expect problems.size == 1
    expect problems[0].starts_with("f.csv, line 1: the heading \"{heading}\" has a date in it")
  }
}

test "a mistyped date is refused in a heading too, but other numbers aren't" {
  expect problems_in("house,moved_in,notes2026-02-30").size == 1

  heading = each("eggs 2026", "2026-03", "2025-2026", "26-03-04", "2026-3-4", "YYYY-MM-DD")
  expect problems_in("house,moved_in,{heading}").is_empty()
}

// The columns that a line of headings stands for, or none if it's refused.
fn columns_of(line: Str) -> List<Text>? {
  table = sheet("{line}\n{"a,".repeat(line.count(","))}a\n").table([])
  if table.damage is none { copy table.rows[0].layout.headings[..] } else { none }
}

test "no invisible character changes what the headings mean, wherever it is" {
  pattern = each(
    "*house*,*withdrawal_days*",
    "house,* With**drawal * Days *",
    "house,house*",
    "house,notes,no*tes",
    "house,*,*",
    "house,notes2026*-03-0*6",
  )
  plain = columns_of(pattern.replace("*", ""))
  for char in invisible_chars() { expect columns_of(pattern.replace("*", "{char}")) == plain }
}

test "a heading is refused for just the characters that a name is" {
  for code in 0..=0x10ffff {
    char = Char.of(u32(code)) else continue
    if code > 0xff and not (char.is_unsafe_to_print() or char.is_space()) { continue }

    cell = "\"a{char}b\""
    expect problems_in("house,moved_in,{cell}\n").is_empty()
      == problems_in("house,moved_in\n{cell},2026-01-01\n").is_empty()
  }
}
