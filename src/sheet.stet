// Reads a CSV file's rows, and the names, dates and numbers in their cells.
import csv
import time
import unicode
import ./farm { Day, Name, WithdrawalDays }

// `source` is what to call the file in messages.
pub data Sheet { source: Text, text: Text }

// What's wrong with one row.
pub data BadRow { message: Text }

// A file's headings, and the optional columns that it was asked for and doesn't have.
type Layout { headings: List<Text>, left_out: List<Text> }

// `cells` are as they were written, with one for each heading.
pub type Row { pub readonly line: Int, layout: Frozen<Layout>, cells: List<Text> }

// A file's rows that aren't blank. If it couldn't be read to its end, `damage` says why.
pub type Table {
  source: Text,
  pub readonly rows: List<Row> = [],
  pub readonly damage: Text? = none,
}

// Stands for an optional file that wasn't given.
pub fn Table.empty() -> Table { Table { source: "" } }

// Every one of `columns` has to be there, so that a misspelled heading can't pass for blank cells.
// A file may leave out the `optional` ones, which is the same as leaving them blank.
pub fn Sheet.table(self, columns: [Text], optional: [Text] = []) -> Table {
  // Unless damage is reported, the file is valid CSV. No row is skipped unless it's blank, and none
  // is changed, moved or made up.
  spec contents = csv.without_bom(@text, true)
  claim if result.damage is none { is_csv(contents) }
  claim if result.damage is none and csv.rows(@text, ',') returns all and all.size > 0 {
    result.rows.map(row => row.cells) == all[1..].filter(cells => not is_blank(cells))
  }

  var table = Table { source: @source }
  {
    // A named reader would refuse a repeated heading before any could be looked at.
    var reader = csv.reader(@text, ',')
    _ = reader.next()
    if mistake_in_headings(reader.row) is some(mistake) {
      return Table { ..table, damage: "{@source}, line {reader.line}: {mistake}" }
    }

    headings = reader.row.map(heading => column_name(heading))
    missing = columns.filter(column => not headings.has(column))
    if not missing.is_empty() {
      return Table {
        ..table,
        damage: "{@source}: the first line lacks these headings: {missing.join(", ")}",
      }
    }

    left_out = optional.filter(column => not headings.has(column))
    layout = Frozen.of(Layout { headings, left_out })

    spec whole = csv.table_of(contents, ',')
    spec var seen = List<List<Text>>()
    while reader.next() {
      invariant reader.separator_byte() == ',' and not reader.is_exact()
      invariant if is_csv(reader.remaining()) { is_csv(contents) }
      invariant if whole.size == 0 { reader.remaining() == "" and seen.size == 0 }
      invariant if whole.size > 0 {
        csv.table_of(reader.remaining(), ',') == whole[1 + seen.size..]
      }

      invariant if whole.size > 0 { csv.has_same_cells(seen, whole[1..1 + seen.size]) }
      invariant table.rows.map(row => row.cells) == seen.filter(cells => not is_blank(cells))

      if reader.row.size != layout.headings.size {
        fail csv.ParseError { line: reader.line, kind: :wrong_cell_count }
      }

      spec seen += [reader.row]
      if not is_blank(reader.row) {
        table.rows.push(Row { line: reader.line, layout, cells: reader.row })
      }
    }
  } catch e {
    table.damage = "{@source}, line {e.line}: {e.kind.message()}"
  }

  table
}

fn mistake_in_headings(headings: [Text]) -> Text? {
  if has_line_break(headings) { return line_break_message }
  if headings.first_where(heading => has_control_char(single_spaced(heading))) is some(heading) {
    return "the heading \"{heading}\" has a control character in it"
  }

  // A row that's appended to a file with no final newline would pass for more ignored headings.
  if headings.first_where(heading => contains_date(column_name(heading))) is some(heading) {
    return "the heading \"{heading}\" has a date in it. If a row has run on from the headings, "
      + "give it its own line"
  }

  names = headings.map(heading => column_name(heading)).filter(name => not name.is_empty())
  if Set.of(names).size < names.size { return "{csv.ErrorKind.duplicate_column.message()}" }
  none
}

fn column_name(heading: Str) -> Text { visible_text(heading).lower_ascii().replace(" ", "_") }

// It needn't be a real date, since a row with a mistyped one mustn't be lost either.
fn contains_date(text: Str) -> Bool {
  text.bytes.map(byte => if byte.is_digit() { '0' } else { byte }).contains("0000-00-00")
}

// Calls `handle` with each row, and returns a message for each mistake in the file.
pub fn Table.each_row(self, handle: fn(Row) fails BadRow) -> List<Text> {
  @each_position(at => handle(@rows[at]))
}

// The same, with the row's position in `rows`.
pub fn Table.each_position(self, handle: fn(Size) fails BadRow) -> List<Text> {
  var problems = List<Text>()
  for at, row in @rows {
    if has_line_break(row.cells) {
      problems.push("{@source}, line {row.line}: {line_break_message}")
      continue
    }

    handle(at) catch e { problems.push("{@source}, line {row.line}: {e.message}") }
  }

  if @damage is some(damage) { problems.push(damage) }
  problems
}

fn is_blank(cells: [Text]) -> Bool {
  // A row with a digit or a letter in any cell is never taken for a blank one.
  claim if result {
    every cell in cells {
      every byte in cell.bytes { not ('!' <= byte <= '~') }
    }
  }

  cells.all(cell => unicode.trim(cell).is_empty())
}

// CSV allows these, but two stray quotes, such as ditto marks, would hide the rows between them.
fn has_line_break(cells: [Text]) -> Bool {
  claim result == not is_one_line(cells)

  cells.any(cell => cell.has('\n') or cell.has('\r'))
}

const line_break_message = "a quoted cell runs on to the next line"

// Trims the text, and replaces each run of whitespace inside it with one space.
fn single_spaced(text: Str) -> Text {
  var spaced = ""
  for char in unicode.trim(text).chars {
    if not char.is_space() {
      spaced.push_char(char)
    } else if not spaced.ends_with(" ") {
      spaced.push(' ')
    }
  }

  spaced
}

// Pasted text can carry invisible characters, which mustn't turn one house into two, or hide a
// column.
fn visible_text(text: Str) -> Text {
  var visible = ""
  for char in text.chars {
    if not unicode.is_default_ignorable(char) { visible.push_char(char) }
  }

  single_spaced(visible)
}

fn visible_key(name: Str) -> Text { unicode.name_key(visible_text(name)) }

fn has_control_char(text: Str) -> Bool { text.chars.any(char => char.is_unsafe_to_print()) }

fn Row.cell(self, column: Str) -> Text {
  claim result == @text(column)

  if @layout.headings.find(column) is some(at) { return single_spaced(@cells[at]) }
  if @layout.left_out.has(column) { return "" }
  panic("only the columns that the table was asked for are read")
}

fn Row.filled_cell(self, column: Str) -> Text {
  cell = @cell(column)
  if cell.is_empty() { fail BadRow { message: "{column} is blank" } }
  cell
}

pub fn Row.name(self, column: Str) -> Name {
  claim succeeds == @has_name(column)
  claim if succeeds { @spells(column, result) }

  written = @filled_cell(column)

  // Names go in the report, where an escape code could hide a rejection.
  if has_control_char(written) {
    fail BadRow { message: "{column} has a control character in it" }
  }

  key = visible_key(written)
  if key.is_empty() { fail BadRow { message: "{column} is blank" } }
  Name { written, key }
}

pub fn Row.day(self, column: Str) -> Day {
  claim succeeds == (@date(column) is not none)
  claim if succeeds { @date(column) == result }

  cell = @filled_cell(column)
  date = time.Date.parse(cell)
    else fail BadRow { message: "{column} has to be a real date as YYYY-MM-DD, not \"{cell}\"" }
  date.day_number()
}

pub fn Row.day_or_blank(self, column: Str) -> Day? {
  claim succeeds == @has_date_or_blank(column)
  claim if succeeds { @date(column) == result }

  if @cell(column).is_empty() { none } else { @day(column) }
}

// The last day is none if it hasn't come yet.
pub fn Row.day_range(self, first_column: Str, last_column: Str) -> (Day, Day?) {
  claim succeeds == @has_day_range(first_column, last_column)
  claim if succeeds {
    @date(first_column) == result.0 and @date(last_column) == result.1
  }

  first = @day(first_column)
  last = @day_or_blank(last_column)
  if last is some(day) and day < first {
    fail BadRow { message: "{last_column} is before {first_column}" }
  }

  (first, last)
}

pub fn Row.day_count(self, column: Str) -> WithdrawalDays {
  claim succeeds == (@count(column) is not none)
  claim if succeeds { @count(column) == result }

  cell = @filled_cell(column)
  if cell.to_int() is some(number) and WithdrawalDays.of(number) is some(days) { return days }
  fail BadRow { message: "{column} has to be a whole number of days, 0 or more, not \"{cell}\"" }
}

pub fn Row.day_count_or_blank(self, column: Str) -> WithdrawalDays? {
  claim succeeds == @has_count_or_blank(column)
  claim if succeeds { @count(column) == result }

  if @cell(column).is_empty() { none } else { @day_count(column) }
}

// What a row says, for claims to use.
pub spec fn Row.text(self, column: Str) -> Text {
  at = @layout.headings.find(column) else return ""
  cell = @cells.get(at) else return ""
  single_spaced(cell)
}

pub spec fn Row.key(self, column: Str) -> Text { key_of(@text(column)) }

// A proof's text has no limit on its size, but a real one does.
pub spec fn key_of(text: Text) -> Text {
  opaque
  if text.size <= Size.max_items() { visible_key(text) } else { "" }
}

pub spec fn Row.has_name(self, column: Str) -> Bool {
  opaque
  text = @text(column)
  0 < text.size <= Size.max_items()
    and not text.chars.any(char => char.is_unsafe_to_print())
    and key_of(text) != ""
}

pub spec fn Row.spells(self, column: Str, name: Name) -> Bool {
  name.written == @text(column) and name.key == @key(column)
}

pub spec fn Row.date(self, column: Str) -> Int? {
  opaque
  date = time.parsed_date(@text(column)) else return none
  time.epoch_day(date)
}

pub spec fn Row.has_date_or_blank(self, column: Str) -> Bool {
  @text(column) == "" or @date(column) is not none
}

pub spec fn Row.has_day_range(self, first_column: Str, last_column: Str) -> Bool {
  @date(first_column) is some(first)
    and @has_date_or_blank(last_column)
    and first <= (@date(last_column) else first)
}

pub spec fn Row.count(self, column: Str) -> Int? {
  opaque
  if parsed_int(@text(column)) is some(number) and 0 <= number <= Int.max_value() {
    number
  } else {
    none
  }
}

pub spec fn Row.has_count_or_blank(self, column: Str) -> Bool {
  @text(column) == "" or @count(column) is not none
}

pub spec fn Table.is_whole(self) -> Bool {
  @damage is none and every row in @rows { is_one_line(row.cells) }
}

spec fn is_one_line(cells: [Text]) -> Bool {
  opaque
  every cell in cells { not cell.has('\n') and not cell.has('\r') }
}

spec fn is_csv(text: [u8]) -> Bool { csv.is_table(text, ',', Size.largest()) }
