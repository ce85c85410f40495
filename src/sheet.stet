// Reads a CSV file's rows, and the names, dates and numbers in their cells.
import csv
import time
import unicode
import ./farm { Day, Name, WithdrawalDays }

// `source` is what to call the file in messages.
pub data Sheet { source: Text, text: Text }

// What's wrong with one row.
pub data BadRow { message: Text }

pub type Row { pub readonly line: Int, cells: Map<Text, Text> }

// Calls `handle` with each row that isn't blank, and returns a message for each mistake in the
// file. Every one of `columns` has to be there, so that a misspelled heading can't pass for blank
// cells.
pub fn Sheet.each_row(self, columns: [Text], handle: fn(Row) fails BadRow) -> List<Text> {
  var problems = List<Text>()
  {
    var reader = csv.named_reader(@text, ',')
    if has_line_break(reader.names) { return ["{@source}, line 1: {line_break_message}"] }
    reader.rename_columns(heading => single_spaced(heading).lower_ascii().replace(" ", "_"))
    missing = columns.filter(column => not reader.names.has(column))
    if not missing.is_empty() {
      return ["{@source}: the first line lacks these headings: {missing.join(", ")}"]
    }

    while reader.next() {
      if reader.row.all(cell => unicode.trim(cell).is_empty()) { continue }
      if has_line_break(reader.row) {
        problems.push("{@source}, line {reader.line}: {line_break_message}")
        continue
      }

      var cells = Map<Text, Text>()
      for at, column in reader.names { cells[column] = single_spaced(reader.row[at]) }
      handle(Row { line: reader.line, cells }) catch e {
        problems.push("{@source}, line {reader.line}: {e.message}")
      }
    }
  } catch e {
    problems.push("{@source}, line {e.line}: {e.kind.message()}")
  }

  problems
}

// CSV allows these, but two stray quotes, such as ditto marks, would hide the rows between them.
fn has_line_break(cells: [Text]) -> Bool { cells.any(cell => cell.has('\n') or cell.has('\r')) }

const line_break_message = "a quoted cell runs on to the next line"

// Trims the text, and replaces each run of whitespace inside it with one space.
fn single_spaced(text: Str) -> Text {
  var spaced = ""
  for char in unicode.trim(text).chars {
    if not char.is_space() {
      spaced.push_char(char)
    } else if not spaced.ends_with(" ") {
      spaced.push(' ')
    }
  }

  spaced
}

fn Row.cell(self, column: Str) -> Str {
  @cells.get(column) else panic("only the columns that were given to each_row are read")
}

fn Row.filled_cell(self, column: Str) -> Str {
  cell = @cell(column)
  if cell.is_empty() { fail BadRow { message: "{column} is blank" } }
  cell
}

pub fn Row.name(self, column: Str) -> Name {
  written = @filled_cell(column)

  // Names go in the report, where an escape code could hide a rejection.
  if written.chars.any(char => char.is_unsafe_to_print()) {
    fail BadRow { message: "{column} has a control character in it" }
  }

  Name { written, key: unicode.name_key(written) }
}

pub fn Row.day(self, column: Str) -> Day {
  cell = @filled_cell(column)
  date = time.Date.parse(cell)
    else fail BadRow { message: "{column} has to be a real date as YYYY-MM-DD, not \"{cell}\"" }
  date.day_number()
}

pub fn Row.day_or_blank(self, column: Str) -> Day? {
  if @cell(column).is_empty() { none } else { @day(column) }
}

pub fn Row.day_count(self, column: Str) -> WithdrawalDays {
  cell = @filled_cell(column)
  if cell.to_int() is some(number) and WithdrawalDays.of(number) is some(days) { return days }
  fail BadRow { message: "{column} has to be a whole number of days, 0 or more, not \"{cell}\"" }
}
