// Headings that are misspelled, repeated or hard to see, and rows that have run on from them.
import server/scenarios { CommandResult, run_command, write_file }
import ../main { Files, Headings, command, nothing_checked, run_on, vets_headings, with_files }
import ./treatments { double_dose, reds_had_double_dose }

// The Reds' double dose, with another heading over its 28 days.
fn double_dose_under(heading: Str, batches: Str) -> Files {
  treatments = "flock,medicine,first_dose,last_dose,{heading}\n"
  Files { treatments: double_dose, batches, headings: Headings { treatments } }
}

test "a misspelled heading over the vet's days is ignored" with scenarios {
  expect run_on(double_dose_under("withdrawl_days", "North,2026-03-16,\n"))
    == CommandResult { stdout: "cleared   2026-03-16  North\n1 batch: 1 cleared, 0 rejected\n" }
}

test "a blank column can't hide the vet's days under a repeated heading" with scenarios {
  result = run_on(Files {
    treatments: ",{double_dose}",
    batches: "North,2026-03-16,\n",
    headings: Headings { treatments: "Withdrawal Days,{vets_headings.treatments}" },
  })

  expect result.exit_code == 2 and result.stdout == ""
  expect result.stderr.starts_with("eggcheck: t, line 1: ")
}

test "an invisible character in a heading doesn't lose the vet's days" with scenarios {
  var files = double_dose_under(
    each("withdrawal_days\u{200b}", "\u{feff}With\u{ad}drawal Days"),
    "North,2026-03-20,\nEast,2026-03-20,\nNorth,2026-04-03,2026-04-02\n",
  )
  files.headings.batches =
    "house,{each("collected,laid_from", "col\u{ad}lected,laid_from\u{200b}")}\n"
  expect run_on(files) == CommandResult {
    exit_code: 1,
    stdout: "REJECTED  2026-03-20  North (laid 2026-03-19 to 2026-03-20)\n{reds_had_double_dose}"
      + "cleared   2026-03-20  East\ncleared   2026-04-03  North\n"
      + "3 batches: 2 cleared, 1 rejected\n",
  }
}

test "a direction mark in a heading stops the check" with scenarios {
  files = double_dose_under("withdrawal_days\u{200f}", "North,2026-03-20,\n")
  expect run_on(files) == CommandResult {
    exit_code: 2,
    stderr: "eggcheck: t, line 1: the heading \"withdrawal_days\\xe2\\x80\\x8f\" has a control "
      + "character in it\n{nothing_checked}",
  }
}

fn refusal_of_date(path: Str, heading: Str) -> CommandResult {
  CommandResult {
    exit_code: 2,
    stderr: "eggcheck: {path}, line 1: the heading \"{heading}\" has a date in it. If a row has run "
      + "on from the headings, give it its own line\n{nothing_checked}",
  }
}

test "a treatment that has run on from the headings stops the check" with scenarios {
  // A single dose repeats its date, which mustn't pass for just a repeated heading.
  files = Files {
    treatments: each(double_dose, "Reds,Wormer,2026-03-02,2026-03-02,\n"),
    batches: "North,2026-03-10,\n",
    headings: Headings { treatments: vets_headings.treatments.trim() },
  }

  expect run_on(files) == refusal_of_date("t", "2026-03-02")
}

test "a row that has run on from the headings stops the check even if its date is impossible"
    with scenarios {
  files = Files {
    treatments: "Reds,Wormer,2026-02-30,,28\n",
    batches: "East,2026-03-10,\n",
    headings: Headings { treatments: vets_headings.treatments.trim() },
  }

  expect run_on(files) == refusal_of_date("t", "2026-02-30")
}

test "a transfer that has run on from an ignored heading stops the check" with scenarios {
  files = Files {
    transfers: "2026-03-06,Reds,Whites,some,lame\n",
    batches: "East,2026-03-10,\n",
    headings: Headings { transfers: "date,from_flock,to_flock,birds,notes" },
  }

  expect run_on(files) == refusal_of_date("x", "notes2026-03-06")
}

test "a batch that has run on from an ignored heading stops the check" with scenarios {
  files = Files {
    batches: "North,2026-03-10,,cracked\n",
    headings: Headings { batches: "house,collected,laid_from,notes" },
  }

  expect run_on(files) == refusal_of_date("b", "2026-03-10")
}

// A sound file of each kind, as its path, its headings and its one row.
const one_row_files: List<(Text, Text, Text)> = [
  ("m", "medicine,withdrawal_days", "Wormer,10"),
  (
    "t",
    "flock,medicine,first_dose,last_dose,withdrawal_days",
    "Reds,Wormer,2026-03-02,2026-03-04,28",
  ),
  ("s", "flock,house,moved_in,moved_out", "Reds,North,2026-01-05,"),
  ("b", "house,collected,laid_from", "North,2026-03-20,"),
  ("h", "house", "North"),
  ("x", "from_flock,to_flock,date,birds", "Reds,Whites,2026-03-06,some"),
]

// Moves the first `count` cells of a line to its end.
fn rotated(line: Str, count: Size) -> Text {
  cells = line.split(',').list()
  List.filled_by(cells.size, at => cells[(at + count) % cells.size]).join(",")
}

test "no row that has run on from the headings is lost, in any file or layout" with scenarios {
  (path, headings, row) = one_row_files[each(0..one_row_files.size)]
  turns: Size = each(0..headings.count(",") + 1)
  (extra_heading, extra_cell) = each(("", ""), (",notes", ",lame"), (",", ","))
  line = "{rotated(row, turns)}{extra_cell}\n"
  with_files(Files { batches: "North,2026-03-20,\n", transfers: "" }, () => {
    write_file(path, rotated(headings, turns) + extra_heading + line.repeat(each(1, 2)))
    result = run_command("{command} --transfers x")
    expect result.exit_code == 2 and result.stdout == ""
  })
}
