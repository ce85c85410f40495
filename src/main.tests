// These tests run the real main on a simulated machine.
import time
import server/scenarios {
  CommandResult, move_clock, read_file_bytes, run_command, start_command, write_file,
}

pub const command = "--medicines m --treatments t --stays s --batches b --houses h"
pub const nothing_checked = "eggcheck: nothing was checked, so no batch is cleared\n"

// The rows of a farm's files. Unless a test says otherwise, the Reds live in North, and their eggs
// are restricted from 2026-03-02 through 2026-03-14.
pub data Files {
  medicines: Text = "Wormer,10\nTonic,2\n",
  treatments: Text = "Reds,Wormer,2026-03-02,2026-03-04\n",
  stays: Text = "Reds,North,2026-01-05,\nWhites,East,2026-01-05,\n",
  batches: Text,
  houses: Text = "North\nSouth\nEast\nPen\n",
  transfers: Text? = none,
  headings: Headings = Headings {},
}

// Each has its own newline, so that a test can leave it out.
pub data Headings {
  medicines: Text = "medicine,withdrawal_days\n",
  treatments: Text = "flock,medicine,first_dose,last_dose\n",
  stays: Text = "flock,house,moved_in,moved_out\n",
  batches: Text = "house,collected,laid_from\n",
  houses: Text = "house\n",
  transfers: Text = "from_flock,to_flock,date,birds\n",
}

pub const vets_headings = Headings {
  treatments: "flock,medicine,first_dose,last_dose,withdrawal_days\n",
}

// The reason that's given for those days.
pub const reds_were_here = "    flock Reds was in this house while restricted by Wormer "
  + "(treatments line 2) from 2026-03-02 through 2026-03-14\n"

// Runs a scene on a machine that has the files, under the names in `command`. Any transfers are in
// x.
pub fn with_files(files: Files, scene: fn(), time_zone: Str = "UTC") {
  scenarios.run(main, autostart: false, settings: ["TZ={time_zone}"], () => {
    write_file("m", files.headings.medicines + files.medicines)
    write_file("t", files.headings.treatments + files.treatments)
    write_file("s", files.headings.stays + files.stays)
    write_file("b", files.headings.batches + files.batches)
    write_file("h", files.headings.houses + files.houses)
    if files.transfers is some(rows) { write_file("x", files.headings.transfers + rows) }
    scene()
  })
}

// Runs the command once, with --transfers if there's such a file.
pub fn run_on(files: Files, time_zone: Str = "UTC") -> CommandResult {
  arguments = if files.transfers is none { "{command}" } else { "{command} --transfers x" }
  var result: CommandResult? = none
  with_files(files, () => { result = run_command(arguments) }, time_zone)
  result else panic("the scene always runs")
}

// Runs a scene on a farm with these rows in its files.
fn with_farm(
  medicines: Str,
  treatments: Str,
  stays: Str,
  batches: Str,
  scene: fn(),
  time_zone: Str = "UTC",
) {
  scenarios.run(main, autostart: false, settings: ["TZ={time_zone}"], () => {
    write_file("m", "medicine,withdrawal_days\n{medicines}")
    write_file("t", "flock,medicine,first_dose,last_dose\n{treatments}")
    write_file("s", "flock,house,moved_in,moved_out\n{stays}")
    write_file("b", "house,collected,laid_from\n{batches}")
    write_file("h", "house\nNorth\nSouth\n")
    scene()
  })
}

// The reds' eggs are restricted from March 2 through March 5.
fn with_reds(batches: Str, scene: fn(), time_zone: Str = "UTC") {
  with_farm(
    "Wormer,2\n",
    "Reds,Wormer,2020-03-02,2020-03-03\n",
    "Reds,North,2020-01-01,\n",
    batches,
    scene,
    time_zone,
  )
}

test "it exits with 0 if every batch is cleared" with scenarios {
  with_reds("North,2020-03-01,\nNorth,2020-03-07,2020-03-06\n", () => {
    expect run_command(command) == CommandResult {
      stdout: "cleared   2020-03-01  North\ncleared   2020-03-07  North\n"
        + "2 batches: 2 cleared, 0 rejected\n",
    }
  })
}

test "it exits with 1 for eggs that may have lain overnight since the final day" with scenarios {
  with_reds("North,2020-03-06,\n", () => {
    expect run_command(command) == CommandResult {
      exit_code: 1,
      stdout: "REJECTED  2020-03-06  North (laid 2020-03-05 to 2020-03-06)\n"
        + "    flock Reds was in this house while restricted by Wormer (treatments line 2) "
        + "from 2020-03-02 through 2020-03-05\n1 batch: 0 cleared, 1 rejected\n",
    }
  })
}

test "today's batch can be cleared, and tomorrow's can't" with scenarios {
  with_reds("", () => {
    today = time.date(Clock.now())
    tomorrow = time.date(Clock.now() + 24h)
    write_file("b", "house,collected,laid_from\nNorth,{today},\nNorth,{tomorrow},\n")
    expect run_command(command).stdout
      == "cleared   {today}  North\n"
        + "REJECTED  {tomorrow}  North (laid {today} to {tomorrow})\n"
        + "    the collection date is after today\n2 batches: 1 cleared, 1 rejected\n"
  })
}

test "today is the date in the machine's time zone" with scenarios {
  // The last batch is always in the future. Each pair of times is around a local midnight.
  (time_zone, now, cleared) = each(
    ("HST10", "2027-07-02T09:59:00Z", 1),
    ("HST10", "2027-07-02T10:00:00Z", 2),
    ("JST-9", "2027-07-01T14:59:00Z", 1),
    ("JST-9", "2027-07-01T15:00:00Z", 2),
    ("EST5EDT,M3.2.0,M11.1.0", "2027-07-02T03:59:00Z", 1),
    ("EST5EDT,M3.2.0,M11.1.0", "2027-07-02T04:00:00Z", 2),
  )
  with_reds("North,2027-07-01,\nNorth,2027-07-02,\nNorth,2027-07-03,\n", () => {
    move_clock((time.parse(now) else panic("it's a valid time")) - Clock.now())
    expect run_command(command).stdout.lines().last()
      == "3 batches: {cleared} cleared, {3 - cleared} rejected"
  }, time_zone)
}

test "an unknown time zone isn't taken for UTC" with scenarios {
  with_reds("North,2020-03-01,\n", () => {
    result = run_command(command)
    expect result.exit_code == 2 and result.stdout == ""
    expect result.stderr.starts_with("eggcheck: can't tell today's date: TZ is Nowhere/Land")
    expect result.stderr.ends_with(nothing_checked)
  }, time_zone: "Nowhere/Land")
}

test "one bad row or unreadable file means that no batch is cleared" with scenarios {
  with_reds("North,2020-03-01,\n,2020-03-07,\n", () => {
    expect run_command(command) == CommandResult {
      exit_code: 2,
      stderr: "eggcheck: b, line 3: house is blank\n{nothing_checked}",
    }

    expect run_command(command.replace("--stays s", "--stays x")) == CommandResult {
      exit_code: 2,
      stderr: "eggcheck: \"x\": no such file or folder\n{nothing_checked}",
    }
  })
}

test "each file has to be named exactly once" with scenarios {
  with_reds("North,2020-03-01,\n", () => {
    result = run_command(each("{command} --treatments t", command.replace("--treatments t ", "")))
    expect result.exit_code == 2 and result.stdout == ""
  })
}

test "the houses have to be given, exactly once and under their heading" with scenarios {
  with_reds("North,2020-03-01,\n", () => {
    result = run_command(each("{command} --houses h", command.replace(" --houses h", "")))
    expect result.exit_code == 2 and result.stdout == "" and result.stderr.contains("--houses")

    write_file("h", "North\nSouth\n")
    expect run_command(command) == CommandResult {
      exit_code: 2,
      stderr: "eggcheck: h: the first line lacks these headings: house\n{nothing_checked}",
    }
  })
}

test "it exits with 3 if the report can't be written" with scenarios {
  with_reds("North,2020-03-01,\n", () => {
    process = start_command(command)
    process.close_output()
    expect process.wait_for_exit(1m) == 3
  })
}

// Whatever happens to one byte of a file, the answer is a whole report or a refusal.
test "damaged files don't crash the command" (file: u8, position: u16, new_byte: u8?)
    with scenarios {
  with_reds("North,2020-03-04,2020-03-01\n", () => {
    write_file(
      "s",
      "flock,house,moved_in,moved_out\nReds,North,2020-01-01,\nSick,South,2020-03-02,2020-03-04\n",
    )
    write_file("x", "{transfer_headings}Reds,Sick,2020-03-02,some\nSick,Reds,2020-03-04,all\n")
    path = ["m", "t", "s", "b", "h", "x"][Int(file) % 6]
    var bytes = read_file_bytes(path) else panic("with_reds wrote it")
    at = Int(position) % bytes.size
    if new_byte is some(byte) { bytes[at] = byte } else { bytes.truncate(at) }
    write_file(path, bytes)

    result = run_command("{command} --transfers x")
    if result.exit_code == 2 {
      expect result.stdout == "" and result.stderr.ends_with(nothing_checked)
    } else {
      expect result.stdout.ends_with(" rejected\n")
      expect result.exit_code == if result.stdout.contains("REJECTED") { 1 } else { 0 }
    }
  })
}

const transfer_headings = "from_flock,to_flock,date,birds\n"

const vet_headings = "flock,medicine,first_dose,last_dose,withdrawal_days\n"
const double_dose = "Reds,Wormer,2026-03-02,2026-03-04,28\n"

const reds_had_double_dose = "    flock Reds was in this house while restricted by Wormer "
  + "(treatments line 2) from 2026-03-02 through 2026-04-01\n"

// `treatments` is the whole file, with its headings.
fn with_treatments_file(treatments: Str, batches: Str, scene: fn()) {
  stays = "Reds,North,2026-01-05,\nWhites,East,2026-01-05,\n"
  with_farm("Wormer,10\nTonic,2\n", "", stays, batches, () => {
    write_file("t", treatments)
    write_file("h", "house\nNorth\nSouth\nEast\nPen\n")
    scene()
  })
}

test "a treatment's final day is its last dose plus the vet's days" with scenarios {
  batches = "North,2026-03-01,\nNorth,2026-03-16,2026-03-15\nNorth,2026-04-02,2026-04-01\n"
    + "North,2026-04-03,\n"
  with_treatments_file(vet_headings + double_dose, batches, () => {
    expect run_command(command) == CommandResult {
      exit_code: 1,
      stdout: "cleared   2026-03-01  North\n"
        + "REJECTED  2026-03-16  North (laid 2026-03-15 to 2026-03-16)\n{reds_had_double_dose}"
        + "REJECTED  2026-04-02  North (laid 2026-04-01 to 2026-04-02)\n{reds_had_double_dose}"
        + "cleared   2026-04-03  North\n4 batches: 2 cleared, 2 rejected\n",
    }
  })
}

test "a blank means the medicine's days, whatever is written for another treatment" with scenarios {
  with_treatments_file(
    "flock,Withdrawal Days,medicine,first_dose,last_dose\nReds,28,Wormer,2026-03-02,2026-03-04\n"
      + "Whites,,Wormer,2026-03-02,2026-03-04\nReds,{each("", " ")},Wormer,2026-03-10,2026-03-10\n",
    "East,2026-03-15,\nEast,2026-03-16,\nNorth,2026-03-21,\nNorth,2026-03-22,\n",
    () => {
      expect run_command(command) == CommandResult {
        exit_code: 1,
        stdout: "REJECTED  2026-03-15  East (laid 2026-03-14 to 2026-03-15)\n"
          + "    flock Whites was in this house while restricted by Wormer (treatments line 3) "
          + "from 2026-03-02 through 2026-03-14\n"
          + "cleared   2026-03-16  East\n"
          + "REJECTED  2026-03-21  North (laid 2026-03-20 to 2026-03-21)\n{reds_had_double_dose}"
          + "    flock Reds was in this house while restricted by Wormer (treatments line 4) "
          + "from 2026-03-10 through 2026-03-20\n"
          + "REJECTED  2026-03-22  North (laid 2026-03-21 to 2026-03-22)\n{reds_had_double_dose}"
          + "4 batches: 1 cleared, 3 rejected\n",
      }
    },
  )
}

test "birds carry the vet's days, even if they leave after the medicine's" with scenarios {
  batches = "East,2026-03-19,\nEast,2026-03-20,\nEast,2026-04-02,2026-04-01\nEast,2026-04-03,\n"
  reason = "    flock Whites was in this house while restricted by Wormer (treatments line 2) "
    + "from 2026-03-20 through 2026-04-01, given to flock Reds and carried by transfers line 2\n"
  with_treatments_file(vet_headings + double_dose, batches, () => {
    write_file("x", "{transfer_headings}Reds,Whites,2026-03-20,some\n")
    expect run_command("{command} --transfers x") == CommandResult {
      exit_code: 1,
      stdout: "cleared   2026-03-19  East\n"
        + "REJECTED  2026-03-20  East (laid 2026-03-19 to 2026-03-20)\n{reason}"
        + "REJECTED  2026-04-02  East (laid 2026-04-01 to 2026-04-02)\n{reason}"
        + "cleared   2026-04-03  East\n4 batches: 2 cleared, 2 rejected\n",
    }
  })
}

test "the vet's days don't end a treatment that has no last dose" with scenarios {
  batches = "North,2026-06-01,\nEast,2026-06-01,\n"
  with_treatments_file("{vet_headings}Reds,Tonic,2026-03-02,,7\n", batches, () => {
    expect run_command(command) == CommandResult {
      exit_code: 1,
      stdout: "REJECTED  2026-06-01  North (laid 2026-05-31 to 2026-06-01)\n"
        + "    flock Reds was in this house while restricted by Tonic (treatments line 2) "
        + "from 2026-03-02 with no last dose yet\n"
        + "cleared   2026-06-01  East\n2 batches: 1 cleared, 1 rejected\n",
    }
  })
}

test "fewer days than the medicine's don't cut its period short" with scenarios {
  treatments = "{vet_headings}Reds,Wormer,2026-03-02,2026-03-04,{each(0, 2, 9, 10)}\n"
  with_treatments_file(treatments, "North,2026-03-15,\nNorth,2026-03-16,\n", () => {
    expect run_command(command) == CommandResult {
      exit_code: 1,
      stdout: "REJECTED  2026-03-15  North (laid 2026-03-14 to 2026-03-15)\n{reds_were_here}"
        + "cleared   2026-03-16  North\n2 batches: 1 cleared, 1 rejected\n",
    }
  })
}

test "a vet's days that aren't a whole number stop the check" with scenarios {
  cell = each("four weeks", "-1", "1.5", "28 days", "99999999999999999999")
  row = "Whites,Wormer,2026-03-02,{each("2026-03-04", "")},{cell}\n"
  with_treatments_file(vet_headings + double_dose + row, "East,2026-06-01,\n", () => {
    expect run_command(command) == CommandResult {
      exit_code: 2,
      stderr: "eggcheck: t, line 3: withdrawal_days has to be a whole number of days, 0 or more, "
        + "not \"{cell}\"\n{nothing_checked}",
    }
  })
}

test "a medicine has to be listed even if the vet gives its days" with scenarios {
  treatments = "{vet_headings}Reds,Wormex,2026-03-02,2026-03-04,28\n"
  with_treatments_file(treatments, "North,2026-06-01,\n", () => {
    expect run_command(command) == CommandResult {
      exit_code: 2,
      stderr: "eggcheck: t, line 2: Wormex isn't in the medicines file\n{nothing_checked}",
    }
  })
}

test "a misspelled heading over the vet's days is ignored" with scenarios {
  treatments = vet_headings.replace("withdrawal", "withdrawl") + double_dose
  with_treatments_file(treatments, "North,2026-03-16,\n", () => {
    expect run_command(command)
      == CommandResult { stdout: "cleared   2026-03-16  North\n1 batch: 1 cleared, 0 rejected\n" }
  })
}

test "a blank column can't hide the vet's days under a repeated heading" with scenarios {
  with_treatments_file(
    "Withdrawal Days,{vet_headings},{double_dose}",
    "North,2026-03-16,\n",
    () => {
      result = run_command(command)
      expect result.exit_code == 2 and result.stdout == ""
      expect result.stderr.starts_with("eggcheck: t, line 1: ")
    },
  )
}

test "a treatment that has run on from the headings stops the check" with scenarios {
  // A single dose repeats its date, which mustn't pass for just a repeated heading.
  row = each(double_dose, "Reds,Wormer,2026-03-02,2026-03-02,\n")
  with_treatments_file(vet_headings.trim() + row, "North,2026-03-10,\n", () => {
    expect run_command(command) == run_on_refusal("t", "2026-03-02")
  })
}

test "so does a transfer or a batch that has run on from an ignored heading" with scenarios {
  (path, text, heading) = each(
    (
      "x",
      "date,from_flock,to_flock,birds,notes2026-03-06,Reds,Whites,some,lame\n",
      "notes2026-03-06",
    ),
    ("b", "house,collected,laid_from,notesNorth,2026-03-10,,cracked\n", "2026-03-10"),
  )
  with_treatments_file(vet_headings + double_dose, "East,2026-03-10,\n", () => {
    write_file("x", transfer_headings)
    write_file(path, text)
    expect run_command("{command} --transfers x") == run_on_refusal(path, heading)
  })
}

fn run_on_refusal(path: Str, heading: Str) -> CommandResult {
  CommandResult {
    exit_code: 2,
    stderr: "eggcheck: {path}, line 1: the heading \"{heading}\" has a date in it. If a row has run "
      + "on from the headings, give it its own line\n{nothing_checked}",
  }
}

// A sound file of each kind, as its path, its headings and its one row.
const one_row_files: List<(Text, Text, Text)> = [
  ("m", "medicine,withdrawal_days", "Wormer,10"),
  (
    "t",
    "flock,medicine,first_dose,last_dose,withdrawal_days",
    "Reds,Wormer,2026-03-02,2026-03-04,28",
  ),
  ("s", "flock,house,moved_in,moved_out", "Reds,North,2026-01-05,"),
  ("b", "house,collected,laid_from", "North,2026-03-20,"),
  ("h", "house", "North"),
  ("x", "from_flock,to_flock,date,birds", "Reds,Whites,2026-03-06,some"),
]

// Moves the first `count` cells of a line to its end.
fn rotated(line: Str, count: Size) -> Text {
  cells = line.split(',').list()
  List.filled_by(cells.size, at => cells[(at + count) % cells.size]).join(",")
}

test "no row that has run on from the headings is lost, in any file or layout" with scenarios {
  (path, headings, row) = one_row_files[each(0..one_row_files.size)]
  turns: Size = each(0..headings.count(",") + 1)
  (extra_heading, extra_cell) = each(("", ""), (",notes", ",lame"), (",", ","))
  line = "{rotated(row, turns)}{extra_cell}\n"
  with_treatments_file(vet_headings + double_dose, "North,2026-03-20,\n", () => {
    write_file("x", transfer_headings)
    write_file(path, rotated(headings, turns) + extra_heading + line.repeat(each(1, 2)))
    result = run_command("{command} --transfers x")
    expect result.exit_code == 2 and result.stdout == ""
  })
}

test "an invisible character in a heading doesn't lose the vet's days" with scenarios {
  heading = each("withdrawal_days\u{200b}", "\u{feff}With\u{ad}drawal Days")
  with_treatments_file(vet_headings.replace("withdrawal_days", heading) + double_dose, "", () => {
    write_file(
      "b",
      "house,{each("collected,laid_from", "col\u{ad}lected,laid_from\u{200b}")}\n"
        + "North,2026-03-20,\nEast,2026-03-20,\nNorth,2026-04-03,2026-04-02\n",
    )
    expect run_command(command) == CommandResult {
      exit_code: 1,
      stdout: "REJECTED  2026-03-20  North (laid 2026-03-19 to 2026-03-20)\n{reds_had_double_dose}"
        + "cleared   2026-03-20  East\ncleared   2026-04-03  North\n"
        + "3 batches: 2 cleared, 1 rejected\n",
    }
  })
}

test "a direction mark in a heading stops the check" with scenarios {
  with_treatments_file(
    "{vet_headings.trim()}\u{200f}\n{double_dose}",
    "North,2026-03-20,\n",
    () => {
      expect run_command(command) == CommandResult {
        exit_code: 2,
        stderr: "eggcheck: t, line 1: the heading \"withdrawal_days\\xe2\\x80\\x8f\" has a control "
          + "character in it\n{nothing_checked}",
      }
    },
  )
}
