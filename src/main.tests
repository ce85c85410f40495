// These tests run the real main on a simulated machine.
import time
import server/scenarios {
  CommandResult, move_clock, read_file_bytes, run_command, start_command, write_file,
}

pub const command = "--medicines m --treatments t --stays s --batches b --houses h"
pub const nothing_checked = "eggcheck: nothing was checked, so no batch is cleared\n"

// The rows of a farm's files. Unless a test says otherwise, the Reds live in North, and their eggs
// are restricted from 2026-03-02 through 2026-03-14.
pub data Files {
  medicines: Text = "Wormer,10\nTonic,2\n",
  treatments: Text = "Reds,Wormer,2026-03-02,2026-03-04\n",
  stays: Text = "Reds,North,2026-01-05,\nWhites,East,2026-01-05,\n",
  batches: Text,
  houses: Text = "North\nSouth\nEast\nPen\n",
  transfers: Text? = none,
  headings: Headings = Headings {},
}

// Each has its own newline, so that a test can leave it out.
pub data Headings {
  medicines: Text = "medicine,withdrawal_days\n",
  treatments: Text = "flock,medicine,first_dose,last_dose\n",
  stays: Text = "flock,house,moved_in,moved_out\n",
  batches: Text = "house,collected,laid_from\n",
  houses: Text = "house\n",
  transfers: Text = "from_flock,to_flock,date,birds\n",
}

pub const vets_headings = Headings {
  treatments: "flock,medicine,first_dose,last_dose,withdrawal_days\n",
}

// The reason that's given for those days.
pub const reds_were_here = "    flock Reds was in this house while restricted by Wormer "
  + "(treatments line 2) from 2026-03-02 through 2026-03-14\n"

// Runs a scene on a machine that has the files, under the names in `command`. Any transfers are in
// x.
pub fn with_files(files: Files, scene: fn(), time_zone: Str = "UTC") {
  scenarios.run(main, autostart: false, settings: ["TZ={time_zone}"], () => {
    write_file("m", files.headings.medicines + files.medicines)
    write_file("t", files.headings.treatments + files.treatments)
    write_file("s", files.headings.stays + files.stays)
    write_file("b", files.headings.batches + files.batches)
    write_file("h", files.headings.houses + files.houses)
    if files.transfers is some(rows) { write_file("x", files.headings.transfers + rows) }
    scene()
  })
}

// Runs the command once, with --transfers if there's such a file.
pub fn run_on(files: Files, time_zone: Str = "UTC") -> CommandResult {
  arguments = if files.transfers is none { "{command}" } else { "{command} --transfers x" }
  var result: CommandResult? = none
  with_files(files, () => { result = run_command(arguments) }, time_zone)
  result else panic("the scene always runs")
}

// Runs a scene on a farm with these rows in its files.
fn with_farm(
  medicines: Str,
  treatments: Str,
  stays: Str,
  batches: Str,
  scene: fn(),
  time_zone: Str = "UTC",
) {
  scenarios.run(main, autostart: false, settings: ["TZ={time_zone}"], () => {
    write_file("m", "medicine,withdrawal_days\n{medicines}")
    write_file("t", "flock,medicine,first_dose,last_dose\n{treatments}")
    write_file("s", "flock,house,moved_in,moved_out\n{stays}")
    write_file("b", "house,collected,laid_from\n{batches}")
    write_file("h", "house\nNorth\nSouth\n")
    scene()
  })
}

// The reds' eggs are restricted from March 2 through March 5.
fn with_reds(batches: Str, scene: fn(), time_zone: Str = "UTC") {
  with_farm(
    "Wormer,2\n",
    "Reds,Wormer,2020-03-02,2020-03-03\n",
    "Reds,North,2020-01-01,\n",
    batches,
    scene,
    time_zone,
  )
}

test "it exits with 0 if every batch is cleared" with scenarios {
  with_reds("North,2020-03-01,\nNorth,2020-03-07,2020-03-06\n", () => {
    expect run_command(command) == CommandResult {
      stdout: "cleared   2020-03-01  North\ncleared   2020-03-07  North\n"
        + "2 batches: 2 cleared, 0 rejected\n",
    }
  })
}

test "it exits with 1 for eggs that may have lain overnight since the final day" with scenarios {
  with_reds("North,2020-03-06,\n", () => {
    expect run_command(command) == CommandResult {
      exit_code: 1,
      stdout: "REJECTED  2020-03-06  North (laid 2020-03-05 to 2020-03-06)\n"
        + "    flock Reds was in this house while restricted by Wormer (treatments line 2) "
        + "from 2020-03-02 through 2020-03-05\n1 batch: 0 cleared, 1 rejected\n",
    }
  })
}

test "today's batch can be cleared, and tomorrow's can't" with scenarios {
  with_reds("", () => {
    today = time.date(Clock.now())
    tomorrow = time.date(Clock.now() + 24h)
    write_file("b", "house,collected,laid_from\nNorth,{today},\nNorth,{tomorrow},\n")
    expect run_command(command).stdout
      == "cleared   {today}  North\n"
        + "REJECTED  {tomorrow}  North (laid {today} to {tomorrow})\n"
        + "    the collection date is after today\n2 batches: 1 cleared, 1 rejected\n"
  })
}

test "today is the date in the machine's time zone" with scenarios {
  // The last batch is always in the future. Each pair of times is around a local midnight.
  (time_zone, now, cleared) = each(
    ("HST10", "2027-07-02T09:59:00Z", 1),
    ("HST10", "2027-07-02T10:00:00Z", 2),
    ("JST-9", "2027-07-01T14:59:00Z", 1),
    ("JST-9", "2027-07-01T15:00:00Z", 2),
    ("EST5EDT,M3.2.0,M11.1.0", "2027-07-02T03:59:00Z", 1),
    ("EST5EDT,M3.2.0,M11.1.0", "2027-07-02T04:00:00Z", 2),
  )
  with_reds("North,2027-07-01,\nNorth,2027-07-02,\nNorth,2027-07-03,\n", () => {
    move_clock((time.parse(now) else panic("it's a valid time")) - Clock.now())
    expect run_command(command).stdout.lines().last()
      == "3 batches: {cleared} cleared, {3 - cleared} rejected"
  }, time_zone)
}

test "an unknown time zone isn't taken for UTC" with scenarios {
  with_reds("North,2020-03-01,\n", () => {
    result = run_command(command)
    expect result.exit_code == 2 and result.stdout == ""
    expect result.stderr.starts_with("eggcheck: can't tell today's date: TZ is Nowhere/Land")
    expect result.stderr.ends_with(nothing_checked)
  }, time_zone: "Nowhere/Land")
}

test "one bad row or unreadable file means that no batch is cleared" with scenarios {
  with_reds("North,2020-03-01,\n,2020-03-07,\n", () => {
    expect run_command(command) == CommandResult {
      exit_code: 2,
      stderr: "eggcheck: b, line 3: house is blank\n{nothing_checked}",
    }

    expect run_command(command.replace("--stays s", "--stays x")) == CommandResult {
      exit_code: 2,
      stderr: "eggcheck: \"x\": no such file or folder\n{nothing_checked}",
    }
  })
}

test "each file has to be named exactly once" with scenarios {
  with_reds("North,2020-03-01,\n", () => {
    result = run_command(each("{command} --treatments t", command.replace("--treatments t ", "")))
    expect result.exit_code == 2 and result.stdout == ""
  })
}

test "the houses have to be given, exactly once and under their heading" with scenarios {
  with_reds("North,2020-03-01,\n", () => {
    result = run_command(each("{command} --houses h", command.replace(" --houses h", "")))
    expect result.exit_code == 2 and result.stdout == "" and result.stderr.contains("--houses")

    write_file("h", "North\nSouth\n")
    expect run_command(command) == CommandResult {
      exit_code: 2,
      stderr: "eggcheck: h: the first line lacks these headings: house\n{nothing_checked}",
    }
  })
}

test "it exits with 3 if the report can't be written" with scenarios {
  with_reds("North,2020-03-01,\n", () => {
    process = start_command(command)
    process.close_output()
    expect process.wait_for_exit(1m) == 3
  })
}

// Whatever happens to one byte of a file, the answer is a whole report or a refusal.
test "damaged files don't crash the command" (file: u8, position: u16, new_byte: u8?)
    with scenarios {
  with_reds("North,2020-03-04,2020-03-01\n", () => {
    write_file(
      "s",
      "flock,house,moved_in,moved_out\nReds,North,2020-01-01,\nSick,South,2020-03-02,2020-03-04\n",
    )
    write_file("x", "{transfer_headings}Reds,Sick,2020-03-02,some\nSick,Reds,2020-03-04,all\n")
    path = ["m", "t", "s", "b", "h", "x"][Int(file) % 6]
    var bytes = read_file_bytes(path) else panic("with_reds wrote it")
    at = Int(position) % bytes.size
    if new_byte is some(byte) { bytes[at] = byte } else { bytes.truncate(at) }
    write_file(path, bytes)

    result = run_command("{command} --transfers x")
    if result.exit_code == 2 {
      expect result.stdout == "" and result.stderr.ends_with(nothing_checked)
    } else {
      expect result.stdout.ends_with(" rejected\n")
      expect result.exit_code == if result.stdout.contains("REJECTED") { 1 } else { 0 }
    }
  })
}

const transfer_headings = "from_flock,to_flock,date,birds\n"
