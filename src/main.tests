// Runs the real main on a simulated machine. The tests here are of its options, its exit codes and
// today's date. Those of the records are in end_to_end/, by subject.
import time
import server/scenarios { CommandResult, move_clock, run_command, start_command, write_file }

pub const command = "--medicines m --treatments t --stays s --batches b --houses h"
pub const nothing_checked = "eggcheck: nothing was checked, so no batch is cleared\n"

// The rows of a farm's files. Unless a test says otherwise, the Reds live in North, and their eggs
// are restricted from 2026-03-02 through 2026-03-14.
pub data Files {
  medicines: Text = "Wormer,10\nTonic,2\n",
  treatments: Text = "Reds,Wormer,2026-03-02,2026-03-04\n",
  stays: Text = "Reds,North,2026-01-05,\nWhites,East,2026-01-05,\n",
  batches: Text,
  houses: Text = "North\nSouth\nEast\nPen\n",
  transfers: Text? = none,
  headings: Headings = Headings {},
}

// Each has its own newline, so that a test can leave it out.
pub data Headings {
  medicines: Text = "medicine,withdrawal_days\n",
  treatments: Text = "flock,medicine,first_dose,last_dose\n",
  stays: Text = "flock,house,moved_in,moved_out\n",
  batches: Text = "house,collected,laid_from\n",
  houses: Text = "house\n",
  transfers: Text = "from_flock,to_flock,date,birds\n",
}

pub const vets_headings = Headings {
  treatments: "flock,medicine,first_dose,last_dose,withdrawal_days\n",
}

// The reason that's given for those days.
pub const reds_were_here = "    flock Reds was in this house while restricted by Wormer "
  + "(treatments line 2) from 2026-03-02 through 2026-03-14\n"

// Runs a scene on a machine that has the files, under the names in `command`. Any transfers are in
// x.
pub fn with_files(files: Files, scene: fn(), time_zone: Str = "UTC") {
  scenarios.run(main, autostart: false, settings: ["TZ={time_zone}"], () => {
    write_file("m", files.headings.medicines + files.medicines)
    write_file("t", files.headings.treatments + files.treatments)
    write_file("s", files.headings.stays + files.stays)
    write_file("b", files.headings.batches + files.batches)
    write_file("h", files.headings.houses + files.houses)
    if files.transfers is some(rows) { write_file("x", files.headings.transfers + rows) }
    scene()
  })
}

// Runs the command once, with --transfers if there's such a file.
pub fn run_on(files: Files, time_zone: Str = "UTC") -> CommandResult {
  arguments = if files.transfers is none { "{command}" } else { "{command} --transfers x" }
  var result: CommandResult? = none
  with_files(files, () => { result = run_command(arguments) }, time_zone)
  result else panic("the scene always runs")
}

test "it exits with 0 if every batch is cleared" with scenarios {
  batches = "North,2026-03-01,\nNorth,2026-03-16,2026-03-15\n"
  expect run_on(Files { batches }) == CommandResult {
    stdout: "cleared   2026-03-01  North\ncleared   2026-03-16  North\n"
      + "2 batches: 2 cleared, 0 rejected\n",
  }
}

test "it exits with 1 for eggs that may have lain overnight since the final day" with scenarios {
  expect run_on(Files { batches: "North,2026-03-15,\n" }) == CommandResult {
    exit_code: 1,
    stdout: "REJECTED  2026-03-15  North (laid 2026-03-14 to 2026-03-15)\n{reds_were_here}"
      + "1 batch: 0 cleared, 1 rejected\n",
  }
}

test "one bad row or unreadable file means that no batch is cleared" with scenarios {
  with_files(Files { batches: "North,2026-03-01,\n,2026-03-16,\n" }, () => {
    expect run_command(command) == CommandResult {
      exit_code: 2,
      stderr: "eggcheck: b, line 3: house is blank\n{nothing_checked}",
    }

    expect run_command(command.replace("--stays s", "--stays x")) == CommandResult {
      exit_code: 2,
      stderr: "eggcheck: \"x\": no such file or folder\n{nothing_checked}",
    }
  })
}

test "it exits with 3 if the report can't be written" with scenarios {
  with_files(Files { batches: "North,2026-03-01,\n" }, () => {
    process = start_command(command)
    process.close_output()
    expect process.wait_for_exit(1m) == 3
  })
}

test "each file has to be named exactly once" with scenarios {
  with_files(Files { batches: "North,2026-03-01,\n" }, () => {
    result = run_command(each("{command} --treatments t", command.replace("--treatments t ", "")))
    expect result.exit_code == 2 and result.stdout == ""
  })
}

test "the houses have to be given, exactly once and under their heading" with scenarios {
  files = Files { batches: "North,2026-03-01,\n" }
  with_files(files, () => {
    result = run_command(each("{command} --houses h", command.replace(" --houses h", "")))
    expect result.exit_code == 2 and result.stdout == "" and result.stderr.contains("--houses")
  })

  expect run_on(Files { ..files, headings: Headings { houses: "" } }) == CommandResult {
    exit_code: 2,
    stderr: "eggcheck: h: the first line lacks these headings: house\n{nothing_checked}",
  }
}

test "today's batch can be cleared, and tomorrow's can't" with scenarios {
  today = time.date(Clock.now())
  tomorrow = time.date(Clock.now() + 24h)
  expect run_on(Files { batches: "North,{today},\nNorth,{tomorrow},\n" }).stdout
    == "cleared   {today}  North\n"
      + "REJECTED  {tomorrow}  North (laid {today} to {tomorrow})\n"
      + "    the collection date is after today\n2 batches: 1 cleared, 1 rejected\n"
}

test "today is the date in the machine's time zone" with scenarios {
  // The last batch is always in the future. Each pair of times is around a local midnight.
  (time_zone, now, cleared) = each(
    ("HST10", "2027-07-02T09:59:00Z", 1),
    ("HST10", "2027-07-02T10:00:00Z", 2),
    ("JST-9", "2027-07-01T14:59:00Z", 1),
    ("JST-9", "2027-07-01T15:00:00Z", 2),
    ("EST5EDT,M3.2.0,M11.1.0", "2027-07-02T03:59:00Z", 1),
    ("EST5EDT,M3.2.0,M11.1.0", "2027-07-02T04:00:00Z", 2),
  )
  with_files(Files { batches: "North,2027-07-01,\nNorth,2027-07-02,\nNorth,2027-07-03,\n" }, () => {
    move_clock((time.parse(now) else panic("it's a valid time")) - Clock.now())
    expect run_command(command).stdout.lines().last()
      == "3 batches: {cleared} cleared, {3 - cleared} rejected"
  }, time_zone)
}

test "an unknown time zone isn't taken for UTC" with scenarios {
  result = run_on(Files { batches: "North,2026-03-01,\n" }, time_zone: "Nowhere/Land")
  expect result.exit_code == 2 and result.stdout == ""
  expect result.stderr.starts_with("eggcheck: can't tell today's date: TZ is Nowhere/Land")
  expect result.stderr.ends_with(nothing_checked)
}
