// These tests run the real main on a simulated machine.
import time
import server/scenarios { CommandResult, run_command, start_command, write_file }

const command = "--medicines m --treatments t --stays s --batches b"
const nothing_checked = "eggcheck: nothing was checked, so no batch is cleared\n"

// Runs a scene on a farm with these rows in its files.
fn with_farm(medicines: Str, treatments: Str, stays: Str, batches: Str, scene: fn()) {
  scenarios.run(main, autostart: false, () => {
    write_file("m", "medicine,withdrawal_days\n{medicines}")
    write_file("t", "flock,medicine,first_dose,last_dose\n{treatments}")
    write_file("s", "flock,house,moved_in,moved_out\n{stays}")
    write_file("b", "house,collected,laid_from\n{batches}")
    scene()
  })
}

// The reds' eggs are restricted from March 2 through March 5.
fn with_reds(batches: Str, scene: fn()) {
  with_farm(
    "Wormer,2\n",
    "Reds,Wormer,2020-03-02,2020-03-03\n",
    "Reds,North,2020-01-01,\n",
    batches,
    scene,
  )
}

test "it exits with 0 if every batch is cleared" with scenarios {
  with_reds("North,2020-03-01,\nNorth,2020-03-07,\n", () => {
    expect run_command(command) == CommandResult {
      stdout: "cleared   2020-03-01  North\ncleared   2020-03-07  North\n"
        + "2 batches: 2 cleared, 0 rejected\n",
    }
  })
}

test "it exits with 1 for eggs that may have lain overnight since the final day" with scenarios {
  with_reds("North,2020-03-06,\n", () => {
    expect run_command(command) == CommandResult {
      exit_code: 1,
      stdout: "REJECTED  2020-03-06  North (laid 2020-03-05 to 2020-03-06)\n"
        + "    flock Reds was in this house while restricted by Wormer (treatments line 2) "
        + "from 2020-03-02 through 2020-03-05\n1 batch: 0 cleared, 1 rejected\n",
    }
  })
}

test "today's batch can be cleared, and tomorrow's can't" with scenarios {
  with_reds("", () => {
    today = time.date(Clock.now())
    tomorrow = time.date(Clock.now() + 24h)
    write_file("b", "house,collected,laid_from\nNorth,{today},\nNorth,{tomorrow},\n")
    expect run_command(command).stdout
      == "cleared   {today}  North\n"
        + "REJECTED  {tomorrow}  North (laid {today} to {tomorrow})\n"
        + "    the collection date is after today\n2 batches: 1 cleared, 1 rejected\n"
  })
}

test "one bad row or unreadable file means that no batch is cleared" with scenarios {
  with_reds("North,2020-03-01,\n,2020-03-07,\n", () => {
    expect run_command(command) == CommandResult {
      exit_code: 2,
      stderr: "eggcheck: b, line 3: house is blank\n{nothing_checked}",
    }

    expect run_command(command.replace("--stays s", "--stays x")) == CommandResult {
      exit_code: 2,
      stderr: "eggcheck: \"x\": no such file or folder\n{nothing_checked}",
    }
  })
}

test "each file has to be named exactly once" with scenarios {
  with_reds("North,2020-03-01,\n", () => {
    result = run_command(each("{command} --treatments t", command.replace("--treatments t ", "")))
    expect result.exit_code == 2 and result.stdout == ""
  })
}

test "it exits with 3 if the report can't be written" with scenarios {
  with_reds("North,2020-03-01,\n", () => {
    process = start_command(command)
    process.close_output()
    expect process.wait_for_exit(1m) == 3
  })
}
