// Records that may be typos.
import server/scenarios { CommandResult, start_command }
import ../main { Files, command, run_on, with_files }

test "a warning goes to standard error, and changes no verdict" with scenarios {
  treatments = each("Reds,Wormer,9020-03-02,\n", "Reds,Wormer,9026-03-02,9026-03-04\n")
  expect run_on(Files { treatments, batches: "North,2026-03-10,\n" }) == CommandResult {
    stdout: "cleared   2026-03-10  North\n1 batch: 1 cleared, 0 rejected\n",
    stderr: "eggcheck: warning: treatments line 2: first_dose is after today. Check the date\n",
  }
}

test "a treatment that's typed a year early is warned of, and changes no verdict" with scenarios {
  files = Files {
    treatments: "Reds,Wormer,2025-03-02,2025-03-04\n",
    batches: "North,2026-03-10,\n",
  }

  expect run_on(files) == CommandResult {
    stdout: "cleared   2026-03-10  North\n1 batch: 1 cleared, 0 rejected\n",
    stderr: "eggcheck: warning: treatments line 2: flock Reds has no stay that begins on or "
      + "before first_dose. Check the date and the flock\n",
  }
}

test "a future transfer is warned of, and the treatment that it carries only once" with scenarios {
  files = Files {
    treatments: "Reds,Wormer,9026-03-02,\n",
    stays: "Reds,North,2026-01-05,\nSick,South,9026-03-06,\n",
    transfers: "Reds,Sick,9026-03-06,some\n",
    batches: "North,2026-03-07,\n",
  }

  expect run_on(files) == CommandResult {
    stdout: "cleared   2026-03-07  North\n1 batch: 1 cleared, 0 rejected\n",
    stderr: "eggcheck: warning: treatments line 2: first_dose is after today. Check the date\n"
      + "eggcheck: warning: transfers line 2: date is after today. Check the date\n",
  }
}

test "the warnings are still given if the report is cut short" with scenarios {
  files = Files { treatments: "Reds,Wormer,9020-03-02,\n", batches: "North,2026-03-03,\n" }
  with_files(files, () => {
    process = start_command(command)
    process.close_output()
    expect process.wait_for_exit(1m) == 3
    expect process.stderr().contains("warning: treatments line 2: first_dose is after today")
  })
}
