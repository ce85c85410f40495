// A treatment's withdrawal days, which are its medicine's or the vet's.
import server/scenarios { CommandResult }
import ../main { Files, Headings, nothing_checked, reds_were_here, run_on, vets_headings }

pub const double_dose = "Reds,Wormer,2026-03-02,2026-03-04,28\n"

pub const reds_had_double_dose = "    flock Reds was in this house while restricted by Wormer "
  + "(treatments line 2) from 2026-03-02 through 2026-04-01\n"

test "a medicine with 0 days restricts its dose's day, and ends no other period" with scenarios {
  files = Files {
    medicines: "Wormer,10\nTonic,0\n",
    treatments: "Reds,Wormer,2026-03-02,2026-03-04\nReds,Tonic,2026-03-06,2026-03-06\n"
      + "Whites,Tonic,2026-03-06,2026-03-06\n",
    stays: "Reds,North,2026-01-05,\nWhites,South,2026-01-05,\n",
    batches: "North,2026-03-06,2026-03-06\nNorth,2026-03-07,2026-03-07\n"
      + "South,2026-03-06,2026-03-06\nSouth,2026-03-07,2026-03-07\n",
  }

  expect run_on(files) == CommandResult {
    exit_code: 1,
    stdout: "REJECTED  2026-03-06  North (laid 2026-03-06)\n{reds_were_here}"
      + "    flock Reds was in this house while restricted by Tonic (treatments line 3) "
      + "from 2026-03-06 through 2026-03-06\n"
      + "REJECTED  2026-03-07  North (laid 2026-03-07)\n{reds_were_here}"
      + "REJECTED  2026-03-06  South (laid 2026-03-06)\n"
      + "    flock Whites was in this house while restricted by Tonic (treatments line 4) "
      + "from 2026-03-06 through 2026-03-06\n"
      + "cleared   2026-03-07  South\n4 batches: 1 cleared, 3 rejected\n",
  }
}

test "a period that outlasts the calendar is among a future batch's reasons" with scenarios {
  files = Files { medicines: "Wormer,9999999\n", batches: "North,9026-03-10,\nPen,9026-03-10,\n" }
  expect run_on(files) == CommandResult {
    exit_code: 1,
    stdout: "REJECTED  9026-03-10  North (laid 9026-03-09 to 9026-03-10)\n"
      + "    flock Reds was in this house while restricted by Wormer (treatments line 2) "
      + "from 2026-03-02 until after the year 9999\n"
      + "    the collection date is after today\n"
      + "REJECTED  9026-03-10  Pen (laid 9026-03-09 to 9026-03-10)\n"
      + "    no flock is recorded in this house on 9026-03-09\n"
      + "    the collection date is after today\n2 batches: 0 cleared, 2 rejected\n",
  }
}

test "a medicine that's listed again with other days stops the check" with scenarios {
  files = Files { medicines: "Wormer,10\nwormer,10\nWORMER,7\n", batches: "East,2026-03-10,\n" }
  expect run_on(files) == CommandResult {
    exit_code: 2,
    stderr: "eggcheck: m, line 4: WORMER is listed above with different withdrawal_days\n"
      + nothing_checked,
  }
}

test "a treatment's final day is its last dose plus the vet's days" with scenarios {
  batches = "North,2026-03-01,\nNorth,2026-03-16,2026-03-15\nNorth,2026-04-02,2026-04-01\n"
    + "North,2026-04-03,\n"
  files = Files { treatments: double_dose, batches, headings: vets_headings }
  expect run_on(files) == CommandResult {
    exit_code: 1,
    stdout: "cleared   2026-03-01  North\n"
      + "REJECTED  2026-03-16  North (laid 2026-03-15 to 2026-03-16)\n{reds_had_double_dose}"
      + "REJECTED  2026-04-02  North (laid 2026-04-01 to 2026-04-02)\n{reds_had_double_dose}"
      + "cleared   2026-04-03  North\n4 batches: 2 cleared, 2 rejected\n",
  }
}

test "a blank means the medicine's days, whatever is written for another treatment" with scenarios {
  files = Files {
    treatments: "Reds,28,Wormer,2026-03-02,2026-03-04\nWhites,,Wormer,2026-03-02,2026-03-04\n"
      + "Reds,{each("", " ")},Wormer,2026-03-10,2026-03-10\n",
    batches: "East,2026-03-15,\nEast,2026-03-16,\nNorth,2026-03-21,\nNorth,2026-03-22,\n",
    headings: Headings { treatments: "flock,Withdrawal Days,medicine,first_dose,last_dose\n" },
  }

  expect run_on(files) == CommandResult {
    exit_code: 1,
    stdout: "REJECTED  2026-03-15  East (laid 2026-03-14 to 2026-03-15)\n"
      + "    flock Whites was in this house while restricted by Wormer (treatments line 3) "
      + "from 2026-03-02 through 2026-03-14\n"
      + "cleared   2026-03-16  East\n"
      + "REJECTED  2026-03-21  North (laid 2026-03-20 to 2026-03-21)\n{reds_had_double_dose}"
      + "    flock Reds was in this house while restricted by Wormer (treatments line 4) "
      + "from 2026-03-10 through 2026-03-20\n"
      + "REJECTED  2026-03-22  North (laid 2026-03-21 to 2026-03-22)\n{reds_had_double_dose}"
      + "4 batches: 1 cleared, 3 rejected\n",
  }
}

test "birds carry the vet's days, even if they leave after the medicine's" with scenarios {
  files = Files {
    treatments: double_dose,
    transfers: "Reds,Whites,2026-03-20,some\n",
    batches: "East,2026-03-19,\nEast,2026-03-20,\nEast,2026-04-02,2026-04-01\nEast,2026-04-03,\n",
    headings: vets_headings,
  }

  reason = "    flock Whites was in this house while restricted by Wormer (treatments line 2) "
    + "from 2026-03-20 through 2026-04-01, given to flock Reds and carried by transfers line 2\n"
  expect run_on(files) == CommandResult {
    exit_code: 1,
    stdout: "cleared   2026-03-19  East\n"
      + "REJECTED  2026-03-20  East (laid 2026-03-19 to 2026-03-20)\n{reason}"
      + "REJECTED  2026-04-02  East (laid 2026-04-01 to 2026-04-02)\n{reason}"
      + "cleared   2026-04-03  East\n4 batches: 2 cleared, 2 rejected\n",
  }
}

test "the vet's days don't end a treatment that has no last dose" with scenarios {
  batches = "North,2026-06-01,\nEast,2026-06-01,\n"
  files = Files { treatments: "Reds,Tonic,2026-03-02,,7\n", batches, headings: vets_headings }
  expect run_on(files) == CommandResult {
    exit_code: 1,
    stdout: "REJECTED  2026-06-01  North (laid 2026-05-31 to 2026-06-01)\n"
      + "    flock Reds was in this house while restricted by Tonic (treatments line 2) "
      + "from 2026-03-02 with no last dose yet\n"
      + "cleared   2026-06-01  East\n2 batches: 1 cleared, 1 rejected\n",
  }
}

test "fewer days than the medicine's don't cut its period short" with scenarios {
  treatments = "Reds,Wormer,2026-03-02,2026-03-04,{each(0, 2, 9, 10)}\n"
  batches = "North,2026-03-15,\nNorth,2026-03-16,\n"
  expect run_on(Files { treatments, batches, headings: vets_headings }) == CommandResult {
    exit_code: 1,
    stdout: "REJECTED  2026-03-15  North (laid 2026-03-14 to 2026-03-15)\n{reds_were_here}"
      + "cleared   2026-03-16  North\n2 batches: 1 cleared, 1 rejected\n",
  }
}

test "a vet's days that aren't a whole number stop the check" with scenarios {
  cell = each("four weeks", "-1", "1.5", "28 days", "99999999999999999999")
  treatments = "{double_dose}Whites,Wormer,2026-03-02,{each("2026-03-04", "")},{cell}\n"
  files = Files { treatments, batches: "East,2026-06-01,\n", headings: vets_headings }
  expect run_on(files) == CommandResult {
    exit_code: 2,
    stderr: "eggcheck: t, line 3: withdrawal_days has to be a whole number of days, 0 or more, "
      + "not \"{cell}\"\n{nothing_checked}",
  }
}

test "a medicine has to be listed even if the vet gives its days" with scenarios {
  treatments = "Reds,Wormex,2026-03-02,2026-03-04,28\n"
  files = Files { treatments, batches: "North,2026-06-01,\n", headings: vets_headings }
  expect run_on(files) == CommandResult {
    exit_code: 2,
    stderr: "eggcheck: t, line 2: Wormex isn't in the medicines file\n{nothing_checked}",
  }
}
