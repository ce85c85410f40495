// Birds that pass from one flock to another.
import server/scenarios { CommandResult, run_command }
import ../main { Files, Headings, command, nothing_checked, run_on, with_files }

test "birds that leave a treated flock carry only the treatments that it had by then"
    with scenarios {
  files = Files {
    treatments: "Reds,Wormer,2026-03-02,2026-03-04\nReds,Tonic,2026-03-15,2026-03-15\n",
    stays: "Reds,North,2026-01-05,\nSick,South,2026-03-06,\nWhites,East,2026-01-05,\n",
    transfers: "Reds,Sick,2026-03-06,some\n",
    batches: "East,2026-03-06,\nSouth,2026-03-07,\nSouth,2026-03-15,2026-03-14\nSouth,2026-03-16,\n"
      + "North,2026-03-16,\n",
  }

  expect run_on(files) == CommandResult {
    exit_code: 1,
    stdout: "cleared   2026-03-06  East\n"
      + "REJECTED  2026-03-07  South (laid 2026-03-06 to 2026-03-07)\n"
      + "    flock Sick was in this house while restricted by Wormer (treatments line 2) "
      + "from 2026-03-06 through 2026-03-14, given to flock Reds and carried by transfers "
      + "line 2\n"
      + "REJECTED  2026-03-15  South (laid 2026-03-14 to 2026-03-15)\n"
      + "    flock Sick was in this house while restricted by Wormer (treatments line 2) "
      + "from 2026-03-06 through 2026-03-14, given to flock Reds and carried by transfers "
      + "line 2\n"
      + "cleared   2026-03-16  South\n"
      + "REJECTED  2026-03-16  North (laid 2026-03-15 to 2026-03-16)\n"
      + "    flock Reds was in this house while restricted by Tonic (treatments line 3) from "
      + "2026-03-15 through 2026-03-17\n"
      + "5 batches: 2 cleared, 3 rejected\n",
  }
}

test "hens that are dosed in a hospital pen restrict their old flock once they're back"
    with scenarios {
  files = Files {
    treatments: "Sick,Wormer,2026-03-02,2026-03-04\n",
    stays: "Reds,North,2026-01-05,\nSick,Pen,2026-03-02,2026-03-10\nWhites,East,2026-01-05,\n",
    transfers: "Reds,Sick,2026-03-02,some\nsick,REDS,2026-03-10,All\n",
    batches: "North,2026-03-02,\nPen,2026-03-03,\nNorth,2026-03-09,\nNorth,2026-03-10,\n"
      + "East,2026-03-12,2026-03-01\nNorth,2026-03-16,2026-03-15\n",
  }

  expect run_on(files) == CommandResult {
    exit_code: 1,
    stdout: "cleared   2026-03-02  North\n"
      + "REJECTED  2026-03-03  Pen (laid 2026-03-02 to 2026-03-03)\n"
      + "    flock Sick was in this house while restricted by Wormer (treatments line 2) "
      + "from 2026-03-02 through 2026-03-14\n"
      + "cleared   2026-03-09  North\n"
      + "REJECTED  2026-03-10  North (laid 2026-03-09 to 2026-03-10)\n"
      + "    flock Reds was in this house while restricted by Wormer (treatments line 2) "
      + "from 2026-03-10 through 2026-03-14, given to flock Sick and carried by transfers "
      + "line 3\n"
      + "cleared   2026-03-12  East\n"
      + "cleared   2026-03-16  North\n"
      + "6 batches: 4 cleared, 2 rejected\n",
  }
}

test "a renamed flock stays restricted while dosing goes on, and leaves no gap" with scenarios {
  files = Files {
    treatments: "Reds,Wormer,2026-03-02,\n",
    stays: "Reds,North,2026-01-05,2026-03-06\nRosies,North,2026-03-06,\nWhites,East,2026-01-05,\n",
    transfers: "Reds,Rosies,2026-03-06,all\n",
    batches: "North,2026-03-06,\nNorth,2026-03-31,2026-03-30\nEast,2026-03-31,2026-03-01\n",
  }

  expect run_on(files) == CommandResult {
    exit_code: 1,
    stdout: "REJECTED  2026-03-06  North (laid 2026-03-05 to 2026-03-06)\n"
      + "    flock Reds was in this house while restricted by Wormer (treatments line 2) "
      + "from 2026-03-02 with no last dose yet\n"
      + "    flock Rosies was in this house while restricted by Wormer (treatments line 2) "
      + "from 2026-03-06 with no last dose yet, given to flock Reds and carried by transfers "
      + "line 2\n"
      + "REJECTED  2026-03-31  North (laid 2026-03-30 to 2026-03-31)\n"
      + "    flock Rosies was in this house while restricted by Wormer (treatments line 2) "
      + "from 2026-03-06 with no last dose yet, given to flock Reds and carried by transfers "
      + "line 2\n"
      + "cleared   2026-03-31  East\n"
      + "3 batches: 1 cleared, 2 rejected\n",
  }
}

test "a treatment passes on only once it has arrived, whatever the rows' order" with scenarios {
  files = Files {
    stays: "Reds,North,2026-01-05,\nWhites,South,2026-01-05,\nBrowns,East,2026-01-05,\n"
      + "Blues,Pen,2026-01-05,\n",
    transfers: "Whites,Browns,2026-03-08,some\nWhites,Blues,2026-03-07,some\n"
      + "Reds,Whites,2026-03-08,some\n",
    batches: "South,2026-03-07,\nEast,2026-03-07,\nEast,2026-03-08,\nPen,2026-03-10,\n",
  }

  expect run_on(files) == CommandResult {
    exit_code: 1,
    stdout: "cleared   2026-03-07  South\n"
      + "cleared   2026-03-07  East\n"
      + "REJECTED  2026-03-08  East (laid 2026-03-07 to 2026-03-08)\n"
      + "    flock Browns was in this house while restricted by Wormer (treatments line 2) "
      + "from 2026-03-08 through 2026-03-14, given to flock Reds and carried by transfers "
      + "line 2\n"
      + "cleared   2026-03-10  Pen\n"
      + "4 batches: 3 cleared, 1 rejected\n",
  }
}

test "a flock has each treatment once, by the first transfer that brought it" with scenarios {
  files = Files {
    treatments: "Reds,Wormer,2026-03-02,2026-03-04\nWhites,Tonic,2026-03-09,2026-03-09\n",
    stays: "Reds,North,2026-01-05,\nWhites,South,2026-01-05,\n",
    transfers: "Reds,Whites,2026-03-07,some\nReds,Whites,2026-03-05,some\n"
      + "Reds,Whites,2026-03-05,some\nWhites,Reds,2026-03-09,some\n",
    batches: "South,2026-03-10,\nNorth,2026-03-10,\n",
  }

  expect run_on(files) == CommandResult {
    exit_code: 1,
    stdout: "REJECTED  2026-03-10  South (laid 2026-03-09 to 2026-03-10)\n"
      + "    flock Whites was in this house while restricted by Wormer (treatments line 2) "
      + "from 2026-03-05 through 2026-03-14, given to flock Reds and carried by transfers "
      + "line 3\n"
      + "    flock Whites was in this house while restricted by Tonic (treatments line 3) "
      + "from 2026-03-09 through 2026-03-11\n"
      + "REJECTED  2026-03-10  North (laid 2026-03-09 to 2026-03-10)\n"
      + "    flock Reds was in this house while restricted by Wormer (treatments line 2) "
      + "from 2026-03-02 through 2026-03-14\n"
      + "    flock Reds was in this house while restricted by Tonic (treatments line 3) from "
      + "2026-03-09 through 2026-03-11, given to flock Whites and carried by transfers line 5\n"
      + "2 batches: 0 cleared, 2 rejected\n",
  }
}

test "ending a flock doesn't hide a gap in the stays of the one that has its birds" with scenarios {
  files = Files {
    stays: "Reds,North,2026-01-05,2026-03-06\nSick,Pen,2026-03-06,2026-03-09\n"
      + "Whites,East,2026-01-05,\n",
    transfers: "Reds,Sick,2026-03-06,all\n",
    batches: "East,2026-03-08,2026-03-01\nEast,2026-03-09,\nEast,2026-03-16,2026-03-15\n",
  }

  expect run_on(files) == CommandResult {
    exit_code: 1,
    stdout: "cleared   2026-03-08  East\n"
      + "REJECTED  2026-03-09  East (laid 2026-03-08 to 2026-03-09)\n"
      + "    flock Sick could have been in any house on 2026-03-09, since its stays don't "
      + "account for it, while restricted by Wormer (treatments line 2) from 2026-03-06 "
      + "through 2026-03-14, given to flock Reds and carried by transfers line 2\n"
      + "cleared   2026-03-16  East\n"
      + "3 batches: 2 cleared, 1 rejected\n",
  }
}

test "no transfer excuses the night before the first stay of a flock that's already dosed"
    with scenarios {
  reason = "    flock Sick could have been in any house on 2026-03-06, since its stays don't "
    + "account for it, while restricted by Wormer (treatments line 2) from 2026-03-02 "
    + "through 2026-03-14\n"
  files = Files {
    treatments: "Sick,Wormer,2026-03-02,2026-03-04\n",
    stays: "Reds,North,2026-01-05,\nWhites,East,2026-01-05,\nSick,Pen,2026-03-06,\n",
    transfers: "Reds,Sick,2026-03-06,some\n",
    batches: "North,2026-03-07,\nEast,2026-03-07,\nNorth,2026-03-08,\n",
  }

  expect run_on(files) == CommandResult {
    exit_code: 1,
    stdout: "REJECTED  2026-03-07  North (laid 2026-03-06 to 2026-03-07)\n{reason}"
      + "REJECTED  2026-03-07  East (laid 2026-03-06 to 2026-03-07)\n{reason}"
      + "cleared   2026-03-08  North\n3 batches: 1 cleared, 2 rejected\n",
    stderr: "eggcheck: warning: treatments line 2: flock Sick has no stay that begins on or "
      + "before first_dose. Check the date and the flock\n",
  }
}

test "a misspelled flock in a transfer stops the check" with scenarios {
  files = Files {
    stays: "Reds,North,2026-01-05,\nSick,South,2026-03-06,\n",
    transfers: "Rdes,Sick,2026-03-06,some\n",
    batches: "South,2026-03-07,\n",
  }

  expect run_on(files) == CommandResult {
    exit_code: 2,
    stderr: "eggcheck: x, line 2: no stay of flock Rdes covers the date\n" + nothing_checked,
  }
}

test "a flock with an open stay can't have given all of its birds" with scenarios {
  files = Files {
    stays: "Reds,North,2026-01-05,\nSick,South,2026-03-06,\n",
    transfers: "Reds,Sick,2026-03-06,all\n",
    batches: "South,2026-03-07,\n",
  }

  expect run_on(files) == CommandResult {
    exit_code: 2,
    stderr: "eggcheck: x, line 2: birds is all, but flock Reds has a stay that's open or ends "
      + "later (stays line 2)\n"
      + nothing_checked,
  }
}

test "a transfers file is read like the others, and may have no rows" with scenarios {
  files = Files {
    batches: "North,2026-03-01,\nNorth,2026-03-04,\n",
    transfers: "",
    headings: Headings { transfers: "Birds,Date,Notes,To Flock,From Flock\n" },
  }

  expect run_on(files) == run_on(Files { ..files, transfers: none })

  lacking = Files { ..files, headings: Headings { transfers: "from_flock,to_flock,date\n" } }
  expect run_on(lacking) == CommandResult {
    exit_code: 2,
    stderr: "eggcheck: x: the first line lacks these headings: birds\n{nothing_checked}",
  }

  with_files(files, () => {
    result = run_command("{command} --transfers {each("missing", "x --transfers x")}")
    expect result.exit_code == 2 and result.stdout == ""
  })
}
