// The days on which a batch may have been laid.
import server/scenarios { CommandResult }
import ../main { Files, nothing_checked, reds_were_here, run_on }

test "eggs from a skipped collection are counted in the house's next batch" with scenarios {
  files = Files {
    stays: "Reds,North,2026-01-05,\nWhites,South,2026-01-05,\n",
    batches: "North,2026-03-17,\nNorth,2026-03-16,\nSouth,2026-03-15,\nnorth,2026-03-13,\n",
  }

  expect run_on(files) == CommandResult {
    exit_code: 1,
    stdout: "cleared   2026-03-17  North\n"
      + "REJECTED  2026-03-16  North (laid 2026-03-13 to 2026-03-16)\n{reds_were_here}"
      + "cleared   2026-03-15  South\n"
      + "REJECTED  2026-03-13  north (laid 2026-03-12 to 2026-03-13)\n{reds_were_here}"
      + "4 batches: 2 cleared, 2 rejected\n",
  }
}

test "a blank laid_from reaches back over an empty house, and a written one is believed"
    with scenarios {
  files = Files {
    stays: "Reds,North,2026-01-05,\nWhites,South,2026-01-05,2026-03-01\nBrowns,South,2026-03-10,\n",
    batches: "North,2026-03-01,\nNorth,2026-03-16,2026-03-15\nSouth,2026-03-01,\nSouth,2026-03-12,\n",
  }

  expect run_on(files) == CommandResult {
    exit_code: 1,
    stdout: "cleared   2026-03-01  North\ncleared   2026-03-16  North\n"
      + "cleared   2026-03-01  South\n"
      + "REJECTED  2026-03-12  South (laid 2026-03-01 to 2026-03-12)\n"
      + "    no flock is recorded in this house on 2026-03-02\n"
      + "4 batches: 3 cleared, 1 rejected\n",
  }
}

test "two rows for one batch have to agree once their blanks are worked out" with scenarios {
  batches = "North,2026-03-13,\nNorth,2026-03-16,\nNorth,2026-03-16,2026-03-15\n"
  expect run_on(Files { batches }) == CommandResult {
    exit_code: 2,
    stderr: "eggcheck: b, line 4: this house and date are listed above with a different "
      + "laid_from\n{nothing_checked}",
  }
}
