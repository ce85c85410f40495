// How the stays' and batches' houses are matched to the list of houses.
import server/scenarios { CommandResult }
import ../main { Files, nothing_checked, reds_were_here, run_on }

test "the houses are matched like other names, and needn't have birds or batches" with scenarios {
  files = Files {
    stays: "Reds,North,2026-01-05,2026-03-06\nReds,off farm,2026-03-06,\nWhites,North,2026-01-05,\n",
    batches: "North,2026-03-06,\nNorth,2026-03-07,\nNorth,2026-03-08,\n",
    houses: "NORTH\nOff  Farm\nnorth\nSouth\n",
  }

  expect run_on(files) == CommandResult {
    exit_code: 1,
    stdout: "REJECTED  2026-03-06  North (laid 2026-03-05 to 2026-03-06)\n{reds_were_here}"
      + "REJECTED  2026-03-07  North (laid 2026-03-06 to 2026-03-07)\n{reds_were_here}"
      + "cleared   2026-03-08  North\n3 batches: 1 cleared, 2 rejected\n",
  }
}

test "an invisible character in a house's name doesn't clear its eggs" with scenarios {
  stays = "Reds,North\u{200b},2026-01-05,\nWhites,North,2026-01-05,\n"
  result = run_on(Files { stays, batches: "North,2026-03-04,\n" })
  expect result.stdout.starts_with("REJECTED  2026-03-04  North")
  expect result.exit_code == 1 and result.stderr == ""
}

test "a misspelled house in a stay doesn't clear the real one's eggs" with scenarios {
  stays = "Reds,Nroth,2026-01-05,\nWhites,North,2026-01-05,\n"
  expect run_on(Files { stays, batches: "North,2026-03-10,\n" }) == CommandResult {
    exit_code: 2,
    stderr: "eggcheck: s, line 2: Nroth isn't in the houses file\n{nothing_checked}",
  }
}

test "a house is still misspelled if a stay and a batch agree on it" with scenarios {
  stays = "Reds,Nroth,2026-01-05,\nWhites,North,2026-01-05,\n"
  batches = "North,2026-03-10,\nNroth,2026-02-01,\n"
  expect run_on(Files { stays, batches }) == CommandResult {
    exit_code: 2,
    stderr: "eggcheck: s, line 2: Nroth isn't in the houses file\n"
      + "eggcheck: b, line 3: Nroth isn't in the houses file\n{nothing_checked}",
  }
}

test "a misspelled house in a batch stops the check" with scenarios {
  expect run_on(Files { batches: "North,2026-02-01,\nSuoth,2026-02-01,\n" }) == CommandResult {
    exit_code: 2,
    stderr: "eggcheck: b, line 3: Suoth isn't in the houses file\n{nothing_checked}",
  }
}
