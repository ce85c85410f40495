// Stays that leave a gap, or put a flock in two houses at once.
import time
import server/scenarios { CommandResult }
import ../main { Files, Headings, nothing_checked, reds_were_here, run_on, vets_headings }

test "a night between two stays rejects other houses' eggs from both of its days" with scenarios {
  files = Files {
    stays: "Reds,North,2026-01-05,2026-03-06\nReds,Pen,2026-03-07,\nWhites,South,2026-01-05,\n",
    batches: "South,2026-03-05,\nSouth,2026-03-07,\nSouth,2026-03-08,\nSouth,2026-03-09,\n",
  }

  cause = "since its stays don't account for it, while restricted by Wormer (treatments line 2) "
    + "from 2026-03-02 through 2026-03-14\n"
  expect run_on(files) == CommandResult {
    exit_code: 1,
    stdout: "cleared   2026-03-05  South\n"
      + "REJECTED  2026-03-07  South (laid 2026-03-05 to 2026-03-07)\n"
      + "    flock Reds could have been in any house on 2026-03-06, {cause}"
      + "REJECTED  2026-03-08  South (laid 2026-03-07 to 2026-03-08)\n"
      + "    flock Reds could have been in any house on 2026-03-07, {cause}"
      + "cleared   2026-03-09  South\n4 batches: 2 cleared, 2 rejected\n",
  }
}

// `here` and `there` are each a stay's house and line.
fn clash_message(flock: Str, here: (Str, Int), there: (Str, Int)) -> Text {
  "eggcheck: s, line {here.1}: flock {flock} can't be in both {here.0} and {there.0} "
    + "(stays line {there.1}) at once"
}

test "an open stay can't hide that a flock left another house for who knows where" with scenarios {
  stays = "Reds,North,2026-01-05,\nReds,Pen,2026-03-06,2026-03-07\nWhites,South,2026-01-05,\n"
  expect run_on(Files { stays, batches: "South,2026-03-10,\n" }) == CommandResult {
    exit_code: 2,
    stderr: "{clash_message("Reds", ("North", 2), ("Pen", 3))}\n"
      + "{clash_message("Reds", ("Pen", 3), ("North", 2))}\n{nothing_checked}",
  }
}

test "a clash stops the check even if it touches no treatment and no batch" with scenarios {
  stays = "Reds,North,2026-01-05,\nWhites,South,2026-01-05,\nWhites,Pen,2026-02-01,2026-02-01\n"
  expect run_on(Files { stays, batches: "North,2026-03-20,\n" }) == CommandResult {
    exit_code: 2,
    stderr: "{clash_message("Whites", ("South", 3), ("Pen", 4))}\n"
      + "{clash_message("Whites", ("Pen", 4), ("South", 3))}\n{nothing_checked}",
  }
}

test "a same-day visit and overlapping stays in one house aren't clashes" with scenarios {
  files = Files {
    treatments: "Reds,Wormer,2026-03-02,2026-03-04,2\n",
    stays: "Reds,North,2026-01-05,2026-03-06\nReds,Pen,2026-03-06,2026-03-06\n"
      + "Reds,North,2026-03-06,\nReds,North,2026-02-01,2026-02-10\nWhites,South,2026-01-05,\n"
      + "Browns,Pen,2026-01-05,\n",
    batches: "Pen,2026-03-05,,40\nPen,2026-03-06,,41\nSouth,2026-03-10,,300\n"
      + "North,2026-03-15,,280\nNorth,2026-03-16,,290\n",
    headings: Headings { ..vets_headings, batches: "house,collected,laid_from,eggs 2026\n" },
  }

  expect run_on(files) == CommandResult {
    exit_code: 1,
    stdout: "cleared   2026-03-05  Pen\n"
      + "REJECTED  2026-03-06  Pen (laid 2026-03-05 to 2026-03-06)\n{reds_were_here}"
      + "cleared   2026-03-10  South\n"
      + "REJECTED  2026-03-15  North (laid 2026-03-14 to 2026-03-15)\n{reds_were_here}"
      + "cleared   2026-03-16  North\n5 batches: 3 cleared, 2 rejected\n",
  }
}

test "stays that were never closed get one line each, in order" with scenarios {
  // Four flocks go round four houses, a week in each, for two years.
  rows = List.filled_by(4 * 104, at => {
    "F{at % 4},H{(at + at / 4) % 4},{time.Date.from_day_number(17_000 + at / 4 * 7)},\n"
  })

  result = run_on(Files {
    medicines: "",
    treatments: "",
    stays: rows.join(""),
    batches: "H0,2016-09-01,\n",
    houses: "H0\nH1\nH2\nH3\n",
  })

  expect result.exit_code == 2 and result.stdout == ""

  lines = result.stderr.trim_suffix(nothing_checked).lines()
  expect lines.size == rows.size
  for at, line in lines {
    expect line.starts_with("eggcheck: s, line {at + 2}: flock F{at % 4} can't be in both ")
  }
}
