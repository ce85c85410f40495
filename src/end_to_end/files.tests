// Whole files, as they may reach the command.
import server/scenarios { CommandResult, read_file_bytes, run_command, write_file }
import ../main { Files, Headings, command, nothing_checked, run_on, with_files }

test "files are read as a spreadsheet saves them" with scenarios {
  files = Files {
    treatments: ",,,,\r\n\"worms, mild\",2026-03-04,2026-03-02,wormer,Reds\r\n",
    stays: "REDS,\"BARN  2, EAST\",2026-01-05,\n",
    batches: "2026-03-15,\"Barn 2, east\",\r\n2026-03-16,\"Barn 2, east\",",
    houses: "\"Barn 2, East\"\r\n",
    headings: Headings {
      treatments: "\u{feff}Notes,Last Dose,First Dose,Medicine,Flock\r\n",
      batches: "Collected,House,Laid From\r\n",
      houses: "House\r\n",
    },
  }

  expect run_on(files) == CommandResult {
    exit_code: 1,
    stdout: "REJECTED  2026-03-15  Barn 2, east (laid 2026-03-14 to 2026-03-15)\n"
      + "    flock Reds was in this house while restricted by wormer (treatments line 3) "
      + "from 2026-03-02 through 2026-03-14\n"
      + "cleared   2026-03-16  Barn 2, east\n2 batches: 1 cleared, 1 rejected\n",
  }
}

test "every file may have only its headings" with scenarios {
  expect run_on(Files { medicines: "", treatments: "", stays: "", batches: "", houses: "" })
    == CommandResult { stdout: "0 batches: 0 cleared, 0 rejected\n" }
}

// Whatever happens to one byte of a file, the answer is a whole report or a refusal.
test "damaged files don't crash the command" (file: u8, position: u16, new_byte: u8?)
    with scenarios {
  files = Files {
    stays: "Reds,North,2026-01-05,\nSick,South,2026-03-02,2026-03-04\n",
    transfers: "Reds,Sick,2026-03-02,some\nSick,Reds,2026-03-04,all\n",
    batches: "North,2026-03-04,2026-03-01\n",
  }

  with_files(files, () => {
    path = ["m", "t", "s", "b", "h", "x"][Int(file) % 6]
    var bytes = read_file_bytes(path) else panic("with_files wrote it")
    at = Int(position) % bytes.size
    if new_byte is some(byte) { bytes[at] = byte } else { bytes.truncate(at) }
    write_file(path, bytes)

    result = run_command("{command} --transfers x")
    if result.exit_code == 2 {
      expect result.stdout == "" and result.stderr.ends_with(nothing_checked)
    } else {
      expect result.stdout.ends_with(" rejected\n")
      expect result.exit_code == if result.stdout.contains("REJECTED") { 1 } else { 0 }
    }
  })
}
