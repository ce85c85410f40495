// Whole files, as they may reach the command.
import server/scenarios { read_file_bytes, run_command, write_file }
import ../main { Files, command, nothing_checked, with_files }

// Whatever happens to one byte of a file, the answer is a whole report or a refusal.
test "damaged files don't crash the command" (file: u8, position: u16, new_byte: u8?)
    with scenarios {
  files = Files {
    stays: "Reds,North,2026-01-05,\nSick,South,2026-03-02,2026-03-04\n",
    transfers: "Reds,Sick,2026-03-02,some\nSick,Reds,2026-03-04,all\n",
    batches: "North,2026-03-04,2026-03-01\n",
  }

  with_files(files, () => {
    path = ["m", "t", "s", "b", "h", "x"][Int(file) % 6]
    var bytes = read_file_bytes(path) else panic("with_files wrote it")
    at = Int(position) % bytes.size
    if new_byte is some(byte) { bytes[at] = byte } else { bytes.truncate(at) }
    write_file(path, bytes)

    result = run_command("{command} --transfers x")
    if result.exit_code == 2 {
      expect result.stdout == "" and result.stderr.ends_with(nothing_checked)
    } else {
      expect result.stdout.ends_with(" rejected\n")
      expect result.exit_code == if result.stdout.contains("REJECTED") { 1 } else { 0 }
    }
  })
}
