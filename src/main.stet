// eggcheck: reads a farm's records, and marks each egg batch cleared or rejected.
import cli
import io
import system
import zone
import ./farm { Day }
import ./records { BadRecords, Sheets }
import ./report
import ./sheet { Sheet }
import ./warnings

// Marks each egg batch cleared or rejected, by the flocks' medicine withdrawal periods.
// Each file is a CSV with the headings below, and dates are written YYYY-MM-DD.
// Exits with 0 if every batch is cleared, 1 if any is rejected, and 2 if nothing could be checked.
data Options {
  medicines: cli.File,   // medicine,withdrawal_days
  treatments: cli.File,  // flock,medicine,first_dose,last_dose (blank while dosing goes on)
  stays: cli.File,       // flock,house,moved_in,moved_out (blank while the flock is there)
  batches: cli.File,     // house,collected,laid_from (blank for the day before collection)
}

Options is cli.Cli

table Outcome   | exit_code: u8 {
  all_cleared   | 0
  some_rejected | 1
  not_checked   | 2
  output_lost   | 3
}

fn read_sheet(file: cli.File) -> Sheet {
  Sheet { source: file.text(), text: io.read_text(file.path()) }
}

fn read_sheets(options: Options) -> Sheets {
  Sheets {
    medicines: read_sheet(options.medicines),
    treatments: read_sheet(options.treatments),
    stays: read_sheet(options.stays),
    batches: read_sheet(options.batches),
  }
}

fn local_today() -> Day {
  zone.local(system.time_zone()).to_local(Clock.now()).date.day_number()
}

fn tell(message: Str) { Log.line("eggcheck: {system.unquoted_line(message)}") }

fn refuse(problems: [Text]) -> Outcome {
  for problem in problems { tell(problem) }
  tell("nothing was checked, so no batch is cleared")
  :not_checked
}

fn run(options: Options) -> Outcome {
  sheets = read_sheets(options) catch e { return refuse(["{e}"]) }
  known = records.read_records(sheets) catch BadRecords(bad) { return refuse(bad.problems) }
  today = local_today() catch e { return refuse(["can't tell today's date: {e}"]) }

  checked = report.check_batches(known.flocks, known.batches, today)
  io.write_stdout(checked.text) catch e {
    tell("the report is incomplete: {e}")
    return :output_lost
  }

  // These come last, so that a long report doesn't scroll them away.
  for typo in warnings.possible_typos(known.flocks, known.batches, today) {
    tell("warning: {typo}")
  }

  if checked.rejected == 0 { :all_cleared } else { :some_rejected }
}

fn main() -> u8 {
  // If a second --treatments replaced the first, the first one's treatments would be missed.
  options = cli.read<Options>("eggcheck", reject_repeats: true) catch e { return cli.report(e) }
  run(options).exit_code
}
