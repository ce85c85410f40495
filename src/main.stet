// eggcheck: reads a farm's records, and marks each egg batch cleared or rejected.
import cli
import io
import system
import zone
import ./birds
import ./farm { Day }
import ./records { BadRecords, Records }
import ./records/tables { Sheets }
import ./report
import ./rules
import ./sheet { Sheet }
import ./warnings

// Marks each egg batch cleared or rejected, by the flocks' medicine withdrawal periods.
// Each file is a CSV with the headings below, and dates are written YYYY-MM-DD.
// The treatments may also have a withdrawal_days column, for a vet's days after the last dose.
// If it's blank or left out, or has fewer days than the medicine, the medicine's days count.
// A misspelled withdrawal_days heading is ignored there like any other column, so check it.
// A move has one date, which is both the old stay's moved_out and the new one's moved_in.
// A house's first listed batch is laid from the day before, unless its laid_from says otherwise.
// Birds that join another flock carry their treatments to it, if --transfers has a row for them.
// Exits with 0 if every batch is cleared, 1 if any is rejected, 2 if nothing could be checked, and
// 3 if the report couldn't be written.
data Options {
  medicines: cli.File,   // medicine,withdrawal_days
  treatments: cli.File,  // flock,medicine,first_dose,last_dose (blank while dosing goes on)
  stays: cli.File,       // flock,house,moved_in,moved_out (blank while the flock is there)
  batches: cli.File,     // house,collected,laid_from (blank for the house's previous collection)
  houses: cli.File,      // house (every place where birds may be, even one such as off farm)
  transfers: cli.File?,  // from_flock,to_flock,date,birds (some, or all if the giver has none left)
}

Options is cli.Cli

table Outcome   | exit_code: u8 {
  all_cleared   | 0
  some_rejected | 1
  not_checked   | 2
  output_lost   | 3
}

fn read_sheet(file: cli.File) -> Sheet {
  claim if succeeds {
    any io.read_text(path, _) returned text { path == file.path() and text == result.text }
  }

  Sheet { source: file.text(), text: io.read_text(file.path()) }
}

fn read_sheets(options: Options) -> Sheets {
  claim if succeeds {
    was_read(options.medicines, result.medicines)
      and was_read(options.treatments, result.treatments)
      and was_read(options.stays, result.stays)
      and was_read(options.batches, result.batches)
      and was_read(options.houses, result.houses)
      and if options.transfers is some(file) {
        result.transfers is some(sheet) and was_read(file, sheet)
      } else {
        result.transfers is none
      }
  }

  Sheets {
    medicines: read_sheet(options.medicines),
    treatments: read_sheet(options.treatments),
    stays: read_sheet(options.stays),
    batches: read_sheet(options.batches),
    houses: read_sheet(options.houses),
    transfers: if options.transfers is some(file) { read_sheet(file) } else { none },
  }
}

spec fn was_read(file: cli.File, sheet: Sheet) -> Bool {
  any read_sheet(given) returned loaded { given == file and loaded == sheet }
}

fn local_today() -> Day {
  zone.local(system.time_zone()).to_local(Clock.now()).date.day_number()
}

fn tell(message: Str) { Log.line("eggcheck: {system.unquoted_line(message)}") }

fn warn(known: Records, today: Day) {
  for typo in warnings.possible_typos(known.flocks, known.transfers, today) {
    tell("warning: {typo}")
  }
}

fn refuse(problems: [Text]) -> Outcome {
  for problem in problems { tell(problem) }
  tell("nothing was checked, so no batch is cleared")
  :not_checked
}

fn run(options: Options) -> Outcome {
  // All that's ever printed is the report on the records that were read, as of today.
  claim never uses Stdout except [io.write_stdout]
  claim io.write_stdout.calls.size <= 1
  claim before io.write_stdout(text) {
    any report.check_batches(_, _, _) returned checked { text == checked.text }
  }

  claim before report.check_batches(flocks, batches, today) {
    local_today returned today and any records.read_records(_) returned known {
      batches == known.batches and any birds.follow(own, transfers) returned followed {
        own == known.flocks and transfers == known.transfers and flocks == followed
      }
    }
  }

  claim before records.read_records(sheets) {
    any read_sheets(given) returned loaded { given == options and identical(loaded, sheets) }
  }

  // No verdict is shown without the warnings about it, even if the report is cut short.
  claim after report.check_batches(_, _, today) returned _ { warn(_, today) called }
  claim before warn(known, _) { records.read_records(_) returned known }

  // The exit code says what happened, and a refusal prints no verdicts.
  claim (result.exit_code == 2)
    == (read_sheets failed _ or records.read_records failed _ or local_today failed _)
  claim (result.exit_code == 2) == (io.write_stdout never called)
  claim (result.exit_code == 3) == (io.write_stdout failed _)
  claim if result.exit_code < 2 {
    any report.check_batches(flocks, batches, today) returned checked {
      io.printed() == checked.text.bytes
        and (result.exit_code == 0)
          == every batch in batches { rules.may_be_sold(flocks, batch, today) }
    }
  }

  sheets = read_sheets(options) catch e { return refuse(["{e}"]) }
  known = records.read_records(sheets) catch BadRecords(bad) { return refuse(bad.problems) }
  today = local_today() catch e { return refuse(["can't tell today's date: {e}"]) }

  checked = report.check_batches(birds.follow(known.flocks, known.transfers), known.batches, today)
  var outcome: Outcome = if checked.rejected == 0 { :all_cleared } else { :some_rejected }
  io.write_stdout(checked.text) catch e {
    tell("the report is incomplete: {e}")
    outcome = :output_lost
  }

  // These come last, so that a long report doesn't scroll them away.
  warn(known, today)
  outcome
}

fn main() -> u8 {
  claim never uses Stdout except [run, cli.read, cli.report]
  claim run.calls.size <= 1
  claim run called or cli.read failed _
  claim every run(_) returned outcome { result == outcome.exit_code }

  // If a second --treatments replaced the first, the first one's treatments would be missed.
  options = cli.read<Options>("eggcheck", reject_repeats: true) catch e { return cli.report(e) }
  run(options).exit_code
}
