// Compares the command with the model, on generated farms.
import server/scenarios
import ../main { Files, Headings, nothing_checked, run_on, vets_headings }
import ./model {
  Batch, Entry, Farm, Few, Flock, House, Medicine, Stay, Transfer, Treatment, is_good_day,
  is_refused, march, models_entry, models_warnings,
}

test "every house's every day matches a simple model" (
  treatments: List<Treatment>,
  stays: List<Stay>,
  days_uncollected: Few?,
) with scenarios {
  expect_models_answers(Farm { treatments, stays }, daily_batches(days_uncollected))
}

test "collections on any days, in any order, match the model" (
  treatment: Treatment,
  moves: List<Stay>,
  drawn: List<Batch>,
) with scenarios {
  // Both houses begin with a flock, so that some batches are cleared.
  stays = moves + [
    Stay { flock: :reds, house: :north, start: 2, length: none },
    Stay { flock: :whites, house: :south, start: 2, length: none },
  ]

  // A row that disagrees with an earlier one for its batch is refused, so records/batches.tests
  // tries those.
  var batches = List<Batch>()
  for batch in drawn {
    repeats = batches.filter(other => other.house == batch.house and other.day == batch.day)
    if repeats.all(other => other.laid_from(drawn) == batch.laid_from(drawn)) {
      batches.push(batch)
    }
  }

  expect_models_answers(Farm { treatments: [treatment], stays }, batches)
}

// Random farms are so crowded that one reason to reject tends to hide another.
test "each way to move one treated flock matches the model" with scenarios {
  treatment = Treatment { flock: :reds, medicine: :wormer, start: each(4, 7, 9), length: 1 }
  stays = [
    Stay { flock: :whites, house: :south, start: 2, length: none },
    Stay { flock: :reds, house: :north, start: each(2, 7), length: each(0, 4) },
    Stay {
      flock: :reds,
      house: each(House.all),
      start: each(6, 7, 8, 9, 11),
      length: each(1, none),
    },
  ]
  expect_models_answers(Farm { treatments: [treatment], stays }, daily_batches(none))
}

test "farms with transfers match the model" (
  treatments: List<Treatment>,
  stays: List<Stay>,
  transfers: List<(Transfer, House)>,
) with scenarios {
  farm = farm_with(treatments, stays, transfers)
  sound = farm.transfers.filter(transfer => not is_refused(farm, transfer))
  expect_models_answers(Farm { ..farm, transfers: sound }, daily_batches(0))
}

test "the transfers that the model refuses are refused, and no others" (
  drawn: Farm,
  transfers: List<(Transfer, House)>,
) with scenarios {
  housed = farm_with(drawn.treatments, drawn.stays, transfers)
  expect_clashes_refused(housed)

  var farm = without_clashes(housed)
  farm.transfers += drawn.transfers
  result = run_on(files_of(farm, []))
  for at, transfer in farm.transfers {
    expect result.stderr.contains("eggcheck: x, line {at + 2}: ") == is_refused(farm, transfer)
  }

  expect result.exit_code == if farm.transfers.any(each => is_refused(farm, each)) { 2 } else { 0 }
}

test "each way to pass hens through a new flock matches the model" with scenarios {
  treatments = [
    Treatment {
      flock: each(:reds, :browns),
      medicine: :antibiotic,
      start: each(5, 6, 7),
      length: 0,
    },
  ]
  stays = [
    Stay { flock: :reds, house: :north, start: each(2, 6), length: none },
    Stay { flock: :whites, house: :south, start: 2, length: none },
  ]
  farm = farm_with(treatments, stays, [
    (Transfer { from: :reds, to: :browns, day: 6, is_all: false }, House.north),
    (
      Transfer {
        from: :browns,
        to: each(:reds, :whites),
        day: each(7, 9),
        is_all: each(true, false),
      },
      House.north,
    ),
  ])
  expect_models_answers(farm, daily_batches(0))
}

test "each way to pass on a vet's days beside a plain treatment matches the model" with scenarios {
  treatments = [
    Treatment { flock: :reds, medicine: :wormer, start: 4, length: 1, vet_days: each(0, 3, 5, 9) },
    Treatment { flock: each(:reds, :whites), medicine: :wormer, start: 4, length: 1 },
  ]
  stays = [
    Stay { flock: :reds, house: :north, start: 2, length: none },
    Stay { flock: :whites, house: :south, start: 2, length: none },
  ]
  farm = farm_with(treatments, stays, [
    (Transfer { from: :reds, to: :browns, day: each(7, 8, 9), is_all: false }, House.north),
    (Transfer { from: :browns, to: :whites, day: each(10, 11), is_all: true }, House.south),
  ])
  expect_models_answers(farm, daily_batches(0))
}

// Most drawn farms have clashes, so each is tried both with and without them.
fn expect_models_answers(farm: Farm, batches: [Batch]) {
  expect_clashes_refused(farm)
  expect_models_report(without_clashes(farm), batches)
}

fn expect_clashes_refused(farm: Farm) {
  clashing = farm.stays.count(stay => farm.is_in_clash(stay))
  if clashing == 0 { return }

  result = run_on(files_of(farm, [Batch { house: :north, day: 9, days_uncollected: none }]))
  expect result.exit_code == 2 and result.stdout == ""
  expect result.stderr.trim_suffix(nothing_checked).lines().size == clashing
  for at, stay in farm.stays {
    expect result.stderr.contains("eggcheck: s, line {at + 2}: ") == farm.is_in_clash(stay)
  }
}

// Compares the command's whole report and its warnings.
fn expect_models_report(farm: Farm, batches: [Batch]) {
  var cleared = List<Text>(), entries = List<Entry>()
  for batch in batches {
    Batch { house, day, .. } = batch
    laid_from = batch.laid_from(batches)
    var is_good = true
    for laid in laid_from..=day {
      if not is_good_day(farm, house, laid) { is_good = false }
    }

    if is_good { cleared.push("cleared   {march(day)}  {house.name}") }
    entries.push(models_entry(farm, house, laid_from, day))
  }

  total = if batches.size == 1 { "1 batch" } else { "{batches.size} batches" }
  rejected = batches.size - cleared.size
  entries.push(Entry { heading: "{total}: {cleared.size} cleared, {rejected} rejected" })

  result = run_on(files_of(farm, batches))
  lines = result.stdout.lines()
  expect lines.filter(line => line.starts_with("cleared")).join("\n") == cleared.join("\n")
  expect lines.count(line => line.starts_with("REJECTED")) == rejected
  expect result.exit_code == if rejected == 0 { 0 } else { 1 }
  expect entries_in(result.stdout) == entries
  expect result.stderr.lines().map(line => copy line).sorted()
    == models_warnings(farm.treatments, farm.stays)
}

fn entries_in(report: Str) -> List<Entry> {
  var entries = List<Entry>()
  for line in report.lines() {
    if line.strip_prefix("    ") is some(reason) {
      entries[entries.size - 1].reasons.push(reason)
    } else {
      entries.push(Entry { heading: line })
    }
  }

  for edit entry in entries { entry.reasons.sort() }
  entries
}

fn daily_batches(days_uncollected: Few?) -> List<Batch> {
  var batches = List<Batch>()
  for house in House.all {
    for day in 5..=24 { batches.push(Batch { house, day, days_uncollected }) }
  }

  batches
}

fn farm_with(treatments: [Treatment], stays: [Stay], transfers: [(Transfer, House)]) -> Farm {
  var farm = Farm { treatments, stays }
  for (transfer, house) in transfers { make_room_for(edit farm, transfer, house) }
  farm
}

// Drawn transfers are seldom sound, so this gives each one's flocks the stays that it needs.
fn make_room_for(edit farm: Farm, transfer: Transfer, house: House) {
  day = transfer.day
  for flock in [transfer.from, transfer.to] {
    if not farm.stays.any(stay => stay.flock == flock and stay.covers(day)) {
      farm.stays.push(Stay { flock, house, start: day, length: none })
    }
  }

  if transfer.is_all {
    farm.stays.retain(stay => stay.flock != transfer.from or stay.start <= day)
    for edit stay in farm.stays {
      if stay.flock != transfer.from or stay.end() <= day { continue }
      stay.start = max(stay.start, day - 4)  // No closed stay is longer than that.
      stay.length = day - stay.start
    }
  }

  farm.transfers.push(transfer)
}

// Moves each flock's clashing stays into one house.
fn without_clashes(take farm: Farm) -> Farm {
  loop {
    at = farm.stays.find_where(stay => stay.house != home_of(stay.flock) and farm.is_in_clash(stay))
      else return farm
    farm.stays[at].house = home_of(farm.stays[at].flock)
  }
}

fn home_of(flock: Flock) -> House {
  if flock == :whites { :south } else { :north }
}

// There's a withdrawal_days column, or a transfers file, only if the farm needs it.
fn files_of(farm: Farm, batches: [Batch]) -> Files {
  has_vet_days = farm.treatments.any(treatment => treatment.vet_days is not none)
  transfers = farm.transfers.map(transfer => transfer_row(transfer)).join("")
  Files {
    medicines: Medicine.all.map(each => "{each.name},{each.withdrawal_days}\n").join(""),
    treatments: farm.treatments.map(treatment => treatment_row(treatment, has_vet_days)).join(""),
    stays: farm.stays.map(stay => stay_row(stay)).join(""),
    batches: batches.map(batch => batch_row(batch)).join(""),
    transfers: if transfers.is_empty() { none } else { transfers },
    headings: if has_vet_days { vets_headings } else { Headings {} },
  }
}

fn treatment_row(treatment: Treatment, has_vet_days: Bool) -> Text {
  Treatment { flock, medicine, start, length, vet_days } = treatment
  var row = "{flock.name},{medicine.name},{date_cells(start, length)}"
  if has_vet_days { row += "," }
  if vet_days is some(days) { row += "{days}" }
  row + "\n"
}

fn stay_row(stay: Stay) -> Text {
  "{stay.flock.name.upper_ascii()},{stay.house.name},{date_cells(stay.start, stay.length)}\n"
}

fn batch_row(batch: Batch) -> Text {
  laid_from = if batch.days_uncollected is some(days) { march(batch.day - days) } else { "" }
  "{batch.house.name},{march(batch.day)},{laid_from}\n"
}

fn transfer_row(transfer: Transfer) -> Text {
  birds = if transfer.is_all { "all" } else { "some" }
  "{transfer.from.name},{transfer.to.name},{march(transfer.day)},{birds}\n"
}

fn date_cells(start: Int, length: Few?) -> Text {
  if length is some(days) { "{march(start)},{march(start + days)}" } else { "{march(start)}," }
}
