// These tests run the real main on a simulated machine.
import time
import server/scenarios {
  CommandResult, move_clock, read_file_bytes, run_command, start_command, write_file,
}

const command = "--medicines m --treatments t --stays s --batches b --houses h"
const nothing_checked = "eggcheck: nothing was checked, so no batch is cleared\n"

// Runs a scene on a farm with these rows in its files.
fn with_farm(
  medicines: Str,
  treatments: Str,
  stays: Str,
  batches: Str,
  scene: fn(),
  time_zone: Str = "UTC",
) {
  scenarios.run(main, autostart: false, settings: ["TZ={time_zone}"], () => {
    write_file("m", "medicine,withdrawal_days\n{medicines}")
    write_file("t", "flock,medicine,first_dose,last_dose\n{treatments}")
    write_file("s", "flock,house,moved_in,moved_out\n{stays}")
    write_file("b", "house,collected,laid_from\n{batches}")
    write_file("h", "house\nNorth\nSouth\n")
    scene()
  })
}

// The reds' eggs are restricted from March 2 through March 5.
fn with_reds(batches: Str, scene: fn(), time_zone: Str = "UTC") {
  with_farm(
    "Wormer,2\n",
    "Reds,Wormer,2020-03-02,2020-03-03\n",
    "Reds,North,2020-01-01,\n",
    batches,
    scene,
    time_zone,
  )
}

test "it exits with 0 if every batch is cleared" with scenarios {
  with_reds("North,2020-03-01,\nNorth,2020-03-07,2020-03-06\n", () => {
    expect run_command(command) == CommandResult {
      stdout: "cleared   2020-03-01  North\ncleared   2020-03-07  North\n"
        + "2 batches: 2 cleared, 0 rejected\n",
    }
  })
}

test "it exits with 1 for eggs that may have lain overnight since the final day" with scenarios {
  with_reds("North,2020-03-06,\n", () => {
    expect run_command(command) == CommandResult {
      exit_code: 1,
      stdout: "REJECTED  2020-03-06  North (laid 2020-03-05 to 2020-03-06)\n"
        + "    flock Reds was in this house while restricted by Wormer (treatments line 2) "
        + "from 2020-03-02 through 2020-03-05\n1 batch: 0 cleared, 1 rejected\n",
    }
  })
}

test "today's batch can be cleared, and tomorrow's can't" with scenarios {
  with_reds("", () => {
    today = time.date(Clock.now())
    tomorrow = time.date(Clock.now() + 24h)
    write_file("b", "house,collected,laid_from\nNorth,{today},\nNorth,{tomorrow},\n")
    expect run_command(command).stdout
      == "cleared   {today}  North\n"
        + "REJECTED  {tomorrow}  North (laid {today} to {tomorrow})\n"
        + "    the collection date is after today\n2 batches: 1 cleared, 1 rejected\n"
  })
}

test "today is the date in the machine's time zone" with scenarios {
  // The last batch is always in the future. Each pair of times is around a local midnight.
  (time_zone, now, cleared) = each(
    ("HST10", "2027-07-02T09:59:00Z", 1),
    ("HST10", "2027-07-02T10:00:00Z", 2),
    ("JST-9", "2027-07-01T14:59:00Z", 1),
    ("JST-9", "2027-07-01T15:00:00Z", 2),
    ("EST5EDT,M3.2.0,M11.1.0", "2027-07-02T03:59:00Z", 1),
    ("EST5EDT,M3.2.0,M11.1.0", "2027-07-02T04:00:00Z", 2),
  )
  with_reds("North,2027-07-01,\nNorth,2027-07-02,\nNorth,2027-07-03,\n", () => {
    move_clock((time.parse(now) else panic("it's a valid time")) - Clock.now())
    expect run_command(command).stdout.lines().last()
      == "3 batches: {cleared} cleared, {3 - cleared} rejected"
  }, time_zone)
}

test "an unknown time zone isn't taken for UTC" with scenarios {
  with_reds("North,2020-03-01,\n", () => {
    result = run_command(command)
    expect result.exit_code == 2 and result.stdout == ""
    expect result.stderr.starts_with("eggcheck: can't tell today's date: TZ is Nowhere/Land")
    expect result.stderr.ends_with(nothing_checked)
  }, time_zone: "Nowhere/Land")
}

test "one bad row or unreadable file means that no batch is cleared" with scenarios {
  with_reds("North,2020-03-01,\n,2020-03-07,\n", () => {
    expect run_command(command) == CommandResult {
      exit_code: 2,
      stderr: "eggcheck: b, line 3: house is blank\n{nothing_checked}",
    }

    expect run_command(command.replace("--stays s", "--stays x")) == CommandResult {
      exit_code: 2,
      stderr: "eggcheck: \"x\": no such file or folder\n{nothing_checked}",
    }
  })
}

test "a warning goes to standard error, and changes no verdict" with scenarios {
  with_farm(
    "Wormer,2\n",
    "Reds,Wormer,9020-03-02,\n",
    "Reds,North,2020-01-01,\n",
    "North,2020-03-03,\n",
    () => {
      expect run_command(command) == CommandResult {
        stdout: "cleared   2020-03-03  North\n1 batch: 1 cleared, 0 rejected\n",
        stderr: "eggcheck: warning: treatments line 2: first_dose is after today. Check the date\n",
      }
    },
  )
}

test "each file has to be named exactly once" with scenarios {
  with_reds("North,2020-03-01,\n", () => {
    result = run_command(each("{command} --treatments t", command.replace("--treatments t ", "")))
    expect result.exit_code == 2 and result.stdout == ""
  })
}

test "the houses have to be given, exactly once and under their heading" with scenarios {
  with_reds("North,2020-03-01,\n", () => {
    result = run_command(each("{command} --houses h", command.replace(" --houses h", "")))
    expect result.exit_code == 2 and result.stdout == "" and result.stderr.contains("--houses")

    write_file("h", "North\nSouth\n")
    expect run_command(command) == CommandResult {
      exit_code: 2,
      stderr: "eggcheck: h: the first line lacks these headings: house\n{nothing_checked}",
    }
  })
}

test "it exits with 3 if the report can't be written" with scenarios {
  with_reds("North,2020-03-01,\n", () => {
    process = start_command(command)
    process.close_output()
    expect process.wait_for_exit(1m) == 3
  })
}

test "the warnings are still given if the report is cut short" with scenarios {
  with_reds("North,2020-03-03,\n", () => {
    write_file("t", "flock,medicine,first_dose,last_dose\nReds,Wormer,9020-03-02,\n")
    process = start_command(command)
    process.close_output()
    expect process.wait_for_exit(1m) == 3
    expect process.stderr().contains("warning: treatments line 2: first_dose is after today")
  })
}

// A small world, in which flocks, houses and dates often coincide. Days are in March 2020.
type Hen = reds | whites | browns
type House = north | south
type March = Int where 2 <= it <= 12
type Few = Int where 0 <= it <= 4
type VetDays = Int where 0 <= it <= 9

table Drug   | withdrawal_days: Int {
  tonic      | 0
  wormer     | 2
  antibiotic | 6
}

// A length of none is a blank last day.
data Course { hen: Hen, drug: Drug, start: March, length: Few?, vet_days: VetDays? = none }
data Visit { hen: Hen, house: House, start: March, length: Few? }
data Handover { from: Hen, to: Hen, day: March, is_all: Bool }
data Farm { courses: List<Course>, visits: List<Visit>, handovers: List<Handover> = [] }

fn march(day: Int) -> Text { "2020-03-{day.zero_pad(2)}" }

fn date_cells(start: Int, length: Few?) -> Text {
  if length is some(days) { "{march(start)},{march(start + days)}" } else { "{march(start)}," }
}

fn Visit.end(self) -> Int { @start + (@length else 99) }

// The model, written from README.md's rules. It asks where each flock is on one day.
fn is_good_day(farm: Farm, house: House, day: Int) -> Bool {
  here = farm.visits.filter(visit => visit.house == house and visit.start <= day <= visit.end())
  if here.is_empty() { return false }

  for course in farm.courses {
    if day < course.start or day > course.final_day() { continue }
    for hen in holders(farm, course, day) {
      if here.any(visit => visit.hen == hen) or is_unaccounted_for(farm, hen, day) { return false }
    }
  }

  true
}

// The flocks that have the course by the end of a day. Each day's transfers are made over and over,
// since they have no order.
fn holders(farm: Farm, course: Course, last_day: Int) -> List<Hen> {
  var hens: List<Hen> = [course.hen]
  for day in course.start..=last_day {
    for _ in Hen.all {
      for each in farm.handovers {
        if each.day == day and hens.has(each.from) { hens.push_unique(each.to) }
      }
    }
  }

  hens
}

// The day from which a flock has the course, and how its reasons end.
fn holding(farm: Farm, course: Course, hen: Hen) -> (Int, Text)? {
  if hen == course.hen { return (course.start, "") }

  for day in course.start..=12 {
    hens = holders(farm, course, day)
    at = farm.handovers.find_where(
      each => each.day == day and each.to == hen and hens.has(each.from)
    ) else continue
    return (day, ", given to flock {course.hen.name} and carried by transfers line {at + 2}")
  }

  none
}

fn Visit.covers(self, day: Int) -> Bool { @start <= day <= @end() }

// Both the medicine's period and the vet's have to be over.
fn Course.final_day(self) -> Int {
  last_dose = @start + (@length else 99)
  medicine_ends = last_dose + @drug.withdrawal_days
  if @vet_days is some(days) { max(medicine_ends, last_dose + days) } else { medicine_ends }
}

// A flock goes by its first spelling, and the stays file is in capitals.
fn flock_name(courses: [Course], hen: Hen) -> Text {
  if courses.any(course => course.hen == hen) { copy hen.name } else { hen.name.upper_ascii() }
}

fn is_housed_overnight(farm: Farm, hen: Hen, night: Int) -> Bool {
  farm.visits.any(visit => visit.hen == hen and visit.start <= night < visit.end())
}

fn is_gap(farm: Farm, hen: Hen, night: Int) -> Bool {
  has_ended = farm.handovers.any(each => each.from == hen and each.is_all and each.day <= night)
  has_begun = farm.visits.any(visit => visit.hen == hen and visit.start <= night)
  is_with_giver = farm.handovers.any(
    each => each.to == hen and each.day == night + 1 and is_housed_overnight(farm, each.from, night)
  )
  was_dosed = farm.courses.any(course => course.hen == hen and course.start <= night)
  is_excused = has_ended or (is_with_giver and not has_begun and not was_dosed)
  not (is_housed_overnight(farm, hen, night) or is_excused)
}

fn is_unaccounted_for(farm: Farm, hen: Hen, day: Int) -> Bool {
  is_gap(farm, hen, day - 1) or is_gap(farm, hen, day)
}

fn is_refused(farm: Farm, handover: Handover) -> Bool {
  Handover { from, to, day, is_all } = handover
  are_housed =
    [from, to].all(hen => farm.visits.any(visit => visit.hen == hen and visit.covers(day)))
  goes_on = farm.visits.any(visit => visit.hen == from and visit.end() > day)
    or farm.courses.any(course => course.hen == from and course.start > day)
    or farm.handovers.any(other => other.to == from and other.day == day)
  from == to or not are_housed or (is_all and goes_on)
}

// The model's reasons that name one flock's treatments. The first row of a file is on line 2.
fn treatment_reasons(farm: Farm, hen: Hen, house: House, days: [Int]) -> List<Text> {
  var reasons = List<Text>()
  for at, course in farm.courses {
    (since, origin) = holding(farm, course, hen) else continue
    flock = "flock {flock_name(farm.courses, hen)}"
    end = if course.length is none {
      "with no last dose yet"
    } else {
      "through {march(course.final_day())}"
    }

    cause = "restricted by {course.drug.name} (treatments line {at + 2}) from {march(since)} {end}{origin}"
    restricted_days = days.filter(day => since <= day <= course.final_day())

    here = farm.visits.filter(visit => visit.hen == hen and visit.house == house)
    if restricted_days.any(day => here.any(visit => visit.covers(day))) {
      reasons.push("{flock} was in this house while {cause}")
    }

    if restricted_days.first_where(day => is_unaccounted_for(farm, hen, day)) is some(day) {
      reasons.push(
        "{flock} could have been in any house on {march(day)}, "
          + "since its stays don't account for it, while {cause}"
      )
    }
  }

  reasons
}

// The model's reasons that only concern who lived in the house.
fn stay_reasons(visits: [Visit], house: House, days: [Int]) -> List<Text> {
  residents = visits.filter(visit => visit.house == house)
  day = days.first_where(each => not residents.any(visit => visit.covers(each))) else return []
  ["no flock is recorded in this house on {march(day)}"]
}

// A line at the report's margin, and the reasons below it. They're sorted, since no rule orders
// them.
data Entry { heading: Text, reasons: List<Text> = [] }

fn models_entry(farm: Farm, house: House, laid_from: Int, collected: Int) -> Entry {
  days = List.filled_by(collected - laid_from + 1, n => laid_from + n)
  reasons = Hen.all.flat_map(hen => treatment_reasons(farm, hen, house, days))
    + stay_reasons(farm.visits, house, days)
  label = "{march(collected)}  {house.name}"
  if reasons.is_empty() { return Entry { heading: "cleared   {label}" } }

  laid = if days.size == 1 { march(collected) } else { "{march(laid_from)} to {march(collected)}" }
  Entry { heading: "REJECTED  {label} (laid {laid})", reasons: reasons.sorted() }
}

fn entries_in(report: Str) -> List<Entry> {
  var entries = List<Entry>()
  for line in report.lines() {
    if line.strip_prefix("    ") is some(reason) {
      entries[entries.size - 1].reasons.push(reason)
    } else {
      entries.push(Entry { heading: line })
    }
  }

  for edit entry in entries { entry.reasons.sort() }
  entries
}

// The model's warnings, sorted. None of its doses is after today.
fn models_warnings(courses: [Course], visits: [Visit]) -> List<Text> {
  var warnings = List<Text>()
  for at, course in courses {
    if visits.any(visit => visit.hen == course.hen and visit.start <= course.start) { continue }
    warnings.push(
      "eggcheck: warning: treatments line {at + 2}: flock {course.hen.name} has no stay that "
        + "begins on or before first_dose. Check the date and the flock"
    )
  }

  warnings.sorted()
}

// A row of the batches file. If `days_uncollected` is none, its laid_from is blank.
type LateMarch = Int where 5 <= it <= 24
data Pickup { house: House, day: LateMarch, days_uncollected: Few? }

fn daily_pickups(days_uncollected: Few?) -> List<Pickup> {
  var pickups = List<Pickup>()
  for house in House.all {
    for day in 5..=24 { pickups.push(Pickup { house, day, days_uncollected }) }
  }

  pickups
}

fn Pickup.laid_from(self, pickups: [Pickup]) -> Int {
  if @days_uncollected is some(days) { return @day - days }
  for day in reverse 0..@day {
    if pickups.any(other => other.house == @house and other.day == day) { return day }
  }

  @day - 1
}

// It has the withdrawal_days column only if some course needs it.
fn treatments_file(courses: [Course]) -> Text {
  has_column = courses.any(course => course.vet_days is not none)
  var file: Text = if has_column { vet_headings } else { "flock,medicine,first_dose,last_dose\n" }
  for course in courses {
    file += "{course.hen.name},{course.drug.name},{date_cells(course.start, course.length)}"
    if has_column { file += "," }
    if course.vet_days is some(days) { file += "{days}" }
    file += "\n"
  }

  file
}

// Runs the command on the farm's rows, with --transfers only if it has some.
fn run_on(farm: Farm, batches: Str, check: fn(CommandResult)) {
  with_farm(
    Drug.all.map(drug => "{drug.name},{drug.withdrawal_days}\n").join(""),
    "",
    farm.visits
      .map(v => "{v.hen.name.upper_ascii()},{v.house.name},{date_cells(v.start, v.length)}\n")
      .join(""),
    batches,
    () => {
      write_file("t", treatments_file(farm.courses))
      rows = farm.handovers.map(
        h => "{h.from.name},{h.to.name},{march(h.day)},{if h.is_all { "all" } else { "some" }}\n"
      )
      write_file("x", transfer_headings + rows.join(""))
      check(run_command(if rows.is_empty() { command } else { "{command} --transfers x" }))
    },
  )
}

fn Farm.is_in_clash(self, visit: Visit) -> Bool {
  elsewhere = @visits.filter(other => other.hen == visit.hen and other.house != visit.house)
  elsewhere.any(other => visit.start < other.end() and other.start < visit.end())
}

// Expects any clashing stays to be refused. Most drawn farms have some, so it returns the farm with
// each flock's clashes moved into one house, to be tried further.
fn refused_and_mended(drawn: Farm) -> Farm {
  clashing = drawn.visits.count(visit => drawn.is_in_clash(visit))
  if clashing > 0 {
    run_on(drawn, "north,{march(9)},\n", result => {
      expect result.exit_code == 2 and result.stdout == ""
      expect result.stderr.trim_suffix(nothing_checked).lines().size == clashing
      for at, visit in drawn.visits {
        expect result.stderr.contains("eggcheck: s, line {at + 2}: ") == drawn.is_in_clash(visit)
      }
    })
  }

  var farm = drawn
  loop {
    at = farm.visits.find_where(
      visit => visit.house != visit.hen.home() and farm.is_in_clash(visit)
    ) else return farm
    farm.visits[at].house = farm.visits[at].hen.home()
  }
}

fn Hen.home(self) -> House {
  if self == :whites { :south } else { :north }
}

// Compares the command's whole report and its warnings.
fn expect_models_report(drawn: Farm, pickups: [Pickup]) {
  farm = refused_and_mended(drawn)
  var batches = "", expected = List<Text>(), entries = List<Entry>()
  for pickup in pickups {
    Pickup { house, day, days_uncollected } = pickup
    laid_from = pickup.laid_from(pickups)
    batches += "{house.name},{march(day)},{if days_uncollected is none { "" } else { march(laid_from) }}\n"
    var is_good = true
    for laid in laid_from..=day {
      if not is_good_day(farm, house, laid) { is_good = false }
    }

    if is_good { expected.push("cleared   {march(day)}  {house.name}") }
    entries.push(models_entry(farm, house, laid_from, day))
  }

  total = if pickups.size == 1 { "1 batch" } else { "{pickups.size} batches" }
  rejected = pickups.size - expected.size
  entries.push(Entry { heading: "{total}: {expected.size} cleared, {rejected} rejected" })

  run_on(farm, batches, result => {
    lines = result.stdout.lines()
    expect lines.filter(line => line.starts_with("cleared")).join("\n") == expected.join("\n")
    expect lines.count(line => line.starts_with("REJECTED")) == rejected
    expect result.exit_code == if rejected == 0 { 0 } else { 1 }
    expect entries_in(result.stdout) == entries
    expect result.stderr.lines().map(line => copy line).sorted()
      == models_warnings(farm.courses, farm.visits)
  })
}

test "every house's every day matches a simple model" (
  courses: List<Course>,
  visits: List<Visit>,
  days_uncollected: Few?,
) with scenarios {
  expect_models_report(Farm { courses, visits }, daily_pickups(days_uncollected))
}

test "collections on any days, in any order, match the model" (
  course: Course,
  moves: List<Visit>,
  drawn: List<Pickup>,
) with scenarios {
  // Both houses begin with a flock, so that some batches are cleared.
  visits = moves + [
    Visit { hen: :reds, house: :north, start: 2, length: none },
    Visit { hen: :whites, house: :south, start: 2, length: none },
  ]

  // A row that disagrees with an earlier one for its batch is refused, so records.tests tries
  // those.
  var pickups = List<Pickup>()
  for pickup in drawn {
    repeats = pickups.filter(other => other.house == pickup.house and other.day == pickup.day)
    if repeats.all(other => other.laid_from(drawn) == pickup.laid_from(drawn)) {
      pickups.push(pickup)
    }
  }

  expect_models_report(Farm { courses: [course], visits }, pickups)
}

// Random farms are so crowded that one reason to reject tends to hide another.
test "each way to move one treated flock matches the model" with scenarios {
  course = Course { hen: :reds, drug: :wormer, start: each(4, 7, 9), length: 1 }
  visits = [
    Visit { hen: :whites, house: :south, start: 2, length: none },
    Visit { hen: :reds, house: :north, start: each(2, 7), length: each(0, 4) },
    Visit {
      hen: :reds,
      house: each(House.all),
      start: each(6, 7, 8, 9, 11),
      length: each(1, none),
    },
  ]
  expect_models_report(Farm { courses: [course], visits }, daily_pickups(none))
}

// Drawn transfers are seldom sound, so this gives each one's flocks the stays that it needs.
fn Farm.make_room_for(edit self, handover: Handover, house: House) {
  day = handover.day
  for hen in [handover.from, handover.to] {
    if not @visits.any(visit => visit.hen == hen and visit.covers(day)) {
      @visits.push(Visit { hen, house, start: day, length: none })
    }
  }

  if handover.is_all {
    @visits.retain(visit => visit.hen != handover.from or visit.start <= day)
    for edit visit in @visits {
      if visit.hen != handover.from or visit.end() <= day { continue }
      visit.start = max(visit.start, day - 4)  // No closed visit is longer than that.
      visit.length = day - visit.start
    }
  }

  @handovers.push(handover)
}

fn farm_with(courses: [Course], visits: [Visit], handovers: [(Handover, House)]) -> Farm {
  var farm = Farm { courses, visits }
  for (handover, house) in handovers { farm.make_room_for(handover, house) }
  farm
}

test "farms with transfers match the model" (
  courses: List<Course>,
  visits: List<Visit>,
  handovers: List<(Handover, House)>,
) with scenarios {
  farm = farm_with(courses, visits, handovers)
  sound = farm.handovers.filter(handover => not is_refused(farm, handover))
  expect_models_report(Farm { ..farm, handovers: sound }, daily_pickups(0))
}

test "the transfers that the model refuses are refused, and no others" (
  drawn: Farm,
  handovers: List<(Handover, House)>,
) with scenarios {
  var farm = refused_and_mended(farm_with(drawn.courses, drawn.visits, handovers))
  farm.handovers += drawn.handovers
  run_on(farm, "", result => {
    for at, handover in farm.handovers {
      expect result.stderr.contains("eggcheck: x, line {at + 2}: ") == is_refused(farm, handover)
    }

    expect result.exit_code
      == if farm.handovers.any(each => is_refused(farm, each)) { 2 } else { 0 }
  })
}

test "each way to pass hens through a new flock matches the model" with scenarios {
  courses = [
    Course { hen: each(:reds, :browns), drug: :antibiotic, start: each(5, 6, 7), length: 0 },
  ]
  visits = [
    Visit { hen: :reds, house: :north, start: each(2, 6), length: none },
    Visit { hen: :whites, house: :south, start: 2, length: none },
  ]
  farm = farm_with(courses, visits, [
    (Handover { from: :reds, to: :browns, day: 6, is_all: false }, House.north),
    (
      Handover {
        from: :browns,
        to: each(:reds, :whites),
        day: each(7, 9),
        is_all: each(true, false),
      },
      House.north,
    ),
  ])
  expect_models_report(farm, daily_pickups(0))
}

test "each way to pass on a vet's days beside a plain course matches the model" with scenarios {
  courses = [
    Course { hen: :reds, drug: :wormer, start: 4, length: 1, vet_days: each(0, 3, 5, 9) },
    Course { hen: each(:reds, :whites), drug: :wormer, start: 4, length: 1 },
  ]
  visits = [
    Visit { hen: :reds, house: :north, start: 2, length: none },
    Visit { hen: :whites, house: :south, start: 2, length: none },
  ]
  farm = farm_with(courses, visits, [
    (Handover { from: :reds, to: :browns, day: each(7, 8, 9), is_all: false }, House.north),
    (Handover { from: :browns, to: :whites, day: each(10, 11), is_all: true }, House.south),
  ])
  expect_models_report(farm, daily_pickups(0))
}

// Whatever happens to one byte of a file, the answer is a whole report or a refusal.
test "damaged files don't crash the command" (file: u8, position: u16, new_byte: u8?)
    with scenarios {
  with_reds("North,2020-03-04,2020-03-01\n", () => {
    write_file(
      "s",
      "flock,house,moved_in,moved_out\nReds,North,2020-01-01,\nSick,South,2020-03-02,2020-03-04\n",
    )
    write_file("x", "{transfer_headings}Reds,Sick,2020-03-02,some\nSick,Reds,2020-03-04,all\n")
    path = ["m", "t", "s", "b", "h", "x"][Int(file) % 6]
    var bytes = read_file_bytes(path) else panic("with_reds wrote it")
    at = Int(position) % bytes.size
    if new_byte is some(byte) { bytes[at] = byte } else { bytes.truncate(at) }
    write_file(path, bytes)

    result = run_command("{command} --transfers x")
    if result.exit_code == 2 {
      expect result.stdout == "" and result.stderr.ends_with(nothing_checked)
    } else {
      expect result.stdout.ends_with(" rejected\n")
      expect result.exit_code == if result.stdout.contains("REJECTED") { 1 } else { 0 }
    }
  })
}

test "an invisible character in a house's name doesn't clear its eggs" with scenarios {
  with_farm(
    "Wormer,2\n",
    "Reds,Wormer,2020-03-02,2020-03-03\n",
    "Reds,North\u{200b},2020-01-01,\nWhites,North,2020-01-01,\n",
    "North,2020-03-04,\n",
    () => {
      result = run_command(command)
      expect result.stdout.starts_with("REJECTED  2020-03-04  North")
      expect result.exit_code == 1 and result.stderr == ""
    },
  )
}

// The reds' eggs are restricted from March 2 through March 14.
fn with_wormed_reds(stays: Str, batches: Str, scene: fn()) {
  with_farm("Wormer,10\n", "Reds,Wormer,2026-03-02,2026-03-04\n", stays, batches, scene)
}

const reds_were_here = "    flock Reds was in this house while restricted by Wormer "
  + "(treatments line 2) from 2026-03-02 through 2026-03-14\n"

test "a misspelled house in a stay doesn't clear the real one's eggs" with scenarios {
  stays = "Reds,Nroth,2026-01-05,\nWhites,North,2026-01-05,\n"
  with_wormed_reds(stays, "North,2026-03-10,\n", () => {
    expect run_command(command) == CommandResult {
      exit_code: 2,
      stderr: "eggcheck: s, line 2: Nroth isn't in the houses file\n{nothing_checked}",
    }
  })
}

test "a house is still misspelled if a stay and a batch agree on it" with scenarios {
  stays = "Reds,Nroth,2026-01-05,\nWhites,North,2026-01-05,\n"
  with_wormed_reds(stays, "North,2026-03-10,\nNroth,2026-02-01,\n", () => {
    expect run_command(command) == CommandResult {
      exit_code: 2,
      stderr: "eggcheck: s, line 2: Nroth isn't in the houses file\n"
        + "eggcheck: b, line 3: Nroth isn't in the houses file\n{nothing_checked}",
    }
  })
}

test "a misspelled house in a batch stops the check" with scenarios {
  stays = "Reds,North,2026-01-05,\nWhites,South,2026-01-05,\n"
  with_wormed_reds(stays, "North,2026-02-01,\nSuoth,2026-02-01,\n", () => {
    expect run_command(command) == CommandResult {
      exit_code: 2,
      stderr: "eggcheck: b, line 3: Suoth isn't in the houses file\n{nothing_checked}",
    }
  })
}

test "the houses are matched like other names, and needn't have birds or batches" with scenarios {
  with_wormed_reds(
    "Reds,North,2026-01-05,2026-03-06\nReds,off farm,2026-03-06,\nWhites,North,2026-01-05,\n",
    "North,2026-03-06,\nNorth,2026-03-07,\nNorth,2026-03-08,\n",
    () => {
      write_file("h", "house\nNORTH\nOff  Farm\nnorth\nSouth\n")
      result = run_command(command)
      expect result.exit_code == 1 and result.stderr == ""
      expect result.stdout
        == "REJECTED  2026-03-06  North (laid 2026-03-05 to 2026-03-06)\n{reds_were_here}"
          + "REJECTED  2026-03-07  North (laid 2026-03-06 to 2026-03-07)\n{reds_were_here}"
          + "cleared   2026-03-08  North\n3 batches: 1 cleared, 2 rejected\n"
    },
  )
}

test "eggs from a skipped collection are counted in the house's next batch" with scenarios {
  with_wormed_reds(
    "Reds,North,2026-01-05,\nWhites,South,2026-01-05,\n",
    "North,2026-03-17,\nNorth,2026-03-16,\nSouth,2026-03-15,\nnorth,2026-03-13,\n",
    () => {
      expect run_command(command) == CommandResult {
        exit_code: 1,
        stdout: "cleared   2026-03-17  North\n"
          + "REJECTED  2026-03-16  North (laid 2026-03-13 to 2026-03-16)\n{reds_were_here}"
          + "cleared   2026-03-15  South\n"
          + "REJECTED  2026-03-13  north (laid 2026-03-12 to 2026-03-13)\n{reds_were_here}"
          + "4 batches: 2 cleared, 2 rejected\n",
      }
    },
  )
}

test "a blank laid_from reaches back over an empty house, and a written one is believed"
    with scenarios {
  with_wormed_reds(
    "Reds,North,2026-01-05,\nWhites,South,2026-01-05,2026-03-01\nBrowns,South,2026-03-10,\n",
    "North,2026-03-01,\nNorth,2026-03-16,2026-03-15\nSouth,2026-03-01,\nSouth,2026-03-12,\n",
    () => {
      expect run_command(command) == CommandResult {
        exit_code: 1,
        stdout: "cleared   2026-03-01  North\ncleared   2026-03-16  North\n"
          + "cleared   2026-03-01  South\n"
          + "REJECTED  2026-03-12  South (laid 2026-03-01 to 2026-03-12)\n"
          + "    no flock is recorded in this house on 2026-03-02\n"
          + "4 batches: 3 cleared, 1 rejected\n",
      }
    },
  )
}

test "two rows for one batch have to agree once their blanks are worked out" with scenarios {
  batches = "North,2026-03-13,\nNorth,2026-03-16,\nNorth,2026-03-16,2026-03-15\n"
  with_wormed_reds("Reds,North,2026-01-05,\n", batches, () => {
    expect run_command(command) == CommandResult {
      exit_code: 2,
      stderr: "eggcheck: b, line 4: this house and date are listed above with a different "
        + "laid_from\n{nothing_checked}",
    }
  })
}

test "a treatment that's typed a year early is warned of, and changes no verdict" with scenarios {
  with_wormed_reds("Reds,North,2026-01-05,\n", "North,2026-03-10,\n", () => {
    write_file("t", "flock,medicine,first_dose,last_dose\nReds,Wormer,2025-03-02,2025-03-04\n")
    expect run_command(command) == CommandResult {
      stdout: "cleared   2026-03-10  North\n1 batch: 1 cleared, 0 rejected\n",
      stderr: "eggcheck: warning: treatments line 2: flock Reds has no stay that begins on or "
        + "before first_dose. Check the date and the flock\n",
    }
  })
}

const transfer_headings = "from_flock,to_flock,date,birds\n"

// Runs the command with --transfers, on a farm of four houses, and expects exactly this result.
fn expect_with_transfers(
  treatments: Str,
  stays: Str,
  transfers: Str,
  batches: Str,
  result: CommandResult,
) {
  with_farm("Wormer,10\nTonic,2\n", treatments, stays, batches, () => {
    write_file("h", "house\nNorth\nSouth\nEast\nPen\n")
    write_file("x", transfer_headings + transfers)
    expect run_command("{command} --transfers x") == result
  })
}

test "birds that leave a treated flock carry only the treatments that it had by then"
    with scenarios {
  expect_with_transfers(
    treatments: "Reds,Wormer,2026-03-02,2026-03-04\nReds,Tonic,2026-03-15,2026-03-15\n",
    stays: "Reds,North,2026-01-05,\nSick,South,2026-03-06,\nWhites,East,2026-01-05,\n",
    transfers: "Reds,Sick,2026-03-06,some\n",
    batches: "East,2026-03-06,\nSouth,2026-03-07,\nSouth,2026-03-15,2026-03-14\nSouth,2026-03-16,\n"
      + "North,2026-03-16,\n",
    result: CommandResult {
      exit_code: 1,
      stdout: "cleared   2026-03-06  East\n"
        + "REJECTED  2026-03-07  South (laid 2026-03-06 to 2026-03-07)\n"
        + "    flock Sick was in this house while restricted by Wormer (treatments line 2) "
        + "from 2026-03-06 through 2026-03-14, given to flock Reds and carried by transfers "
        + "line 2\n"
        + "REJECTED  2026-03-15  South (laid 2026-03-14 to 2026-03-15)\n"
        + "    flock Sick was in this house while restricted by Wormer (treatments line 2) "
        + "from 2026-03-06 through 2026-03-14, given to flock Reds and carried by transfers "
        + "line 2\n"
        + "cleared   2026-03-16  South\n"
        + "REJECTED  2026-03-16  North (laid 2026-03-15 to 2026-03-16)\n"
        + "    flock Reds was in this house while restricted by Tonic (treatments line 3) from "
        + "2026-03-15 through 2026-03-17\n"
        + "5 batches: 2 cleared, 3 rejected\n",
    },
  )
}

test "hens that are dosed in a hospital pen restrict their old flock once they're back"
    with scenarios {
  expect_with_transfers(
    treatments: "Sick,Wormer,2026-03-02,2026-03-04\n",
    stays: "Reds,North,2026-01-05,\nSick,Pen,2026-03-02,2026-03-10\nWhites,East,2026-01-05,\n",
    transfers: "Reds,Sick,2026-03-02,some\nsick,REDS,2026-03-10,All\n",
    batches: "North,2026-03-02,\nPen,2026-03-03,\nNorth,2026-03-09,\nNorth,2026-03-10,\n"
      + "East,2026-03-12,2026-03-01\nNorth,2026-03-16,2026-03-15\n",
    result: CommandResult {
      exit_code: 1,
      stdout: "cleared   2026-03-02  North\n"
        + "REJECTED  2026-03-03  Pen (laid 2026-03-02 to 2026-03-03)\n"
        + "    flock Sick was in this house while restricted by Wormer (treatments line 2) "
        + "from 2026-03-02 through 2026-03-14\n"
        + "cleared   2026-03-09  North\n"
        + "REJECTED  2026-03-10  North (laid 2026-03-09 to 2026-03-10)\n"
        + "    flock Reds was in this house while restricted by Wormer (treatments line 2) "
        + "from 2026-03-10 through 2026-03-14, given to flock Sick and carried by transfers "
        + "line 3\n"
        + "cleared   2026-03-12  East\n"
        + "cleared   2026-03-16  North\n"
        + "6 batches: 4 cleared, 2 rejected\n",
    },
  )
}

test "a renamed flock stays restricted while dosing goes on, and leaves no gap" with scenarios {
  expect_with_transfers(
    treatments: "Reds,Wormer,2026-03-02,\n",
    stays: "Reds,North,2026-01-05,2026-03-06\nRosies,North,2026-03-06,\nWhites,East,2026-01-05,\n",
    transfers: "Reds,Rosies,2026-03-06,all\n",
    batches: "North,2026-03-06,\nNorth,2026-03-31,2026-03-30\nEast,2026-03-31,2026-03-01\n",
    result: CommandResult {
      exit_code: 1,
      stdout: "REJECTED  2026-03-06  North (laid 2026-03-05 to 2026-03-06)\n"
        + "    flock Reds was in this house while restricted by Wormer (treatments line 2) "
        + "from 2026-03-02 with no last dose yet\n"
        + "    flock Rosies was in this house while restricted by Wormer (treatments line 2) "
        + "from 2026-03-06 with no last dose yet, given to flock Reds and carried by transfers "
        + "line 2\n"
        + "REJECTED  2026-03-31  North (laid 2026-03-30 to 2026-03-31)\n"
        + "    flock Rosies was in this house while restricted by Wormer (treatments line 2) "
        + "from 2026-03-06 with no last dose yet, given to flock Reds and carried by transfers "
        + "line 2\n"
        + "cleared   2026-03-31  East\n"
        + "3 batches: 1 cleared, 2 rejected\n",
    },
  )
}

test "a treatment passes on only once it has arrived, whatever the rows' order" with scenarios {
  expect_with_transfers(
    treatments: "Reds,Wormer,2026-03-02,2026-03-04\n",
    stays: "Reds,North,2026-01-05,\nWhites,South,2026-01-05,\nBrowns,East,2026-01-05,\n"
      + "Blues,Pen,2026-01-05,\n",
    transfers: "Whites,Browns,2026-03-08,some\nWhites,Blues,2026-03-07,some\n"
      + "Reds,Whites,2026-03-08,some\n",
    batches: "South,2026-03-07,\nEast,2026-03-07,\nEast,2026-03-08,\nPen,2026-03-10,\n",
    result: CommandResult {
      exit_code: 1,
      stdout: "cleared   2026-03-07  South\n"
        + "cleared   2026-03-07  East\n"
        + "REJECTED  2026-03-08  East (laid 2026-03-07 to 2026-03-08)\n"
        + "    flock Browns was in this house while restricted by Wormer (treatments line 2) "
        + "from 2026-03-08 through 2026-03-14, given to flock Reds and carried by transfers "
        + "line 2\n"
        + "cleared   2026-03-10  Pen\n"
        + "4 batches: 3 cleared, 1 rejected\n",
    },
  )
}

test "a flock has each treatment once, by the first transfer that brought it" with scenarios {
  expect_with_transfers(
    treatments: "Reds,Wormer,2026-03-02,2026-03-04\nWhites,Tonic,2026-03-09,2026-03-09\n",
    stays: "Reds,North,2026-01-05,\nWhites,South,2026-01-05,\n",
    transfers: "Reds,Whites,2026-03-07,some\nReds,Whites,2026-03-05,some\n"
      + "Reds,Whites,2026-03-05,some\nWhites,Reds,2026-03-09,some\n",
    batches: "South,2026-03-10,\nNorth,2026-03-10,\n",
    result: CommandResult {
      exit_code: 1,
      stdout: "REJECTED  2026-03-10  South (laid 2026-03-09 to 2026-03-10)\n"
        + "    flock Whites was in this house while restricted by Wormer (treatments line 2) "
        + "from 2026-03-05 through 2026-03-14, given to flock Reds and carried by transfers "
        + "line 3\n"
        + "    flock Whites was in this house while restricted by Tonic (treatments line 3) "
        + "from 2026-03-09 through 2026-03-11\n"
        + "REJECTED  2026-03-10  North (laid 2026-03-09 to 2026-03-10)\n"
        + "    flock Reds was in this house while restricted by Wormer (treatments line 2) "
        + "from 2026-03-02 through 2026-03-14\n"
        + "    flock Reds was in this house while restricted by Tonic (treatments line 3) from "
        + "2026-03-09 through 2026-03-11, given to flock Whites and carried by transfers line 5\n"
        + "2 batches: 0 cleared, 2 rejected\n",
    },
  )
}

test "ending a flock doesn't hide a gap in the stays of the one that has its birds" with scenarios {
  expect_with_transfers(
    treatments: "Reds,Wormer,2026-03-02,2026-03-04\n",
    stays: "Reds,North,2026-01-05,2026-03-06\nSick,Pen,2026-03-06,2026-03-09\n"
      + "Whites,East,2026-01-05,\n",
    transfers: "Reds,Sick,2026-03-06,all\n",
    batches: "East,2026-03-08,2026-03-01\nEast,2026-03-09,\nEast,2026-03-16,2026-03-15\n",
    result: CommandResult {
      exit_code: 1,
      stdout: "cleared   2026-03-08  East\n"
        + "REJECTED  2026-03-09  East (laid 2026-03-08 to 2026-03-09)\n"
        + "    flock Sick could have been in any house on 2026-03-09, since its stays don't "
        + "account for it, while restricted by Wormer (treatments line 2) from 2026-03-06 "
        + "through 2026-03-14, given to flock Reds and carried by transfers line 2\n"
        + "cleared   2026-03-16  East\n"
        + "3 batches: 2 cleared, 1 rejected\n",
    },
  )
}

test "a misspelled flock in a transfer stops the check" with scenarios {
  expect_with_transfers(
    treatments: "Reds,Wormer,2026-03-02,2026-03-04\n",
    stays: "Reds,North,2026-01-05,\nSick,South,2026-03-06,\n",
    transfers: "Rdes,Sick,2026-03-06,some\n",
    batches: "South,2026-03-07,\n",
    result: CommandResult {
      exit_code: 2,
      stderr: "eggcheck: x, line 2: no stay of flock Rdes covers the date\n" + nothing_checked,
    },
  )
}

test "a flock with an open stay can't have given all of its birds" with scenarios {
  expect_with_transfers(
    treatments: "Reds,Wormer,2026-03-02,2026-03-04\n",
    stays: "Reds,North,2026-01-05,\nSick,South,2026-03-06,\n",
    transfers: "Reds,Sick,2026-03-06,all\n",
    batches: "South,2026-03-07,\n",
    result: CommandResult {
      exit_code: 2,
      stderr: "eggcheck: x, line 2: birds is all, but flock Reds has a stay that's open or ends "
        + "later (stays line 2)\n"
        + nothing_checked,
    },
  )
}

test "a transfers file is read like the others, and may have no rows" with scenarios {
  with_reds("North,2020-03-01,\nNorth,2020-03-04,\n", () => {
    write_file("x", "Birds,Date,Notes,To Flock,From Flock\n")
    expect run_command("{command} --transfers x") == run_command(command)

    write_file("y", "from_flock,to_flock,date\n")
    expect run_command("{command} --transfers y") == CommandResult {
      exit_code: 2,
      stderr: "eggcheck: y: the first line lacks these headings: birds\n{nothing_checked}",
    }

    result = run_command("{command} --transfers {each("missing", "x --transfers x")}")
    expect result.exit_code == 2 and result.stdout == ""
  })
}

test "a future transfer is warned of, and the treatment that it carries only once" with scenarios {
  expect_with_transfers(
    treatments: "Reds,Wormer,9026-03-02,\n",
    stays: "Reds,North,2026-01-05,\nSick,South,9026-03-06,\n",
    transfers: "Reds,Sick,9026-03-06,some\n",
    batches: "North,2026-03-07,\n",
    result: CommandResult {
      stdout: "cleared   2026-03-07  North\n1 batch: 1 cleared, 0 rejected\n",
      stderr: "eggcheck: warning: treatments line 2: first_dose is after today. Check the date\n"
        + "eggcheck: warning: transfers line 2: date is after today. Check the date\n",
    },
  )
}

test "no transfer excuses the night before the first stay of a flock that's already dosed"
    with scenarios {
  reason = "    flock Sick could have been in any house on 2026-03-06, since its stays don't "
    + "account for it, while restricted by Wormer (treatments line 2) from 2026-03-02 "
    + "through 2026-03-14\n"
  expect_with_transfers(
    treatments: "Sick,Wormer,2026-03-02,2026-03-04\n",
    stays: "Reds,North,2026-01-05,\nWhites,East,2026-01-05,\nSick,Pen,2026-03-06,\n",
    transfers: "Reds,Sick,2026-03-06,some\n",
    batches: "North,2026-03-07,\nEast,2026-03-07,\nNorth,2026-03-08,\n",
    result: CommandResult {
      exit_code: 1,
      stdout: "REJECTED  2026-03-07  North (laid 2026-03-06 to 2026-03-07)\n{reason}"
        + "REJECTED  2026-03-07  East (laid 2026-03-06 to 2026-03-07)\n{reason}"
        + "cleared   2026-03-08  North\n3 batches: 1 cleared, 2 rejected\n",
      stderr: "eggcheck: warning: treatments line 2: flock Sick has no stay that begins on or "
        + "before first_dose. Check the date and the flock\n",
    },
  )
}

const vet_headings = "flock,medicine,first_dose,last_dose,withdrawal_days\n"
const double_dose = "Reds,Wormer,2026-03-02,2026-03-04,28\n"

const reds_had_double_dose = "    flock Reds was in this house while restricted by Wormer "
  + "(treatments line 2) from 2026-03-02 through 2026-04-01\n"

// `treatments` is the whole file, with its headings.
fn with_treatments_file(treatments: Str, batches: Str, scene: fn()) {
  stays = "Reds,North,2026-01-05,\nWhites,East,2026-01-05,\n"
  with_farm("Wormer,10\nTonic,2\n", "", stays, batches, () => {
    write_file("t", treatments)
    write_file("h", "house\nNorth\nSouth\nEast\nPen\n")
    scene()
  })
}

test "a treatment's final day is its last dose plus the vet's days" with scenarios {
  batches = "North,2026-03-01,\nNorth,2026-03-16,2026-03-15\nNorth,2026-04-02,2026-04-01\n"
    + "North,2026-04-03,\n"
  with_treatments_file(vet_headings + double_dose, batches, () => {
    expect run_command(command) == CommandResult {
      exit_code: 1,
      stdout: "cleared   2026-03-01  North\n"
        + "REJECTED  2026-03-16  North (laid 2026-03-15 to 2026-03-16)\n{reds_had_double_dose}"
        + "REJECTED  2026-04-02  North (laid 2026-04-01 to 2026-04-02)\n{reds_had_double_dose}"
        + "cleared   2026-04-03  North\n4 batches: 2 cleared, 2 rejected\n",
    }
  })
}

test "a blank means the medicine's days, whatever is written for another treatment" with scenarios {
  with_treatments_file(
    "flock,Withdrawal Days,medicine,first_dose,last_dose\nReds,28,Wormer,2026-03-02,2026-03-04\n"
      + "Whites,,Wormer,2026-03-02,2026-03-04\nReds,{each("", " ")},Wormer,2026-03-10,2026-03-10\n",
    "East,2026-03-15,\nEast,2026-03-16,\nNorth,2026-03-21,\nNorth,2026-03-22,\n",
    () => {
      expect run_command(command) == CommandResult {
        exit_code: 1,
        stdout: "REJECTED  2026-03-15  East (laid 2026-03-14 to 2026-03-15)\n"
          + "    flock Whites was in this house while restricted by Wormer (treatments line 3) "
          + "from 2026-03-02 through 2026-03-14\n"
          + "cleared   2026-03-16  East\n"
          + "REJECTED  2026-03-21  North (laid 2026-03-20 to 2026-03-21)\n{reds_had_double_dose}"
          + "    flock Reds was in this house while restricted by Wormer (treatments line 4) "
          + "from 2026-03-10 through 2026-03-20\n"
          + "REJECTED  2026-03-22  North (laid 2026-03-21 to 2026-03-22)\n{reds_had_double_dose}"
          + "4 batches: 1 cleared, 3 rejected\n",
      }
    },
  )
}

test "birds carry the vet's days, even if they leave after the medicine's" with scenarios {
  batches = "East,2026-03-19,\nEast,2026-03-20,\nEast,2026-04-02,2026-04-01\nEast,2026-04-03,\n"
  reason = "    flock Whites was in this house while restricted by Wormer (treatments line 2) "
    + "from 2026-03-20 through 2026-04-01, given to flock Reds and carried by transfers line 2\n"
  with_treatments_file(vet_headings + double_dose, batches, () => {
    write_file("x", "{transfer_headings}Reds,Whites,2026-03-20,some\n")
    expect run_command("{command} --transfers x") == CommandResult {
      exit_code: 1,
      stdout: "cleared   2026-03-19  East\n"
        + "REJECTED  2026-03-20  East (laid 2026-03-19 to 2026-03-20)\n{reason}"
        + "REJECTED  2026-04-02  East (laid 2026-04-01 to 2026-04-02)\n{reason}"
        + "cleared   2026-04-03  East\n4 batches: 2 cleared, 2 rejected\n",
    }
  })
}

test "the vet's days don't end a treatment that has no last dose" with scenarios {
  batches = "North,2026-06-01,\nEast,2026-06-01,\n"
  with_treatments_file("{vet_headings}Reds,Tonic,2026-03-02,,7\n", batches, () => {
    expect run_command(command) == CommandResult {
      exit_code: 1,
      stdout: "REJECTED  2026-06-01  North (laid 2026-05-31 to 2026-06-01)\n"
        + "    flock Reds was in this house while restricted by Tonic (treatments line 2) "
        + "from 2026-03-02 with no last dose yet\n"
        + "cleared   2026-06-01  East\n2 batches: 1 cleared, 1 rejected\n",
    }
  })
}

test "fewer days than the medicine's don't cut its period short" with scenarios {
  treatments = "{vet_headings}Reds,Wormer,2026-03-02,2026-03-04,{each(0, 2, 9, 10)}\n"
  with_treatments_file(treatments, "North,2026-03-15,\nNorth,2026-03-16,\n", () => {
    expect run_command(command) == CommandResult {
      exit_code: 1,
      stdout: "REJECTED  2026-03-15  North (laid 2026-03-14 to 2026-03-15)\n{reds_were_here}"
        + "cleared   2026-03-16  North\n2 batches: 1 cleared, 1 rejected\n",
    }
  })
}

test "a vet's days that aren't a whole number stop the check" with scenarios {
  cell = each("four weeks", "-1", "1.5", "28 days", "99999999999999999999")
  row = "Whites,Wormer,2026-03-02,{each("2026-03-04", "")},{cell}\n"
  with_treatments_file(vet_headings + double_dose + row, "East,2026-06-01,\n", () => {
    expect run_command(command) == CommandResult {
      exit_code: 2,
      stderr: "eggcheck: t, line 3: withdrawal_days has to be a whole number of days, 0 or more, "
        + "not \"{cell}\"\n{nothing_checked}",
    }
  })
}

test "a medicine has to be listed even if the vet gives its days" with scenarios {
  treatments = "{vet_headings}Reds,Wormex,2026-03-02,2026-03-04,28\n"
  with_treatments_file(treatments, "North,2026-06-01,\n", () => {
    expect run_command(command) == CommandResult {
      exit_code: 2,
      stderr: "eggcheck: t, line 2: Wormex isn't in the medicines file\n{nothing_checked}",
    }
  })
}

test "a misspelled heading over the vet's days is ignored" with scenarios {
  treatments = vet_headings.replace("withdrawal", "withdrawl") + double_dose
  with_treatments_file(treatments, "North,2026-03-16,\n", () => {
    expect run_command(command)
      == CommandResult { stdout: "cleared   2026-03-16  North\n1 batch: 1 cleared, 0 rejected\n" }
  })
}

test "a blank column can't hide the vet's days under a repeated heading" with scenarios {
  with_treatments_file(
    "Withdrawal Days,{vet_headings},{double_dose}",
    "North,2026-03-16,\n",
    () => {
      result = run_command(command)
      expect result.exit_code == 2 and result.stdout == ""
      expect result.stderr.starts_with("eggcheck: t, line 1: ")
    },
  )
}

test "a treatment that has run on from the headings stops the check" with scenarios {
  // A single dose repeats its date, which mustn't pass for just a repeated heading.
  row = each(double_dose, "Reds,Wormer,2026-03-02,2026-03-02,\n")
  with_treatments_file(vet_headings.trim() + row, "North,2026-03-10,\n", () => {
    expect run_command(command) == run_on_refusal("t", "2026-03-02")
  })
}

test "so does a transfer or a batch that has run on from an ignored heading" with scenarios {
  (path, text, heading) = each(
    (
      "x",
      "date,from_flock,to_flock,birds,notes2026-03-06,Reds,Whites,some,lame\n",
      "notes2026-03-06",
    ),
    ("b", "house,collected,laid_from,notesNorth,2026-03-10,,cracked\n", "2026-03-10"),
  )
  with_treatments_file(vet_headings + double_dose, "East,2026-03-10,\n", () => {
    write_file("x", transfer_headings)
    write_file(path, text)
    expect run_command("{command} --transfers x") == run_on_refusal(path, heading)
  })
}

fn run_on_refusal(path: Str, heading: Str) -> CommandResult {
  CommandResult {
    exit_code: 2,
    stderr: "eggcheck: {path}, line 1: the heading \"{heading}\" has a date in it. If a row has run "
      + "on from the headings, give it its own line\n{nothing_checked}",
  }
}

// A sound file of each kind, as its path, its headings and its one row.
const one_row_files: List<(Text, Text, Text)> = [
  ("m", "medicine,withdrawal_days", "Wormer,10"),
  (
    "t",
    "flock,medicine,first_dose,last_dose,withdrawal_days",
    "Reds,Wormer,2026-03-02,2026-03-04,28",
  ),
  ("s", "flock,house,moved_in,moved_out", "Reds,North,2026-01-05,"),
  ("b", "house,collected,laid_from", "North,2026-03-20,"),
  ("h", "house", "North"),
  ("x", "from_flock,to_flock,date,birds", "Reds,Whites,2026-03-06,some"),
]

// Moves the first `count` cells of a line to its end.
fn rotated(line: Str, count: Few) -> Text {
  cells = line.split(',').list()
  List.filled_by(cells.size, at => cells[(at + count) % cells.size]).join(",")
}

test "no row that has run on from the headings is lost, in any file or layout" with scenarios {
  (path, headings, row) = one_row_files[each(0..one_row_files.size)]
  turns: Few = each(0..headings.count(",") + 1)
  (extra_heading, extra_cell) = each(("", ""), (",notes", ",lame"), (",", ","))
  line = "{rotated(row, turns)}{extra_cell}\n"
  with_treatments_file(vet_headings + double_dose, "North,2026-03-20,\n", () => {
    write_file("x", transfer_headings)
    write_file(path, rotated(headings, turns) + extra_heading + line.repeat(each(1, 2)))
    result = run_command("{command} --transfers x")
    expect result.exit_code == 2 and result.stdout == ""
  })
}

test "an invisible character in a heading doesn't lose the vet's days" with scenarios {
  heading = each("withdrawal_days\u{200b}", "\u{feff}With\u{ad}drawal Days")
  with_treatments_file(vet_headings.replace("withdrawal_days", heading) + double_dose, "", () => {
    write_file(
      "b",
      "house,{each("collected,laid_from", "col\u{ad}lected,laid_from\u{200b}")}\n"
        + "North,2026-03-20,\nEast,2026-03-20,\nNorth,2026-04-03,2026-04-02\n",
    )
    expect run_command(command) == CommandResult {
      exit_code: 1,
      stdout: "REJECTED  2026-03-20  North (laid 2026-03-19 to 2026-03-20)\n{reds_had_double_dose}"
        + "cleared   2026-03-20  East\ncleared   2026-04-03  North\n"
        + "3 batches: 2 cleared, 1 rejected\n",
    }
  })
}

test "a direction mark in a heading stops the check" with scenarios {
  with_treatments_file(
    "{vet_headings.trim()}\u{200f}\n{double_dose}",
    "North,2026-03-20,\n",
    () => {
      expect run_command(command) == CommandResult {
        exit_code: 2,
        stderr: "eggcheck: t, line 1: the heading \"withdrawal_days\\xe2\\x80\\x8f\" has a control "
          + "character in it\n{nothing_checked}",
      }
    },
  )
}

// `here` and `there` are each a stay's house and line.
fn clash_message(flock: Str, here: (Str, Int), there: (Str, Int)) -> Text {
  "eggcheck: s, line {here.1}: flock {flock} can't be in both {here.0} and {there.0} "
    + "(stays line {there.1}) at once"
}

test "an open stay can't hide that a flock left another house for who knows where" with scenarios {
  stays = "Reds,North,2026-01-05,\nReds,Pen,2026-03-06,2026-03-07\nWhites,South,2026-01-05,\n"
  with_wormed_reds(stays, "South,2026-03-10,\n", () => {
    write_file("h", "house\nNorth\nSouth\nPen\n")
    expect run_command(command) == CommandResult {
      exit_code: 2,
      stderr: "{clash_message("Reds", ("North", 2), ("Pen", 3))}\n"
        + "{clash_message("Reds", ("Pen", 3), ("North", 2))}\n{nothing_checked}",
    }
  })
}

test "a clash stops the check even if it touches no treatment and no batch" with scenarios {
  stays = "Reds,North,2026-01-05,\nWhites,South,2026-01-05,\nWhites,Pen,2026-02-01,2026-02-01\n"
  with_wormed_reds(stays, "North,2026-03-20,\n", () => {
    write_file("h", "house\nNorth\nSouth\nPen\n")
    expect run_command(command) == CommandResult {
      exit_code: 2,
      stderr: "{clash_message("Whites", ("South", 3), ("Pen", 4))}\n"
        + "{clash_message("Whites", ("Pen", 4), ("South", 3))}\n{nothing_checked}",
    }
  })
}

test "a same-day visit and overlapping stays in one house aren't clashes" with scenarios {
  stays = "Reds,North,2026-01-05,2026-03-06\nReds,Pen,2026-03-06,2026-03-06\n"
    + "Reds,North,2026-03-06,\nReds,North,2026-02-01,2026-02-10\nWhites,South,2026-01-05,\n"
    + "Browns,Pen,2026-01-05,\n"
  with_wormed_reds(stays, "", () => {
    write_file("t", "{vet_headings}Reds,Wormer,2026-03-02,2026-03-04,2\n")
    write_file("h", "house\nNorth\nSouth\nPen\n")
    write_file(
      "b",
      "house,collected,laid_from,eggs 2026\nPen,2026-03-05,,40\nPen,2026-03-06,,41\n"
        + "South,2026-03-10,,300\nNorth,2026-03-15,,280\nNorth,2026-03-16,,290\n",
    )
    expect run_command(command) == CommandResult {
      exit_code: 1,
      stdout: "cleared   2026-03-05  Pen\n"
        + "REJECTED  2026-03-06  Pen (laid 2026-03-05 to 2026-03-06)\n{reds_were_here}"
        + "cleared   2026-03-10  South\n"
        + "REJECTED  2026-03-15  North (laid 2026-03-14 to 2026-03-15)\n{reds_were_here}"
        + "cleared   2026-03-16  North\n5 batches: 3 cleared, 2 rejected\n",
    }
  })
}

test "stays that were never closed get one line each, in order" with scenarios {
  // Four flocks go round four houses, a week in each, for two years.
  rows = List.filled_by(4 * 104, at => {
    "F{at % 4},H{(at + at / 4) % 4},{time.Date.from_day_number(17_000 + at / 4 * 7)},\n"
  })

  with_farm("", "", rows.join(""), "H0,2016-09-01,\n", () => {
    write_file("h", "house\nH0\nH1\nH2\nH3\n")
    result = run_command(command)
    expect result.exit_code == 2 and result.stdout == ""

    lines = result.stderr.trim_suffix(nothing_checked).lines()
    expect lines.size == rows.size
    for at, line in lines {
      expect line.starts_with("eggcheck: s, line {at + 2}: flock F{at % 4} can't be in both ")
    }
  })
}
