// A simple model, written from README.md's rules. It asks where each flock is on one day, and
// deliberately uses none of the program's code or types.

// Its world is small, so that flocks, houses and dates often coincide. Days are in March 2020.
pub type Flock = reds | whites | browns
pub type House = north | south
type March = Int where 2 <= it <= 12
type LateMarch = Int where 5 <= it <= 24
pub type Few = Int where 0 <= it <= 4
type VetDays = Int where 0 <= it <= 9

pub table Medicine | withdrawal_days: Int {
  tonic            | 0
  wormer           | 2
  antibiotic       | 6
}

// A length of none is a blank last day.
pub data Treatment {
  flock: Flock,
  medicine: Medicine,
  start: March,
  length: Few?,
  vet_days: VetDays? = none,
}

pub data Stay { flock: Flock, house: House, start: March, length: Few? }
pub data Transfer { from: Flock, to: Flock, day: March, is_all: Bool }
pub data Farm { treatments: List<Treatment>, stays: List<Stay>, transfers: List<Transfer> = [] }

// If `days_uncollected` is none, its laid_from is blank.
pub data Batch { house: House, day: LateMarch, days_uncollected: Few? }

// A line at the report's margin, and the reasons below it. They're sorted, since no rule orders
// them.
pub data Entry { heading: Text, reasons: List<Text> = [] }

pub fn march(day: Int) -> Text { "2020-03-{day.zero_pad(2)}" }

pub fn Stay.end(self) -> Int { @start + (@length else 99) }

pub fn Stay.covers(self, day: Int) -> Bool { @start <= day <= @end() }

// Both the medicine's period and the vet's have to be over.
fn Treatment.final_day(self) -> Int {
  last_dose = @start + (@length else 99)
  medicine_ends = last_dose + @medicine.withdrawal_days
  if @vet_days is some(days) { max(medicine_ends, last_dose + days) } else { medicine_ends }
}

pub fn Batch.laid_from(self, batches: [Batch]) -> Int {
  if @days_uncollected is some(days) { return @day - days }
  for day in reverse 0..@day {
    if batches.any(other => other.house == @house and other.day == day) { return day }
  }

  @day - 1
}

pub fn is_good_day(farm: Farm, house: House, day: Int) -> Bool {
  here = farm.stays.filter(stay => stay.house == house and stay.start <= day <= stay.end())
  if here.is_empty() { return false }

  for treatment in farm.treatments {
    if day < treatment.start or day > treatment.final_day() { continue }
    for flock in holders(farm, treatment, day) {
      if here.any(stay => stay.flock == flock) or is_unaccounted_for(farm, flock, day) {
        return false
      }
    }
  }

  true
}

// The flocks that have the treatment by the end of a day. Each day's transfers are made over and
// over, since they have no order.
fn holders(farm: Farm, treatment: Treatment, last_day: Int) -> List<Flock> {
  var flocks: List<Flock> = [treatment.flock]
  for day in treatment.start..=last_day {
    for _ in Flock.all {
      for each in farm.transfers {
        if each.day == day and flocks.has(each.from) { flocks.push_unique(each.to) }
      }
    }
  }

  flocks
}

// The day from which a flock has the treatment, and how its reasons end.
fn holding(farm: Farm, treatment: Treatment, flock: Flock) -> (Int, Text)? {
  if flock == treatment.flock { return (treatment.start, "") }

  for day in treatment.start..=12 {
    flocks = holders(farm, treatment, day)
    at = farm.transfers.find_where(
      each => each.day == day and each.to == flock and flocks.has(each.from)
    ) else continue
    return (day, ", given to flock {treatment.flock.name} and carried by transfers line {at + 2}")
  }

  none
}

fn is_unaccounted_for(farm: Farm, flock: Flock, day: Int) -> Bool {
  is_gap(farm, flock, day - 1) or is_gap(farm, flock, day)
}

fn is_gap(farm: Farm, flock: Flock, night: Int) -> Bool {
  has_ended = farm.transfers.any(each => each.from == flock and each.is_all and each.day <= night)
  has_begun = farm.stays.any(stay => stay.flock == flock and stay.start <= night)
  is_with_giver = farm.transfers.any(
    each => each.to == flock
      and each.day == night + 1
      and is_housed_overnight(farm, each.from, night)
  )
  was_dosed =
    farm.treatments.any(treatment => treatment.flock == flock and treatment.start <= night)
  is_excused = has_ended or (is_with_giver and not has_begun and not was_dosed)
  not (is_housed_overnight(farm, flock, night) or is_excused)
}

fn is_housed_overnight(farm: Farm, flock: Flock, night: Int) -> Bool {
  farm.stays.any(stay => stay.flock == flock and stay.start <= night < stay.end())
}

pub fn Farm.is_in_clash(self, stay: Stay) -> Bool {
  elsewhere = @stays.filter(other => other.flock == stay.flock and other.house != stay.house)
  elsewhere.any(other => stay.start < other.end() and other.start < stay.end())
}

pub fn is_refused(farm: Farm, transfer: Transfer) -> Bool {
  Transfer { from, to, day, is_all } = transfer
  are_housed =
    [from, to].all(flock => farm.stays.any(stay => stay.flock == flock and stay.covers(day)))
  goes_on = farm.stays.any(stay => stay.flock == from and stay.end() > day)
    or farm.treatments.any(treatment => treatment.flock == from and treatment.start > day)
    or farm.transfers.any(other => other.to == from and other.day == day)
  from == to or not are_housed or (is_all and goes_on)
}

pub fn models_entry(farm: Farm, house: House, laid_from: Int, collected: Int) -> Entry {
  days = List.filled_by(collected - laid_from + 1, n => laid_from + n)
  reasons = Flock.all.flat_map(flock => treatment_reasons(farm, flock, house, days))
    + stay_reasons(farm.stays, house, days)
  label = "{march(collected)}  {house.name}"
  if reasons.is_empty() { return Entry { heading: "cleared   {label}" } }

  laid = if days.size == 1 { march(collected) } else { "{march(laid_from)} to {march(collected)}" }
  Entry { heading: "REJECTED  {label} (laid {laid})", reasons: reasons.sorted() }
}

// The model's reasons that name one flock's treatments. The first row of a file is on line 2.
fn treatment_reasons(farm: Farm, flock: Flock, house: House, days: [Int]) -> List<Text> {
  var reasons = List<Text>()
  for at, treatment in farm.treatments {
    (since, origin) = holding(farm, treatment, flock) else continue
    name = "flock {flock_name(farm.treatments, flock)}"
    end = if treatment.length is none {
      "with no last dose yet"
    } else {
      "through {march(treatment.final_day())}"
    }

    cause = "restricted by {treatment.medicine.name} (treatments line {at + 2}) from {march(since)} {end}{origin}"
    restricted_days = days.filter(day => since <= day <= treatment.final_day())

    here = farm.stays.filter(stay => stay.flock == flock and stay.house == house)
    if restricted_days.any(day => here.any(stay => stay.covers(day))) {
      reasons.push("{name} was in this house while {cause}")
    }

    if restricted_days.first_where(day => is_unaccounted_for(farm, flock, day)) is some(day) {
      reasons.push(
        "{name} could have been in any house on {march(day)}, "
          + "since its stays don't account for it, while {cause}"
      )
    }
  }

  reasons
}

// The model's reasons that only concern who lived in the house.
fn stay_reasons(stays: [Stay], house: House, days: [Int]) -> List<Text> {
  residents = stays.filter(stay => stay.house == house)
  day = days.first_where(each => not residents.any(stay => stay.covers(each))) else return []
  ["no flock is recorded in this house on {march(day)}"]
}

// A flock goes by its first spelling, and the stays file is in capitals.
fn flock_name(treatments: [Treatment], flock: Flock) -> Text {
  if treatments.any(treatment => treatment.flock == flock) {
    copy flock.name
  } else {
    flock.name.upper_ascii()
  }
}

// The model's warnings, sorted. None of its doses is after today.
pub fn models_warnings(treatments: [Treatment], stays: [Stay]) -> List<Text> {
  var warnings = List<Text>()
  for at, treatment in treatments {
    if stays.any(stay => stay.flock == treatment.flock and stay.start <= treatment.start) {
      continue
    }

    warnings.push(
      "eggcheck: warning: treatments line {at + 2}: flock {treatment.flock.name} has no stay that "
        + "begins on or before first_dose. Check the date and the flock"
    )
  }

  warnings.sorted()
}
