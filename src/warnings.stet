// Points out records that may be right, but that would let bad eggs through if they were typos.
import ./farm { Batch, Day, Flock, Stay }

pub fn possible_typos(flocks: [Flock], batches: [Batch], today: Day) -> List<Text> {
  unknown_houses(flocks, batches) + future_treatments(flocks, today)
}

// A restricted flock in "Nroth" would leave North's batches to be cleared by its other flocks.
fn unknown_houses(flocks: [Flock], batches: [Batch]) -> List<Text> {
  first = batches.map(batch => batch.laid_from).min() else return []
  last = batches.map(batch => batch.collected).max() else return []
  houses = Set.of(batches.map(batch => copy batch.house.key))

  var warnings = List<Text>()
  for flock in flocks {
    for stay in flock.stays {
      if houses.has(stay.house.key) or not is_restricted_there(flock, stay, first, last) {
        continue
      }

      warnings.push(
        "stays line {stay.line}: restricted flock {flock.name} is in {stay.house.written}, "
          + "which has no batches. Check that the house is spelled correctly"
      )
    }
  }

  warnings
}

fn is_restricted_there(flock: Flock, stay: Stay, first: Day, last: Day) -> Bool {
  flock.treatments.any(treatment => {
    day = max(first, max(stay.moved_in, treatment.first_dose))
    day <= last and stay.covers(day) and treatment.restricts(day)
  })
}

fn future_treatments(flocks: [Flock], today: Day) -> List<Text> {
  flocks
    .flat_map(flock => flock.treatments.filter(treatment => treatment.first_dose > today))
    .map(treatment => "treatments line {treatment.line}: first_dose is after today. Check the date")
}
