// Points out records that may be right, but that would let bad eggs through if they were typos.
import ./farm { Day, Flock, Transfer }

// `flocks` have only their own treatments, since a carried one is no typo of the receiver's.
pub fn possible_typos(flocks: [Flock], transfers: [Transfer], today: Day) -> List<Text> {
  flocks.flat_map(flock => early_treatments(flock))
    + future_treatments(flocks, today)
    + future_transfers(transfers, today)
}

// A treatment that's typed a year early would run out before the flock laid any of its eggs.
fn early_treatments(flock: Flock) -> List<Text> {
  arrival = flock.first_moved_in()
  flock.treatments
    .filter(treatment => not (arrival is some(day) and day <= treatment.first_dose))
    .map(treatment => {
      "treatments line {treatment.line}: flock {flock.name} has no stay that begins on or before "
        + "first_dose. Check the date and the flock"
    })
}

fn future_treatments(flocks: [Flock], today: Day) -> List<Text> {
  flocks
    .flat_map(flock => flock.treatments.filter(treatment => treatment.first_dose > today))
    .map(treatment => "treatments line {treatment.line}: first_dose is after today. Check the date")
}

fn future_transfers(transfers: [Transfer], today: Day) -> List<Text> {
  transfers
    .filter(transfer => transfer.date > today)
    .map(transfer => "transfers line {transfer.line}: date is after today. Check the date")
}
