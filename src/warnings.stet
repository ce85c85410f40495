// Points out records that may be right, but that would let bad eggs through if they were typos.
import ./farm { Day, Flock }

pub fn possible_typos(flocks: [Flock], today: Day) -> List<Text> {
  flocks
    .flat_map(flock => flock.treatments.filter(treatment => treatment.first_dose > today))
    .map(treatment => "treatments line {treatment.line}: first_dose is after today. Check the date")
}
