// Follows birds from flock to flock, with the treatments that they carry.
import ./farm { Carried, Flock, FlockId, Transfer, Treatment }

// The transfers out of each flock.
type Departures = Map<FlockId, List<Transfer>>

// The transfer that first brought one treatment to each flock that carries it.
type Arrivals = Map<FlockId, Transfer>

// Returns the same flocks, each with the treatments that it carries among its own, and with the
// days on which transfers formed and ended it.
pub fn follow(flocks: [Flock], transfers: [Transfer]) -> List<Flock> {
  departures = transfers.group_by(transfer => transfer.giver)
  var followed = copy flocks
  for dosed, flock in flocks {
    for treatment in flock.treatments {
      for receiver, transfer in first_arrivals(departures, dosed, treatment) {
        carried = Carried { given_to: flock.name, arrived: transfer.date, line: transfer.line }
        followed[receiver].treatments.push(Treatment { ..treatment, carried })
      }
    }
  }

  for edit flock in followed { flock.treatments.sort_by(treatment => treatment.line) }

  for transfer in transfers {
    if transfer.is_all { followed[transfer.giver].ended = transfer.date }
    if forms_receiver(transfer, flocks) { followed[transfer.receiver].formed = transfer.date }
  }

  followed
}

fn forms_receiver(transfer: Transfer, flocks: [Flock]) -> Bool {
  flocks[transfer.receiver].first_moved_in() == transfer.date
    and flocks[transfer.giver].stay_on_night_of(transfer.date - 1) is not none
}

// A flock's departures are looked at again whenever an earlier way to reach it is found.
fn first_arrivals(departures: Departures, dosed: FlockId, treatment: Treatment) -> Arrivals {
  var arrivals: Arrivals = Map(), reached = Set.of([dosed])
  while not reached.is_empty() {
    givers = replace(edit reached, Set())
    for giver in givers {
      leaving = departures.get(giver) else continue
      for transfer in leaving {
        if is_first_so_far(transfer, arrivals, dosed, treatment) {
          arrivals[transfer.receiver] = transfer
          reached.add(transfer.receiver)
        }
      }
    }
  }

  arrivals
}

// A treatment that has run out isn't carried, since it could restrict nothing.
fn is_first_so_far(
  transfer: Transfer,
  arrivals: Arrivals,
  dosed: FlockId,
  treatment: Treatment,
) -> Bool {
  if transfer.receiver == dosed or not treatment.restricts(transfer.date) { return false }

  if transfer.giver != dosed {
    brought = arrivals.get(transfer.giver) else return false
    if brought.date > transfer.date { return false }
  }

  first = arrivals.get(transfer.receiver) else return true
  (transfer.date, transfer.line) < (first.date, first.line)
}
