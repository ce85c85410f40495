// Follows birds from flock to flock, with the treatments that they carry. The spec functions at the
// end say where a hen can get to, and deliberately call none of the code that they check.
import ./days { Span }
import ./farm { Batch, Carried, Day, Flock, FlockId, Transfer, Treatment }
import ./rules { has_stay_on, is_during, is_in_house, is_restricted, may_be_sold, start_of }

// The transfers out of each flock, in order of their dates.
type Departures { by_giver: Map<FlockId, List<Transfer>>, all: ProofOnly<List<Transfer>> }
  claim every transfer in @all {
    @by_giver.get(transfer.giver) is some(leaving) and leaving.has(transfer)
  }
  claim every giver, leaving in @by_giver {
    every transfer in leaving { transfer.giver == giver and @all.has(transfer) }
  }
  claim every _, leaving in @by_giver { is_by_date(leaving) }

// The transfer that first brought one treatment to each flock that carries it.
type Arrivals = Map<FlockId, Transfer>

// Returns the same flocks, each with the treatments that it carries among its own, and with the
// days on which transfers formed and ended it.
pub fn follow(flocks: [Flock], transfers: [Transfer]) -> List<Flock> {
  claim is_followed(result, flocks, transfers)

  treatments = all_treatments(flocks, transfers)
  formed = days_formed(flocks, transfers)
  ended = days_ended(transfers)
  List.filled_by(flocks.size, id => Flock {
    ..flocks[id],
    treatments: treatments[id].sorted_by(treatment => treatment.line),
    formed: formed.get(id),
    ended: ended.get(id),
  })
}

fn days_formed(flocks: [Flock], transfers: [Transfer]) -> Map<FlockId, Day> {
  claim every id, day in result {
    any transfer in transfers {
      transfer.receiver == id and transfer.date == day and forms(transfer, flocks)
    }
  }

  claim every transfer in transfers {
    if forms(transfer, flocks) { result.has(transfer.receiver) }
  }

  beginnings = flocks.map(flock => day_begun(flock))
  nights_housed = flocks.map(flock => flock.nights_housed())
  var days = Map<FlockId, Day>()
  for transfer in transfers {
    Transfer { giver, receiver, date, .. } = transfer
    is_formed = beginnings[receiver] == date and nights_housed[giver].has(date - 1)
    prove is_formed == forms(transfer, flocks)
    if is_formed { days[receiver] = date }
  }

  days
}

// The only day on which a transfer can form the flock. One that was dosed before its first stay
// already had birds, which no giver accounts for.
fn day_begun(flock: Flock) -> Day? {
  claim every day: Day { (result == day) == begins_on(flock, day) }

  day = try flock.first_moved_in()
  if flock.treatments.any(treatment => treatment.first_dose < day) { none } else { day }
}

fn days_ended(transfers: [Transfer]) -> Map<FlockId, Day> {
  claim every id, day in result {
    any transfer in transfers {
      transfer.giver == id and transfer.date == day and transfer.is_all
    }
  }

  claim every transfer in transfers {
    if transfer.is_all { result.has(transfer.giver) }
  }

  var days = Map<FlockId, Day>()
  for transfer in transfers {
    if transfer.is_all { days[transfer.giver] = transfer.date }
  }

  days
}

// Lists each flock's own treatments and then those that it carries.
fn all_treatments(flocks: [Flock], transfers: [Transfer]) -> List<List<Treatment>> {
  claim result.size == flocks.size
  claim every id, held in result {
    has_all_due(held, id, flocks, transfers) and has_only_due(held, id, flocks, transfers)
  }

  departures = Departures.of(transfers)
  var lists = flocks.map(flock => copy flock.treatments)
  for dosed, flock in flocks {
    invariant every id, held in lists { has_only_due(held, id, flocks, transfers) }

    invariant every id, held in lists {
      every source, done in flocks[..dosed] {
        every treatment in done.treatments { carries(held, id, transfers, source, treatment) }
      }
    }

    for at, treatment in flock.treatments {
      invariant every id, held in lists {
        every own in flocks[id].treatments { held.has(own) }
      }

      invariant every id, held in lists {
        every source, done in flocks[..dosed] {
          every earlier in done.treatments { carries(held, id, transfers, source, earlier) }
        }
      }

      invariant every id, held in lists {
        every earlier in flock.treatments[..at] { carries(held, id, transfers, dosed, earlier) }
      }

      add_carried(edit lists, departures, dosed, flock.name, treatment)
    }
  }

  lists
}

// Adds one treatment to the list of each flock that carries it.
fn add_carried(
  edit lists: List<List<Treatment>>,
  departures: Departures,
  dosed: FlockId,
  given_to: Str,
  treatment: Treatment,
) {
  claim lists.size == (old lists).size
  claim every id, held in lists { carries(held, id, departures.all, dosed, treatment) }
  claim every id, held in lists {
    every before in (old lists)[id] { held.has(before) }
  }

  claim every id, held in lists {
    every each in held {
      (old lists)[id].has(each) or is_carried(each, id, departures.all, dosed, given_to, treatment)
    }
  }

  arrivals = first_arrivals(departures, dosed, treatment)
  proof none_is_missed(arrivals, departures.all, dosed, treatment)
  for receiver, transfer in arrivals {
    invariant every id, held in lists {
      if arrivals.get(id) is some(first) and not _rest.has(id) {
        has_since(held, treatment, first.date)
      }
    }

    carried = Carried { given_to, arrived: transfer.date, line: transfer.line }
    prove is_carried(
      Treatment { ..treatment, carried },
      receiver,
      departures.all,
      dosed,
      given_to,
      treatment,
    )
    lists[receiver].push(Treatment { ..treatment, carried })
  }
}

fn Departures.of(transfers: [Transfer]) -> Departures {
  claim identical(result.all, transfers)

  var by_giver = transfers.group_by(transfer => transfer.giver)
  for _, edit leaving in by_giver { leaving.sort_by(transfer => transfer.date) }
  Departures { by_giver, all: proof_only(transfers) }
}

fn Departures.during(self, giver: FlockId, span: Span) -> [Transfer] {
  claim every transfer in result { transfer.giver == giver and @all.has(transfer) }
  claim every transfer in @all {
    if transfer.giver == giver and span.has(transfer.date) { result.has(transfer) }
  }

  leaving = @by_giver.get(giver) else return []
  later = leaving[leaving.partition_point(transfer => transfer.date < span.first)..]
  later[..later.partition_point(transfer => transfer.date <= span.last)]
}

// A flock's departures are looked at again whenever an earlier way to reach it is found.
fn first_arrivals(departures: Departures, dosed: FlockId, treatment: Treatment) -> Arrivals {
  claim are_brought(result, departures.all, dosed, treatment)
  claim every transfer in departures.all { is_settled(transfer, result, dosed, treatment) }

  var arrivals: Arrivals = Map(), reached = Set.of([dosed])
  while not reached.is_empty() {
    invariant every transfer in departures.all {
      reached.has(transfer.giver) or is_settled(transfer, arrivals, dosed, treatment)
    }

    givers = replace(edit reached, Set())
    for giver in givers {
      invariant every transfer in departures.all {
        reached.has(transfer.giver)
          or _rest.has(transfer.giver)
          or is_settled(transfer, arrivals, dosed, treatment)
      }

      pass_on(departures, giver, dosed, treatment, edit arrivals, edit reached)
    }
  }

  arrivals
}

// Adds each flock whose arrival changes to `reached`.
fn pass_on(
  departures: Departures,
  giver: FlockId,
  dosed: FlockId,
  treatment: Treatment,
  edit arrivals: Arrivals,
  edit reached: Set<FlockId>,
) {
  proved require are_brought(arrivals, departures.all, dosed, treatment)
  claim are_brought(arrivals, departures.all, dosed, treatment)
  claim every id: FlockId {
    if (old reached).has(id) { reached.has(id) }
  }

  claim every transfer in departures.all {
    if transfer.giver == giver or is_settled(transfer, old arrivals, dosed, treatment) {
      reached.has(transfer.giver) or is_settled(transfer, arrivals, dosed, treatment)
    }
  }

  leaving = departures.during(giver, treatment.period())
  for at, transfer in leaving {
    invariant are_brought(arrivals, departures.all, dosed, treatment)
    invariant every done in leaving[..at] {
      reached.has(giver) or is_settled(done, arrivals, dosed, treatment)
    }

    invariant every other in departures.all {
      if is_settled(other, old arrivals, dosed, treatment) {
        reached.has(other.giver) or is_settled(other, arrivals, dosed, treatment)
      }
    }

    if is_first_so_far(transfer, arrivals, dosed, treatment) {
      proof newly_brought(transfer, arrivals, departures.all, dosed, treatment)
      arrivals[transfer.receiver] = transfer
      reached.add(transfer.receiver)
    }
  }
}

// A treatment that has run out isn't carried, since it could restrict nothing.
fn is_first_so_far(
  transfer: Transfer,
  arrivals: Arrivals,
  dosed: FlockId,
  treatment: Treatment,
) -> Bool {
  claim result == not is_settled(transfer, arrivals, dosed, treatment)

  if transfer.receiver == dosed or not treatment.restricts(transfer.date) { return false }

  if transfer.giver != dosed {
    brought = arrivals.get(transfer.giver) else return false
    if brought.date > transfer.date { return false }
  }

  first = arrivals.get(transfer.receiver) else return true
  (transfer.date, transfer.line) < (first.date, first.line)
}

// The harm that must never happen. Take any hen that was dosed in one flock, and that transfers can
// have taken to flock `id` by a day when she's still restricted. If a batch from that day is
// cleared, that flock wasn't in its house, and the records account for the nights on both sides.
pub proof fn no_hen_is_missed(
  followed: [Flock],
  flocks: [Flock],
  transfers: [Transfer],
  batch: Batch,
  today: Day,
  dosed: FlockId,
  treatment: Treatment,
  id: FlockId,
  day: Day,
) {
  require is_followed(followed, flocks, transfers)  // `follow` claims it.
  require dosed < flocks.size, flocks[dosed].treatments.has(treatment), id < flocks.size
  require may_have_hen(id, day, transfers, dosed, treatment)
  require batch.laid_from <= day <= batch.collected, may_be_sold(followed, batch, today)

  claim not is_in_house(flocks[id], batch, day)
  claim roosts(flocks[id], day) or has_given_all(id, day, transfers)
  claim roosts(flocks[id], day - 1)
    or has_given_all(id, day - 1, transfers)
    or any transfer in transfers {
      transfer.receiver == id and transfer.date == day and forms(transfer, flocks)
    }

  hen_restricts_flock(followed[id].treatments, id, day, flocks, transfers, dosed, treatment)
  if followed[id].treatments.first_where(held => is_restricted(held, day)) is some(held) {
    prove not rules.taints(followed[id], held, batch)
      and rules.is_tracked(followed[id], held, batch)
  }
}

// Nor does ending her flock hide her. She goes on to each flock that it gave all of its birds to,
// and the chain of them stops at one that has a stay for that night, outside the batch's house.
pub proof fn no_ending_hides_a_hen(
  followed: [Flock],
  flocks: [Flock],
  transfers: [Transfer],
  batch: Batch,
  today: Day,
  dosed: FlockId,
  treatment: Treatment,
  ending: Transfer,
  day: Day,
) {
  require is_followed(followed, flocks, transfers)
  require are_sound(transfers, flocks)  // `read_records` claims it.
  require dosed < flocks.size, flocks[dosed].treatments.has(treatment), treatment.carried is none
  require may_have_hen(ending.giver, day, transfers, dosed, treatment)
  require transfers.has(ending), ending.is_all, ending.date <= day
  require batch.laid_from <= day <= batch.collected, may_be_sold(followed, batch, today)

  claim may_have_hen(ending.receiver, day, transfers, dosed, treatment)
  claim any id, flock in flocks {
    may_have_hen(id, day, transfers, dosed, treatment)
      and roosts(flock, day)
      and not is_in_house(flock, batch, day)
  }

  decreases day - ending.date

  // An ended flock gains no hen and no treatment afterward, so she was there when it ended.
  prove may_have_hen(ending.giver, ending.date, transfers, dosed, treatment)

  one_more_step(ending, day, transfers, dosed, treatment)
  no_hen_is_missed(
    followed, flocks, transfers, batch, today, dosed, treatment, ending.receiver, day,
  )
  if transfers.first_where(
    next => next.giver == ending.receiver and next.is_all and next.date <= day
  ) is some(next) {
    // A flock can't end on a day when it receives birds, so the chain can't go round in a circle.
    prove next.date > ending.date
    no_ending_hides_a_hen(followed, flocks, transfers, batch, today, dosed, treatment, next, day)
  }
}

// Good eggs aren't thrown away either. On any day that a flock is restricted, a hen that got that
// treatment can be in it.
pub proof fn no_flock_is_restricted_early(
  followed: [Flock],
  flocks: [Flock],
  transfers: [Transfer],
  id: FlockId,
  held: Treatment,
  day: Day,
) {
  require is_followed(followed, flocks, transfers)
  require id < followed.size, followed[id].treatments.has(held), is_restricted(held, day)

  claim any dosed, flock in flocks {
    any treatment in flock.treatments {
      is_same_course(held, treatment) and may_have_hen(id, day, transfers, dosed, treatment)
    }
  }

  prove every dosed, flock in flocks {
    every treatment in flock.treatments {
      if (dosed == id and held == treatment)
          or is_carried(held, id, transfers, dosed, flock.name, treatment) {
        is_same_course(held, treatment) and may_have_hen(id, day, transfers, dosed, treatment)
      }
    }
  } by {
    if dosed == id and held == treatment {
      by_route(Route { steps: [] }, id, day, transfers, dosed, treatment)
    } else if transfers.first_where(
      step => step.receiver == id and step.date <= day and brings(step, transfers, dosed, treatment)
    ) is some(step) {
      one_more_step(step, day, transfers, dosed, treatment)
    }
  }
}

// A hen that was dosed before her flock's first stay may have woken in any house on its first day.
// If she's still restricted, no batch from that day is cleared, whatever the transfers say.
pub proof fn no_early_dose_is_excused(
  followed: [Flock],
  flocks: [Flock],
  transfers: [Transfer],
  batch: Batch,
  today: Day,
  dosed: FlockId,
  treatment: Treatment,
  day: Day,
) {
  require is_followed(followed, flocks, transfers), are_sound(transfers, flocks)
  require dosed < flocks.size, flocks[dosed].treatments.has(treatment)
  require has_stay_on(flocks[dosed], day),
    every stay in flocks[dosed].stays { stay.moved_in >= day }
  require treatment.first_dose < day, is_restricted(treatment, day)
  require batch.laid_from <= day <= batch.collected

  claim not may_be_sold(followed, batch, today)

  by_route(Route { steps: [] }, dosed, day, transfers, dosed, treatment)
  if may_be_sold(followed, batch, today) {
    no_hen_is_missed(followed, flocks, transfers, batch, today, dosed, treatment, dosed, day)
  }
}

// No transfer clears eggs that the flock that was dosed may have laid.
pub proof fn no_giver_is_let_off(
  followed: [Flock],
  flocks: [Flock],
  transfers: [Transfer],
  batch: Batch,
  today: Day,
  flock: Flock,
  treatment: Treatment,
) {
  require is_followed(followed, flocks, transfers)
  require flocks.has(flock), flock.treatments.has(treatment), rules.taints(flock, treatment, batch)
  claim not may_be_sold(followed, batch, today)

  if flocks.find_where(each => each == flock) is some(id) {
    prove followed[id].treatments.has(treatment) and rules.taints(followed[id], treatment, batch)
  }
}

// Both flocks of each transfer are housed on its date, and a flock that ends has nothing later.
pub spec fn are_sound(transfers: [Transfer], flocks: [Flock]) -> Bool {
  opaque
  every transfer in transfers {
    transfer.giver < flocks.size
      and transfer.receiver < flocks.size
      and has_stay_on(flocks[transfer.giver], transfer.date)
      and has_stay_on(flocks[transfer.receiver], transfer.date)
      and if transfer.is_all {
        has_nothing_after(flocks[transfer.giver], transfer.date) and every other in transfers {
          other.receiver != transfer.giver or other.date != transfer.date
        }
      }
  }
}

pub spec fn has_nothing_after(flock: Flock, day: Int) -> Bool {
  (every stay in flock.stays { stay.moved_out is some(moved_out) and moved_out <= day })
    and every treatment in flock.treatments { treatment.first_dose <= day }
}

spec fn has_given_all(id: Int, day: Int, transfers: [Transfer]) -> Bool {
  any transfer in transfers {
    transfer.giver == id and transfer.is_all and transfer.date <= day
  }
}

pub spec fn is_followed(followed: [Flock], flocks: [Flock], transfers: [Transfer]) -> Bool {
  opaque
  followed.size == flocks.size and every id, flock in followed {
    flock.name == flocks[id].name
      and flock.stays == flocks[id].stays
      and has_all_due(flock.treatments, id, flocks, transfers)
      and has_only_due(flock.treatments, id, flocks, transfers)
      and has_right_life(flock, id, flocks, transfers)
  }
}

spec fn has_all_due(held: [Treatment], id: Int, flocks: [Flock], transfers: [Transfer]) -> Bool {
  every dosed, flock in flocks {
    every treatment in flock.treatments {
      (dosed != id or held.has(treatment)) and carries(held, id, transfers, dosed, treatment)
    }
  }
}

spec fn has_only_due(held: [Treatment], id: Int, flocks: [Flock], transfers: [Transfer]) -> Bool {
  every each in held {
    any dosed, flock in flocks {
      any treatment in flock.treatments {
        (dosed == id and each == treatment)
          or is_carried(each, id, transfers, dosed, flock.name, treatment)
      }
    }
  }
}

spec fn has_right_life(flock: Flock, id: Int, flocks: [Flock], transfers: [Transfer]) -> Bool {
  is_rightly_formed = if flock.formed is some(day) {
    any transfer in transfers {
      transfer.receiver == id and transfer.date == day and forms(transfer, flocks)
    }
  } else {
    every transfer in transfers { not (transfer.receiver == id and forms(transfer, flocks)) }
  }

  is_rightly_formed
    and if flock.ended is some(day) {
      any transfer in transfers {
        transfer.giver == id and transfer.date == day and transfer.is_all
      }
    } else {
      every transfer in transfers { not (transfer.giver == id and transfer.is_all) }
    }
}

spec fn forms(transfer: Transfer, flocks: [Flock]) -> Bool {
  giver = flocks.get(transfer.giver) else return false
  receiver = flocks.get(transfer.receiver) else return false
  begins_on(receiver, transfer.date) and roosts(giver, transfer.date - 1)
}

spec fn begins_on(flock: Flock, day: Int) -> Bool {
  (any stay in flock.stays { stay.moved_in == day })
    and (every stay in flock.stays { stay.moved_in >= day })
    and every treatment in flock.treatments { treatment.first_dose >= day }
}

spec fn roosts(flock: Flock, night: Int) -> Bool {
  any stay in flock.stays { is_during(stay, night) and is_during(stay, night + 1) }
}

// The flock has the treatment by the date of each transfer that can bring it.
spec fn carries(
  held: [Treatment],
  id: Int,
  transfers: [Transfer],
  dosed: Int,
  treatment: Treatment,
) -> Bool {
  every transfer in transfers {
    if transfer.receiver == id and brings(transfer, transfers, dosed, treatment) {
      has_since(held, treatment, transfer.date)
    }
  }
}

spec fn has_since(held: [Treatment], treatment: Treatment, day: Int) -> Bool {
  any each in held {
    is_same_course(each, treatment) and each.carried is some(carried) and carried.arrived <= day
  }
}

spec fn is_same_course(a: Treatment, b: Treatment) -> Bool {
  a.line == b.line
    and a.medicine == b.medicine
    and a.first_dose == b.first_dose
    and a.last_dose == b.last_dose
    and a.withdrawal_days == b.withdrawal_days
}

// `held` is the treatment, marked with the first of the transfers that can bring it to the flock.
spec fn is_carried(
  held: Treatment,
  id: Int,
  transfers: [Transfer],
  dosed: Int,
  given_to: Str,
  treatment: Treatment,
) -> Bool {
  opaque
  is_same_course(held, treatment)
    and held.carried is some(carried)
    and carried.given_to == given_to
    and any first in transfers {
      first.receiver == id
        and first.date == carried.arrived
        and first.line == carried.line
        and brings(first, transfers, dosed, treatment)
        and every other in transfers {
          if other.receiver == id and brings(other, transfers, dosed, treatment) {
            is_no_later(first, other)
          }
        }
    }
}

spec fn is_by_date(transfers: [Transfer]) -> Bool {
  every at, transfer in transfers {
    every earlier in transfers[..at] { earlier.date <= transfer.date }
  }
}

spec fn is_no_later(a: Transfer, b: Transfer) -> Bool {
  a.date < b.date or (a.date == b.date and a.line <= b.line)
}

spec fn brings(
  transfer: Transfer,
  transfers: [Transfer],
  dosed: Int,
  treatment: Treatment,
) -> Bool {
  transfer.receiver != dosed
    and may_have_hen(transfer.giver, transfer.date, transfers, dosed, treatment)
}

// The transfers that one hen was part of, in the order that she made them.
spec data Route { steps: List<Transfer> }

// A hen that got the treatment in flock `dosed` can be in flock `id` on the day, still restricted.
spec fn may_have_hen(
  id: Int,
  day: Int,
  transfers: [Transfer],
  dosed: Int,
  treatment: Treatment,
) -> Bool {
  opaque
  is_restricted(treatment, day)
    and any route: Route { leads_to(route.steps, id, day, transfers, dosed, treatment) }
}

pub spec fn leads_to(
  steps: [Transfer],
  id: Int,
  day: Int,
  transfers: [Transfer],
  dosed: Int,
  treatment: Treatment,
) -> Bool {
  claim if result { start_of(treatment) <= day }

  last = steps.last() else return id == dosed and start_of(treatment) <= day
  transfers.has(last)
    and last.receiver == id
    and last.date <= day
    and leads_to(steps[..steps.size - 1], last.giver, last.date, transfers, dosed, treatment)
}

spec fn are_brought(
  arrivals: Arrivals,
  transfers: [Transfer],
  dosed: Int,
  treatment: Treatment,
) -> Bool {
  every id, transfer in arrivals {
    transfer.receiver == id
      and transfers.has(transfer)
      and brings(transfer, transfers, dosed, treatment)
  }
}

// The transfer adds nothing to the arrivals.
spec fn is_settled(
  transfer: Transfer,
  arrivals: Arrivals,
  dosed: Int,
  treatment: Treatment,
) -> Bool {
  if transfer.receiver != dosed
      and is_restricted(treatment, transfer.date)
      and has_arrived(arrivals, dosed, transfer.giver, transfer.date) {
    arrivals.get(transfer.receiver) is some(first) and is_no_later(first, transfer)
  }
}

spec fn has_arrived(arrivals: Arrivals, dosed: Int, id: FlockId, day: Int) -> Bool {
  id == dosed or (arrivals.get(id) is some(first) and first.date <= day)
}

proof fn newly_brought(
  transfer: Transfer,
  arrivals: Arrivals,
  transfers: [Transfer],
  dosed: FlockId,
  treatment: Treatment,
) {
  require are_brought(arrivals, transfers, dosed, treatment),
    not is_settled(transfer, arrivals, dosed, treatment)
  claim brings(transfer, transfers, dosed, treatment)

  if transfer.giver == dosed {
    by_route(Route { steps: [] }, dosed, transfer.date, transfers, dosed, treatment)
  } else if arrivals.get(transfer.giver) is some(first) {
    one_more_step(first, transfer.date, transfers, dosed, treatment)
  }
}

proof fn by_route(
  route: Route,
  id: Int,
  day: Int,
  transfers: [Transfer],
  dosed: Int,
  treatment: Treatment,
) {
  require is_restricted(treatment, day), leads_to(route.steps, id, day, transfers, dosed, treatment)
  claim may_have_hen(id, day, transfers, dosed, treatment)
}

proof fn one_more_step(
  step: Transfer,
  day: Int,
  transfers: [Transfer],
  dosed: Int,
  treatment: Treatment,
) {
  require transfers.has(step), may_have_hen(step.giver, step.date, transfers, dosed, treatment)
  require step.date <= day, is_restricted(treatment, day)
  claim may_have_hen(step.receiver, day, transfers, dosed, treatment)

  prove every route: Route {
    if leads_to(route.steps, step.giver, step.date, transfers, dosed, treatment) {
      may_have_hen(step.receiver, day, transfers, dosed, treatment)
    }
  } by {
    prove (route.steps + [step])[..route.steps.size] == route.steps
    by_route(Route { steps: route.steps + [step] }, step.receiver, day, transfers, dosed, treatment)
  }
}

// Once no transfer adds anything, the arrivals take in every route.
proof fn none_is_missed(
  arrivals: Arrivals,
  transfers: [Transfer],
  dosed: FlockId,
  treatment: Treatment,
) {
  require every transfer in transfers { is_settled(transfer, arrivals, dosed, treatment) }
  claim every transfer in transfers {
    if brings(transfer, transfers, dosed, treatment) {
      arrivals.get(transfer.receiver) is some(first) and is_no_later(first, transfer)
    }
  }

  prove every transfer in transfers {
    every route: Route {
      if is_restricted(treatment, transfer.date)
          and leads_to(route.steps, transfer.giver, transfer.date, transfers, dosed, treatment) {
        has_arrived(arrivals, dosed, transfer.giver, transfer.date)
      }
    }
  } by {
    route_is_followed(
      route.steps, transfer.giver, transfer.date, arrivals, transfers, dosed, treatment,
    )
  }
}

proof fn route_is_followed(
  steps: [Transfer],
  id: FlockId,
  day: Int,
  arrivals: Arrivals,
  transfers: [Transfer],
  dosed: FlockId,
  treatment: Treatment,
) {
  require every transfer in transfers { is_settled(transfer, arrivals, dosed, treatment) }
  require is_restricted(treatment, day), leads_to(steps, id, day, transfers, dosed, treatment)
  claim has_arrived(arrivals, dosed, id, day)

  if steps.last() is some(last) {
    route_is_followed(
      steps[..steps.size - 1],
      last.giver,
      last.date,
      arrivals,
      transfers,
      dosed,
      treatment,
    )
  }
}

proof fn hen_restricts_flock(
  held: [Treatment],
  id: FlockId,
  day: Day,
  flocks: [Flock],
  transfers: [Transfer],
  dosed: FlockId,
  treatment: Treatment,
) {
  require has_all_due(held, id, flocks, transfers)
  require dosed < flocks.size, flocks[dosed].treatments.has(treatment)
  require may_have_hen(id, day, transfers, dosed, treatment)
  claim any each in held { is_restricted(each, day) }
}
