// What the farm's records say. Every range of days includes both of its ends.
import time
import ./days { Days, Span }

pub type Day = time.DayNumber
pub type WithdrawalDays = Int where it >= 0

pub const end_of_time = 2_932_897  // This is just after the last Day, which is 9999-12-31.
pub const all_time = Span { first: -719_528, last: end_of_time }  // It begins on 0000-01-01.

// Two spellings mean the same thing if their keys are equal.
pub data Name { written: Text, key: Text }

// How a treatment that was given to another flock came to this one. `line` is the transfer's.
pub data Carried { given_to: Text, arrived: Day, line: Int }

// `last_dose` is none while the course is still being given. `line` is its place in its file.
pub data Treatment {
  medicine: Text,
  first_dose: Day,
  last_dose: Day?,
  withdrawal_days: WithdrawalDays,
  line: Int,
  carried: Carried? = none,
}

// `moved_out` is none while the flock still lives there.
pub data Stay { house: Name, moved_in: Day, moved_out: Day?, line: Int }

// Treatments belong to the birds and not to a house. The stays aren't in any order.
pub data Flock {
  name: Text,
  stays: List<Stay>,
  treatments: List<Treatment>,
  formed: Day? = none,  // Its first stay's first day, if a transfer excuses the night before.
  ended: Day? = none,   // The day that it gave away the last of its birds.
}

// A flock's position in the list of flocks.
pub type FlockId = Size

// Birds left one flock and joined another. If `is_all`, the giver has none left.
pub data Transfer { giver: FlockId, receiver: FlockId, date: Day, is_all: Bool, line: Int }

// Its eggs may have been laid on any day from `laid_from` to `collected`.
pub data Batch { house: Name, laid_from: Day, collected: Day } where laid_from <= collected

// The first day on which it restricts the flock that has it.
pub fn Treatment.first_day(self) -> Day { @carried?.arrived else @first_dose }

// The withdrawal days are counted from the day after the last dose, and the final one is included.
pub fn Treatment.period(self) -> Span {
  first = @first_day()
  if @last_dose is some(last_dose) and @withdrawal_days < end_of_time - last_dose {
    Span { first, last: last_dose + @withdrawal_days }
  } else {
    Span { first, last: end_of_time }
  }
}

pub fn Treatment.restricts(self, day: Day) -> Bool { @period().has(day) }

pub fn Stay.is_in(self, house: Name) -> Bool { @house.key == house.key }

pub fn Stay.end(self) -> Int { @moved_out else end_of_time }

// On a moving day, a flock is in both houses.
pub fn Stay.days(self) -> Span { Span { first: @moved_in, last: @end() } }

// A night goes by the day before it. Moving out on one day and in on the next leaves one uncovered.
pub fn Stay.nights(self) -> Span { Span { first: @moved_in, last: @end() - 1 } }

pub fn Stay.ends_by(self, day: Int) -> Bool { @moved_out is some(moved_out) and moved_out <= day }

pub fn Flock.first_moved_in(self) -> Day? { @stays.map(stay => stay.moved_in).min() }

pub fn Flock.days_housed(self) -> Days {
  claim every day: Day {
    result.holds(day) == any stay in @stays { stay.days().has(day) }
  }

  Days.of(@stays.map(stay => stay.days()))
}

pub fn Flock.nights_housed(self) -> Days {
  claim every night: Int {
    result.holds(night) == any stay in @stays { stay.nights().has(night) }
  }

  Days.of(@stays.map(stay => stay.nights()))
}

pub spec fn Flock.has_ended_by(self, day: Int) -> Bool { @ended is some(ended) and ended <= day }

pub fn Batch.laying_days(self) -> Span { Span { first: @laid_from, last: @collected } }
