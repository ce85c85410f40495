import ./builders { flock, named, stay, wormer }
import ./farm { Carried, Stay }

const treatment = wormer(2, 3, 5, line: 4)

test "each batch gets a line, in order, and each reason gets one below it" {
  stays: List<Stay> = [stay("North", 0, 12), stay("South", 12, 14), stay("North", 14)]
  flocks = [flock("Reds", stays, [treatment])]
  batches = [
    Batch { house: named("North"), laid_from: 9, collected: 10 },
    Batch { house: named("North"), laid_from: 8, collected: 9 },
    Batch { house: named("South"), laid_from: 14, collected: 15 },
    Batch { house: named("North"), laid_from: 21, collected: 21 },
  ]
  report = check_batches(flocks, batches, 20)
  expect report.rejected == 3
  expect report.text == """
    cleared   1970-01-11  North
    REJECTED  1970-01-10  North (laid 1970-01-09 to 1970-01-10)
        flock Reds was in this house while restricted by Wormer (treatments line 4) from 1970-01-03 through 1970-01-09
    REJECTED  1970-01-16  South (laid 1970-01-15 to 1970-01-16)
        no flock is recorded in this house on 1970-01-16
    REJECTED  1970-01-22  North (laid 1970-01-22)
        the collection date is after today
    4 batches: 1 cleared, 3 rejected

    """
}

expect check_batches([], [], 0).text == "0 batches: 0 cleared, 0 rejected\n"
expect check_batches([], [], 0).rejected == 0

expect explain(:unaccounted_for("Reds", treatment, 4))
  == "flock Reds could have been in any house on 1970-01-05, since its stays don't account for it, "
    + "while restricted by Wormer (treatments line 4) from 1970-01-03 through 1970-01-09"

test "a carried treatment runs from the day it arrived, and says where it came from" {
  carried = Treatment { ..treatment, carried: Carried { given_to: "Reds", arrived: 5, line: 7 } }
  expect explain(:restricted("Sick", carried))
    == "flock Sick was in this house while restricted by Wormer (treatments line 4) from "
      + "1970-01-06 through 1970-01-09, given to flock Reds and carried by transfers line 7"
}

expect period_end(Treatment { ..treatment, last_dose: none }) == "with no last dose yet"

expect period_end(Treatment { ..treatment, withdrawal_days: Int.max_value() })
  == "until after the year 9999"
