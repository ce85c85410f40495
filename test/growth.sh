#!/bin/sh
# Checks that ten times the days take about ten times as long, on farms of several shapes.
. "$(dirname "$0")/farm.sh"

# Writes a farm with $1 houses and $2 days of daily batches, whose flocks behave as the words in $3
# say. Unless they say otherwise, each house has one flock, which stays there and isn't treated.
write_shape() {
  write_farm '
  function stay(flock, house, first, last) {
    add_stay(flock, house, date[first], last < days ? date[last] : "")
  }
  function course(flock, day, vet_days) { add_treatment(flock, date[day], date[day + 2], vet_days) }
  function transfer(from, to, day, birds) { add_transfer(from, to, date[day], birds) }
  BEGIN {
    split("31 28 31 30 31 30 31 31 30 31 30 31", month_days, " ")
    for (year = 1901; count < days + 30; year++) for (month = 1; month <= 12; month++)
      for (day = 1; day <= month_days[month] + (month == 2 && year % 4 == 0); day++)
        date[count++] = ymd(year, month, day)

    begin_files(10, 1)
    add_house("Pen")

    step = shape ~ /daily/ ? 1 : shape ~ /weekly/ ? 7 : days
    for (house = 0; house < houses; house++) {
      add_house("H" house)
      for (day = 1; day <= days; day++) add_batch("H" house, date[day])
      flock = "F" house
      if (shape ~ /endless course/) add_treatment(flock, date[1], "", "")
      for (day = 0; day < days; day += step) {
        if (shape ~ /renames/ && day > 0) {
          transfer(flock, "F" house "-" day, day, "all")
          flock = "F" house "-" day
        }
        place = shape ~ /moves/ ? (house + day / step) % houses : house
        stay(flock, "H" place, day, shape ~ /never closed/ ? days : day + step - (shape ~ /gaps/))
      }
      if (shape ~ /courses/) for (day = 1; day < days; day += 90) course("F" house, day, "")
    }

    # Each day, one flock sends hens to the pen, where they are dosed. They go back a week later.
    if (shape ~ /pen/) {
      stay("Sick", "Pen", 0, days)
      for (day = 1; day <= days; day++) {
        transfer("F" day % houses, "Sick", day, "some")
        course("Sick", day, 28)
        transfer("Sick", "F" day % houses, day + 7, "some")
      }
    }

    # The same, with a new flock for the hens of each day.
    if (shape ~ /splits/) for (day = 1; day < days - 7; day++) {
      stay("S" day, "Pen", day, day + 7)
      transfer("F" day % houses, "S" day, day, "some")
      course("S" day, day, "")
      transfer("S" day, "F" day % houses, day + 7, "all")
    }
  }' -v houses="$1" -v days="$2" -v shape="$3"
}

# Runs the program with at most $1 seconds of processor time, which other load hardly affects. It
# saves the last line that's printed, the exit code and the time that was used.
run_within() (
  ulimit -t "$1"
  run_farm --transfers x.csv | tail -n 1 > out
  times > used
)

# Takes a shape, houses, days, and the exit code and last line to expect. The farm gets 25 times as
# long as a tenth of its days took, where a cost that grew with their square would need 100.
check() {
  write_shape "$2" $(($3 / 10)) "$1"
  run_within 60
  limit=$(awk -F '[ms ]+' 'NR == 2 { print int(25 * ($1 * 60 + $2 + $3 * 60 + $4)) + 2 }' used)

  write_shape "$2" "$3" "$1"
  run_within "$limit"
  if ! expect_end "$4" "$5"; then
    echo "that was '$1', given $limit s for $3 days"
    failed=1
  fi
}

failed=0
check 'weekly moves, courses' 50 3650 1 '182,500 batches: 153,800 cleared, 28,700 rejected'
check 'pen' 50 3650 1 '182,500 batches: 66,420 cleared, 116,080 rejected'

# A century of two houses shows up even a small cost that grows with the square of the days.
check 'daily moves, courses' 2 36000 1 '72,000 batches: 60,800 cleared, 11,200 rejected'
check 'weekly moves, gaps, courses' 2 36000 1 '72,000 batches: 60,800 cleared, 11,200 rejected'
check 'daily stays, never closed, courses' 2 36000 1 '72,000 batches: 60,800 cleared, 11,200 rejected'
check 'daily renames, endless course' 2 36000 1 '72,000 batches: 0 cleared, 72,000 rejected'
check 'daily moves, splits' 2 36000 1 '72,000 batches: 14 cleared, 71,986 rejected'
check 'daily moves, never closed' 2 36000 2 'eggcheck: nothing was checked, so no batch is cleared'
exit "$failed"
