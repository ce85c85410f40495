#!/bin/sh
# Checks ten years of a 20-house farm whose flocks are renamed each month, and share a hospital
# pen: 2,401 flocks, 2,400 treatments, 7,180 transfers and 67,200 batches.
. "$(dirname "$0")/farm.sh"

write_farm '
function date(month, day) { return ymd(2010 + int(month / 12), month % 12 + 1, day) }
BEGIN {
  begin_files(7)
  add_house("Pen")
  add_stay("Sick", "Pen", date(0, 1), "")
  for (house = 0; house < 20; house++) add_house("H" house)
  for (month = 119; month >= 0; month--) for (house = 0; house < 20; house++) {
    flock = "F" month "-" house
    left = month == 119 ? "" : date(month, 25)
    add_stay(flock, "H" house, month ? date(month - 1, 25) : "2009-12-01", left)
    if (left) add_transfer(flock, "F" (month + 1) "-" house, left, "all")
    add_treatment(flock, date(month, 19), date(month, 20))
    add_transfer(flock, "Sick", date(month, 20), "some")
    add_transfer("Sick", flock, date(month, house ? 10 : 22), "some")
    for (day = 1; day <= 28; day++) add_batch("H" house, date(month, day))
  }
}'
run_farm --transfers x.csv > out

# Each house loses its batches from the 19th through the 28th of each month.
expect_end 1 '67,200 batches: 43,200 cleared, 24,000 rejected'

# Each month, the hens that come back to H0 bring it the other 19 houses' treatments. They're named
# in five batches under its old name and four under its new one, or in seven in the last month.
named=$(grep -c '^    flock F[0-9]*-0 .* given to flock F[0-9]*-[1-9]' out)
test "$named" = $((19 * (119 * 9 + 7)))
