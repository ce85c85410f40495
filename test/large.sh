#!/bin/sh
# Checks ten years of a large farm: 50 houses, 1,000 flocks, 5,000 treatments and 168,000 batches.
. "$(dirname "$0")/farm.sh"

write_farm 'BEGIN {
  begin_files(7)
  for (house = 0; house < 50; house++) add_house("H" house)
  for (year = 2010; year < 2020; year++) for (house = 0; house < 50; house++) {
    # Two flocks share each house, and move next door in July.
    for (n = 0; n < 2; n++) {
      flock = "F" year "-" house "-" n
      add_stay(flock, "H" house, ymd(year - 1, 12, 31), ymd(year, 7, 4))
      add_stay(flock, "H" (house + 1) % 50, ymd(year, 7, 4), ymd(year, 12, 31))
      for (month = 3; month <= 11; month += 2)
        add_treatment(flock, ymd(year, month, 2), ymd(year, month, 3))
    }
    for (month = 1; month <= 12; month++) for (day = 1; day <= 28; day++)
      add_batch("H" house, ymd(year, month, day))
  }
}'
run_farm > out

# In five months of each year, each house loses its batches from the 2nd through the 11th.
expect_end 1 '168,000 batches: 143,000 cleared, 25,000 rejected'
