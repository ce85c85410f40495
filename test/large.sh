#!/bin/sh
# Checks ten years of a large farm: 50 houses, 1,000 flocks, 5,000 treatments and 168,000 batches.
set -e
set -u

printf 'medicine,withdrawal_days\nWormer,7\n' > m.csv
awk 'BEGIN {
  print "flock,medicine,first_dose,last_dose" > "t.csv"
  print "flock,house,moved_in,moved_out" > "s.csv"
  print "house,collected,laid_from" > "b.csv"
  print "house" > "h.csv"
  for (house = 0; house < 50; house++) print "H" house > "h.csv"
  for (year = 2010; year < 2020; year++) for (house = 0; house < 50; house++) {
    # Two flocks share each house, and move next door in July.
    for (n = 0; n < 2; n++) {
      flock = "F" year "-" house "-" n
      printf "%s,H%d,%d-12-31,%d-07-04\n", flock, house, year - 1, year > "s.csv"
      printf "%s,H%d,%d-07-04,%d-12-31\n", flock, (house + 1) % 50, year, year > "s.csv"
      for (month = 3; month <= 11; month += 2)
        printf "%s,Wormer,%d-%02d-02,%d-%02d-03\n", flock, year, month, year, month > "t.csv"
    }
    for (month = 1; month <= 12; month++) for (day = 1; day <= 28; day++)
      printf "H%d,%d-%02d-%02d,\n", house, year, month, day > "b.csv"
  }
}'

code=0
"$PROGRAM" --medicines m.csv --treatments t.csv --stays s.csv --batches b.csv --houses h.csv \
  > out || code=$?
test "$code" = 1

# In five months of each year, each house loses its batches from the 2nd through the 11th.
echo '168,000 batches: 143,000 cleared, 25,000 rejected' > expected
tail -n 1 out | diff expected -
