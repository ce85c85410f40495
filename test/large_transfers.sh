#!/bin/sh
# Checks ten years of a 20-house farm whose flocks are renamed each month, and share a hospital
# pen: 2,401 flocks, 2,400 treatments, 7,180 transfers and 67,200 batches.
set -e
set -u

printf 'medicine,withdrawal_days\nWormer,7\n' > m.csv
awk 'function date(month, day) {
  return sprintf("%d-%02d-%02d", 2010 + int(month / 12), month % 12 + 1, day)
}
BEGIN {
  print "flock,medicine,first_dose,last_dose" > "t.csv"
  print "flock,house,moved_in,moved_out\nSick,Pen,2010-01-01," > "s.csv"
  print "from_flock,to_flock,date,birds" > "x.csv"
  print "house,collected,laid_from" > "b.csv"
  print "house\nPen" > "h.csv"
  for (house = 0; house < 20; house++) print "H" house > "h.csv"
  for (month = 119; month >= 0; month--) for (house = 0; house < 20; house++) {
    flock = "F" month "-" house
    left = month == 119 ? "" : date(month, 25)
    print flock ",H" house "," (month ? date(month - 1, 25) : "2009-12-01") "," left > "s.csv"
    if (left) print flock ",F" month + 1 "-" house "," left ",all" > "x.csv"
    print flock ",Wormer," date(month, 19) "," date(month, 20) > "t.csv"
    print flock ",Sick," date(month, 20) ",some" > "x.csv"
    print "Sick," flock "," date(month, house ? 10 : 22) ",some" > "x.csv"
    for (day = 1; day <= 28; day++) print "H" house "," date(month, day) "," > "b.csv"
  }
}'

code=0
"$PROGRAM" --medicines m.csv --treatments t.csv --stays s.csv --batches b.csv --houses h.csv \
  --transfers x.csv > out || code=$?
test "$code" = 1

# Each house loses its batches from the 19th through the 28th of each month.
echo '67,200 batches: 43,200 cleared, 24,000 rejected' > expected
tail -n 1 out | diff expected -

# Each month, the hens that come back to H0 bring it the other 19 houses' treatments. They're named
# in five batches under its old name and four under its new one, or in seven in the last month.
named=$(grep -c '^    flock F[0-9]*-0 .* given to flock F[0-9]*-[1-9]' out)
test "$named" = $((19 * (119 * 9 + 7)))
