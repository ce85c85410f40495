# Writes a farm's files. A script's own program calls `begin_files`, and then adds the rows.

# The one medicine is Wormer. The treatments have a withdrawal_days column if `has_vet_days`.
function begin_files(wormer_days, has_vet_days) {
  OFS = ","
  print "medicine,withdrawal_days\nWormer," wormer_days > "m.csv"
  print "flock,medicine,first_dose,last_dose" (has_vet_days ? ",withdrawal_days" : "") > "t.csv"
  print "flock,house,moved_in,moved_out" > "s.csv"
  print "house,collected,laid_from" > "b.csv"
  print "house" > "h.csv"
  print "from_flock,to_flock,date,birds" > "x.csv"
  has_vet_column = has_vet_days
}

function ymd(year, month, day) { return sprintf("%d-%02d-%02d", year, month, day) }

function add_house(name) { print name > "h.csv" }

function add_treatment(flock, first_dose, last_dose, vet_days) {
  print flock, "Wormer", first_dose, last_dose (has_vet_column ? "," vet_days : "") > "t.csv"
}

function add_stay(flock, house, moved_in, moved_out) {
  print flock, house, moved_in, moved_out > "s.csv"
}

function add_batch(house, collected) { print house, collected, "" > "b.csv" }

function add_transfer(giver, receiver, date, birds) { print giver, receiver, date, birds > "x.csv" }
