# What the scripts of large farms share. Each writes a farm, runs $PROGRAM on it and checks its end.
set -e
set -u

# Writes the files by the awk program in $1, which may call the functions in farm.awk. Any other
# arguments are options for awk.
write_farm() {
  rows=$1
  shift
  awk "$@" "$(cat "$(dirname "$0")/farm.awk")
$rows"
}

# Runs the program on the files, with any other options. It prints what the program does, and saves
# the exit code.
run_farm() {
  code=0
  "$PROGRAM" --medicines m.csv --treatments t.csv --stays s.csv --batches b.csv --houses h.csv \
    "$@" 2>&1 || code=$?
  echo "$code" > code
}

# Takes the exit code to expect, and the last line of the file out.
expect_end() {
  if [ "$(cat code)" != "$1" ] || [ "$(tail -n 1 out)" != "$2" ]; then
    echo "expected exit code $1 after: $2"
    echo "but got $(cat code) after: $(tail -n 1 out)"
    return 1
  fi
}
