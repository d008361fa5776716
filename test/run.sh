#!/bin/sh
# Runs the README's example with the built program, $PROGRAM, in an empty folder.
set -eu

# Prints the README's first block in the given language.
block() {
  awk -v fence='```'"$1" '$0 == fence { inside = 1; next } inside && /^```/ { exit } inside' \
    "$(dirname "$0")/../README.md"
}

ln -s "$PROGRAM" overlap
block sh > example.sh
sh -eu example.sh > printed
block text | diff - printed

"$PROGRAM" station show plan > windows.csv
"$PROGRAM" station show plan --from 2027-01-07T00:00:00Z --until 2027-01-08T00:00:00Z > day.csv
diff windows.csv day.csv
"$PROGRAM" station show plan --from 2027-01-07T10:10:00+01:00 > rest.csv
diff windows.csv rest.csv

# Output that can't be written is an exit code of 3, from every command that prints.
if [ -w /dev/full ]; then
  for command in "show plan" "show plan --from 2027-01-07T00:00:00Z" "explain plan" list \
    "join plan passes antennas staff --match site --min 10m"; do
    code=0
    "$PROGRAM" station $command > /dev/full 2> error || code=$?
    test $code = 3 || { echo "$command exited with $code"; exit 1; }
  done
fi
