#!/bin/sh
# Runs the README's example with the built program, $PROGRAM, in an empty folder.
set -eu

cat > passes.csv <<END
satellite,start,end
AQUA,2027-01-07T09:00:00Z,2027-01-07T09:12:00Z
TERRA,2027-01-07T11:55:00Z,2027-01-07T12:10:00Z
END
cat > antennas.csv <<END
antenna,start,end
north,2027-01-07T08:00:00Z,2027-01-07T12:00:00Z
END
cat > staff.csv <<END
name,start,end
Ann,2027-01-07T09:02:00Z,2027-01-07T17:00:00Z
END

"$PROGRAM" station init
for table in passes antennas staff; do "$PROGRAM" station load $table $table.csv; done
test "$("$PROGRAM" station join plan passes antennas staff --min 10m)" = "1 window from 1 slice"
"$PROGRAM" station show plan > windows.csv
cut -d, -f1-3,6,9 windows.csv > shown
diff - shown <<END
start,end,passes.satellite,antennas.antenna,staff.name
2027-01-07T09:02:00Z,2027-01-07T09:12:00Z,AQUA,north,Ann
END

"$PROGRAM" station show plan --from 2027-01-07T00:00:00Z --until 2027-01-08T00:00:00Z > day.csv
diff windows.csv day.csv
"$PROGRAM" station show plan --from 2027-01-07T10:10:00+01:00 > rest.csv
diff windows.csv rest.csv

# Output that can't be written is an exit code of 3, from every command that prints.
if [ -w /dev/full ]; then
  for command in "show plan" "show plan --from 2027-01-07T00:00:00Z" "explain plan" list \
    "join plan passes antennas staff --min 10m"; do
    code=0
    "$PROGRAM" station $command > /dev/full 2> error || code=$?
    test $code = 3 || { echo "$command exited with $code"; exit 1; }
  done
fi
