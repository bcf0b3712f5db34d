#!/bin/sh
# Runs each command of the built program, $PROGRAM, on real files.
set -eu

cat > in.csv <<END
turbine,time,speed,power
A01,2027-01-01T00:00:00Z,9.5,4100
A02,2027-01-01T00:00:00Z,9.4,-12
END

"$PROGRAM" create db
"$PROGRAM" insert db in.csv

# A search can feed an insert into the same database, without either waiting for the other's lock.
"$PROGRAM" search db | "$PROGRAM" insert db
"$PROGRAM" search db > out.csv
diff - out.csv <<END
id,turbine,time,speed,power
1,A01,2027-01-01T00:00:00Z,9.500,4100.000
2,A02,2027-01-01T00:00:00Z,9.400,-12.000
3,A01,2027-01-01T00:00:00Z,9.500,4100.000
4,A02,2027-01-01T00:00:00Z,9.400,-12.000
END

# An insert that has stored its batch succeeds even if it can't say so, or a retry would double it.
"$PROGRAM" insert db in.csv > /dev/full
"$PROGRAM" check db | grep -q '^ok: 6 readings'

# So does a removal.
"$PROGRAM" remove --turbine A02 --id 3.. db > /dev/full 2> complaint
grep -q 'removed 2 readings, 4 left' complaint
"$PROGRAM" check db | grep -q '^ok: 4 readings'

# If skipped rows can't be named on standard error, they're named above the receipt.
echo A03,2027 | cat in.csv - > torn.csv
"$PROGRAM" insert --skip-bad db torn.csv > out 2> /dev/full
diff - out <<END
gust: skipped line 4: a row has a different number of cells than the header
inserted 2 readings, 6 in all, 1 skipped
END

# Any other command whose output is lost reports a file error.
for command in "search db" "search db --count" "bands db" "check db" "sample 1"; do
  code=0
  "$PROGRAM" $command > /dev/full || code=$?
  [ "$code" = 3 ] || { echo "$command lost its output, and ended with $code"; exit 1; }
done
