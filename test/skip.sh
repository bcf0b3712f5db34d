#!/bin/sh
# Inserts a million rows, of which a tenth are bad. The result has to equal a plain insert of the
# others, and each bad row has to be named.
set -eu

"$PROGRAM" sample 1000000 > sample.csv
awk -F, -v OFS=, '
  NR % 10 != 0 { print; print > "cleaned.csv"; next }
  NR % 50 == 0 { $2 = "" }
  NR % 50 == 10 { $3 = "noon" }
  NR % 50 == 20 { $4 = "" }
  NR % 50 == 30 { $0 = substr($0, 1, 18) }
  NR % 50 == 40 { $6 = "extra" }
  { print; print "gust: skipped line " NR > "expected" }
' sample.csv > dirty.csv

"$PROGRAM" create skipping
"$PROGRAM" insert skipping --skip-bad dirty.csv > receipt 2> named
[ "$(cat receipt)" = "inserted 900,000 readings, 900,000 in all, 100,000 skipped" ]
cut -d: -f1,2 named | cmp - expected

"$PROGRAM" create plain
"$PROGRAM" insert plain cleaned.csv
cmp plain/gust.pages skipping/gust.pages
cmp plain/gust.manifest skipping/gust.manifest

# While a reader stalls, nothing is stored and no other command waits. Once it leaves, the rest of
# the rows can't be named.
echo turbine,time,speed,power > empty.csv
{ "$PROGRAM" insert skipping --skip-bad < dirty.csv 2>&1 || echo $? > status; } | {
  read -r first
  timeout 60 "$PROGRAM" insert skipping empty.csv > receipt
  timeout 60 "$PROGRAM" check skipping > summary
}
[ "$(cat receipt)" = "inserted 0 readings, 900,000 in all" ]
grep -q '^ok: 900,000 readings' summary
[ "$(cat status)" = 3 ]

# Nor is anything stored if the insert is killed while it waits, or if both streams are full.
head -n 200000 dirty.csv > part.csv
timeout 2 "$PROGRAM" insert skipping --skip-bad part.csv 2>&1 | { sleep 4; cat > named; }
code=0
"$PROGRAM" insert skipping --skip-bad part.csv > /dev/full 2>&1 || code=$?
[ "$code" = 3 ]
"$PROGRAM" check skipping | cmp - summary
