#!/bin/sh
# Inserts a million rows, of which a tenth are bad. The result has to equal a plain insert of the
# others, and each bad row has to be named.
set -eu

"$PROGRAM" sample 1000000 > sample.csv
awk -F, -v OFS=, '
  NR % 10 != 0 { print; print > "cleaned.csv"; next }
  NR % 50 == 0 { $2 = "" }
  NR % 50 == 10 { $3 = "noon" }
  NR % 50 == 20 { $4 = "" }
  NR % 50 == 30 { $0 = substr($0, 1, 18) }
  NR % 50 == 40 { $6 = "extra" }
  { print; print "gust: skipped line " NR > "expected" }
' sample.csv > dirty.csv

"$PROGRAM" create skipping
"$PROGRAM" insert skipping --skip-bad dirty.csv > receipt 2> named
[ "$(cat receipt)" = "inserted 900,000 readings, 900,000 in all, 100,000 skipped" ]
cut -d: -f1,2 named | cmp - expected

"$PROGRAM" create plain
"$PROGRAM" insert plain cleaned.csv
cmp plain/gust.pages skipping/gust.pages
cmp plain/gust.manifest skipping/gust.manifest

# A reader that stalls doesn't hold up a search, and one that leaves doesn't fail the insert.
{ "$PROGRAM" insert skipping --skip-bad < dirty.csv 2>&1 && echo ok > status; } | {
  read -r first
  timeout 60 "$PROGRAM" check skipping > summary
}
grep -q '^ok: 1,800,000 readings' summary
[ "$(cat status)" = ok ]
