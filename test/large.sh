#!/bin/sh
# Loads a million readings, and compares searches with awk's own scan of the input.
set -eu

"$PROGRAM" sample 1000000 > all.csv
"$PROGRAM" create db
for lines in 2,1001 1002,700001 700002,990001 990002,1000001; do
  sed -n "1p;${lines}p" all.csv | "$PROGRAM" insert db
done
"$PROGRAM" check db

for range in 0..0 -5..50 2000..2500 7990..8010 9000..9999 0..9999; do
  awk -F, -v low="${range%..*}" -v high="${range#*..}" \
    'NR == 1 || ($5 >= low + 0 && $5 <= high + 0)' all.csv > expected
  for plan in mapping scan; do
    "$PROGRAM" search db --power "$range" --plan "$plan" > found 2> report
    cmp expected found
  done
done

# The mapping is tiny, and a narrow search reads under a tenth of the table.
[ "$(wc -c < db/gust.manifest)" -lt 8192 ]
"$PROGRAM" search db --power 2000..2100 --count > report
grep -q '^plan: mapping' report
[ "$(awk '/^read:/ { gsub(",", ""); print $2 }' report)" -lt 100000 ]
