#!/bin/sh
# Removes from a million readings. What's left has to agree with awk, and searches and space have
# to recover.
set -eu
. "$(dirname "$0")/helpers.sh"

"$PROGRAM" sample 1000000 > sample.csv

load() {
  rm -rf "$1"
  "$PROGRAM" create "$1"
  "$PROGRAM" insert "$1" "$2"
}

table_pages() {
  "$PROGRAM" check "$1" | awk '{ gsub(",", ""); print $5 }'
}

expect_left() {
  "$PROGRAM" check db
  "$PROGRAM" search db --plan mapping > found 2> report
  cmp "$1" found
}

# The same lines again, with the speed column in reverse order, spoil the mapping until they go.
awk -F, -v OFS=, '
  NR == FNR { speed[NR] = $4; next }
  FNR > 1 { $4 = speed[1000003 - FNR] }
  { print }
' sample.csv sample.csv > reversed.csv
load db sample.csv
"$PROGRAM" insert db reversed.csv
[ "$(pages_read db --power 2000..2500)" -ge $(($(pages_read db --plan scan) * 99 / 100)) ]
[ "$("$PROGRAM" remove db --id 1000001..)" = "removed 1,000,000 readings, 1,000,000 left" ]
[ "$(pages_read db --power 2000..2500)" -le $(($(pages_read db --plan scan) / 6)) ]
expect_left sample.csv

# Dropping nine tenths leaves a table that's about as small as a new one.
load db sample.csv
"$PROGRAM" remove db --before 2026-06-06
awk -F, 'NR == 1 || $3 >= "2026-06-06"' sample.csv > recent.csv
expect_left recent.csv
load fresh recent.csv
[ "$(table_pages db)" -le $((2 * $(table_pages fresh))) ]

# Keeping the last twenty days, the files stop growing.
awk -F, '
  NR == 1 { header = $0; next }
  "day." substr($3, 1, 10) != file { close(file); file = "day." substr($3, 1, 10); print header > file }
  { print > file }
' sample.csv
rm -rf db
"$PROGRAM" create db
days=0
for day in day.*; do
  days=$((days + 1))
  "$PROGRAM" insert db "$day" > receipt
  if [ "$days" -gt 20 ]; then "$PROGRAM" remove db --id "..$(((days - 20) * 5760))" > receipt; fi
  size=$(cat db/* | wc -c)
  if [ "$days" -le 40 ]; then settled=$((size > ${settled:-0} ? size : ${settled:-0})); fi
  [ "$size" -le $((settled * 11 / 10)) ] || { echo "$day: $size bytes, from $settled"; exit 1; }
done

awk -F, -v gone=$(((days - 20) * 5760)) 'NR == 1 || $1 > gone' sample.csv > recent.csv
expect_left recent.csv
