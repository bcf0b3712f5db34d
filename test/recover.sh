#!/bin/sh
# Swamps 100,000 good readings with ones whose powers are wrong, and removes those. Each search
# then has to read at most twice the pages that it did before.
set -eu
. "$(dirname "$0")/helpers.sh"

"$PROGRAM" sample 1500000 --seed 2 > more.csv
"$PROGRAM" create good
"$PROGRAM" sample 100000 | "$PROGRAM" insert good

# Takes the number of bad readings, and their power as an awk expression.
swamp() {
  echo "$1 readings with a power of $2"
  rm -rf db
  cp -r good db
  head -n $(($1 + 1)) more.csv |
    awk -F, -v OFS=, "NR > 1 { \$5 = sprintf(\"%.3f\", $2) } 1" | "$PROGRAM" insert db
}

expect_recovered() {
  "$PROGRAM" check db | grep '^ok: 100,000 readings'
  for range in 7700..7800 6500..6600 2000..2500; do
    before=$(pages_read good --power "$range")
    after=$(pages_read db --power "$range")
    [ "$after" -le $((2 * before)) ] || { echo "$range went from $before pages to $after"; exit 1; }
  done
}

swamp 1000000 -9999
"$PROGRAM" remove db --power -9999
expect_recovered

# Each case is a number of bad readings, and the number of steps to remove them in.
for power in -9999 0 '$5 * 1000' '$5 / 1000'; do
  for case in 200000:10 500000:1 1000000:1 1500000:10; do
    count=${case%:*}
    steps=${case#*:}
    swamp "$count" "$power"
    for step in $(seq "$steps"); do
      "$PROGRAM" remove db --id "100001..$((100000 + count * step / steps))" > receipt
    done
    expect_recovered
  done
done
