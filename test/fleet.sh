#!/bin/sh
# Loads a million readings from fleets of several turbine models. Away from the models' rated
# powers, a search 100 kW wide has to read at most a quarter of the pages that a scan does.
set -eu
. "$(dirname "$0")/helpers.sh"

"$PROGRAM" sample 1000000 > sample.csv

# Takes the number of batches, and each model's power as a multiple of the sample's 8 MW.
load() {
  echo "models $2, batches $1"
  rm -rf db batch.*
  awk -F, -v batches="$1" -v factors="$2" '
    BEGIN { models = split(factors, factor, " "); size = 1000000 / batches }
    NR == 1 { header = $0; next }
    ($1 - 1) % size == 0 { close(file); file = sprintf("batch.%07d", $1); print header > file }
    { printf "%s,%s,%s,%s,%.3f\n", $1, $2, $3, $4, $5 * factor[substr($2, 2) % models + 1] > file }
  ' sample.csv

  "$PROGRAM" create db
  for batch in batch.*; do "$PROGRAM" insert db "$batch" > receipt; done
  "$PROGRAM" check db | grep '^ok: 1,000,000 readings'
  [ "$(wc -c < db/gust.manifest)" -lt 8000 ]
}

# Covers every search 100 kW wide between two powers. A search loses no band as it slides up until
# it starts at the top of one, so it's enough to try those, and the last.
expect_cheap_within() {
  scan=$(pages_read db --plan scan)
  "$PROGRAM" bands db | awk -v low="$1" -v high="$2" '
    function search_from(start) { printf "%.3f..%.3f\n", start, start + 100 }
    split($1, ends, /\.\./) == 2 && low <= ends[2] + 0 && ends[2] + 100 <= high {
      search_from(ends[2])
    }
    END { search_from(high - 100) }
  ' > ranges

  for range in $(cat ranges); do
    pages=$(pages_read db --power "$range")
    [ "$pages" -le $((scan / 4)) ] || { echo "$range read $pages of $scan pages"; exit 1; }
  done

  "$PROGRAM" search db --power "$1..$2" --plan mapping > mapped 2> report
  "$PROGRAM" search db --power "$1..$2" --plan scan > scanned 2> report
  cmp mapped scanned
}

for batches in 1 50; do
  load "$batches" "0.45 1 1.875"
  expect_cheap_within 2000 3000
  expect_cheap_within 4500 7200

  for factors in "0.5 1 2" "0.45 0.75 1 1.875"; do
    load "$batches" "$factors"
    expect_cheap_within 5000 5100
  done
done

# With one model, README.md's example stays within a tenth of its 569 pages.
load 1 1
[ "$(pages_read db --power 2000..2500)" -le 625 ]
