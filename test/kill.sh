#!/bin/sh
# Kills real inserts and removals at different moments. Each has to be stored whole or not at all,
# with every reading still covered.
set -eu

batch=50000
"$PROGRAM" create db
stored=0
seed=0
for delay in 0.01 0.02 0.03 0.04 0.05 0.06 0.07 0.08 0.1 0.12 0.15 0.3 0.06 0.04; do
  seed=$((seed + 1))
  "$PROGRAM" sample "$batch" --seed "$seed" > batch.csv
  code=0
  timeout -s KILL "$delay" "$PROGRAM" insert db batch.csv || code=$?

  "$PROGRAM" check db > summary
  now=$(awk '{ gsub(",", ""); print $2 }' summary)
  case "$code:$((now - stored))" in
    "0:$batch" | "137:$batch" | "137:0") stored=$now ;;
    *) echo "an insert ended with $code, and took $stored readings to $now"; exit 1 ;;
  esac

  "$PROGRAM" search db --power 0..100 --plan mapping > mapped 2> report
  "$PROGRAM" search db --power 0..100 --plan scan > scanned 2> report
  cmp mapped scanned
done

"$PROGRAM" insert db batch.csv
"$PROGRAM" check db

turbine=10
"$PROGRAM" search db > before 2> report
for delay in 0.01 0.02 0.04 0.06 0.08 0.1 0.15 0.2 0.3 0.5; do
  turbine=$((turbine + 1))
  grep -v ",T$turbine," before > after
  code=0
  timeout -s KILL "$delay" "$PROGRAM" remove db --turbine "T$turbine" || code=$?

  "$PROGRAM" check db > summary
  "$PROGRAM" search db --plan mapping > found 2> report
  case "$code" in
    0) cmp found after ;;
    137) cmp -s found after || cmp found before ;;
    *) echo "a removal ended with $code"; exit 1 ;;
  esac
  mv found before
done
