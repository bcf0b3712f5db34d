#!/bin/sh
# Makes a long exception list, most of which a removal or an insert then makes needless. What's left
# has to take at most one page per 60 exceptions, plus three.
set -eu

expect_packed() {
  "$PROGRAM" check "$1" > summary
  cat summary
  tr -d , < summary | awk '{ exit !($12 <= $9 / 60 + 3) }'
}

"$PROGRAM" create knots
"$PROGRAM" sample 200000 | "$PROGRAM" insert knots
"$PROGRAM" sample 1000000 --seed 2 |
  awk -F, -v OFS=, 'NR > 1 { $4 = sprintf("%.2f", $4 * 1.94) } 1' | "$PROGRAM" insert knots
expect_packed knots
"$PROGRAM" remove knots --id 200001..
expect_packed knots

"$PROGRAM" create zeros
"$PROGRAM" sample 400000 --seed 2 |
  awk -F, -v OFS=, 'NR > 1 { $4 = 0; $5 = 0 } 1' | "$PROGRAM" insert zeros
"$PROGRAM" sample 100000 | "$PROGRAM" insert zeros
expect_packed zeros
"$PROGRAM" remove zeros --id ..400000
expect_packed zeros
