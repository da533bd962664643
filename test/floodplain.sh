#!/bin/sh
# Packs the demo's survey, and then a grid that's 100,000 cells wide, and gets both back.
set -eu

python3 "$(dirname "$0")/../demo/floodplain.py" > survey.asc
"$PROGRAM" pack survey.asc survey.tpu 2> report
grep -q '^tiles      12, 12 in flood order$' report
"$PROGRAM" check survey.tpu
"$PROGRAM" unpack survey.tpu - | cmp - survey.asc

# The same survey as a floating-point layer exports it.
sed 's/-9999/-3.4028234663852886e+38/g' survey.asc > float.asc
"$PROGRAM" pack float.asc float.tpu 2> report
grep -q '^cells      800 x 600, 11,440 missing$' report
"$PROGRAM" unpack float.tpu - | cmp - float.asc

# With the survey's number for holes, it's the survey again.
"$PROGRAM" unpack - - --no-data -9999 < float.tpu | cmp - survey.asc

# Only its header is longer.
test "$(wc -c < float.tpu)" -eq $(($(wc -c < survey.tpu) + 18))

# Each row of the survey, 125 times over.
{
  printf 'ncols 100000\nnrows 260\nNODATA_value -9999\n'
  sed -n '7,266p' survey.asc | python3 -c 'for row in open(0): print(*[row.strip()] * 125)'
} > wide.asc
"$PROGRAM" pack wide.asc wide.tpu
"$PROGRAM" unpack wide.tpu - | cmp - wide.asc
sed 's/-9999/-2147483648/g' wide.asc > lowest.asc
"$PROGRAM" unpack wide.tpu - --no-data -2147483648 | cmp - lowest.asc
