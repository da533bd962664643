#!/bin/sh
# Packs the demo's survey, and then a grid that's 100,000 cells wide, and gets both back.
set -eu

python3 "$(dirname "$0")/../demo/floodplain.py" > survey.asc
"$PROGRAM" pack survey.asc survey.tpu 2> report
grep -q '^tiles      12, 12 in flood order$' report
"$PROGRAM" check survey.tpu
"$PROGRAM" unpack survey.tpu - | cmp - survey.asc

# Each row of the survey, 125 times over.
{
  printf 'ncols 100000\nnrows 260\nNODATA_value -9999\n'
  sed -n '7,266p' survey.asc | python3 -c 'for row in open(0): print(*[row.strip()] * 125)'
} > wide.asc
"$PROGRAM" pack wide.asc wide.tpu
"$PROGRAM" unpack wide.tpu - | cmp - wide.asc
