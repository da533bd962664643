#!/bin/sh
# A run that's stopped by a signal leaves the old output, and no temporary or scratch file.
set -eu

mkdir work scratch
echo old > work/out.tpu

# /dev/zero never ends, so the signal always comes in the middle of the work.
code=0
TMPDIR=$PWD/scratch timeout --preserve-status 1 \
  "$PROGRAM" pack - work/out.tpu --force --columns 1000 --rows 2000000000 < /dev/zero || code=$?

test "$code" = 143
test "$(cat work/out.tpu)" = old
test "$(ls -A work)" = out.tpu
test -z "$(ls -A scratch)"
