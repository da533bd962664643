#!/bin/sh
# A grid that's written over while it's being packed is refused.
set -eu

head -c $((256 * 2048 * 4)) /dev/urandom > last_year.raw
head -c $((256 * 2048 * 4)) /dev/urandom > this_year.raw

pack_by_name() { "$PROGRAM" pack grid.raw - --columns 256 --rows 2048; }
pack_redirected() { "$PROGRAM" pack - - --columns 256 --rows 2048 < grid.raw; }
pack_writable() { "$PROGRAM" pack - - --columns 256 --rows 2048 <> grid.raw; }

write_over() { cat this_year.raw 1<> grid.raw; }
cut_short() { : > grid.raw; }

# The archive doesn't fit in a pipe, so the program is held up partway while the grid is replaced.
# Takes a way to pack it, and the name that the message should give.
expect_refusal() {
  cp last_year.raw grid.raw
  touch -t 200001010000 grid.raw
  { code=0; "$1" 2> message || code=$?; echo "$code" > code; } |
    { dd bs=1 count=1 2> /dev/null; "$change"; cat; } > grid.tpu

  test "$(cat code)" = 2
  test "$(cat message)" = "uphill: \"$2\": it changed while it was being packed"
  code=0
  "$PROGRAM" check grid.tpu || code=$?
  test "$code" = 1
}

for change in write_over cut_short; do
  expect_refusal pack_by_name grid.raw
  expect_refusal pack_redirected /dev/stdin
  expect_refusal pack_writable /dev/stdin
done

# So is an archive or a base that has a shorter one copied over it while it's being read.
size='--columns 256 --rows 2048'
"$PROGRAM" pack last_year.raw intact.tpu $size
"$PROGRAM" pack last_year.raw later.tpu $size --base intact.tpu

# The output doesn't fit in a pipe either. Takes the arguments.
expect_blame() {
  cp intact.tpu x.tpu
  touch -t 200001010000 x.tpu
  { code=0; "$PROGRAM" "$@" 2> message || code=$?; echo "$code" > code; } |
    { dd bs=100000 count=1 iflag=fullblock 2> /dev/null; cp later.tpu x.tpu; cat; } > /dev/null

  test "$(cat code)" = 2
  test "$(cat message)" = 'uphill: "x.tpu": it changed while it was being read'
}

expect_blame unpack x.tpu -
expect_blame unpack later.tpu - --base x.tpu
expect_blame pack this_year.raw - $size --base x.tpu
