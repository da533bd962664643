#!/bin/sh
# Runs the built program, $PROGRAM, on real files and pipes. It starts in an empty folder.
set -eu

# Random bytes are the hardest grid there is.
head -c $((600 * 300 * 4)) /dev/urandom > noise.raw
"$PROGRAM" pack noise.raw noise.tpu --columns 600 --rows 300
"$PROGRAM" unpack noise.tpu back.raw
cmp noise.raw back.raw

cat noise.raw | "$PROGRAM" pack - - --columns 600 --rows 300 | "$PROGRAM" unpack - - | cmp - noise.raw
