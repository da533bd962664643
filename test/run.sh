#!/bin/sh
# Runs the built program, $PROGRAM, on real files and pipes. It starts in an empty folder.
set -eu

# Random bytes are the hardest grid there is.
head -c $((600 * 300 * 4)) /dev/urandom > noise.raw
"$PROGRAM" pack noise.raw noise.tpu --columns 600 --rows 300
"$PROGRAM" unpack noise.tpu back.raw
cmp noise.raw back.raw

cat noise.raw | "$PROGRAM" pack - - --columns 600 --rows 300 | "$PROGRAM" unpack - - | cmp - noise.raw

# A file on standard input is read.
"$PROGRAM" pack - again.tpu --columns 600 --rows 300 < noise.raw
"$PROGRAM" unpack - again.raw < again.tpu
cmp again.tpu noise.tpu
cmp again.raw noise.raw

# A grid with more rows than were given is refused, and what went down the pipe isn't an archive.
"$PROGRAM" pack noise.raw - --columns 600 --rows 200 | cat > short.tpu
code=0
"$PROGRAM" check short.tpu || code=$?
test "$code" = 1

# Output that can't be written is exit code 2, for every command.
for command in 'pack noise.raw - --columns 600 --rows 300' 'unpack noise.tpu -' 'check noise.tpu'; do
  code=0
  "$PROGRAM" $command >&- || code=$?
  test "$code" = 2
done
