#!/bin/sh
# A file that isn't empty needs --force by any name, and a stream, a pipe or a device never does.
set -eu

printf 'ncols 2\nnrows 1\n1 2\n' > grid
"$PROGRAM" pack grid archive
ln -s kept link

# Takes the arguments, and the name that the message should give.
expect_refusal() {
  echo old > kept
  code=0
  eval "timeout 20 \"\$PROGRAM\" $1" 2> message || code=$?
  test "$code" = 2
  test "$(cat message)" = "uphill: \"$2\": it isn't empty. To replace it, give --force"
  test "$(cat kept)" = old
}

# Being standard output too doesn't make a file's own name safe to save to.
expect_refusal 'unpack archive kept >> kept' kept
expect_refusal 'unpack archive link >> kept' link

# Another descriptor is only ever written if its file is empty.
code=0
"$PROGRAM" unpack archive /dev/fd/5 5<> kept || code=$?
test "$code" = 2
test "$(cat kept)" = old

# Nothing ever writes to this pipe, so the refusal comes before any of it is read.
mkfifo silent
expect_refusal 'pack silent kept' kept
expect_refusal 'unpack silent link' link

"$PROGRAM" unpack archive link --force
test -L link
cmp kept grid

for way in '- >>' '/dev/stdout >>' '/dev/fd/1 >>' '/proc/self/fd/1 >>' '/dev/stderr 2>>'; do
  echo old > kept
  eval "\"\$PROGRAM\" unpack archive $way kept"
  { echo old; cat grid; } | cmp - kept
done

# The limits let no link lead out of /tmp or $TMPDIR, where this script may be running.
ln -s /dev/stdout stream
if "$PROGRAM" unpack archive stream --force > kept; then
  echo old > kept
  "$PROGRAM" unpack archive stream >> kept
  { echo old; cat grid; } | cmp - kept
fi

"$PROGRAM" pack grid /dev/null

mkfifo pipe
timeout 20 cat pipe > piped &
"$PROGRAM" unpack archive pipe
wait
cmp piped grid
