#!/bin/sh
# However a shell leads a command to its input and its output, it's refused just when they're the
# same file, and the input is never changed. The same goes for a base, and --force makes no
# difference.
set -eu

printf 'ncols 2\nnrows 1\n1 2\n' > grid
"$PROGRAM" pack grid archive 2> /dev/null
"$PROGRAM" pack grid based --base archive 2> /dev/null
ln -s in in.symbolic
ln -s other other.symbolic

ways_in='in
in.symbolic
in.hard
- < in
- <> in
- <&4
/dev/stdin < in
/dev/fd/3 3< in'

# FILE is where the output goes.
ways_to_print='>> FILE
1<> FILE'
ways_out="FILE
./FILE.symbolic
FILE.hard
- >> FILE
- 1<> FILE
/dev/stdout >> FILE
/dev/fd/5 5>> FILE"

# Takes the input's contents, the arguments, and the exit code that's expected.
try() {
  : > other

  # Descriptor 4 is the input after a script has read a line of it.
  case $2 in
    *'<&4'*) { echo title; cat "$1"; } > before ;;
    *) cat "$1" > before ;;
  esac
  cat before > in
  ln -f in in.hard
  ln -f other other.hard
  exec 4< in
  read -r _ <&4 || true

  code=0
  eval "\"\$PROGRAM\" $2" 2> errors || code=$?
  if [ "$code" != "$3" ] || ! cmp -s in before || grep -q -e --force errors; then
    echo "uphill $2: exit code $code, and $(cmp in before 2>&1 && echo the input is unchanged)"
  fi
}

# Takes a command, its input's contents, and the ways to give its output.
try_all() {
  echo "$ways_in" | while read -r way_in; do
    echo "$3" | while read -r way_out; do
      try "$2" "$1 $way_in $(echo "$way_out" | sed s/FILE/in/)" 2
      try "$2" "$1 $way_in $(echo "$way_out" | sed s/FILE/other/)" 0
    done
  done
}

{
  for force in '' --force; do
    try_all "pack $force" grid "$ways_out"
    try_all "unpack $force" archive "$ways_out"
  done
  try_all check archive "$ways_to_print"

  # Now `in` is a base, first one that's needed and then one that's ignored.
  for bases in '--base in' '--base in.symbolic --base archive' '--base in.hard --base archive'; do
    ways_in="grid $bases
grid $bases --force"
    try_all pack archive "$ways_out"
    ways_in="based $bases"
    try_all unpack archive "$ways_out"
    try_all "unpack --force" archive "$ways_out"
    try_all check archive "$ways_to_print"
  done
} > failures

cat failures
test ! -s failures

# One socket can be both, as it is under ssh, and either can be a file that has no name.
python3 - <<'END'
import os, socket, subprocess, tempfile

unpack = [os.environ["PROGRAM"], "unpack", "-", "-"]
archive, grid = open("archive", "rb").read(), open("grid", "rb").read()

ours, theirs = socket.socketpair()
ours.sendall(archive)
ours.shutdown(socket.SHUT_WR)
subprocess.run(unpack, stdin=theirs, stdout=theirs, check=True)
assert ours.recv(100) == grid

with tempfile.TemporaryFile(dir=".") as source, tempfile.TemporaryFile(dir=".") as output:
    source.write(archive)
    source.seek(0)
    subprocess.run(unpack, stdin=source, stdout=output, check=True)
    output.seek(0)
    assert output.read() == grid
END
