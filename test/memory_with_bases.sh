#!/bin/sh
# With bases too, memory doesn't grow with a grid's width or height.
set -eu

if ! env time -f %M true 2> /dev/null; then
  echo "measuring memory needs GNU time" > "$SKIP_FILE"
  exit 0
fi

# Runs the program, and adds its peak memory in KB to the file `peaks`.
measured() { env time -a -o peaks -f "%M $*" "$PROGRAM" "$@"; }

# Prints the highest peak of all the commands, on a chain of three. The cells are noise, so that
# holding on to a base's archive would show too.
peak_for() {
  rm -f peaks first.tpu second.tpu third.tpu back.raw
  size="--columns $1 --rows $2"
  head -c $(($1 * $2 * 4)) /dev/urandom > grid.raw
  "$PROGRAM" pack grid.raw first.tpu $size
  measured pack grid.raw second.tpu $size --base first.tpu
  measured pack grid.raw third.tpu $size --base first.tpu --base second.tpu
  measured check third.tpu --base first.tpu --base second.tpu >&2
  measured unpack third.tpu back.raw --base first.tpu --base second.tpu
  cmp grid.raw back.raw >&2

  cat peaks >&2
  sort -n peaks | tail -1 | cut -d' ' -f1
}

four_tiles=$(peak_for 512 512)
test "$four_tiles" -le 20480

# These have 8 MB of cells, in one band and in one column of tiles.
wide=$(peak_for 8192 256)
tall=$(peak_for 256 8192)
test "$wide" -le $((four_tiles + 4096))
test "$tall" -le $((four_tiles + 4096))
