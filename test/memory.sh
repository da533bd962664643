#!/bin/sh
# However wide or tall a grid is, a run takes hardly more memory than it does for four tiles.
set -eu

if ! env time -f %M true 2> /dev/null; then
  echo "measuring memory needs GNU time" > "$SKIP_FILE"
  exit 0
fi

# Runs the program, and adds its peak memory in KB to the file `peaks`.
measured() { env time -a -o peaks -f "%M $*" "$PROGRAM" "$@"; }

# Prints the highest peak of all the commands, on raw and text grids, in files and through pipes.
# The cells are noise, so that holding on to the archive would show too.
peak_for() {
  rm -f peaks raw.tpu back.raw
  head -c $(($1 * $2 * 4)) /dev/urandom > grid.raw
  measured pack grid.raw raw.tpu --columns "$1" --rows "$2"
  measured check raw.tpu >&2
  measured unpack raw.tpu back.raw
  cmp grid.raw back.raw >&2

  { printf 'ncols %s\nnrows %s\n' "$1" "$2"; od -An -v -td4 grid.raw | tr -d '\n'; } |
    measured pack - - | measured unpack - - | wc -w > words
  test "$(cat words)" = $(($1 * $2 + 4))

  cat peaks >&2
  sort -n peaks | tail -1 | cut -d' ' -f1
}

four_tiles=$(peak_for 512 512)
test "$four_tiles" -le 12288

# These have 16 MB of cells, in one band and in one column of tiles.
wide=$(peak_for 16384 256)
tall=$(peak_for 256 16384)
test "$wide" -le $((four_tiles + 4096))
test "$tall" -le $((four_tiles + 4096))

# Not even one row is held whole. The long one has 4 MB of cells.
short_row=$(peak_for 32768 1)
long_row=$(peak_for 1048576 1)
test "$long_row" -le $((short_row + 3072))
