#!/bin/sh
# However wide or tall a grid is, a run takes hardly more memory than it does for four tiles, with
# bases or without.
set -eu

if ! env time -f %M true 2> /dev/null; then
  echo "measuring memory needs GNU time" > "$SKIP_FILE"
  exit 0
fi

# Runs the program, and adds its peak memory in KB to the file `peaks`.
measured() { env time -a -o peaks -f "%M $*" "$PROGRAM" "$@"; }

# Runs every command on raw and text grids, in files and through pipes.
alone() {
  measured pack grid.raw raw.tpu --columns "$1" --rows "$2"
  measured check raw.tpu
  measured unpack raw.tpu back.raw

  { printf 'ncols %s\nnrows %s\n' "$1" "$2"; od -An -v -td4 grid.raw | tr -d '\n'; } |
    measured pack - - | measured unpack - - | wc -w > words
  test "$(cat words)" = $(($1 * $2 + 4))
}

# Runs every command on a chain of three.
with_bases() {
  size="--columns $1 --rows $2"
  "$PROGRAM" pack grid.raw first.tpu $size
  measured pack grid.raw second.tpu $size --base first.tpu
  measured pack grid.raw third.tpu $size --base first.tpu --base second.tpu
  measured check third.tpu --base first.tpu --base second.tpu
  measured unpack third.tpu back.raw --base first.tpu --base second.tpu
}

# Takes one of those two, and a grid's columns and rows, and prints the highest peak. The cells are
# noise, so that holding on to an archive would show too.
peak_for() {
  rm -f peaks ./*.tpu back.raw
  head -c $(($2 * $3 * 4)) /dev/urandom > grid.raw
  "$@" >&2
  cmp grid.raw back.raw >&2

  cat peaks >&2
  sort -n peaks | tail -1 | cut -d' ' -f1
}

# Takes the most KB that's allowed, and then the same as `peak_for`.
expect_at_most() {
  limit=$1
  shift
  peak=$(peak_for "$@")
  test "$peak" -le "$limit"
}

four_tiles=$(peak_for alone 512 512)
test "$four_tiles" -le 12288

# These have 16 MB of cells, in one band and in one column of tiles.
expect_at_most $((four_tiles + 4096)) alone 16384 256
expect_at_most $((four_tiles + 4096)) alone 256 16384

# Not even one row is held whole. The long one has 4 MB of cells.
short_row=$(peak_for alone 32768 1)
expect_at_most $((short_row + 3072)) alone 1048576 1

four_tiles=$(peak_for with_bases 512 512)
test "$four_tiles" -le 20480

# These have 8 MB of cells.
expect_at_most $((four_tiles + 4096)) with_bases 8192 256
expect_at_most $((four_tiles + 4096)) with_bases 256 8192
