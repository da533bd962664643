// Reads an archive along with its base, that one's base, and so on.
//
// They go by side by side, a tile at a time, and each is read just once.
import system
import ./archive { BaseName, BaseTile, Damaged }
import ./fingerprint { Fingerprint }
import ./grid { Grid }
import ./input { Input }
import ./interruption { expect_no_signal }
import ./tile { Tile }

// A missing base has the name that it had at packing, and any other the path that was given.
pub type BadBase =
  | missing(name: Text)
  | wrong_size(path: Text, base: Grid, grid: Grid)
  | wrong_cells(path: Text)
  | damaged(path: Text, Damaged)

pub BadBase is Shown {
  fn text(self) -> LogLine {
    match self {
      :missing(name) => {
        "a base is missing. It was named {quoted_line(name)} at packing, and goes before any other --base"
      }
      :wrong_size(path, base, grid) => {
        "{quoted_line(path)}: wrong base: it has {base.columns} x {base.rows} cells, not {grid.columns} x {grid.rows}"
      }
      :wrong_cells(path) => {
        "{quoted_line(path)}: wrong base: its heights or holes aren't those that were packed against"
      }
      :damaged(path, damage) => "{quoted_line(path)}: this base is damaged: {damage}"
    }
  }
}

// An archive, and the base that it needs, if any.
pub type Chain { input: Input, reader: archive.Reader, base: Box<Base>?, tiles_read: Int = 0 }

pub type Base { chain: Chain, pub readonly fingerprint: Fingerprint = Fingerprint {} }

// The bases are oldest first, and only those that are needed are opened. `base_of` is given if
// this archive is itself a base.
pub fn Chain.open(take input: Input, bases: [Path], base_of: Grid? = none) -> Chain {
  (reader, base) = input.blame_any_change(() => {
    reader = archive.open(input.reader())
    if base_of is some(grid)
        and (reader.grid.columns, reader.grid.rows) != (grid.columns, grid.rows) {
      fail BadBase.wrong_size("{input.path}", reader.grid, grid)
    }

    base = reader.base_name.map(name => Box.of(Base.open_needed(name, bases, reader.grid)))
    (reader, base)
  })

  Chain { input, reader, base }
}

pub fn Chain.grid(self) -> Grid { @reader.grid }

pub fn Chain.next_tile(edit self) -> Tile {
  frame = @reader.grid.frame_of_tile(@tiles_read)
  @tiles_read += 1
  @input.blame_any_change(() => {
    edit base = @base else return @reader.next_tile(frame)
    earlier = base.next_tile()
    @reader.next_tile(frame, earlier) catch Damaged(damage) {
      if damage is :bad_tile(_) { rule_out(edit base, edit @reader, @tiles_read) }
      fail damage
    }
  })
}

// A tile also fails its checksum if the base is wrong. This reads on to the end of both to find
// out, and fails if the base is to blame.
fn rule_out(edit base: Base, edit reader: archive.Reader, tiles_read: Int) {
  for _ in tiles_read..reader.grid.tile_count() {
    expect_no_signal()
    _ = base.next_tile()
    reader.skip_tile() catch Damaged(_) { return }
  }

  base.finish()
  base.expect_fingerprint(reader.finish() catch Damaged(_) { return })
}

// Call this after the last tile.
pub fn Chain.finish(edit self) {
  @input.blame_any_change(() => {
    if edit @base is some(base) { base.finish() }
    expected = @reader.finish()
    if @base is some(base) { base.expect_fingerprint(expected) }
  })
}

// Opens the last of some bases, as the base of a grid. Returns none if there aren't any.
pub fn Base.open_last(bases: [Path], grid: Grid) -> Base? {
  last = try bases.last()
  chain = Chain.open(Input.open(last), bases[..bases.size - 1], grid) catch Damaged(damage) {
    fail BadBase.damaged("{last}", damage)
  }

  Base { chain }
}

// Opens the base of an archive, which knew it by `name` at packing.
fn Base.open_needed(name: BaseName, bases: [Path], grid: Grid) -> Base {
  Base.open_last(bases, grid) else fail BadBase.missing(system.decode_file_name(name))
}

fn Base.path(self) -> Text { "{@chain.input.path}" }

pub fn Base.name(self) -> BaseName {
  path = @path()
  (before, after) = path.cut_last('/')
  system.raw_name_bytes(after else before)
}

pub fn Base.next_tile(edit self) -> BaseTile {
  tile = @chain.next_tile() catch Damaged(damage) { fail BadBase.damaged(@path(), damage) }
  @fingerprint = @fingerprint.after(tile)
  BaseTile { tile, fingerprint: @fingerprint }
}

pub fn Base.finish(edit self) {
  @chain.finish() catch Damaged(damage) { fail BadBase.damaged(@path(), damage) }
}

// Call this after `finish`. A base that's written over with an archive that begins the same way
// passes all of its own checks. So this is the first failure that its change can be blamed for.
fn Base.expect_fingerprint(self, expected: Fingerprint?) {
  @chain.input.blame_any_change(() => {
    if expected != @fingerprint { fail BadBase.wrong_cells(@path()) }
  })
}
