// Reads an archive along with its base, that one's base, and so on.
//
// They go by side by side, a tile at a time, and each is read just once.
//
// An archive that's written over meanwhile can seem busy or damaged, or to have the wrong base. So
// whenever reading one fails, it's first asked whether it has changed.
import system
import ./archive { BaseName, BaseTile, Damaged }
import ./fingerprint { Fingerprint }
import ./grid { Grid }
import ./input { Input }
import ./interruption { expect_no_signal }
import ./tile { Tile }

// A missing base has the name that it had at packing, and any other the path that was given.
pub type BadBase =
  | missing(name: Text)
  | wrong_size(path: Text, base: Grid, grid: Grid)
  | wrong_cells(path: Text)
  | damaged(path: Text, Damaged)

pub BadBase is Shown {
  fn text(self) -> LogLine {
    match self {
      :missing(name) => {
        "a base is missing. It was named {quoted_line(name)} at packing, and goes before any other --base"
      }
      :wrong_size(path, base, grid) => {
        "{quoted_line(path)}: wrong base: it has {base.columns} x {base.rows} cells, not {grid.columns} x {grid.rows}"
      }
      :wrong_cells(path) => {
        "{quoted_line(path)}: wrong base: its heights or holes aren't those that were packed against"
      }
      :damaged(path, damage) => "{quoted_line(path)}: this base is damaged: {damage}"
    }
  }
}

// An archive, and the base that it needs, if any.
pub type Chain { input: Input, reader: archive.Reader, base: Box<Base>?, tiles_read: Int = 0 }

pub type Base { path: Text, chain: Chain, pub readonly fingerprint: Fingerprint = Fingerprint {} }

// The bases are oldest first, and only those that are needed are opened. `base_of` is given if
// this archive is itself a base.
pub fn Chain.open(take input: Input, bases: [Path], base_of: Grid? = none) -> Chain {
  (reader, base) = open_with_base(input, bases, base_of) catch failure {
    input.expect_unchanged(:read)
    fail failure
  }

  Chain { input, reader, base }
}

fn open_with_base(input: Input, bases: [Path], base_of: Grid?) -> (archive.Reader, Box<Base>?) {
  reader = archive.open(input.reader())
  if base_of is some(grid)
      and (reader.grid.columns, reader.grid.rows) != (grid.columns, grid.rows) {
    fail BadBase.wrong_size("{input.path}", reader.grid, grid)
  }

  name = reader.base_name else return (reader, none)
  base = Base.open_last(bases, reader.grid) else fail BadBase.missing(system.decode_file_name(name))
  (reader, Box.of(base))
}

pub fn Chain.grid(self) -> Grid { @reader.grid }

pub fn Chain.next_tile(edit self) -> Tile {
  @read_tile() catch failure {
    @input.expect_unchanged(:read)
    fail failure
  }
}

fn Chain.read_tile(edit self) -> Tile {
  frame = @reader.grid.frame_of_tile(@tiles_read)
  @tiles_read += 1
  edit base = @base else return @reader.next_tile(frame)
  earlier = base.next_tile()
  @reader.next_tile(frame, earlier) catch Damaged(damage) {
    if damage is :bad_tile(_) { @rule_out_base() }
    fail damage
  }
}

// A tile also fails its checksum if the base is wrong. This reads on to the end of both to find
// out, and fails if the base is to blame.
fn Chain.rule_out_base(edit self) {
  edit base = @base else return
  for _ in @tiles_read..@reader.grid.tile_count() {
    expect_no_signal()
    _ = base.next_tile()
    @reader.skip_tile() catch Damaged(_) { return }
  }

  @read_end() catch Damaged(_) { return }
}

// Call this after the last tile.
pub fn Chain.finish(edit self) {
  @read_end() catch failure {
    @input.expect_unchanged(:read)
    fail failure
  }
}

fn Chain.read_end(edit self) {
  if edit @base is some(base) { base.finish() }
  expected = @reader.finish()
  if @base is some(base) and expected != base.fingerprint {
    base.chain.input.expect_unchanged(:read)
    fail BadBase.wrong_cells(base.path)
  }
}

// Opens the last of some bases, as the base of a grid. Returns none if there aren't any.
pub fn Base.open_last(bases: [Path], grid: Grid) -> Base? {
  last = try bases.last()
  path: Text = "{last}"
  chain = Chain.open(Input.open(last), bases[..bases.size - 1], grid) catch Damaged(damage) {
    fail BadBase.damaged(path, damage)
  }

  Base { path, chain }
}

pub fn Base.name(self) -> BaseName {
  (before, after) = @path.cut_last('/')
  system.raw_name_bytes(after else before)
}

pub fn Base.next_tile(edit self) -> BaseTile {
  tile = @chain.next_tile() catch Damaged(damage) { fail BadBase.damaged(@path, damage) }
  @fingerprint = @fingerprint.after(tile)
  BaseTile { tile, fingerprint: @fingerprint }
}

pub fn Base.finish(edit self) {
  @chain.finish() catch Damaged(damage) { fail BadBase.damaged(@path, damage) }
}
