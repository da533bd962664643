import codec
import system { FakeDisk }
import ./grid { Header }
import ./terrain { hole, resurveyed, rugged, tile_of, valley }

with Fs, Disk, FileInfo, FileControl = FakeDisk.new()

const sample_grid = Grid {
  columns: 260,
  rows: 2,
  no_data: :number(hole),
  header: copy "dx 1\n".bytes,
}

fn sample_tiles() -> List<Tile> { [tile_of(256, 2, (x, y) => 5 * x - y), valley(4, 2)] }

// Returns the header, and then each tile's record.
fn parts_of(grid: Grid, tiles: [Tile], order: Order) -> List<List<u8>> {
  var writer = Writer(grid)
  [header_of(grid)] + tiles.map(tile => writer.record(tile, order, tile_codec.encode(tile, order)))
}

fn sample(order: Order = :flood) -> List<u8> {
  parts_of(sample_grid, sample_tiles(), order).flatten()
}

fn open_bytes(bytes: [u8]) -> Reader {
  Fs.files["archive"] = copy bytes
  open(io.reader("archive"))
}

fn read_tiles(bytes: [u8]) -> List<Tile> {
  var reader = open_bytes(bytes), tiles = List<Tile>()
  for left in 0..reader.grid.columns by max_side {
    tiles.push(reader.next_tile(reader.grid.frame_at(left, 0)))
  }

  _ = reader.finish()
  tiles
}

test "any header is read back" (
  columns: Length,
  rows: Length,
  number: i32?,
  header: Header,
  base_name: BaseName?,
) {
  grid = Grid { columns, rows, no_data: number.map(cell => NoData.number(cell)), header }
  reader = open_bytes(header_of(grid, base_name))
  expect reader.grid == grid and reader.base_name == base_name
}

fn grid_with(no_data: Str) -> Grid {
  ascii_grid.parse_header("ncols 1\nnrows 1\nNODATA_value {no_data}\n")
}

test "a marker is read back" {
  grid = grid_with(each("NaN", "-inf", "-3.4028235E+38", "9".repeat(64)))
  expect open_bytes(header_of(grid)).grid == grid
}

// Those releases refuse a header whose byte 12 is above 1.
test "a release from before markers can't mistake one for a number" {
  expect header_of(grid_with("nan"))[12..17] == [2, 0, 0, 0, 128]
  expect header_of(grid_with("-2147483648"))[12..17] == [1, 0, 0, 0, 128]
}

test "an archive is refused if it doesn't have the marker that it says" {
  // The first two are in the fixed header, and the others in the grid's own.
  (from, to) = each(
    ("\u{2}", "\u{3}"),
    ("\u{2}\0", "\u{2}\u{1}"),
    ("nan", "-99"),
    ("nan", "NA "),
    ("NODATA_value", "cellsize    "),
  )

  intact = header_of(grid_with("nan"))
  var bytes = intact[..intact.size - 4].replace(from, to)
  bytes.put_le32(crc.crc32(0, bytes))
  expect open_bytes(bytes) fails Damaged.bad_header
}

test "tiles are read back" { expect read_tiles(sample(each(Order.all))) == sample_tiles() }

test "an archive that's cut short anywhere, or has more after it, is refused" {
  bytes = sample()
  for size in 0..magic.size {
    expect read_tiles(bytes[..size]) fails Damaged.not_an_archive
  }

  for size in magic.size..bytes.size { expect read_tiles(bytes[..size]) fails Damaged.truncated }
  expect read_tiles(bytes + [0]) fails Damaged.trailing_bytes(_)
}

// The last few bits of a stream are free, so changing one of those does no harm.
test "no flipped bit gives wrong heights" {
  bit = each(0..8)
  bytes = sample(each(Order.all))
  tiles = sample_tiles()
  for at in 0..bytes.size {
    var damaged = copy bytes
    damaged[at] ^= u8(1) << bit
    unpacked = read_tiles(damaged) catch Damaged(_) { continue }
    expect unpacked == tiles
  }
}

test "tiles that have changed places are refused" {
  grid = Grid { ..sample_grid, columns: 512, rows: 1 }
  parts = parts_of(grid, [tile_of(256, 1, (x, _) => x), tile_of(256, 1, (x, _) => -x)], :rows)
  expect read_tiles(parts[0] + parts[2] + parts[1]) fails Damaged.bad_tile(28)
}

test "a stream's size is checked before it's read" {
  var bytes = sample()
  bytes.store_le32(28 + 1, u32.max_value())
  expect read_tiles(bytes) fails Damaged.bad_tile(28)
}

test "an impossible header is refused, even with the right checksum" {
  // These are the columns, the rows, and whether a value stands for holes.
  (at, byte) = each((4, u8(0)), (7, u8(128)), (8, u8(0)), (12, u8(2)))
  var bytes = header_of(Grid { columns: 1, rows: 1, no_data: none })
  bytes[at] = byte
  bytes.store_le32(fixed_header_size, crc.crc32(0, bytes[..fixed_header_size]))
  expect read_tiles(bytes) fails Damaged.bad_header
}

// Surveys are kept for years. Whatever changes these numbers also stops old archives from
// unpacking, so it needs a new magic number, with today's decoder kept for the old one.
test "the format hasn't changed" {
  grid = Grid { columns: 2, rows: 1, no_data: :number(hole) }
  expect codec.hex(header_of(grid)) == "54505531020000000100000001f1d8ffff00007d5264d0"

  fingerprint = Order.all.map(order => {
    crc.crc32(0, parts_of(sample_grid, [valley(128, 128), rugged(40, 40)], order).flatten())
  })

  expect fingerprint == [676_611_491, 4_129_763_624]
}

const sample_name: BaseName = copy "2025.tpu".bytes

// The base of the sample's tiles.
fn sample_base() -> List<BaseTile> {
  var fingerprint = Fingerprint {}, base = List<BaseTile>()
  for tile in sample_tiles().map(tile => resurveyed(tile)) {
    fingerprint = fingerprint.after(tile)
    base.push(BaseTile { tile, fingerprint })
  }

  base
}

fn sample_with_base(order: Order, uses_base: Bool) -> List<u8> {
  var writer = Writer(sample_grid, sample_name), bytes = header_of(sample_grid, sample_name)
  base = sample_base()
  for at, tile in sample_tiles() {
    stream = tile_codec.encode(tile, order, tile_used(base[at], uses_base))
    bytes.append(writer.record(tile, order, stream, base[at], uses_base))
  }

  bytes + trailer_of(base[1].fingerprint)
}

fn read_with_base(bytes: [u8], base: [BaseTile]) -> (List<Tile>, Fingerprint?) {
  var reader = open_bytes(bytes)
  tiles = base.map(earlier => reader.next_tile(earlier.tile.frame, earlier))
  (tiles, reader.finish())
}

test "with a base, tiles and its fingerprint are read back, or else damage is noticed" {
  bytes = sample_with_base(each(Order.all), each(false, true))
  base = sample_base()
  intact = (sample_tiles(), some(base[1].fingerprint))
  expect read_with_base(bytes, base) == intact
  expect read_with_base(bytes + [0], base) fails Damaged.trailing_bytes(_)
  for at in 0..bytes.size {
    expect read_with_base(bytes[..at], base) fails Damaged(_)
    var damaged = copy bytes
    damaged[at] ^= u8(1) << (at % 8)
    unpacked = read_with_base(damaged, base) catch Damaged(_) { continue }
    expect unpacked == intact
  }
}

// A CRC of the cells alone could be matched by a base that's made for the purpose.
test "a tile is refused if its base's fingerprint differs, and the trailer can still be reached" {
  var reader = open_bytes(sample_with_base(:rows, each(false, true)))
  base = sample_base()
  wrong = BaseTile { ..base[0], fingerprint: Fingerprint {} }
  expect reader.next_tile(wrong.tile.frame, wrong) fails Damaged.bad_tile(38)
  reader.skip_tile()
  expect reader.finish() == base[1].fingerprint
}

test "a tile can't use a base that its archive doesn't have" {
  var bytes = sample()
  bytes[28] += 2
  expect read_tiles(bytes) fails Damaged.bad_tile(28)
}

// Those releases refuse whatever doesn't begin with "TPU1".
test "a release from before bases can't take an archive that needs one for whole" {
  expect header_of(sample_grid, sample_name).starts_with("TPU2")
}

// The first tile's holes are coded by how they differ from its base's, and the second's outright.
test "the format of a tile that uses its base hasn't changed" {
  pairs = [(resurveyed(valley(96, 96)), valley(96, 96)), (valley(40, 40), rugged(40, 40))]
  checksums = Order.all.map(order => {
    crc.crc32(0, pairs.flat_map(((tile, base)) => tile_codec.encode(tile, order, base)))
  })

  expect checksums == [2_863_441_721, 4_078_287_572]
}
