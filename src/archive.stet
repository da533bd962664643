// The archive's layout. Numbers are little-endian.
//
// The header:
//   4 bytes  "TPU1", or "TPU2" if it needs a base
//   4 bytes  the columns
//   4 bytes  the rows
//   1 byte   how the grid's file shows holes: 0 not at all, 1 by a number, or 2 by a marker
//   4 bytes  the cell that stands for a hole in the tiles, or 0
//   2 bytes  the size of a text grid's own header, or 0 for a raw grid
//   that header
//   with a base, 2 bytes for the size of its file's name, and that name
//   4 bytes  the CRC-32 of the above
//
// A marker is read from the grid's own header. Releases from before markers refuse the 2, and those
// from before bases refuse "TPU2".
//
// Then each tile, in row order:
//   1 byte   the order of its cells: 0 for rows, or 1 for flood. It's 2 more if it uses the base
//   4 bytes  the size of its stream
//   4 bytes  the last CRC-32, continued over any base's fingerprint up to this tile, and then over
//            the tile's cells as 32-bit numbers
//   the range-coded stream
//
// A tile's checksum is of what it unpacks to, and includes all before it. So it also catches a
// fault in the decoder, a tile that's out of place, and a wrong base at its first wrong tile.
//
// With a base, a trailer comes last, and is how a wrong base is told from a damaged tile:
//   32 bytes the fingerprint of the whole base
//   4 bytes  its CRC-32
//
// It isn't in the header, since packing would then have to read the base twice.
import crc
import io
import ./ascii_grid
import ./fingerprint { Fingerprint }
import ./grid { Grid, Length, NoData }
import ./marker { marked_hole }
import ./tile { Frame, Tile, max_side }
import ./tile_codec { Order, decode, encode, suits }

const magic = "TPU1"
const magic_with_base = "TPU2"
const fixed_header_size = 19
pub const tile_header_size = 9
pub const trailer_size = 36

// No cell takes as much as 12 bytes, even if each of its bits and symbols is a total surprise.
const max_stream_size = 12 * max_side * max_side

// An offset is where the damaged tile, or the extra data, begins.
pub type Damaged =
  | not_an_archive
  | bad_header
  | truncated
  | bad_tile(Int)
  | bad_trailer
  | trailing_bytes(Int)

pub Damaged is Shown {
  fn text(self) -> LogLine {
    match self {
      :not_an_archive => "this isn't an uphill archive"
      :bad_header => "the archive's header is damaged"
      :truncated => "the archive is cut short"
      :bad_tile(offset) => "the tile at byte {offset} is damaged"
      :bad_trailer => "the archive's last bytes are damaged"
      :trailing_bytes(offset) => "there's more data after the last tile, at byte {offset}"
    }
  }
}

// The name of a base's file, without folders. No system has one that's too long for this.
pub type BaseName = List<u8> where it.size <= 65_535

// A base's tile, and the base's fingerprint up to the end of it.
pub data BaseTile { tile: Tile, fingerprint: Fingerprint }

pub fn header_of(grid: Grid, base_name: BaseName? = none) -> List<u8> {
  var bytes = copy (if base_name is none { magic } else { magic_with_base }).bytes
  bytes.put_le32(u32(grid.columns))
  bytes.put_le32(u32(grid.rows))
  bytes.push(match grid.no_data {
    none => 0
    :number(_) => 1
    :marker(_) => 2
  })

  bytes.put_le32(u32.wrap(grid.no_data?.cell() else 0))
  bytes.put_le16(u16(grid.header.size))
  bytes.extend(grid.header)
  if base_name is some(name) {
    bytes.put_le16(u16(name.size))
    bytes.extend(name)
  }

  bytes.put_le32(crc.crc32(0, bytes))
  bytes
}

pub fn trailer_of(base: Fingerprint) -> List<u8> {
  claim result.size == trailer_size

  concat([base.digest, crc.crc32(0, base.digest).le_bytes()])
}

fn checksum_after(last: u32, tile: Tile, base: BaseTile?) -> u32 {
  claim result
    == if base is some(earlier) {
      crc.crc32(crc.crc32(last, earlier.fingerprint.digest), tile.bytes())
    } else {
      crc.crc32(last, tile.bytes())
    }

  start = if base is some(earlier) { crc.crc32(last, earlier.fingerprint.digest) } else { last }
  crc.crc32(start, tile.bytes())
}

// Returns what a tile's stream is coded against.
pub fn tile_used(base: BaseTile?, uses_base: Bool) -> Tile? {
  if uses_base { base?.tile } else { none }
}

// Turns a grid's tiles into the records that follow its header.
pub type Writer { checksum: u32 }

pub fn Writer.new(grid: Grid, base_name: BaseName? = none) -> Writer {
  header = header_of(grid, base_name)
  Writer { checksum: header.load_le32(header.size - 4) }
}

// Whether some bytes are one whole record, with these parts.
pub spec fn is_record(
  bytes: [u8],
  order: Order,
  uses_base: Bool,
  checksum: u32,
  stream: [u8],
) -> Bool {
  stream.size <= max_stream_size
    and bytes.size == tile_header_size + stream.size
    and bytes[0] == Int(order) + 2 * Int(uses_base)
    and bytes.load_le32(1) == stream.size
    and bytes.load_le32(5) == checksum
    and bytes[tile_header_size..] == stream
}

// Takes the next tile, and the stream that it was packed into.
pub fn Writer.record(
  edit self,
  tile: Tile,
  order: Order,
  stream: [u8],
  base: BaseTile? = none,
  uses_base: Bool = false,
) -> List<u8> {
  require stream.size <= max_stream_size, suits(base?.tile, tile.frame)
  proved require base is not none or not uses_base

  // This makes `every_cell_is_restored` cover all that goes in an archive.
  proved require stream == encode(tile, order, tile_used(base, uses_base))
  claim @checksum == checksum_after(old @checksum, tile, base)
  claim is_record(result, order, uses_base, @checksum, stream)

  @checksum = checksum_after(@checksum, tile, base)
  var bytes: List<u8> = [u8(Int(order) + 2 * Int(uses_base))]
  bytes.put_le32(u32(stream.size))
  bytes.put_le32(@checksum)
  bytes.extend(stream)
  bytes
}

pub type Reader {
  pub readonly grid: Grid,
  pub readonly base_name: BaseName?,
  input: io.Reader,
  checksum: u32,
}

// Whether all that's been read agrees with a file that has these contents.
spec fn reads(input: io.Reader, contents: [u8]) -> Bool {
  io.holds(input.name, contents) and contents.size <= input.end
}

fn read_exactly(edit input: io.Reader, size: Size) -> List<u8> {
  claim input.name == old input.name, input.end == old input.end
  claim if succeeds {
    result.size == size and input.position() == (old input).position() + size
  }

  claim every contents: List<u8> {
    start = (old input).position()
    if reads(input, contents) {
      (if succeeds {
        size == 0 or (start + size <= contents.size and result == contents[start..start + size])
      }) and if start + size <= contents.size { never fails Damaged }
    }
  }

  if input.fill(size) < size { fail Damaged.truncated }
  bytes = copy input.buffered()[..size]
  input.skip(size)
  bytes
}

pub fn open(take input: io.Reader) -> Reader {
  _ = input.fill(magic.size)
  has_base = input.buffered().starts_with(magic_with_base)
  if not has_base and not input.buffered().starts_with(magic) { fail Damaged.not_an_archive }

  fixed = read_exactly(edit input, fixed_header_size)
  header = read_exactly(edit input, fixed.load_le16(17))
  var checksum = crc.crc32(crc.crc32(0, fixed), header), base_name: BaseName? = none
  if has_base {
    size = read_exactly(edit input, 2)
    name = read_exactly(edit input, size.load_le16(0))
    checksum = crc.crc32(crc.crc32(checksum, size), name)
    base_name = name
  }

  if read_exactly(edit input, 4).load_le32(0) != checksum { fail Damaged.bad_header }

  grid = Grid {
    columns: Length.of(fixed.load_le32(4)) else fail Damaged.bad_header,
    rows: Length.of(fixed.load_le32(8)) else fail Damaged.bad_header,
    no_data: no_data_of(fixed[12], i32.wrap(fixed.load_le32(13)), header),
    header,
  }

  Reader { grid, base_name, input, checksum }
}

fn no_data_of(kind: u8, hole: i32, header: [u8]) -> NoData? {
  match kind {
    0 => none
    1 => :number(hole)
    2 if hole == marked_hole => {
      described = ascii_grid.parse_header(header) catch _ { fail Damaged.bad_header }
      if described.no_data is not :marker(_) { fail Damaged.bad_header }
      described.no_data
    }
    else => fail Damaged.bad_header
  }
}

pub fn Reader.next_tile(edit self, frame: Frame, base: BaseTile? = none) -> Tile {
  require suits(base?.tile, frame)
  spec start = (old @input).position()
  claim never uses files except [files.read]

  // It returns only a tile that matches the checksum in the file.
  claim if succeeds {
    result.frame == frame and @checksum == checksum_after(old @checksum, result, base)
  }

  claim every contents: List<u8> {
    if succeeds and reads(@input, contents) {
      start + tile_header_size <= contents.size and contents.load_le32(start + 5) == @checksum
    }
  }

  // A record that's intact is never refused, and gives the tile that it was made from.
  claim every contents: List<u8> {
    every order: Order {
      every uses_base: Bool {
        every end in start + tile_header_size..contents.size + 1 {
          stream = contents[start + tile_header_size..end]
          tile = decode(stream, order, frame, tile_used(base, uses_base))
          checksum = checksum_after(old @checksum, tile, base)
          if reads(@input, contents)
              and (base is not none or not uses_base)
              and is_record(contents[start..end], order, uses_base, checksum, stream) {
            fails io.Error or (succeeds and result == tile and @input.position() == end)
          }
        }
      }
    }
  }

  damaged = Damaged.bad_tile(@input.position())
  header = read_exactly(edit @input, tile_header_size)
  uses_base = base is not none and header[0] >= 2
  order = Order.all.get(header[0] - 2 * Int(uses_base)) else fail damaged
  size = header.load_le32(1)
  if size > max_stream_size { fail damaged }

  tile = decode(read_exactly(edit @input, size), order, frame, tile_used(base, uses_base))
  @checksum = checksum_after(@checksum, tile, base)
  if header.load_le32(5) != @checksum { fail damaged }
  tile
}

// Passes over a record, on the way to the trailer. No later tile can be read.
pub fn Reader.skip_tile(edit self) {
  damaged = Damaged.bad_tile(@input.position())
  size = read_exactly(edit @input, tile_header_size).load_le32(1)
  if size > max_stream_size { fail damaged }
  _ = read_exactly(edit @input, size)
}

// Reads what follows the last tile, and returns the fingerprint that its base has to have.
pub fn Reader.finish(edit self) -> Fingerprint? {
  claim if succeeds { (result is none) == (@base_name is none) }

  base: Fingerprint? = if @base_name is none { none } else { read_trailer(edit @input) }
  if @input.fill(1) > 0 { fail Damaged.trailing_bytes(@input.position()) }
  base
}

fn read_trailer(edit input: io.Reader) -> Fingerprint {
  trailer = read_exactly(edit input, trailer_size)
  var base = Fingerprint {}
  base.digest.copy_from(trailer[..base.digest.size])
  if trailer != trailer_of(base) { fail Damaged.bad_trailer }
  base
}
