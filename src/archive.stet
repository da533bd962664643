// The archive's layout. Numbers are little-endian.
//
// The header:
//   4 bytes  "TPU1"
//   4 bytes  the columns
//   4 bytes  the rows
//   1 byte   how the grid's file shows holes: 0 not at all, 1 by a number, or 2 by a marker
//   4 bytes  the cell that stands for a hole in the tiles, or 0
//   2 bytes  the size of a text grid's own header, or 0 for a raw grid
//   that header
//   4 bytes  the CRC-32 of the above
//
// A marker is read from the grid's own header. Releases from before markers refuse the 2.
//
// Then each tile, in row order:
//   1 byte   the order of its cells: 0 for rows, or 1 for flood
//   4 bytes  the size of its stream
//   4 bytes  the last CRC-32, continued over the tile's cells as 32-bit numbers
//   the range-coded stream
//
// A tile's checksum is of what it unpacks to, and includes all before it. So it also catches a
// fault in the decoder, and a tile that's out of place.
import crc
import io
import ./ascii_grid
import ./grid { Grid, Length, NoData }
import ./marker { marked_hole }
import ./tile { Frame, Tile, max_side }
import ./tile_codec { Order, decode, encode }

const magic = "TPU1"
const fixed_header_size = 19
pub const tile_header_size = 9

// No cell takes as much as 12 bytes, even if each of its bits and symbols is a total surprise.
const max_stream_size = 12 * max_side * max_side

// An offset is where the damaged tile, or the extra data, begins.
pub type Damaged = not_an_archive | bad_header | truncated | bad_tile(Int) | trailing_bytes(Int)

pub Damaged is Shown {
  fn text(self) -> LogLine {
    match self {
      :not_an_archive => "this isn't an uphill archive"
      :bad_header => "the archive's header is damaged"
      :truncated => "the archive is cut short"
      :bad_tile(offset) => "the tile at byte {offset} is damaged"
      :trailing_bytes(offset) => "there's more data after the last tile, at byte {offset}"
    }
  }
}

pub fn header_of(grid: Grid) -> List<u8> {
  var bytes = copy magic.bytes
  bytes.put_le32(u32(grid.columns))
  bytes.put_le32(u32(grid.rows))
  bytes.push(match grid.no_data {
    none => 0
    :number(_) => 1
    :marker(_) => 2
  })

  bytes.put_le32(u32.wrap(grid.no_data?.cell() else 0))
  bytes.put_le16(u16(grid.header.size))
  bytes.extend(grid.header)
  bytes.put_le32(crc.crc32(0, bytes))
  bytes
}

// Turns a grid's tiles into the records that follow its header.
pub type Writer { checksum: u32 }

pub fn Writer.new(grid: Grid) -> Writer {
  header = header_of(grid)
  Writer { checksum: header.load_le32(header.size - 4) }
}

// Whether some bytes are one whole record, with these parts.
pub spec fn is_record(bytes: [u8], order: Order, checksum: u32, stream: [u8]) -> Bool {
  stream.size <= max_stream_size
    and bytes.size == tile_header_size + stream.size
    and bytes[0] == Int(order)
    and bytes.load_le32(1) == stream.size
    and bytes.load_le32(5) == checksum
    and bytes[tile_header_size..] == stream
}

// Takes the next tile, and the stream that it was packed into.
pub fn Writer.record(edit self, tile: Tile, order: Order, stream: [u8]) -> List<u8> {
  require stream.size <= max_stream_size

  // This makes `every_cell_is_restored` cover all that goes in an archive.
  proved require stream == encode(tile, order)
  claim @checksum == crc.crc32(old @checksum, tile.bytes())
  claim is_record(result, order, @checksum, stream)

  @checksum = crc.crc32(@checksum, tile.bytes())
  var bytes: List<u8> = [u8(Int(order))]
  bytes.put_le32(u32(stream.size))
  bytes.put_le32(@checksum)
  bytes.extend(stream)
  bytes
}

pub type Reader { pub readonly grid: Grid, input: io.Reader, checksum: u32 }

// Whether all that's been read agrees with a file that has these contents.
spec fn reads(input: io.Reader, contents: [u8]) -> Bool {
  io.holds(input.name, contents) and contents.size <= input.end
}

fn read_exactly(edit input: io.Reader, size: Size) -> List<u8> {
  claim input.name == old input.name, input.end == old input.end
  claim if succeeds {
    result.size == size and input.position() == (old input).position() + size
  }

  claim every contents: List<u8> {
    start = (old input).position()
    if reads(input, contents) {
      (if succeeds {
        size == 0 or (start + size <= contents.size and result == contents[start..start + size])
      }) and if start + size <= contents.size { never fails Damaged }
    }
  }

  if input.fill(size) < size { fail Damaged.truncated }
  bytes = copy input.buffered()[..size]
  input.skip(size)
  bytes
}

pub fn open(take input: io.Reader) -> Reader {
  _ = input.fill(magic.size)
  if not input.buffered().starts_with(magic) { fail Damaged.not_an_archive }

  fixed = read_exactly(edit input, fixed_header_size)
  header = read_exactly(edit input, fixed.load_le16(17))
  checksum = crc.crc32(crc.crc32(0, fixed), header)
  if read_exactly(edit input, 4).load_le32(0) != checksum { fail Damaged.bad_header }

  grid = Grid {
    columns: Length.of(fixed.load_le32(4)) else fail Damaged.bad_header,
    rows: Length.of(fixed.load_le32(8)) else fail Damaged.bad_header,
    no_data: no_data_of(fixed[12], i32.wrap(fixed.load_le32(13)), header),
    header,
  }

  Reader { grid, input, checksum }
}

fn no_data_of(kind: u8, hole: i32, header: [u8]) -> NoData? {
  match kind {
    0 => none
    1 => :number(hole)
    2 if hole == marked_hole => {
      described = ascii_grid.parse_header(header) catch _ { fail Damaged.bad_header }
      if described.no_data is not :marker(_) { fail Damaged.bad_header }
      described.no_data
    }
    else => fail Damaged.bad_header
  }
}

pub fn Reader.next_tile(edit self, frame: Frame) -> Tile {
  spec start = (old @input).position()
  claim never uses files except [files.read]

  // It returns only a tile that matches the checksum in the file.
  claim if succeeds {
    result.frame == frame and @checksum == crc.crc32(old @checksum, result.bytes())
  }

  claim every contents: List<u8> {
    if succeeds and reads(@input, contents) {
      start + tile_header_size <= contents.size and contents.load_le32(start + 5) == @checksum
    }
  }

  // A record that's intact is never refused, and gives the tile that it was made from.
  claim every contents: List<u8> {
    every order: Order {
      every end in start + tile_header_size..contents.size + 1 {
        stream = contents[start + tile_header_size..end]
        tile = decode(stream, order, frame)
        checksum = crc.crc32(old @checksum, tile.bytes())
        if reads(@input, contents) and is_record(contents[start..end], order, checksum, stream) {
          fails io.Error or (succeeds and result == tile and @input.position() == end)
        }
      }
    }
  }

  damaged = Damaged.bad_tile(@input.position())
  header = read_exactly(edit @input, tile_header_size)
  order = Order.all.get(header[0]) else fail damaged
  size = header.load_le32(1)
  if size > max_stream_size { fail damaged }

  tile = decode(read_exactly(edit @input, size), order, frame)
  @checksum = crc.crc32(@checksum, tile.bytes())
  if header.load_le32(5) != @checksum { fail damaged }
  tile
}

pub fn Reader.finish(edit self) {
  if @input.fill(1) > 0 { fail Damaged.trailing_bytes(@input.position()) }
}
